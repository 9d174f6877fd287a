// The steps that a planned section lists. Their totals are kept as running ones, so that no later
// request has to go through the list.
import sorted { SortedMap }
import ./protocol { Step }

// The totals are of the times as listed, in microseconds. A sum of Durations could be cut short.
pub type Plan {
  pub readonly section: Text,
  pub readonly depth: Size,  // how many sections lie around it
  pub readonly steps: List<Step> = [],
  positions: Map<Text, Size> = Map(),
  unfinished: SortedMap<Size, ()> = SortedMap.new(),  // the positions of those that aren't complete
  skippable: Set<Size> = Set(),  // and of those that earlier runs did, until each is asked for
  pub readonly to_finish: i128 = 0,  // the estimates of the steps that aren't complete
  pub readonly to_undo_all: i128 = 0,  // the rollback times of all the steps
  to_back_out: i128 = 0,  // those of the complete ones
}
  claim every at, step in @steps { @positions.get(step.name) == at }
  claim every name, at in @positions { at < @steps.size and @steps[at].name == name }
  claim @unfinished.is_valid()
  claim every entry in @unfinished.entries() { entry.key < @steps.size }

  // The running totals are never out of date.
  claim @to_finish == @steps.sum(step => if is_done(@positions, @unfinished, step) {
    0
  } else {
    step.estimate.micros()
  })
  claim @to_back_out == @steps.sum(step => if is_done(@positions, @unfinished, step) {
    step.rollback.micros()
  } else {
    0
  })
  claim @unfinished.size
    == @steps.sum(step => if is_done(@positions, @unfinished, step) { 0 } else { 1 })
  claim @to_undo_all == time_to_undo(@steps)

spec fn is_done(positions: Map<Text, Size>, unfinished: SortedMap<Size, ()>, step: Step) -> Bool {
  positions.get(step.name) is some(at) and not unfinished.has(at)
}

// Whether it has just these steps as complete.
pub spec fn Plan.agrees_with(self, completed: Set<Text>) -> Bool {
  every at, step in @steps { @unfinished.has(at) == not completed.has(step.name) }
}

// Then its totals are those that the rules ask for.
pub proof fn totals_agree(plan: Plan, completed: Set<Text>) {
  require plan.agrees_with(completed)
  claim plan.to_finish == time_to_finish(plan.steps, completed)
  claim plan.is_shorter_to_go_on()
    == (time_to_finish(plan.steps, completed) <= time_to_back_out(plan.steps, completed))
}

pub spec fn time_to_finish(steps: [Step], completed: Set<Text>) -> Int {
  steps.sum(step => if completed.has(step.name) { 0 } else { step.estimate.micros() })
}

pub spec fn time_to_back_out(steps: [Step], completed: Set<Text>) -> Int {
  steps.sum(step => if completed.has(step.name) { step.rollback.micros() } else { 0 })
}

pub spec fn time_to_undo(steps: [Step]) -> Int { steps.sum(step => step.rollback.micros()) }

pub spec fn have_own_names(steps: [Step]) -> Bool {
  every at, step in steps {
    every other in steps[..at] { other.name != step.name }
  }
}

pub type ListedTwice { pub name: Text }

// How a `step` line departs from the list.
pub type Departure = not_listed | other_times | ahead_of(Text)

pub fn Plan.new(section: Str, depth: Size, steps: [Step], completed: Set<Text>) -> Plan {
  claim if succeeds {
    result.section == section
      and result.depth == depth
      and result.steps == steps
      and result.agrees_with(completed)
  }

  claim succeeds == have_own_names(steps)

  var plan = Plan { section, depth }
  for at, step in steps {
    invariant plan.section == section and plan.depth == depth
    invariant plan.steps == steps[..at] and plan.agrees_with(completed)

    if plan.positions.has(step.name) { fail ListedTwice { name: step.name } }
    plan.add(step)
    if completed.has(step.name) {
      plan.record_done(step.name)
      plan.skippable.add(at)
    }
  }

  plan
}

fn Plan.add(edit self, step: Step) {
  proved require not @positions.has(step.name)

  _ = @unfinished.put(@steps.size, ())
  @positions[step.name] = @steps.size
  @steps.push(step)
  @to_undo_all += step.rollback.micros()
  @to_finish += step.estimate.micros()
}

pub fn Plan.record_done(edit self, name: Str) {
  at = @positions.get(name) else return
  if @unfinished.remove(at) is none { return }
  @to_finish -= @steps[at].estimate.micros()
  @to_back_out += @steps[at].rollback.micros()
}

pub fn Plan.record_undone(edit self, name: Str) {
  at = @positions.get(name) else return
  if @unfinished.put(at, ()) is not none { return }
  _ = @skippable.swap_remove(at)
  @to_finish += @steps[at].estimate.micros()
  @to_back_out -= @steps[at].rollback.micros()
}

// Whether an earlier run did this step, and it hasn't been skipped or undone since it was listed.
pub fn Plan.take_skip(edit self, name: Str) -> Bool {
  @positions.get(name) is some(at) and @skippable.swap_remove(at)
}

pub fn Plan.is_all_or_none(self) -> Bool {
  claim result
    == ((every at, _ in @steps { @unfinished.has(at) })
      or (every at, _ in @steps { not @unfinished.has(at) }))

  @unfinished.is_empty() or @unfinished.size == @steps.size
}

pub fn Plan.is_shorter_to_go_on(self) -> Bool { @to_finish <= @to_back_out }

// Returns none if the step is as listed, and those before it are complete.
pub fn Plan.departure(self, step: Step) -> Departure? {
  at = @positions.get(step.name) else return :not_listed
  if @steps[at] != step { return :other_times }
  if @unfinished.first() is some(next) and next.key < at { return :ahead_of(@steps[next.key].name) }
  none
}
