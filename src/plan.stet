// The steps that a planned section lists. Their totals are kept as running ones, so that no later
// request has to go through the list.
import sorted { SortedMap }
import ./protocol { Step }

// The totals are of the times as listed, in microseconds. A sum of Durations could be cut short.
pub type Plan {
  pub readonly section: Text,
  pub readonly depth: Size,  // how many sections lie around it
  pub readonly steps: List<Step> = [],
  positions: Map<Text, Size> = Map(),
  unfinished: SortedMap<Size, ()> = SortedMap.new(),  // the positions of those that aren't complete
  pub readonly to_finish: i128 = 0,  // the estimates of the steps that aren't complete
  pub readonly to_undo_all: i128 = 0,  // the rollback times of all the steps
  to_back_out: i128 = 0,  // those of the complete ones
}

pub type ListedTwice { pub name: Text }

// How a `step` line departs from the list.
pub type Departure = not_listed | other_times | ahead_of(Text)

pub fn Plan.new(section: Str, depth: Size, steps: [Step], completed: Set<Text>) -> Plan {
  var plan = Plan { section, depth }
  for step in steps {
    if plan.positions.has(step.name) { fail ListedTwice { name: step.name } }
    plan.add(step)
    if completed.has(step.name) { plan.record_done(step.name) }
  }

  plan
}

fn Plan.add(edit self, step: Step) {
  _ = @unfinished.put(@steps.size, ())
  @positions[step.name] = @steps.size
  @steps.push(step)
  @to_undo_all += step.rollback.micros()
  @to_finish += step.estimate.micros()
}

pub fn Plan.record_done(edit self, name: Str) {
  at = @positions.get(name) else return
  if @unfinished.remove(at) is none { return }
  @to_finish -= @steps[at].estimate.micros()
  @to_back_out += @steps[at].rollback.micros()
}

pub fn Plan.record_undone(edit self, name: Str) {
  at = @positions.get(name) else return
  if @unfinished.put(at, ()) is not none { return }
  @to_finish += @steps[at].estimate.micros()
  @to_back_out -= @steps[at].rollback.micros()
}

pub fn Plan.is_all_or_none(self) -> Bool {
  @unfinished.is_empty() or @unfinished.size == @steps.size
}

pub fn Plan.is_shorter_to_go_on(self) -> Bool { @to_finish <= @to_back_out }

// Returns none if the step is as listed, and those before it are complete.
pub fn Plan.departure(self, step: Step) -> Departure? {
  at = @positions.get(step.name) else return :not_listed
  if @steps[at] != step { return :other_times }
  if @unfinished.first() is some(next) and next.key < at { return :ahead_of(@steps[next.key].name) }
  none
}
