// The steps that a planned section lists. Their totals are kept as running ones, so that no later
// request has to go through the list.
import ./protocol { Step }

// The totals are of the times as listed, in microseconds. A sum of Durations could be cut short.
pub type Plan {
  pub readonly section: Text,
  pub readonly depth: Size,  // how many sections lie around it
  pub readonly steps: List<Step> = [],
  positions: Map<Text, Size> = Map(),
  pub readonly to_finish: i128 = 0,    // the estimates of the steps that aren't complete
  pub readonly to_undo_all: i128 = 0,  // the rollback times of all the steps
}

pub type ListedTwice { pub name: Text }

pub fn Plan.new(section: Str, depth: Size, steps: [Step], completed: Set<Text>) -> Plan {
  var plan = Plan { section, depth }
  for step in steps {
    if plan.positions.has(step.name) { fail ListedTwice { name: step.name } }
    plan.add(step, completed.has(step.name))
  }

  plan
}

fn Plan.add(edit self, step: Step, is_complete: Bool) {
  @positions[step.name] = @steps.size
  @steps.push(step)
  @to_undo_all += step.rollback.micros()
  if not is_complete { @to_finish += step.estimate.micros() }
}
