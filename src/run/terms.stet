// The terms that a run's claims use. Some look like the code that they check, and are kept apart
// from it so that one slip can't change both.
part of run

// Whether what's left of the window can be split into enough for the step and enough to undo it.
pub spec fn fits(run: Run, step: Step, now: Duration) -> Bool {
  left = run.window.micros() - now.micros()
  any doing: Int {
    allows_for(run.pace, step.estimate, doing) and allows_for(run.pace, step.rollback, left - doing)
  }
}

spec fn has_added(pace: Pace, previous: Pace, estimate: Duration, took: Duration) -> Bool {
  pace.estimated == previous.estimated + estimate and pace.taken == previous.taken + took
}

spec fn is_running(run: Run, name: Str) -> Bool {
  run.current is some(current) and current.step.name == name
}

spec fn is_ready_for(run: Run, step: Step, now: Duration) -> Bool {
  not run.is_halted()
    and run.current is none
    and not run.completed.has(step.name)
    and if run.plan is some(plan) {
      is_in_turn(run, plan.steps, step) and may_go_on(run, plan.steps, now)
    }
}

// Whether what's left of the window can be split into enough for these steps, apart from the
// complete ones, and enough to undo them all.
spec fn section_fits(run: Run, steps: [Step], now: Duration) -> Bool {
  left = run.window.micros() - now.micros()
  any doing: Int {
    allows_for_total(run.pace, time_to_finish(steps, run.completed), doing)
      and allows_for_total(run.pace, time_to_undo(steps), left - doing)
  }
}

spec fn may_go_on(run: Run, steps: [Step], now: Duration) -> Bool {
  section_fits(run, steps, now)
    or time_to_finish(steps, run.completed) <= time_to_back_out(steps, run.completed)
}

spec fn is_in_turn(run: Run, steps: [Step], step: Step) -> Bool {
  any at, listed in steps { listed == step and are_complete(run, steps[..at]) }
}

spec fn are_complete(run: Run, steps: [Step]) -> Bool {
  every step in steps { run.completed.has(step.name) }
}

spec fn is_all_or_nothing(run: Run, steps: [Step]) -> Bool {
  run.current is none
    and (are_complete(run, steps) or every step in steps { not run.completed.has(step.name) })
}

spec fn is_ready_for_list(run: Run, steps: [Step]) -> Bool {
  run.mistake is none
    and run.current is none
    and run.plan is none
    and (every step in steps {
      not (run.steps.has(step.name) and run.completed.has(step.name))
    })
    and have_own_names(steps)
}

spec fn new_names(announced: Map<Text, Progress>, steps: [Step]) -> [Text] {
  steps.filter(step => not announced.has(step.name)).map(step => step.name)
}
