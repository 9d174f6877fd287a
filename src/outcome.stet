// What a run that has ended amounts to, and where the next one should begin.
import ./run { Progress, Run }

pub table Outcome  | exit_code: u8 | headline: Str {
  finished         | 0             | "finished"
  failed           | 1             | "failed"
  stopped          | 3             | "stopped at a safe point"
  needs_inspection | 4             | "NEEDS INSPECTION"
}

pub type Resume =
  | at(Text)
  | after(Text)
  | beginning
  | journal_end
  // The command has added, moved or passed over a step, so only the operator knows which is first.
  | at_either(Text, undone: Text)
  | after_or_at(Text, undone: Text)

pub fn of(run: Run) -> Outcome {
  // An unfinished section outranks everything else, including how the command exited.
  claim (result is :needs_inspection) == (run.sections.size > 0 or run.interrupted.size > 0)
  claim (result.exit_code == 4) == (result is :needs_inspection)

  // A run that was killed has neither finished nor stopped at a safe point.
  claim if run.is_killed() { result is :failed | :needs_inspection }

  // Success means that the command exited with 0 by itself, and left no step unfinished.
  claim if result.exit_code == 0 {
    run.exit == :exited(0)
      and not run.is_halted()
      and not run.has_lost_output
      and run.current is none
      and every _, progress in run.steps { progress is :done(_, _) | :skipped }
  }

  // All that it announced is complete, and so is all that earlier runs had done.
  claim if result.exit_code == 0 {
    every name, _ in run.steps { run.completed.has(name) }
  }

  claim if result.exit_code == 0 {
    every name, standing in run.earlier { standing is :undone or run.completed.has(name) }
  }

  if not run.unfinished_sections().is_empty() { return :needs_inspection }
  if run.is_killed() { return :failed }
  if run.mistake is not none or run.journal_error is not none or not exited_cleanly(run) {
    return :failed
  }

  // A step with no rollback time has nothing to undo, so it may just be abandoned.
  if run.current is some(current) and current.step.rollback > 0s { return :failed }
  if run.is_halted() { return :stopped }
  if run.current is not none or first_unfinished(run) is not none { return :failed }
  if run.taken_back().is_empty() { :finished } else { :failed }
}

// A shell reports SIGTERM as exit code 143.
fn exited_cleanly(run: Run) -> Bool {
  match run.exit {
    some(:exited(0)) => true
    some(:killed(15)) | some(:exited(143)) => run.is_signaled
    some(:killed(9)) => run.is_overridden
    else => false
  }
}

// This run's announcements and the journal each put some of the steps in order, and the point has
// to be safe by both.
pub fn resume_point(run: Run) -> Resume {
  // It's never beyond an unfinished step. If it names two places, each is safe by one order.
  claim match result {
    :at(name) | :after(name) =>
      loses_nothing(run, run.steps.keys(), name) and loses_nothing(run, run.earlier.keys(), name)
    :at_either(name, undone) | :after_or_at(name, undone) =>
      loses_nothing(run, run.steps.keys(), name) and loses_nothing(run, run.earlier.keys(), undone)
    :journal_end => run.steps.is_empty()
      and every name, _ in run.earlier { run.completed.has(name) }
    :beginning => run.steps.is_empty() and run.earlier.is_empty()
  }

  // It's only "after" a step that's complete, and only "at" one that isn't.
  claim if result is :after(name) | :after_or_at(name, _) { run.completed.has(name) }
  claim if result is :at(name) | :at_either(name, _) { not run.completed.has(name) }
  claim if result is :at_either(_, name) | :after_or_at(_, name) { not run.completed.has(name) }

  if first_unfinished(run) is some(name) {
    return if undone_before(run, name) is some(undone) {
      :at_either(name, undone)
    } else {
      :at(name)
    }
  }

  if run.steps.keys().last() is some(name) {
    return if undone_before(run, name) is some(undone) {
      :after_or_at(name, undone)
    } else {
      :after(name)
    }
  }

  if undone_before(run, none) is some(undone) { return :at(undone) }
  if run.earlier.is_empty() { :beginning } else { :journal_end }
}

// Whether every unfinished step in this order is `start`, or comes after it.
spec fn loses_nothing(run: Run, order: [Text], start: Text) -> Bool {
  every at, name in order { run.completed.has(name) or order[..at + 1].has(start) }
}

// The first of the journal's steps that isn't complete now, unless the journal has `step` by then.
fn undone_before(run: Run, step: Str?) -> Text? {
  for name, _ in run.earlier {
    if step == name { return none }
    if not run.completed.has(name) { return name }
  }

  none
}

fn first_unfinished(run: Run) -> Text? {
  for name, progress in run.steps {
    if not is_complete(progress) { return name }
  }

  none
}

fn is_complete(progress: Progress) -> Bool { progress is :done(_, _) | :skipped }
