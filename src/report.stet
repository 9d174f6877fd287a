// Words a run for the operator.
import time
import unix { SignalKind }
import ./journal { History }
import ./outcome
import ./run { Exit, Mistake, Run, Shortfall, StopRequest }

// The report on a run that ended `elapsed` after its window opened.
pub fn text(run: Run, elapsed: Duration) -> Text {
  verdict = outcome.of(run)
  var lines: List<Text> = ["safepoint: {verdict.headline}"]
  if verdict is :needs_inspection {
    lines.push("  inspect: protected section {path(run.unfinished_sections())} was cut short")
  }

  if run.mistake is some(mistake) { lines.push("  protocol error: {describe_mistake(mistake)}") }
  if run.journal_error is some(reason) {
    lines.push("  journal error: {reason}; check it against this report before resuming")
  }

  if run.shortfall is some(shortfall) { lines.push("  refused: {describe_shortfall(shortfall)}") }
  if run.stop_request is some(request) { lines.push("  stop: {describe_request(request)}") }
  if run.is_overridden { lines.push("  override: the emergency override was used") }
  if run.is_killed() { lines.push("  kill: the command didn't stop in time") }
  if run.has_lost_output {
    lines.push("  output: some of the command's output was lost")
  }

  if run.exit is some(exit) { lines.push("  command: {describe_exit(exit)}") }

  lines.push("  time: {show(elapsed)} of {show(run.window)}")
  if elapsed > run.window { lines.push("  overrun: {show(elapsed - run.window)}") }
  lines.append(step_lines(run))
  if verdict is :finished {
    for name in run.passed_over() {
      lines.push("  not announced: {name}, which an earlier run undid")
    }
  } else {
    condition = if verdict is :needs_inspection { ", once it has been inspected" } else { "" }
    lines.push("  resume: {describe_resume(outcome.resume_point(run))}{condition}")
  }

  lines.join("\n")
}

// The report on a run that didn't start, because an earlier one left sections unfinished. Its
// command may have gone on to undo any step, with no wrapper to hear of it.
pub fn uninspected(history: History) -> Text {
  var lines: List<Text> = [
    "safepoint: {outcome.Outcome.needs_inspection.headline}",
    "  inspect: an earlier run ended inside protected section {path(history.sections)}",
  ]

  for name, standing in history.steps {
    if standing is :done { lines.push("  check: {name}, which the journal has as done") }
  }

  if history.steps.any((_, standing) => standing is :done) {
    lines.push(`  to mark a step as undone, add the line {"undone":"NAME"} to the journal`)
  }

  lines.push("  resume: with --inspected, once it has been inspected")
  lines.join("\n")
}

fn step_lines(run: Run) -> List<Text> {
  var lines = List<Text>()
  skipped = run.steps.count((_, progress) => progress is :skipped)
  if skipped > 0 {
    lines.push("  skipped: {skipped.with_noun("step", "steps")} done earlier")
  }

  for name, progress in run.steps {
    match progress {
      :done(estimate, took) =>
        lines.push("  done: {name} in {show(took)} (estimated {show(estimate)})")
      :undone => lines.push("  undone: {name}")
      :running => lines.push("  cut short: {name}, which was neither done nor undone")
      :listed | :skipped | :refused => {}
    }
  }

  for name in run.taken_back() {
    if not run.steps.has(name) { lines.push("  undone: {name}") }
  }

  lines
}

// Names nested sections, as in "outer > inner".
pub fn path(sections: [Text]) -> Text { sections.join(" > ") }

pub fn describe_request(request: StopRequest) -> Text {
  match request {
    :signal(kind) => "requested by {signal_name(kind)}"
    :blocked_signal(signal) => "requested by SIG{signal.name.upper_ascii()}"
    :deadline => "the deadline was reached"
    :emergency => "requested as an emergency"
    :journal_failed => "the journal couldn't be written"
    :output_lost => "output couldn't be delivered"
  }
}

fn describe_shortfall(shortfall: Shortfall) -> Text {
  left = if shortfall.left > 0s { "only {show(shortfall.left)}" } else { "no time" }
  needs = if shortfall.duration is some(duration) and shortfall.rollback is some(rollback) {
    "{show(duration)} and {show(rollback)} to roll back"
  } else {
    "more time than any window has"
  }

  subject = if shortfall.is_section { "section {shortfall.name}" } else { shortfall.name }
  "{subject} needs {needs}, with {left} left"
}

fn describe_mistake(mistake: Mistake) -> Text {
  match mistake {
    :unreadable(problem) => "a line can't be read: {problem.explanation}"
    :overlapping_step(name, running) => "step {name} was announced while {running} was running"
    :repeated_step(name) => "step {name} was announced again after it was complete"
    :not_running(name) => "step {name} was ended, but wasn't running"
    :not_innermost(name) => "section {name} was left, but wasn't the innermost open one"
    :not_listening => "the command isn't reading its answers"
    :listed_twice(name) => "step {name} was listed twice"
    :plan_in_step(section, running) => "section {section} was planned while {running} was running"
    :plan_in_plan(section, outer) => "section {section} was planned inside planned section {outer}"
    :off_plan(name, section, :not_listed) => "step {name} isn't listed in section {section}"
    :off_plan(name, section, :other_times) =>
      "step {name} has other times than section {section} lists"
    :off_plan(name, section, :ahead_of(awaited)) =>
      "step {name} is out of order in section {section}, since {awaited} isn't complete"
    :half_done(section) => "section {section} was left half done"
  }
}

fn describe_exit(exit: Exit) -> Text {
  match exit {
    :exited(code) => "exited with {code}"
    :killed(number) => if SignalKind.of_number(number) is some(kind) {
      "killed by {signal_name(kind)}"
    } else {
      "killed by signal {number}"
    }
  }
}

fn describe_resume(resume: outcome.Resume) -> Text {
  match resume {
    :at(name) => "at step {name}"
    :after(name) => "after step {name}"
    :beginning => "from the beginning"
    :journal_end => "where the journal left off"
    :at_either(name, undone) => "at step {name} or at step {undone}, whichever comes first"
    :after_or_at(name, undone) => "after step {name} or at step {undone}, whichever comes first"
  }
}

pub fn signal_name(kind: SignalKind) -> Text { "SIG{kind.name.upper_ascii()}" }

// Rounds up, so that an overrun never shows as nothing.
pub fn show(duration: Duration) -> Text {
  time.format_duration(duration.round_up(if duration >= 1m { 1s } else { 1ms }))
}
