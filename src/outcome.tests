import ./helpers { run_after, say }
import ./run { Exit, Standing }

fn ending(take run: Run, exit: Exit) -> (Outcome, Resume) {
  run.record_exit(exit)
  (of(run), resume_point(run))
}

fn signaled_after(lines: [Str]) -> Run {
  var run = run_after(lines)
  run.request_stop(:signal(:int))
  expect run.take_stop_signal()
  run
}

const one_done: List<Str> = ["step a 1m 1m", "done a"]

test "only an exit code of 0 finishes a run" {
  expect ending(run_after(one_done), :exited(0)).0 == :finished
  exit = each(Exit.exited(1), :exited(143), :killed(15), :killed(9))
  expect ending(run_after(one_done), exit) == (:failed, :after("a"))
  expect ending(run_after([]), exit) == (:failed, :beginning)
}

test "a command that exits with 0 and leaves a step incomplete has failed" {
  expect ending(run_after(["step a 1m {each("0s", "1m")}"]), :exited(0)) == (:failed, :at("a"))
  run = run_after(["step a 1m 1m", "undone a", "step b 1m 1m", "done b"])
  expect ending(run, :exited(0)) == (:failed, :at("a"))
}

test "a run resumes at the step that was refused" {
  var run = run_after(one_done)
  expect say(edit run, 0s, "step b 2h 0s") == :stop
  expect ending(run, :exited(0)) == (:stopped, :at("b"))
  expect ending(run, :exited(1)) == (:failed, :at("b"))

  // Unless an earlier one was taken back.
  expect say(edit run, 0s, "undone a") == :ok
  expect ending(run, :exited(0)) == (:stopped, :at("a"))
}

test "a signaled command has stopped cleanly only if nothing is left to undo" {
  exit = each(Exit.exited(0), :exited(143), :killed(15))
  expect ending(signaled_after(one_done), exit) == (:stopped, :after("a"))
  expect ending(signaled_after(["step a 1m 1m", "undone a"]), exit) == (:stopped, :at("a"))
  expect ending(signaled_after(["step a 1m 0s"]), exit) == (:stopped, :at("a"))
  expect ending(signaled_after(["step a 1m 1m"]), exit) == (:failed, :at("a"))
}

test "a mistake fails the run" {
  var run = run_after(one_done)
  expect say(edit run, 0s, "leave nothing") == :stop
  expect ending(run, :exited(0)).0 == :failed
}

test "any end inside a section needs inspection" (exit: Exit) {
  run = run_after(["step a 1m 1m", "enter outer", "enter inner", "done a", "leave inner"])
  expect ending(run, exit).0 == :needs_inspection
}

test "a run never resumes beyond a step that only an earlier run has seen" {
  // The steps are a, b and c, and b never reached the journal.
  var run = run_after([], earlier: [("a", :done), ("c", :done)])
  expect resume_point(run) == :journal_end
  expect say(edit run, 0s, "step a 1m 1m") == :skip and resume_point(run) == :after("a")
}

test "a run that only takes steps back resumes at the first of them" {
  (first, second) = each(("c", "b"), ("b", "c"))
  run = run_after(["enter u", "undone {first}", "undone {second}", "leave u"], earlier: [
    ("a", :done),
    ("b", :done),
    ("c", :done),
  ])
  expect ending(run, :exited(0)) == (:failed, :at("b"))
}

fn resume_without_b(lines: [Str]) -> Resume {
  resume_point(run_after(lines, earlier: [("a", :done), ("b", :undone), ("c", :done)]))
}

test resume_without_b {
  []                               => :at("b")
  ["undone c"]                     => :at("b")
  ["undone c", "undone a"]         => :at("a")
  ["step a 1m 0s"]                 => :after("a")
  ["step a 1m 0s", "step b 1m 0s"] => :at("b")
  ["step b 1m 0s", "done b"]       => :after("b")
  ["step c 1m 0s"]                 => :after_or_at("c", "b")
  ["step new 1m 0s"]               => :at_either("new", "b")
}

test "a command that carries on after a mistake doesn't move the resume point past it" {
  var run = run_after(["step a 1m 0s"], earlier: each([], [("c", Standing.done)]))
  if each(false, true) {
    expect say(edit run, 0s, "step b 1m 0s") == :stop
  } else {
    expect run.reject(:unreadable(:bad_estimate)) == :stop  // as for "step b soon 0s"
  }

  expect say(edit run, 0s, "done a") == :ok
  answer = say(edit run, 0s, "step c 1m 0s")
  expect resume_point(run) == :after("a") and answer == :stop
}
