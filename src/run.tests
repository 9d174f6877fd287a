import ./helpers { run_after, say }

test "a step is admitted if it fits exactly, with its rollback" {
  var run = Run.new(1h)
  expect say(edit run, 10m, "step a 40m 10m") == :go
}

test "a step is refused if its rollback is a microsecond too long" {
  var run = Run.new(1h)
  expect say(edit run, 10m, "step a 40m 10m1us") == :stop
  expect run.shortfall == Shortfall { name: "a", duration: 40m, rollback: 10m + 1us, left: 50m }
}

test "nothing is admitted once the window has closed" {
  var run = Run.new(1h)
  expect say(edit run, each(1h, 2h, 87_600h), "step a 1us 0s") == :stop
}

test "slow steps stretch both the next estimate and its rollback" {
  var run = Run.new(1h)
  expect say(edit run, 0s, "step a 10m 1m") == :go and say(edit run, 20m, "done a") == :ok
  expect say(edit run, 20m, "step b 15m 6m") == :stop
  expect run.shortfall == Shortfall { name: "b", duration: 30m, rollback: 12m, left: 40m }
}

test "a small step doesn't get past one that was refused" {
  var run = Run.new(1h)
  expect say(edit run, 0s, "step a 2h 0s") == :stop and say(edit run, 0s, "step b 1s 0s") == :stop
}

test "the longest times don't add up to something that fits" {
  longest = Duration.checked_from_micros(1 << 60) else panic("it's in range")
  var run = Run.new(longest)
  expect run.answer(:step(Step { name: "a", estimate: longest, rollback: longest }), 0s) == :stop
}

test "a step that was undone may be tried again, and only slows the pace if it overran" {
  var run = Run.new(1h)
  expect say(edit run, 0s, "step a 4m 1m") == :go and say(edit run, 1m, "undone a") == :ok
  expect run.pace == Pace {}
  expect say(edit run, 1m, "step a 4m 1m") == :go and say(edit run, 11m, "undone a") == :ok
  expect run.pace == Pace { estimated: 5m, taken: 10m } and run.completed.is_empty()
}

test "giving up on a step doesn't make room for one that wouldn't have fit" {
  var run = run_after(["step a 1m 0s"])
  expect say(edit run, 4m, "done a") == :ok
  expect say(edit run, 4m, "step b 9m 1m") == :go and say(edit run, 15m, "undone b") == :ok
  expect say(edit run, 15m, "step b 9m 1m") == :go and run.deadline() == 56m
  expect say(edit run, 26m, "undone b") == :ok and say(edit run, 26m, "step b 9m 1m") == :stop
}

test "a completed step can be taken back" {
  var run = Run.new(1h)
  for line in ["step a 1m 1m", "done a", "step b 1m 1m", "done b", "undone b"] {
    expect say(edit run, 0s, line) != :stop
  }

  expect run.completed.keys() == ["a"] and run.steps["b"] == :undone
}

test "many steps can be taken back quickly" {
  var run = Run.new(1h)
  for i in 0..100_000 {
    expect say(edit run, 0s, "step s{i} 1s 0s") == :go and say(edit run, 0s, "done s{i}") == :ok
  }

  for i in reverse 0..100_000 { expect say(edit run, 0s, "undone s{i}") == :ok }
  expect run.completed.is_empty()
}

// Returns the mistake in the last of these lines.
fn mistake_in(lines: [Str]) -> Mistake? {
  var run = Run.new(1h)
  for at, line in lines {
    expect (say(edit run, 0s, line) == :stop) == (at == lines.size - 1)
  }

  expect say(edit run, 0s, "step later 1s 0s") == :stop
  run.mistake
}

test "steps that are out of order halt the run" {
  expect mistake_in(["step a 1m 0s", "step b 1m 0s"]) == :overlapping_step("b", "a")
  expect mistake_in(["step a 1m 0s", "done a", "step a 1m 0s"]) == :repeated_step("a")
  expect mistake_in(["step a 1m 0s", "done b"]) == :not_running("b")
  expect mistake_in(["step a 1m 0s", "done a", "done a"]) == :not_running("a")
  expect mistake_in(["undone a"]) == :not_running("a")
}

test "a stop request outside any section is signaled at once, and only once" {
  var run = run_after(["step a 1m 1m"])
  expect not run.take_stop_signal()
  run.request_stop(:signal(:int))
  expect run.take_stop_signal()
  run.request_stop(:signal(:term))
  expect not run.take_stop_signal() and run.stop_request == :signal(:int)
}

test "a stop request waits for the outermost section to end" {
  var run = run_after(["enter outer", "enter inner"])
  run.request_stop(:signal(:int))
  for line in [
    "leave inner", "enter outer", "step a 1m 1m", "done a", "leave outer", "leave outer",
  ] {
    expect not run.take_stop_signal()
    expect say(edit run, 0s, line) != :stop
  }

  expect run.take_stop_signal()
}

test "no step or section starts at a safe point once a stop is requested" {
  var run = Run.new(1h)
  run.request_stop(:signal(:hup))
  if each(false, true) { expect run.take_stop_signal() }
  expect say(edit run, 0s, each("step a 1s 0s", "enter a")) == :stop and not run.is_protected()
}

test "a step that doesn't fit is refused even inside a section, which can still be unwound" {
  var run = run_after(["enter outer"])
  expect say(edit run, 0s, "step a 2h 0s") == :stop
  expect say(edit run, 0s, "enter unwind") == :go and not run.take_stop_signal()
  expect say(edit run, 0s, "leave unwind") == :ok and say(edit run, 0s, "leave outer") == :ok
  expect say(edit run, 0s, "enter next") == :stop
}

test "the deadline leaves the corrected rollback time" {
  var run = run_after(["step a 5m 0s"])
  expect say(edit run, 10m, "done a") == :ok and run.deadline() == 1h
  expect say(edit run, 10m, "step b 5m 4m") == :go
  run.check_deadline(52m - 1us)
  expect not run.take_stop_signal()
  run.check_deadline(52m)
  expect run.take_stop_signal() and run.stop_request == :deadline
}

test "no section starts at the deadline" {
  var run = run_after(["step a 5m 10m"])
  expect say(edit run, 50m, "enter late") == :stop
}

test "leaving the wrong section leaves the command protected" {
  expect mistake_in(["leave a"]) == :not_innermost("a")
  var run = run_after(["enter outer", "enter inner"])
  expect say(edit run, 0s, "leave outer") == :stop and run.sections == ["outer", "inner"]
}

test "an override terminates the command, and another kills it" {
  var run = run_after(["step a 1m 1m"])
  expect run.override() == :term and not run.take_stop_signal()
  expect run.override() == :kill and run.unfinished_sections().is_empty()
}

test "an overridden section stays unfinished, even if the command then leaves it" {
  var run = run_after(["enter outer", "enter inner"])
  expect run.override() == :term
  expect say(edit run, 0s, "enter more") == :stop
  expect say(edit run, 0s, "leave inner") == :ok and say(edit run, 0s, "leave outer") == :ok
  expect run.unfinished_sections() == ["outer", "inner"]
}

test "what the command leaves running can't clear its death, or start new work" {
  var run = run_after(["enter swap"])
  run.record_exit(each(Exit.exited(0), :killed(9)))
  expect say(edit run, 0s, "leave swap") == :ok and run.unfinished_sections() == ["swap"]
  expect say(edit run, 0s, each("step a 1s 0s", "enter next")) == :stop
}

test "an earlier run's step is skipped, but only once" {
  var run = run_after([], earlier: [("a", :done)])
  expect say(edit run, 0s, "step a 5h 5h") == :skip and not run.is_halted()
  expect say(edit run, 0s, "step a 5h 5h") == :stop and run.mistake == :repeated_step("a")
}

// Its step b has 4m to roll back, at half the estimated pace, so the deadline is at 52m.
fn slow_run(kill_after: Positive?) -> Run {
  var run = Run.new(1h, kill_after: kill_after)
  expect say(edit run, 0s, "step a 5m 0s") == :go and say(edit run, 10m, "done a") == :ok
  expect say(edit run, 10m, "step b 5m 4m") == :go
  run
}

// Does what the supervisor does after each event.
fn tell_if_safe(edit run: Run, now: NonNegative) {
  _ = run.take_stop_signal()
  run.begin_count(now)
}

test "any request to stop begins the count, which allows for the corrected rollback time" {
  (kill_after, kill_at): (Positive?, NonNegative?) = each((1m, 61m), (none, none))
  var run = slow_run(kill_after)
  match each(0..6) {
    0 => run.request_stop(:signal(:int))
    1 => run.check_deadline(52m)
    2 => expect say(edit run, 52m, "enter late") == :stop
    3 => expect run.override() == :term
    4 => run.record_journal_error("the disk is full")
    else => run.record_lost_output()
  }

  tell_if_safe(edit run, 52m)
  expect run.countdown.kill_at() == kill_at
}

test "neither the step's end nor another request changes the count" {
  var run = slow_run(1m)
  run.request_stop(:signal(:int))
  tell_if_safe(edit run, 11m)
  expect say(edit run, 12m, each("done b", "undone b")) == :ok
  run.request_stop(:signal(:term))
  expect run.override() == :term
  tell_if_safe(edit run, 14m)
  expect run.countdown.kill_at() == 20m
}

test "a step that ends between the safe point and the signal still counts" {
  var run = slow_run(1m)
  run.request_stop(:signal(:int))
  expect say(edit run, 11m, "done b") == :ok
  tell_if_safe(edit run, 12m)
  expect run.countdown.kill_at() == 21m
}

test "a stop inside a section is counted from its end, with the step that's running then" {
  (lines, kill_at): (List<Str>, NonNegative) =
    each(([], 29m), (["done b"], 21m), (["done b", "step c 1m 9m"], 39m))
  var run = slow_run(1m)
  for line in ["enter outer", "enter inner"] { expect say(edit run, 10m, line) == :go }
  if each(false, true) { run.request_stop(:signal(:int)) } else { expect run.override() == :term }
  tell_if_safe(edit run, 11m)
  for line in ["leave inner"] + lines + ["leave outer"] {
    expect run.countdown.kill_at() is none
    _ = say(edit run, 20m, line)
    tell_if_safe(edit run, 20m)
  }

  // No step is admitted after an override.
  expect run.countdown.kill_at()
    == if run.is_overridden and lines.size == 2 { 21m } else { kill_at }
}

test "a refusal or a mistake doesn't begin the count" {
  var run = Run.new(1h, kill_after: 1m)
  expect say(edit run, 0s, each("step a 2h 0s", "enter s a 2h 0s", "done a")) == :stop
  tell_if_safe(edit run, 0s)
  expect run.countdown.kill_at() is none
}
