import ./helpers { run_after, say }
import ./run { Standing }

test "a stopped run shows its work, why it stopped and where to resume" {
  var run = run_after(["step add-column 10m 1m"])
  expect say(edit run, 20m, "done add-column") == :ok
  expect say(edit run, 20m, "step backfill 15m 6m") == :stop
  run.record_exit(:exited(0))
  expect text(run, 20m) == """
    safepoint: stopped at a safe point
      refused: backfill needs 30m0s and 12m0s to roll back, with only 40m0s left
      command: exited with 0
      time: 20m0s of 1h0m0s
      done: add-column in 20m0s (estimated 10m0s)
      resume: at step backfill
    """
}

test "a death inside a section shows the section, the step and the overrun" {
  var run = run_after(["step swap 10m 1m", "enter tables", "enter users"])
  run.check_deadline(59m)
  run.record_exit(:killed(9))
  expect text(run, 62m) == """
    safepoint: NEEDS INSPECTION
      inspect: protected section tables > users was cut short
      stop: the deadline was reached
      command: killed by SIGKILL
      time: 1h2m0s of 1h0m0s
      overrun: 2m0s
      cut short: swap, which was neither done nor undone
      resume: at step swap, once it has been inspected
    """
}

test "a finished run has nowhere to resume, and shows even the smallest overrun" {
  var run = run_after([])
  run.record_exit(:exited(0))
  expect text(run, 1h) == "safepoint: finished\n  command: exited with 0\n  time: 1h0m0s of 1h0m0s"
  expect text(run, 1h + 1us).ends_with("\n  overrun: 1ms")
}

test "a failed run shows its first mistake" {
  var run = run_after(["step a 1m 1m", "undone a"])
  expect say(edit run, 0s, "done a") == :stop and say(edit run, 0s, "leave b") == :stop
  run.record_exit(:killed(32))
  expect text(run, 1500ms) == """
    safepoint: failed
      protocol error: step a was ended, but wasn't running
      command: killed by signal 32
      time: 1.5s of 1h0m0s
      undone: a
      resume: at step a
    """
}

test "a refusal is worded sensibly at the extremes" {
  expect describe_shortfall(Shortfall { name: "a", duration: none, rollback: 0s, left: -1s })
    == "a needs more time than any window has, with no time left"
}

test "a run shows the earlier work that it took back" {
  var run = run_after(["undone b", "step new 1m 0s"], earlier: [("a", :undone), ("b", :done)])
  expect text(run, 1s) == """
    safepoint: failed
      time: 1s of 1h0m0s
      cut short: new, which was neither done nor undone
      undone: b
      resume: at step new or at step a, whichever comes first
    """
  expect say(edit run, 1s, "done new") == :ok
  expect text(run, 1s).ends_with("resume: after step new or at step a, whichever comes first")
}

test "a step that's undone and then refused is still shown as undone" {
  var run = if each(false, true) {
    run_after(["step b 1s 1s", "undone b"])
  } else {
    run_after(["enter u", "undone b", "leave u"], earlier: [("b", :done)])
  }

  expect say(edit run, 0s, "step b 2h 1s") == :stop
  run.record_exit(:exited(0))
  expect text(run, 1s) == """
    safepoint: stopped at a safe point
      refused: b needs 2h0m0s and 1s to roll back, with only 1h0m0s left
      command: exited with 0
      time: 1s of 1h0m0s
      undone: b
      resume: at step b
    """
}

test "a finished run names the undone steps that it never announced" {
  var run = run_after(["step a 1s 1s", "step c 1s 1s", "done c"], earlier: [
    ("z", :undone),
    ("a", :done),
    ("c", :undone),
    ("b", :undone),
  ])
  run.record_exit(:exited(0))
  expect text(run, 1s) == """
    safepoint: finished
      command: exited with 0
      time: 1s of 1h0m0s
      skipped: 1 step done earlier
      done: c in 0s (estimated 1s)
      not announced: z, which an earlier run undid
      not announced: b, which an earlier run undid
    """
}

test "an overridden section is named, even if the command then leaves it" {
  var run = run_after(["enter swap"])
  expect run.override() == :term and say(edit run, 0s, "leave swap") == :ok
  run.record_exit(:exited(0))
  expect text(run, 1s) == """
    safepoint: NEEDS INSPECTION
      inspect: protected section swap was cut short
      stop: requested as an emergency
      override: the emergency override was used
      command: exited with 0
      time: 1s of 1h0m0s
      resume: from the beginning, once it has been inspected
    """
}

test "lost output is reported, even if something else asked for the stop first" {
  var run = run_after([])
  run.request_stop(:signal(:hup))
  run.record_lost_output()
  run.record_exit(:exited(0))
  expect text(run, 1s) == """
    safepoint: stopped at a safe point
      stop: requested by SIGHUP
      output: some of the command's output was lost
      command: exited with 0
      time: 1s of 1h0m0s
      resume: from the beginning
    """
}

test "a killed run says so, along with the usual lines" {
  var run = Run.new(1h, kill_after: 5m)
  expect say(edit run, 0s, "step a 10m 1m") == :go
  run.check_deadline(59m)
  expect run.take_stop_signal()
  run.begin_count(59m)
  run.record_kill(65m)
  run.record_exit(:killed(9))
  expect text(run, 65m) == """
    safepoint: failed
      stop: the deadline was reached
      kill: the command didn't stop in time
      command: killed by SIGKILL
      time: 1h5m0s of 1h0m0s
      overrun: 5m0s
      cut short: a, which was neither done nor undone
      resume: at step a
    """
}

// Generated runs, whose reports are judged by what the command was told.
type Name = a | b | c
type Move = begin(Name) | too_long(Name) | finish(Name) | undo(Name) | whole(Name) | stop

fn lines_for(move: Move) -> List<Text> {
  match move {
    :begin(name) => ["step {name} 1s 1s"]
    :too_long(name) => ["step {name} 2h 1s"]
    :finish(name) => ["done {name}"]
    :undo(name) => ["undone {name}"]
    :whole(name) => ["step {name} 1s 1s", "done {name}"]
    :stop => []
  }
}

test "each rollback that still stands is reported once" (
  journal: List<(Name, Standing)>,
  moves: List<Move>,
) {
  earlier = Map.of(journal, ((name, standing)) => ("{name}", standing))
  var run = Run.new(1h, earlier), undone = Set<Text>(), announced = Set<Text>()
  for move in moves {
    if move is :stop { run.request_stop(:signal(:int)) }
    for line in lines_for(move) {
      [verb, name, ..] = line.words().list() else panic("a request names its step")
      answer = say(edit run, 0s, line)
      if verb == "step" { announced.add(name) }
      if answer is :go { undone.swap_remove(name) }
      if answer is :ok and verb == "undone" { undone.add(name) }
    }
  }

  run.record_exit(:exited(0))
  report = text(run, 1s)
  lines = report.lines()
  expect lines.filter_map(line => line.strip_prefix("  undone: ").map(name => "{name}")).sorted()
    == undone.keys().sorted()

  // A run that has finished ends with the earlier runs' rollbacks that it didn't make good.
  passed_over = earlier.filter_map((name, standing) => {
    is_due =
      report.starts_with("safepoint: finished") and standing is :undone and not announced.has(name)
    if is_due { "\n  not announced: {name}, which an earlier run undid" } else { none }
  })

  expect report.ends_with(passed_over.join(""))
    and report.count("not announced") == passed_over.size
}

test describe_resume {
  :at("a")     => "at step a"
  :after("a")  => "after step a"
  :journal_end => "where the journal left off"
}

test "a run that awaits an inspection lists the steps that are done, in the journal's order" {
  steps: Map<Text, Standing> = Map.of_pairs([("z", :done), ("b", :undone), ("a", :done)])
  expect uninspected(History { steps, sections: ["swap"] }).lines() == [
    "safepoint: NEEDS INSPECTION",
    "  inspect: an earlier run ended inside protected section swap",
    "  check: z, which the journal has as done",
    "  check: a, which the journal has as done",
    `  to mark a step as undone, add the line {"undone":"NAME"} to the journal`,
    "  resume: with --inspected, once it has been inspected",
  ]
}

test "it doesn't say how to mark a step if none is done" {
  expect uninspected(History { steps: Map.of_pairs([("b", :undone)]), sections: ["swap"] }) == """
    safepoint: NEEDS INSPECTION
      inspect: an earlier run ended inside protected section swap
      resume: with --inspected, once it has been inspected
    """
}
