// Plain examples. generated_runs.tests draws whole runs, and supervisor/serving.tests draws several
// nights with one journal.
import sim
import ./blocked { BlockedSignal }
import ./fakes { Action }
import ./outcome
import ./protocol { Positive }
import ./relay { Stream }

with supervisor

pub fn play(
  script: [Action],
  take log: Journal? = none,
  kill_after: Positive? = none,
  window: Positive = 1m,
) -> Run {
  Job.script = script
  var run = Run.new(window, kill_after: kill_after)
  sockets.receive_signals(caught_signals, signals => {
    stopwatch = Stopwatch.start()
    supervise(edit run, edit log, stopwatch, signals)
    await_output(edit run, stopwatch, signals)
  })

  run
}

test "steps are admitted until one doesn't fit at the pace so far" {
  run = play([:send("step a 10s 1s"), :work(20s), :send("done a"), :send("step b 19s 2s")])
  expect Job.received == ["0 go", "20 ok", "20 stop"] and outcome.of(run) == :stopped
}

test "a step that runs late is stopped in time to be undone" {
  Job.on_term = [:work(9s), :send("undone a")]
  run = play([:send("step a 10s 10s"), :work(5m)])
  expect Job.received == ["0 go", "50 term", "59 ok"] and outcome.of(run) == :stopped
}

test "a command that's idle when the window closes is stopped" {
  run = play([:work(5m)])
  expect Job.received == ["60 term"] and run.stop_request == :deadline
}

test "a command that has already ended when the deadline is noticed has finished" {
  sim.set_max_delay(0ms)  // Any delay would put the command's end after the window's.
  run = play([:send("step a 10s 0s"), :send("done a"), :work(1m)])
  expect Job.received == ["0 go", "0 ok"] and outcome.of(run) == :finished
}

const nested: List<Action> = [
  :send("enter outer"),
  :send("enter inner"),
  :work(40s),
  :send("leave inner"),
  :work(40s),
  :send("leave outer"),
  :work(5m),
]

test "the deadline waits for the outermost section, and its signal comes before the answer" {
  _ = play(nested)
  expect Job.received == ["0 go", "0 go", "40 ok", "80 term", "80 ok"]
  expect Notices.told == [
    "stop (the deadline was reached) is waiting for section outer to end; to override in an emergency: kill -USR2 4242",
    "sent SIGTERM at a safe point",
  ]
}

test "a stop waits for a planned section to be finished, or backed out of" {
  Signals.after(5s, :int)
  (rest, received): (List<Str>, List<Text>) = each(
    (["step b 9s 9s", "done b"], ["10 go", "10 ok"]),
    (["leave s", "undone a"], ["10 stop", "10 ok"]),
  )

  start: List<Action> = [:send("enter s a 9s 9s b 9s 9s"), :send("step a 9s 9s"), :work(10s)]
  _ = play(start + (["done a"] + rest + ["leave s"]).map(line => Action.send(line)))
  expect Job.received == ["0 go", "0 go", "10 ok"] + received + ["10 term", "10 ok"]
}

test "an override gets into a planned section, which needs inspection even if it's backed out of" {
  Signals.after(5s, :usr2)
  Job.on_term = [:send("undone a"), :send("leave s")]
  run = play([:send("enter s a 9s 9s"), :send("step a 9s 9s"), :work(9s)])
  expect Job.received == ["0 go", "0 go", "5 term", "5 ok", "5 ok"]
  expect outcome.of(run) == :needs_inspection
}

test "no ordinary signal gets into a section, however often it's repeated" {
  kind = each(SignalKind.int, :term, :hup, :quit, :usr1, :alrm)
  for time in [1s, 2s, 50s] { Signals.after(time, kind) }
  run = play(nested)
  expect Job.received == ["0 go", "0 go", "40 ok", "80 term", "80 ok"]
  expect run.stop_request == :signal(kind) and outcome.of(run) == :stopped
}

test "a signal that can only be blocked is a stop request too" {
  signal = each(BlockedSignal.all)
  BlockedSignals.arrival = (Clock.monotonic() + 4500ms, signal)
  (script, received): (List<Action>, List<Text>) = if each(false, true) {
    (nested, ["0 go", "0 go", "40 ok", "80 term", "80 ok"])
  } else {
    ([:work(30s)], ["5 term"])
  }

  expect play(script).stop_request == :blocked_signal(signal) and Job.received == received
}

test "a second request doesn't interrupt the rollback" {
  for time in [5s, 6s] { Signals.after(time, :int) }
  Job.on_term = [:work(9s), :send("undone a")]
  _ = play([:send("step a 10s 10s"), :work(10s)])
  expect Job.received == ["0 go", "5 term", "14 ok"]
}

test "an override gets into a section, and a second one kills" {
  for time in [5s, 10s] { Signals.after(time, :usr2) }
  Job.on_term = [:work(5m)]
  run = play(nested)
  expect Job.received == ["0 go", "0 go", "5 term", "10 kill"]
    and outcome.of(run) == :needs_inspection
}

test "Ctrl-Z and the signals that are only news don't stop anything" {
  Signals.after(1s, each(SignalKind.tstp, :winch, :cont, :chld, :urg))
  expect outcome.of(play([:work(5s)])) == :finished and Job.received.is_empty()
}

test "time that the machine spends asleep counts against the window" {
  _ = tasks.all(
    () => play([:work(30s)]),
    () => {
      _ = tasks.sleep(4500ms)
      Process.time_asleep += 1h
    },
  )

  expect Job.received == ["5 term"]
}

test "a line that can't be read is answered with stop, and closes no section" {
  run = play([:send("enter a"), :send("leave a b")])
  expect Job.received == ["0 go", "0 stop"] and outcome.of(run) == :needs_inspection
}

test "a command that doesn't read its answers gets no more steps" {
  Job.is_deaf = true
  run = play([:send("step a 1s 0s"), :send("done a"), :send("step b 1s 0s")])
  expect Job.received == ["0 go", "0 ok", "0 stop"] and run.mistake == :not_listening
}

test "the operator is told if the signal can't be sent" {
  Job.signal.answer_next(:failed(:denied))
  _ = play([:work(70s)])
  expect Notices.told == ["couldn't send SIGTERM at a safe point: access is denied"]
}

test "lost output stops the command at the first safe point" {
  Job.output_lost_at = 4500ms
  (script, received): (List<Action>, List<Text>) = if each(false, true) {
    (nested, ["0 go", "0 go", "40 ok", "80 term", "80 ok"])
  } else {
    ([:work(30s)], ["4 term"])
  }

  run = play(script)
  expect Job.received == received and outcome.of(run) == :stopped
  expect run.stop_request == :output_lost and run.has_lost_output
}

test "output that's lost after the command's end counts as a stop after its last step" {
  Job.stalled_until[each(Stream.all)] = 30s
  Job.output_lost_at = 30s
  run = play([:work(10s)])
  expect run.has_lost_output and outcome.of(run) == :stopped and Job.received.is_empty()
}

test "a command that won't stop is killed, after its rollback time and then the time given" {
  Job.ignored = [:term]
  run = play([:send("step a 10s 10s"), :work(5m)], kill_after: 5s)
  expect Job.received == ["0 go", "50 term", "65 kill"] and outcome.of(run) == :failed
  expect Notices.told
    == ["sent SIGTERM at a safe point", "sent SIGKILL because the command didn't stop in time"]
}

test "without a time to kill it after, it's waited for" {
  Job.ignored = [:term]
  expect outcome.of(play([:work(1h)])) == :stopped and Job.received == ["60 term"]
}

test "the wrapper wakes for the kill, however often it's asked to stop" {
  Job.ignored = [:term]
  Signals.after(5s, each(SignalKind.int, :usr2))
  Signals.after(6300ms, :term)
  run = play([:work(5m)], kill_after: 2500ms)
  expect Job.received == ["5 term", "7 kill"] and outcome.of(run) == :failed
}

test "a command that ends in time isn't killed" {
  Job.on_term = [:work(14s), :send("undone a")]
  run = play([:send("step a 10s 10s"), :work(5m)], kill_after: 5s)
  expect Job.received == ["0 go", "50 term", "64 ok"] and outcome.of(run) == :stopped
}

test "the count waits for the end of the outermost section" {
  Job.ignored = [:term]
  (kill_after, last): (Positive, Text) = each((5s, "85 kill"), (30s, "110 kill"))
  run = play(nested, kill_after: kill_after)
  expect Job.received == ["0 go", "0 go", "40 ok", "80 term", "80 ok", last]
  expect outcome.of(run) == :failed
}

test "it waits even after an override, and the section still needs inspection" {
  Job.ignored = [:term]
  Signals.after(5s, :usr2)
  run = play(nested, kill_after: 5s)
  expect Job.received == ["0 go", "0 go", "5 term", "40 ok", "80 ok", "85 kill"]
  expect run.is_killed() and outcome.of(run) == :needs_inspection
}

test "whatever survives the kill gets another, and the run has failed however it ends" {
  Job.ignored = [:term, :kill]
  run = play([:work(67500ms)], kill_after: 5s)
  expect Job.received == ["60 term", "65 kill", "66 kill", "67 kill"] and Notices.told.size == 2
  expect run.exit == :exited(0) and outcome.of(run) == :failed
}

// The second at which the report can be written, for a command that works for ten.
fn report_time(stream: Stream, stalled_until: Duration) -> Int {
  Job.stalled_until[stream] = stalled_until
  stopwatch = Stopwatch.start()
  _ = play([:work(10s)])
  stopwatch.elapsed().seconds()
}

test "the report waits for a slow reader" {
  Signals.after(20s, each(SignalKind.tstp, :winch, :cont, :chld, :urg))
  expect report_time(each(Stream.all), 50s) == 50 and Job.received.is_empty()
}

test "a stalled reader of standard output doesn't keep the wrapper from the window's end" {
  expect report_time(:output, 1h) == 62 and Job.received.is_empty()
  expect Notices.told == ["the rest of the command's output will follow when its reader is ready"]
}

test "nor from a stop or an override, before or after the command's end" {
  seconds = each(5, 20)
  if each(false, true) {
    Signals.after(seconds * 1s, each(SignalKind.int, :usr2))
  } else {
    BlockedSignals.arrival = (Clock.monotonic() + seconds * 1s - 500ms, :abrt)
  }

  expect report_time(:output, 1h) == seconds + 2
}

test "the report never overtakes the output that shares its place" {
  Signals.after(5s, :int)
  expect report_time(:error, 1h) == 3600 and Job.received == ["5 term"]
}

fn play_with_journal(lines: [Str], syncs_before_failure: Int? = none) -> Run {
  (log, _) = journal.open("journal")
  Disk.syncs_before_failure = syncs_before_failure
  run = play(lines.map(line => Action.send(line)), log)
  Disk.syncs_before_failure = none
  run
}

test "the journal keeps what was done, and the sections that weren't left" {
  _ = play_with_journal([
    "step a 1s 0s", "done a", "step b 1s 0s", "done b", "undone b",
    "enter outer", "enter inner", "leave inner", "done c",
  ])
  expect journal.open("journal").1
    == journal.History { steps: Map.of_pairs([("a", :done), ("b", :undone)]), sections: ["outer"] }
}

test "the journal keeps an overridden section, even if the command then leaves it" {
  Signals.after(5s, :usr2)
  Job.on_term = [:send("leave inner"), :send("leave outer")]
  _ = play(nested, journal.open("journal").0)
  expect Job.received == ["0 go", "0 go", "5 term", "5 ok", "5 ok"]
  expect journal.open("journal").1.sections == ["outer", "inner"]
}

test "a section that was refused needs no inspection" {
  _ = play_with_journal(["step a 2m 0s", "enter swap"])
  expect Job.received == ["0 stop", "0 stop"] and journal.open("journal").1.sections.is_empty()
}

test "the journal has a planned section only if it was entered" {
  (lines, sections): (List<Str>, List<Text>) = each(
    (["enter swap a 1s 1s"], ["swap"]),
    (["enter swap a 1m 1m"], []),
    (["enter swap a 1s 1s a 1s 1s"], []),
  )

  _ = play_with_journal(lines)
  expect journal.open("journal").1.sections == sections
}

test "a section isn't entered unless the journal has it" {
  run = play_with_journal([each("enter swap", "enter swap a 1s 1s")], syncs_before_failure: 0)
  expect Job.received == ["0 term", "0 stop"] and outcome.of(run) == :failed
  expect report.text(run, 0s).contains("journal error: ")
}

test "a journal that fails inside a section lets it finish, and leaves it to be inspected" {
  run = play_with_journal(["enter a", "enter b", "leave b", "leave a"], syncs_before_failure: 1)
  expect Job.received == ["0 go", "0 go", "0 ok", "0 term", "0 ok"] and outcome.of(run) == :failed
  expect journal.open("journal").1.sections == ["a"]
}
