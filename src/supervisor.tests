import sockets { FakeSignals }
import system { FakeDisk }
import unix { FakeProcess }
import ./fakes { Action, FakeJob, FakeNotices }
import ./outcome

with Job = FakeJob.new(),
  Notices = FakeNotices {},
  Signals = FakeSignals.new(),
  Process = FakeProcess.new(),
  Fs, Disk, FileInfo, FileControl = FakeDisk.new()

// Plays the script in a window of a minute.
fn play(script: [Action], take log: Journal? = none) -> Run {
  Job.script = script
  var run = Run.new(1m)
  sockets.receive_signals(caught_signals, signals => {
    supervise(edit run, edit log, Stopwatch.start(), signals)
  })

  run
}

test "steps are admitted until one doesn't fit at the pace so far" {
  run = play([:send("step a 10s 1s"), :work(20s), :send("done a"), :send("step b 19s 2s")])
  expect Job.received == ["0 go", "20 ok", "20 stop"] and outcome.of(run) == :stopped
}

test "a step that runs late is stopped in time to be undone" {
  Job.on_term = [:work(9s), :send("undone a")]
  run = play([:send("step a 10s 10s"), :work(5m)])
  expect Job.received == ["0 go", "50 term", "59 ok"] and outcome.of(run) == :stopped
}

test "a command that's idle when the window closes is stopped" {
  run = play([:work(5m)])
  expect Job.received == ["60 term"] and run.stop_request == :deadline
}

const nested: List<Action> = [
  :send("enter outer"),
  :send("enter inner"),
  :work(40s),
  :send("leave inner"),
  :work(40s),
  :send("leave outer"),
  :work(5m),
]

test "the deadline waits for the outermost section, and its signal comes before the answer" {
  _ = play(nested)
  expect Job.received == ["0 go", "0 go", "40 ok", "80 term", "80 ok"]
  expect Notices.told == [
    "stop (the deadline was reached) is waiting for section outer to end; to override in an emergency: kill -USR2 4242",
    "sent SIGTERM at a safe point",
  ]
}

test "no ordinary signal gets into a section, however often it's repeated" {
  kind = each(SignalKind.int, :term, :hup, :quit, :usr1, :alrm)
  for time in [1s, 2s, 50s] { Signals.after(time, kind) }
  run = play(nested)
  expect Job.received == ["0 go", "0 go", "40 ok", "80 term", "80 ok"]
  expect run.stop_request == :signal(kind) and outcome.of(run) == :stopped
}

test "a second request doesn't interrupt the rollback" {
  for time in [5s, 6s] { Signals.after(time, :int) }
  Job.on_term = [:work(9s), :send("undone a")]
  _ = play([:send("step a 10s 10s"), :work(10s)])
  expect Job.received == ["0 go", "5 term", "14 ok"]
}

test "an override gets into a section, and a second one kills" {
  for time in [5s, 10s] { Signals.after(time, :usr2) }
  Job.on_term = [:work(5m)]
  run = play(nested)
  expect Job.received == ["0 go", "0 go", "5 term", "10 kill"]
    and outcome.of(run) == :needs_inspection
}

test "Ctrl-Z and the signals that are only news don't stop anything" {
  Signals.after(1s, each(SignalKind.tstp, :winch, :cont, :chld, :urg))
  expect outcome.of(play([:work(5s)])) == :finished and Job.received.is_empty()
}

test "time that the machine spends asleep counts against the window" {
  _ = tasks.all(
    () => play([:work(30s)]),
    () => {
      _ = tasks.sleep(4500ms)
      Process.time_asleep += 1h
    },
  )

  expect Job.received == ["5 term"]
}

test "a line that can't be read is answered with stop, and closes no section" {
  run = play([:send("enter a"), :send("leave a b")])
  expect Job.received == ["0 go", "0 stop"] and outcome.of(run) == :needs_inspection
}

test "a command that doesn't read its answers gets no more steps" {
  Job.is_deaf = true
  run = play([:send("step a 1s 0s"), :send("done a"), :send("step b 1s 0s")])
  expect Job.received == ["0 go", "0 ok", "0 stop"] and run.mistake == :not_listening
}

test "the operator is told if the signal can't be sent" {
  Job.signal.answer_next(:failed(:denied))
  _ = play([:work(70s)])
  expect Notices.told == ["couldn't send SIGTERM at a safe point: access is denied"]
}

fn play_with_journal(lines: [Str], syncs_before_failure: Int? = none) -> Run {
  (log, _) = journal.open("journal")
  Disk.syncs_before_failure = syncs_before_failure
  run = play(lines.map(line => Action.send(line)), log)
  Disk.syncs_before_failure = none
  run
}

test "the journal keeps what was done, and the sections that weren't left" {
  _ = play_with_journal([
    "step a 1s 0s", "done a", "step b 1s 0s", "done b", "undone b",
    "enter outer", "enter inner", "leave inner", "done c",
  ])
  expect journal.open("journal").1
    == journal.History { steps: Map.of_pairs([("a", :done), ("b", :undone)]), sections: ["outer"] }
}

test "a section that was refused needs no inspection" {
  _ = play_with_journal(["step a 2m 0s", "enter swap"])
  expect Job.received == ["0 stop", "0 stop"] and journal.open("journal").1.sections.is_empty()
}

test "a section isn't entered unless the journal has it" {
  run = play_with_journal(["enter swap"], syncs_before_failure: 0)
  expect Job.received == ["0 term", "0 stop"] and outcome.of(run) == :failed
  expect report.text(run, 0s).contains("journal error: ")
}

test "a journal that fails inside a section lets it finish, and leaves it to be inspected" {
  // The first entry takes two syncs, for the file and its name.
  run = play_with_journal(["enter a", "enter b", "leave b", "leave a"], syncs_before_failure: 2)
  expect Job.received == ["0 go", "0 go", "0 ok", "0 term", "0 ok"] and outcome.of(run) == :failed
  expect journal.open("journal").1.sections == ["a"]
}

// Generated runs, which are judged from the command's side by what it sent and received.
type Name = a | b | c
type Seconds = Int where 1 <= it <= 40
type Move = step(Name, Seconds, Seconds) | done | enter | leave | work(Seconds)
type Moves = List<Move> where it.size <= 24

fn script_for(moves: [Move]) -> List<Action> {
  var script = List<Action>(), latest = Name.a
  for move in moves {
    if move is :step(name, _, _) { latest = name }
    script.push(match move {
      :step(name, estimate, rollback) => :send("step {name} {estimate}s {rollback}s")
      :done => :send("done {latest}")
      :enter => :send("enter section")
      :leave => :send("leave section")
      :work(seconds) => :work(seconds * 1s)
    })
  }

  script
}

test "whatever the command and the operator do, the rules hold" (
  moves: Moves,
  interrupt_at: Seconds?,
) {
  if interrupt_at is some(seconds) { Signals.after(seconds * 1s - 500ms, :int) }
  run = play(script_for(moves))

  var requests = Deque<Move>()
  for move in moves {
    if move is not :work(_) { requests.push_back(move) }
  }

  var depth = 0, estimated = 0, taken = 0, step_estimate = 0, step_start = 0, is_signaled = false
  for entry in Job.received {
    (time_text, some(what)) = entry.cut(' ') else panic("an entry has two words")
    now = time_text.to_int() else panic("an entry starts with its time")
    if what == "term" {
      // The signal comes just before the answer to the last `leave`.
      expect not is_signaled and (depth == 0 or (depth == 1 and Job.unanswered_at_signal))
      if depth == 1 { expect requests.first() == :leave }
      is_signaled = true
      continue
    }

    move = requests.pop_front() else panic("each answer has a request")
    if what == "stop" { continue }
    match move {
      :step(_, estimate, rollback) => {
        expect not is_signaled and estimate + rollback <= 60 - now
        expect (estimate + rollback) * taken <= (60 - now) * estimated
        (step_estimate, step_start) = (estimate, now)
      }
      :done => (estimated, taken) = (estimated + step_estimate, taken + now - step_start)
      :enter => {
        expect not is_signaled
        depth += 1
      }
      :leave => depth -= 1
      :work(_) => panic("work isn't a request")
    }

    is_stop_due = now >= 60 or (interrupt_at is some(seconds) and now >= seconds)
    if depth == 0 and is_stop_due and move is :leave { expect is_signaled }
  }

  expect (outcome.of(run) == :needs_inspection) == (depth > 0)
}
