import sim
import sockets { FakeSignals }
import system { FakeDisk }
import unix { FakeProcess }
import ./blocked { BlockedSignal }
import ./fakes { Action, FakeBlockedSignals, FakeJob, FakeNotices }
import ./outcome
import ./protocol { Positive }
import ./relay { Stream }

with Job = FakeJob.new(),
  Notices = FakeNotices {},
  BlockedSignals = FakeBlockedSignals {},
  Signals = FakeSignals.new(),
  Process = FakeProcess.new(),
  Fs, Disk, FileInfo, FileControl = FakeDisk.new()

fn play(
  script: [Action],
  take log: Journal? = none,
  kill_after: Positive? = none,
  window: Positive = 1m,
) -> Run {
  Job.script = script
  var run = Run.new(window, kill_after: kill_after)
  sockets.receive_signals(caught_signals, signals => {
    stopwatch = Stopwatch.start()
    supervise(edit run, edit log, stopwatch, signals)
    await_output(edit run, stopwatch, signals)
  })

  run
}

test "steps are admitted until one doesn't fit at the pace so far" {
  run = play([:send("step a 10s 1s"), :work(20s), :send("done a"), :send("step b 19s 2s")])
  expect Job.received == ["0 go", "20 ok", "20 stop"] and outcome.of(run) == :stopped
}

test "a step that runs late is stopped in time to be undone" {
  Job.on_term = [:work(9s), :send("undone a")]
  run = play([:send("step a 10s 10s"), :work(5m)])
  expect Job.received == ["0 go", "50 term", "59 ok"] and outcome.of(run) == :stopped
}

test "a command that's idle when the window closes is stopped" {
  run = play([:work(5m)])
  expect Job.received == ["60 term"] and run.stop_request == :deadline
}

test "a command that has already ended when the deadline is noticed has finished" {
  sim.set_max_delay(0ms)  // Any delay would put the command's end after the window's.
  run = play([:send("step a 10s 0s"), :send("done a"), :work(1m)])
  expect Job.received == ["0 go", "0 ok"] and outcome.of(run) == :finished
}

const nested: List<Action> = [
  :send("enter outer"),
  :send("enter inner"),
  :work(40s),
  :send("leave inner"),
  :work(40s),
  :send("leave outer"),
  :work(5m),
]

test "the deadline waits for the outermost section, and its signal comes before the answer" {
  _ = play(nested)
  expect Job.received == ["0 go", "0 go", "40 ok", "80 term", "80 ok"]
  expect Notices.told == [
    "stop (the deadline was reached) is waiting for section outer to end; to override in an emergency: kill -USR2 4242",
    "sent SIGTERM at a safe point",
  ]
}

test "a stop waits for a planned section to be finished, or backed out of" {
  Signals.after(5s, :int)
  (rest, received): (List<Str>, List<Text>) = each(
    (["step b 9s 9s", "done b"], ["10 go", "10 ok"]),
    (["leave s", "undone a"], ["10 stop", "10 ok"]),
  )

  start: List<Action> = [:send("enter s a 9s 9s b 9s 9s"), :send("step a 9s 9s"), :work(10s)]
  _ = play(start + (["done a"] + rest + ["leave s"]).map(line => Action.send(line)))
  expect Job.received == ["0 go", "0 go", "10 ok"] + received + ["10 term", "10 ok"]
}

test "an override gets into a planned section, which needs inspection even if it's backed out of" {
  Signals.after(5s, :usr2)
  Job.on_term = [:send("undone a"), :send("leave s")]
  run = play([:send("enter s a 9s 9s"), :send("step a 9s 9s"), :work(9s)])
  expect Job.received == ["0 go", "0 go", "5 term", "5 ok", "5 ok"]
  expect outcome.of(run) == :needs_inspection
}

test "no ordinary signal gets into a section, however often it's repeated" {
  kind = each(SignalKind.int, :term, :hup, :quit, :usr1, :alrm)
  for time in [1s, 2s, 50s] { Signals.after(time, kind) }
  run = play(nested)
  expect Job.received == ["0 go", "0 go", "40 ok", "80 term", "80 ok"]
  expect run.stop_request == :signal(kind) and outcome.of(run) == :stopped
}

test "a signal that can only be blocked is a stop request too" {
  signal = each(BlockedSignal.all)
  BlockedSignals.arrival = (Clock.monotonic() + 4500ms, signal)
  (script, received): (List<Action>, List<Text>) = if each(false, true) {
    (nested, ["0 go", "0 go", "40 ok", "80 term", "80 ok"])
  } else {
    ([:work(30s)], ["5 term"])
  }

  expect play(script).stop_request == :blocked_signal(signal) and Job.received == received
}

test "a second request doesn't interrupt the rollback" {
  for time in [5s, 6s] { Signals.after(time, :int) }
  Job.on_term = [:work(9s), :send("undone a")]
  _ = play([:send("step a 10s 10s"), :work(10s)])
  expect Job.received == ["0 go", "5 term", "14 ok"]
}

test "an override gets into a section, and a second one kills" {
  for time in [5s, 10s] { Signals.after(time, :usr2) }
  Job.on_term = [:work(5m)]
  run = play(nested)
  expect Job.received == ["0 go", "0 go", "5 term", "10 kill"]
    and outcome.of(run) == :needs_inspection
}

test "Ctrl-Z and the signals that are only news don't stop anything" {
  Signals.after(1s, each(SignalKind.tstp, :winch, :cont, :chld, :urg))
  expect outcome.of(play([:work(5s)])) == :finished and Job.received.is_empty()
}

test "time that the machine spends asleep counts against the window" {
  _ = tasks.all(
    () => play([:work(30s)]),
    () => {
      _ = tasks.sleep(4500ms)
      Process.time_asleep += 1h
    },
  )

  expect Job.received == ["5 term"]
}

test "a line that can't be read is answered with stop, and closes no section" {
  run = play([:send("enter a"), :send("leave a b")])
  expect Job.received == ["0 go", "0 stop"] and outcome.of(run) == :needs_inspection
}

test "a command that doesn't read its answers gets no more steps" {
  Job.is_deaf = true
  run = play([:send("step a 1s 0s"), :send("done a"), :send("step b 1s 0s")])
  expect Job.received == ["0 go", "0 ok", "0 stop"] and run.mistake == :not_listening
}

test "the operator is told if the signal can't be sent" {
  Job.signal.answer_next(:failed(:denied))
  _ = play([:work(70s)])
  expect Notices.told == ["couldn't send SIGTERM at a safe point: access is denied"]
}

test "lost output stops the command at the first safe point" {
  Job.output_lost_at = 4500ms
  (script, received): (List<Action>, List<Text>) = if each(false, true) {
    (nested, ["0 go", "0 go", "40 ok", "80 term", "80 ok"])
  } else {
    ([:work(30s)], ["4 term"])
  }

  run = play(script)
  expect Job.received == received and outcome.of(run) == :stopped
  expect run.stop_request == :output_lost and run.has_lost_output
}

test "output that's lost after the command's end counts as a stop after its last step" {
  Job.stalled_until[each(Stream.all)] = 30s
  Job.output_lost_at = 30s
  run = play([:work(10s)])
  expect run.has_lost_output and outcome.of(run) == :stopped and Job.received.is_empty()
}

test "a command that won't stop is killed, after its rollback time and then the time given" {
  Job.ignored = [:term]
  run = play([:send("step a 10s 10s"), :work(5m)], kill_after: 5s)
  expect Job.received == ["0 go", "50 term", "65 kill"] and outcome.of(run) == :failed
  expect Notices.told
    == ["sent SIGTERM at a safe point", "sent SIGKILL because the command didn't stop in time"]
}

test "without a time to kill it after, it's waited for" {
  Job.ignored = [:term]
  expect outcome.of(play([:work(1h)])) == :stopped and Job.received == ["60 term"]
}

test "the wrapper wakes for the kill, however often it's asked to stop" {
  Job.ignored = [:term]
  Signals.after(5s, each(SignalKind.int, :usr2))
  Signals.after(6300ms, :term)
  run = play([:work(5m)], kill_after: 2500ms)
  expect Job.received == ["5 term", "7 kill"] and outcome.of(run) == :failed
}

test "a command that ends in time isn't killed" {
  Job.on_term = [:work(14s), :send("undone a")]
  run = play([:send("step a 10s 10s"), :work(5m)], kill_after: 5s)
  expect Job.received == ["0 go", "50 term", "64 ok"] and outcome.of(run) == :stopped
}

test "the count waits for the end of the outermost section" {
  Job.ignored = [:term]
  (kill_after, last): (Positive, Text) = each((5s, "85 kill"), (30s, "110 kill"))
  run = play(nested, kill_after: kill_after)
  expect Job.received == ["0 go", "0 go", "40 ok", "80 term", "80 ok", last]
  expect outcome.of(run) == :failed
}

test "it waits even after an override, and the section still needs inspection" {
  Job.ignored = [:term]
  Signals.after(5s, :usr2)
  run = play(nested, kill_after: 5s)
  expect Job.received == ["0 go", "0 go", "5 term", "40 ok", "80 ok", "85 kill"]
  expect run.is_killed() and outcome.of(run) == :needs_inspection
}

test "whatever survives the kill gets another, and the run has failed however it ends" {
  Job.ignored = [:term, :kill]
  run = play([:work(67500ms)], kill_after: 5s)
  expect Job.received == ["60 term", "65 kill", "66 kill", "67 kill"] and Notices.told.size == 2
  expect run.exit == :exited(0) and outcome.of(run) == :failed
}

// The second at which the report can be written, for a command that works for ten.
fn report_time(stream: Stream, stalled_until: Duration) -> Int {
  Job.stalled_until[stream] = stalled_until
  stopwatch = Stopwatch.start()
  _ = play([:work(10s)])
  stopwatch.elapsed().seconds()
}

test "the report waits for a slow reader" {
  Signals.after(20s, each(SignalKind.tstp, :winch, :cont, :chld, :urg))
  expect report_time(each(Stream.all), 50s) == 50 and Job.received.is_empty()
}

test "a stalled reader of standard output doesn't keep the wrapper from the window's end" {
  expect report_time(:output, 1h) == 62 and Job.received.is_empty()
  expect Notices.told == ["the rest of the command's output will follow when its reader is ready"]
}

test "nor from a stop or an override, before or after the command's end" {
  seconds = each(5, 20)
  if each(false, true) {
    Signals.after(seconds * 1s, each(SignalKind.int, :usr2))
  } else {
    BlockedSignals.arrival = (Clock.monotonic() + seconds * 1s - 500ms, :abrt)
  }

  expect report_time(:output, 1h) == seconds + 2
}

test "the report never overtakes the output that shares its place" {
  Signals.after(5s, :int)
  expect report_time(:error, 1h) == 3600 and Job.received == ["5 term"]
}

fn play_with_journal(lines: [Str], syncs_before_failure: Int? = none) -> Run {
  (log, _) = journal.open("journal")
  Disk.syncs_before_failure = syncs_before_failure
  run = play(lines.map(line => Action.send(line)), log)
  Disk.syncs_before_failure = none
  run
}

test "the journal keeps what was done, and the sections that weren't left" {
  _ = play_with_journal([
    "step a 1s 0s", "done a", "step b 1s 0s", "done b", "undone b",
    "enter outer", "enter inner", "leave inner", "done c",
  ])
  expect journal.open("journal").1
    == journal.History { steps: Map.of_pairs([("a", :done), ("b", :undone)]), sections: ["outer"] }
}

test "the journal keeps an overridden section, even if the command then leaves it" {
  Signals.after(5s, :usr2)
  Job.on_term = [:send("leave inner"), :send("leave outer")]
  _ = play(nested, journal.open("journal").0)
  expect Job.received == ["0 go", "0 go", "5 term", "5 ok", "5 ok"]
  expect journal.open("journal").1.sections == ["outer", "inner"]
}

test "a section that was refused needs no inspection" {
  _ = play_with_journal(["step a 2m 0s", "enter swap"])
  expect Job.received == ["0 stop", "0 stop"] and journal.open("journal").1.sections.is_empty()
}

test "the journal has a planned section only if it was entered" {
  (lines, sections): (List<Str>, List<Text>) = each(
    (["enter swap a 1s 1s"], ["swap"]),
    (["enter swap a 1m 1m"], []),
    (["enter swap a 1s 1s a 1s 1s"], []),
  )

  _ = play_with_journal(lines)
  expect journal.open("journal").1.sections == sections
}

test "a section isn't entered unless the journal has it" {
  run = play_with_journal([each("enter swap", "enter swap a 1s 1s")], syncs_before_failure: 0)
  expect Job.received == ["0 term", "0 stop"] and outcome.of(run) == :failed
  expect report.text(run, 0s).contains("journal error: ")
}

test "a journal that fails inside a section lets it finish, and leaves it to be inspected" {
  run = play_with_journal(["enter a", "enter b", "leave b", "leave a"], syncs_before_failure: 1)
  expect Job.received == ["0 go", "0 go", "0 ok", "0 term", "0 ok"] and outcome.of(run) == :failed
  expect journal.open("journal").1.sections == ["a"]
}

// Generated runs, which are judged from the command's side by what it sent and received.
type Name = a | b | c
type Seconds = Int where 1 <= it <= 40
type Move = step(Name, Seconds, Seconds) | done | undone | enter | leave | work(Seconds)
type Moves = List<Move> where it.size <= 24

fn script_for(moves: [Move]) -> List<Action> {
  var script = List<Action>(), latest = Name.a
  for move in moves {
    if move is :step(name, _, _) { latest = name }
    script.push(match move {
      :step(name, estimate, rollback) => :send("step {name} {estimate}s {rollback}s")
      :done => :send("done {latest}")
      :undone => :send("undone {latest}")
      :enter => :send("enter section")
      :leave => :send("leave section")
      :work(seconds) => :work(seconds * 1s)
    })
  }

  script
}

test "whatever the command and the operator do, the rules hold" (
  moves: Moves,
  interrupt_at: Seconds?,
  override_at: Seconds?,
  output_lost_at: Seconds?,
  has_journal: Bool,
) {
  Job.output_lost_at = output_lost_at.map(seconds => seconds * 1s - 400ms)
  if interrupt_at is some(seconds) { Signals.after(seconds * 1s - 500ms, :int) }
  if override_at is some(seconds) { Signals.after(seconds * 1s - 250ms, :usr2) }
  run = play(script_for(moves), if has_journal { journal.open("journal").0 } else { none })

  var requests = Deque<Move>()
  for move in moves {
    if move is not :work(_) { requests.push_back(move) }
  }

  var depth = 0, estimated = 0, taken = 0, step_estimate = 0, step_start = 0, is_signaled = false
  var step_rollback: Int? = none, depth_at_override = 0
  var reasons = Notices.told.filter(notice => notice.starts_with("sent "))
  for entry in Job.received {
    (time_text, some(what)) = entry.cut(' ') else panic("an entry has two words")
    now = time_text.to_int() else panic("an entry starts with its time")
    if what == "term" and reasons.remove(0).ends_with("override") {
      expect override_at == now + 1
      (is_signaled, depth_at_override) = (true, depth)
      continue
    }

    if what == "term" {
      // The signal comes just before the answer to the last `leave`.
      expect not is_signaled and (depth == 0 or (depth == 1 and Job.unanswered_at_signal))
      if depth == 1 { expect requests.first() == :leave }
      is_signaled = true
      continue
    }

    move = requests.pop_front() else panic("each answer has a request")
    if what == "stop" { continue }
    match move {
      :step(_, estimate, rollback) => {
        expect not is_signaled and estimate + rollback <= 60 - now
        expect (estimate + rollback) * taken <= (60 - now) * estimated
        (step_estimate, step_rollback, step_start) = (estimate, rollback, now)
      }
      :done => {
        (estimated, taken) = (estimated + step_estimate, taken + now - step_start)
        step_rollback = none
      }
      :undone => if step_rollback.take() is some(rollback)
          and now - step_start > step_estimate + rollback {
        (estimated, taken) = (estimated + step_estimate + rollback, taken + now - step_start)
      }
      :enter => {
        expect not is_signaled
        depth += 1
      }
      :leave => depth -= 1
      :work(_) => panic("work isn't a request")
    }

    is_stop_due = [60, interrupt_at else 60, output_lost_at else 60].any(time => now >= time)
    if depth == 0 and is_stop_due and move is :leave { expect is_signaled }
  }

  to_inspect = if depth_at_override > 0 { depth_at_override } else { depth }
  expect (outcome.of(run) == :needs_inspection) == (to_inspect > 0)
  expect report.text(run, 0s).contains("NEEDS INSPECTION") == (to_inspect > 0)
  if has_journal { expect journal.open("journal").1.sections.size == to_inspect }
}

// Works out from the command's side the second in which it should be killed, if it lasts that long.
// `received` is what it got without the option, and the interrupt comes half a second early.
fn second_to_kill(
  moves: [Move],
  received: [Text],
  interrupt_at: Int,
  kill_after: Duration,
) -> Int? {
  var answers = received.filter(entry => not entry.ends_with("term"))
  var now = 0s, depth = 0, rollback = 0, time_up: Duration? = none
  var latest = Name.a, admitted = Name.a
  asked = interrupt_at * 1s - 500ms
  for move in moves {
    if move is :step(name, _, _) { latest = name }
    started = now
    if move is :work(seconds) {
      now += seconds * 1s
    } else if not answers.remove(0).ends_with("stop") {
      match move {
        :step(name, _, seconds) => (admitted, rollback) = (name, seconds)
        :enter => depth += 1
        :leave => depth -= 1
        else => if latest == admitted { rollback = 0 }
      }
    }

    if time_up is none and depth == 0 and asked <= now {
      time_up = max(asked, started) + rollback * 1s + kill_after
    }

    if time_up is some(time) and time < now { return time.seconds() }
  }

  none
}

// No step outlasts these estimates, or comes near the window's end.
fn play_stubborn(moves: [Move], interrupt_at: Seconds, kill_after: Positive?) -> Run {
  var script = script_for(moves)
  for at, move in moves {
    if move is :step(name, _, rollback) { script[at] = :send("step {name} 1h {rollback}s") }
  }

  Job.restart()
  Job.ignored = [:term]
  Signals.after(interrupt_at * 1s - 500ms, :int)
  play(script, kill_after: kill_after, window: 2h)
}

test "the kill comes just when it should, and changes nothing before that" (
  start: Moves,
  interrupt_at: Seconds,
  kill_after: Seconds,
) {
  sim.set_max_delay(0ms)                     // The two runs have to keep the same time.
  moves = start + [Move.work(interrupt_at)]  // Each has to last until its own interrupt.
  verdict = outcome.of(play_stubborn(moves, interrupt_at, none))
  plain = copy Job.received
  expect not plain.any(entry => entry.ends_with("kill"))

  // A count may begin on a whole second, so this keeps its end from tying with the command's moves.
  time = kill_after * 1s - 250ms
  run = play_stubborn(moves, interrupt_at, time)
  if second_to_kill(moves, plain, interrupt_at, time) is some(second) {
    expect Job.received.find("{second} kill") is some(at) and Job.received[..at] == plain[..at]
    expect outcome.of(run) == :failed and report.text(run, 0s).contains("\n  kill: ")
  } else {
    expect Job.received == plain and outcome.of(run) == verdict
  }
}

test "however late it's told to stop, the command has its whole time from then" (
  moves: Moves,
  interrupt_at: Seconds?,
  override_at: Seconds?,
  output_lost_at: Seconds?,
  signal_delay: Seconds?,
  kill_after: Seconds,
) {
  Job.ignored = [:term]
  Job.signal_delay = (signal_delay else 0) * 1s
  Job.output_lost_at = output_lost_at.map(seconds => seconds * 1s)
  if interrupt_at is some(seconds) { Signals.after(seconds * 1s, :int) }
  if override_at is some(seconds) { Signals.after(seconds * 1s, :usr2) }

  // One step runs throughout, and the command ends up stuck outside any section.
  inside = moves.filter(move => move is not :done | :undone)
  leaves = moves.filter(move => move is :enter).map(_ => Move.leave)
  script = script_for([Move.step(:a, 1, 7)] + inside + leaves) + [Action.work(5m)]
  _ = play(script, kill_after: kill_after * 1s)
  expect Job.signaled_at[:kill] - Job.signaled_at[:term] >= 7s + kill_after * 1s
}

type Times = List<Seconds> where it.size <= 6

test "a command that does all its work within the window finishes, unsignaled" (times: Times) {
  sim.set_max_delay(0ms)  // Any delay would put the command's end after the window's.
  var script = List<Action>(), left = 60
  for at, seconds in times {
    if seconds >= left { break }
    script.append([:send("step s{at} {seconds}s 0s"), :work(seconds * 1s), :send("done s{at}")])
    left -= seconds
  }

  script.push(:work(each(0, left - 1, left) * 1s))
  expect outcome.of(play(script)) == :finished and Job.signal.calls.is_empty()
}

// Generated migrations of the steps a, b and c, over several nights with one journal. What the
// operator is told is judged by what the command has really done.
type Act =
  | whole_step
  | begin_step
  | finish_step
  | undo_step
  | garble_step
  | take_back(Name, Name)
  | enter
  | leave
  | interrupt
  | override

type Acts = List<Act> where it.size <= 8
type Count = Int where 0 <= it <= 12

// Each fault comes after that many changes to the disk, so it can fall inside a write.
type Fault = disk_error(Count) | power_cut(Count)
type Ending = command_exits | wrapper_killed | power_cut
type Head = Int where 0 <= it <= 3

data Night {
  whole_steps: Head,  // come before the acts, so that most nights have work to lose
  acts: Acts,
  fault: Fault? = none,
  ending: Ending = :command_exits,
  tear: Count = 0,  // chooses what a power cut loses
  // is rolled back in any section that's open when the wrapper has gone
  unheard_undo: Name? = none,
}

type Nights = List<Night> where it.size <= 4

// One night's wrapper, beside what's true of its command.
type Scene {
  run: Run,
  log: Journal?,
  fault: Fault?,
  done: Set<Name>,
  upcoming: List<Name> = Name.all,
  running: Name? = none,
  sections: List<Text> = [],
  overridden: List<Text> = [],
}

fn Scene.has_lost_power(self) -> Bool {
  @fault is some(:power_cut(_)) and @run.journal_error is not none
}

fn Scene.ask(edit self, line: Str) -> Answer? {
  if @has_lost_power() { return none }
  serve(edit @run, edit @log, line, Stopwatch.start())
  if @has_lost_power() { none } else { Job.reply.calls.last()?.args.answer }
}

fn Scene.act(edit self, act: Act) {
  if @has_lost_power() { return }
  match act {
    :whole_step => for part in [Act.begin_step, :finish_step] { @act(part) }
    :begin_step => if not @upcoming.is_empty() { @begin(@upcoming.remove(0)) }
    :finish_step => if @running.take() is some(name) {
      @done.add(name)
      _ = @ask("done {name}")
    }
    :undo_step => if @running.take() is some(name) { _ = @ask("undone {name}") }
    :garble_step => if not @upcoming.is_empty() { _ = @ask("step {@upcoming.remove(0)} soon 0s") }
    :take_back(first, second) => @take_back([first, second])
    :enter => _ = @enter()
    :leave => if @sections.pop() is some(name) { _ = @ask("leave {name}") }
    :interrupt => {
      obey(edit @run, :int)
      stop_and_count_if_safe(edit @run, Stopwatch.start())
    }
    :override => {
      obey(edit @run, :usr2)
      if @overridden.is_empty() { @overridden = @sections }
    }
  }
}

fn Scene.begin(edit self, name: Name) {
  answer = @ask("step {name} 1s 1s")
  if answer == :skip { expect @done.has(name) }
  if answer == :go {
    @running = name
    @done.retain(other => other != name)
  }
}

fn Scene.enter(edit self) -> Bool {
  name = "level-{@sections.size}"
  if @ask("enter {name}") != :go { return false }
  @sections.push(name)
  true
}

fn Scene.take_back(edit self, names: [Name]) {
  if not @enter() { return }
  for name in names {
    if @has_lost_power() or not @done.has(name) { continue }
    @done.retain(other => other != name)
    _ = @ask("undone {name}")
  }

  @act(:leave)
}

fn Scene.to_inspect(self) -> [Text] {
  if @overridden.is_empty() { @sections } else { @overridden }
}

fn position(name: Str) -> Int { Int(Name.from_name(name) else panic("it's a, b or c")) }

fn Scene.check_report(self) {
  verdict = outcome.of(@run)
  expect (verdict == :needs_inspection) == not @to_inspect().is_empty()
  if verdict == :finished {
    expect Name.all.all(name => @done.has(name) or @upcoming.has(name))
  }

  passed_over = match outcome.resume_point(@run) {
    :at(name) => position(name)
    :after(name) => position(name) + 1
    :beginning | :journal_end => 0
    :at_either(_, _) | :after_or_at(_, _) => panic("these steps always come in the same order")
  }

  expect Name.all[..passed_over].all(name => @done.has(name))
}

fn Scene.check_journal(self, history: journal.History) {
  if not @to_inspect().is_empty() { expect not history.sections.is_empty() }
  if @run.journal_error is none { expect history.sections == @to_inspect() }
  if @run.journal_error is none or history.sections.is_empty() {
    expect Name.all.all(name => history.steps.get(name.name) != :done or @done.has(name))
  }
}

// The operator inspects any unfinished section, and checks just the steps that the report names.
fn inspect(done: Set<Name>) {
  opened = journal.open("journal")
  var log = take opened.0
  if opened.1.sections.is_empty() { return }
  told = report.uninspected(opened.1)
  for name in Name.all {
    if told.contains("check: {name}, which the journal has as done") and not done.has(name) {
      log.add(Entry { undone: name.name })
    }
  }

  log.add(Entry {})
}

// Returns the steps that are really done afterward.
fn play_night(night: Night, done: Set<Name>) -> Set<Name> {
  inspect(done)
  (log, history) = journal.open("journal")
  var scene = Scene { run: Run.new(1m, history.steps), log, fault: night.fault, done }
  if night.fault is some(:disk_error(changes)) { Disk.failing_changes = [changes] }
  if night.fault is some(:power_cut(changes)) { Disk.power_loss_after = changes }

  for _ in 0..night.whole_steps { scene.act(:whole_step) }
  for act in night.acts { scene.act(act) }
  if night.ending is :command_exits and not scene.has_lost_power() {
    scene.run.record_exit(:exited(0))
    scene.check_report()
  }

  scene.log = none
  if night.ending is :power_cut or night.fault is some(:power_cut(_)) { Disk.restart(night.tear) }
  (Disk.failing_changes, Disk.power_loss_after) = ([], -1)
  scene.check_journal(journal.open("journal").1)
  if not scene.sections.is_empty() { scene.done.retain(name => night.unheard_undo != name) }
  scene.done
}

test "over several nights, no section is lost and no unfinished step is passed" (nights: Nights) {
  var done = Set<Name>()
  for night in nights { done = play_night(night, done) }
}

test "steps may be taken back in any order, over two nights" {
  var done = play_night(Night { whole_steps: 3, acts: [] }, Set())
  for _ in 0..2 {
    act = Act.take_back(each(Name.all), each(Name.all))
    done = play_night(Night { whole_steps: each(0, 3), acts: [act] }, done)
  }
}

test "a fault in any write loses no section" (ending: Ending) {
  done = play_night(Night { whole_steps: 2, acts: [] }, Set())
  changes = each(0..=12)
  fault = each(Fault.disk_error(changes), :power_cut(changes))
  _ = play_night(
    Night { whole_steps: 0, acts: [:enter, :take_back(:b, :a), :leave], fault, ending },
    done,
  )
}

test "a failed write can't come back after a power cut in a later run" {
  first = Night { whole_steps: 0, acts: [], fault: :power_cut(0), ending: :wrapper_killed }
  var done = Set<Name>()
  for night in [
    first,
    Night { ..first, acts: [:enter], fault: :disk_error(0) },
    Night { ..first, acts: [each(Act.whole_step, :take_back(:a, :a))], fault: :disk_error(0) },
    Night { ..first, acts: [:begin_step], tear: each(0..9) },
  ] {
    done = play_night(night, done)
  }
}
