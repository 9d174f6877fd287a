// Generated runs of the supervisor, which are judged from the command's side by what it sent and
// received.
import sim
import ./fakes { Action }
import ./job { Job, Notices }
import ./journal
import ./outcome
import ./protocol { Positive }
import ./report
import ./run { Run }
import ./supervisor { play }

with supervisor

type Name = a | b | c
type Seconds = Int where 1 <= it <= 40
type Move = step(Name, Seconds, Seconds) | done | undone | enter | leave | work(Seconds)
type Moves = List<Move> where it.size <= 24

fn script_for(moves: [Move]) -> List<Action> {
  var script = List<Action>(), latest = Name.a
  for move in moves {
    if move is :step(name, _, _) { latest = name }
    script.push(match move {
      :step(name, estimate, rollback) => :send("step {name} {estimate}s {rollback}s")
      :done => :send("done {latest}")
      :undone => :send("undone {latest}")
      :enter => :send("enter section")
      :leave => :send("leave section")
      :work(seconds) => :work(seconds * 1s)
    })
  }

  script
}

// Something that reached the command, other than a refusal.
type Arrival = granted(Move) | stop(next_request: Move?) | override

data Observation {
  arrival: Arrival,
  second: Int,
  depth: Int,          // how many sections are open afterward
  was_signaled: Bool,  // whether a stop or an override came before it
}

fn observe(moves: [Move]) -> List<Observation> {
  var requests = moves.filter(move => move is not :work(_))
  var reasons = Notices.told.filter(notice => notice.starts_with("sent "))
  var observed = List<Observation>(), depth = 0, was_signaled = false
  for entry in Job.received {
    (time_text, some(what)) = entry.cut(' ') else panic("an entry has two words")
    second = time_text.to_int() else panic("an entry starts with its time")
    arrival: Arrival = if what == "term" {
      if reasons.remove(0).ends_with("override") { :override } else { :stop(requests.first()) }
    } else {
      request = requests.remove(0)
      if what == "stop" { continue }
      :granted(request)
    }

    if arrival is :granted(:enter) { depth += 1 }
    if arrival is :granted(:leave) { depth -= 1 }
    observed.push(Observation { arrival, second, depth, was_signaled })
    if what == "term" { was_signaled = true }
  }

  observed
}

fn expect_steps_fit(observed: [Observation]) {
  var estimated = 0, taken = 0, step_estimate = 0, step_start = 0, step_rollback: Int? = none
  for seen in observed {
    now = seen.second
    match seen.arrival {
      :granted(:step(_, estimate, rollback)) => {
        expect estimate + rollback <= 60 - now
        expect (estimate + rollback) * taken <= (60 - now) * estimated
        (step_estimate, step_rollback, step_start) = (estimate, rollback, now)
      }
      :granted(:done) => {
        (estimated, taken) = (estimated + step_estimate, taken + now - step_start)
        step_rollback = none
      }
      :granted(:undone) => if step_rollback.take() is some(rollback)
          and now - step_start > step_estimate + rollback {
        (estimated, taken) = (estimated + step_estimate + rollback, taken + now - step_start)
      }
      else => {}
    }
  }
}

fn expect_only_the_override_interrupts(observed: [Observation], override_at: Seconds?) {
  for seen in observed {
    match seen.arrival {
      :override => expect override_at == seen.second + 1
      // The signal comes just before the answer to the last `leave`.
      :stop(next_request) => if seen.depth != 0 {
        expect seen.depth == 1 and Job.unanswered_at_signal and next_request == :leave
      }
      :granted(_) => {}
    }
  }
}

fn expect_no_new_work_or_stop_after_a_signal(observed: [Observation]) {
  for seen in observed {
    if seen.arrival is :granted(:step(_, _, _)) | :granted(:enter) | :stop(_) {
      expect not seen.was_signaled
    }
  }
}

fn expect_no_stop_forgotten(observed: [Observation], asked_at: [Int]) {
  for seen in observed {
    is_stop_due = asked_at.any(time => seen.second >= time)
    if seen.arrival is :granted(:leave) and seen.depth == 0 and is_stop_due {
      expect seen.was_signaled
    }
  }
}

// Those that were open at the override, or else those that were never left.
fn sections_to_inspect(observed: [Observation]) -> Int {
  overridden = observed.first_where(seen => seen.arrival is :override and seen.depth > 0)
  overridden?.depth else observed.last()?.depth else 0
}

fn expect_inspection(run: Run, sections: Int, has_journal: Bool) {
  expect (outcome.of(run) == :needs_inspection) == (sections > 0)
  expect report.text(run, 0s).contains("NEEDS INSPECTION") == (sections > 0)
  if has_journal { expect journal.open("journal").1.sections.size == sections }
}

test "whatever the command and the operator do, the rules hold" (
  moves: Moves,
  interrupt_at: Seconds?,
  override_at: Seconds?,
  output_lost_at: Seconds?,
  has_journal: Bool,
) {
  Job.output_lost_at = output_lost_at.map(seconds => seconds * 1s - 400ms)
  if interrupt_at is some(seconds) { Signals.after(seconds * 1s - 500ms, :int) }
  if override_at is some(seconds) { Signals.after(seconds * 1s - 250ms, :usr2) }
  run = play(script_for(moves), if has_journal { journal.open("journal").0 } else { none })

  observed = observe(moves)
  expect_steps_fit(observed)
  expect_only_the_override_interrupts(observed, override_at)
  expect_no_new_work_or_stop_after_a_signal(observed)
  expect_no_stop_forgotten(observed, [60, interrupt_at else 60, output_lost_at else 60])
  expect_inspection(run, sections_to_inspect(observed), has_journal)
}

// Works out from the command's side the second in which it should be killed, if it lasts that long.
// `received` is what it got without the option, and the interrupt comes half a second early.
fn second_to_kill(
  moves: [Move],
  received: [Text],
  interrupt_at: Int,
  kill_after: Duration,
) -> Int? {
  var answers = received.filter(entry => not entry.ends_with("term"))
  var now = 0s, depth = 0, rollback = 0, time_up: Duration? = none
  var latest = Name.a, admitted = Name.a
  asked = interrupt_at * 1s - 500ms
  for move in moves {
    if move is :step(name, _, _) { latest = name }
    started = now
    if move is :work(seconds) {
      now += seconds * 1s
    } else if not answers.remove(0).ends_with("stop") {
      match move {
        :step(name, _, seconds) => (admitted, rollback) = (name, seconds)
        :enter => depth += 1
        :leave => depth -= 1
        else => if latest == admitted { rollback = 0 }
      }
    }

    if time_up is none and depth == 0 and asked <= now {
      time_up = max(asked, started) + rollback * 1s + kill_after
    }

    if time_up is some(time) and time < now { return time.seconds() }
  }

  none
}

// No step outlasts these estimates, or comes near the window's end.
fn play_stubborn(moves: [Move], interrupt_at: Seconds, kill_after: Positive?) -> Run {
  var script = script_for(moves)
  for at, move in moves {
    if move is :step(name, _, rollback) { script[at] = :send("step {name} 1h {rollback}s") }
  }

  Job.restart()
  Job.ignored = [:term]
  Signals.after(interrupt_at * 1s - 500ms, :int)
  play(script, kill_after: kill_after, window: 2h)
}

test "the kill comes just when it should, and changes nothing before that" (
  start: Moves,
  interrupt_at: Seconds,
  kill_after: Seconds,
) {
  sim.set_max_delay(0ms)                     // The two runs have to keep the same time.
  moves = start + [Move.work(interrupt_at)]  // Each has to last until its own interrupt.
  verdict = outcome.of(play_stubborn(moves, interrupt_at, none))
  plain = copy Job.received
  expect not plain.any(entry => entry.ends_with("kill"))

  // A count may begin on a whole second, so this keeps its end from tying with the command's moves.
  time = kill_after * 1s - 250ms
  run = play_stubborn(moves, interrupt_at, time)
  if second_to_kill(moves, plain, interrupt_at, time) is some(second) {
    expect Job.received.find("{second} kill") is some(at) and Job.received[..at] == plain[..at]
    expect outcome.of(run) == :failed and report.text(run, 0s).contains("\n  kill: ")
  } else {
    expect Job.received == plain and outcome.of(run) == verdict
  }
}

test "however late it's told to stop, the command has its whole time from then" (
  moves: Moves,
  interrupt_at: Seconds?,
  override_at: Seconds?,
  output_lost_at: Seconds?,
  signal_delay: Seconds?,
  kill_after: Seconds,
) {
  Job.ignored = [:term]
  Job.signal_delay = (signal_delay else 0) * 1s
  Job.output_lost_at = output_lost_at.map(seconds => seconds * 1s)
  if interrupt_at is some(seconds) { Signals.after(seconds * 1s, :int) }
  if override_at is some(seconds) { Signals.after(seconds * 1s, :usr2) }

  // One step runs throughout, and the command ends up stuck outside any section.
  inside = moves.filter(move => move is not :done | :undone)
  leaves = moves.filter(move => move is :enter).map(_ => Move.leave)
  script = script_for([Move.step(:a, 1, 7)] + inside + leaves) + [Action.work(5m)]
  _ = play(script, kill_after: kill_after * 1s)
  expect Job.signaled_at[:kill] - Job.signaled_at[:term] >= 7s + kill_after * 1s
}

type Times = List<Seconds> where it.size <= 6

test "a command that does all its work within the window finishes, unsignaled" (times: Times) {
  sim.set_max_delay(0ms)  // Any delay would put the command's end after the window's.
  var script = List<Action>(), left = 60
  for at, seconds in times {
    if seconds >= left { break }
    script.append([:send("step s{at} {seconds}s 0s"), :work(seconds * 1s), :send("done s{at}")])
    left -= seconds
  }

  script.push(:work(each(0, left - 1, left) * 1s))
  expect outcome.of(play(script)) == :finished and Job.signal.calls.is_empty()
}
