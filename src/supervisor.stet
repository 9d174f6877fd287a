// The event loop, which joins the rules of a run to the command, the clock and the operator.
import sockets { SignalQueue }
import tasks
import unix { Process, SignalKind }
import ./blocked { BlockedSignals }
import ./job { Job, Notices }
import ./journal { Entry, Journal }
import ./protocol { Answer, NonNegative, Request }
import ./report
import ./run { Run, StopRequest }

part supervisor/serving

// What the wrapper takes a signal to mean.
type Meaning = news | suspend | stop | override

// No key sends SIGUSR2, so impatience at the terminal can't become an override.
table meaning_of(kind: SignalKind) -> Meaning {
  :chld or :cont or :urg or :winch => :news
  :tstp                            => :suspend
  :usr2                            => :override
  else                             => :stop
}

// blocked.stet has those that can't be received here.
pub const caught_signals: List<SignalKind> = SignalKind.all.filter(kind => kind.can_be_received)

// Timers stand still while the machine sleeps, so look at the clock at least this often.
const longest_wait = 1s

// What a slow reader of standard output still gets, once the run has to be over.
const last_wait = 2s

// The window keeps running while the machine sleeps, and isn't moved by a change of the date.
pub type Stopwatch { started_nanos: Int }

pub fn Stopwatch.start() -> Stopwatch {
  Stopwatch { started_nanos: Process.read_clock(:since_boot) }
}

pub fn Stopwatch.elapsed(self) -> NonNegative {
  (Process.read_clock(:since_boot) - @started_nanos).ceil_div(1000) * 1us
}

// Serves the command until all of it has ended, however long after the window that is.
pub fn supervise(edit run: Run, edit log: Journal?, stopwatch: Stopwatch, signals: SignalQueue) {
  proved require is_on_record(run, log)
  claim is_on_record(run, log) and (log is none) == (old log is none)
  claim never uses Journal.add except [record]
  claim never uses record except [serve]

  claim never uses Job.signal except [stop_and_count_if_safe, override, kill]
  claim never uses override except [obey]
  claim never uses Job.reply except [serve]

  // There's one way to answer and one to wait, and neither can be taken while a stop or its count
  // is due.
  claim never uses Job.reply except [reply]
  claim never uses Job.wait except [wait_for_news]

  // The command only counts as signaled if it's sent a signal.
  claim never uses Run.take_stop_signal except [stop_and_count_if_safe]
  claim never uses Run.override except [override]

  // It's only killed by the window's clock, which is also what the count began by.
  claim before kill(_, now) { Stopwatch.elapsed(stopwatch) returned now }
  claim before Run.begin_count(_, now) { Stopwatch.elapsed(stopwatch) returned now }
  claim never uses Run.begin_count except [stop_and_count_if_safe]
  claim never uses Run.record_kill except [kill]
  claim never uses kill except [kill_if_overdue]

  // No signal is read and then dropped.
  claim after SignalQueue.next(_, _) returned some(received) { obey(kind: received) called }
  claim after BlockedSignals.next returned :ok(some(_)) { Run.request_stop called }

  // Nor is a line or the command's exit.
  claim after Job.next_event returned :ok(some(:line(_))) { serve called }
  claim after Job.next_event returned :ok(some(:exited(how))) { Run.record_exit(exit: how) called }

  // Nor is the news of lost output.
  claim after Job.has_lost_output returned true { Run.record_lost_output called }

  loop {
    invariant is_on_record(run, log)

    while signals.next(wait: 0s) is some(kind) { obey(edit run, kind) }
    if BlockedSignals.next() is :ok(some(signal)) { ask_to_stop(edit run, :blocked_signal(signal)) }

    // This comes before the deadline, so that work which is already over isn't interrupted.
    :ok(event) = Job.next_event() else panic("nothing cancels the supervisor")
    watch_output(edit run)
    match event {
      some(:line(line)) => serve(edit run, edit log, line, stopwatch)
      some(:exited(exit)) => {
        run.record_exit(exit)
        prove is_on_record(run, log)
        continue
      }
      some(:gone) => return
      none => {}
    }

    prove is_on_record(run, log)
    now = stopwatch.elapsed()
    watch_deadline(edit run, now)
    stop_and_count_if_safe(edit run, stopwatch)
    kill_if_overdue(edit run, now)
    prove is_on_record(run, log)
    if event is none { wait_for_news(edit run, now, signals) }
  }
}

// Lets the command's output arrive before the report. Whatever isn't waited for still arrives
// later.
pub fn await_output(edit run: Run, stopwatch: Stopwatch, signals: SignalQueue) {
  claim Job.flush(:error) called
  claim if last Job.has_lost_output returned true { run.has_lost_output }
  claim identical(run, old run) or run.has_lost_output
  claim run.is_killed() == (old run).is_killed()

  var is_hurried = run.stop_request is not none
  while not is_hurried and stopwatch.elapsed() < run.window {
    wait = min(run.window - stopwatch.elapsed(), longest_wait)
    (flush, signal) = tasks.race(() => Job.flush(:output), () => signals.next(wait: wait))
    if flush is :flushed { break }
    is_hurried = signal is some(kind) and meaning_of(kind) is :stop | :override
      or BlockedSignals.next() is :ok(some(_))
  }

  if tasks.limit_waits(last_wait, () => Job.flush(:output)) is not :flushed {
    Notices.tell("the rest of the command's output will follow when its reader is ready")
  }

  // The report would have to wait for this reader anyway.
  _ = Job.flush(:error)
  if Job.has_lost_output() { run.record_lost_output() }
}

// Whether the command is at a safe point, with a stop that it hasn't been sent.
spec fn is_stop_due(run: Run) -> Bool {
  run.stop_request is not none and run.sections.size == 0 and not run.is_signaled
}

// Whether a stop has reached a safe point, and the count for --kill-after has yet to begin.
spec fn is_count_due(run: Run) -> Bool {
  run.stop_request is not none and run.sections.size == 0 and run.countdown is :idle(_) | :set(_)
}

// Whether the command is at a safe point, and has used up the time that the option gave it.
spec fn is_overdue(run: Run, now: Duration) -> Bool {
  run.sections.size == 0
    and run.countdown is :running(time_up) | :killed(time_up, _)
    and now >= time_up
}

fn wait_for_news(edit run: Run, now: NonNegative, signals: SignalQueue) {
  proved require not is_stop_due(run) and not is_count_due(run)
  proved require run.stop_request is not none or now < run.deadline()

  // It wakes for the deadline.
  claim before SignalQueue.next(_, limit) {
    limit <= 1s and ((old run).stop_request is not none or now + limit <= (old run).deadline())
  }

  // And for the end of the count.
  claim before SignalQueue.next(_, limit) {
    if (old run).countdown is :running(time_up) | :killed(time_up, _) and now < time_up {
      now + limit <= time_up
    }
  }

  wait = if run.stop_request is none {
    min(run.deadline() - now, longest_wait)
  } else if run.countdown.kill_at() is some(time_up) and now < time_up {
    min(time_up - now, longest_wait)
  } else {
    longest_wait
  }

  (_, signal) = tasks.race(() => Job.wait(), () => signals.next(wait: wait))
  if signal is some(kind) { obey(edit run, kind) }
}

// Acts on a signal that the wrapper has received.
fn obey(edit run: Run, kind: SignalKind) {
  claim before override(_) { kind is :usr2 }
  claim if kind is :usr2 { Job.signal called }
  claim kind is :chld | :cont | :urg | :winch | :tstp or run.stop_request is not none

  match meaning_of(kind) {
    :news => {}
    :suspend => Notices.tell("not suspending, since the command may be waiting for an answer")
    :stop => ask_to_stop(edit run, :signal(kind))
    :override => override(edit run)
  }
}

fn ask_to_stop(edit run: Run, request: StopRequest) {
  run.request_stop(request)
  explain_delay(run, request)
}

fn watch_deadline(edit run: Run, now: NonNegative) {
  if run.stop_request is not none { return }
  run.check_deadline(now)
  if run.stop_request is some(request) { explain_delay(run, request) }
}

fn watch_output(edit run: Run) {
  if run.has_lost_output or not Job.has_lost_output() { return }
  run.record_lost_output()
  explain_delay(run, :output_lost)
}

// Says why a request to stop has no effect yet, if so.
fn explain_delay(run: Run, request: StopRequest) {
  if not run.is_protected() and not run.is_signaled { return }
  awaited = if run.is_signaled { "the command" } else { "section {report.path(run.sections)}" }
  how = "to override in an emergency: kill -USR2 {Process.pid()}"
  Notices.tell("stop ({report.describe_request(request)}) is waiting for {awaited} to end; {how}")
}

// At a safe point, sends any stop that's waiting, and begins the count for --kill-after. After an
// override, only the count is left to do.
fn stop_and_count_if_safe(edit run: Run, stopwatch: Stopwatch) {
  claim before Job.signal(kind) { kind is :term and (old run).sections.size == 0 }
  claim if (old run).stop_request is not none and (old run).sections.size == 0 {
    (old run).is_signaled or Job.signal called
  }

  // The count begins by a reading of the clock that's taken after the signal, so that no delay in
  // sending it comes out of the command's time.
  claim before Job.signal(_) { Stopwatch.elapsed never called }
  claim before Run.begin_count(_, now) {
    last Stopwatch.elapsed returned reading and reading == now
  }

  if run.take_stop_signal() { send(:term, "at a safe point") }
  run.begin_count(stopwatch.elapsed())
}

// `now` may have been read before a stop was sent. That's safe, since an old reading can only make
// the kill later, while it would make the count shorter.
fn kill_if_overdue(edit run: Run, now: NonNegative) {
  // An overdue command is killed just if some of it is still running.
  claim before kill(_, _) { Job.is_running returned :ok(true) }
  claim if is_overdue(old run, now) and not (old run).is_killed() { Job.is_running called }
  claim after Job.is_running returned :ok(true) { Job.signal(:kill) called }

  if run.countdown.is_kill_due(now) and Job.is_running() is :ok(true) { kill(edit run, now) }
}

fn kill(edit run: Run, now: NonNegative) {
  proved require is_overdue(run, now)
  claim run.is_killed()

  if run.is_killed() {
    _ = Job.signal(:kill)  // The operator has had a notice already.
  } else {
    send(:kill, "because the command didn't stop in time")
  }

  run.record_kill(now)
}

fn override(edit run: Run) {
  claim Job.signal called

  send(run.override(), "as an emergency override")
}

fn send(kind: SignalKind, why: Str) {
  match Job.signal(kind) {
    :sent => Notices.tell("sent {report.signal_name(kind)} {why}")
    :failed(cause) => Notices.tell("couldn't send {report.signal_name(kind)} {why}: {cause}")
    :timed_out | :canceled | :malformed => panic("nothing cancels the supervisor")
  }
}
