// A command that plays a script in simulated time.
import sim
import unix { SignalKind }
import ./blocked { BlockedSignal, BlockedSignals }
import ./job { Event, Job, Notices }
import ./protocol { Answer }
import ./relay { Stream }
import ./run { Exit }

pub type Action = send(Text) | work(Duration) | exit(Exit)

pub shared type FakeJob {
  pub script: List<Action> = [],
  pub on_term: List<Action>? = none,  // replaces the script at SIGTERM, which otherwise kills it
  pub ignored: List<SignalKind> = [],
  pub is_deaf: Bool = false,
  pub output_lost_at: Duration? = none,
  pub stalled_until: Map<Stream, Duration> = Map(),  // when a stream's reader takes what's left
  // What it was sent, each with its time in whole seconds, as in "60 go" or "90 term".
  pub received: List<Text> = [],
  pub signaled_at: Map<SignalKind, MonotonicTime> = Map(),  // when each kind first reached it
  pub signal_delay: Duration = 0s,  // how long it takes to find its processes
  pub unanswered_at_signal: Bool = false,
  is_awaiting_answer: Bool = false,
  started: MonotonicTime,
  busy_until: MonotonicTime = MonotonicTime.distant_past(),
  has_exited: Bool = false,
}

pub fn FakeJob.new() -> FakeJob { FakeJob { started: Clock.monotonic() } }

pub fn FakeJob.restart(edit self) { self = FakeJob.new() }

fn FakeJob.note(edit self, what: Str) {
  @received.push("{(Clock.monotonic() - @started).seconds()} {what}")
}

fn FakeJob.advance(edit self) -> Event? {
  if @has_exited { return :gone }
  while Clock.monotonic() >= @busy_until {
    action: Action = if @script.is_empty() { :exit(:exited(0)) } else { @script.remove(0) }
    match action {
      :send(line) => {
        @is_awaiting_answer = true
        return :line(copy line.bytes)
      }
      :work(time) => @busy_until = Clock.monotonic() + time
      :exit(exit) => {
        @has_exited = true
        return :exited(exit)
      }
    }
  }

  none
}

pub FakeJob is Job {
  fn next_event(edit self) -> Job.next_event { :ok(@advance()) }

  fn wait(self) -> Job.wait {
    var until = @busy_until
    if @output_lost_at is some(time) and not @has_lost_output() {
      until = min(until, @started + time)
    }

    Sim.delay((until - Clock.monotonic()).round_up(1ms).ms())
    :woke
  }

  fn reply(edit self, answer: Answer) -> Bool {
    @note(answer.name)
    @is_awaiting_answer = false
    not @is_deaf
  }

  fn signal(edit self, kind: SignalKind) -> Job.signal {
    if @signal_delay > 0s { Sim.delay(@signal_delay.ms()) }
    _ = @signaled_at.get_or_insert(kind, Clock.monotonic())
    @note(kind.name)
    @unanswered_at_signal = @is_awaiting_answer
    if @ignored.has(kind) { return :sent }
    @busy_until = MonotonicTime.distant_past()
    @script = if kind is :term and @on_term is some(script) {
      script
    } else {
      [:exit(:killed(kind.number))]
    }

    :sent
  }

  fn is_running(self) -> Job.is_running {
    has_more = @script.first() is some(action) and action is not :exit(_)
    :ok(not @has_exited and (has_more or @is_awaiting_answer or Clock.monotonic() < @busy_until))
  }

  fn has_lost_output(self) -> Bool {
    @output_lost_at is some(time) and Clock.monotonic() >= @started + time
  }

  fn flush(self, stream: Stream) -> Job.flush {
    if @stalled_until.get(stream) is some(time) and Clock.monotonic() < @started + time {
      Sim.delay((@started + time - Clock.monotonic()).round_up(1ms).ms())
    }

    :flushed
  }
}

pub shared type FakeNotices { pub told: List<Text> = [] }

pub FakeNotices is Notices {
  fn tell(edit self, message: Str) { @told.push(message) }
}

pub shared type FakeBlockedSignals { pub arrival: (MonotonicTime, BlockedSignal)? = none }

pub FakeBlockedSignals is BlockedSignals {
  fn next(edit self) -> BlockedSignals.next {
    is_due = @arrival is some((time, _)) and Clock.monotonic() >= time
    :ok(if is_due { @arrival.take().map(((_, signal)) => signal) } else { none })
  }
}
