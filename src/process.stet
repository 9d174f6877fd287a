// The real Job: a command in a session of its own, with a pipe in each direction.
import exec { ChildId }
import io
import net { Conn }
import streams { LineReader }
import system
import tasks
import unix { ProcessControl, SignalKind }
import ./job { Event, Job }
import ./output { Output, open_pipe }
import ./procfs { Pid }
import ./protocol { Answer }
import ./relay { Stream }
import ./run { Exit }
import ./session { Session }

const read_bytes = 65_536
const look_interval = 10ms

pub type Child {
  id: ChildId,
  pid: Pid,
  session: Session,
  requests: Conn,
  answers: Conn,
  output: Output,
  received: List<u8> = [],
  lines: LineReader,
  events: Deque<Event> = Deque(),  // are known, and have yet to be reported
  has_exited: Bool = false,
  is_gone: Bool = false,  // Its whole session has been seen to end.
  has_closed_requests: Bool = false,
}

pub data CannotStart { reason: Text }

// The command gets a copy of `locked`, so that its lock lasts for as long as the command does, even
// if the wrapper is killed.
pub fn start(program: Setting, arguments: [Text], locked: read io.File?) -> Child {
  // Processes that outlive the command become this one's children, so that their end can be seen.
  if Exec.adopt_orphans() is :failed(cause) { fail CannotStart { reason: "{cause}" } }

  output = Output.open() catch e {
    fail CannotStart { reason: "its output can't be relayed: {e}" }
  }

  (requests, their_requests) = open_pipe() catch e { fail CannotStart { reason: "{e}" } }
  (their_answers, answers) = open_pipe() catch e { fail CannotStart { reason: "{e}" } }

  // Descriptors 3, 4 and 5. The last keeps a reader on the first, so that if the wrapper is killed,
  // the command's next request doesn't raise SIGPIPE in the middle of a section.
  var extra_fds: List<net.ConnId> = [their_requests.id(), their_answers.id(), requests.id()]
  lock = if locked is some(file) { share(file) } else { none }
  if lock is some(copied) { extra_fds.push(copied.id()) }

  options = exec.Start {
    input: :inherit,
    output: output.stdio(:output),
    error: output.stdio(:error),
    extra_fds,
    passes_inherited_fds: true,
    // The terminal's Ctrl-C and hangup can't reach another session.
    group: :new_session,
  }

  // An ordinary child would be killed along with the wrapper, wherever it had got to.
  id = match exec.start_detached(exec.any_program(program, arguments), options) {
    :started(started) => started
    :not_runnable => fail CannotStart { reason: "it isn't a program, or a script with a #! line" }
    :failed(cause) => fail CannotStart { reason: "{cause}" }
  }

  Net.close(their_requests)
  Net.close(their_answers)
  pid = Pid.of(Exec.pid(id)) else panic("a child has a pid until it's waited for")
  Child {
    id,
    pid,
    session: Session.new(pid),
    requests,
    answers,
    output,
    lines: LineReader.new(system.no_limit),
  }
}

fn share(file: io.File) -> Conn {
  match Exec.from_file(file.handle, 0) {
    :ok(copied) => copied
    :failed(cause) => fail CannotStart { reason: "the journal can't be passed on: {cause}" }
  }
}

pub Child is Job {
  fn next_event(edit self) -> Job.next_event { :ok(@poll()) }

  fn wait(edit self) -> Job.wait {
    reap_orphans()

    // A `leave` is being held back. No signal comes if the command turns out to be alive.
    if not @events.is_empty() {
      _ = tasks.sleep(look_interval)
      return :woke
    }

    // Once the command has closed its pipe, only a relay, a signal or the time can bring news.
    var watched = @output.watched()
    if not @has_closed_requests { watched.push(@requests.id()) }
    if watched.is_empty() { _ = tasks.sleep(forever) } else { _ = Net.wait_for_any(watched, []) }
    @output.poll()
    @has_closed_requests = Net.read_some(@requests, edit @received, read_bytes) is not :ok(_)
    :woke
  }

  // A closed pipe isn't a failure, since the command may have ended after it asked.
  fn reply(self, answer: Answer) -> Bool {
    Net.write_some(@answers, "{answer.name}\n") is not :sent(0)
  }

  fn signal(self, kind: SignalKind) -> Job.signal {
    if @session.signal(kind) is some(cause) { :failed(cause) } else { :sent }
  }

  fn is_running(edit self) -> Job.is_running { :ok(not @is_session_over()) }

  fn has_lost_output(edit self) -> Bool { @output.is_any_lost() }

  fn flush(edit self, stream: Stream) -> Job.flush {
    if @output.flush(stream) { :flushed } else { :canceled }
  }
}

fn Child.poll(edit self) -> Event? {
  if @events.is_empty() and @read_line(to_end: false) is some(line) {
    @events.push_back(:line(line))
  }

  // A `leave` only comes before the exit if the command is seen alive after it's been read. Until
  // either is seen, it's held back. Other lines are spared the look in /proc.
  if not @has_exited {
    is_in_doubt = @events.first() is some(event) and is_leave(event) and procfs.is_dying(@pid)
    if Exec.has_ended(@id) { @queue_exit() } else if is_in_doubt { return none }
  }

  if @events.pop_front() is some(event) { return event }
  if not @has_exited or not @is_session_over() { return none }

  // More may have been sent between that look at the pipe and the end.
  if @read_line(to_end: true) is some(line) { :line(line) } else { :gone }
}

// A `leave` that's waiting may have come after the death, so the exit goes just before the first
// one, where it finds that section open. If there's none, any `enter` is a survivor's own.
fn Child.queue_exit(edit self) {
  exit: Exit = match exec.wait_for_end(@id) {
    :exited(code) => :exited(code)
    :killed(number) => :killed(number)
    :gone | :timed_out => panic("the command has ended, and nothing else waits for it")
  }

  @has_exited = true
  _ = relay.read_waiting(@requests.id(), edit @received)
  while @buffered_line() is some(line) { @events.push_back(:line(line)) }
  @events.insert(@events.map(is_leave).find(true) else 0, :exited(exit))
}

fn is_leave(event: Event) -> Bool {
  :line(line) = event else return false
  request = protocol.parse(line) catch _ { return false }
  request is :leave(_)
}

// Never waits. It reads the pipe just once unless `to_end` is set, since a line that never ends
// mustn't keep the supervisor from its deadline.
fn Child.read_line(edit self, to_end: Bool) -> List<u8>? {
  if @buffered_line() is some(line) { return line }
  while Net.read_some(@requests, edit @received, read_bytes) is :ok(count) and count > 0 {
    if @buffered_line() is some(line) { return line }
    if not to_end { break }
  }

  none
}

// A last line with no newline isn't returned, since it may have been cut short.
fn Child.buffered_line(edit self) -> List<u8>? {
  has_line = @lines.next_from_buffer(edit @received, false) catch _ {
    panic("the reader has no limit")
  }

  if has_line { copy @lines.line() } else { none }
}

fn Child.is_session_over(edit self) -> Bool {
  // Looking at the command never stops it.
  claim before ProcessControl.signal_group(_, kind) { kind is :urg }

  if @is_gone { return true }
  reap_orphans()
  @is_gone = @session.is_over()
  @is_gone
}

fn reap_orphans() {
  while Exec.reap() is :exited(_, _) | :killed(_, _) {}
}
