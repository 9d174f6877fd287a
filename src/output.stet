// Where the command's two output streams go. A stream whose reader or terminal could go away gets a
// relay, so that the command's writes to it always succeed.
import exec { Stdio }
import io
import net { Conn, ConnId }
import system { FsError }
import unix { Terminal }
import ./relay { Stream }

pub type Output {
  relays: Map<Stream, Relay>,
  is_one_place: Bool,  // Then both go through the relay for :error, which keeps them in order.
}

type Relay {
  read_end: Conn,  // is kept so that the pipe doesn't break if the relay is killed
  write_end: Conn,
  flush_request: Conn,
  news: Conn,
  heard: List<u8> = [],
  has_died: Bool = false,
}

pub fn Output.open() -> Output {
  (out, err) = (place("/proc/self/fd/1"), place("/proc/self/fd/2"))
  is_one_place = is_same_place(out, err) or are_both_on_own_terminal()
  var relays = Map<Stream, Relay>()
  if can_go_away(err) { relays[:error] = Relay.start(:error) }
  if can_go_away(out) and not is_one_place { relays[:output] = Relay.start(:output) }
  Output { relays, is_one_place }
}

// What the command has to be given for this stream.
pub fn Output.stdio(self, stream: Stream) -> Stdio {
  relayed: Stream = if @is_one_place { :error } else { stream }
  if @relays.has(relayed) { :conn(@relays[relayed].write_end.id()) } else { :inherit }
}

fn place(path: Path) -> io.Stat? {
  io.stat(path) catch _ { none }
}

// A terminal that has already hung up can't be told from any other device.
fn can_go_away(target: io.Stat?) -> Bool {
  target?.kind != :file and not is_same_place(target, place("/dev/null"))
}

fn is_same_place(first: io.Stat?, second: io.Stat?) -> Bool {
  first is some(one) and second is some(other) and one.is_same_file(other)
}

// The wrapper's own terminal has a second name, /dev/tty. No other says what's in its foreground.
fn are_both_on_own_terminal() -> Bool {
  Terminal.is_terminal(:output)
    and Terminal.is_terminal(:error)
    and has_foreground(:output)
    and has_foreground(:error)
}

fn has_foreground(stream: exec.Stream) -> Bool {
  Exec.standard_stream(stream) is :ok(opened) and Exec.foreground(opened) is :ok(_)
}

fn Relay.start(stream: Stream) -> Relay {
  (read_end, write_end) = open_pipe()
  (their_request, flush_request) = open_pipe()
  (news, their_news) = open_pipe()
  options = exec.Start {
    input: :conn(read_end.id()),
    output: if stream is :output { :inherit } else { :discard },
    error: if stream is :error { :inherit } else { :discard },
    extra_fds: [their_request.id(), their_news.id()],
    group: :new_session,
    input_permit: exec.any_input(),
  }

  match exec.start_detached(relay.command(stream), options) {
    :started(_) => {}
    :not_runnable => fail FsError.invalid
    :failed(cause) => fail cause
  }

  Relay { read_end, write_end, flush_request, news }
}

// Returns the read end and the write end.
pub fn open_pipe() -> (Conn, Conn) {
  match Exec.pipe() {
    :ok(read_end, write_end) => (read_end, write_end)
    :failed(cause) => fail cause
  }
}

pub fn Output.is_any_lost(edit self) -> Bool {
  @poll()
  @relays.any((_, each) => each.has_died or each.heard.contains(relay.lost))
}

// What `poll` reads.
pub fn Output.watched(self) -> List<ConnId> {
  @relays.map((_, each) => if each.has_died { each.read_end.id() } else { each.news.id() })
}

// Reads the relays' news, and drops the output of any that has died. Never waits.
pub fn Output.poll(edit self) {
  for _, edit each in @relays {
    if Net.read_some(each.news, edit each.heard, 2) is :ok(_) { continue }
    each.has_died = true
    var dropped = List<u8>()
    _ = relay.read_waiting(each.read_end.id(), edit dropped)
  }
}

// Waits until all that has been written to this stream has been passed on or dropped. Returns false
// if the wait is canceled first.
pub fn Output.flush(edit self, stream: Stream) -> Bool {
  edit found = @relays.get(stream) else return true
  Net.close(found.flush_request)
  while not found.heard.contains(relay.flushed) {
    match Net.read(found.news, edit found.heard, 2) {
      :ok(_) => {}
      :closed | :malformed => break
      :timed_out | :canceled => return false
    }
  }

  true
}
