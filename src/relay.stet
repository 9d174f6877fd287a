// A second copy of this program, which passes its standard input on to one of its other streams,
// and drops what it can't. It's a process of its own so that it can wait for a reader, and outlive
// the wrapper. output.stet starts it.
import exec { Command }
import io
import net { ConnId }
import sockets
import unix { SignalKind, Stderr }

pub type Stream = output | error

// The relay sends these bytes on descriptor 4. To ask for `flushed`, close its descriptor 3.
pub const lost = "L"     // Something has been dropped. It's only sent once.
pub const flushed = "F"  // All that was written before the request has been passed on or dropped.

const read_bytes = 65_536
const largest_pipe = 1 << 20  // what Linux lets a pipe hold, unless root raises it

pub table command(stream: Stream) -> Command {
  :output => "/proc/self/exe --relay output"
  :error  => "/proc/self/exe --relay error"
}

// The stream to write to, if this program was started as a relay.
pub fn requested_stream() -> Stream? {
  [first, name] = Env.args() else return none
  if first == "--relay" { Stream.from_name(name) } else { none }
}

// Runs until nothing has the other end of its input open.
pub fn serve(stream: Stream) -> u8 {
  :ok(request) = Exec.inherited("3") else return refuse()
  :ok(news) = Exec.inherited("4") else return refuse()
  :ok(input) = Exec.standard_stream(:input) else return refuse()

  // A signal that's meant for the wrapper mustn't break the command's pipe.
  caught = SignalKind.all.filter(kind => kind.can_be_received)
  sockets.receive_signals(caught, _ => pass_on(input, stream, request.id(), news.id()))
  0
}

fn refuse() -> u8 {
  io.report(2, "safepoint: --relay is only for the wrapper's own use")
}

fn pass_on(input: ConnId, stream: Stream, request: ConnId, news: ConnId) {
  var bytes = List<u8>(), has_lost = false, has_flushed = false
  loop {
    _ = Net.wait_for_any(if has_flushed { [input] } else { [input, request] }, [])
    is_asked = not has_flushed and Net.peek(request) is not :quiet
    is_open = read_waiting(input, edit bytes)
    if not bytes.is_empty() and not deliver(stream, bytes) and not has_lost {
      has_lost = true
      _ = Net.write_some(news, lost)
    }

    bytes.clear()
    if not is_open { return }

    // This doesn't wait for the pipe to stay empty, since a daemon may keep filling it.
    if is_asked {
      has_flushed = true
      _ = Net.write_some(news, flushed)
    }
  }
}

// Adds all that's in the pipe now, and stops even if a writer keeps up with it. Returns false if
// the pipe has ended.
pub fn read_waiting(pipe: ConnId, edit bytes: List<u8>) -> Bool {
  for _ in 0..largest_pipe / read_bytes {
    bytes.reserve(read_bytes)
    :ok(count) = Net.read_some(pipe, edit bytes, read_bytes) else return false
    if count < read_bytes { break }
  }

  true
}

// Waits for as long as the reader takes.
fn deliver(stream: Stream, bytes: [u8]) -> Bool {
  match stream {
    :output => {
      io.write_stdout(bytes) catch _ { return false }
      true
    }
    :error => Stderr.write(bytes) is :done
  }
}
