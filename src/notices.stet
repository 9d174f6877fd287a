// The real Notices, on standard error.
import exec
import net { ConnId }
import ./job { Notices }

// A notice is dropped if it can't be written at once, since a paused terminal or a full pipe
// mustn't keep the wrapper from answering the command. The report has whatever mattered.
pub type StandardError { stream: ConnId? }

pub fn StandardError.open() -> StandardError {
  StandardError { stream: if Exec.standard_stream(:error) is :ok(stream) { stream } else { none } }
}

pub StandardError is Notices {
  fn tell(self, message: Str) {
    if @stream is some(stream) { _ = Net.write_some(stream, "safepoint: {message}\n") }
  }
}
