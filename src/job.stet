// What the supervisor needs from the outside world.
import system { FsError }
import unix { SignalKind }
import ./protocol { Answer }
import ./relay { Stream }
import ./run { Exit }

pub type Event =
  | line(List<u8>)  // The command sent this line.
  | exited(Exit)    // Its own process ended. No line that was sent later comes before this.
  | gone            // So has every other process in its session. This comes last.

// The running command, with whatever it has started.
pub port Job {
  // Doesn't wait for an event, though collecting an exit status counts as a wait.
  next_event() within forever -> Event?

  // Waits until the command sends something, or output is lost. A process that ends raises SIGCHLD
  // instead, unless its parent has left the session.
  wait() within forever -> woke

  // Never waits, so it returns false if the pipe is full of answers that haven't been read.
  reply(answer: Answer) -> Bool

  // Doesn't wait for the signal to be handled, though finding the processes counts as a wait.
  signal(kind: SignalKind) within forever -> sent | failed(FsError)

  // Whether any process still runs in its session, whatever events have yet to be reported.
  is_running() within forever -> Bool

  // Whether any of its output is known to have been dropped.
  has_lost_output() -> Bool

  // Once it's gone, waits until what it wrote has been delivered or dropped. If both streams go to
  // one place, that counts as :error.
  flush(stream: Stream) within forever -> flushed
}

// Tells the operator what's happening as it happens.
pub port Notices {
  tell(message: Str)
}
