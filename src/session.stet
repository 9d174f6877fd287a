// The command's session: all the processes that it has started, in whatever groups.
import system { FsError }
import unix { ProcessControl, SignalKind }
import ./procfs { Pid }
import ./suspension

// Signals all of it as if at one instant. Linux can only do that for a process group, and the
// groups change while they're being looked for, so the session is suspended first. Returns why the
// signal couldn't be sent, if any group refused it or none was left.
pub fn signal(session: Pid, kind: SignalKind) -> FsError? {
  suspended = suspension.suspend(session)
  var failure: FsError? = none, is_sent = false
  for group in reverse suspended.groups {
    match ProcessControl.signal_group(group, kind) {
      :done => is_sent = true
      :failed(:missing) => {}
      :failed(cause) => failure = cause
    }
  }

  suspended.wake()
  if is_sent { failure } else { failure else :missing }
}
