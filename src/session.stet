// The command's session: all the processes that it has started, in whatever groups.
import system { FsError }
import unix { Process, ProcessControl, SignalKind }
import ./procfs { Census, Pid, Stat }
import ./suspension

pub type Session {
  id: Pid,        // is the command's pid, and names its first process group too
  survivor: Int,  // was the last seen running, and is tried first to spare a search of /proc
}

pub fn Session.new(id: Pid) -> Session { Session { id, survivor: id } }

// Signals all of it as if at one instant. Linux can only do that for a process group, and the
// groups change while they're being looked for, so the session is suspended first. Returns why the
// signal couldn't be sent, if any group refused it or none was left.
pub fn Session.signal(self, kind: SignalKind) -> FsError? {
  suspended = suspension.suspend(@id)
  var failure: FsError? = none, is_sent = false
  for group in reverse suspended.groups {
    match ProcessControl.signal_group(group, kind) {
      :done => is_sent = true
      :failed(:missing) => {}
      :failed(cause) => failure = cause
    }
  }

  suspended.wake()
  if is_sent { failure } else { failure else :missing }
}

// Whether all its processes have ended, even if some have yet to be reaped.
pub fn Session.is_over(edit self) -> Bool {
  if procfs.member(@survivor, @id)?.has_ended == false { return false }

  var census = Census.new(@id)
  members = census.newcomers()
  if members.first_where(member => not member.has_ended) is some(found) {
    @survivor = found.pid
    return false
  }

  // One of them may have started another as it ended.
  census.newcomers().is_empty() and not @has_hidden_member(members)
}

// /proc may hide a process, so this asks the first group whether it has any. `ended` is all that
// /proc shows.
fn Session.has_hidden_member(self, ended: [Stat]) -> Bool {
  // One that a daemon has yet to reap would answer for the group, so there's no telling.
  if ended.any(member => member.group == @id and member.parent != Process.pid()) { return false }

  // SIGURG is ignored by default, so it can ask whether there's anyone to receive it.
  ProcessControl.signal_group(@id, :urg) is not :failed(:missing)
}
