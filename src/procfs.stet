// What /proc says about other processes.
import io
import tasks

// Describes one thread. A process's own entry is that of its main thread.
data Stat {
  group: Int,
  session: Int,
  is_exiting: Bool,  // This thread has begun to exit, or has ended.
  is_killed: Bool,   // A fatal signal, or another thread's exit, is ending the whole process.
}

const exiting_flag = 0x4     // the kernel's PF_EXITING
const signaled_flag = 0x400  // and its PF_SIGNALED
const kill_bit = 1 << 8      // SIGKILL's, which Linux sets in each thread that has to end

// Whether no thread of this process can be seen to go on working. Its files close, and so others
// can learn of its death, before its parent does. It's false if /proc doesn't show the process.
pub fn is_dying(pid: Int) -> Bool {
  main = stat("/proc/{pid}/stat") else return false
  if main.is_killed { return true }
  if not main.is_exiting { return false }

  // If the main thread is ending the others, each shows nothing for an instant as it wakes.
  if not has_live_thread(pid) { return true }
  _ = tasks.sleep(1ms)
  not has_live_thread(pid)
}

fn has_live_thread(pid: Int) -> Bool {
  ids = io.list_names("/proc/{pid}/task") catch _ { return false }
  ids.any(id => {
    thread = stat("/proc/{pid}/task/{id}/stat") else return false
    not thread.is_exiting and not thread.is_killed
  })
}

// Returns none if the thread is gone, or is hidden from this user.
fn stat(file: Path) -> Stat? {
  parse_stat(io.open(file).read_all() catch _ { return none })
}

// The process groups that have a member in this session.
pub fn groups_in(session: Int) -> Set<Int> {
  var groups = Set<Int>()
  for name in io.list_names("/proc") {
    pid = name.to_int() else continue
    if stat("/proc/{pid}/stat") is some(process) and process.session == session {
      groups.add(process.group)
    }
  }

  groups
}

// The fields are listed in proc_pid_stat(5). The name in parentheses can hold any bytes.
fn parse_stat(line: [u8]) -> Stat? {
  fields = (try (try line.cut_last(')').1).utf8()).words().list()
  [_, _, group, session, _, _, flag_digits, ..] = fields else return none
  flags = try flag_digits.to_int()
  pending = try (try fields.get(28)).to_int()

  // This shows a fatal signal from the moment it's sent, but only on a recent Linux, and to a user
  // who may trace the process. It also shows one that has only suspended it.
  exit_signal = (try (try fields.get(49)).to_int()) & 0x7f
  is_fatal = exit_signal is not 0 | 19..=22
  Stat {
    group: try group.to_int(),
    session: try session.to_int(),
    is_exiting: (flags & exiting_flag) != 0,
    is_killed: is_fatal or (flags & signaled_flag) != 0 or (pending & kill_bit) != 0,
  }
}
