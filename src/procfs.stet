// What /proc says about other processes.
import io
import tasks

// A process or a group that's safe to signal. To kill(2), a lower number could mean many others.
pub type Pid = Int where it > 1

// Describes one thread. A process's own entry is that of its main thread.
pub data Stat {
  pid: Int,
  name: List<u8>,  // the program's, as `ps` shows it
  parent: Int,
  group: Int,
  session: Int,
  start_tick: Int,
  state: State,
  is_exiting: Bool,  // This thread has begun to exit, or has ended.
  is_killed: Bool,   // A fatal signal, or another thread's exit, is ending the whole process.
  has_ended: Bool,   // All the threads have ended, and the process only has to be reaped.
  blocks_term: Bool,
  catches_term: Bool,
}

pub type State =
  | running
  | asleep     // in a wait that a signal would end
  | in_kernel  // in a wait that SIGSTOP doesn't end, as for the disk or a lock
  | still      // suspended, or ended

const exiting_flag = 0x4     // the kernel's PF_EXITING
const signaled_flag = 0x400  // and its PF_SIGNALED
const kill_bit = 1 << 8      // SIGKILL's, which Linux sets in each thread that has to end
const term_bit = 1 << 14

// Whether no thread of this process can be seen to go on working. Its files close, and so others
// can learn of its death, before its parent does. It's false if /proc doesn't show the process.
pub fn is_dying(pid: Int) -> Bool {
  main = process(pid) else return false
  if main.is_killed { return true }
  if not main.is_exiting { return false }

  // If the main thread is ending the others, each shows nothing for an instant as it wakes.
  if not has_live_thread(pid) { return true }
  _ = tasks.sleep(1ms)
  not has_live_thread(pid)
}

fn has_live_thread(pid: Int) -> Bool {
  has_thread(pid, thread => not thread.is_exiting and not thread.is_killed)
}

pub fn process(pid: Int) -> Stat? { stat("/proc/{pid}/stat") }

pub fn has_thread(pid: Int, matches: fn(Stat) -> Bool) -> Bool {
  ids = io.list_names("/proc/{pid}/task") catch _ { return false }
  ids.any(id => stat("/proc/{pid}/task/{id}/stat") is some(thread) and matches(thread))
}

// Returns none if the thread is gone, or is hidden from this user.
fn stat(file: Path) -> Stat? {
  parse_stat(io.open(file).read_all() catch _ { return none })
}

// Returns none unless /proc shows this process in this session.
pub fn member(pid: Int, session: Int) -> Stat? {
  found = try process(pid)
  if found.session == session { found } else { none }
}

// Finds a session's processes. They may start others during a look, so it can take several.
pub type Census { session: Int, seen: Set<Int> = Set() }

pub fn Census.new(session: Int) -> Census { Census { session } }

// The members that no earlier look found, or none if /proc can't be listed. A process can't join a
// session, so each is only read once, which makes the later looks quick.
pub fn Census.newcomers(edit self) -> List<Stat> {
  names = io.list_names("/proc") catch _ { return [] }
  pids = names.filter_map(name => name.to_int()).filter(pid => not @seen.has(pid))
  @seen.extend(pids)
  pids.filter_map(pid => member(pid, @session))
}

// The fields are listed in proc_pid_stat(5). The name in parentheses can hold any bytes.
fn parse_stat(line: [u8]) -> Stat? {
  (start, some(rest)) = line.cut_last(')') else return none
  (pid, some(name)) = start.cut_bytes(" (") else return none
  fields = (try rest.utf8()).words().list()
  [letter, parent, group, session, _, _, flag_digits, ..] = fields else return none
  flags = try flag_digits.to_int()
  threads = try (try fields.get(17)).to_int()
  pending = try (try fields.get(28)).to_int()
  blocked = try (try fields.get(29)).to_int()
  caught = try (try fields.get(31)).to_int()

  // This shows a fatal signal from the moment it's sent, but only on a recent Linux, and to a user
  // who may trace the process. It also shows one that has only suspended it.
  exit_signal = (try (try fields.get(49)).to_int()) & 0x7f
  is_fatal = exit_signal is not 0 | 19..=22
  Stat {
    pid: try pid.to_int(),
    name,
    parent: try parent.to_int(),
    group: try group.to_int(),
    session: try session.to_int(),
    start_tick: try (try fields.get(19)).to_int(),
    state: match letter {
      "R" => :running
      "S" => :asleep
      "D" => :in_kernel
      else => :still
    },
    is_exiting: (flags & exiting_flag) != 0,
    is_killed: is_fatal or (flags & signaled_flag) != 0 or (pending & kill_bit) != 0,
    has_ended: letter is "Z" | "X" and threads <= 1,
    blocks_term: (blocked & term_bit) != 0,
    catches_term: (caught & term_bit) != 0,
  }
}
