// What /proc says about other processes.
import io

pub data Stat {
  group: Int,
  session: Int,
  // It has begun to exit, and may have closed its files, but its parent can't see that yet.
  is_dying: Bool,
}

const exiting_flag = 4  // the kernel's PF_EXITING

// Returns none if the process is gone, or is hidden from this user.
pub fn stat(pid: Int) -> Stat? {
  parse_stat(io.open("/proc/{pid}/stat").read_all() catch _ { return none })
}

// The process groups that have a member in this session.
pub fn groups_in(session: Int) -> Set<Int> {
  var groups = Set<Int>()
  for name in io.list_names("/proc") {
    pid = name.to_int() else continue
    if stat(pid) is some(process) and process.session == session { groups.add(process.group) }
  }

  groups
}

// The fields are listed in proc_pid_stat(5). The name in parentheses can hold any bytes.
fn parse_stat(line: [u8]) -> Stat? {
  fields = try (try line.cut_last(')').1).utf8()
  [state, _, group, session, _, _, flags, ..] = fields.words().list() else return none
  Stat {
    group: try group.to_int(),
    session: try session.to_int(),
    is_dying: state != "Z" and ((try flags.to_int()) & exiting_flag) != 0,
  }
}
