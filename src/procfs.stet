// What /proc says about other processes.
import io

pub data Stat {
  // It has begun to exit, and may have closed its files, but its parent can't see that yet.
  is_dying: Bool,
}

const exiting_flag = 4  // the kernel's PF_EXITING

// Returns none if the process is gone, or is hidden from this user.
pub fn stat(pid: Int) -> Stat? {
  parse_stat(io.open("/proc/{pid}/stat").read_all() catch _ { return none })
}

// The fields are listed in proc_pid_stat(5). The name in parentheses can hold any bytes.
fn parse_stat(line: [u8]) -> Stat? {
  fields = try (try line.cut_last(')').1).utf8()
  [state, _, _, _, _, _, flags, ..] = fields.words().list() else return none
  Stat { is_dying: state != "Z" and ((try flags.to_int()) & exiting_flag) != 0 }
}
