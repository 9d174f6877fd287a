fn line_for(
  name: [u8],
  state: Str,
  flags: Int,
  pending: Int = 0,
  exit: Int = 0,
  blocked: Int = 0,
  caught: Int = 0,
  threads: Int = 1,
) -> List<u8> {
  rest = "{flags} {"0 ".repeat(10)}{threads} 0 77 {"0 ".repeat(8)}{pending} {blocked} 0 {caught} {"0 ".repeat(17)}{exit}\n"
  concat(["5761 (", name, ") {state} 4973 4972 2101 0 -1 {rest}"])
}

test "a name can't pass for the fields after it" {
  name: Str = each("tail", "a) R 1 2 3 4 5 6 (\n")
  expect parse_stat(line_for(name, "S", 0)) == Stat {
    pid: 5761,
    name: name.bytes,
    parent: 4973,
    group: 4972,
    session: 2101,
    start_tick: 77,
    state: :asleep,
    is_exiting: false,
    is_killed: false,
    has_ended: false,
    blocks_term: false,
    catches_term: false,
  }
}

test "a thread is exiting from when it begins to, and stays so as a zombie" (name: List<u8>) {
  expect parse_stat(line_for(name, "S", 4_194_304))?.is_exiting == false
  expect parse_stat(line_for(name, "R", 4_195_340))?.is_exiting == true
  expect parse_stat(line_for(name, "Z", 4_228_108))?.is_exiting == true
}

test "a thread is only still if it's suspended or has ended" {
  expect parse_stat(line_for("sh", "R", 0))?.state == :running
  expect parse_stat(line_for("sh", "S", 0))?.state == :asleep
  expect parse_stat(line_for("sh", "D", 0))?.state == :in_kernel
  expect parse_stat(line_for("sh", each("T", "t", "Z"), 0))?.state == :still
}

test "a zombie has only ended once its other threads have" {
  expect parse_stat(line_for("sh", each("Z", "X"), 0x4))?.has_ended == true
  expect parse_stat(line_for("sh", "Z", 0x4, threads: 2))?.has_ended == false
  expect parse_stat(line_for("sh", each("R", "S", "D", "T", "t"), 0))?.has_ended == false
}

test "SIGTERM is told from the other signals that are blocked or caught" {
  number = each(1..=31)
  expect parse_stat(line_for("sh", "T", 0, blocked: 1 << (number - 1)))?.blocks_term
    == (number == 15)
  expect parse_stat(line_for("sh", "T", 0, caught: 1 << (number - 1)))?.catches_term
    == (number == 15)
}

fn is_killed(flags: Int, pending: Int, exit: Int) -> Bool? {
  parse_stat(line_for("sh", "R", flags, pending, exit))?.is_killed
}

test "a process is killed from when the signal is sent, and not if it's only suspended" {
  expect is_killed(0, 256, 0) == true and is_killed(0x400, 0, 0) == true
  expect is_killed(0, 0, each(9, 15, 128 + 6)) == true
  expect is_killed(0x4, each(0, 2), each(0, 19, 20, 7 << 8)) == false
}

test "a line that's cut short describes no process" {
  expect parse_stat(each("", "5761 (sh", "5761 (sh) S 4973")) is none
}
