fn line_for(name: [u8], state: Str, flags: Int) -> List<u8> {
  concat(["5761 (", name, ") {state} 4973 4972 2101 0 -1 {flags} 102 0 0 0 0 0 0 0 20 0 1 0\n"])
}

test "a name can't pass for the fields after it" {
  expect parse_stat(line_for(each("tail", "a) R 1 2 3 4 5 6 (\n"), "S", 0))
    == Stat { group: 4972, session: 2101, is_dying: false }
}

test "a process is dying from when it begins to exit until it's a zombie" (name: List<u8>) {
  expect parse_stat(line_for(name, "S", 4_194_304))?.is_dying == false
  expect parse_stat(line_for(name, "R", 4_195_340))?.is_dying == true
  expect parse_stat(line_for(name, "Z", 4_228_108))?.is_dying == false
}

test "a line that's cut short describes no process" {
  expect parse_stat(each("", "5761 (sh", "5761 (sh) S 4973")) is none
}
