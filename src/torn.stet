// Recognizes what a crash may leave of a journal entry.
import ./protocol

// Follows what `journal.line_for` writes, for as far as `part` goes.
pub fn starts_own_entry(part: [u8]) -> Bool {
  // Another character stands in for one that was cut in two.
  unbroken = part.trim_partial_char()
  line = concat([unbroken, if unbroken.size < part.size { "é" } else { "" }])
  var rest = Unread { bytes: line }
  is_at_sections = if rest.skip(`{"done":`) or rest.skip(`{"undone":`) {
    rest.skip_name() and rest.skip(`,"sections":[`)
  } else {
    rest.skip(`{"sections":[`)
  }

  if not is_at_sections { return false }
  var separator: Str = ""
  while not rest.skip("]}") {
    if not (rest.skip(separator) and rest.skip_name()) { return false }
    separator = ","
  }

  rest.bytes.is_empty()
}

// The rest of a line that may have been cut anywhere, so its end matches whatever is expected.
type Unread { bytes: [u8] }

fn Unread.skip(edit self, expected: [u8]) -> Bool {
  found = @bytes.first_items(expected.size)
  if not expected.starts_with(found) { return false }
  @bytes = @bytes[found.size..]
  true
}

fn Unread.skip_name(edit self) -> Bool {
  if not @skip(`"`) { return false }
  if @bytes.is_empty() { return true }
  var name = List<u8>()
  while not @skip(`"`) {
    name.push(@bytes[0])
    if @skip(`\"`) or @skip(`\\`) { continue }
    if @bytes[0] == '\\' { return false }
    @bytes = @bytes[1..]
  }

  name.utf8() is some(text) and protocol.is_word(text)
}
