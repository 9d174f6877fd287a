// A file that carries completed steps and unfinished sections over to the next run, even if this
// one is killed or loses power. After its header, each line is an Entry in JSON.
import io
import json { Json }
import system { Disk }
import ./protocol
import ./run { Standing }

const header = "safepoint journal 1\n"

pub data Entry {
  done: Text? = none,
  undone: Text? = none,
  // What needs inspection if this turns out to be the last entry.
  sections: List<Text> = [],
}

pub Entry is Json { is_saved = true }

// What needs inspection once this entry has been added. The wrapper changes that by an entry of its
// own, so one about a step, which may be the operator's, never clears or replaces it.
pub fn Entry.sections_after(self, earlier: [Text]) -> [Text] {
  claim if earlier.size > 0 and (@done is not none or @undone is not none) { result == earlier }

  if @is_about_step() and not earlier.is_empty() { earlier } else { @sections }
}

fn Entry.is_about_step(self) -> Bool { @done is not none or @undone is not none }

// What the entries add up to. The steps are in the order of their first entries.
pub data History { steps: Map<Text, Standing> = Map(), sections: List<Text> = [] }

pub type Damage = not_a_journal | bad_line(Int)

// An Appender's lock can't be shared with a child, so `locked` holds a second one that can.
pub type Journal {
  log: io.Appender,
  pub readonly locked: io.File,
  pub readonly sections: List<Text>,  // as the entries that are known to be on the disk have it
}

// Creates the file if it's missing. Fails with `busy` if another run has it.
pub fn open(path: Path) -> (Journal, History) {
  // Saving it whole means that a file without the header is never one of ours, so it's never cut.
  if not io.exists(path) {
    io.save_new(path, header) catch io.Error { reason: :exists, .. } {}
  }

  var log = io.open_appender(path, wait: 0s)
  locked = lock_for_command(path)
  contents = log.file.read_all()
  entries = contents.strip_prefix(header) else fail Damage.not_a_journal

  // A crash may have left part of an entry, and the command never got an answer to that request.
  // Any other last line may be the operator's, so it's read as if it had its newline.
  whole = if entries.find_last('\n') is some(at) { at + 1 } else { 0 }
  torn = torn_entry(entries[whole..])
  keeps_rest = torn is none and not names_nothing(entries[whole..])
  history = replay(if keeps_rest { entries } else { entries[..whole] })

  // A note that lacks its end looks just like a torn entry.
  if torn is some(part) and not part.is_empty() {
    notice = "safepoint: dropping the journal's unfinished last line: {part.utf8_lossy()}"
    Log.line(system.unquoted_line(notice))
  }

  if keeps_rest { log.add("\n") } else { log.cut_to(header.size + whole) }

  // An earlier run may not have synced its last write, or its removal of one that failed. A power
  // cut mustn't change the history once this run has acted on it.
  log.sync()
  (Journal { log, locked, sections: history.sections }, history)
}

// The command mustn't be able to write through this file, and one that's only open to read can only
// hold a shared lock. So an exclusive one first shows that no earlier command is still running. The
// Appender keeps other runs out between the two.
fn lock_for_command(path: Path) -> io.File {
  trial = io.open_to_write(path)
  set_lock(trial, :exclusive)
  set_lock(trial, :unlock)

  locked = io.open(path)
  set_lock(locked, :shared)
  locked
}

// Releases the lock even if a daemon that the command started has a copy of the file open.
pub fn Journal.unlock(self) { set_lock(@locked, :unlock) }

fn set_lock(file: io.File, mode: system.Lock) {
  if Disk.lock(file.handle, 0, 1, mode) is :failed(cause) { fail file.error(cause) }
}

// Returns the start of one of the wrapper's entries, if this line is that and can't be read. A
// power cut may leave zero bytes in place of the rest.
fn torn_entry(line: [u8]) -> [u8]? {
  if read_entry(line) is not none { return none }
  part = line.trim_end_chars("\0")
  if starts_own_entry(part) { part } else { none }
}

// Follows what `line_for` writes, for as far as `part` goes.
fn starts_own_entry(part: [u8]) -> Bool {
  // Another character stands in for one that was cut in two.
  unbroken = part.trim_partial_char()
  line = concat([unbroken, if unbroken.size < part.size { "é" } else { "" }])
  var rest = Unread { bytes: line }
  is_at_sections = if rest.skip(`{"done":`) or rest.skip(`{"undone":`) {
    rest.skip_name() and rest.skip(`,"sections":[`)
  } else {
    rest.skip(`{"sections":[`)
  }

  if not is_at_sections { return false }
  var separator: Str = ""
  while not rest.skip("]}") {
    if not (rest.skip(separator) and rest.skip_name()) { return false }
    separator = ","
  }

  rest.bytes.is_empty()
}

// The rest of a line that may have been cut anywhere, so its end matches whatever is expected.
type Unread { bytes: [u8] }

fn Unread.skip(edit self, expected: [u8]) -> Bool {
  found = @bytes.first_items(expected.size)
  if not expected.starts_with(found) { return false }
  @bytes = @bytes[found.size..]
  true
}

fn Unread.skip_name(edit self) -> Bool {
  if not @skip(`"`) { return false }
  if @bytes.is_empty() { return true }
  var name = List<u8>()
  while not @skip(`"`) {
    name.push(@bytes[0])
    if @skip(`\"`) or @skip(`\\`) { continue }
    if @bytes[0] == '\\' { return false }
    @bytes = @bytes[1..]
  }

  name.utf8() is some(text) and protocol.is_word(text)
}

fn names_nothing(line: [u8]) -> Bool { read_entry(line) == Entry {} }

fn read_entry(line: [u8]) -> Entry? {
  json.decode_saved<Entry>(line) catch _ { none }
}

fn replay(lines: [u8]) -> History {
  var history = History {}, line_number = 1
  for line in lines.split('\n') {
    line_number += 1
    if line.is_empty() { continue }
    entry = read_entry(line) else fail Damage.bad_line(line_number)
    if entry.done is some(name) { history.steps[name] = :done }
    if entry.undone is some(name) { history.steps[name] = :undone }

    // The wrapper always writes that field, so a line without it, such as {}, is the operator's.
    if line.contains(`"sections"`) { history.sections = entry.sections_after(history.sections) }
  }

  history
}

// Returns once the entry is on the disk. One that says nothing new isn't written, and takes no
// time.
pub fn Journal.add(edit self, entry: Entry) {
  claim @sections == if succeeds { entry.sections_after(old @sections) } else { old @sections }
  claim if succeeds and entry != (Entry { sections: old @sections }) {
    @log.added == old @log.added + line_for(entry).bytes and @log.synced_size == @log.size
  }

  if entry == (Entry { sections: @sections }) { return }
  @log.add(line_for(entry))
  @log.sync()
  @sections = entry.sections_after(@sections)
}

fn line_for(entry: Entry) -> Text { "{json.encode(entry)}\n" }
