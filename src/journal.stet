// A file that carries completed steps and unfinished sections over to the next run, even if this
// one is killed or loses power. After its header, each line is an Entry in JSON.
import io
import json { Json }
import system { Disk }
import ./run { Standing }
import ./torn

const header = "safepoint journal 1\n"

pub data Entry {
  done: Text? = none,
  undone: Text? = none,
  // What needs inspection if this turns out to be the last entry.
  sections: List<Text> = [],
}

pub Entry is Json { is_saved = true }

// What needs inspection once this entry has been added. The wrapper changes that by an entry of its
// own, so one about a step, which may be the operator's, never clears or replaces it.
pub fn Entry.sections_after(self, earlier: [Text]) -> [Text] {
  claim if earlier.size > 0 and (@done is not none or @undone is not none) { result == earlier }

  if @is_about_step() and not earlier.is_empty() { earlier } else { @sections }
}

fn Entry.is_about_step(self) -> Bool { @done is not none or @undone is not none }

// What the entries add up to. The steps are in the order of their first entries.
pub data History { steps: Map<Text, Standing> = Map(), sections: List<Text> = [] }

pub type Damage = not_a_journal | bad_line(Int)

// An Appender's lock can't be shared with a child, so `locked` holds a second one that can.
pub type Journal {
  log: io.Appender,
  pub readonly locked: io.File,
  pub readonly sections: List<Text>,  // as the entries that are known to be on the disk have it
}

// Creates the file if it's missing. Fails with `busy` if another run has it.
pub fn open(path: Path) -> (Journal, History) {
  create_if_missing(path)
  var log = io.open_appender(path, wait: 0s)
  locked = lock_for_command(path)

  // Damage is found before any repair, so a file that's refused is left as it was.
  reading = read_contents(log.file.read_all())
  repair(edit log, reading)

  // An earlier run may not have synced its last write, or its removal of one that failed. A power
  // cut mustn't change the history once this run has acted on it.
  log.sync()
  (Journal { log, locked, sections: reading.history.sections }, take reading.history)
}

// Saving it whole means that a file without the header is never one of ours, so it's never cut.
fn create_if_missing(path: Path) {
  if io.exists(path) { return }
  io.save_new(path, header) catch io.Error { reason: :exists, .. } {}
}

// The command mustn't be able to write through this file, and one that's only open to read can only
// hold a shared lock. So an exclusive one first shows that no earlier command is still running. The
// Appender keeps other runs out between the two.
fn lock_for_command(path: Path) -> io.File {
  trial = io.open_to_write(path)
  set_lock(trial, :exclusive)
  set_lock(trial, :unlock)

  locked = io.open(path)
  set_lock(locked, :shared)
  locked
}

// Releases the lock even if a daemon that the command started has a copy of the file open.
pub fn Journal.unlock(self) { set_lock(@locked, :unlock) }

fn set_lock(file: io.File, mode: system.Lock) {
  if Disk.lock(file.handle, 0, 1, mode) is :failed(cause) { fail file.error(cause) }
}

// What becomes of whatever follows the last newline.
type Tail =
  // It may be the operator's, so it's read as if it had its newline, and counts or is damage.
  | kept
  // It's dropped, but shown first, since a note that lacks its end looks just like a torn entry.
  | torn(List<u8>)
  // It names no step or section, so there's nothing to show.
  | dropped

data Reading { history: History, tail: Tail, tail_at: Int }

// Fails with the file's Damage, if it has any.
fn read_contents(contents: [u8]) -> Reading {
  entries = contents.strip_prefix(header) else fail Damage.not_a_journal
  whole = if entries.find_last('\n') is some(at) { at + 1 } else { 0 }
  tail = judge_tail(entries[whole..])
  history = replay(if tail is :kept { entries } else { entries[..whole] })
  Reading { history, tail, tail_at: header.size + whole }
}

// A crash may have cut the wrapper's last write short, and then the command never got an answer to
// that request.
fn judge_tail(line: [u8]) -> Tail {
  // Without its newline, {"sections":[]} may be such a write, so it mustn't clear an inspection.
  if read_entry(line) is some(entry) {
    return if entry == (Entry {}) { :dropped } else { :kept }
  }

  // A power cut may leave zero bytes in place of the rest.
  part = line.trim_end_chars("\0")
  if part.is_empty() { return :dropped }
  if torn.starts_own_entry(part) { :torn(part) } else { :kept }
}

// Has the file end with a newline, so that the next entry gets a line of its own.
fn repair(edit log: io.Appender, reading: Reading) {
  match reading.tail {
    :kept => log.add("\n")
    :torn(part) => {
      notice = "safepoint: dropping the journal's unfinished last line: {part.utf8_lossy()}"
      Log.line(system.unquoted_line(notice))
      log.cut_to(reading.tail_at)
    }
    :dropped => log.cut_to(reading.tail_at)
  }
}

fn read_entry(line: [u8]) -> Entry? {
  json.decode_saved<Entry>(line) catch _ { none }
}

fn replay(lines: [u8]) -> History {
  var history = History {}, line_number = 1
  for line in lines.split('\n') {
    line_number += 1
    if line.is_empty() { continue }
    entry = read_entry(line) else fail Damage.bad_line(line_number)
    if entry.done is some(name) { history.steps[name] = :done }
    if entry.undone is some(name) { history.steps[name] = :undone }

    // The wrapper always writes that field, so a line without it, such as {}, is the operator's.
    if line.contains(`"sections"`) { history.sections = entry.sections_after(history.sections) }
  }

  history
}

// Returns once the entry is on the disk. One that says nothing new isn't written, and takes no
// time.
pub fn Journal.add(edit self, entry: Entry) {
  claim @sections == if succeeds { entry.sections_after(old @sections) } else { old @sections }
  claim if succeeds and entry != (Entry { sections: old @sections }) {
    @log.added == old @log.added + line_for(entry).bytes and @log.synced_size == @log.size
  }

  if entry == (Entry { sections: @sections }) { return }
  @log.add(line_for(entry))
  @log.sync()
  @sections = entry.sections_after(@sections)
}

fn line_for(entry: Entry) -> Text { "{json.encode(entry)}\n" }
