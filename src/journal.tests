import sim
import system { FakeDisk }

with Fs, Disk, FileInfo, FileControl = FakeDisk.new()

fn write(entries: [Entry]) {
  var journal = open("journal").0
  for entry in entries { journal.add(entry) }
}

fn history() -> History { open("journal").1 }

test "entries add up across runs" {
  expect history() == History {}
  write([Entry { done: "a" }, Entry { done: "b", sections: ["outer", "inner"] }])
  expect history()
    == History { steps: Map.of_pairs([("a", :done), ("b", :done)]), sections: ["outer", "inner"] }
  write([Entry { undone: "a", sections: ["outer"] }, Entry {}])
  expect history() == History { steps: Map.of_pairs([("a", :undone), ("b", :done)]) }
}

test "a step that's done again keeps its place" {
  write([Entry { done: "a" }, Entry { done: "b" }, Entry { undone: "a" }, Entry { done: "a" }])
  expect history().steps.keys() == ["a", "b"] and history().steps.values() == [:done, :done]
}

test "an entry with nothing new isn't written" {
  write([Entry {}, Entry { sections: ["a"] }, Entry { sections: ["a"] }])
  expect io.read_text("journal") == header + `{"sections":["a"]}` + "\n"
}

test "a torn last line is dropped" {
  io.save("journal", header + `{"sections":["a"]}` + "\n" + each(`{"sec`, "\{}", `{"sections":[]}`))
  expect history().sections == ["a"]
  write([Entry {}, Entry { done: "b" }])
  expect history() == History { steps: Map.of_pairs([("b", :done)]) }
}

test "a step that the operator marks as undone needs no newline after it" {
  io.save("journal", header + `{"done":"swap"}` + "\n" + `{"undone":"swap"}`)
  expect history().steps["swap"] == :undone
}

test "an editor that drops the last newline doesn't clear an inspection" {
  io.save("journal", header + `{"undone":"backfill"}` + "\n" + `{"sections":["tables"]}`)
  expect history().sections == ["tables"]
}

test "a last entry about a step or a section means the same with or without its newline" (
  entries: List<Entry>,
  name: Text,
  sections: List<Text>,
) {
  last = each(
    Entry { done: name, sections },
    Entry { undone: name, sections },
    Entry { sections: sections + [name] },
  )
  contents = header + (entries + [last]).map(line_for).join("")
  io.save("journal", contents)
  expected = history()
  io.save("journal", contents.trim_end())
  expect history() == expected and io.read_text("journal") == contents
}

// What an operator might add, whether from NOTES.md or by copying one of the wrapper's lines.
type Name = a | b | c

data Note { step: (Standing, Name)?, copied_sections: List<Name>? }
  where step is not none or copied_sections is none

fn Note.line(self) -> Text {
  var fields = List<Text>()
  if @step is some((standing, name)) { fields.push("\"{standing}\":\"{name}\"") }
  if @copied_sections is some(names) {
    fields.push("\"sections\":{json.encode(names.map(name => "{name}"))}")
  }

  "\{{fields.join(",")}}"
}

test "whatever the operator notes, it counts for its step and the inspection stays" (
  notes: List<Note>,
) {
  sections: List<Text> = ["tables", "views"]
  written = header + line_for(Entry { sections }) + notes.map(note => note.line()).join("\n")
  io.save("journal", written + each("", "\n"))

  var steps = Map<Text, Standing>()
  for note in notes {
    if note.step is some((standing, name)) { steps[name.name] = standing }
  }

  expect history() == History { steps, sections }
  write([Entry { sections: [] }])  // as --inspected does
  expect history() == History { steps }
}

// An entry that the wrapper could write, whose names have whatever the protocol allows of these.
data Written { step: (Standing, Short)?, sections: List<Short> } where sections.size <= 3

type Short = Text where it.size <= 16

fn Written.entry(self) -> Entry {
  sections = @sections.map(name_from)
  match @step {
    some((:done, text)) => Entry { done: name_from(text), sections }
    some((:undone, text)) => Entry { undone: name_from(text), sections }
    none => Entry { sections }
  }
}

fn name_from(text: Text) -> Text {
  var name = ""
  for char in text.chars {
    if char != ' ' and not char.is_unsafe_to_print() { name.push_char(char) }
  }

  if name.is_empty() { `"é\€"` } else { name }
}

// What the journal is taken to say, or none if it's refused as damaged, and what's then in it.
fn reading_of(contents: [u8]) -> (History?, List<u8>) {
  io.save("journal", contents)
  found: History? = history() catch Damage(:bad_line(_)) { none }
  (found, io.read("journal"))
}

table Filler | characters: Str {
  nothing    | ""
  newline    | "\n"
  space      | " "
  comma      | ","
  zeros      | "\0\0"
}

type Additions = List<(Filler, Standing, Name, List<Name>?)> where 1 <= it.size <= 3

test "wherever a note lands, it counts and the inspection stays, or else it's damage" (
  written: Written,
  additions: Additions,
) {
  start = header + line_for(Entry { sections: ["tables"] })
  last = line_for(Entry { ..written.entry(), sections: ["tables"] }).into_bytes()
  var added = "", noted = Map<Text, Standing>()
  for (filler, standing, name, copied_sections) in additions {
    added += filler.characters + Note { step: (standing, name), copied_sections }.line()
    noted[name.name] = standing
  }

  ending = each("", " ", ",")
  for size in 0..=last.size {
    contents = concat([start, last[..size], added, ending])
    (found, kept) = reading_of(contents)
    expect found == reading_of(concat([contents, "\n"])).0
    if found is some(counted) {
      expect noted.all((name, standing) => counted.steps.get(name) == standing)
      expect counted.sections == ["tables"] and kept == concat([contents, "\n"])
    } else {
      expect kept == contents
    }
  }
}

test "no part of an entry is taken for a whole one" (entry: Entry) {
  set_time_limit(5m)  // It reads every part of entries that can be 100 KB long.
  line = line_for(entry).into_bytes()
  for size in 0..line.size - 1 {
    contents = concat([header, line[..size]])
    (found, kept) = reading_of(contents)
    expect if found is none {
      kept == contents
    } else {
      found == History {} and kept == header.bytes
    }
  }
}

test "any part of one of the wrapper's entries is dropped, with any zeros after it" (
  written: Written,
) {
  line = line_for(written.entry()).into_bytes()
  zeros = each("", "\0\0\0")
  for size in 0..line.size - if zeros.is_empty() { 1 } else { 0 } {
    (found, kept) = reading_of(concat([header, line[..size], zeros]))
    expect found == History {} and kept == header.bytes
  }
}

test "an unfinished line that the wrapper couldn't have written is damage" {
  texts: List<Str> = [
    "undone a",
    " ",
    `{ "undone":"a`,
    `{"undone": "a`,
    `{"undoen":"a`,
    `{"undone":a`,
    `{"undone":"a b`,
    `{"undone":""`,
    `{"undone":"\u00`,
    `{"done":"a","undone":"b`,
    `{"sections":[],"undone":"a`,
    `{"undone":"a"}{`,
    `{"undone":"a"}` + "\0",
    "\0\{",
  ]
  bytes = [concat([`{"sec`, [0xc3]]), concat([`{"undone":"a`, [0xff]])]
  for line in texts.map(text => copy text.bytes) + bytes {
    contents = concat([header, line])
    expect reading_of(contents) == (none, contents)
  }
}

test "any other file is refused, and left as it was" {
  contents = each("", "notes", `{"done":"a"}`)
  io.save("journal", contents)
  expect history() fails Damage.not_a_journal
  expect io.read_text("journal") == contents
}

test "a damaged line is never skipped" {
  io.save("journal", header + "\{}\n" + each("???", `{"sectoins":["a"]}`) + "\n\{}\n")
  expect history() fails Damage.bad_line(3)
}

test "only one run has the journal at a time" {
  _first = open("journal")
  expect history() fails io.Error { reason: :busy, .. }
}

test "whatever fails, an entry that was accepted survives a power cut" {
  var accepted = List<Text>(), entered: Text? = none
  simulate(() => {
    var journal = open("journal").0 catch _ { return }
    for name in ["a", "b", "c"] {
      journal.add(Entry { sections: [name] }) catch _ { return }
      entered = name
      journal.add(Entry { done: name, sections: [name] }) catch _ { return }
      accepted.push(name)
    }
  })

  Disk.restart(Sim.below(9))
  survivors = history()
  expect survivors.steps.all((_, standing) => standing is :done)
  expect survivors.steps.keys().first_items(accepted.size) == accepted

  // The write that failed may have survived too.
  next = ["a", "b", "c"].get(accepted.size)
  section = survivors.sections.last()
  expect section == entered or (section == next and survivors.steps.size == accepted.size)
}
