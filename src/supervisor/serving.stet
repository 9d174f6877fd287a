// Answers one of the command's lines, and keeps the journal up to date for the next run.
part of supervisor

fn serve(edit run: Run, edit log: Journal?, line: [u8], stopwatch: Stopwatch) {
  proved require is_on_record(run, log)
  claim is_on_record(run, log) and (log is none) == (old log is none)

  // Any answer but `stop` comes from the rules.
  claim before Job.reply(answer) {
    answer is :stop or (last Run.answer returned given and given == answer)
  }

  // They're given the line's request, and a reading of the clock that was taken for it.
  claim before Run.answer(_, asked, time) {
    last protocol.parse returned parsed
      and parsed == asked
      and last Stopwatch.elapsed returned reading
      and reading == time
  }

  // A step is recorded as done or undone only if that was accepted, and then before the answer.
  claim before record(_, _, entry) {
    if entry.done is some(name) {
      last Run.answer(_, asked, _) returned :ok and asked == :done(name)
    }
  }

  claim before record(_, _, entry) {
    if entry.undone is some(name) {
      last Run.answer(_, asked, _) returned :ok and asked == :undone(name)
    }
  }

  claim before Job.reply(_) {
    every Run.answer(_, asked, _) returned given {
      match asked {
        :done(name) if given is :ok => last record(_, _, entry) returned _ and entry.done == name
        :undone(name) if given is :ok =>
          last record(_, _, entry) returned _ and entry.undone == name
        else => true
      }
    }
  }

  request = protocol.parse(line) catch problem {
    answer = run.reject(:unreadable(problem))
    stop_and_count_if_safe(edit run, stopwatch)
    return reply(edit run, log, answer)
  }

  // A section is recorded before it's decided on. So a slow disk can't come between reading the
  // clock and giving permission, and a failed one can still keep the command out.
  if request is :enter(name) | :plan(name, _) {
    record(edit run, edit log, Entry { sections: run.unfinished_sections() + [name] })
  }

  now = stopwatch.elapsed()
  answer = run.answer(request, now)
  record(edit run, edit log, entry_for(run, request, answer))

  // The signal goes first, so that a command that has just left its section goes no further.
  stop_and_count_if_safe(edit run, stopwatch)
  kill_if_overdue(edit run, now)
  reply(edit run, log, answer)
}

fn entry_for(run: Run, request: Request, answer: Answer) -> Entry {
  sections = run.unfinished_sections()
  match request {
    :done(name) if answer is :ok => Entry { done: name, sections }
    :undone(name) if answer is :ok => Entry { undone: name, sections }
    else => Entry { sections }
  }
}

// Nothing is written after a failure, so a later entry can't hide the gap by closing a section.
fn record(edit run: Run, edit log: Journal?, entry: Entry) {
  // The wrapper may die at any point in the write, so the new entry has to be as safe as the old.
  proved require covers(entry.sections, run)
  claim before Journal.add(_, added) { added == entry }
  claim log is none or run.journal_error is not none or Journal.add returned _

  if run.journal_error is not none { return }
  if edit log is some(file) {
    file.add(entry) catch e { run.record_journal_error("{e}") }
  }
}

// The command may act on an answer at once, so the journal and any signal have to come first.
fn reply(edit run: Run, log: Journal?, answer: Answer) {
  proved require is_on_record(run, log)
  proved require not is_stop_due(run) and not is_count_due(run)

  if not Job.reply(answer) { _ = run.reject(:not_listening) }
}

// Whether the journal, if there is one, would have the next run wait for any inspection that's due.
// After a failure it may lack inner sections, but the stop keeps the command out of any outer one.
pub spec fn is_on_record(run: Run, log: Journal?) -> Bool {
  file = log else return true
  if run.journal_error is none { return file.sections == run.unfinished_sections() }
  run.stop_request is not none and covers(file.sections, run)
}

spec fn covers(recorded: [Text], run: Run) -> Bool {
  recorded.size > 0 or (run.sections.size == 0 and run.interrupted.size == 0)
}
