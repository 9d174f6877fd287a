# Notes

## Rules that must always hold
1. No step starts unless there's time left to finish it and then undo it, at the pace so far.
2. Nothing but my emergency override signals the command inside a protected section, however deeply
   it's nested.
3. A stop that had to wait isn't forgotten. It takes effect at the first safe point.
4. If the command dies inside a protected section, I'm told to inspect it, whatever its exit code.
   With a journal, nothing runs until I pass `--inspected`.
5. I'm never told that unfinished work is done, or to resume beyond it.
6. Losing my terminal, or the reader of the output, never interrupts a protected section.
7. A planned section is entered only if there's time to finish all of it and then undo all of it. It
   goes further only while that's so, or while going on is the shorter way out.
8. A planned section never closes half done.
9. The wrapper never kills the command by itself without `--kill-after`, or until it has had its whole
   time since being told to stop.
10. A run that `--kill-after` cut short is never reported as finished, or as stopped at a safe point.
11. Nothing that I add to the journal about a step is lost unnoticed, or clears an inspection.
12. A stop reaches all the work in the command's session, and spares the rollback that it sets off.

## Other rules that a user would notice
These are the ones that neither SPEC.md nor README.md gives.

### The window and the pace
- The window opens when the wrapper starts. It counts time that the machine spends asleep, and
  ignores changes to the date.
- An undone step counts toward the correction only if it outlasted its corrected estimate and rollback
  time together.
- A plain section has no estimate of its own, so one that's entered before the deadline may overrun.
  A step inside any section that doesn't fit is refused with no signal, and the command has to back
  out by itself. Only a planned section keeps time for that.

### Steps and requests
- An estimate has to be above zero. A rollback time of `0s` means that there's nothing to undo, so
  abandoning that step at a stop is clean. Abandoning any other without `undone` is a failure.
- Announcing a complete step a second time in one run breaks the protocol.
- A line that breaks the protocol is answered with `stop`, and closes no section. Every later step
  gets `stop` too, even one that would have been skipped. A last request with no newline is ignored.
- Nor is any step admitted once a section has been interrupted. But while a stop waits for a section
  to end, steps that fit and inner sections, plain or planned, are still admitted.
- A `leave` counts only if the command is seen alive after the line has been read, or the section was
  begun by a process that had already outlived it. The command is alive while any of its threads
  works on, and dead from when a signal kills it. If /proc hides it, as `hidepid` does a set-id one, a
  `leave` counts unless its exit shows already.

### Planned sections
- A complete list gets `skip` even while the run is stopping, as a step does. One that breaks the
  protocol announces nothing.
- A listed step that an earlier run did gets `skip` once inside its section, even if it was passed over
  at first, so long as those before it are complete. A second time, or after the list was skipped or
  refused or its section was left, it breaks the protocol.
- The shorter way out never lets a section be entered, even if earlier runs did most of it.
- Inside, `undone` is accepted for any complete step, listed or not, in any order.
- One that's half done can't be left even after an override or the command's death.

### Stops and kills
- A stop request that arrives while a line is being answered is read after that answer.
- The wrapper waits at most 2s for the session to be suspended, and then signals it anyway. A process
  that's busy and has a handler for SIGTERM first gets a moment to start what it's starting, like one
  that has it blocked.
- The wrapper sends no process SIGTERM twice for one stop. The copy that `timeout` passes on to its
  group merges with it, but one that another program passes on may come separately.
- The count for `--kill-after` runs on the window's clock, even if SIGTERM couldn't be sent, and through
  the wrapper's own waits for the disk. Neither a protocol error nor a refused section begins it.
- Its SIGKILL is repeated about once a second, with no more notices, until all of the command has ended.
  A process that can't be killed is still waited for.

### Signals to the wrapper
- Ctrl-Z, SIGTTIN and SIGTTOU are ignored.
- For the eight signals that need coreutils 8.31, the wrapper first restarts itself under
  `env --block-signal`, with the same pid but no STET_ variables, and notices them within a second.
  Without that, SIGTTIN and SIGTTOU suspend it, and the command ignores SIGTERM if the caller does.
- If the wrapper is killed, the command gets no signal, and the journal stays locked until it exits.

### The command's processes
- The command can't open /dev/tty. It inherits the operator's descriptors, except for 3 to 5, and 6 if
  there's a journal. Descriptors 5 and 6 are held open in case the wrapper is killed.
- The run lasts until the command's whole session has ended. A process that has ended is no reason to
  wait, signal or kill, even if nothing has reaped it. The end of a daemon's child is noticed within
  about a second, which the report's time includes.

### The journal
- It knows steps only by name, so each migration needs its own.
- It doesn't record a step that was cut short, so the next run doesn't report that step as half done.
- If it can't be written, the run stops at the next safe point. The journal may then lack inner
  sections, but it names a section if any is open.
- One run has it at a time. Replacing it during a run, as `sed -i` does, lets a second in, and the first
  only notices at its next write, and then fails.
- A note about a step counts with or without a last newline. It clears no inspection, even in a journal
  where an older version let it.
- `{"sections":[]}` is what `--inspected` writes, so that line clears an inspection whoever adds it.
  Without its newline it's dropped silently, like any last entry that names no step or section.
- Zero bytes at the end are dropped too if they stand alone or follow the start of one of the wrapper's
  entries. After a note such as `{"undone":"swap"}`, they're damage.

### The report
- A stop that comes just after the last step gives exit code 3, and the next run skips everything.
- A run hasn't finished if it leaves a step undone, or leaves a planned section with none of its steps
  complete. Its report has `undone: b` once, even if b was then refused, unless b was admitted again.
- A run that never announces a step that an earlier run undid can still finish. Its report then ends
  with `not announced: b, which an earlier run undid` for each such step, in the journal's order.
- The order of steps comes from this run's announcements, and from when each first reached the
  journal. If the command adds, moves or passes over a step while the journal has one as undone, the
  report names two places to resume, "whichever comes first".
- A killed run has the `kill:` line even if it needs inspection.
- The `check:` lines are in the journal's order, and include steps outside the section. With none, the
  report doesn't say how to mark a step.

### Output
- Notices during the run are dropped if standard error is full, and may overtake the command's
  output. The final report waits for room. Its time is the command's, without any wait for a reader.
- The report's last 2s of waiting for a stalled reader begin once a stop has been asked for or the
  window has closed. Then a notice says that the rest will follow, and the report can't say whether it does.
- Only a write that's dropped asks for a stop, and not a reader's leaving. It counts even if the
  command has ended by then, so a run that would have finished exits with 3. The wrapper hears of it
  a moment after the write, so a request that follows at once may still be granted.
- A relay lasts for as long as anything, such as a daemon, keeps its stream open. If one can't be
  started, nor is the command. It ignores the signals that Stet can catch. If it's killed, the
  wrapper drops the rest of that stream, which counts as lost output.
