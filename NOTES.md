# Notes

## Open questions about the spec
None.

## Rules that must always hold
1. No step starts unless there's time left to finish it and then undo it, at the pace so far.
2. Nothing but my emergency override signals the command inside a protected section, however deeply
   it's nested.
3. A stop that had to wait isn't forgotten. It takes effect at the first safe point.
4. If the command dies inside a protected section, I'm told to inspect it, whatever its exit code.
   With a journal, nothing runs until I pass `--inspected`.
5. I'm never told that unfinished work is done, or to resume beyond it.
6. Losing my terminal, or the reader of the output, never interrupts a protected section.
7. A planned section is entered only if there's time to finish all of it and then undo all of it. It
   goes further only while that's so, or while going on is the shorter way out.
8. A planned section never closes half done.
9. The wrapper never kills the command by itself without `--kill-after`, or until it has had its whole
   time since being told to stop.
10. A run that `--kill-after` cut short is never reported as finished, or as stopped at a safe point.
11. Nothing that I add to the journal about a step is lost unnoticed, or clears an inspection.
12. A stop reaches all the work in the command's session, and spares the rollback that it sets off.

## Other rules that a user would notice
- The window opens when the wrapper starts. It counts time that the machine spends asleep, and
  ignores changes to the date.
- A correction never shortens an estimate.
- The pace starts afresh in each run, so one bad night can't rule a step out for good. A step that
  was undone counts toward it only if it outlasted its corrected estimate and rollback time together.
- An estimate has to be above zero. A rollback time of `0s` means that there's nothing to undo, so
  abandoning that step at a stop is clean. Abandoning any other without `undone` is a failure.
- The middle of a step is a safe point, unless a protected section is open. So a stop request
  interrupts such a step, and its rollback time is what's kept for undoing it.
- A step inside a protected section that doesn't fit is refused like any other, with no signal, and
  the command has to back out of the section itself. Only a planned section keeps time for that.
- A stop that comes just after the last step gives exit code 3, and the next run skips everything.
- A run that itself leaves a step undone hasn't finished. Its report has `undone: b` once, even if b
  was then refused, unless b was admitted again.
- A run that never announces a step that an earlier run undid can still finish. Its report then ends
  with `not announced: b, which an earlier run undid` for each such step, in the journal's order.
- While a stop waits for a section to end, steps that fit and inner sections are still admitted.
- A plain section has no estimate of its own, so one that's entered before the deadline may overrun.
- A list is answered as a step would be. It gets `skip` even while the run is stopping, and `go`
  inside a plain section while a stop waits. One that breaks the protocol announces nothing.
- A list announces its steps for the rule against announcing a complete step again, too. So a listed
  step that an earlier run did gets `skip` once, inside its section. A second time, or after the list
  was skipped or refused or its section was left, it breaks the protocol.
- Such a step is out of order if one before it in the list isn't complete, like any other. One that
  was passed over still gets `skip` later in the section.
- The shorter way out never lets a planned section be entered, even if earlier runs did most of it.
- Leaving a planned section with none of its steps complete is accepted, but the run hasn't finished.
- Inside a planned section, `undone` is accepted for any complete step, listed or not, in any order.
- A planned section that's half done can't be left after an override or the command's death either.
- A line that breaks the protocol is answered with `stop`, and closes no section. Every later step
  gets `stop` too, even one that would have been skipped. A last line with no newline is ignored.
- The count for `--kill-after` runs on the window's clock, even if SIGTERM couldn't be sent. A line
  that breaks the protocol doesn't begin it, and nor does a refused section. Once it has begun, the
  wrapper's own waits for the disk count against it.
- `--kill-after` never kills inside a section, even after one override or the command's own death. A
  command that's stuck in one is waited for, with no report.
- A killed run that needs inspection exits with 4, and its report has the `kill:` line too.
- After a kill by `--kill-after`, SIGKILL is sent again about once a second, with no more notices,
  until all of the command has ended. A process that can't be killed is still waited for, and the run
  has still failed.
- Every other signal that can be caught and would end the wrapper is a stop request too, including
  Ctrl-\, SIGUSR1 and SIGABRT. Ctrl-Z, SIGTTIN and SIGTTOU are ignored. SIGKILL, a real fault, and
  signals 32 and 33, which the C library keeps for itself, end it with no report.
- Stet can't catch SIGABRT, SIGTRAP, SIGSYS, SIGSTKFLT, SIGILL, SIGBUS, SIGFPE or SIGSEGV. So the
  wrapper first restarts itself under `env --block-signal`, with the same pid but no STET_ variables,
  and notices them within a second. Without coreutils 8.31 or later, it runs all the same. Those eight
  then kill it, SIGTTIN and SIGTTOU suspend it, and the command ignores SIGTERM if the caller does.
- It needs /proc.
- The command runs in a session of its own, so it can read standard input but can't open /dev/tty.
  It inherits the operator's descriptors, except for 3 to 5, and 6 if there's a journal.
- The run lasts until the command's whole session has ended, and a signal goes to every process
  group in it. A process that leaves the session, such as a daemon, is neither signaled nor waited for.
  That goes for work under `setsid` too, which may go on after the report.
- A process that has ended isn't waited for, and is no reason to signal or kill, even if nothing has
  reaped it. The end of a daemon's child is noticed within about a second, which the report's time includes.
- The wrapper sends no process SIGTERM twice for one stop. The copy that `timeout` passes on to its
  group merges with it, but one that another program passes on may come separately.
- It waits at most 2s for the session to be suspended, and then signals it anyway. A process that has
  SIGTERM blocked, or is busy and has a handler for it, first gets a moment to start what it's starting.
  Work that a process starts after its signal is taken for a rollback. Work may also be missed if it's
  started by a process that the wrapper may not signal, or that /proc hides.
- A `leave` counts only if the command is seen alive after the line has been read, or the section was
  begun by a process that had already outlived it. The command is alive while any of its threads
  works on, and dead from when a signal kills it.
- If /proc hides the command, as `hidepid` does a set-id one, a `leave` counts unless its exit shows
  already. Otherwise none of its sections could end.
- If the wrapper is killed, the command gets no signal, and finds that its answers have ended. The
  journal stays locked until it exits. Descriptors 5 and 6 are held open for this.
- A section is in the journal, on disk, before it's entered. If the journal can't be written, the run
  stops at the next safe point and fails.
- A journal knows steps only by name, so each migration needs its own. Between runs, the operator can
  add a line such as `{"done":"swap"}` or `{"undone":"swap"}`, with or without a last newline. That
  never clears an inspection, even in a journal where an older version let it. `{"sections":[]}` is
  what `--inspected` writes, so that line can't be told from it.
- An unreadable last line with no newline is dropped only if it's the start of one entry as the wrapper
  writes them, ignoring any zero bytes at its end. A note that lacks its end may look the same, so the
  line is shown on standard error. Any other is damage, even a note such as `{"undone":"swap"}` with
  zero bytes after it: exit code 2, nothing started, and the file unchanged.
- A run that refuses to start without `--inspected` has a `check:` line for every step that the journal
  has as done, even outside the section, in the journal's order. With none, it doesn't say how to mark one.
- The journal doesn't record a step that was cut short. The next run does it again, and doesn't report
  it as half done, even if that run stops before the step.
- Replacing the journal during a run, as `sed -i` does, lets a second run in. The first only notices at
  its next write, and then fails.
- The order of steps comes from this run's announcements, and from when each first reached the
  journal. If the command adds, moves or passes over a step while the journal has one as undone, the
  report names two places to resume, "whichever comes first".
- Notices during the run are dropped if standard error is full, and may overtake the command's
  output. The final report waits for room. Its time is the command's, without any wait for a reader.
- If the report goes somewhere else, it waits for a stalled reader of standard output until a stop has
  been asked for or the window has closed, and then for 2s more. After that a notice says that the
  rest will follow, and the report can't say whether it does.
- Only a write that's dropped asks for a stop, and not a reader's leaving. It counts even if the
  command has ended by then, so a run that would have finished exits with 3. The wrapper hears of it
  a moment after the write, so a request that follows at once may still be granted.
- A relay lasts for as long as anything, such as a daemon, keeps its stream open. If one can't be
  started, nor is the command. It ignores the signals that Stet can catch. If it's killed, the
  wrapper drops the rest of that stream, which counts as lost output.
