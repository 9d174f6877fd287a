# safepoint
safepoint runs a maintenance command, such as a database migration, within a fixed window of time on
Linux. It's a wrapper that the command asks before each step, and it admits the step only if there's
time to finish it and undo it. The command can also mark protected sections, which mustn't be
interrupted. Any stop then waits for a safe point, which is a time when no such section is open.

Build it, and give a pretend migration seven seconds:

    stet build
    tmp/main --window 7s --journal migrate.log example/migrate.sh

The first step takes twice its estimate, so the second no longer fits. The report follows the
command's output, on standard error. Your times will differ by a few milliseconds.

    adding the column
    safepoint: stopped at a safe point
      refused: backfill needs 4.004s and 2.002s to roll back, with only 4.996s left
      command: exited with 0
      time: 2.005s of 7s
      done: add_column in 2.002s (estimated 1s)
      resume: at step backfill

Run it again in the next window, and the journal has it skip what's done:

    tmp/main --window 1m --journal migrate.log example/migrate.sh

| Exit code | Meaning |
|-|-|
| 0 | The command finished. |
| 1 | The command failed, broke the protocol or left a step half done, `--kill-after` cut it short, or the journal couldn't be written. |
| 2 | The command wasn't started. |
| 3 | The command stopped at a safe point, and can be resumed. |
| 4 | **Needs inspection:** the command ended, or was overridden, inside a protected section. With a journal, nothing runs again until you pass `--inspected`, whatever you add to it about steps. |

If the run overran the window, the report says by how much.

## Writing a command
It writes one line to descriptor 3, and waits for a one-line answer on descriptor 4. Its standard
input stays its own. [example/migrate.sh](example/migrate.sh) has shell functions to copy.

| It sends | Answer | Meaning |
|-|-|-|
| `step NAME ESTIMATE ROLLBACK` | `go`, `skip` or `stop` | May I start this step? `skip` means that an earlier run did it. |
| `done NAME` | `ok` | The step is complete. |
| `undone NAME` | `ok` | The step has been rolled back. |
| `enter NAME` | `go` or `stop` | May I start work that mustn't be interrupted? |
| `enter NAME STEP ESTIMATE ROLLBACK…` | `go`, `skip` or `stop` | The same, for a [planned section](#planning-a-section) with these steps. |
| `leave NAME` | `ok` | The innermost protected section is over. |

- A name is one word, and each step has its own. Times look like `250ms`, `90s` or `1h30m`.
- Steps run one at a time. Sections nest, and may lie inside a step or span several.
- At `stop` or SIGTERM, undo the step in progress, say `undone`, leave any sections and exit with 0.
  In a planned section, undo its complete steps too.
- If a section finishes a step, say `done` before `leave`, since a waiting stop comes at the `leave`.
  A step that was interrupted before its `done` is run again next time.
- Wait for the answer to `leave`. One that can't be told to have come before the command's end doesn't
  count, so a command that exits without awaiting that answer may need inspection.
- If the answers end, the wrapper has died. Send no more lines, since they'd fill the pipe and block.
- Undo a step that's already done only inside a section, so that a crash can't leave it marked as done.

Both of a step's times are multiplied by (time taken ÷ time estimated) over this run's steps so far,
if that's above 1. The step is admitted if their sum fits in what's left of the window. Once a step
has been refused, no other is admitted in that run.

## Planning a section
If half of a section is no use, list its steps as you enter it, in order:

    enter cutover copy 30m 10m swap 15m 6m

It **fits** if there's time for the listed steps that aren't complete, and then to roll back all of
them, even those that an earlier run did. Both totals are corrected like a step's times.

- **Entering.** The answer is `skip` if earlier runs did every step, and then no section opens.
  Otherwise it's `go` if the section fits and the run still admits steps. Not fitting is as final as a
  refused step. Listing a step announces it, for the report, the exit code and where to resume.
- **Inside,** each step starts by its own `step` line, with the listed times, once those before it are
  complete. One that an earlier run did gets `skip`, or may be passed over. One that was undone may be
  tried again. Plain sections may lie inside or around it, and stops work as in any section.
- **A step is refused once the section no longer fits,** so that the command backs out early. But while
  the unfinished steps' estimates total no more than the complete steps' rollback times, both as
  listed, going on is the shorter way out. Then the step only has to fit alone.
- **`leave`** is accepted only if no step is running, and all the listed steps are complete or none is.
  Otherwise that's a protocol error, and the section stays open. The command may still back out and
  leave. If it exits instead, it needs inspection.

These break the protocol too:
- a malformed list, or one with a name twice, or with a complete step that this run has announced
- a list while a step is running, or inside another planned section
- a step inside that isn't listed, is out of order, or has other times

[example/cutover.sh](example/cutover.sh) has shell functions to copy. Its second step runs late, so in
a short window it backs out:

    tmp/main --window 18s example/cutover.sh

    creating the new table
    copying the rows
    deleting the copies
    dropping it
    safepoint: stopped at a safe point
      refused: section cutover needs 8.006s and 8.006s to roll back, with only 13.995s left
      command: exited with 0
      time: 4.008s of 18s
      undone: create
      undone: copy
      resume: at step create

## Inspecting
While the journal has an unfinished section, a run doesn't start, and says what to look at:

    safepoint: NEEDS INSPECTION
      inspect: an earlier run ended inside protected section cutover
      check: create, which the journal has as done
      to mark a step as undone, add the line {"undone":"NAME"} to the journal
      resume: with --inspected, once it has been inspected

1. Finish or undo by hand whatever the section left half done.
2. Check that each step on a `check:` line is really still done. **The wrapper can't know of a rollback
   after its own death,** so the database may look clean while the journal has a step as done, which
   the next run would skip. example/cutover.sh warns on standard error of each step that it undoes then.
3. Add a note for each that isn't, as in `echo '{"undone":"create"}' >> migrate.log`. For a step that
   you finished by hand, add `{"done":"copy"}`.
4. Run it again with `--inspected`.

Give each note a line of its own. One that can't be read gives exit code 2 and its line's number, with
nothing started and the file unchanged. But a last line with no newline that's just the start of one
of the wrapper's entries, as a crash may leave, is shown and then dropped.

## Stopping
- **Ctrl-C, SIGTERM or SIGHUP** asks for a stop. At the first safe point, each of the command's
  process groups gets one SIGTERM, even one that's being made just then. A rollback that the signal
  sets off gets none. Asking again does no more.
- **The deadline** does the same, when all that's left is the running step's corrected rollback time.
- **Lost output** does too (see below).
- **SIGUSR2 is the emergency override.** It sends SIGTERM at once, even inside a section, and a
  second one sends SIGKILL.

Other signals that would end the wrapper ask for a stop too, apart from those under [Limits](#limits).

## Killing a command that won't stop
The wrapper waits for a command that ignores SIGTERM, unless you pass `--kill-after TIME`. TIME is
written like the window, and has to be above zero.

    tmp/main --window 1s --kill-after 500ms sh -c "trap '' TERM; sleep 60"

    safepoint: sent SIGTERM at a safe point
    safepoint: sent SIGKILL because the command didn't stop in time
    safepoint: failed
      stop: the deadline was reached
      kill: the command didn't stop in time
      command: killed by SIGKILL
      time: 1.503s of 1s
      overrun: 503ms
      resume: from the beginning

- **The count** begins at the first safe point at or after the first request to stop, whatever its
  cause, once SIGTERM has been sent. That goes for an override inside a section too. The command gets
  the corrected rollback time of the step that's running at that safe point, if any, and TIME more.
  Asking again doesn't restart the count, and a refused step isn't a request.
- **If any of it is still running** after that, even a helper, each of its process groups gets SIGKILL.
  The run has failed, with exit code 1, and the next resumes as usual. A killed run that needs
  inspection exits with 4 instead.
- **It never kills inside a protected section,** so a command that's stuck in one still needs the
  override.

## Output
If your terminal closes, or the reader of a pipe goes away as `tee` does at Ctrl-C, the command's
writes go on succeeding, and what can't be delivered is dropped. That asks for a stop, and the report
has the line `output: some of the command's output was lost`. The exit code is the usual one, even if
the report can't be delivered.

For that, output to anything but a plain file or /dev/null passes through a pipe to a relay, which
`ps` shows as `/proc/self/exe --relay`. **So the command has no terminal on standard output or
standard error.** It may leave out colors, or hold its lines back until it flushes them, which
`stdbuf -oL` or `python3 -u` prevents.

The output arrives in order, and before the report. A stalled reader can hold up the command, but
not a deadline, a stop or an override. So once the run has to end, the report waits only 2s for a
stalled reader that it doesn't share. If the wrapper is killed, the output still flows.

## Limits
- The wrapper needs /proc, and sees only the command's own session. Work that leaves it, as a daemon
  or `setsid` does, isn't stopped, killed or waited for, and may go on after a report of "finished" or
  "stopped".
- So that a signal reaches all of the command at once, the wrapper suspends it with SIGSTOP, usually
  for some milliseconds, and then wakes it with SIGCONT. If the wrapper is killed just then, the command
  stays suspended until you send it SIGCONT.
- A command that keeps SIGTERM blocked is told to stop later than others: after about 170 ms, against
  3 ms, when that was measured.
- A stop misses work that a process starts after its own signal, since that looks like a rollback. It
  may also miss work that's started by a process that the wrapper may not signal, or that /proc hides.
- SIGKILL, a real fault, and the C library's own signals 32 and 33 end the wrapper with no report. So do
  SIGABRT, SIGBUS, SIGFPE, SIGILL, SIGSEGV, SIGSTKFLT, SIGSYS and SIGTRAP, unless you have `env` from
  coreutils 8.31 or later.
- The wrapper knows nothing of a step that's neither announced nor in the journal.

## Known bugs
**A new journal that's named through a link is left unusable.** If `real` doesn't exist yet, this
creates it empty, says "link isn't a journal" and exits with 2. Later runs are refused too, by either
name, until you delete `real`. A link to an existing journal works.

    ln -s real link
    tmp/main --window 1m --journal link true

**A command that someone else killed is reported as stopped at a safe point,** if a helper outlives it
until a stop. This exits with 3, though it should fail with 1, as it does without `sleep 5 &`.

    tmp/main --window 500ms sh -c 'sleep 5 & kill -TERM $$'

## What's proved, and what's only tested
The proofs are about what the wrapper decides, given the times, requests, signals and journal entries
that it has read. `stet prove` shows that these hold for all such input:

- **Work fits the window.** A step is admitted only if its corrected duration and rollback time fit
  what's left. A planned section is entered only if it fits, and gets a further step only while it
  still fits or going on is the shorter way out.
- **Only the override interrupts a section.** While one is open, nothing but SIGUSR2 makes the wrapper
  stop or kill the command.
- **A stop isn't forgotten.** At the first safe point, the wrapper tries to send any stop that's
  waiting, before it answers the command or waits for it again.
- **An interrupted section needs inspection.** If the wrapper sees the command end, or overrides it,
  while a section is open, it exits with 4. Before the command is let in, any journal has it on disk that
  a section is open. A run that finds an unfinished one there doesn't start without `--inspected`.
- **A planned section never closes half done.** It can be left only with all its steps complete, or none.
- **Unfinished work isn't passed over.** Only a complete step is skipped. Exit code 0 means that the
  command exited with 0, and that every step that it announced is complete. The place to resume is never
  beyond an unfinished step, in the order of this run's announcements or of the journal. If two places
  are named, each is safe by one of those orders.
- **No kill comes unasked or early.** Apart from the override, the wrapper kills only with
  `--kill-after`, once the command has had its whole time. That run exits with 1 or 4.

The wrapper's dealings with Linux are only tested, so no proof says that:

- it reads the clock, requests and signals correctly, wakes on time, and sees processes end, even when a
  helper's `leave` races with the command's death
- a stop or a kill reaches all of the command, and a stop spares its rollback
- the journal reads back as it was written after a crash or a power cut, with none of your notes lost
  unnoticed
- output arrives in order, a loss of it is noticed, the command's writes go on succeeding, and a
  stalled reader holds up no stop

It's also only tested that the report's words are right, that a command which does all its work in time
gets exit code 0, and that a stop which leaves a step half done gives 1 and not 3. Nothing is proved of
the exit code if the wrapper itself crashes.

## Changing it
[NOTES.md](NOTES.md) has the rules that must always hold, and the finer ones that this page leaves out.
`stet test --scripts` runs the tests, and [test/README.md](test/README.md) says where a new one belongs.
