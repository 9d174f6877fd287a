# safepoint
Fits a stepwise maintenance command into a fixed window, on Linux. It admits each step only if
there's time to finish it and undo it, and holds back any stop until the command is at a safe point.

    stet build
    tmp/main --window 7s --journal migrate.log example/migrate.sh

The example's first step takes twice its estimate, so the second no longer fits. The report goes to
standard error:

    safepoint: stopped at a safe point
      refused: backfill needs 4.004s and 2.002s to roll back, with only 4.996s left
      command: exited with 0
      time: 2.005s of 7s
      done: add_column in 2.002s (estimated 1s)
      resume: at step backfill

Run it again in the next window, and the journal has it skip what's done:

    tmp/main --window 1m --journal migrate.log example/migrate.sh

| Exit code | Meaning |
|-|-|
| 0 | Finished. |
| 1 | The command failed, broke the protocol or left a step half done, `--kill-after` cut it short, or the journal couldn't be written. |
| 2 | The command wasn't started. |
| 3 | Stopped at a safe point, and can be resumed. |
| 4 | **Needs inspection:** the command ended, or was overridden, inside a protected section. With a journal, nothing runs again until you pass `--inspected`, whatever you add to it about steps. |

If the run overran the window, the report says by how much.

## Writing a command
It writes one line to descriptor 3, and waits for a one-line answer on descriptor 4. Its standard
input stays its own. [example/migrate.sh](example/migrate.sh) has shell functions to copy.

| It sends | Answer | Meaning |
|-|-|-|
| `step NAME ESTIMATE ROLLBACK` | `go`, `skip` or `stop` | May I start this step? `skip` means that an earlier run did it. |
| `done NAME` | `ok` | The step is complete. |
| `undone NAME` | `ok` | The step has been rolled back. |
| `enter NAME` | `go` or `stop` | May I start work that mustn't be interrupted? |
| `enter NAME STEP ESTIMATE ROLLBACK…` | `go`, `skip` or `stop` | The same, for a [planned section](#planning-a-section) with these steps. |
| `leave NAME` | `ok` | The innermost protected section is over. |

- A name is one word, and each step has its own. Times look like `250ms`, `90s` or `1h30m`.
- Steps run one at a time. Sections nest, and may lie inside a step or span several.
- At `stop` or SIGTERM, undo the step in progress, say `undone`, leave any sections and exit with 0.
  In a planned section, undo its complete steps too.
- If a section finishes a step, say `done` before `leave`, since a waiting stop comes at the `leave`.
  A step that was interrupted before its `done` is run again next time.
- Wait for the answer to `leave`. One that can't be told to have come before the command's end doesn't
  count, so a command that exits without awaiting that answer may need inspection.
- If the answers end, the wrapper has died. Send no more lines, since they'd fill the pipe and block.
- Undo a step that's already done only inside a section, so that a crash can't leave it marked as done.

Both of a step's times are multiplied by (time taken ÷ time estimated) over this run's steps so far,
if that's above 1. The step is admitted if their sum fits in what's left of the window.

## Planning a section
If half of a section is no use, list its steps as you enter it, in order:

    enter cutover copy 30m 10m swap 15m 6m

It **fits** if there's time for the listed steps that aren't complete, and then to roll back all of
them, even those that an earlier run did. Both totals are corrected like a step's times.

- **Entering.** The answer is `skip` if earlier runs did every step, and then no section opens.
  Otherwise it's `go` if the section fits and the run still admits steps. Not fitting is as final as a
  refused step. Listing a step announces it, for the report, the exit code and where to resume.
- **Inside,** each step starts by its own `step` line, with the listed times, once those before it are
  complete. One that an earlier run did gets `skip`, or may be passed over. One that was undone may be
  tried again. Plain sections may lie inside or around it, and stops work as in any section.
- **A step is refused once the section no longer fits,** so that the command backs out early. But while
  the unfinished steps' estimates total no more than the complete steps' rollback times, both as
  listed, going on is the shorter way out. Then the step only has to fit alone.
- **`leave`** is accepted only if no step is running, and all the listed steps are complete or none is.
  Otherwise that's a protocol error, and the section stays open. The command may still back out and
  leave. If it exits instead, it needs inspection.

These break the protocol too:
- a malformed list, or one with a name twice, or with a complete step that this run has announced
- a list while a step is running, or inside another planned section
- a step inside that isn't listed, is out of order, or has other times

[example/cutover.sh](example/cutover.sh) has shell functions to copy. Its second step runs late, so in
a short window it backs out:

    tmp/main --window 18s example/cutover.sh

    safepoint: stopped at a safe point
      refused: section cutover needs 8.006s and 8.006s to roll back, with only 13.995s left
      command: exited with 0
      time: 4.008s of 18s
      undone: create
      undone: copy
      resume: at step create

## Inspecting
While the journal has an unfinished section, a run doesn't start, and says what to look at:

    safepoint: NEEDS INSPECTION
      inspect: an earlier run ended inside protected section cutover
      check: create, which the journal has as done
      to mark a step as undone, add the line {"undone":"NAME"} to the journal
      resume: with --inspected, once it has been inspected

1. Finish or undo by hand whatever the section left half done.
2. Check that each step on a `check:` line is really still done. **The wrapper can't know of a rollback
   after its own death,** so the database may look clean while the journal has a step as done, which
   the next run would skip. example/cutover.sh warns on standard error of each step that it undoes then.
3. Add a note for each that isn't, as in `echo '{"undone":"create"}' >> migrate.log`. For a step that
   you finished by hand, add `{"done":"copy"}`.
4. Run it again with `--inspected`.

Give each note a line of its own. One that can't be read gives exit code 2 and its line's number, with
nothing started and the file unchanged. But a last line with no newline that's just the start of one
of the wrapper's entries, as a crash may leave, is shown and then dropped.

## Stopping
A safe point is any time when no protected section is open.

- **Ctrl-C, SIGTERM or SIGHUP** asks for a stop. At the first safe point, each of the command's
  process groups gets one SIGTERM, even one that's being made just then. A rollback that the signal
  sets off gets none. Asking again does no more.
- **The deadline** does the same, when all that's left is the running step's corrected rollback time.
- **Lost output** does too (see below).
- **SIGUSR2 is the emergency override.** It sends SIGTERM at once, even inside a section, and a
  second one sends SIGKILL.

So that a signal reaches all of the command at once, the wrapper suspends it with SIGSTOP, usually for
some milliseconds, and then wakes it with SIGCONT. If the wrapper is killed just then, the command
stays suspended until you send it SIGCONT.

Other signals that would end the wrapper ask for a stop too. For SIGABRT and a few more, that needs
`env` from coreutils 8.31 or later ([NOTES.md](NOTES.md) lists them).

## Killing a command that won't stop
The wrapper waits for a command that ignores SIGTERM, unless you pass `--kill-after TIME`. TIME is
written like the window, and has to be above zero.

    tmp/main --window 1s --kill-after 500ms sh -c "trap '' TERM; sleep 60"

    safepoint: sent SIGTERM at a safe point
    safepoint: sent SIGKILL because the command didn't stop in time
    safepoint: failed
      stop: the deadline was reached
      kill: the command didn't stop in time
      command: killed by SIGKILL
      time: 1.503s of 1s
      overrun: 503ms
      resume: from the beginning

- **The count** begins at the first safe point at or after the first request to stop, whatever its
  cause, once SIGTERM has been sent. That goes for an override inside a section too. The command gets
  the corrected rollback time of the step that's running at that safe point, if any, and TIME more.
  Asking again doesn't restart the count, and a refused step isn't a request.
- **If any of it is still running** after that, even a helper, each of its process groups gets SIGKILL.
  The run has failed, with exit code 1, and the next resumes as usual. A killed run that needs
  inspection exits with 4 instead.
- **It never kills inside a protected section,** so a command that's stuck in one still needs the
  override.

## Output
If your terminal closes, or the reader of a pipe goes away as `tee` does at Ctrl-C, the command's
writes go on succeeding, and what can't be delivered is dropped. That asks for a stop, and the report
has the line `output: some of the command's output was lost`. The exit code is the usual one, even if
the report can't be delivered.

For that, output to anything but a plain file or /dev/null passes through a pipe to a relay, which
`ps` shows as `/proc/self/exe --relay`. **So the command has no terminal on standard output or
standard error.** It may leave out colors, or hold its lines back until it flushes them, which
`stdbuf -oL` or `python3 -u` prevents.

The output arrives in order, and before the report. A stalled reader can hold up the command, but
not a deadline, a stop or an override. So once the run has to end, the report waits only 2s for a
stalled reader that it doesn't share. If the wrapper is killed, the output still flows.

## Known bugs
- A new journal that's named through a link is created empty, and is then refused until you delete it.
- A command that someone else killed is reported as stopped at a safe point, with 3 and not 1, if a
  helper outlives it until a stop.

[REVIEWS.md](REVIEWS.md) has an input for each.

## What's proved
The proofs are about the wrapper's decisions, and follow the twelve rules in [NOTES.md](NOTES.md). For
all of the rules, these are only tested:
- **What it's told:** reading the clock, signals, requests and the journal, and seeing processes end.
- **What it then does:** waking on time, getting the right signal to the right processes, and the
  words of the report and notices.

The wrapper sees only the command's own session. Work that leaves it, as under `setsid`, isn't stopped,
killed or waited for, and may go on after a report of "finished" or "stopped".

Below, the **pace** is time taken ÷ time estimated, over this run's steps. A run is **stopping** after
a refusal, a protocol error or an interrupted section, or once a stop request reaches a safe point.
It's only tested that nothing else stops a run, such as a resized terminal.

**1. Steps fit the window.**
- A step is admitted only if its corrected duration and rollback time fit what's left of the window.
  A new step that fits is admitted, unless the run is stopping, another step is running or rule 7
  keeps it out. None is admitted after a step or a planned section was refused.
- Each finished step counts toward the pace. An undone step counts only if it outlasted its corrected
  estimate and rollback time together, and can only slow the pace. Nothing else counts.
- A correction never shortens an estimate, and stretches it no more than the pace calls for.
- The deadline leaves just the running step's corrected rollback time. Until a stop is requested, no
  wait for the command is set to end after the deadline.

**2. Only the override interrupts a section.**
- A section stays open until the command leaves it. While one is open, only SIGUSR2 makes the wrapper
  send a stop signal. Once the command has been signaled, it's let into no new section.
- While the command runs, the wrapper tries to signal it for each SIGUSR2 that it reads.

Only tested: that the terminal's signals don't reach the command.

**3. A stop isn't forgotten.**
- Once the wrapper has read a stop request, it's never withdrawn, and no step or section starts at a
  safe point. A request that arrives while a line is being answered is read after that answer.
- At a safe point, the wrapper tries to send a waiting stop before it answers anything, including the
  last `leave`, and before it waits for the command again.

**4. An interrupted section needs inspection.**
- A run exits with 4 if, and only if, it ends with a section open, or saw the command's exit or an
  override while one was open.
- Before each answer, the sections to inspect are in the journal, on disk. After a failed write, the
  journal may lack inner ones, but it names a section if any is open.
- If the wrapper finds an unfinished section in the journal, then without `--inspected` it exits with
  4, doesn't start the command and adds no entry.
- An entry about a step, on a line of its own, never clears or replaces an unfinished section.

Only tested: that a helper's `leave` can't hide the command's death, and that the journal reads back
as it was written, after a kill, a disk failure or a power cut. Nothing is proved of the exit code if
the wrapper panics.

**5. Unfinished work isn't passed over.**
- A step is complete only if the journal has it as done, or its own `done` was accepted while it was
  running. That lasts until its `undone`. Only a complete step is skipped.
- A step that this run undid still counts as undone if it's then refused.
- Each accepted `done` and `undone` is written to the journal before its answer, until a write fails.
  No other `done` or `undone` is written.
- A run exits with 0 only if the command did, no step was refused, and every step that it announced,
  listed or found done in the journal is complete.
- The resume point is never beyond an unfinished step, in the order that this run announced them or
  in the journal's. If it names two places, each is safe by one of those orders.

Only tested: that those orders match the command's own, that a command which does all its work in
time gets exit code 0, and that a stop which leaves a step half done gives 1 and not 3. The wrapper
knows nothing of a step that's neither announced nor in the journal.

**6. Lost output never interrupts a section.**
- Once the wrapper has been told of a loss, a stop has been requested, and the run can't exit with 0.
  Rule 2 keeps that stop out of any section.

Only tested: that the command's writes succeed, that output arrives in order and before the report,
that a loss is noticed, and that a stalled reader holds up no stop.

**7. A planned section fits the window.**
- It's entered only if its corrected totals fit what's left.
- A list that keeps to the protocol is skipped if, and only if, all its steps are complete. Otherwise
  it's admitted if it fits, unless the run is stopping.
- Inside, a step is admitted only with its listed times, once those before it are complete, and while
  the section fits or going on is the shorter way out. Rule 1 holds there too.

Only tested: which steps inside get `skip` and which count as protocol errors, and that a long list
slows no later request.

**8. A planned section never closes half done.**
- Its list can't change while it's open.
- Once any inner sections are closed, its `leave` is accepted if, and only if, no step is running and
  all the listed steps are complete or none is. Nothing else closes it, so rule 4 covers an exit
  inside it.

**9. No kill comes unasked, or early.**
- Apart from the override, the wrapper sends SIGKILL only with `--kill-after`, outside any section,
  once the count has run out and some of the command seems to be running.
- The command's time is set at the first safe point at or after the first request to stop, to the
  corrected rollback time of the step that's running there and TIME more. No refusal before the
  deadline sets it, and nothing changes it afterward.
- All of that time is counted from a reading of the clock that's taken after the wrapper has tried to
  send SIGTERM. The count begins before the wrapper answers or waits again at that safe point, and
  never restarts.
- While the count runs, no wait for the command is set to end after the count does.

Only tested: that the kill does come, and that it ends the run. So is telling whether any of the command
is running.

**10. A killed run hasn't finished or stopped.**
- Once `--kill-after` has tried to kill the command, the run has failed or needs inspection, and exits
  with 1 or 4. Rule 4 says which.

Only tested: that a command which ends in time is reported as it would be without the option.

**11. No note in the journal is lost unnoticed.** Rule 4 covers a note that has been read.

Only tested: that every note counts, is refused as damage, or is shown as it's dropped, and that an
inspection lists each step that the journal has as done.

**12. A stop reaches all the work, and spares its rollback.** This is only tested, on real processes.
[NOTES.md](NOTES.md) says what it can still miss.

The scripts in test/ try real processes, pipes, terminals and signals on the built program. Some
need Python 3.
