# Reviews
The third bug of each review still stands. The others have been fixed, and the owner's questions are
settled in NOTES.md and README.md.

## 2027-01-08, of e5405ef
Tried on the built program:
- `--kill-after` with odd and extreme times, with helpers, daemons, sections and a journal, and with
  one wrapper inside another
- a terminal, a socket, closed streams and a stalled reader, odd arguments, and an empty environment
- a journal that was edited, cut short, replaced while in use or reached through a link
- 200,000 skipped steps, 40,000 planned sections, a list of 100,000 steps and a 40 MB line. None
  took over 9 s.

Not tried: `su`, `sudo`, `hidepid` or a real power cut.

Some inputs use this `say.sh`, which sends each argument as a request and prints the answer:

    for line in "$@"; do echo "$line" >&3; read -r answer <&4; echo "$answer"; done

### Bugs, worst first

**1. Two notes in the journal are erased without a word, and undone steps are skipped.**

    tmp/main --window 1m --journal j sh say.sh 'step a 1s 0s' 'done a' 'step b 1s 0s' 'done b'
    printf '{"undone":"b"}' >> j
    printf '{"undone":"a"}' >> j
    tmp/main --window 1m --journal j sh say.sh 'step a 1s 0s' 'step b 1s 0s'

- Right: `go` for a, or else exit code 2 for a damaged journal, with the file left as it is. NOTES.md
  lets the operator add such a line "with or without a last newline", and rule 5 says that unfinished
  work is never called done.
- It did: `skip`, `skip`, `finished` and exit code 0. Both notes were gone from the file.
- One note goes the same way after a line that a crash cut short, or if it has a slip and no newline,
  as in `{"undone":"a"},`.
- **It can clear an inspection too,** which README.md and rule 4 rule out. Here `truncate` stands for
  an editor that drops the last newline. The last run should exit with 4, or with 2 for damage. It
  printed `ran`, and exited with 0.

      tmp/main --window 1m --journal k sh say.sh 'enter swap'
      truncate -s -1 k
      printf '{"undone":"a"}' >> k
      tmp/main --window 1m --journal k echo ran

**2. The wrapper can wait for as long as a daemon lives, even with `--kill-after`, and then report a
kill though nothing was running.**

    tmp/main --window 1s --kill-after 500ms --journal m \
      bash -c 'setsid sleep 20 < <(echo config) >/dev/null 2>&1 & sleep 0.2'

- Right: `finished` and exit code 0 after 0.2 s, as it gives without `< <(echo config)`. NOTES.md says
  that a daemon is "neither signaled nor waited for", and the ticket kills only if some of the command
  "is still running". At 0.7 s, `ps` showed just one `<defunct>` process in the command's session.
- It did: announce SIGTERM and SIGKILL, and wait all 20 s for the daemon, which stands for a server
  that never exits. Another run meanwhile got "in use by another run". Then it exited with 1, with
  `kill: the command didn't stop in time` and `overrun: 19.011s`.
- Without the option, it waits just as long. `sh -c '(true & exec setsid sleep 4) & sleep 0.2'` shows
  the bug too.

**3. A new journal that's named through a link is left unusable.**

    ln -s real link    # real doesn't exist yet
    tmp/main --window 1m --journal link true

- Right: start a journal, as `--journal real` would, or refuse and create nothing.
- It did: create `real` empty, say "link isn't a journal" and exit with 2. Later runs are refused too,
  by either name, until that file is deleted. A link to an existing journal works.

### For the owner to decide
The first three are as NOTES.md describes, but each could hurt an unattended run.

- **Should a command that's stuck inside a section be killed?** With `--window 300ms --kill-after
  200ms`, one that slept for 3 s in a section was waited for, with no report until then. That's the
  ticket's own trouble, in the place where locks are likeliest. It's so even once the command has died
  there and only a helper is left, when the section needs inspection anyway.
- **Should a command get its rollback time after it leaves a section late?** One that obeys SIGTERM
  and needs 0.1 s to roll back was killed at its `leave`, with its step `cut short`.
- **Should work that moves to another session count as the command's?** With the same options,
  `setsid -w sh -c 'trap "" TERM; sleep 2; echo still working'` gave `stopped at a safe point` and
  exit code 3 at 0.3 s, and then worked on, never killed. Under plain `setsid`, the report was
  `finished` at once. `su -c` is said to start a session too, which would make this a common case.
- **Should replacing the journal during a run let a second run in?** After `sed -i` on it, two runs
  both got `go` for the same step. The first only noticed at its next write, and then failed.

## 2027-01-08, of 23f3f45
A second look at the same code, so the bugs above still stand. Tried on the built program:
- stops at random moments in 2,000 runs of the examples, sped up, under dash and bash, and stops while
  process groups are being made
- killing the wrapper under each example and resuming, and killing the command from outside
- what the command inherits: limits, umask, odd variables, PATH, and arguments that look like options
- callers that ignore or block signals, output pipes that don't block, a traced or suspended command,
  and low limits on files
- odd step names and mistyped notes in the journal, odd paths for it, a slow disk, six runs creating it
  at once, and 1,000,000 entries (0.8 s)

Not tried: another user, a service manager or a sleeping machine. `say.sh` is as above.

### Bugs, worst first

**1. If the wrapper is killed, example/cutover.sh undoes a step that the next run skips, and that run
is reported as finished.**

    tmp/main --window 1m --journal c example/cutover.sh & sleep 1; kill -9 $!; sleep 4
    tmp/main --window 1m --journal c example/cutover.sh
    tmp/main --window 1m --journal c --inspected example/cutover.sh

- Right: `create` is run again, or the operator is told that the journal wrongly has it as done, or may
  have. Rule 5 says that unfinished work is never called done, and README.md offers this script to copy.
- It did: the first run backed out of everything ("dropping it"), so an inspection would find a clean
  database. The second said only to inspect `cutover` and pass `--inspected`. The third skipped
  `create`, copied rows to the dropped table, swapped it in, said `finished` and exited with 0.
- The wrapper can't have heard of that rollback. But neither the script, the report nor README.md says
  to check the journal's steps when inspecting, and only NOTES.md says how to correct one.

**2. A process group that's made just as the stop is sent never gets SIGTERM, and works on past the
window.**

    tmp/main --window 50ms sh -c \
      'for i in $(seq 500); do timeout 9 sh -c "sleep 1; echo worked on" & done; wait'

- Right: no output. README.md says that "each of the command's process groups gets one SIGTERM", and
  all of these would obey it.
- It did: print `worked on` 6 to 35 times, in each of ten runs.
- One group is enough. With 1,000 idle processes on the machine, as a database server may have,
  `tmp/main --window 2s sh late.sh` missed it in five runs of five. It said `sent SIGTERM`, let the work
  run to its end, and exited with 3 after an overrun of 2 s. With `sleep 0.9`, it stopped at 1.06 s.

      trap 'sh say.sh "undone a"; exit 0' TERM    # late.sh
      sh say.sh 'step a 500ms 1s'
      sleep 1
      timeout 9 sh -c 'sleep 3; echo worked on'

- The gap is some 10 to 20 ms wide with that many processes, and about 1 ms with 100.

**3. A command that someone else killed is reported as stopped at a safe point, if a helper outlives
it.**

    tmp/main --window 500ms sh -c 'sleep 5 & kill -TERM $$'

- Right: `failed` and exit code 1, as it gives without `sleep 5 &`, or with `exit 1` for the kill. The
  command died before any stop was asked for.
- It did: say `stopped at a safe point`, `stop: the deadline was reached` and `command: killed by
  SIGTERM`, and exit with 3. That reads just like an orderly stop.
- So did `kill -KILL $$`, which stands for running out of memory, once one SIGUSR2 had ended the helper.

### For the owner to decide
- **Should the journal remember a step that was cut short?** After `--kill-after` killed step a, the
  journal had no entries. A next run with too short a window said `stopped at a safe point` and exited
  with 3, with a still half done. If the wrapper itself is killed, no report ever tells of the step:
  example/migrate.sh added its column a second time, and `finished`. README.md does say that it's rerun.
- **Should the wrapper's own wait for the disk count against `--kill-after`?** With each sync delayed
  by 1.5 s (by `strace`) and TIME at 500ms, a command said `undone` at once and waited for its answer.
  It exited with 0, but the run failed with `kill: the command didn't stop in time`.
