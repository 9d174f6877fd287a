# The scripts
These try the built program with real processes, pipes, terminals and signals. Run them with
`stet test --scripts`. Some need Python 3. A test that needs none of that belongs in a .tests file in src/.

| A test about | Belongs in |
|-|-|
| admitting steps, the deadline, or the command's pipes | steps.sh |
| planned sections | plans.sh |
| resuming from a journal, notes in it, or its lock | journal.sh |
| a signal to the wrapper while a section is open | signals.sh |
| which signals ask for a stop, or how they're blocked | every-signal.sh |
| which of the command's processes a stop reaches | stops.py |
| `--kill-after` | kill-after.py |
| a command that dies inside a section | death-in-section.py |
| which processes a run waits for | end-of-run.py |
| output that has a reader | output.py |
| output that has lost its reader | lost-output.py |
| example/migrate.sh or example/cutover.sh | example.sh or cutover.sh |
| very many steps, deep sections or a long line | large.sh |

helpers.sh and helpers.py start the wrapper and check on it. commands/ has what runs under it.
