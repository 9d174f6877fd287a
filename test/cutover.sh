#!/bin/sh
# The example of a planned section that README.md shows.
set -eu
. "$(dirname "$0")/helpers.sh"
example="$(dirname "$0")/../example/cutover.sh"

expect_last() { [ "$(tail -n 2 output | tr '\n' ,)" = "$1" ] || fail "the output was $(cat output)"; }

echo "it doesn't begin in a window that's too short"
start --window 9s --journal journal "$example"
expect_exit 3
expect_report "refused: section cutover needs 6s and 4s to roll back"
[ ! -s output ] || fail "the output was $(cat output)"

echo "it backs out when it falls behind"
start --window 18s --journal journal "$example"
expect_exit 3
expect_report "refused: section cutover needs"
expect_report "undone: copy"
expect_report "resume: at step create"
if grep -q warning report; then fail "it warned of a rollback that the wrapper heard of"; fi
expect_last "deleting the copies,dropping it,"

echo "that includes what an earlier run did"
printf 'safepoint journal 1\n{"done":"create"}\n' > half
start --window 18s --journal half "$example"
expect_exit 3
expect_report "undone: create"
expect_last "deleting the copies,dropping it,"

echo "an override has it back out too, and it needs inspection"
start --window 1h --journal journal "$example"
await_output "copying the rows"
kill -s USR2 $wrapper
expect_exit 4
expect_report "undone: create"

echo "a stop lets it finish"
start --window 1h --journal journal --inspected "$example"
await_output "copying the rows"
kill $wrapper
expect_exit 3
expect_report "resume: after step swap"
expect_last "copying the rows,swapping the tables,"

start --window 1h --journal journal "$example"
expect_exit 0
expect_report "skipped: 3 steps"

echo "a step that it undoes after the wrapper's death is one to check, and can be marked"
start --window 1h --journal killed "$example"
await_output "copying the rows"
kill -s KILL $wrapper
expect_exit 137
eventually is_unlocked killed
expect_last "deleting the copies,dropping it,"
for name in copy create; do expect_report "warning: undid $name, "; done

start --window 1h --journal killed "$example"
expect_exit 4
expect_report "check: create, which the journal has as done"
grep -o '{.*}' report | sed s/NAME/create/ >> killed
start --window 1h --journal killed --inspected "$example"
expect_exit 0
expect_report "done: create in "
