#!/bin/sh
# Signals to the wrapper while a section is open. Only the override may interrupt it.
set -eu
. "$(dirname "$0")/helpers.sh"

nested_job() {
  job <<'END'
say enter outer; say enter inner; pause; say leave inner
touch swapped; say leave outer; touch went-on
END
}

echo "signals to the wrapper's whole group wait for the outermost section"
nested_job
start --window 1h ./job
await_pause
for signal in INT TERM HUP QUIT USR1; do
  kill -s $signal -- "-$wrapper"
  await_notice "(requested by SIG$signal) is waiting for section outer > inner"
done
kill -s TSTP $wrapper
await_notice "not suspending"
proceed
expect_exit 3
[ -e swapped ] && [ ! -e went-on ] || fail "it didn't stop just after the section"

echo "an override interrupts a section, and a second one kills"
job <<'END'
trap 'touch terminated' TERM
say enter swap; pause
END
start --window 1h ./job
await_pause
kill -s USR2 $wrapper
eventually test -e terminated
kill -s USR2 $wrapper
expect_exit 4
expect_report "killed by SIGKILL"

echo "a command that ignores the first override works on until the second"
job <<'END'
trap '' TERM
say enter swap; kill -s USR2 $PPID; sleep 1; echo still here
kill -s USR2 $PPID; sleep 4; echo late
END
start --window 1h ./job
expect_exit 4
expect_answers go
expect_report "command: killed by SIGKILL"
[ "$(cat output)" = "still here" ] || fail "the output was $(cat output)"

echo "killing the wrapper doesn't interrupt a section"
nested_job
start --window 1h ./job
await_pause
kill -s KILL -- "-$wrapper"
expect_exit 137
proceed
eventually test -e went-on
expect_answers go go closed closed

echo "a full standard error doesn't hold up the command"
nested_job
rm swapped
mkfifo stalled
exec 9<> stalled
dd if=/dev/zero of=stalled bs=1 oflag=nonblock 2> /dev/null || true
"$PROGRAM" --window 1h ./job 2> stalled 9<&- &
wrapper=$!
await_pause
kill $wrapper
proceed
eventually test -e swapped
exec 9<&-
expect_exit 3
