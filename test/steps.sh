#!/bin/sh
# Admission and the deadline, with real pipes and real time.
set -eu
. "$(dirname "$0")/helpers.sh"

echo "the command gets its own arguments, input and output"
echo input | "$PROGRAM" --window 1m sh -c 'cat; echo "$@"' sh --window 'a b' > output 2> report
[ "$(cat output)" = "$(printf 'input\n--window a b')" ] || fail "the output was $(cat output)"
expect_report "safepoint: finished"

echo "it gets the other descriptors that the operator opened, as for <(...)"
echo plan | "$PROGRAM" --window 1m cat /dev/fd/9 9<&0 < /dev/null > output 2> report || true
[ "$(cat output)" = plan ] || fail "the output was '$(cat output)'"

echo "a step that would fit by its own estimate is refused after a slow one"
job <<'END'
say step slow 10ms 0s; sleep 0.2; say done slow
say step next 10m 1m
END
start --window 1h ./job
expect_exit 3
expect_answers go ok stop
expect_report "done: slow in "
expect_report "resume: at step next"

echo "so is one whose rollback time alone no longer fits"
echo 'say step a 100ms 0s; sleep 0.6; say done a; say step b 1m 14m' | job
start --window 1h ./job
expect_exit 3
expect_answers go ok stop
expect_report "resume: at step b"

echo "a late step is stopped while there's still time to undo it"
job <<'END'
trap 'say undone late; exit 0' TERM
say step late 1ms 59m57s; pause
END
start --window 1h ./job
expect_exit 3
expect_answers go ok
expect_report "undone: late"

echo "so is one that runs under timeout, which makes a process group of its own"
job <<'END'
trap 'trap "" TERM; say undone late; exit 0' TERM
say step late 1ms 59m57s; pause
END
start --window 1h sh -c 'timeout 20 ./job; exit $?'
expect_exit 3
expect_report "undone: late"

echo "a section outlasts the window, and the overrun is reported"
job <<'END'
say enter swap; pause; touch swapped; say leave swap; sleep 30
END
start --window 3s ./job
await_notice "waiting for section swap"
proceed
expect_exit 3
[ -e swapped ] || fail "the section was interrupted"
expect_report "overrun: "

echo "the deadline waits for the outer section, and the stop comes before the last answer"
job <<'END'
say enter outer; say enter inner; sleep 2.5; say leave inner
sleep 0.3; say leave outer; say step late 1s 0s
END
start --window 2s ./job
expect_exit 3
expect_answers go go ok
expect_report "overrun: "

echo "a line may arrive in pieces, or with others"
job <<'END'
printf 'step a 1' >&3; sleep 0.1; printf 'm 0s\r\nenter b\nleave b\ndone a\n' >&3
for request in step enter leave; do read -r _ <&4; done
END
start --window 1h ./job
expect_exit 0
expect_report "done: a in "

echo "a command that never reads its answers can't block the wrapper"
job <<'END'
yes 'enter a
leave a' | head -n 100000 >&3
END
start --window 1h ./job
expect_exit 1
expect_report "isn't reading its answers"
