#!/bin/sh
# Resuming from a journal, after a stop and after a crash.
set -eu
. "$(dirname "$0")/helpers.sh"

echo "the next run skips what's done"
job <<'END'
for step in 'a 10m' 'b 2h'; do
  say step $step 0s
  case $answer in go) say done ${step% *} ;; stop) exit 0 ;; esac
done
END
start --window 1h --journal first ./job
expect_exit 3
start --window 3h --journal first ./job
expect_exit 0
expect_answers go ok stop skip go ok
expect_report "skipped: 1 step done earlier"

echo "a run that takes steps back resumes at the first of them, and so does the next"
echo 'say enter u; say undone b; say undone a; say leave u' | job
start --window 1h --journal first ./job
expect_exit 1
expect_report "resume: at step a"
start --window 1h --journal first false
expect_exit 1
expect_report "resume: at step a"

echo "a rollback is reported even if the step is then refused"
echo 'say step b 1s 1s; say undone b; say step b 2m 1s' | job
start --window 1m ./job
expect_exit 3
expect_answers go ok stop
expect_report "undone: b"

printf '%s\n' 'safepoint journal 1' '{"done":"b","sections":[]}' > had-b
echo 'say enter u; say undone b; say leave u; say step b 2m 1s' | job
start --window 1m --journal had-b ./job
expect_exit 3
expect_answers go ok ok stop
expect_report "undone: b"

echo "so is an earlier run's, if this one finishes without the step"
printf '%s\n' 'safepoint journal 1' '{"done":"a","sections":[]}' '{"undone":"b","sections":[]}' > undid-b
echo 'say step a 1s 1s; say step c 1s 1s; say done c' | job
start --window 1m --journal undid-b ./job
expect_exit 0
expect_answers skip go ok
expect_report "not announced: b, which an earlier run undid"

echo "a run that passes over an undone step, and then stops, names both places to resume"
cat > passed-b <<'END'
safepoint journal 1
{"done":"a","sections":[]}
{"undone":"b","sections":[]}
{"done":"c","sections":[]}
END
echo 'say step c 1s 0s; say step d 2m 0s' | job
start --window 1m --journal passed-b ./job
expect_exit 3
expect_answers skip stop
expect_report "resume: at step d or at step b, whichever comes first"

echo "a torn last entry is shown and dropped, so its step is done again"
printf 'safepoint journal 1\n{"done":"a","sections":[]}\n{"done":"b","sec' > torn
echo 'say step a 1s 0s; say step b 1s 0s; say done b' | job
start --window 1m --journal torn ./job
expect_exit 0
expect_answers skip go ok
expect_report "dropping the journal's unfinished last line: "'{"done":"b","sec'

echo "an entry that would clear an inspection doesn't count without its newline"
printf 'safepoint journal 1\n{"sections":["swap"]}\n{"sections":[]}' > unended
start --window 1m --journal unended echo ran
expect_exit 4
expect_report "an earlier run ended inside protected section swap"
[ ! -s output ] || fail "the command was started"

echo "a section needs inspection even if the wrapper died along with the command"
echo 'say enter swap; pause; say leave swap' | job
start --window 1h --journal second ./job
await_pause
kill -s KILL $wrapper
expect_exit 137
start --window 1h --journal second --inspected true
expect_exit 2
expect_report "in use by another run or its command"
kill -s KILL -- "-$(cat paused)"
eventually is_unlocked second
for _ in 1 2; do
  start --window 1h --journal second ./job
  expect_exit 4
  expect_report "inside protected section swap"
done

proceed
start --window 1h --journal second --inspected ./job
expect_exit 0
start --window 1h --journal second true
expect_exit 0

echo "a line that the operator adds counts for its step, and clears no inspection"
printf '%s\n' 'safepoint journal 1' '{"done":"backfill","sections":[]}' '{"sections":["tables"]}' \
  '{"undone":"backfill"}' > noted
printf '{"done":"swap"}' >> noted
echo 'say step backfill 1s 1s; say done backfill; say step swap 1s 1s' | job
start --window 1m --journal noted ./job
expect_exit 4
expect_report "inspect: an earlier run ended inside protected section tables"
[ ! -e answers ] || fail "the command was started"
start --window 1m --journal noted --inspected ./job
expect_exit 0
expect_answers go ok skip

echo "of several runs at once, only one starts"
echo 'echo started >> starts; pause' | job
for run in 1 2 3; do
  ("$PROGRAM" --window 1h --journal third ./job 2>> report || echo $? >> codes) &
done
two_refused() { [ "$(cat codes)" = "$(printf '2\n2')" ]; }
eventually two_refused
proceed
wait
[ "$(cat starts)" = started ] || fail "it didn't start exactly once"
expect_report "in use by another run"

echo "a daemon doesn't keep the journal locked after its run"
echo 'pause; touch daemon-ended' | job
start --window 1h --journal fourth sh -c 'setsid ./job &'
expect_exit 0
start --window 1h --journal fourth true
expect_exit 0
proceed
eventually test -e daemon-ended

echo "the command can't write to the journal through any descriptor that it's given"
job <<'END'
say step a 1m 0s; say done a
for descriptor in 4 5 6 7 8 9; do (eval "echo progress >&$descriptor"); done
exit 0
END
start --window 1h --journal fifth ./job
expect_exit 0
echo 'say step a 1m 0s' | job
start --window 1h --journal fifth ./job
expect_exit 0
expect_answers skip
