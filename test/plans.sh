#!/bin/sh
# Planned sections, with real time and a real journal.
set -eu
. "$(dirname "$0")/helpers.sh"

echo "a section that falls behind is refused early"
job <<'END'
say enter cutover lock 100ms 100ms copy 1m 0s index 10m 10m
say step lock 100ms 100ms; sleep 0.5; say done lock
say step copy 1m 0s; say undone lock; say leave cutover
END
start --window 1h ./job
expect_exit 3
expect_answers go go ok stop ok ok
expect_report "refused: section cutover needs"

echo "unless going on is the shorter way out"
job <<'END'
say enter cutover copy 100ms 30m swap 1s 1s
say step copy 100ms 30m; sleep 0.5; say done copy
say step swap 1s 1s; say done swap; say leave cutover
END
start --window 1h ./job
expect_exit 0
expect_answers go go ok go ok ok

echo "one that's left half done needs inspection"
job <<'END'
say enter cutover copy 1m 1m swap 1m 1m; say step copy 1m 1m; say done copy; say leave cutover
END
start --window 1h --journal journal ./job
expect_exit 4
expect_answers go go ok stop
expect_report "protocol error: section cutover was left half done"
start --window 1h --journal journal ./job
expect_exit 4
expect_report "an earlier run ended inside protected section cutover"

echo "the next run keeps time to undo the finished half"
job <<'END'
say enter cutover copy 1m 1m swap 1m 1m
END
start --window 2m30s --journal journal --inspected ./job
expect_exit 3
expect_answers stop
expect_report "refused: section cutover needs 1m0s and 2m0s to roll back"

echo "a list of 10,000 steps can be done, undone and done again"
job <<'END'
all() { for i in $(seq 10000); do insist step batch-$i 1s 1s; insist done batch-$i; done; }
insist enter all $(seq -f 'batch-%g 1s 1s' 10000)
all
for i in $(seq 10000 -1 1); do insist undone batch-$i; done
all
insist leave all
END
start --window 1000h ./job
expect_exit 0
[ "$(grep -c '  done: ' report)" = 10000 ] || fail "steps are missing from the report"
