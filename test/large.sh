#!/bin/sh
# Many steps, deep sections and a long line.
set -eu
. "$(dirname "$0")/helpers.sh"

job <<'END'
for i in $(seq 20000); do insist step batch-$i 1s 1s; insist done batch-$i; done
for i in $(seq 20000); do insist enter level-$i; done
for i in $(seq 20000 -1 1); do insist leave level-$i; done
head -c 20000000 /dev/zero | tr '\0' ' ' >&3
insist step last 1s 0s; insist done last
END
start --window 1h ./job
expect_exit 0
[ "$(grep -c '  done: ' report)" = 20001 ] || fail "steps are missing from the report"
