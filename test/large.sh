#!/bin/sh
# Many steps, deep sections and a long line.
set -eu
. "$(dirname "$0")/helpers.sh"

job <<'END'
ask() { echo "$*" >&3; read -r answer <&4; [ "$answer" != stop ] || exit 1; }
for i in $(seq 20000); do ask step batch-$i 1s 1s; ask done batch-$i; done
for i in $(seq 20000); do ask enter level-$i; done
for i in $(seq 20000 -1 1); do ask leave level-$i; done
head -c 20000000 /dev/zero | tr '\0' ' ' >&3
ask step last 1s 0s; ask done last
END
start --window 1h ./job
expect_exit 0
[ "$(grep -c '  done: ' report)" = 20001 ] || fail "steps are missing from the report"
