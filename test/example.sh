#!/bin/sh
# The example that README.md shows.
set -eu
. "$(dirname "$0")/helpers.sh"
example="$(dirname "$0")/../example/migrate.sh"

echo "a short window stops it after its first step"
start --window 7s --journal journal "$example"
expect_exit 3
expect_report "resume: at step backfill"

echo "a stop in the middle of a step undoes it"
start --window 1h --journal journal "$example"
await_output "filling it in"
kill $wrapper
expect_exit 3
expect_report "undone: backfill"

echo "a stop in the swap lets it finish"
start --window 1h --journal journal "$example"
await_output "swapping the tables"
kill $wrapper
expect_exit 3
expect_report "resume: after step swap"

start --window 1h --journal journal "$example"
expect_exit 0
expect_report "skipped: 3 steps"

echo "its functions get to the end of a long section after the wrapper has been killed"
{
  sed '/^step /d' "$example"
  echo 'enter all; kill -s KILL $PPID'
  echo 'for row in $(seq 50000); do enter row-$row; leave row-$row; done'
  echo 'leave all; touch ended'
} > long
start --window 1h sh long
expect_exit 137
eventually test -e ended
