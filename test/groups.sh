#!/bin/sh
# However the command arranges its work into process groups, all of it belongs to the run.
set -eu
. "$(dirname "$0")/helpers.sh"

for command in \
  './job; exit $?' \
  './job &' \
  'timeout 60 ./job; exit $?' \
  'timeout 60 ./job &' \
  'timeout 60 timeout 60 ./job; exit $?' \
  'set -m; ./job & wait' \
  'set -m; sleep 0.1 & ./job &'
do
  echo "it's waited for: $command"
  echo 'sleep 0.2; say step a 1m 1m; say done a' | job
  start --window 1h bash -c "$command"
  expect_exit 0
  expect_report "done: a in "

  echo "it's stopped after its section, and its rollback is waited for: $command"
  job <<'END'
trap 'trap "" TERM; sleep 0.2; say undone a; exit 0' TERM
sleep 0.5  # A shell that doesn't wait has to exit before the section, or it would need inspection.
say step a 1m 1m; say enter swap; pause; say leave swap; sleep 30
END
  start --window 1h bash -c "$command"
  await_pause
  kill $wrapper
  await_notice "is waiting for section swap"
  proceed
  expect_exit 3
  expect_report "undone: a"

  echo "an override reaches it, and a second one kills it: $command"
  rm -f terminated
  echo "trap ': > terminated' TERM; say enter swap; pause" | job
  start --window 1h bash -c "$command"
  await_pause
  kill -s USR2 $wrapper
  eventually test -e terminated
  kill -s USR2 $wrapper
  eventually test ! -e "/proc/$(cat paused)"
  expect_exit 4
done
