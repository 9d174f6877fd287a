#!/bin/sh
# Each signal, by its number on Linux, sent to the wrapper while its command is in a section.
set -eu
. "$(dirname "$0")/helpers.sh"

start_in_section() {
  rm -f swapped went-on
  echo 'say enter swap; pause; touch swapped; say leave swap; touch went-on' | job
  start --window 1h ./job
  await_pause
}

# These are all that would end it, but for SIGKILL, SIGUSR2, and the C library's own 32 and 33.
for number in 1 2 3 4 5 6 7 8 10 11 14 15 16 24 26 27 29 30 31 $(seq 34 64); do
  echo "signal $number is a stop request"
  start_in_section
  kill -$number $wrapper
  await_notice "is waiting for section swap"
  proceed
  expect_exit 3
  expect_report "stop: requested by SIG"
  [ -e swapped ] && [ ! -e went-on ] || fail "it didn't stop just after the section"
done

echo "the signals that don't end the wrapper don't stop the command"
start_in_section
for number in 13 17 20 23 25 28 21 22 18; do kill -$number $wrapper; done
proceed
expect_exit 0

# These need job control, since Linux drops them for the lone process group that `start` makes.
for signal in TSTP TTIN TTOU; do
  echo "SIG$signal doesn't suspend the wrapper past its deadline"
  echo "kill -s $signal \$PPID; sleep 10; kill -s CONT \$PPID" | job
  bash -c 'set -m; "$PROGRAM" --window 1s ./job 2> report & wait -f $!' || true
  expect_report "command: killed by SIGTERM"
  ! grep -q "time: [0-9][0-9]" report || fail "the stop was late"
done

echo "the command starts with no signal blocked"
start --window 1h grep -q '^SigBlk:.0*$' /proc/self/status
expect_exit 0

for setting in --ignore-signal=TERM --ignore-signal --block-signal; do
  echo "a stop reaches the command if the wrapper was started with $setting"
  env $setting "$PROGRAM" --window 1h sh -c 'kill $PPID; exec sleep 10' 2> report || true
  expect_report "command: killed by SIGTERM"
done

echo "the restart keeps an odd path, the arguments and the environment"
cp "$PROGRAM" 'safe=point x'
KEPT=yes './safe=point x' --window 1h sh -c 'printf "%s|" "$KEPT" "$@"; kill -6 $PPID; exec sleep 30' \
  sh '' a=b "$(printf '\377')" > output 2> report &
wrapper=$!
expect_exit 3
expect_report "stop: requested by SIGABRT"
[ "$(cat output)" = "$(printf 'yes||a=b|\377|')" ] || fail "the output was $(cat output)"

for ending in 'exit 125' 'shift 2; exec "$@"'; do
  echo "it still runs if env can't block signals: $ending"
  printf '#!/bin/sh\n%s\n' "$ending" > env
  chmod +x env
  PATH="$PWD:$PATH" timeout 30 "$PROGRAM" --window 1h true 2> report || fail "it didn't finish"
done
