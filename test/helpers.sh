# Shared by the scripts here, each of which runs the built $PROGRAM in an empty folder.

fail() {
  echo "FAILED: $*"
  cat report
  exit 1
}

# Writes the script ./job from standard input. It can call what commands/prelude.sh defines.
job() {
  rm -f answers paused proceed report
  { echo '#!/bin/sh'; cat "$(dirname "$0")/commands/prelude.sh" -; } > job
  chmod +x job
}

proceed() { touch proceed; }

# Starts the wrapper in the background, as the leader of a group, like a job at a terminal.
start() {
  setsid "$PROGRAM" "$@" > output 2> report &
  wrapper=$!
}

# Waits for a command to succeed, for up to 30 seconds.
eventually() {
  for _ in $(seq 600); do
    if "$@" 2> /dev/null; then return; fi
    sleep 0.05
  done
  fail "never true: $*"
}

await_pause() { eventually test -s paused; }
await_notice() { eventually grep -qF -- "$1" report; }
await_output() { eventually grep -q "$1" output; }

is_unlocked() { "$PROGRAM" --window 1h --journal "$1" true || [ $? != 2 ]; }

expect_exit() {
  code=0
  wait "$wrapper" || code=$?
  [ "$code" = "$1" ] || fail "expected exit code $1, but got $code"
}

expect_report() { grep -qF -- "$1" report || fail "expected '$1' in the report"; }
expect_answers() { [ "$(cat answers)" = "$* " ] || fail "expected '$*', but got '$(cat answers)'"; }
