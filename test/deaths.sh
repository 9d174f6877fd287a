#!/bin/sh
# A late wrapper finds the command's end and a `leave` together, and can't see which came first.
set -eu
. "$(dirname "$0")/helpers.sh"

# Lets the job go from its pause to its end while the wrapper is suspended.
end_unseen() {
  rm -f journal ended left
  start --window 1h --journal journal ./job
  await_pause
  suspend_wrapper
  proceed
  await_zombie "$(cat paused)"
  touch ended
}

cat > survivor <<'END'
for _ in $(seq 1200); do [ -e ended ] && break; sleep 0.05; done
echo leave swap >&3
echo $$ > left
[ "$1" = exits ] || read -r _ <&4
END

# try_survivor ENDING LAUNCHER waits|exits
try_survivor() {
  echo "a section needs inspection after '$1', if a survivor under '$2' leaves it and $3"
  echo "say enter swap; $2 sh survivor $3 & pause; $1" | job
  end_unseen
  eventually test -s left
  if [ "$3" = exits ]; then await_zombie "$(cat left)"; fi
  kill -s CONT $wrapper
  expect_exit 4
  start --window 1h --journal journal true
  expect_exit 4
}

for ending in 'exit 0' 'exit 7' 'kill $$' 'kill -s KILL $$'; do
  for launcher in env 'timeout 60' setsid; do try_survivor "$ending" "$launcher" waits; done
  try_survivor "$ending" env exits

  echo "so does one whose \`enter\` and \`leave\` are both unread at '$ending'"
  echo "sh survivor waits & pause; echo enter swap >&3; $ending" | job
  end_unseen
  eventually test -s left
  kill -s CONT $wrapper
  expect_exit 4
done

echo "a survivor may have a section of its own, even if the wrapper is late"
job <<'END'
(until [ -e ended ]; do sleep 0.05; done; echo enter swap >&3; touch left; read -r _ <&4; say leave swap) &
pause
END
end_unseen
eventually test -e left
kill -s CONT $wrapper
expect_exit 0

echo "the command's own \`leave\` looks just the same, if it exits without waiting for the answer"
echo 'say enter swap; pause; echo leave swap >&3' | job
end_unseen
kill -s CONT $wrapper
expect_exit 4

echo "a command that's only suspended is alive"
echo 'say enter swap; (pause; say leave swap; kill -s CONT $$) & kill -s STOP $$; wait' | job
start --window 1h ./job
await_pause
eventually grep -q '^State:.T' "/proc/$(cat paused)/status"
proceed
expect_exit 0

# On one CPU, the survivor and the wrapper tend to run before the command has finished dying.
echo "a survivor that leaves as soon as the command's files close doesn't hide its death"
mkfifo lifeline
cpu=$(sed -n 's/^Cpus_allowed_list:.\([0-9]*\).*/\1/p' /proc/self/status)
job <<'END'
say enter swap
(read -r _ < lifeline; say leave swap) &
exec 8> lifeline
sleep 0.02; kill -s KILL $$
END
for _ in $(seq 30); do
  taskset -c "$cpu" "$PROGRAM" --window 1h ./job 2> report &
  wrapper=$!
  expect_exit 4
done

for ending in 'os._exit(0)' 'start_threads(); os.kill(os.getpid(), 9)'; do
  echo "nor does one that doesn't wait for its answer, after $ending"
  cat > die.py <<END
import os, threading, time
def start_threads():
    for _ in range(8):
        threading.Thread(target=time.sleep, args=(9,), daemon=True).start()
    time.sleep(0.005)
os.write(3, b"enter s\n")
print(os.read(4, 99).decode(), end="", flush=True)
r, w = os.pipe()
if os.fork() == 0:
    os.close(w)
    os.read(r, 1)
    os.write(3, b"leave s\n")
    os._exit(0)
os.close(r)
$ending
END
  for _ in $(seq 100); do
    start --window 1m python3 -S die.py
    expect_exit 4
    expect_report "inspect: protected section s was cut short"
    [ "$(cat output)" = go ] || fail "the output was $(cat output)"
  done
done
