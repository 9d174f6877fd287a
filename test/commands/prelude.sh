# What a test's job can call. helpers.sh and helpers.py put this at the top of each.

# Sends a request, and sets $answer. The next three differ in what they do with it.
request() {
  echo "$*" >&3
  read -r answer <&4 || answer=closed
}

say() { request "$@"; printf '%s ' "$answer" >> answers; }
ask() { request "$@"; echo "$answer"; }
insist() { request "$@"; [ "$answer" != stop ] || exit 1; }

# Puts the job's pid in the file `paused`, and waits for the test to call `proceed`.
pause() {
  ticks=$(seq 1200)  # This comes first, or a prompt signal could cut it short.
  echo $$ > paused
  for _ in $ticks; do
    if [ -e proceed ]; then return; fi
    sleep 0.05
  done
  exit 99
}
