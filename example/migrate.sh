#!/bin/sh
# A pretend migration, to run under safepoint and to copy from. Each `sleep` stands for real work.
set -eu

# Sends a request, and waits for its answer. If the wrapper has died, the answer is "gone", and no
# more are sent, since they'd fill the pipe and block.
answer=
ask() {
  if [ "$answer" = gone ]; then return; fi
  echo "$*" >&3
  read -r answer <&4 || answer=gone
}

# step NAME ESTIMATE ROLLBACK: runs do_NAME, which ends with `finish`, if it's allowed and needed.
running=
step() {
  ask step "$@"
  case $answer in
    go) running=$1; "do_$1" ;;
    skip) ;;
    *) exit 0 ;;
  esac
}

finish() {
  finished=$running running=
  ask done "$finished"
}

# Once inside a section, the safest thing is to get to its end, even without the wrapper.
depth=0
enter() {
  ask enter "$1"
  if [ "$answer" = stop ] || [ "$answer/$depth" = gone/0 ]; then back_out; fi
  depth=$((depth + 1))
}

leave() {
  depth=$((depth - 1))
  ask leave "$1"
}

back_out() {
  trap '' TERM
  if [ -n "$running" ]; then
    "undo_$running"
    ask undone "$running"
  fi
  exit 0
}

trap back_out TERM

do_add_column() { echo "adding the column"; sleep 2; finish; }
undo_add_column() { echo "dropping the column"; }

do_backfill() { echo "filling it in"; sleep 2; finish; }
undo_backfill() { echo "clearing it"; }

do_swap() {
  enter tables
  echo "swapping the tables"; sleep 1
  enter views
  echo "replacing the views"; sleep 1
  leave views
  finish  # This comes first, or a stop that has been waiting would undo the finished swap.
  leave tables
}
undo_swap() { echo "swapping back"; }

step add_column 1s 500ms
step backfill 2s 1s
step swap 2s 1s
