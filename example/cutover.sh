#!/bin/sh
# A pretend cutover, which does all of its steps or none, to run under safepoint and to copy from.
# Each `sleep` stands for real work.
set -eu

# Sends a request, and waits for its answer. If the wrapper has died, the answer is "gone", and no
# more are sent, since they'd fill the pipe and block.
answer=
ask() {
  if [ "$answer" = gone ]; then return; fi
  echo "$*" >&3
  read -r answer <&4 || answer=gone
}

# plan SECTION NAME ESTIMATE ROLLBACK...: runs do_NAME for each step that's needed, in one section.
plan() {
  ask enter "$@"
  case $answer in
    go) ;;
    skip) return ;;
    *) exit 0 ;;
  esac

  section=$1 to_undo=
  shift
  trap back_out TERM  # Only the emergency override sends that in here.
  while [ $# -gt 0 ]; do
    ask step "$1" "$2" "$3"
    case $answer in
      go) to_undo="$1 $to_undo"; "do_$1"; ask done "$1" ;;
      skip) to_undo="$1 $to_undo" ;;  # Backing out undoes an earlier run's steps too.
      *) back_out ;;
    esac
    shift 3
  done

  trap - TERM  # This comes first, or a stop that has been waiting would undo the finished cutover.
  ask leave "$section"
}

# Undoes the section's steps, latest first. If one fails, the script ends inside the section, which
# then needs inspection.
back_out() {
  trap '' TERM
  for name in $to_undo; do
    "undo_$name"
    ask undone "$name"
    if [ "$answer" = gone ]; then
      echo "warning: undid $name, but the journal may still have it as done" >&2 || true
    fi
  done
  ask leave "$section"
  exit 0
}

do_create() { echo "creating the new table"; }
undo_create() { echo "dropping it"; }

do_copy() { echo "copying the rows"; sleep 4; }
undo_copy() { echo "deleting the copies"; }

do_swap() { echo "swapping the tables"; sleep 1; }
undo_swap() { echo "swapping back"; }

plan cutover \
  create 1s 1s \
  copy 1s 1s \
  swap 4s 2s
