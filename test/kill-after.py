#!/usr/bin/env python3
# With --kill-after, a command that won't stop is killed, but never early or inside a section.
import os, sys, time

sys.dont_write_bytecode = True
from helpers import run_all

KILLED = "\n  kill: the command didn't stop in time\n"
NOTICE = "safepoint: sent SIGKILL because the command didn't stop in time\n"


def start(case, window, kill_after, job, *options, **streams):
    """The job ignores SIGTERM."""
    options = ["--window", window, "--kill-after", kill_after, *options]
    case.start(f"set +e; trap '' TERM\n{job}", options, **streams)


def was_killed(case):
    """A kill has one notice, and one line in the report."""
    report = case.read("report")
    assert report.count(KILLED) == report.count(NOTICE) <= 1
    return KILLED in report


def it_is_killed_after_the_deadline(case):
    start(case, "1s", "500ms", "echo started; sleep 6; echo late")
    case.expect_end(1, "started\n", "killed by SIGKILL")
    assert was_killed(case)


def it_gets_its_rollback_time_first(case):
    job = "trap 'sleep 1.5; ask undone a; exit 0' TERM; ask step a 100ms 4s; sleep 6; echo late"
    start(case, "5s", "200ms", job)
    case.expect_end(3, "go\nok\n", "undone: a")
    assert not was_killed(case)


def the_next_run_resumes_from_the_journal(case):
    job = "ask step a 1s 0s; ask done a; ask step b 500ms 1s; sleep 7; ask done b"
    start(case, "3s", "300ms", job, "--journal", "j")
    case.expect_end(1, "go\nok\ngo\n", "cut short: b")
    assert was_killed(case)
    start(case, "1m", "300ms", "ask step a 1s 0s; ask step b 500ms 1s; ask done b", "--journal", "j")
    case.expect_end(0, "skip\ngo\nok\n", "finished")
    assert not was_killed(case)


def killing_only_a_helper_fails_the_run(case, helper):
    start(case, "1s", "500ms", f"{helper} & echo leaving")
    case.expect_end(1, "leaving\n", "exited with 0")
    assert was_killed(case)


def asking_again_does_not_restart_the_count(case):
    start(case, "1h", "3s", "kill $PPID; sleep 2; echo again; kill $PPID; sleep 2; echo late")
    case.expect_end(1, "again\n")
    assert was_killed(case)


def a_refused_step_does_not_begin_it(case):
    start(case, "1m", "100ms", "ask step a 2m 1s; sleep 1; echo tidied")
    case.expect_end(3, "stop\ntidied\n", "refused: a")
    assert not was_killed(case)


def lost_output_does(case):
    reader, writer = case.place("pipe")
    os.close(reader)
    start(case, "1h", "100ms", "for _ in $(seq 600); do echo lost; sleep 0.1; done", stdout=writer)
    case.expect_exit(1)
    assert KILLED in case.read("report")


def so_does_a_signal_that_can_only_be_blocked(case):
    start(case, "1h", "100ms", "kill -s ABRT $PPID; pause")
    case.expect_end(1, "", "requested by SIGABRT")
    assert was_killed(case)


def the_longest_time_never_runs_out(case):
    start(case, "1h", "320000000h", "say step a 1s 30m; kill $PPID; sleep 0.5; ask undone a")
    case.expect_end(3, "ok\n")
    assert not was_killed(case)


def a_section_is_finished_first(case, trap, code):
    job = f"{trap}; say enter a; say enter b; kill $PPID; sleep 1; say leave b; echo whole; say leave a"
    start(case, "1h", "500ms", f"{job}; sleep 6; echo late")
    case.expect_end(code, "whole\n")
    assert was_killed(case) == (code == 1)


def even_one_that_needs_inspection(case, job):
    rest = "rest() { sleep 1; echo whole; say leave a; sleep 6; echo late; }"
    start(case, "1h", "100ms", f"{rest}; say enter a; {job}")
    case.expect_end(4, "whole\n")
    assert was_killed(case)


def a_stop_that_waited_leaves_time_to_roll_back(case):
    job = """trap 'stopping=yes' TERM
    say step a 5s 1s; say enter s; kill $PPID; sleep 2; say leave s
    echo "stopping: $stopping"; sleep 0.6; echo rolled back; say undone a"""
    start(case, "1h", "300ms", job)
    case.expect_end(3, "stopping: yes\nrolled back\n", "undone: a")
    assert not was_killed(case)


def the_count_waits_for_an_overridden_section_too(case):
    job = """say enter s; say step a 5s 8s; kill -s USR2 $PPID; sleep 2; say done a; say leave s
    sleep 0.5; echo still here; sleep 3; echo late"""
    start(case, "1h", "1500ms", job)
    case.expect_end(4, "still here\n")
    assert was_killed(case)


def endless_requests_do_not_put_it_off(case, flood):
    start(case, "1s", "100ms", f"timeout -s KILL 60 sh -c \"trap '' TERM; {flood}\" >&3")
    case.expect_end(1, "")
    assert was_killed(case)


def no_new_group_escapes(case):
    job = "set -m; for i in $(seq 300); do sleep 60 & [ $i != 20 ] || kill $PPID; done; wait"
    start(case, "1h", "10ms", f"exec bash -c '{job}'")
    case.expect_end(1, "")
    assert was_killed(case)


def a_late_wrapper_does_not_blame_a_command_that_ended_in_time(case, ending):
    start(case, "1h", "3s", f"say step a 1s 0s; kill $PPID; (pause; echo undone a >&3) {ending}")
    case.await_notice("sent SIGTERM")
    case.suspend_wrapper()
    case.proceed()
    time.sleep(3.5)
    case.wake_wrapper()
    case.expect_end(3, "", "undone: a")
    assert not was_killed(case)


run_all([
    (it_is_killed_after_the_deadline,),
    (it_gets_its_rollback_time_first,),
    (the_next_run_resumes_from_the_journal,),
    (killing_only_a_helper_fails_the_run, "(sleep 6; echo late)"),
    (killing_only_a_helper_fails_the_run, "bash -c 'set -m; sleep 60 & sleep 60 &'"),
    (asking_again_does_not_restart_the_count,),
    (a_refused_step_does_not_begin_it,),
    (lost_output_does,),
    (so_does_a_signal_that_can_only_be_blocked,),
    (the_longest_time_never_runs_out,),
    (a_section_is_finished_first, "trap '' TERM", 1),
    (a_section_is_finished_first, "trap - TERM", 3),
    (even_one_that_needs_inspection, "kill -s USR2 $PPID; rest"),
    (even_one_that_needs_inspection, "kill $PPID; rest &"),
    (a_stop_that_waited_leaves_time_to_roll_back,),
    (the_count_waits_for_an_overridden_section_too,),
    (endless_requests_do_not_put_it_off, "yes done a"),
    (endless_requests_do_not_put_it_off, "while printf a; do :; done"),
    (no_new_group_escapes,),
    (a_late_wrapper_does_not_blame_a_command_that_ended_in_time, ""),
    (a_late_wrapper_does_not_blame_a_command_that_ended_in_time, "&"),
])
