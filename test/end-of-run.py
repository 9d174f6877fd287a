#!/usr/bin/env python3
# A run lasts while any of its session works on, and no longer, whoever is left to reap it.
import itertools, os, subprocess, sys, time

sys.dont_write_bytecode = True
from helpers import ARRANGEMENTS, PROGRAM, run_all


def work_in_any_group_is_waited_for(case, arrangement):
    case.start_arranged(arrangement, "sleep 0.2; say step a 1m 1m; say done a")
    case.expect_exit(0)
    assert "done: a in " in case.read("report")


def a_daemon_is_neither_waited_for_nor_killed(case):
    case.write_job("pause; touch daemon-lived")
    case.start("setsid sh job &")
    case.expect_exit(0)
    case.proceed()
    case.await_file("daemon-lived")


def a_daemon_that_does_not_reap_is_not_waited_for(case, *options):
    job = "( (sleep 0.5; echo helped) & exec setsid sleep 6 >/dev/null 2>&1 ) & echo leaving"
    case.start(job, ["--window", "3s", *options])
    case.expect_end(0, "leaving\nhelped\n")


# The helper's parent leaves the session, and lives until the test lets it go.
COMMAND = """
import ctypes, os, signal, sys, threading, time
group, parent, manner = sys.argv[1:]

def finish():
    time.sleep(0 if manner == "at once" else 1.3)
    os.write(1, b"helped\\n")
    os._exit(0)

def help():
    if group == "own group":
        os.setpgid(0, 0)
    if manner == "in a second thread":
        threading.Thread(target=finish).start()
        ctypes.CDLL(None).pthread_exit(None)
    for _ in range(300 if manner == "through successors" else 0):
        if os.fork():
            os._exit(0)
    finish()

if os.fork() == 0:
    if parent == "reaps":
        signal.signal(signal.SIGCHLD, signal.SIG_IGN)
    if os.fork() == 0:
        help()
    os.setsid()
    if parent != "exits":
        os.read(0, 1)
"""


def the_run_ends_with_its_last_helper(case, *kind):
    words = [PROGRAM, "--window", "1h", sys.executable, "-S", "-c", COMMAND, *kind]
    case.launch(words, stdin=subprocess.PIPE)
    with case.wrapper.stdin:
        case.expect_end(0, "helped\n")
        delay = time.time() - os.path.getmtime(case.path("output"))
        assert delay < 2.5, f"it ended {delay} s after the helper"


KINDS = itertools.product(
    ["first group", "own group"],
    ["exits", "reaps", "never reaps"],
    ["at once", "later", "in a second thread", "through successors"],
)

run_all([
    *[(work_in_any_group_is_waited_for, each) for each in ARRANGEMENTS],
    (a_daemon_is_neither_waited_for_nor_killed,),
    (a_daemon_that_does_not_reap_is_not_waited_for,),
    (a_daemon_that_does_not_reap_is_not_waited_for, "--kill-after", "500ms"),
    *[(the_run_ends_with_its_last_helper, *kind) for kind in KINDS],
])
