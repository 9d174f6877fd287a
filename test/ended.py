#!/usr/bin/env python3
# A run lasts while any of its session works on, and no longer, whoever is left to reap it.
import sys

sys.dont_write_bytecode = True
from helpers import run_all


def expect_finished(case, output):
    case.expect_exit(0)
    assert case.read("output") == output, case.read("output")
    assert case.read("report").startswith("safepoint: finished\n")


def a_daemon_that_does_not_reap_is_not_waited_for(case, *options):
    job = "( (sleep 0.5; echo helped) & exec setsid sleep 6 >/dev/null 2>&1 ) & echo leaving"
    case.start(job, ["--window", "3s", *options])
    expect_finished(case, "leaving\nhelped\n")


run_all([
    (a_daemon_that_does_not_reap_is_not_waited_for,),
    (a_daemon_that_does_not_reap_is_not_waited_for, "--kill-after", "500ms"),
])
