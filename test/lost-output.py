#!/usr/bin/env python3
# Losing the terminal, or the reader of the output, never interrupts a section.
import os, signal, sys

sys.dont_write_bytecode = True
from helpers import LOST, PROGRAM, eventually, read_until, run_all

EXAMPLE = os.path.join(os.path.dirname(os.path.abspath(__file__)), "../example/migrate.sh")
MIGRATE = [PROGRAM, "--window", "1m", "--journal", "journal", EXAMPLE]


def expect_swap_finished(case):
    case.expect_exit(3)
    assert case.read("journal").endswith('{"done":"swap","sections":["tables"]}\n{"sections":[]}\n')


def the_example_outlasts_its_terminal(case):
    reader, writer = case.place("terminal")
    case.launch(["setsid", "--ctty", *MIGRATE], stdin=writer, stdout=writer, stderr=writer)
    read_until(reader, b"swapping the tables")
    os.close(reader)
    expect_swap_finished(case)


def start_pipeline(case, reader):
    line = f'trap : INT; "$@" | {reader}; exit ${{PIPESTATUS[0]}}'
    case.launch(["setsid", "env", "--default-signal=INT", "bash", "-c", line, "bash", *MIGRATE])


def the_example_outlasts_ctrl_c_under_tee(case):
    start_pipeline(case, "tee log")
    eventually(lambda: case.has("log") and "swapping the tables" in case.read("log"))
    os.killpg(case.wrapper.pid, signal.SIGINT)
    expect_swap_finished(case)
    assert LOST in case.read("report")


def the_example_outlasts_head(case):
    start_pipeline(case, "head -3")
    expect_swap_finished(case)
    assert LOST in case.read("report")


run_all([
    (the_example_outlasts_its_terminal,),
    (the_example_outlasts_ctrl_c_under_tee,),
    (the_example_outlasts_head,),
])
