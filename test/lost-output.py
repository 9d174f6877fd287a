#!/usr/bin/env python3
# Losing the terminal, or the reader of the output, never interrupts a section.
import contextlib, itertools, os, pathlib, signal, sys

sys.dont_write_bytecode = True
from helpers import LOST, PLACES, PROGRAM, eventually, read_until, run_all

EXAMPLE = os.path.join(os.path.dirname(os.path.abspath(__file__)), "../example/migrate.sh")
MIGRATE = [PROGRAM, "--window", "1m", "--journal", "journal", EXAMPLE]


def expect_swap_finished(case):
    case.expect_exit(3)
    assert case.read("journal").endswith('{"done":"swap","sections":["tables"]}\n{"sections":[]}\n')


def the_example_outlasts_its_terminal(case):
    reader, writer = case.place("terminal")
    case.launch(["setsid", "--ctty", *MIGRATE], stdin=writer, stdout=writer, stderr=writer)
    read_until(reader, b"swapping the tables")
    os.close(reader)
    expect_swap_finished(case)


def start_pipeline(case, reader):
    line = f'trap : INT; "$@" | {reader}; exit ${{PIPESTATUS[0]}}'
    case.launch(["setsid", "env", "--default-signal=INT", "bash", "-c", line, "bash", *MIGRATE])


def the_example_outlasts_ctrl_c_under_tee(case):
    start_pipeline(case, "tee log")
    eventually(lambda: case.has("log") and "swapping the tables" in case.read("log"))
    os.killpg(case.wrapper.pid, signal.SIGINT)
    expect_swap_finished(case)
    assert LOST in case.read("report")


def the_example_outlasts_head(case):
    start_pipeline(case, "head -3")
    expect_swap_finished(case)
    assert LOST in case.read("report")


STREAMS = [["stdout"], ["stderr"], ["stdout", "stderr"]]
WRITES = "echo out; echo err >&2; head -c 3000000 /dev/zero; head -c 3000000 /dev/zero >&2"


def a_section_is_finished(case, place, streams, lost_when):
    reader, writer = case.place(place)
    if lost_when == "before the start":
        os.close(reader)
    job = f"say enter s; pause; {WRITES}; sleep 0.5; touch swapped; say leave s; sleep 60"
    case.start(job, **{stream: writer for stream in streams})
    case.await_file("paused")
    if lost_when == "during a write":
        case.proceed()
        read_until(reader, b"\n")
    if lost_when != "before the start":
        os.close(reader)
    case.proceed()
    case.expect_exit(3)
    assert case.has("swapped")
    assert "stderr" in streams or LOST in case.read("report")


def a_section_is_finished_without_the_wrapper(case, place, streams):
    reader, writer = case.place(place)
    case.start(f"say enter s; pause; {WRITES}; touch swapped", **{stream: writer for stream in streams})
    case.await_file("paused")
    os.killpg(case.wrapper.pid, signal.SIGKILL)
    os.close(reader)
    case.proceed()
    case.await_file("swapped")


def relay_of(wrapper):
    for entry in pathlib.Path("/proc").glob("[0-9]*"):
        with contextlib.suppress(OSError):
            if b"\nPPid:\t%d\n" % wrapper in (entry / "status").read_bytes():
                if b"--relay" in (entry / "cmdline").read_bytes():
                    return int(entry.name)


def a_section_outlasts_a_signal_to_the_relay(case, kind):
    reader, writer = case.place("pipe")
    case.start(f"say enter s; echo ready; pause; {WRITES}; touch swapped; say leave s", stdout=writer)
    read_until(reader, b"ready\n")
    os.kill(relay_of(case.wrapper.pid), kind)
    case.proceed()
    is_killed = kind == signal.SIGKILL
    assert is_killed or read_until(reader) == b"out\n" + bytes(3_000_000)
    case.expect_exit(3 if is_killed else 0)
    assert case.has("swapped") and (LOST in case.read("report")) == is_killed


def the_exit_code_needs_no_report(case, place, job, code):
    reader, writer = case.place(place)
    os.close(reader)
    case.start(job, stdout=writer, stderr=writer)
    case.expect_exit(code)


ENDINGS = [("true", 0), ("echo last", 3), ("echo a; sleep 60", 3), ("trap '' TERM; echo a; exit 7", 1),
           ("say enter s; echo a", 4)]

run_all([
    (the_example_outlasts_its_terminal,),
    (the_example_outlasts_ctrl_c_under_tee,),
    (the_example_outlasts_head,),
    *itertools.product([a_section_is_finished], PLACES, STREAMS, ["before the start", "in a pause", "during a write"]),
    *itertools.product([a_section_is_finished_without_the_wrapper], PLACES, STREAMS),
    *itertools.product([a_section_outlasts_a_signal_to_the_relay], [signal.SIGTERM, signal.SIGUSR2, signal.SIGKILL]),
    *((the_exit_code_needs_no_report, place, *ending) for place in PLACES for ending in ENDINGS),
])
