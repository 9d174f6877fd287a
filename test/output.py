#!/usr/bin/env python3
# While its reader is there, the command's output arrives as if it were written directly.
import itertools, os, signal, sys, time

sys.dont_write_bytecode = True
from helpers import LOST, PLACES, PROGRAM, eventually, read_until, run_all

COUNT = "".join(f"{number}\n" for number in range(1, 200_001)).encode()


def both_streams_keep_their_order_before_the_report(case, place):
    reader, writer = case.place(place)
    job = "for i in $(seq 3000); do echo out $i; echo err $i >&2; done; seq 200000; printf '\\377\\0'"
    case.start(job, stdout=writer, stderr=writer)
    time.sleep(0.3)
    output, _, report = read_until(reader).partition(b"safepoint: ")
    assert output == b"".join(b"out %d\nerr %d\n" % (i, i) for i in range(1, 3001)) + COUNT + b"\xff\0"
    assert report.startswith(b"finished")
    case.expect_exit(0)


def so_they_do_on_one_terminal_by_two_names(case):
    reader, writer = case.place("terminal")
    job = "for i in $(seq 3000); do echo out; echo err >&2; done"
    words = ["setsid", "--ctty", "sh", "-c", '"$@" 2> /dev/tty', "sh", PROGRAM, "--window", "1h", "sh", "-c", job]
    case.launch(words, stdin=writer, stdout=writer)
    assert read_until(reader).startswith(b"out\nerr\n" * 3000 + b"safepoint: finished")


def the_largest_pipe_is_emptied_before_the_report(case, blocking):
    reader, writer = case.place("pipe")
    os.set_blocking(writer, blocking)
    enlarge = "import fcntl; fcntl.fcntl(1, fcntl.F_SETPIPE_SZ, 1 << 20)"
    job = f"python3 -c '{enlarge}'; head -c 100000 /dev/zero; sleep 0.1; head -c 1000000 /dev/zero"
    case.start(job, stdout=writer, stderr=writer)
    time.sleep(1)
    assert read_until(reader).startswith(bytes(1_100_000) + b"safepoint: finished")


def each_stream_arrives_at_once_in_its_own_place(case, place):
    (out, stdout), (err, stderr) = case.place(place), case.place("pipe")
    case.start("printf out; printf err >&2; pause", stdout=stdout, stderr=stderr)
    assert (read_until(out, b"out"), read_until(err, b"err")) == (b"out", b"err")
    case.proceed()
    assert read_until(out) == b"" and read_until(err).startswith(b"safepoint: finished")
    case.expect_exit(0)


def a_stalled_reader_holds_up_no_stop(case, place, streams, cause):
    reader, writer = case.place(place)
    section = "say enter s" if cause == "override" else ""
    job = f"trap 'touch stopped; exit 0' TERM; {section}\nyes & sleep 0.3; touch full; wait"
    window = "3s" if cause == "deadline" else "1h"
    case.start(job, ["--window", window], **{stream: writer for stream in streams})
    case.await_file("full")
    if cause != "deadline":
        case.wrapper.send_signal(signal.SIGUSR2 if cause == "override" else signal.SIGTERM)
    case.await_file("stopped")
    if "stderr" in streams:  # The report waits for room.
        assert b"\n  stop: " in read_until(reader)
    case.expect_exit(4 if cause == "override" else 3)


def output_flows_after_the_wrapper_is_killed(case, place):
    reader, writer = case.place(place)
    case.start("pause; seq 200000; echo end >&2", stdout=writer, stderr=writer)
    case.await_file("paused")
    os.killpg(case.wrapper.pid, signal.SIGKILL)
    case.expect_exit(-9)
    case.proceed()
    assert read_until(reader) == COUNT + b"end\n"


def a_daemon_is_not_waited_for_and_can_still_write(case):
    reader, writer = case.place("pipe")
    daemon = "touch started; for _ in $(seq 1200); do [ -e proceed ] && break; sleep 0.05; done; echo late"
    case.start(f"setsid sh -c '{daemon}' & until [ -e started ]; do sleep 0.01; done", stdout=writer)
    case.expect_exit(0)
    case.proceed()
    assert read_until(reader) == b"late\n"


def nor_is_one_that_never_stops_writing(case):
    reader, writer = case.place("pipe")
    case.start("setsid timeout 60 sh -c 'echo $$ > daemon; exec yes' & sleep 0.5", stdout=writer)
    eventually(lambda: os.read(reader, 4096) and case.wrapper.poll() is not None)
    os.kill(int(case.read("daemon")), signal.SIGKILL)
    case.expect_exit(0)


def input_and_pipelines_are_the_commands_own(case):
    (stdin, typed), (reader, writer) = os.pipe(), os.pipe()
    os.write(typed, b"hello\n")
    job = """
      set +e; read -r word
      (yes "$word"; echo "yes ended with $?" > status) | head -1
      cat status; printf "no newline"
    """
    case.start(job, stdin=stdin, stdout=writer)
    assert read_until(reader) == b"hello\nyes ended with 141\nno newline"
    case.expect_exit(0)
    assert "finished" in case.read("report") and LOST not in case.read("report")


def a_plain_file_is_written_directly(case):
    case.start("[ /dev/stdout -ef output ]; [ /dev/stderr -ef /dev/null ]", stderr=os.open(os.devnull, os.O_WRONLY))
    case.expect_exit(0)


run_all([
    *itertools.product([a_stalled_reader_holds_up_no_stop], ["pipe", "terminal"],
                       [["stdout"], ["stdout", "stderr"]], ["deadline", "stop", "override"]),
    *itertools.product([both_streams_keep_their_order_before_the_report], PLACES),
    *itertools.product([each_stream_arrives_at_once_in_its_own_place], PLACES),
    *itertools.product([output_flows_after_the_wrapper_is_killed], PLACES),
    *itertools.product([the_largest_pipe_is_emptied_before_the_report], [True, False]),
    (so_they_do_on_one_terminal_by_two_names,),
    (a_daemon_is_not_waited_for_and_can_still_write,),
    (nor_is_one_that_never_stops_writing,),
    (input_and_pipelines_are_the_commands_own,),
    (a_plain_file_is_written_directly,),
])
