#!/usr/bin/env python3
# A command that dies inside a section needs inspection, and no helper's `leave` can hide that.
import itertools, os, signal, sys, time

sys.dont_write_bytecode = True
from helpers import COMMANDS, PROGRAM, await_reaped, await_state, python_command, run_all

SURVIVOR = f"sh '{COMMANDS}/survivor.sh'"
CPUS = [str(cpu) for cpu in sorted(os.sched_getaffinity(0))]


def start(case, job, *options):
    case.start(f"set +e\n{job}", ["--window", "1h", *options])


def any_end_needs_inspection(case, ending):
    start(case, f"say enter a; {ending}")
    case.expect_end(4, "", "protected section a was cut short")


def a_survivor_is_left_alone_and_cannot_clear_it(case):
    start(case, "say enter swap; (pause; say leave swap; touch survived) &")
    await_reaped(case.await_pause())
    time.sleep(1)
    case.proceed()
    case.expect_exit(4)
    assert case.has("survived"), "it was killed inside the section"


def a_command_that_is_only_suspended_is_alive(case):
    start(case, "say enter swap; (pause; say leave swap; kill -s CONT $$) & kill -s STOP $$; wait")
    await_state(case.await_pause(), "T")
    case.proceed()
    case.expect_exit(0)


# A late wrapper finds the command's end and a `leave` together, and can't see which came first.


def end_unseen(case, job):
    """Lets the job go from its pause to its end while the wrapper is suspended."""
    start(case, job, "--journal", "journal")
    command = case.await_pause()
    case.suspend_wrapper()
    case.proceed()
    await_state(command, "Z")
    os.close(case.create("ended"))


def a_survivor_cannot_leave_for_a_late_wrapper(case, ending, launcher, survivor):
    end_unseen(case, f"say enter swap; {launcher} {SURVIVOR} {survivor} & pause; {ending}")
    helper = case.await_pid("left")
    if survivor == "exits":
        await_state(helper, "Z")
    case.wake_wrapper()
    case.expect_exit(4)
    start(case, "true", "--journal", "journal")
    case.expect_exit(4)


def nor_if_the_enter_is_unread_too(case, ending):
    end_unseen(case, f"{SURVIVOR} waits & pause; echo enter swap >&3; {ending}")
    case.await_pid("left")
    case.wake_wrapper()
    case.expect_exit(4)


def nor_if_someone_else_killed_the_command(case):
    start(case, "say enter swap; (pause; echo leave swap >&3; touch left; read -r _ <&4) & wait")
    command = case.await_pause()
    case.suspend_wrapper()
    os.kill(command, signal.SIGKILL)
    await_state(command, "Z")
    case.proceed()
    case.await_file("left")
    case.wake_wrapper()
    case.expect_exit(4)


def the_commands_own_leave_looks_the_same_unless_it_awaits_the_answer(case):
    end_unseen(case, "say enter swap; pause; echo leave swap >&3")
    case.wake_wrapper()
    case.expect_exit(4)


def a_survivor_may_have_a_section_of_its_own(case):
    section = "echo enter swap >&3; touch left; read -r _ <&4; say leave swap"
    end_unseen(case, f"(until [ -e ended ]; do sleep 0.05; done; {section}) & pause")
    case.await_file("left")
    case.wake_wrapper()
    case.expect_exit(0)


# A prompt wrapper may read a `leave` before the command has finished dying. That's a race, so each
# case is repeated. On one CPU, the survivor and the wrapper tend to run first.


def start_on(case, cpus, words):
    case.launch(["taskset", "-c", ",".join(cpus), PROGRAM, "--window", "1h", *words])


def a_leave_as_the_commands_files_close_does_not_hide_its_death(case):
    os.mkfifo(case.path("lifeline"))
    case.write_job("""say enter swap
    (read -r _ < lifeline; say leave swap) &
    exec 8> lifeline
    sleep 0.02; kill -s KILL $$""")
    for _ in range(30):
        start_on(case, CPUS[:1], ["sh", "job"])
        case.expect_exit(4)


def nor_does_one_whose_answer_is_not_awaited(case, ending):
    for _ in range(100):
        case.start_command(python_command("sudden-death.py", ending))
        case.expect_end(4, "go\n", "inspect: protected section s was cut short")


def a_leave_counts_just_if_some_thread_works_on(case, cpus, threads, ending, helper):
    code, output = (0, "go\nok\n") if ending == "none" else (4, "go\n")
    for _ in range(2):
        start_on(case, cpus, python_command("threads.py", threads, ending, helper))
        case.expect_end(code, output)


ENDINGS = ["exit 0", "exit 7", "kill $$", "kill -s KILL $$"]
ODD_ENDINGS = ["exec 3>&- 4<&-; sleep 0.2", 'printf "leave a" >&3']
SURVIVORS = [("env", "waits"), ("timeout 60", "waits"), ("setsid", "waits"), ("env", "exits")]
THREADED = itertools.product(
    [CPUS[-1:], CPUS],
    ["one thread", "many threads", "main thread idle", "main thread ended"],
    ["none", "exit 0", "exit 7", "SIGKILL", "SIGTERM", "SIGABRT", "helper's SIGKILL", "helper's SIGTERM"],
    ["waits", "exits"],
)

# They run one at a time, so that none upsets another's race.
run_all([
    *[(any_end_needs_inspection, ending) for ending in ENDINGS + ODD_ENDINGS],
    (a_survivor_is_left_alone_and_cannot_clear_it,),
    (a_command_that_is_only_suspended_is_alive,),
    *[(a_survivor_cannot_leave_for_a_late_wrapper, ending, *kind) for ending in ENDINGS for kind in SURVIVORS],
    *[(nor_if_the_enter_is_unread_too, ending) for ending in ENDINGS],
    (nor_if_someone_else_killed_the_command,),
    (the_commands_own_leave_looks_the_same_unless_it_awaits_the_answer,),
    (a_survivor_may_have_a_section_of_its_own,),
    (a_leave_as_the_commands_files_close_does_not_hide_its_death,),
    *[(nor_does_one_whose_answer_is_not_awaited, ending) for ending in ["exits", "killed"]],
    *[(a_leave_counts_just_if_some_thread_works_on, *kind) for kind in THREADED],
], at_once=1)
