#!/usr/bin/env python3
# A stop reaches all of the command's work, and spares the rollback that it sets off.
import os, signal, sys

sys.dont_write_bytecode = True
from helpers import ARRANGEMENTS, await_reaped, python_command, run_all


def it_reaches_any_group_after_its_section(case, arrangement):
    job = """trap 'trap "" TERM; sleep 0.2; say undone a; exit 0' TERM
    sleep 0.5  # A shell that doesn't wait has to exit before the section, or it would need inspection.
    say step a 1m 1m; say enter swap; pause; say leave swap; sleep 30"""
    case.start_arranged(arrangement, job)
    case.await_pause()
    case.wrapper.terminate()
    case.await_notice("is waiting for section swap")
    case.proceed()
    case.expect_end(3, "", "undone: a")


def an_override_reaches_any_group_and_a_second_kills_it(case, arrangement):
    case.start_arranged(arrangement, "trap ': > terminated' TERM; say enter swap; pause")
    job = case.await_pause()
    case.wrapper.send_signal(signal.SIGUSR2)
    case.await_file("terminated")
    case.wrapper.send_signal(signal.SIGUSR2)
    await_reaped(job)
    case.expect_exit(4)


def a_rollback_is_waited_for_even_if_the_shell_above_it_dies(case):
    case.write_job("trap 'sleep 0.5; say undone a; exit 0' TERM; say step a 1m 1m; pause")
    case.start("sh job; exit $?")
    case.await_pause()
    case.wrapper.terminate()
    case.expect_end(3, "", "undone: a")


def a_suspended_command_is_woken_to_take_it(case):
    case.start("pause")
    os.kill(case.await_pause(), signal.SIGSTOP)
    case.wrapper.terminate()
    case.expect_exit(3)


def groups_that_are_being_made_get_it(case):
    job = "for i in $(seq 500); do timeout 60 sh -c 'sleep 9; echo worked on' & done; wait"
    case.start(job, ["--window", "50ms"])
    case.expect_end(3, "", "stop: the deadline was reached")


def so_does_work_that_is_started_with_sigterm_blocked(case):
    """Bash does the same, but for only microseconds before each fork."""
    job = """if True:
    import os, signal, time
    for count in range(200):
        signal.pthread_sigmask(signal.SIG_BLOCK, [signal.SIGTERM])
        if count == 3:
            os.kill(os.getppid(), signal.SIGTERM)
        time.sleep(0.002)
        pid = os.fork()
        signal.pthread_sigmask(signal.SIG_UNBLOCK, [signal.SIGTERM])
        if pid == 0:
            os.execlp("timeout", "timeout", "60", "sh", "-c", "sleep 9; echo worked on")
        time.sleep(0.006)
    """
    case.start(f"exec '{sys.executable}' -S -c '{job}'")
    case.expect_end(3, "", "killed by SIGTERM")


def and_work_that_is_started_before_a_trap_is_run(case):
    """A shell only runs a trap between commands, which are some 100 microseconds apart."""
    job = """if True:
    import os, signal, time
    caught = []
    signal.signal(signal.SIGTERM, lambda *_: caught.append(True))
    for count in range(200):
        if caught:
            break
        if count == 3:
            os.kill(os.getppid(), signal.SIGTERM)
        started = time.monotonic()
        while time.monotonic() < started + 0.002:
            pass
        os.posix_spawnp("timeout", ["timeout", "60", "sh", "-c", "sleep 9; echo worked on"], os.environ)
        time.sleep(0.2)
    """
    case.start(f"exec '{sys.executable}' -S -c '{job}'")
    case.expect_end(3, "", "exited with 0")


def a_rollback_in_its_own_group_does_not(case):
    job = """set +e
    back_out() { timeout 5 sh -c 'sleep 1.5; echo rolled back'; say undone a; exit 0; }
    trap back_out TERM
    say step a 500ms 3s
    timeout 9 sh -c 'sleep 5; echo worked on'"""
    case.start(job, ["--window", "4s"])
    case.expect_end(3, "rolled back\n", "undone: a")


def timeout_does_not_pass_it_on_to_a_rollback(case, launcher):
    job = f"""work='trap "echo stopping; sleep 0.3; echo rolled back; exit" TERM; echo >> ready; read -r _ < never'
    mkfifo never
    for _ in $(seq 20); do {launcher} sh -c "$work" & done
    until [ "$(cat ready | wc -l)" = 20 ]; do sleep 0.1; done
    sleep 0.5; kill $PPID; wait"""
    case.start(job)
    case.expect_exit(3)
    lines = sorted(case.read("output").splitlines())
    assert lines == ["rolled back"] * 20 + ["stopping"] * 20, lines


def nor_at_the_deadline_under_a_shell_that_dies(case):
    case.write_job("trap 'echo stopping; sleep 0.5; echo rolled back; exit 0' TERM; sleep 6 & wait; echo late")
    case.start("timeout 9 sh job; exit", ["--window", "2s"])
    case.expect_end(3, "stopping\nrolled back\n", "stop: the deadline was reached")


def a_command_that_keeps_sigterm_blocked_gets_it_once(case):
    case.start_command(python_command("blocks-sigterm.py"))
    case.expect_end(3, "go\ntold\nonce\nok\n", "stop: requested by SIGABRT")


def each_process_of_a_drawn_tree_gets_it_once(case, seed):
    case.start_command(python_command("tree.py", seed))
    case.expect_end(3, "", "command: exited with 0")


run_all([
    *[(it_reaches_any_group_after_its_section, each) for each in ARRANGEMENTS],
    *[(an_override_reaches_any_group_and_a_second_kills_it, each) for each in ARRANGEMENTS],
    (a_rollback_is_waited_for_even_if_the_shell_above_it_dies,),
    (a_suspended_command_is_woken_to_take_it,),
    (groups_that_are_being_made_get_it,),
    *[(so_does_work_that_is_started_with_sigterm_blocked,)] * 20,
    *[(and_work_that_is_started_before_a_trap_is_run,)] * 20,
    (a_rollback_in_its_own_group_does_not,),
    (timeout_does_not_pass_it_on_to_a_rollback, "timeout 60"),
    (timeout_does_not_pass_it_on_to_a_rollback, "timeout 60 sh -c '\"$@\"; exit' - timeout 60"),
    (nor_at_the_deadline_under_a_shell_that_dies,),
    (a_command_that_keeps_sigterm_blocked_gets_it_once,),
    *[(each_process_of_a_drawn_tree_gets_it_once, seed) for seed in range(36)],
])
