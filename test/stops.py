#!/usr/bin/env python3
# A stop reaches all of the command's work, and spares the rollback that it sets off.
import sys

sys.dont_write_bytecode = True
from helpers import python_command, run_all


def groups_that_are_being_made_get_it(case):
    job = "for i in $(seq 500); do timeout 60 sh -c 'sleep 9; echo worked on' & done; wait"
    case.start(job, ["--window", "50ms"])
    case.expect_end(3, "", "stop: the deadline was reached")


def so_does_work_that_is_started_with_sigterm_blocked(case):
    """Bash does the same, but for only microseconds before each fork."""
    job = """if True:
    import os, signal, time
    for count in range(200):
        signal.pthread_sigmask(signal.SIG_BLOCK, [signal.SIGTERM])
        if count == 3:
            os.kill(os.getppid(), signal.SIGTERM)
        time.sleep(0.002)
        pid = os.fork()
        signal.pthread_sigmask(signal.SIG_UNBLOCK, [signal.SIGTERM])
        if pid == 0:
            os.execlp("timeout", "timeout", "60", "sh", "-c", "sleep 9; echo worked on")
        time.sleep(0.006)
    """
    case.start(f"exec '{sys.executable}' -S -c '{job}'")
    case.expect_end(3, "", "killed by SIGTERM")


def and_work_that_is_started_before_a_trap_is_run(case):
    """A shell only runs a trap between commands, which are some 100 microseconds apart."""
    job = """if True:
    import os, signal, time
    caught = []
    signal.signal(signal.SIGTERM, lambda *_: caught.append(True))
    for count in range(200):
        if caught:
            break
        if count == 3:
            os.kill(os.getppid(), signal.SIGTERM)
        started = time.monotonic()
        while time.monotonic() < started + 0.002:
            pass
        os.posix_spawnp("timeout", ["timeout", "60", "sh", "-c", "sleep 9; echo worked on"], os.environ)
        time.sleep(0.2)
    """
    case.start(f"exec '{sys.executable}' -S -c '{job}'")
    case.expect_end(3, "", "exited with 0")


def a_rollback_in_its_own_group_does_not(case):
    job = """set +e
    back_out() { timeout 5 sh -c 'sleep 1.5; echo rolled back'; say undone a; exit 0; }
    trap back_out TERM
    say step a 500ms 3s
    timeout 9 sh -c 'sleep 5; echo worked on'"""
    case.start(job, ["--window", "4s"])
    case.expect_end(3, "rolled back\n", "undone: a")


def timeout_does_not_pass_it_on_to_a_rollback(case, launcher):
    job = f"""work='trap "echo stopping; sleep 0.3; echo rolled back; exit" TERM; echo >> ready; read -r _ < never'
    mkfifo never
    for _ in $(seq 20); do {launcher} sh -c "$work" & done
    until [ "$(cat ready | wc -l)" = 20 ]; do sleep 0.1; done
    sleep 0.5; kill $PPID; wait"""
    case.start(job)
    case.expect_exit(3)
    lines = sorted(case.read("output").splitlines())
    assert lines == ["rolled back"] * 20 + ["stopping"] * 20, lines


def each_process_of_a_drawn_tree_gets_it_once(case, seed):
    case.start_command(python_command("tree.py", seed))
    case.expect_end(3, "", "command: exited with 0")


run_all([
    (groups_that_are_being_made_get_it,),
    *[(so_does_work_that_is_started_with_sigterm_blocked,)] * 20,
    *[(and_work_that_is_started_before_a_trap_is_run,)] * 20,
    (a_rollback_in_its_own_group_does_not,),
    (timeout_does_not_pass_it_on_to_a_rollback, "timeout 60"),
    (timeout_does_not_pass_it_on_to_a_rollback, "timeout 60 sh -c '\"$@\"; exit' - timeout 60"),
    *[(each_process_of_a_drawn_tree_gets_it_once, seed) for seed in range(36)],
])
