# A command for stops.py: a drawn tree of processes, which keep changing groups while it's stopped.
# It prints whatever any of them sees go wrong.
import os, random, signal, sys, threading, time

WATCHED = {signal.SIGTERM, signal.SIGHUP}
HABITS = ["stays", "leads", "leads late", "hops", "hops"]


def expect_signal(who, expected, received):
    if (received and received.si_signo) != expected:
        os.write(1, f"{who} expected signal {expected}, but got {received}\n".encode())


def fork(work, *arguments):
    pid = os.fork()
    if pid == 0:
        work(*arguments)
        os._exit(0)
    return pid


def wait_for(child):
    """A shell with job control, or `runuser`, would act on seeing its child suspended."""
    if os.WIFSTOPPED(os.waitpid(child, os.WUNTRACED)[1]):
        os.write(1, b"a parent saw its child suspended\n")


def roll_back(has_own_group):
    if has_own_group:
        os.setpgid(0, 0)
    expect_signal("a rollback", None, signal.sigtimedwait(WATCHED, 0.3))


def work(node):
    habit = habits[node]
    if habit == "leads":
        os.setpgid(0, 0)
    children = [fork(work, child) for child, parent in parents.items() if parent == node]
    waiters = [threading.Thread(target=wait_for, args=(child,)) for child in children]
    for waiter in waiters:
        waiter.start()

    os.write(ready[1], b".")
    if node == 0:
        for _ in habits:
            os.read(ready[0], 1)
        os.write(go[1], b"." * len(habits))
        os.kill(os.getppid(), signal.SIGTERM)
    os.read(go[0], 1)

    started = time.monotonic()
    while not signal.sigpending() & WATCHED and time.monotonic() < started + 10:
        time.sleep(delays[node])
        if habit == "leads late" or (habit == "hops" and os.getpgrp() != os.getpid()):
            os.setpgid(0, 0)
        elif habit == "hops":
            os.setpgid(0, os.getsid(0))

    expect_signal(f"work that {habit}", signal.SIGTERM, signal.sigtimedwait(WATCHED, 0))
    wait_for(fork(roll_back, node % 2 == 0))
    expect_signal(f"stopped work that {habit}", None, signal.sigtimedwait(WATCHED, 0))
    for waiter in waiters:
        waiter.join()


random.seed(int(sys.argv[1]))
parents = {node: random.randrange(node) for node in range(1, random.randint(2, 12))}
habits = ["stays"] + [random.choice(HABITS) for _ in parents]
delays = [random.uniform(0.0001, 0.004) for _ in habits]
ready, go = os.pipe(), os.pipe()
signal.pthread_sigmask(signal.SIG_BLOCK, WATCHED)
work(0)
