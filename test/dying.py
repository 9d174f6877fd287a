#!/usr/bin/env python3
# A `leave` counts just if the command was alive to hear the answer, whatever its threads are doing.
import ctypes, itertools, os, resource, signal, subprocess, sys, threading, time

THREADS = ["one thread", "many threads", "main thread idle", "main thread ended"]
ENDINGS = ["exit 0", "exit 7", "SIGKILL", "SIGTERM", "SIGABRT", "helper's SIGKILL", "helper's SIGTERM"]
HELPERS = ["waits", "exits"]


def ask(line):
    os.write(3, line + b"\n")
    return os.read(4, 99)


def die_inside(ending, helper):
    command = os.getpid()
    lifeline, held = os.pipe()
    if os.fork() == 0:
        os.close(held)
        os.read(lifeline, 1)
        if ending.startswith("helper's"):
            os.kill(command, signal.Signals[ending.split()[1]])
        os.write(3, b"leave s\n")
        if helper == "waits":
            os.read(4, 99)
        os._exit(0)

    time.sleep(0.003)
    if ending.startswith("exit"):
        os._exit(int(ending.split()[1]))
    if ending.startswith("SIG"):
        os.kill(command, signal.Signals[ending])
    else:
        os.close(held)
    time.sleep(60)


def play_command(threads, ending, helper):
    def work():
        while threads == "main thread ended" and ") Z " not in open("/proc/self/stat").read():
            time.sleep(0.001)
        assert ask(b"enter s") == b"go\n"
        if ending == "none":
            os._exit(0 if ask(b"leave s") == b"ok\n" else 9)
        die_inside(ending, helper)

    resource.setrlimit(resource.RLIMIT_CORE, (0, 0))
    for _ in range(0 if threads == "one thread" else 8):
        threading.Thread(target=time.sleep, args=(60,), daemon=True).start()
    if not threads.startswith("main"):
        work()
    threading.Thread(target=work).start()
    if threads == "main thread ended":
        ctypes.CDLL(None).pthread_exit(None)


def exit_code(cpus, *case):
    wrapper = [os.environ["PROGRAM"], "--window", "1m", sys.executable, "-S", __file__, *case]
    return subprocess.run(["taskset", "-c", cpus, *wrapper], stderr=subprocess.DEVNULL, timeout=30).returncode


def try_all():
    allowed = [str(cpu) for cpu in os.sched_getaffinity(0)]
    wrong = []
    for case in itertools.product([allowed[-1], ",".join(allowed)], THREADS, ["none"] + ENDINGS, HELPERS):
        for _ in range(2):
            code = exit_code(*case)
            if code != (0 if "none" in case else 4):
                wrong.append(f"FAILED: exit code {code} for {case}")
    sys.exit("\n".join(wrong) or 0)


if len(sys.argv) > 1:
    play_command(*sys.argv[1:])
else:
    try_all()
