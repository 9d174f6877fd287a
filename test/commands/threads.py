# threads.py THREADS ENDING HELPER
# Arranges its threads, enters a section, and dies there as a helper leaves it. With the ending
# "none", it leaves the section itself. death-in-section.py lists the choices.
import ctypes, os, resource, signal, sys, threading, time
from asking import ask


def die_inside(ending, helper):
    command = os.getpid()
    lifeline, held = os.pipe()
    if os.fork() == 0:
        os.close(held)
        os.read(lifeline, 1)
        if ending.startswith("helper's"):
            os.kill(command, signal.Signals[ending.split()[1]])
        os.write(3, b"leave s\n")
        if helper == "waits":
            os.read(4, 99)
        os._exit(0)

    time.sleep(0.003)
    if ending.startswith("exit"):
        os._exit(int(ending.split()[1]))
    if ending.startswith("SIG"):
        os.kill(command, signal.Signals[ending])
    else:
        os.close(held)
    time.sleep(60)


def play_command(threads, ending, helper):
    def work():
        while threads == "main thread ended" and ") Z " not in open("/proc/self/stat").read():
            time.sleep(0.001)
        ask("enter s")
        if ending == "none":
            ask("leave s")
            os._exit(0)
        die_inside(ending, helper)

    resource.setrlimit(resource.RLIMIT_CORE, (0, 0))
    for _ in range(0 if threads == "one thread" else 8):
        threading.Thread(target=time.sleep, args=(60,), daemon=True).start()
    if not threads.startswith("main"):
        work()
    threading.Thread(target=work).start()
    if threads == "main thread ended":
        ctypes.CDLL(None).pthread_exit(None)


play_command(*sys.argv[1:])
