# Asks for a stop while it keeps SIGTERM blocked, and prints how often it's told.
import os, signal
from asking import ask

signal.pthread_sigmask(signal.SIG_BLOCK, [signal.SIGTERM])
ask("step a 1s 1s")
os.kill(os.getppid(), signal.SIGABRT)
print("told" if signal.sigtimedwait([signal.SIGTERM], 6) else "not told", flush=True)
print("twice" if signal.sigtimedwait([signal.SIGTERM], 1) else "once", flush=True)
ask("undone a")
