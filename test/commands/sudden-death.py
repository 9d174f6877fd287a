# sudden-death.py exits|killed
# Dies in a section just after starting a helper, which leaves it as soon as this one's files close.
import os, sys, threading, time
from asking import ask

ask("enter s")
lifeline, held = os.pipe()
if os.fork() == 0:
    os.close(held)
    os.read(lifeline, 1)
    os.write(3, b"leave s\n")
    os._exit(0)

os.close(lifeline)
if sys.argv[1] == "exits":
    os._exit(0)
for _ in range(8):
    threading.Thread(target=time.sleep, args=(9,), daemon=True).start()
time.sleep(0.005)
os.kill(os.getpid(), 9)
