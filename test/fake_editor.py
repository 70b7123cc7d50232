# Stands in for an editor: python3 fake_editor.py MANNER FILE. It saves "a private" in FILE, at once
# or on a signal, as MANNER says. It adds the ID of a child of its own to the file `others`, and
# writes its own to `pid` when it's ready for a signal.
import os
import signal
import subprocess
import sys
import time

manner, file = sys.argv[1:]


def save():
    with open(file, "w") as out:
        out.write("a private\n")


def save_and_quit(*_):
    time.sleep(0.1)
    save()
    os._exit(0)


with open("others", "a") as out:
    print(subprocess.Popen(["sleep", "100"]).pid, file=out)
if manner == "rescues":
    signal.signal(signal.SIGHUP, save_and_quit)
elif manner == "interactive":
    assert os.tcgetpgrp(0) == os.getpgrp()  # So it also gets Ctrl-Z, along with the program.
    signal.signal(signal.SIGINT, save_and_quit)
else:
    save()
if manner == "ignores":
    signal.signal(signal.SIGHUP, signal.SIG_IGN)
with open("pid", "w") as out:
    print(os.getpid(), file=out)
time.sleep(100)
