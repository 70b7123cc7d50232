# What the scripts on signals share. They're each named for when or how their signal comes.
import os
import re
import signal
import sys
import time
from pathlib import Path

FAKE_EDITOR = f"{sys.executable} {Path(__file__).resolve().with_name('fake_editor.py')}"


# The program inherits ignored signals, and the tests may be running under nohup or in the
# background.
def reset_signals():
    signal.signal(signal.SIGHUP, signal.SIG_DFL)
    signal.signal(signal.SIGINT, signal.default_int_handler)


# Returns the environment for a run with this editor, whose temporary files go in the folder.
def environment(editor, folder="."):
    env = {**os.environ, "EDITOR": editor, "TMPDIR": str(Path(folder).resolve())}
    env.pop("VISUAL", None)
    return env


# Waits until an editor has written its process ID to the file, and returns that.
def wait_for_pid(file):
    deadline = time.monotonic() + 60
    while not (file.exists() and file.read_text().endswith("\n")):
        assert time.monotonic() < deadline, f"no editor wrote {file} for a minute"
        time.sleep(0.01)

    return int(file.read_text())


# Returns the kernel's letter for the process's state, which is X if it has gone.
def state_of(pid):
    try:
        return Path(f"/proc/{pid}/stat").read_text().rpartition(") ")[2][0]
    except OSError:
        return "X"


def has_ended(pid):
    return state_of(pid) in "ZX"


# Returns the processes that were started beside the editor, in a run in this folder.
def others_in(folder):
    return [int(pid) for pid in (folder / "others").read_text().split()]


def kill_leftovers(pids):
    for pid in pids:
        if not has_ended(pid):
            os.kill(pid, signal.SIGKILL)


# Returns the list in the file that a run's messages name.
def kept_list(messages):
    kept = re.search("^Your list is in (.*)", messages.read_text(), re.MULTILINE)
    assert kept, f"no list was given back, and the folder has {os.listdir(messages.parent)}"
    return Path(kept[1]).read_text()
