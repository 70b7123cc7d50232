#!/usr/bin/env python3
# Starts an editor through each pair of wrappers, and ends the run by a signal. The editor has to be
# gone, with its last save kept and named, and no other process may be touched. The runs overlap.
import itertools
import os
import pty
import re
import signal
import subprocess
import sys
import time
from concurrent.futures import ThreadPoolExecutor
from pathlib import Path

os.environ.pop("VISUAL", None)
signal.signal(signal.SIGHUP, signal.SIG_DFL)  # The tests may be running under nohup.
signal.signal(signal.SIGINT, signal.default_int_handler)

Path("editor.py").write_text("""
import os, signal, subprocess, sys, time
manner, file = sys.argv[1:]

def save():
    with open(file, "w") as out:
        out.write("a private\\n")

def save_and_quit(*_):
    time.sleep(0.1)
    save()
    os._exit(0)

with open("others", "a") as out:
    print(subprocess.Popen(["sleep", "100"]).pid, file=out)
if manner == "rescues":
    signal.signal(signal.SIGHUP, save_and_quit)
elif manner == "interactive":
    assert os.tcgetpgrp(0) == os.getpgrp()  # So it also gets Ctrl-Z, along with the program.
    signal.signal(signal.SIGINT, save_and_quit)
else:
    save()
if manner == "ignores":
    signal.signal(signal.SIGHUP, signal.SIG_IGN)
with open("pid", "w") as out:
    print(os.getpid(), file=out)
time.sleep(100)
""")
editor = f"{sys.executable} {Path('editor.py').resolve()}"

# Each is a script around a COMMAND. The first would spoil the list if it were left to go on.
wrappers = [
    'COMMAND "$1"; echo spoiled > "$1"',
    'sleep 100 & echo $! >> others; LANG=C COMMAND "$1" >&2',
    'exec setsid -w COMMAND "$1"',
    'exec timeout --foreground 100 COMMAND "$1"',
    f'exec {sys.executable} -c "import subprocess, sys; subprocess.run(sys.argv[1:])" COMMAND "$1"',
]


def state_of(pid):
    try:
        return Path(f"/proc/{pid}/stat").read_text().rpartition(") ")[2][0]
    except OSError:
        return "X"


def wait_for_editor(folder):
    deadline = time.monotonic() + 60
    while not (folder / "pid").read_text().endswith("\n"):
        assert time.monotonic() < deadline, f"the editor in {folder} didn't start"
        time.sleep(0.01)

    return int((folder / "pid").read_text())


def prepare(name, command, scripts):
    folder = Path(f"run{name}").resolve()
    folder.mkdir()
    (folder / "snapshot").write_text("a shared g\n")
    (folder / "pid").touch()
    (folder / "others").touch()
    for depth, script in enumerate(scripts):
        (folder / f"script{depth}").write_text(script.replace("COMMAND", command))
        command = f"sh script{depth}"

    return folder, {**os.environ, "EDITOR": command, "TMPDIR": str(folder)}


def end_others(folder):
    for pid in map(int, (folder / "others").read_text().split()):
        if state_of(pid) not in "ZX":
            os.kill(pid, signal.SIGKILL)


def expect_hung_up(number, case):
    command, scripts = case
    folder, env = prepare(number, command, scripts)
    sent = [signal.SIGTERM, signal.SIGHUP][number % 2]

    # The program inherits a child, as it does from a shell's `2> >(tee log)`.
    line = 'sleep 100 & echo $! >> others; exec "$PROGRAM" snapshot < /dev/null > out 2> err'
    process = subprocess.Popen(["sh", "-c", line], cwd=folder, env=env, start_new_session=True)
    pid = wait_for_editor(folder)
    try:
        process.send_signal(sent)
        assert process.wait(60) == -sent, case
        assert state_of(pid) in "ZX", f"the editor outlived the program: {case}"
        for other in (folder / "others").read_text().split():
            assert state_of(other) in "RSD", f"another process was signalled: {case}"
    finally:
        end_others(folder)
        if state_of(pid) not in "ZX":
            os.kill(pid, signal.SIGKILL)

    kept = re.search("^Your list is in (.*)", (folder / "err").read_text(), re.MULTILINE)
    assert kept and Path(kept[1]).read_text() == "a private\n", f"the list was lost: {case}"


# At a terminal, Ctrl-C is still for the editor alone.
folder, env = prepare("-terminal", f"LANG=C {editor} interactive", [])
child, terminal = pty.fork()
if child == 0:
    os.chdir(folder)
    os.execvpe("sh", ["sh", "-c", 'exec "$PROGRAM" snapshot > out'], env)

wait_for_editor(folder)
os.write(terminal, b"\x03")
assert os.waitpid(child, 0)[1] == 0 and (folder / "out").read_text() == "private a\n"
end_others(folder)

singles = [[]] + [[wrapper] for wrapper in wrappers]
cases = [(f"{editor} {manner}", scripts) for manner in ["quits", "ignores"] for scripts in singles]
cases += [(f"{editor} rescues", scripts) for scripts in singles]
cases += [(f"{editor} rescues", scripts) for scripts in itertools.product(wrappers, repeat=2)]

# This script's editor isn't given the list's file.
cases += [("", ['echo a private > "$1"; sh -c \'echo $$ > pid; exec sleep 100\'; true'])]

with ThreadPoolExecutor(3) as pool:
    list(pool.map(expect_hung_up, itertools.count(), cases))
