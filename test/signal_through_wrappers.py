#!/usr/bin/env python3
# Starts an editor through each pair of wrappers, and ends the run by a signal. The editor has to be
# gone, with its last save kept and named, and no other process may be touched. The runs overlap.
import itertools
import signal
import subprocess
import sys
from concurrent.futures import ThreadPoolExecutor
from pathlib import Path

from signalling import (
    FAKE_EDITOR, environment, has_ended, kept_list, kill_leftovers, others_in, reset_signals,
    state_of, wait_for_pid,
)

reset_signals()

# Each is a script around a COMMAND. The first would spoil the list if it were left to go on.
wrappers = [
    'COMMAND "$1"; echo spoiled > "$1"',
    'sleep 100 & echo $! >> others; LANG=C COMMAND "$1" >&2',
    'exec setsid -w COMMAND "$1"',
    'exec timeout --foreground 100 COMMAND "$1"',
    f'exec {sys.executable} -c "import subprocess, sys; subprocess.run(sys.argv[1:])" COMMAND "$1"',
]


def prepare(number, command, scripts):
    folder = Path(f"run{number}").resolve()
    folder.mkdir()
    (folder / "snapshot").write_text("a shared g\n")
    (folder / "others").touch()
    for depth, script in enumerate(scripts):
        (folder / f"script{depth}").write_text(script.replace("COMMAND", command))
        command = f"sh script{depth}"

    return folder, environment(command, folder)


def expect_hung_up(number, case):
    command, scripts = case
    folder, env = prepare(number, command, scripts)
    sent = [signal.SIGTERM, signal.SIGHUP][number % 2]

    # The program inherits a child, as it does from a shell's `2> >(tee log)`.
    line = 'sleep 100 & echo $! >> others; exec "$PROGRAM" snapshot < /dev/null > out 2> err'
    process = subprocess.Popen(["sh", "-c", line], cwd=folder, env=env, start_new_session=True)
    pid = wait_for_pid(folder / "pid")
    try:
        process.send_signal(sent)
        assert process.wait(60) == -sent, case
        assert has_ended(pid), f"the editor outlived the program: {case}"
        for other in others_in(folder):
            assert state_of(other) in "RSD", f"another process was signalled: {case}"
    finally:
        kill_leftovers(others_in(folder) + [pid])

    assert kept_list(folder / "err") == "a private\n", f"the list was lost: {case}"


singles = [[]] + [[wrapper] for wrapper in wrappers]
manners = ["quits", "ignores", "rescues"]
cases = [(f"{FAKE_EDITOR} {manner}", scripts) for manner in manners for scripts in singles]
cases += [(f"{FAKE_EDITOR} rescues", pair) for pair in itertools.product(wrappers, repeat=2)]

# This script's editor isn't given the list's file.
cases += [("", ['echo a private > "$1"; sh -c \'echo $$ > pid; exec sleep 100\'; true'])]

with ThreadPoolExecutor(3) as pool:
    list(pool.map(expect_hung_up, itertools.count(), cases))
