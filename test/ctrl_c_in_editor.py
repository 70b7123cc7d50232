#!/usr/bin/env python3
# At a terminal, Ctrl-C is for the editor alone, even if a shell started it.
import os
import pty
from pathlib import Path

from signalling import (
    FAKE_EDITOR, environment, kill_leftovers, others_in, reset_signals, wait_for_pid,
)

reset_signals()
Path("snapshot").write_text("a shared g\n")
env = environment(f"LANG=C {FAKE_EDITOR} interactive")
child, terminal = pty.fork()
if child == 0:
    os.execvpe("sh", ["sh", "-c", 'exec "$PROGRAM" snapshot > out'], env)

wait_for_pid(Path("pid"))
os.write(terminal, b"\x03")
assert os.waitpid(child, 0)[1] == 0 and Path("out").read_text() == "private a\n"
kill_leftovers(others_in(Path(".")))
