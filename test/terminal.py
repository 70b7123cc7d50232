#!/usr/bin/env python3
# At a terminal, with the steps sent to a file, the editor draws on the screen and not in the file.
import os
import pty
from pathlib import Path

Path("snapshot").write_text("/a shared g\n/b slave g\n")
Path("editor").write_text("[ -t 1 ] && echo drawing && sed -i 's/slave g$/private/' \"$1\"\n")
os.environ.update(VISUAL="sh editor", TMPDIR=os.getcwd())

child, terminal = pty.fork()
if child == 0:
    os.execvp("sh", ["sh", "-c", '"$PROGRAM" snapshot > plan'])

screen = b""
try:
    while chunk := os.read(terminal, 4096):
        screen += chunk
except OSError:  # This is how Linux reports that the other side has closed.
    pass

assert os.waitpid(child, 0)[1] == 0, screen
assert b"drawing" in screen, screen
assert Path("plan").read_text() == "private /b\n"
