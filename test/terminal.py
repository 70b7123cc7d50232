#!/usr/bin/env python3
# At a terminal, the editor and the question use it, even if the steps go to a file or the snapshot
# comes from standard input.
import os
import pty
from pathlib import Path

Path("snapshot").write_text("/a shared g\n/b slave g\n")
Path("editor").write_text("""
[ -t 1 ] && echo drawing || exit 1
read -r setting || exit 0
sed -i "s|/b .*|/b $setting|" "$1"
""")
os.environ.update(VISUAL="sh editor", TMPDIR=os.getcwd())


def expect_plan(command, typed, mount="/b"):
    child, terminal = pty.fork()
    if child == 0:
        os.execvp("sh", ["sh", "-c", command + " > plan"])

    os.write(terminal, typed)
    screen = b""
    try:
        while chunk := os.read(terminal, 4096):
            screen += chunk
    except OSError:  # This is how Linux reports that the other side has closed.
        pass

    assert os.waitpid(child, 0)[1] == 0, (command, screen)
    assert b"drawing" in screen, (command, screen)
    assert Path("plan").read_text() == f"private {mount}\n", (command, screen)


keys = b"mistake\ny\nprivate\n"
expect_plan('"$PROGRAM" snapshot', keys)
expect_plan('cat snapshot | "$PROGRAM" /dev/stdin', keys)
expect_plan('"$PROGRAM" /dev/stdin < snapshot', keys)

# So they do if any of the kernel's tables came from there.
Path("other").write_text("3 0 0:1 / /c rw -\n")
Path("table").write_text("1 0 0:1 / /a rw shared:1 -\n2 0 0:1 / /b rw master:1 -\n")
expect_plan('cat table | "$PROGRAM" --mountinfo other /dev/stdin', keys, "stdin:/b")

# Any other input is a script's way of typing.
Path("keys").write_bytes(keys)
expect_plan('cat keys | "$PROGRAM" snapshot', b"")
