#!/usr/bin/env python3
# A SIGTERM or SIGHUP hangs up the editor, however it was started, and what it saved is kept.
import os
import re
import signal
import subprocess
import time
from pathlib import Path

Path("snapshot").write_text("a shared g\n")
Path("script").write_text('#!/bin/sh\ned "$1"\necho ended\n')
os.chmod("script", 0o755)
os.environ.pop("VISUAL", None)
os.environ.update(TMPDIR=os.getcwd())
signal.signal(signal.SIGHUP, signal.SIG_DFL)  # The tests may be running under nohup.


def wait_until(condition):
    deadline = time.monotonic() + 60
    while not condition():
        assert time.monotonic() < deadline, "nothing happened for a minute"
        time.sleep(0.01)


def is_running(pid):
    try:
        return Path(f"/proc/{pid}/stat").read_text().rpartition(") ")[2][0] not in "ZX"
    except OSError:
        return False


def expect_hung_up(editor, sent):
    pid_file = Path("pid")
    pid_file.write_text("")
    with open("err", "w") as err:
        process = subprocess.Popen(
            [os.environ["PROGRAM"], "snapshot"], env={**os.environ, "EDITOR": editor},
            stdin=subprocess.PIPE, stdout=subprocess.DEVNULL, stderr=err, start_new_session=True,
        )

    with process:  # Closing the input ends an ed that's left.
        process.stdin.write(b"$s/shared g/private/\nw\n!echo $PPID > pid\n")
        process.stdin.flush()
        wait_until(lambda: pid_file.read_text().endswith("\n"))
        process.send_signal(sent)
        assert process.wait(60) == -sent
        assert not is_running(int(pid_file.read_text())), f"{editor} outlived {sent.name}"

    kept = re.search("^Your list is in (.*)", Path("err").read_text(), re.MULTILINE)
    assert kept and Path(kept[1]).read_text().endswith("a  private\n"), editor


for editor in ["ed", "ed >&2", "LANG=C ed", "./script"]:
    for sent in [signal.SIGTERM, signal.SIGHUP]:
        expect_hung_up(editor, sent)
