#!/usr/bin/env python3
# A SIGTERM or SIGHUP hangs up a real ed, however it was started, and what it saved is kept.
import os
import signal
import subprocess
from pathlib import Path

from signalling import environment, has_ended, kept_list, reset_signals, wait_for_pid

reset_signals()
Path("snapshot").write_text("a shared g\n")
Path("script").write_text('#!/bin/sh\ned "$1"\necho ended\n')
os.chmod("script", 0o755)


def expect_hung_up(editor, sent):
    pid_file = Path("pid")
    pid_file.write_text("")
    with open("err", "w") as err:
        process = subprocess.Popen(
            [os.environ["PROGRAM"], "snapshot"], env=environment(editor),
            stdin=subprocess.PIPE, stdout=subprocess.DEVNULL, stderr=err, start_new_session=True,
        )

    with process:  # Closing the input ends an ed that's left.
        process.stdin.write(b"$s/shared g/private/\nw\n!echo $PPID > pid\n")
        process.stdin.flush()
        pid = wait_for_pid(pid_file)
        process.send_signal(sent)
        assert process.wait(60) == -sent
        assert has_ended(pid), f"{editor} outlived {sent.name}"

    assert kept_list(Path("err")).endswith("a  private\n"), editor


for editor in ["ed", "ed >&2", "LANG=C ed", "./script"]:
    for sent in [signal.SIGTERM, signal.SIGHUP]:
        expect_hung_up(editor, sent)
