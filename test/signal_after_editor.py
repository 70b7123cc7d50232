#!/usr/bin/env python3
# A hang-up just after the editor has quit, when its file is gone, doesn't cost the list.
import os
import signal
import subprocess
from pathlib import Path

from signalling import environment, kept_list, reset_signals

reset_signals()
snapshot = "".join(f"/m{i} private\n" for i in range(20000))
edited = snapshot + "mistake\n"
Path("snapshot").write_text(snapshot)
Path("edited").write_text(edited)
Path("editor").write_text('cp edited "$1" && echo "$1"\n')

# With no terminal, what the editor prints comes out on standard output.
with open("err", "w") as err:
    process = subprocess.Popen(
        [os.environ["PROGRAM"], "snapshot"], env=environment("sh editor"),
        stdin=subprocess.PIPE, stdout=subprocess.PIPE, stderr=err, start_new_session=True,
    )

editors_file = process.stdout.readline().strip()
while os.path.exists(editors_file) and process.poll() is None:
    pass
process.send_signal(signal.SIGHUP)

assert process.wait(60) == -signal.SIGHUP
assert kept_list(Path("err")) == edited
