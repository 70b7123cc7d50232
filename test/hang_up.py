#!/usr/bin/env python3
# A hang-up just after the editor has quit, when its file is gone, doesn't cost the list.
import os
import re
import signal
import subprocess
from pathlib import Path

snapshot = "".join(f"/m{i} private\n" for i in range(20000))
edited = snapshot + "mistake\n"
Path("snapshot").write_text(snapshot)
Path("edited").write_text(edited)
Path("editor").write_text('cp edited "$1" && echo "$1"\n')
os.environ.update(VISUAL="sh editor", TMPDIR=os.getcwd())
signal.signal(signal.SIGHUP, signal.SIG_DFL)  # The tests may be running under nohup.

# With no terminal, what the editor prints comes out on standard output.
with open("err", "w") as err:
    process = subprocess.Popen(
        [os.environ["PROGRAM"], "snapshot"],
        stdin=subprocess.PIPE, stdout=subprocess.PIPE, stderr=err, start_new_session=True,
    )

editors_file = process.stdout.readline().strip()
while os.path.exists(editors_file) and process.poll() is None:
    pass
process.send_signal(signal.SIGHUP)

assert process.wait(60) == -signal.SIGHUP
kept = re.search("^Your list is in (.*)", Path("err").read_text(), re.MULTILINE)
assert kept, f"no list was given back, and the folder has {os.listdir()}"
assert Path(kept[1]).read_text() == edited
