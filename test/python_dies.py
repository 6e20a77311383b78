#!/usr/bin/env python3
"""Kills the old module's process during each command, as a machine that's short of memory would."""
import contextlib
import os
import signal
import subprocess
import sys
import time
from pathlib import Path

PROGRAM = os.environ["PROGRAM"]
BUSY_BYTES = 40 << 20  # Python only grows this large once a call has begun.


def children(parent):
    """Yields the id and the resident bytes of each child process."""
    for stat in Path("/proc").glob("[0-9]*/stat"):
        with contextlib.suppress(OSError):  # The process may have just ended.
            fields = stat.read_bytes().rpartition(b")")[2].split()
            if int(fields[1]) == parent:
                yield int(stat.parent.name), int(fields[21]) * os.sysconf("SC_PAGE_SIZE")


def kill_python(process):
    # The program has a helper process, which is the one that starts Python.
    while process.poll() is None:
        for helper, _ in children(process.pid):
            for python, size in children(helper):
                if size > BUSY_BYTES:
                    os.kill(python, signal.SIGKILL)
                    return
        time.sleep(0.01)
    raise AssertionError("the command ended before Python could be killed")


if not Path("/proc/self/stat").exists():
    Path(os.environ["SKIP_FILE"]).write_text("finding the old module's process needs /proc")
    sys.exit()

Path("intake.json").write_bytes(subprocess.check_output([PROGRAM, "invent", "--applicants", "100000"]))
for command in ["offers", "explain", "compare"]:
    process = subprocess.Popen([PROGRAM, command, "intake.json"], stdout=subprocess.PIPE, stderr=subprocess.PIPE, text=True)
    kill_python(process)
    printed, errors = process.communicate()
    assert process.returncode == 1, f"{command} exited with {process.returncode}:\n{errors}"
    assert errors.endswith("admissions: the old module crashed\n"), errors
    assert printed == ""
