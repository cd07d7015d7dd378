#!/usr/bin/env python3
"""Changes the tree on the real disk while the survey runs.

Opening a file waits while another process has a lease on it, so a lease stops the survey at an
exact point.
"""
import fcntl
import os
import signal
import subprocess
import sys
from pathlib import Path

from nests import expect, nest

HULL = "steel" * 40_000  # This is read in several pieces.
FILES = {"a": "first", "hull": HULL, "keel": "oak", "parts/engines": "ion"}


def lease(path):
    file = open(path, "rb")
    try:
        fcntl.fcntl(file, fcntl.F_SETLEASE, fcntl.F_WRLCK)
    except OSError as error:
        Path(os.environ["SKIP_FILE"]).write_text(f"this disk gives no leases: {error}")
        sys.exit(0)
    return file


def wait_until_stopped():
    assert signal.sigtimedwait([signal.SIGIO], 50), "the survey never opened the leased file"


def start():
    return subprocess.Popen([os.environ["PROGRAM"], "ship"], stdout=subprocess.PIPE, text=True)


def expect_not_compared(survey, row):
    report = survey.communicate(timeout=50)[0]
    expect((survey.returncode, report.partition("Not compared\n")[2]), (1, f"  level 1  {row}\n"))
    assert "level 1  keep  not all of it could be compared" in report, report


signal.pthread_sigmask(signal.SIG_BLOCK, [signal.SIGIO])

# Once the copy has been listed, a part of it moves out of the project, and a link takes its place.
# A survey that followed the link would find the same bytes, and call the copy redundant.
for name in ["keel", "parts"]:
    with nest("old", 2, lambda _: FILES):
        with lease("ship/old/a"):
            survey = start()
            wait_until_stopped()
            os.rename(f"ship/old/{name}", name)
            os.symlink(f"../../{name}", f"ship/old/{name}")
        expect_not_compared(survey, f"{name}: access is denied")

# The copy's hull is written to after it was hashed, while the top's is being reopened to compare.
with nest("old", 2, lambda _: FILES):
    with lease("ship/old/a"):
        survey = start()
        wait_until_stopped()
        original = lease("ship/hull")
    with original, open("ship/old/hull", "r+b") as hull:
        wait_until_stopped()
        before = os.stat(hull.name)
        while os.stat(hull.name).st_ctime_ns == before.st_ctime_ns:  # A disk's clock is coarse.
            os.pwrite(hull.fileno(), b"!", 0)
        os.utime(hull.name, ns=(before.st_atime_ns, before.st_mtime_ns))
    expect_not_compared(survey, "hull: it changed during the survey")
