#!/usr/bin/env python3
"""Rescues work on the real disk, with a limit of 16 open files."""
import os
import resource
import stat
import subprocess
from pathlib import Path

from nests import enter, expect, nest, survey

SAME = {"crew": "crew", "logo": "comet", "readme": "hello"}
SAFE = "After the rescue\n  backup/ship  safe to remove, with all that's inside\n"


def rescue(out, inherited=0):
    """Returns the exit code, and the report from its third line on."""
    code, report, _ = survey(16, inherited, ["--rescue", out])
    return code, report.split("\n", 2)[2]


def run(*arguments, **how):
    done = subprocess.run([os.environ["PROGRAM"], *arguments], stderr=subprocess.PIPE, **how)
    return done.returncode, done.stderr.decode()


# Work far beyond the limit on a path's length, at a path that's far beyond it too.
NAME = "n" * 255
FOLDERS = "/".join([NAME] * 40 + ["d"] * 2500)
WORK = {700: {"hull": "paper"}, 1500: {f"{FOLDERS}/{NAME}": "warp"}}
with nest("backup/ship", 2000, lambda level: SAME | WORK.get(level, {})):
    rows = f"Rescued\n  level-700/hull\n  level-1500/{FOLDERS}/{NAME}\n"
    for inherited in (0, 5):
        try:
            expect(rescue("deep", inherited), (0, f"Rescued 2 files.\n\n{rows}\n{SAFE}"))
            folder = enter(os.open("deep/level-1500", os.O_RDONLY), FOLDERS)
            expect(os.read(os.open(NAME, os.O_RDONLY, dir_fd=folder), 9), b"warp")
        finally:
            subprocess.run(["rm", "-rf", "deep"], check=True)

    # OUT is known to be inside, even from a working folder that's too deep to have a path.
    bottom = enter(os.open("ship", os.O_RDONLY), "backup/ship/" * 1999)
    refusal = run(os.path.abspath("ship"), "--rescue", "out", preexec_fn=lambda: os.fchdir(bottom))
    expect(refusal, (2, 'untangle: "out" would be inside the project\n'))

with nest("backup/ship", 2, lambda _: SAME):
    # Odd names, a link, two names for one file, and a mode that the umask would change.
    old = Path("ship/backup/ship")
    (old / "unfinished").write_text("tin")
    (old / "unfinished").chmod(0o4567)
    os.utime(old / "unfinished", ns=(1, 1_234_567_890_123_456_789))
    os.link(old / "unfinished", old / os.fsdecode(b"a\xff\nb"))
    os.symlink(b"/etc/\xfe", old / "link")
    rows = "  level-1/a\\xff\\x0ab\n  level-1/link: a link, saved as text\n  level-1/unfinished\n"
    expect(rescue("odd"), (0, f"Rescued 3 files.\n\nRescued\n{rows}\n{SAFE}"))
    expect(os.stat("odd").st_mode, stat.S_IFDIR | 0o700)
    for path in Path("odd/level-1").iterdir():
        saved, original = path.lstat(), (old / path.name).lstat()
        expect(path.read_bytes(), b"/etc/\xfe" if path.name == "link" else b"tin")
        bits = 0o600 if path.name == "link" else original.st_mode & 0o777
        expect(saved.st_mode, stat.S_IFREG | bits)
        expect((saved.st_mtime_ns, saved.st_nlink), (original.st_mtime_ns, 1))

    # OUT stays if the report can't be written.
    expect(run("ship", "--rescue", "quiet", stdout=open("/dev/full", "w"))[0], 3)
    expect(Path("quiet/level-1/unfinished").read_text(), "tin")

    # A large file is never held in memory.
    with open(old / "film", "wb") as film:
        film.seek(400_000_000)
        film.write(b"the end")
    expect(rescue("large")[0], 0)
    subprocess.run(["cmp", old / "film", "large/level-1/film"], check=True)
    os.remove("large/level-1/film")
    peak_kilobytes = resource.getrusage(resource.RUSAGE_CHILDREN).ru_maxrss
    assert peak_kilobytes < 100_000, peak_kilobytes
