#!/usr/bin/env python3
"""Checks that a rescue's time grows in step with the nest, with a limit of 16 open files."""
import os
import shutil

from nests import expect, nest, timed_survey

SAME = {"crew": "crew", "logo": "comet"}


def busy(level):
    """Every level has work, some of it in a folder of its own."""
    return SAME | {"hull": f"hull {level}", "parts/engines": f"engines {level}"}


def settled(level):
    """Each version begins deep in the nest, and lasts for many levels."""
    return SAME | {f"{name}/plan": f"{name} {level // 500}" for name in "abc"}


def cluttered(level):
    """Every level has a skipped file that no other has, and a few have work."""
    return SAME | {"parts/cache/index": f"index {level}", "hull": f"hull {level // 500}"}


def seconds(files_of, count, rescued):
    """Times a nest with two branches of `count` levels, whose numbers alternate between them."""
    with nest("old", count, lambda level: files_of(count + level)):
        os.rename("ship", "branch")
    with nest("old", count + 1, lambda level: files_of(level - 1)):
        os.rename("branch", "ship/ship")
        skips = ["--skip", "cache", "--skip", "old"] if files_of is cluttered else []
        report, spent = timed_survey(16, ["--rescue", "saved", *skips])
    shutil.rmtree("saved")
    expect(report.splitlines()[2], f"Rescued {rescued:,} files.")
    expect(report.count("safe to remove"), 0 if skips else 2)
    return spent


# Ten times the depth should take ten times as long. It takes a hundred if the time is quadratic.
slow = []
for files_of, rescued in [(busy, 2000), (settled, 6), (cluttered, 2)]:
    shallow, deep = (seconds(files_of, 500 * scale, rescued * scale) for scale in (1, 10))
    if deep > 25 * shallow + 0.5:
        slow.append(f"{files_of.__name__}: {shallow:.2f} s and then {deep:.2f} s")
expect(slow, [])
