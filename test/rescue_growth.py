#!/usr/bin/env python3
"""Checks that a rescue's time grows in step with the nest, with a limit of 16 open files."""
import os
import shutil

from nests import expect, expect_linear_time, nest, timed_survey

SAME = {"crew": "crew", "logo": "comet"}


def busy(level):
    """Every level has work, some of it in a folder of its own."""
    return SAME | {"hull": f"hull {level}", "parts/engines": f"engines {level}"}


def settled(level):
    """Each version begins deep in the nest, and lasts for many levels."""
    return SAME | {f"{name}/plan": f"{name} {level // 500}" for name in "abc"}


def cluttered(level):
    """Every level has a skipped file that no other has, and a few have work."""
    return SAME | {"parts/cache/index": f"index {level}", "hull": f"hull {level // 500}"}


def seconds(files_of, count, options, rescued_at, safe_folders):
    """Times a nest with two branches of `count` levels, whose numbers alternate between them."""
    with nest("old", count, lambda level: files_of(count + level)):
        os.rename("ship", "branch")
    with nest("old", count + 1, lambda level: files_of(level - 1)):
        os.rename("branch", "ship/ship")
        report, spent = timed_survey(16, ["--rescue", "saved", *options])
    shutil.rmtree("saved")
    expect(report.splitlines()[2], f"Rescued {rescued_at(count):,} files.")
    expect(report.count("safe to remove"), safe_folders)
    return spent


# Each shape comes with its greatest depth, its options, the number of files that are rescued at a
# depth, and the number of folders that are then safe to remove.
SHAPES = [
    (busy, 5000, [], lambda count: 4 * count, 2),
    (settled, 5000, [], lambda count: 6 * count // 500, 2),
    (cluttered, 5000, ["--skip", "cache", "--skip", "old"], lambda count: 2 * count // 500, 0),
]

expect_linear_time(seconds, SHAPES)
