#!/usr/bin/env python3
"""Checks that the survey's time grows in step with the depth, whether or not it finds a nest."""
from nests import expect_linear_time, nest, timed_survey


def seconds(files_of, count, route, open_files):
    """Returns the processor time that a survey spends in its own code."""
    with nest(route, count, lambda level: files_of(level, count)):
        return timed_survey(open_files)[1]


def logbook(level, count):
    """Each level has its own notes, and three names of its own."""
    return {"notes": f"day {level}", f"a{level}": "", f"b{level}": "", f"c{level}": ""}


def bare(level, count):
    """Only the top and the bottom have a file."""
    return {"hull": f"day {level}"} if level in (0, count - 1) else {}


def diary(level, count):
    """Every level has the same layout, and no bytes in common."""
    return {"notes": f"day {level}"}


def packaged(level, count):
    """A real nest, with another repeated name in each level."""
    return {"hull": "steel", "lib/init": "outer", "lib/lib/init": "inner"}


def alternating(level, count):
    """A real nest, whose project is reorganized after every second backup."""
    return {f"body{level // 2}/hull": "steel"}


def licensed(level, count):
    """The same, with a folder in each level that makes the survey look for backups beside it."""
    return alternating(level, count) | dict.fromkeys([f"license{level}", f"docs/license{level}"], "mit")


def bushy(level, count):
    """A real nest, with more folders in each level than can stay open at a limit of 16 files."""
    return {"hull": "steel", "src/a/b/engines": "ion"}


# Each shape comes with its greatest depth, its route, and any limit on open files.
SHAPES = [
    (logbook, 20000, "ship", None),
    (bare, 20000, "backup/ship", None),
    (diary, 20000, "old", None),
    (packaged, 20000, "old", None),
    (alternating, 20000, "old", None),
    (licensed, 20000, "old", None),
    (bushy, 20000, "old", 16),
]

expect_linear_time(seconds, SHAPES)
