#!/usr/bin/env python3
"""Checks that the survey's time grows in step with the number of folders side by side."""
from nests import expect, expect_linear_time, nest, timed_survey


def packages(number):
    """A repeated name, with no two files alike."""
    name = f"p{number}"
    return {f"{name}/init": f"outer {number}", f"{name}/{name}/init": f"inner {number}"}


def backed_up(number):
    """The same in a project with a backup, so each file's bytes are somewhere else too."""
    files = packages(number)
    return files | {f"backup/ship/{path}": text for path, text in files.items()}


def twins(number):
    """Every package has the bytes of all the others, so each passes for a reorganized copy."""
    return packages(number) | {f"p{number}/init": "common"}


def shelved(number):
    """The bytes are shared only within old/, which may be a backup, so they prove nothing."""
    route = f"old/p{number}"
    return {"old/hull": "tin", f"{route}/init": "common", f"{route}/{route}/init": f"inner {number}"}


def interleaved(number):
    """Between each two packages there's a level, with a package of its own."""
    level = {"hull": "steel"} | packages(0)
    return packages(number) | {f"p{number}-old/ship/{path}": text for path, text in level.items()}


def stubs(number):
    """Many small levels, in a project with many names."""
    return {f"note{number}": "", f"day{number}/ship/hull": "steel"}


def daily(number):
    """Backups in the top folder, each with a log."""
    return {f"backup-{number}/hull": "steel", f"backup-{number}.log": "done"}


def monthly(number):
    """Backups that are filed by month, each with a log, and with a backup/ of its own."""
    route = f"backup/month{number // 30}/{number}"
    return {f"{route}/hull": "steel", f"{route}/backup/state": "begun", f"{route}.log": "done"}


# Each shape comes with its greatest width, and the number of copies that it has at a width.
SHAPES = [
    (packages, 16000, lambda width: 0),
    (backed_up, 5000, lambda width: 1),
    (twins, 5000, lambda width: 2 * width),
    (shelved, 8000, lambda width: 0),
    (interleaved, 3000, lambda width: width),
    (stubs, 8000, lambda width: width),
    (daily, 8000, lambda width: width),
    (monthly, 5000, lambda width: width),
]


def seconds(files_of, width, copies_at):
    files = {"hull": "steel"}
    for number in range(width):
        files.update(files_of(number))
    with nest("", 1, lambda _: files):
        report, spent = timed_survey()
    copies = copies_at(width)
    answer = f"The project holds {copies:,} nested" if copies else "No nested copy"
    expect(report.splitlines()[1][: len(answer)], answer)
    return spent


expect_linear_time(seconds, SHAPES)
