#!/usr/bin/env python3
"""Checks that the survey's time grows in step with the number of folders side by side."""
from nests import expect, nest, timed_survey


def packages(number):
    """A repeated name, with no two files alike."""
    name = f"p{number}"
    return {f"{name}/init": f"outer {number}", f"{name}/{name}/init": f"inner {number}"}


def seconds(width):
    files = {"hull": "steel"}
    for number in range(width):
        files.update(packages(number))
    with nest("", 1, lambda _: files):
        report, spent = timed_survey()
    expect(report.splitlines()[1], "No nested copy of this folder was found, so keep all of it.")
    return spent


narrow, wide = seconds(1600), seconds(16000)
assert wide <= 25 * narrow + 0.5, f"{narrow:.2f} s and then {wide:.2f} s"
