#!/usr/bin/env python3
"""Surveys a nest far beyond the limit on a path's length, with very few open files."""
from nests import expect, nest, survey


def files_of(level):
    return {
        "hull.txt": "hull of steel" if level < 700 else "hull of paper",
        "parts/engines.txt": "warp drive" if level == 1500 else "ion drive",
        "art/logo.txt": "a comet",
    }


REPORT = "7999 folders, 6000 files, 5 distinct\n2000 levels\n"

with nest("backup/ship", 2000, files_of):
    expect(survey(), (0, REPORT, ""))
    # The survey needs 4 open files and the standard streams 3. A test build's runtime takes 2 more.
    expect(survey(open_files=9), (0, REPORT, ""))
    # Most of the limit is used up before it starts. The runtime then prints a line of advice.
    expect(survey(open_files=64, inherited=55)[:2], (0, REPORT))
