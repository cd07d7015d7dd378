#!/usr/bin/env python3
"""Surveys a nest far beyond the limit on a path's length, with very few open files."""
from nests import expect, nest, survey


def files_of(level):
    return {
        "hull.txt": "hull of steel" if level < 700 else "hull of paper",
        "parts/engines.txt": "warp drive" if level == 1500 else "ion drive",
        "art/logo.txt": "a comet",
    }


REPORT = """\
Found 6,000 files in 7,999 folders, 3,999 deep.
The project holds 1,999 nested copies of itself: 1,997 redundant, 2 to keep.

Nesting
  level 0        the project itself
  levels 1-1999  backup/ship in the level before

Verdicts
  level 0           keep       the project itself
  levels 1-699      redundant  but don't remove it: a kept level is inside
  level 700         keep       has work that's nowhere higher up
  levels 701-1499   redundant  but don't remove it: a kept level is inside
  level 1500        keep       has work that's nowhere higher up
  levels 1501-1999  redundant  safe to remove, with all that's inside

Work with no copy higher up
  level 700   also lower down  hull.txt
  level 1500  only here        parts/engines.txt

Versions of hull.txt
  13 bytes  kept in level 0    found in levels 0-699
  13 bytes  kept in level 700  found in levels 700-1999

Versions of parts/engines.txt
  9 bytes   kept in level 0     found in levels 0-1499, 1501-1999
  10 bytes  kept in level 1500  found in level 1500

1 file has no version but the one in level 0.
"""

NO_NEST = """\
Found 20,000 files in 20,000 folders, 19,999 deep.
No nested copy of this folder was found, so keep all of it.
"""

with nest("backup/ship", 2000, files_of):
    expect(survey(), (0, REPORT, ""))
    # The survey needs 4 open files and the standard streams 3. A test build's runtime takes 2 more.
    expect(survey(open_files=9), (0, REPORT, ""))
    # Most of the limit is used up before it starts. The runtime then prints a line of advice.
    expect(survey(open_files=64, inherited=55)[:2], (0, REPORT))

# A name that repeats 20,000 times, with unrelated files all the way down, is no nest.
with nest("ship", 20000, lambda level: {f"log{level}": f"day {level}"}):
    expect(survey(open_files=16), (0, NO_NEST, ""))
