#!/bin/sh
# Tests the output and exit codes of the built program, $PROGRAM. It runs in an empty folder.
set -eu

mkdir -p ship/art
echo v1 > ship/hull.txt
test "$("$PROGRAM" ship | head -1)" = "2 folders, 1 files, 1 distinct"
