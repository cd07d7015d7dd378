# Notes

## Open questions about the spec
- **Does a copy under another name count?** Yes. If hull.txt in one level has the same bytes as old/hull.bak in a kept level, it has a copy. The report names that copy.
- **What does prove a nested copy?** A matching layout, and a file with the same bytes at the same path. So a nest in which every file differs in every level is reported as a lookalike, and all of it is kept.
- **Does "untangles" mean changing anything?** No. The spec calls it a survey, so it only reads.

## Rules that must always hold
1. No work is lost. A level is called redundant only if each of its files has a byte-identical copy in a kept level higher up.
2. What couldn't be read is never taken for a copy. It's reported, and its level is kept.
3. I'm never told that a folder can go while a level that has to be kept is inside it.
4. A repeated folder name alone never proves a nested copy.
5. Neither the length of a path nor a small limit on open files stops the descent.
6. The survey changes nothing, and never follows a link out of the project.
