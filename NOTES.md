# Notes

## Open questions about the spec
- **Does an empty file or a link count toward "more than half" of a backup's shared files being identical?** The ticket makes no exception, so it does, though one nonempty file still has to be identical. The cost is that packages side by side can be levels if they share a license and several empty files, as each would be alone.

The owner has settled these:
- **A copy under another name counts.** If hull.txt in one level has the same bytes as old/hull.bak in a kept level, it has a copy. The report names that copy.
- **What proves a nested copy** is a matching layout, and a file with the same bytes at the same path, as "Other rules" spells out. So a nest in which every file differs in every level is reported as a lookalike, and all of it is kept.
- **A lone namesake needs no more proof to be a level.** One identical file is enough, if half of the smaller side's names match. So a library's include/ inside another include/ can be a level, and it's the rule on doubtful levels that warns of it.
- **Uncertain copies aren't levels,** and are part of the level around them: a backup under a name of its own from when the project was much smaller, a single copy in which most names changed, two backups in a row that share nothing with their neighbors, and the newest backup of a project that was just begun again, unless it has the project's name. Nothing in them is called redundant at level 0, but their files aren't lined up with the project's.
- **Only contents keep a level.** An executable bit, an empty folder, an empty file's name or a link that points into it doesn't.
- **The survey only reads.** Only `--rescue` writes, and the user removes the folders.
- **A link that's saved as text is rw-------,** and has the link's own time.
- **A skipped file with no copy keeps its level,** and its folder after a rescue. An old .git may hold the only copy of a commit.
- **A skipped file that can't be compared is still reported,** and keeps its level. It doesn't change the exit code.
- **These limits are accepted:**
  - The survey is slow at a limit of 7 or 8 open files, or if several long-lived versions begin deep in a nest. Hard-linked copies are read in full.
  - A change after a file's last reading goes unseen. A file that goes during a run can make two others with its bytes look different.
  - A level inside a folder with a skipped name counts as a copy. A growing .git can stop a backup from being a level, even if it's skipped.
  - A variant that's in use, and has most of the project's names, is called safe to remove once its work is rescued.
  - A sparse file takes its full size in OUT, and a disk that refuses to set modes stops a rescue.

## Rules that must always hold
1. No work is lost. A level is called redundant only if each of its files has a byte-identical copy in a kept level higher up.
2. What couldn't be read is never taken for a copy. It's reported, and its level is kept.
3. I'm never told that a folder can go while a level that has to be kept is inside it. A level whose work was rescued no longer has to be kept.
4. A repeated folder name alone never proves a nested copy.
5. Neither the length of a path nor a small limit on open files stops the descent.
6. Without `--rescue`, nothing is written. No link in the project is ever followed.
7. A doubtful level, as README.md defines it, is never called safe to remove, however deep it is.
8. Removing everything that's called safe to remove, all at once, loses no work. After a rescue, even one that partly failed, each removed file's contents are still in level 0 or in OUT.
9. A rescue writes only in the new OUT. It never changes the project, and never replaces anything. A refusal makes nothing.
10. A file under its final name in OUT is whole, even after a kill. All that's reported as rescued is on the disk before the report is printed.
11. A skipped file is never copied to OUT.
12. Skipping a name never hides work that isn't skipped. A skipped file never counts as a copy of one that isn't.
13. Making more backups like the last one never hides a backup that's nearly the same as the project. README.md gives what's still missed.
14. Two names that differ by blanks at either end never look the same in the report.
15. I'm told that only skipped files aren't rescued just when that's so.

## Other rules
- A folder is laid out like the level around it if they share a file's path, and enough of their names match. If the folder's name or route repeats, that's half of the smaller side's names. If not, it's most of the larger side's, and a third of the shared files must be identical.
- A folder that fails that test, but has a nonempty file that's identical at the same path, is tested again:
  - Nothing in the first folder of its route, such as backup/, counts against it. If it has new names or changed files in its own backup/, that's so only if the level's backup/ holds another backup too, and either a second file is identical, or NAME.log is beside it, or it lacks only folders there.
  - If more than half of the shared files are the same, it may also lack the level's other backups, the top's subfolders that hold them, and any file in the top that's named after one of those, as backup-1.log is.
  - For this, another backup is any copy or lookalike, or any folder that shares a file's path with the level, and half of its own names. Half of the level's names, without the top's other subfolders, will do if it shares two files' paths, or if its name or route repeats.
- A folder whose only shared files are in the level's other backups, and which lacks most of the top's other names, isn't laid out like the level, unless it passed the first test with a name or a route that repeats. So a backup at ship doesn't make a copy of the old/ around old/ship.
- A folder that's laid out like the level is a copy if a nonempty file is identical at the same path, if another copy has that proof at the same route, or if a copy is inside it.
- A folder with another layout is a copy only in these cases:
  - Most names changed. It has a nonempty file that's identical at the same path, and either the same route led to the level around it, or the nest goes on below it. The nest goes on if one of the next two folders at that route has such a file in common with the one before.
  - The project was reorganized. It shares a file's bytes with the level around it, not counting what may be that level's other backups, and is laid out like the folder at the same route inside it.
  - The project was begun again. It has the same name as the level around it, and the nest goes on below it.
- To judge a folder's likeness, the survey looks only 64 folders down into it, and notices a route's repeats only if the route has at most 64 folders. A level's verdict covers its files at any depth.
- A folder that isn't taken for a copy is part of the level around it. So are the folders on the way to a copy, such as backup/.
- Copies may have different names, and may be side by side. They're numbered by generation, and "higher up" means a lower number.
- Level 0 is always kept. Its files are listed as unique work only if no other level has them.
- "Beside the copies" covers the first folder of each route from level 0, such as old/ in old/2026/ship. It gives one path for each content that level 0 has only there.
- Only contents are compared. Times, modes, owners, extended attributes and empty folders don't keep a level, and any empty file is a copy of any other.
- A symbolic link is compared by the text of its target, and only with other links. FOLDER itself may be a link.
- A pipe, a socket, a device, a file that changed while it was being compared, and a folder that's mounted in the tree a second time aren't compared. Each keeps its level, and makes the exit code 1 unless it's skipped.
- A file has changed if its inode, its size or its change time has, even if its bytes haven't.
- A report that can't be written makes the exit code 3, even if it would have been 1. If its reader has gone away, as after `| head`, the code is 141.
- In names, control characters and bytes that aren't UTF-8 are printed as `\x0a`, and a backslash as `\\`. Paths are sorted as they're printed.
- Each blank at the start or end of a name is printed by its bytes too, as in `old\x20`, in any path or link's target. A blank is any of Unicode's spaces, the empty Braille cell, or an invisible character such as a zero-width space, but not a variation selector or a tag, which may end an emoji.
- If OUT exists and is inside FOLDER too, the refusal says "exists". If its parent is missing, it says that. OUT is also "inside" if its parent is one of FOLDER's folders, mounted somewhere else. If the folders above OUT can't all be looked at, and part of FOLDER couldn't be read, it's refused too, since it might be inside.
- A file that the rescue can't read, or finds changed, makes its folder "keep" even if a twin of it was rescued, since its bytes are no longer known. One that only couldn't be written doesn't, if its twin was rescued, and nor does it rule out "only skipped files aren't rescued".
- A link has changed if its target has.
- Rescued files belong to whoever ran the rescue, and have no set-user-ID, set-group-ID or sticky bit. The folders in OUT are private, as OUT is. A disk that ignores modes, or rounds times, keeps what it can.
- A file that isn't rescued leaves no part of itself in OUT, and no empty folder, unless the disk refuses to remove them. A rescue that's killed may leave OUT/unfinished and empty folders.
- A skipped file's own copy may be any file with its bytes, skipped or not.
- A level inside a folder with a skipped name isn't skipped, since its files' paths begin at its own top. A backup there that isn't taken for a level is, unless it's at its level's own route.
- A folder that can't be entered counts as one file, so it's skipped if its path has a skipped name, unless it's at its level's own route. The same goes for one that's mounted a second time, and for an entry whose kind can't be found out.
- A NAME may begin with a dash, as in `--skip -old`.
