# Notes
README.md explains the words that are used here. No question about the spec is open.

## Rules that must always hold
1. No work is lost. A level is called redundant only if each of its files has a byte-identical copy in a kept level higher up. If all that's called safe to remove goes at once, each removed file's contents are still in a kept level. After a rescue, even one that partly failed, they're still in level 0 or in OUT.
2. What couldn't be compared is never taken for a copy. It's reported, and its level is kept, even if it's skipped.
3. A folder is never called safe to remove if it's doubtful, however deep it is, or while a level that has to be kept is inside it. A level whose work was rescued no longer has to be kept.
4. A repeated folder name alone never proves a nested copy.
5. Making more backups like the last one never hides a backup that's nearly the same as the project. README.md's limits give what's still missed.
6. Neither the length of a path nor a small limit on open files stops the descent.
7. The project is never changed, and no link in it is ever followed. Only a rescue writes, and only in the new OUT, where it never replaces anything. A refusal makes nothing.
8. A file under its final name in OUT is whole, even after a kill. All that's reported as rescued is on the disk before the report is printed.
9. Skipping a name never hides work that isn't skipped. A skipped file never counts as a copy of one that isn't, and is never copied to OUT.
10. The report says that only skipped files aren't rescued just when that's so.
11. Two names that differ by blanks at either end never look the same in the report.

## Other rules

### Recognizing a copy
src/recognition.stet follows this section in order. Each folder in a level is laid over that level, and their names are compared, path by path. The folder needn't have the folders on its own route, or those beside it in a folder such as backup/. The rule uses these terms:
- A *shared* file has the same path on both sides. It's *unchanged* if it has the same contents too. It's *identical* if it's also a regular file that isn't empty.
- A folder *repeats* if it has the level's name, or has a folder at its own route inside it.
- Its *layout matches* if it has a shared file, and enough names match. If it repeats, that's half of the smaller side's names. If not, it's most of the larger side's, and of the shared files that are identical or changed, a third must be identical.
- The *nest goes on* below it if one of the next two folders at its route has an identical file in common with the one before.

A folder is a *candidate* in any of these cases:
1. It repeats, and its layout matches.
2. Most names changed. It has an identical file, and either the same route led to the level around it, or the nest goes on below it.
3. The project was reorganized. The folder at the same route inside it matches its layout, as one that repeats has to. And it shares a file's bytes with the level, at any path, not counting what may be the level's other backups.
4. The project was begun again. It has the level's name, and the nest goes on below it.
5. It has an identical file, and its layout matches, either as it is or with the level's other backups excused. But it isn't a candidate if its only shared files are in those backups, and it lacks most of the top's other names. So a backup at ship doesn't make a copy of the old/ around old/ship.

The other backups are excused in two ways:
- Nothing in the first folder of its route, such as backup/, counts against it. If it has new names or changed files in its own backup/, that's so only if the level's backup/ holds another backup too, and either a second file is identical, or NAME.log is beside it, or it lacks only folders there.
- If more than half of the shared files are unchanged, it may also lack the other backups, the top's subfolders that hold them, and any file in the top that's named after one of those, as backup-1.log is. Empty files and links count toward that half.

For this, *another backup* is any folder that cases 1 to 4 take, or that has a shared file and shares half of its own names. Half of the level's names, without the top's other subfolders, will do if it has two shared files, or if it repeats.

A candidate is a copy, and so a level, if it has an identical file or shares bytes as in case 3, if another candidate at the same route does, or if a copy is inside it. Any other is reported as a lookalike, and all of it is kept. So is a nest in which every file differs in every level.

To judge a folder, the survey looks only 64 folders down into it, and notices a route's repeats only if the route has at most 64 folders. A level's verdict covers its files at any depth.

### Comparing files
- A copy under another name counts. If hull.txt has the same bytes as old/hull.bak in a kept level, it has a copy, and the report names that copy. Any empty file is a copy of any other.
- A symbolic link is compared by the text of its target, and only with other links. FOLDER itself may be a link.
- A pipe, a socket, a device, a file that changed while it was being compared, and a folder that's mounted in the tree a second time aren't compared.
- A file has changed if its inode, its size or its change time has, even if its bytes haven't. A link has changed if its target has.

### The report
- Level 0's files are listed as work only if no other level has them.
- "Beside the copies" covers the first folder of each route from level 0, such as old/ in old/2026/ship. It gives one path for each content that level 0 has only there.
- In a path or a link's target, control characters and bytes that aren't UTF-8 are printed as `\x0a`, and a backslash as `\\`. Paths are sorted as they're printed.
- The blanks that are printed by their bytes at either end of each name, in a link's target too, are Unicode's spaces, the empty Braille cell, and invisible characters such as a zero-width space. A variation selector or a tag isn't one, since it may end an emoji.
- A report that can't be written makes the exit code 3, even if it would have been 1. If its reader has gone away, as after `| head`, the code is 141.

### A rescue
- If OUT exists and is inside FOLDER too, the refusal says "exists". If its parent is missing, it says that. OUT is also "inside" if its parent is one of FOLDER's folders, mounted somewhere else. If the folders above OUT can't all be looked at, and part of FOLDER couldn't be read, it's refused too, since it might be inside.
- A file that the rescue can't read, or finds changed, makes its folder "keep" even if a twin of it was rescued, since its bytes are no longer known. One that only couldn't be written doesn't, if its twin was rescued, and nor does it rule out "only skipped files aren't rescued".
- Rescued files belong to whoever ran the rescue, and have no set-user-ID, set-group-ID or sticky bit. The folders in OUT are private, as OUT is. A disk that ignores modes, or rounds times, keeps what it can.
- A file that isn't rescued leaves no part of itself in OUT, and no empty folder, unless the disk refuses to remove them or the rescue is killed.

### Skipping
- A NAME may begin with a dash, as in `--skip -old`.
- A skipped file's own copy may be any file with its bytes, skipped or not.
- A folder that can't be entered counts as one file, so it's skipped if its path has a skipped name, unless it's at its level's own route. The same goes for one that's mounted a second time, and for an entry whose kind can't be found out.
