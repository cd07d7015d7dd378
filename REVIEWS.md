# Reviews

## 2027-01-08, at 7ee9e4b
One small bug, which loses no work, and five gaps for the owner to decide.

**Tried, and found right:**
- 1,500 random backup histories, with edits, links, pipes, odd modes and times, skipped names, and limits of 10 to 1,024 open files. Given the levels that the report named, a separate model agreed on the work, the versions, the exit code, and OUT's bytes, bits and times. Removing what was called safe would have lost nothing.
- 37 odd names for `--skip`, such as `--help`, a newline and bytes that aren't UTF-8, and the names that it must refuse.
- OUT named through links, `..` and dangling links. A rescue that's killed, one that meets a limit on file size, and a file that grows while it's read.
- 30 nested backups of a real git repository: just the six old hulls were rescued.
- 20,000 levels with clutter (2 seconds), and 5,000 dated levels with work in each (7 seconds to rescue).

Mounts and denied access weren't tried.

### Bug: a skipped file that goes during a run makes identical files look different

    mkdir -p ship/.cache ship/art ship/backup/ship/art
    echo crew | tee ship/crew > ship/backup/ship/crew
    echo steel | tee ship/.cache/hull ship/art/hull > ship/backup/ship/art/hull
    truncate -s 8G ship/art/video    # only to make the survey take a while
    ./untangle ship --skip .cache & sleep 0.3; rm -r ship/.cache; wait $!

**Right answer:** level 1 is redundant, art/hull has one version, and there's nothing to rescue. The two art/hull files are identical and were never touched. That's also the answer if .cache stays, or is removed beforehand.

**What it did:** level 1 gets "keep  has work that's nowhere higher up". art/hull is "only here" in both levels, and has two versions. With `--rescue`, level-1/art/hull is copied. The exit code is 0, and only .cache/hull is under "Not compared". Without `--skip` the rows are just as wrong, but the exit code is 1.

### For the owner to decide
README.md or NOTES.md allows each of these, and each was seen.
1. **May a skipped name hide a backup that isn't a level?** Say the built game is a file named ship, so the user gives `--skip ship`. An early backup at backup/ship/backup/ship holds only `sketch`, and isn't taken for a level. Without `--skip`, the sketch is rescued. With it, it's not rescued or mentioned, and the exit code is 0. The folder gets "keep", but README.md says that skipped files are then the only reason, so the user may well remove it. The code is also 0 if that folder is a whole backup that can't be entered (tried by renaming it during the run), though it's then under "Not compared".
2. **Should a level inside a folder with a skipped name count as a copy?** With an old hull only in the backups build/ship and old/ship, `--skip build` calls old/ship safe to remove. Clearing out build/ later, which the ticket says may happen any day, loses that hull. The report does say to keep build/ship.
3. **Should "keep" hide "check first"?** A doubtful ship/ship gets "check first: it may be a folder in use" after a rescue. If it has a `__pycache__` of its own, and that's skipped, it gets "keep: not all of it is rescued" and exit code 0, just as a real backup does. A user who won't miss the cache gets no warning from the report.
4. **Should "keep" say when skipped files are the only reason?** With the 30 git backups, all the work was rescued, and the nest got the same words as after a failed rescue. So does a folder with only a skipped pipe. These are the two open questions in NOTES.md. Users will learn to remove folders marked "keep", which makes 1 and 3 likelier.
5. **Should a growing .git stop a backup from being a level?** With the same project copied to backups/day1 to day30, the first four aren't levels, though they have every one of its own files' names. With the .git folders removed, all 30 are. Their old hull isn't rescued, but it is listed under "Beside the copies".

One limit that the owner has accepted does lose work. If level 0's hull is edited during a rescue, or a file is added to the backup, the backup is still called safe to remove.

## 2027-01-08, second review, at f64da7e
Three bugs, and three more gaps for the owner to decide. This review looked where the one above didn't. The code hasn't changed since, so that one's findings still stand.

**Tried, and found right:**
- Denied access: the modes 000, 100, 400 and 500 on each of seven files and folders, a umask of 777, and OUT in a folder that can't be read or can't be written.
- Nests made by `cp -r` into itself and by a runaway `shutil.copytree`, and dated backups in backups/ that each hold all the earlier ones.
- A working folder beyond the limit on a path's length, with OUT inside and outside the project. A link with a 4,095-byte target, hard links, and work with names such as `unfinished`, `.env` and `.git/hooks/pre-commit`.
- Closed or full standard output, three signals during the survey, and a rescue that's paused for 70 seconds.
- By injected errors, a kernel without `openat2` or `statx`, and a disk that can't rename without replacing.
- 100,000 files in each level's folder (2 seconds), 3,000 levels with 255-byte names (under 1), and 8,000 dated levels of 40 folders (4).

Mounts weren't tried.

### Bug 1: one backup too many makes all the backups beside it vanish

    mkdir -p ship/parts
    for i in $(seq 20); do echo part $i > ship/parts/$i; done
    for day in $(seq 23); do
      echo hull $day > ship/hull
      mkdir ship/backup-$day; cp -r ship/hull ship/parts ship/backup-$day
    done
    ./untangle ship --rescue saved

**Right answer:** 23 copies, and 22 old hulls rescued. Each backup has all 21 of the project's files at the same paths, and at least 20 are identical. NOTES.md says that copies "may have different names, and may be side by side". Its rule on "most of the larger side's" names can be read to allow this miss, but these are none of the uncertain copies that the owner accepted.

**What it did:** "No nested copy of this folder was found", "Rescued 0 files", no mention of any backup or old hull, and exit code 0. With 22 days, it finds all 22 and rescues 21 hulls. A project of three files loses all its levels at the fifth backup.

Thirty backups at backup/1 to backup/30 are all found. But they vanish too if each has a log beside it, such as backup/1.log, and an empty backup/ of its own, as `tar --exclude='./backup/*'` leaves. So do such backups when they're filed by month, with no logs.

### Bug 2: a space at the end of a name makes the wrong folder look safe to remove

    mkdir -p ship/old 'ship/old '; echo only > ship/old/sketch
    for f in hull crew logo; do echo $f | tee ship/$f > "ship/old /$f"; done
    ./untangle ship --rescue saved

**Right answer:** the report shows that the folder that can go is `'old '`, and not `old`, which holds the only sketch.

**What it did:** it printed `old   safe to remove, with all that's inside`, with no mention of the sketch, and exit code 0. Removing ship/old, as that reads, loses the sketch. If there's also a level with a longer name, such as backup, the report is the same byte for byte whichever of the two is the copy. It takes two names that differ only by that space, so it's rare.

### Bug 3: ten edits make a deep survey take minutes
Make 20,000 levels, each at backup/ship in the one before, and each with 40 small files, p0/f to p39/f, that differ from one another. All levels are the same, but that p0/f has a second version from level 1,000 down, p1/f from level 2,000 down, and so on to p9/f.

**Right answer:** a report in about 12 seconds, which is what `--rescue` takes to read and compare the same tree.

**What it did:** `untangle ship` took 222 seconds, nearly all of it processor time. The same shape takes 8 seconds at 5,000 levels, and 31 at 10,000. README.md warns of this for versions "in more folders than it can keep open", but here they're in ten folders, with a limit of 20,000 open files. It isn't among the limits that the owner accepted.

### For the owner to decide
Each of these was seen. The numbers go on from the list above.

6. **Should a rescue warn of a variant that's in use?** ship/variants/fighter has the project's crew and engines, and a hull of its own. The survey says "keep". A rescue copies that hull, and calls the folder safe to remove. No contents would be lost, but the working variant would. README.md says that a folder in use with most of the project's names isn't doubted.
7. **Should a sparse file stay sparse?** A 2 GB disk image that took no space took 2 GB in OUT. Someone whose nest has filled the disk may have no room for that.
8. **Should a rescue work on a disk that refuses to set modes,** as some shared and removable ones do? With that error injected, it stops with "access is denied" and exit code 2. NOTES.md covers only a disk that ignores modes.
