# Reviews

## 2027-01-08, at 7ee9e4b
One small bug, which loses no work, and five gaps for the owner to decide.

**Tried, and found right:**
- 1,500 random backup histories, with edits, links, pipes, odd modes and times, skipped names, and limits of 10 to 1,024 open files. Given the levels that the report named, a separate model agreed on the work, the versions, the exit code, and OUT's bytes, bits and times. Removing what was called safe would have lost nothing.
- 37 odd names for `--skip`, such as `--help`, a newline and bytes that aren't UTF-8, and the names that it must refuse.
- OUT named through links, `..` and dangling links. A rescue that's killed, one that meets a limit on file size, and a file that grows while it's read.
- 30 nested backups of a real git repository: just the six old hulls were rescued.
- 20,000 levels with clutter (2 seconds), and 5,000 dated levels with work in each (7 seconds to rescue).

Mounts and denied access weren't tried.

### Bug: a skipped file that goes during a run makes identical files look different

    mkdir -p ship/.cache ship/art ship/backup/ship/art
    echo crew | tee ship/crew > ship/backup/ship/crew
    echo steel | tee ship/.cache/hull ship/art/hull > ship/backup/ship/art/hull
    truncate -s 8G ship/art/video    # only to make the survey take a while
    ./untangle ship --skip .cache & sleep 0.3; rm -r ship/.cache; wait $!

**Right answer:** level 1 is redundant, art/hull has one version, and there's nothing to rescue. The two art/hull files are identical and were never touched. That's also the answer if .cache stays, or is removed beforehand.

**What it did:** level 1 gets "keep  has work that's nowhere higher up". art/hull is "only here" in both levels, and has two versions. With `--rescue`, level-1/art/hull is copied. The exit code is 0, and only .cache/hull is under "Not compared". Without `--skip` the rows are just as wrong, but the exit code is 1.

### For the owner to decide
README.md or NOTES.md allows each of these, and each was seen.
1. **May a skipped name hide a backup that isn't a level?** Say the built game is a file named ship, so the user gives `--skip ship`. An early backup at backup/ship/backup/ship holds only `sketch`, and isn't taken for a level. Without `--skip`, the sketch is rescued. With it, it's not rescued or mentioned, and the exit code is 0. The folder gets "keep", but README.md says that skipped files are then the only reason, so the user may well remove it. The code is also 0 if that folder is a whole backup that can't be entered (tried by renaming it during the run), though it's then under "Not compared".
2. **Should a level inside a folder with a skipped name count as a copy?** With an old hull only in the backups build/ship and old/ship, `--skip build` calls old/ship safe to remove. Clearing out build/ later, which the ticket says may happen any day, loses that hull. The report does say to keep build/ship.
3. **Should "keep" hide "check first"?** A doubtful ship/ship gets "check first: it may be a folder in use" after a rescue. If it has a `__pycache__` of its own, and that's skipped, it gets "keep: not all of it is rescued" and exit code 0, just as a real backup does. A user who won't miss the cache gets no warning from the report.
4. **Should "keep" say when skipped files are the only reason?** With the 30 git backups, all the work was rescued, and the nest got the same words as after a failed rescue. So does a folder with only a skipped pipe. These are the two open questions in NOTES.md. Users will learn to remove folders marked "keep", which makes 1 and 3 likelier.
5. **Should a growing .git stop a backup from being a level?** With the same project copied to backups/day1 to day30, the first four aren't levels, though they have every one of its own files' names. With the .git folders removed, all 30 are. Their old hull isn't rescued, but it is listed under "Beside the copies".

One limit that the owner has accepted does lose work. If level 0's hull is edited during a rescue, or a file is added to the backup, the backup is still called safe to remove.
