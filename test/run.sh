#!/bin/sh
# Tries the built program, $PROGRAM, on what only a real disk has. It runs in an empty folder.
set -eu

# Runs a command, saves what it prints in the files out and err, and checks its exit code.
expect_exit() {
  expected_code=$1
  shift
  code=0
  "$@" > out 2> err || code=$?
  if [ "$code" != "$expected_code" ]; then
    echo "$*: expected exit code $expected_code, but got $code: $(cat out err)"
    exit 1
  fi
}

expect_text() {
  grep -qF -- "$2" "$1" || { echo "expected '$2' in $1, but got: $(cat "$1")"; exit 1; }
}

# Links to the folder above and to the root aren't followed, and a name needn't be UTF-8.
mkdir -p ship/backup
echo steel > ship/hull.txt
echo odd > "ship/$(printf 'a\377\nb')"
ln -s .. ship/up
ln -s / ship/root
cp -a ship copy
mv copy ship/backup/ship
expect_exit 0 "$PROGRAM" ship
expect_text out 'Found 8 files in 4 folders, 3 deep.'
expect_text out 'level 1  redundant  safe to remove'

# The answer is the same however the folder is named.
mv out first
ln -s ship alias
expect_exit 0 "$PROGRAM" alias
diff first out
(cd ship && "$PROGRAM" .) | diff first -

# A report that can't be written exits with 3.
survey_to_full_disk() { "$PROGRAM" ship > /dev/full; }
expect_exit 3 survey_to_full_disk
expect_text err 'untangle: the report is incomplete'

# A pipe isn't opened, which would wait forever.
mkfifo "ship/backup/ship/$(printf 'pipe\033')"
expect_exit 1 "$PROGRAM" ship
expect_text out 'level 1  keep  not all of it could be compared'
expect_text out "level 1  pipe\\x1b: it's a pipe, a socket or a device"
expect_exit 3 survey_to_full_disk  # A lost report matters more than the pipe.

# A name matches byte for byte. A skipped pipe is still reported, but it's no failure.
expect_exit 0 "$PROGRAM" ship --skip "$(printf 'pipe\033')"
expect_text out "level 1  pipe\\x1b: it's a pipe, a socket or a device"
expect_exit 1 "$PROGRAM" ship --skip "$(printf 'a\376\nb')"
expect_text out '4 files have no version'
expect_exit 1 "$PROGRAM" ship --skip "$(printf 'a\377\nb')" --skip up
expect_text out '2 files have no version'

expect_exit 2 "$PROGRAM" missing
expect_text err 'no such file or folder'
