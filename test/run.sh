#!/bin/sh
# Runs the built program, $PROGRAM, on what only a real disk has.
set -eu

# Plans the drive $2 into the file $3, and checks that the exit code is $1.
plan() {
  code=0
  "$PROGRAM" "$2" --max-bytes 1kB --max-files 3 --from 2027-01-06 > "$3" 2> err || code=$?
  [ "$code" = "$1" ] || { echo "expected exit code $1, but got $code: $(cat err)"; exit 1; }
}

expect_text() {
  grep -qF -- "$1" out || { echo "expected '$1', but got: $(cat out)"; exit 1; }
}

mkdir -p drive/a drive/b
printf 12345 > drive/a/f
ln drive/a/f drive/b/g
mkfifo drive/b/pipe  # Opening this would hang.
plan 0 drive out
expect_text 'Scheduled 5 B in 3 files over 1 weekend'

# A sparse file counts at its full size, and an odd name can't forge a line.
odd=$(printf 'x\nWeekend 9\377')
mkdir "drive/$odd"
truncate -s 1G "drive/$odd/sparse"
ln -s "../$odd/sparse" drive/a/link
find drive -printf '%p %s %n %T@ %C@\n' > before
plan 1 drive out
expect_text '1.1 GB          1  x\x0aWeekend 9\xff/'
expect_text 'together          1  a/ + x\x0aWeekend 9\xff/'

# Planning changed nothing.
find drive -printf '%p %s %n %T@ %C@\n' | cmp before -

# The drive can be named through a link.
ln -s drive shortcut
plan 1 shortcut again
cmp out again

plan 2 missing out
plan 3 drive /dev/full
