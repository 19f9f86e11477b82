#!/bin/sh
# Runs the built program, $PROGRAM, on a small real tree.
set -eu

mkdir -p drive/a drive/b
printf 12345 > drive/a/f
ln drive/a/f drive/b/g
mkfifo drive/b/pipe  # Opening this would hang.
"$PROGRAM" drive --max-bytes 5 --max-files 3 --from 2027-01-06 > out
grep -qF 'Scheduled 5 B in 3 files over 1 weekend' out
