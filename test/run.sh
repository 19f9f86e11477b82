#!/bin/sh
# Runs the built program, $PROGRAM, on a small real tree.
set -eu

mkdir -p drive/a drive/b
printf 12345 > drive/a/f
ln drive/a/f drive/b/g
mkfifo drive/b/pipe  # Opening this would hang.
"$PROGRAM" drive > out
grep -qF 'Surveyed 5 B in 3 files' out
