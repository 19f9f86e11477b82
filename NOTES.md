# Notes

## Open questions
- **May the files of one folder be divided between weekends?** The spec plans in folders, so they
  aren't. A folder whose own files exceed a limit can't be placed, and nor can folders that hard
  links tie into more than a weekend's worth.
- **Does a team rule out a date for everyone, or for its own folders?** Either can be written.
- **What if a file has names that the survey didn't find?** If every folder was read, they're
  outside the drive, so the file moves and the plan warns of it. If not, one may be in a folder that
  can't move, so the file's folders are held back too.

## Rules that must always hold
1. Every surveyed file is in exactly one weekend, or on the list of what can't be placed.
2. Names that share one file move on the same weekend, or all stay.
3. No weekend has more bytes or more files than its limits.
4. A folder of unknown size is never scheduled.
5. Nothing moves on a date that was ruled out for it, or outside the dates given.
6. Every symbolic link that the moves will break is listed, with when it breaks and when it's mended.
7. Planning changes nothing on the drive.
