# Notes

## Rules that must always hold
1. Every surveyed file is in exactly one weekend, past or to come, or on the list of what's left out,
   or on the list of what can't be placed.
2. Names that share one file move on the same weekend, or all stay.
3. No weekend to come has more bytes or more files than its limits.
4. A folder of unknown size is never scheduled, and never counts as moved.
5. Nothing is scheduled on a date that was ruled out for it, or outside the dates given.
6. Every symbolic link that the moves will break is listed, with when it breaks and when it's mended.
7. Planning changes nothing on the drive.
8. The reason given for a folder that can't be placed is true of the final plan.
9. With `--until` or `--keep`, no symbolic link is broken that one move would keep. That move takes
   the folders that the link needs, with all that hard links and working links tie to them, to one
   weekend up to any last date, in use or new, that's open to them all and has room. It leaves kept
   promises and moved folders alone. This doesn't cover a link that needs something that's left
   out or can't be placed, and passing a folder by `..` only gets a best effort.
10. A promise is kept unless its folder is left out or can't be placed, or its weekend is no longer
    open to it, or has no room for it beside the promises that are kept. Folders that hard links tie
    count as one, and share the latest of their promises. If one's leaving makes enough room, only
    one leaves.
11. Every folder whose weekend differs from its row's in the kept plan is listed. So is a promised
    row whose folder may be hidden, so no promise is dropped unlisted because a folder can't be read.
12. Only `--done` changes which paths count as moved, whatever is missing on a run, and nothing that
    has moved is scheduled again. Every done row is in the new plan with the same path and reach, and
    no other row covers its folder. So no plan is printed while a done row covers a folder of unknown
    size, or its folder may be hidden in one.
13. Each scheduled file is in exactly one weekend's list, and a list is only printed if it moves just
    the folders that the kept plan's rows give that weekend. So there's none while the folder of one
    of those rows is hidden or has gone.
14. While the drive and the options are unchanged, keeping a plan that was made without `--keep`
    prints it again, byte for byte.
15. A folder that `--leave-out` names, or that's below one, is never scheduled and is in no weekend's
    list. It's listed as left out unless it has moved, and nothing else is.
16. No list leaves the copier to guess a folder's permissions. It has each folder above the weekend's
    own, once and without its files, unless that folder has moved, or the kept plan and the new one
    both give it an earlier weekend.

## Other rules

### The survey
- Every name counts as one file, including links, pipes and devices. Folders don't count.
- A file's bytes are its full length, even if it's sparse, and count once however many names it has.
  They're shown in the folder of its first name, in the byte order of a walk.
- Names share a file if they have one disk and inode number, and either the file had more names to
  find or its size and time of writing are the same. Otherwise the number was reused for a new file.
- The survey enters disks that are mounted in the drive, and never follows a symbolic link.
- A folder's size is unknown if it can't be listed, or one of its entries can't be examined. Its
  parent's own files and its readable subfolders can still move. Links inside it may go unlisted.
  A link whose path goes on inside it is listed as one that may break on any weekend.

### What can't be placed
- One folder's files aren't divided. A folder whose own files exceed a limit can't be placed, and nor
  can folders that hard links tie into more than a weekend's worth.
- A file with names that the survey didn't find moves, with a warning, if every folder was read. If
  not, even a left-out one, a name may be hidden there. The file's folders are then held back, unless
  they've moved already.
- A folder that hard links tie to a left-out one is given that reason before any other, unless its
  own size is unknown.
- A folder that's left out or can't be placed splits its parent's branch. It doesn't hold back a
  symbolic link that needs it, which is listed as broken with no end.

### Packing
- Symbolic links are kept where the limits and dates allow, starting with the folders that the most
  links tie. Whole branches come after that, and few weekends last.
- A symbolic link that can't be kept with all that it needs isn't kept with a part of it.
- A piece goes to a weekend that's already in use before a new one, even if the new one is earlier.
- Folders wait for a neighbour's ruled-out dates if that keeps a branch whole or saves a weekend.
  `--until` is the only limit on the wait.
- If splitting branches and parting symbolic links still leaves something without room by `--until`,
  only the pieces that found no room are split.
- Room that's freed by keeping a link goes to folders that had none.

### Symbolic links
- A symbolic link needs its target, any links on the way, and all of a folder that it leads to, even
  the folders in that branch that hold no file.
- A folder that a link's path only enters and leaves by `..` just has to exist. It exists on the new
  drive once any of its branch has moved, and on the old one until all has. The plan says "any of".
- When folders move to keep a link, one that passes a branch by `..` takes one folder of that branch
  along, unless leaving it breaks fewer links in all. If none moved with it, the move may break it.
- An absolute link into the drive is treated like a relative one. The drive is taken to keep its
  path, or the mover to rewrite such links.
- Outside the drive, a link's path is judged by its spelling. It comes back in only by the drive's
  real path, the absolute path that it was given as, or an `--alias`. If it spells several, the
  longest counts. An alias that would hide one of the drive's own names is ignored.

### Ruled-out dates and `--leave-out`
- A weekend is a Saturday and its Sunday. Ruling out either day rules out both.
- A line of a ruled-out file ends with LF, CR LF or CR.
- A ruled-out folder is relative to the drive's top, or absolute. One that doesn't exist is an error.
- `--leave-out` takes a name with any spaces around it. If that's a symbolic link, the folder that it
  leads to is left out, and the link is planned like any other file.

### Plans, and keeping them
- In the plan, a backslash is `\\`, and control characters and bytes that aren't UTF-8 are `\xNN`.
- A kept plan is bad input if two of its rows cover one folder, even one that has gone, or if it has
  fewer weekends or files in its rows than its summary says, as when it was cut short.
- A row names a folder by its path. One that was renamed is new, and one that was replaced by a
  symbolic link has gone. A folder that couldn't be placed has no promise.
- A row's folder may be hidden if the last folder that was found on its path is of unknown size.
  Otherwise it has gone. A hidden folder's lost promise is listed once, and only under "Promised",
  so the folder is planned like a new one when it's back.
- If tied folders can't have the latest of their promises, the earlier ones count for nothing.
- Of the folders whose leaving makes enough room, the one that leaves is one that breaks no link,
  then one that has another weekend open to it, and then the smallest. If none is enough, the
  largest leave first, and any that fit after all come back.
- A folder with no promise joins the promised folders that it's linked to, or else the rest of its
  branch, if their weekend has room.
- Done rows are in the order of a walk, whether or not their folders are found. "Already moved" is
  printed whenever there's a done row.
