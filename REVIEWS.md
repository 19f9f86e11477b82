# Reviews

## 2027-01-07, of 7ed0ef8

I tried the built program on real trees: odd names in `--leave-out`, kept plans and `tar`; odd sizes
and dates; a plan that's cut at each byte, doubled, piped in or given CR LF; a tree 3,000 deep; and
folders that become unreadable or go missing at each step of the weekly routine. About 19,000 random
trees went through three weeks of changes, with links, last dates, ruled-out dates and left-out
folders. A separate checker found no fault in their limits, dates, lists, broken links, or rules 9
to 11, 14 and 15. All of those trees were readable. A drive of 362,000 files in 104,000 folders, with
60,000 links, 2,000 left-out folders and 3,000 ruled-out lines, took at most 4 seconds. I didn't try
real mounts, or changes during a survey.

Below, `plan` is `weekends drive --max-bytes 100 --max-files 10`, run without root's power to read
any folder.

### Bugs

**1. `--list` silently omits a folder that's hidden in an unreadable one. It's then recorded as
moved, and is never copied.**

    mkdir -p drive/a/x drive/b
    truncate -s 60 drive/a/own; truncate -s 70 drive/a/x/paper; truncate -s 30 drive/b/note
    plan --from 2027-01-06 > friday.txt   # a/x/ and b/ on 01-09, and a/'s own files on 01-16
    chmod 0 drive/a
    plan --from 2027-01-06 --keep friday.txt --list 2027-01-09
    chmod 755 drive/a
    plan --from 2027-01-11 --keep friday.txt --done 2027-01-10

- Right answer: the list is refused with exit code 2. By rule 13, it's only printed if it has just
  the folders that the kept plan's rows give that weekend, and README.md promises the same. a/x hasn't
  gone, and the survey knows that it couldn't read a.
- What it did: it listed `.`, `b` and `b/note`, with exit code 0 and no warning. The last command put
  a/x/ under "Moved", with no "More files" section. I followed the routine to its end. The last plan
  said "Already moved 160 B in 3 files" and exited with 0, but a/x/paper wasn't on the new drive.
- The list is also short if a has mode 444 or 111, or the row's folder is deeper inside it.

**2. A folder that's hidden in the same way loses its weekend, and no change is listed.** Take the
drive above, with a/own at 160 bytes, so that a/ has no promise. Make friday.txt, which gives a/x/ to
2027-01-09. Then `chmod 0 drive/a`, and run `plan --from 2027-01-06 --keep friday.txt`.

- Right answer: a "Promised 2027-01-09, now unplaced" section that covers a/x, as there is when the
  promised folder is itself unreadable. Rule 11 and README.md say that each change is listed, and the
  routine relies on that to tell a/x's owners.
- What it did: it listed a/ as of unknown size, and printed no "Promised" section. a/x/ and its
  promise are in the new plan nowhere. With `--leave-out a`, there's no "now left out" either, and
  the exit code is 0. If a/ does have a promise, only a/'s own date is listed.

### For the owner to decide

I saw each of these. They follow from the tickets, NOTES.md or README.md, but could hurt a user.

1. **One run on an empty mount point can mark the whole drive as moved.** The top has 90 bytes, a/ 80
   and b/ 70, so they get a weekend each, with the top first. Run `--done 2027-01-10` while the drive
   is an empty folder, as if it weren't mounted. The row widens to "Moved ... ./". Once the drive is
   back, keeping that plan says that all 240 bytes have moved, and exits with 0. "More files than
   were moved" appears once, and never again. Should a moved row be allowed to widen?
2. **A left-out folder can turn into a moved one in the same way.** Leave out a/bin, move a/'s own
   files, and let a/bin be deleted for one run, which then has to drop the option. When it's back, it's
   under "Moved" despite `--leave-out a/bin`, and under "More files", which one is told to copy by hand.
3. **A folder that's away for one run is forgotten.** If it had moved, it's scheduled again when it
   returns, which could overwrite newer work on the new drive. If it's only away during `--list`, the
   list lacks it, as in bug 1.
4. **The routine can expose a private folder's contents.** If exams/ has mode 700 and exams/maths/
   moves first, the list doesn't have exams. README.md's `tar` creates it with mode 755 under the
   usual umask, so anyone can read the papers on the new drive until exams/ itself moves.
5. **Leaving out a recycle bin gives up the links to the folders above it.** office/dept leads to
   dept/, and they move together. With `--leave-out dept/bin`, they're given different weekends, though
   they'd fit in one. The link is listed as broken with no end, when it really works after both move.
6. **An unreadable left-out folder can still cause exit code 1.** With lost+found left out, a folder
   is unplaced if one of its files has a hard link outside the drive. So is a folder with a hard link
   into a left-out one, which is NOTES.md's first open question.
7. **A file that's added to a done row while another is removed** counts as moved, with no warning.
8. **A ruled-out path through a link in an unreadable folder protects nothing.** With lock/e leading
   to exams/, and lock of mode 111, `2027-01-09 lock/e` is accepted and exams/ moves on that day.
