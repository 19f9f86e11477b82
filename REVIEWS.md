# Reviews

## 2027-01-07, of 7ed0ef8

I tried the built program on real trees: odd names in `--leave-out`, kept plans and `tar`; odd sizes
and dates; a plan that's cut at each byte, doubled, piped in or given CR LF; a tree 3,000 deep; and
folders that become unreadable or go missing at each step of the weekly routine. About 19,000 random
trees went through three weeks of changes, with links, last dates, ruled-out dates and left-out
folders. A separate checker found no fault in their limits, dates, lists, broken links, or rules 9
to 11, 14 and 15. All of those trees were readable. A drive of 362,000 files in 104,000 folders, with
60,000 links, 2,000 left-out folders and 3,000 ruled-out lines, took at most 4 seconds. I didn't try
real mounts, or changes during a survey.

Below, `plan` is `weekends drive --max-bytes 100 --max-files 10`, run without root's power to read
any folder.

### Bugs

**1. `--list` silently omits a folder that's hidden in an unreadable one. It's then recorded as
moved, and is never copied.**

    mkdir -p drive/a/x drive/b
    truncate -s 60 drive/a/own; truncate -s 70 drive/a/x/paper; truncate -s 30 drive/b/note
    plan --from 2027-01-06 > friday.txt   # a/x/ and b/ on 01-09, and a/'s own files on 01-16
    chmod 0 drive/a
    plan --from 2027-01-06 --keep friday.txt --list 2027-01-09
    chmod 755 drive/a
    plan --from 2027-01-11 --keep friday.txt --done 2027-01-10

- Right answer: the list is refused with exit code 2. By rule 13, it's only printed if it has just
  the folders that the kept plan's rows give that weekend, and README.md promises the same. a/x hasn't
  gone, and the survey knows that it couldn't read a.
- What it did: it listed `.`, `b` and `b/note`, with exit code 0 and no warning. The last command put
  a/x/ under "Moved", with no "More files" section. I followed the routine to its end. The last plan
  said "Already moved 160 B in 3 files" and exited with 0, but a/x/paper wasn't on the new drive.
- The list is also short if a has mode 444 or 111, or the row's folder is deeper inside it.

**2. A folder that's hidden in the same way loses its weekend, and no change is listed.** Take the
drive above, with a/own at 160 bytes, so that a/ has no promise. Make friday.txt, which gives a/x/ to
2027-01-09. Then `chmod 0 drive/a`, and run `plan --from 2027-01-06 --keep friday.txt`.

- Right answer: a "Promised 2027-01-09, now unplaced" section that covers a/x, as there is when the
  promised folder is itself unreadable. Rule 11 and README.md say that each change is listed, and the
  routine relies on that to tell a/x's owners.
- What it did: it listed a/ as of unknown size, and printed no "Promised" section. a/x/ and its
  promise are in the new plan nowhere. With `--leave-out a`, there's no "now left out" either, and
  the exit code is 0. If a/ does have a promise, only a/'s own date is listed.

### For the owner to decide

I saw each of these. They follow from the tickets, NOTES.md or README.md, but could hurt a user.

1. **One run on an empty mount point can mark the whole drive as moved.** The top has 90 bytes, a/ 80
   and b/ 70, so they get a weekend each, with the top first. Run `--done 2027-01-10` while the drive
   is an empty folder, as if it weren't mounted. The row widens to "Moved ... ./". Once the drive is
   back, keeping that plan says that all 240 bytes have moved, and exits with 0. "More files than
   were moved" appears once, and never again. Should a moved row be allowed to widen?
2. **A left-out folder can turn into a moved one in the same way.** Leave out a/bin, move a/'s own
   files, and let a/bin be deleted for one run, which then has to drop the option. When it's back, it's
   under "Moved" despite `--leave-out a/bin`, and under "More files", which one is told to copy by hand.
3. **A folder that's away for one run is forgotten.** If it had moved, it's scheduled again when it
   returns, which could overwrite newer work on the new drive. If it's only away during `--list`, the
   list lacks it, as in bug 1.
4. **The routine can expose a private folder's contents.** If exams/ has mode 700 and exams/maths/
   moves first, the list doesn't have exams. README.md's `tar` creates it with mode 755 under the
   usual umask, so anyone can read the papers on the new drive until exams/ itself moves.
5. **Leaving out a recycle bin gives up the links to the folders above it.** office/dept leads to
   dept/, and they move together. With `--leave-out dept/bin`, they're given different weekends, though
   they'd fit in one. The link is listed as broken with no end, when it really works after both move.
6. **An unreadable left-out folder can still cause exit code 1.** With lost+found left out, a folder
   is unplaced if one of its files has a hard link outside the drive. So is a folder with a hard link
   into a left-out one, which is NOTES.md's first open question.
7. **A file that's added to a done row while another is removed** counts as moved, with no warning.
8. **A ruled-out path through a link in an unreadable folder protects nothing.** With lock/e leading
   to exams/, and lock of mode 111, `2027-01-09 lock/e` is accepted and exams/ moves on that day.

## 2027-01-07, a second review, of 139717a

I looked where the first review didn't, and found one more bug, which is about speed. The program is
unchanged, so the two above are still open.

These showed no fault:
- About 31,000 random trees, with folders of mode 0, 111 or 444, roundabout links, ruled-out dates and
  left-out folders, followed through their weekly lists and `--done`. A separate checker tried the
  limits, dates, hard links, lists, moved totals and rule 14. The trees didn't change on the way.
- About 16,000 plans, each then kept, while three processes made, renamed, linked, locked and removed
  things on the drive. None panicked, was refused, or lost the branch that was left alone.
- Every Unicode character and every byte in folder names, through `--keep`, `--list` and `--done`.
- /dev, which has other mounts inside it, and a tree 100 deep with only 20 open files allowed.
- Ruled-out files with a byte order mark, in UTF-16, from a pipe or with mistyped ranges, and empty
  or repeated options.
- A folder of 500,000 files, with 90,000 folders hard-linked to it, which took 2 seconds.

I made no mounts of my own, and didn't run `tar` as an ordinary user.

### Bugs

**1. Planning takes minutes if many folders reach a large branch through one shortcut.** Here, each
of 10,000 home folders links to `papers`, which is a link in the top to exams/.

    python3 - <<'END'
    import os
    for n in range(200_000): os.makedirs(f'drive/exams/{n // 100}/{n % 100}')
    for n in range(10_000):
        os.makedirs(f'drive/home/{n}')
        os.symlink('../../papers', f'drive/home/{n}/papers')
    os.symlink('exams', 'drive/papers')
    END
    truncate -s 950GB drive/exams/scans; truncate -s 60GB drive/backup
    weekends drive --max-bytes 1TB --max-files 200000 --from 2027-01-06

- Right answer: a plan in a few seconds. README.md gives 8 seconds for a million files. With a warm
  cache, this drive takes 2 seconds if backup has 40 GB, or if the links lead straight to `../../exams`.
- What it did: it took 103 and 105 seconds in two runs, and printed nothing meanwhile.
- Dates can do it too. Leave out the two large files, rule out `2027-01-01..2027-02-28 exams` and
  `2027-03-01..2027-06-30 home`, and add `--until 2027-06-30`. That took 113 seconds, and 1.4 without
  `--until`. With half as many folders and links it took 32, so the time grows about as their product.
- With those dates, links to `../../exams/../office/f`, which only pass the branch, took 33 seconds.

### For the owner to decide

I saw each of these. `plan` is as in the first review.

1. **With `--until`, the last weekend can't be recorded.** Make a plan with `--until 2027-01-10`, and
   keep it with the same option and `--done 2027-01-10 --from 2027-01-11`. It's refused, as "there's no
   whole weekend from --from to --until", and an earlier `--from` is refused too. Dropping `--until`
   works, but neither the message nor README.md says so. That run is the only one that would report
   the last weekend's "More files than were moved".
2. **README.md's `tar` drops access control lists, which can open a private file.** Take a file of
   mode 600, with an ACL that lets one other user read and write it. Its copy has no ACL and mode 660,
   so that user loses access and the file's whole group gains it, with no warning.
3. **A file that can't be read is scheduled, and the routine's copy succeeds without it.** With a
   file of mode 0, the first `tar` complains, but the pipeline exits with 0. `--done` then counts the
   file as moved. README.md only asks for a user who can read every folder.
4. **A plan that's cut inside its last weekend row can be accepted, and cover more than it did.** Let
   a/ have 60 bytes and a/x/ 160, which is too large. Cut the plan just before " (without subfolders)"
   in a/'s row, and keep it with `--done`. All 220 bytes are "Moved", and the exit code is 0. "More
   files than were moved" does list a/. Should a plan with no final newline be refused?
5. **A team's links can be broken for all of the dates that it ruled out.** exams/ has 60 bytes and a
   link to a file of 70 in store/. With `2027-01-01..2027-06-30 exams`, store/ moves on 9 January, and
   the link is broken until 4 July. The plan lists the link, but doesn't say that this falls in the
   ruled-out dates. Moving store/ in July would have broken it for just a week.
6. **Removing a moved folder from the old drive hides the links that the move broke.** b/l leads to
   a/f, and is listed as broken from 2027-01-09 to 2027-01-17. Once a/ has moved and been removed, the
   next plan says "The moves break 0 of 1" and calls the link "already broken", with no date for its
   mending. Its owners could take it for a dead link.
7. **A link that's left in a moved folder's place is scheduled over that folder.** After a/ has moved,
   replace it by a link to its new home. If the top's own files are still to move, their list has
   `a`, so the copier is told to put the link where the moved folder is. `tar` refuses with "File
   exists". A copier that replaces folders would delete the only copy, though I didn't try one.

## Since those reviews

The ticket "Don't lose track of folders that are out of sight" fixed both of the first review's bugs,
its points 1 to 4, and the second review's point 1. The second review's bug is still open.
