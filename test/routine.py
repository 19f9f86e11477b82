#!/usr/bin/env python3
"""Follows README.md's weekly routine on random real trees that keep changing, until all is moved."""
import contextlib
import datetime
import os
import random
import subprocess
from collections import Counter, namedtuple

from support import attempt, each_seed, make_file, output_of, rows, save

MAX_BYTES, MAX_FILES = 900, 10
# These test the escaping of rows and the order of lists.
NAMES = ["d", " d ", "d\\x41", "d\n", os.fsdecode(b"d\xff"), os.fsdecode(b"d\xc3\xa9"), "-d",
         "d (without subfolders)"]
# A copier that has to guess a folder's mode chooses none of these.
MODES = [0o700, 0o710, 0o750, 0o770]

# Patterns for a plan's headings.
TO_COME, MOVED, DATED = r"Weekend \d+, (\S+)", r"Moved, (\S+)", r"(?:Weekend \d+|Moved), (\S+)"
LEFT_OUT, UNPLACED, PROMISED = "(Left out)", "(Can't place)", "Promised (.*?):"

seen = Counter()  # How often each situation came up.


class Move:
    """The move of the tree at drive/ to new/, as far as it has got."""

    def __init__(self):
        self.saturday = datetime.date(2027, 1, 9)
        self.plan = None  # The latest one, which is also in the file "plan".
        self.left_out = []  # The folders that each run is told to leave out.
        self.done = []  # The option that records last weekend, if it was carried out.
        self.copied = {}  # The date on which each folder was.

    def attempt(self, *options):
        leave_out = [f"--leave-out={folder[:-1]}" for folder in self.left_out]
        return attempt("drive", MAX_BYTES, MAX_FILES, self.saturday, "--ruled-out", "dates",
                       *options, *leave_out)

    def output(self, *options):
        return output_of(self.attempt(*options), exit_codes=(0, 1))

    def next_plan(self):
        return self.output("--keep", "plan", *self.done)

    def adopt(self, plan):
        self.plan = plan
        save("plan", plan)

    def copy(self, paths):
        """Carries out this weekend, given its list."""
        save("list", paths)
        subprocess.run("tar -C drive --null --no-recursion -T - -cf - < list | tar -C new -xpf -",
                       shell=True, check=True)
        today = str(self.saturday)
        self.copied |= {folder: date for folder, date in listed(self.plan, TO_COME).items()
                        if date == today}
        self.done = ["--done", today]

    def skip(self):
        self.done = []

    def is_left_out(self, path):
        return path.startswith(tuple(self.left_out))

    def spared(self):
        """The folders that are to stay on the old drive."""
        return set(filter(self.is_left_out, survey())) - set(self.copied)

    def has_copied_part_of(self, branch):
        return any(folder.startswith(branch) for folder in self.copied)


def survey(top="drive"):
    """Maps each folder's path, with its slash, to the paths of its own files."""
    found = {}
    for at, folders, files in os.walk(top):
        prefix = f"{at}/".removeprefix(f"{top}/")
        links = [name for name in folders if os.path.islink(f"{at}/{name}")]
        found[prefix] = [prefix + name for name in files + links]
    return found


def in_byte_order(paths):
    return sorted(paths, key=os.fsencode)


def listed(plan, pattern):
    """Maps each folder that's listed under a heading like this to the pattern's group."""
    titles, folders = {}, survey()
    for row in rows(plan, pattern):
        for folder in filter(row.covers, folders):
            assert folder not in titles, folder
            titles[folder] = row.title
    return titles


def change(rng, count, copied):
    """Adds, removes and resizes things, but only in folders that haven't been copied."""
    for _ in range(count):
        found = survey()
        folders = in_byte_order(set(found) - set(copied))
        if not folders:
            return
        folder = "drive/" + rng.choice(folders)
        files = in_byte_order("drive/" + name for each in folders for name in found[each])
        plain = [name for name in files if not os.path.islink(name)]
        name, kind = f"{folder}{rng.choice(NAMES)}{rng.randrange(10**9)}", rng.random()
        if kind < 0.25:
            name += rng.choice(NAMES)
            os.mkdir(name)
            os.chmod(name, random.Random(os.fsencode(name)).choice(MODES))
        elif kind < 0.7 or not plain:
            make_file(name, rng.choice([0, 30, 100, 250]))
        elif kind < 0.8:
            os.truncate(rng.choice(plain), rng.choice([0, 200, 400]))
        elif kind < 0.85:
            os.remove(rng.choice(files))
        elif kind < 0.88:
            os.link(rng.choice(plain), name)
        else:
            os.symlink(os.path.relpath(rng.choice(plain), folder), name)


# Checks of the routine itself.


def check_plan(move, closed):
    """What has moved and what's left out are as they should be, and the closed date isn't used."""
    to_come = listed(move.plan, TO_COME)
    assert listed(move.plan, MOVED) == move.copied
    assert set(listed(move.plan, LEFT_OUT)) == move.spared()
    assert not move.spared() & set(to_come)
    assert closed not in to_come.values()


def check_changes(before, after):
    """The changes that are listed are just those that a comparison of the two plans finds."""
    was = listed(before, DATED)
    now = listed(after, DATED) | dict.fromkeys(listed(after, LEFT_OUT), "left out")
    changes = {folder: f"{date}, now {now.get(folder, 'unplaced')}"
               for folder, date in was.items() if now.get(folder) != date}
    assert listed(after, PROMISED) == changes
    seen.update(changed=len(changes), kept=len(was) - len(changes),
                dropped=sum(text.endswith("left out") for text in changes.values()))


def checked_list(move, date):
    """Returns a weekend's list, once it's found to have just what the plan gives that weekend,
    and the folders above that which no earlier weekend copies."""
    found, dates = survey(), listed(move.plan, DATED)
    folders = [folder for folder, given in dates.items() if given == date]
    above = [head for head in found if any(folder.startswith(head) for folder in folders)
             and (head not in dates or dates[head] > date)]
    files = [name for folder in folders for name in found[folder]]
    paths = move.output("--keep", "plan", "--list", date)
    expected = in_byte_order(files + [folder[:-1] or "." for folder in folders + above])
    assert paths == "".join(path + "\0" for path in expected)
    stats = [os.lstat("drive/" + name) for name in files]
    names = Counter(stat.st_ino for stat in stats)
    assert all(names[stat.st_ino] == stat.st_nlink for stat in stats), "names were parted"
    assert sum({stat.st_ino: stat.st_size for stat in stats}.values()) <= MAX_BYTES
    assert len(files) <= MAX_FILES
    return paths


def check_modes():
    """Each folder that's on the new drive so far has the mode that it has on the old one."""
    for folder in survey("new"):
        assert os.stat("new/" + folder).st_mode == os.stat("drive/" + folder).st_mode, folder


def check_ending(move):
    """Just the copied folders' files have arrived, and each other folder has a reason to stay."""
    found = survey()
    arrived = {name for names in survey("new").values() for name in names}
    assert arrived == {name for folder in move.copied for name in found[folder]}
    assert set(move.copied) | move.spared() | set(listed(move.plan, UNPLACED)) == set(found)


# Checks of runs that are made while a folder is out of sight.


class Mishap(namedtuple("Mishap", "folder mode")):
    """A folder has this mode for a while, or with none it's away, as if it weren't mounted."""

    def hides(self, path):
        """Whether a survey fails to find the folder at this path."""
        levels_found = {None: 0, 0: 1, 0o111: 1, 0o444: 2}[self.mode]
        below = path.removeprefix(self.folder).count("/")
        return path != "" and path.startswith(self.folder) and below >= levels_found

    @contextlib.contextmanager
    def happening(self):
        at = ("drive/" + self.folder)[:-1]
        usual = os.stat(at).st_mode
        if self.mode is None:
            os.rename(at, "away")
            os.makedirs("drive", exist_ok=True)
            yield
            os.rename("away", at)
        else:
            os.chmod(at, self.mode)
            yield
            os.chmod(at, usual)


def some_mishaps(rng, move):
    """Draws from all but those that are refused for hiding a left-out or a copied folder."""
    folders = in_byte_order(survey())
    mishaps = [Mishap(folder, None) for folder in folders] + [
        Mishap(folder, rng.choice([0, 0o111, 0o444])) for folder in folders[1:]
        if not move.has_copied_part_of(folder)]
    mishaps = [mishap for mishap in mishaps if not any(map(mishap.hides, move.left_out))]
    return rng.sample(mishaps, min(len(mishaps), 6))


def check_locking_each_folder(move):
    """While a folder can't be read, there's a plan just if nothing in its branch has been copied."""
    for folder in in_byte_order(survey())[1:]:
        mishap = Mishap(folder, 0)
        if any(map(mishap.hides, move.left_out)):
            continue  # A left-out folder has to be found.
        with mishap.happening():
            run = move.attempt("--keep", "plan", *move.done)
        if move.has_copied_part_of(folder):
            assert (run.exit_code, run.stdout) == (2, "") and "make it readable" in run.stderr
            seen.update(refused=1)
        else:
            assert run.exit_code in (0, 1) and listed(run.stdout, MOVED) == move.copied
            seen.update(allowed=1)


def check_plan_during(mishap, move):
    with mishap.happening():
        during, found = move.next_plan(), survey()
    check_moved_during(mishap, move, during, found)
    check_promises_during(mishap, move, during)


def check_moved_during(mishap, move, during, found):
    """Whatever is out of sight for one run, the paths that count as moved are those copied."""
    was = [row for row in rows(move.plan, DATED) if row.title in move.copied.values()]
    now = rows(during, MOVED)
    assert [row.without_figures() for row in now] == [row.without_figures() for row in was], mishap
    assert ("\nAlready moved " in during) == bool(was)
    others = rows(during, "(Weekend|Left out|Can't place|Promised)")
    for row in now:
        assert int(row.count) == sum(len(found[each]) for each in found if row.covers(each))
        assert not any(other.covers(row.path) for other in others), (mishap, row)
        if mishap.hides(row.path):
            assert row.size == "0 B"
            seen.update(gone=1)

    save("during", during)
    assert listed(move.output("--keep", "during"), MOVED) == move.copied


def check_promises_during(mishap, move, during):
    """No promise is dropped unlisted because a folder can't be read."""
    changes, now = rows(during, PROMISED), listed(during, DATED)
    for folder, date in listed(move.plan, DATED).items():
        if mishap.mode is not None and now.get(folder) != date:
            assert any(row.title.startswith(date) and row.covers(folder) for row in changes), mishap

    hidden = [row for row in rows(move.plan, TO_COME)
              if mishap.mode is not None and mishap.hides(row.path)]
    expected = [row._replace(size="?", count="?", title=row.title + (
        ", now left out" if move.is_left_out(row.path) else ", now unplaced")) for row in hidden]
    assert sorted(row for row in changes if mishap.hides(row.path)) == sorted(expected), mishap
    assert all(f"\nPromised {row.title}: at least " in during for row in expected)
    assert changes == sorted(changes, key=lambda row: (row.title, os.fsencode(row.path).split(b"/")))
    seen.update(hidden=len(hidden))


def check_lists_during(mishap, move, lists):
    """Whatever is out of sight, no list lacks the folder of one of its rows."""
    for date, usual in lists.items():
        given = rows(move.plan, rf"Weekend \d+, ({date})")
        with mishap.happening():
            run = move.attempt("--keep", "plan", "--list", date)
        if missing := [row.shown for row in given if mishap.hides(row.path)]:
            assert (run.exit_code, run.stdout) == (2, ""), (mishap, date)
            assert any(f" {shown}," in run.stderr for shown in missing), run.stderr
            seen.update(unlisted=1)
        elif run.exit_code == 0:
            assert {row.path[:-1] or "." for row in given} <= set(run.stdout.split("\0"))

        # Less of the drive can only change another weekend by letting an unplaced folder in.
        is_elsewhere = not missing and not any(row.covers(mishap.folder) for row in given)
        if mishap.mode is None and is_elsewhere and "\nCan't place" not in move.plan:
            assert (run.exit_code, run.stdout) == (0, usual), (mishap, date)
            seen.update(unaffected=1)


# The routine.


def start(rng):
    """Makes a drive and its first plan, and then rules out a date, which is returned too."""
    os.mkdir("drive", 0o750)
    os.mkdir("new")
    change(rng, 70, copied={})
    save("dates", "")
    move = Move()
    move.adopt(move.output())
    assert move.next_plan() == move.plan
    closed = str(move.saturday + datetime.timedelta(7 * rng.randrange(1, 4)))
    save("dates", closed)
    return move, closed


def update_plan(move, closed, mishap_rng):
    for mishap in some_mishaps(mishap_rng, move):
        check_plan_during(mishap, move)
    before = move.plan
    move.adopt(move.next_plan())
    check_changes(before, move.plan)
    check_plan(move, closed)


def make_lists(move, mishap_rng):
    """Returns the list of each weekend that's to come, by its date."""
    lists = {date: checked_list(move, date) for date in set(listed(move.plan, TO_COME).values())}
    for mishap in some_mishaps(mishap_rng, move):
        check_lists_during(mishap, move, lists)
    return lists


def spend_week(move, lists, rng):
    """Now and then a weekend is missed. The drive only changes in January, so that the move ends."""
    if str(move.saturday) in lists and rng.random() < 0.85:
        move.copy(lists[str(move.saturday)])
        check_modes()
    else:
        move.skip()
    move.saturday += datetime.timedelta(7)
    if move.saturday.month == 1:
        change(rng, 8, move.copied)


def carry_through(rng, mishap_rng, leaves_out):
    move, closed = start(rng)
    while True:
        if leaves_out:
            if len(move.left_out) < 2:
                move.left_out.append(rng.choice(in_byte_order(survey())[1:]))
            check_locking_each_folder(move)
        update_plan(move, closed, mishap_rng)
        if not listed(move.plan, TO_COME):
            break
        spend_week(move, make_lists(move, mishap_rng), rng)
    check_ending(move)


for seed in each_seed(35):
    carry_through(random.Random(seed), random.Random(1000 + seed), leaves_out=seed >= 25)
assert seen["changed"] > 100 and seen["kept"] > 100, f"too little was tried: {seen}"
assert min(seen["dropped"], seen["refused"], seen["allowed"]) > 10, f"too little was tried: {seen}"
assert min(seen["unlisted"], seen["unaffected"], seen["gone"]) > 100, f"too little was tried: {seen}"
assert seen["hidden"] > 50, f"too little was tried: {seen}"
