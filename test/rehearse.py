#!/usr/bin/env python3
"""Plans random real trees, carries each printed plan out, and asks the kernel what happened."""
import datetime
import os
import random
import re
from collections import Counter
from decimal import ROUND_HALF_UP, Decimal

from support import attempt, each_seed, make_file, output_of, parse_row, save, sections, summary

MAX_BYTES, MAX_FILES = 1000, 12
OLD, NEW, ALIAS = "old/drive/", "new/drive/", "old/alias"


class Drive:
    """A random tree at OLD. Its folders and other names are paths below that."""

    def __init__(self, rng, leaves_out):
        self.folders, self.names = [""], []
        for side in OLD, NEW:
            os.makedirs(side)
            os.symlink("drive", side + "../alias")
        for n in range(rng.randint(1, 25)):
            self.folders.append(f"{rng.choice(self.folders)}d {n}/")
            os.mkdir(OLD + self.folders[-1])
        self.locked = rng.sample(self.folders[1:], rng.randrange(2))
        # The links whose way can't be known, since they're locked away or lead through one that is.
        self.untraceable = set()
        # The links whose path goes on inside a locked folder, to a link or to anything else.
        self.entering = set()
        plain = []
        for n in range(rng.randint(1, 70)):
            name, kind = f"{rng.choice(self.folders)}f{n}", rng.random()
            if kind < 0.65 or not plain:
                make_file(OLD + name, rng.choice([0, 30, 100, 250, 600]))
                plain.append(name)
            elif kind < 0.72:
                os.link(OLD + rng.choice(plain), OLD + name)
            else:
                self.add_link(rng, name)
            self.names.append(name)
        if rng.random() < 0.2:
            os.link(OLD + rng.choice(plain), "outside")
        # What a survey can see, in the order of its walk.
        self.seen = {name: os.lstat(OLD + name)
                     for name in sorted(self.names, key=lambda name: name.split("/"))
                     if not self.is_locked(name)}
        self.found = [f for f in self.folders if f in self.locked or not self.is_locked(f)]
        self.left_out = rng.choices(self.found, k=2) if leaves_out else []

    def load(self, folders):
        """The bytes and files in these folders. A file's bytes go with its first name."""
        firsts = {stat.st_ino: name for name, stat in reversed(self.seen.items())}.values()
        return (sum(self.seen[name].st_size for name in firsts if folder_of(name) in folders),
                sum(folder_of(name) in folders for name in self.seen))

    def tied_to(self, folder):
        """The folder, and all that a chain of hard links leads to from it."""
        tied, more = set(), {folder}
        while more:
            tied |= more
            files = {stat.st_ino for name, stat in self.seen.items() if folder_of(name) in tied}
            more = {folder_of(name) for name in self.seen if self.seen[name].st_ino in files} - tied
        return tied

    def is_locked(self, path):
        return path.startswith(tuple(self.locked))

    def is_left_out(self, path):
        return path.startswith(tuple(self.left_out))

    def add_link(self, rng, name):
        target = rng.choice(self.names + self.folders + ["missing"])
        if self.is_locked(name) or target in self.untraceable:
            self.untraceable.add(name)
        if (self.is_locked(target) and target not in self.locked) or target in self.entering:
            self.entering.add(name)
        steps, at = [], OLD + folder_of(name)
        if rng.random() < 0.3:
            # Extra slashes keep a link's size, and so the plan, the same wherever this is run.
            absolute = [os.path.abspath(top).rjust(120, "/") for top in (OLD, ALIAS)]
            steps, at = [rng.choice(absolute + [os.path.relpath("old", at) + "/drive"])], OLD
        while rng.random() < 0.3:
            stop = OLD + rng.choice(self.detours())
            steps.append(os.path.relpath(stop, at))
            at = os.path.realpath(stop)
        os.symlink("/".join(steps + [os.path.relpath(OLD + target, at)]), OLD + name)

    def detours(self):
        """The folders that the survey can see, and the links that it can follow to them."""
        return [path for path in self.folders + self.names
                if os.path.isdir(OLD + path) and path not in self.untraceable
                and not self.is_locked(os.path.relpath(os.path.realpath(OLD + path), OLD))]


def folder_of(name):
    return name[: name.rfind("/") + 1]


def size_text(size):
    # The library rounds a float, so 1,450 bytes are 1.4 kB and 1,250 are 1.3 kB.
    kilobytes = Decimal(size / 1000).quantize(Decimal("0.1"), ROUND_HALF_UP)
    return f"{size} B" if size < 1000 else f"{kilobytes} kB"


def count_text(count, noun):
    return f"{count} {noun}{'s' * (count != 1)}"


def load_text(load):
    return f"{size_text(load[0])} in {count_text(load[1], 'file')}"


def total_text(drive, folders):
    return "at least " * any(map(drive.is_locked, folders)) + load_text(drive.load(folders))


def checked_folders(drive, heading, lines):
    """Returns the folders that a section lists, once its bytes and counts are found true."""
    listed = []
    for row in map(parse_row, lines):
        assert row.path in drive.folders, row
        covered = [folder for folder in drive.folders if row.covers(folder)]
        load = drive.load(covered)
        expected = ("?", "?") if row.path in drive.locked else (size_text(load[0]), str(load[1]))
        assert (row.size, row.count) == expected, f"{row} should have {expected}"
        listed += covered
    assert heading.endswith(": " + total_text(drive, listed)), heading
    return listed


def dates_in(heading):
    return [datetime.date.fromisoformat(d) for d in re.findall(r"\d{4}-\d\d-\d\d", heading)]


def link_names(lines):
    return [line[2:].split(" -> ")[0] for line in lines]


def read_plan(drive, text):
    """Returns each folder's Saturday or None, the reason for each that's unplaced, and each listed
    link's first and last day."""
    days, reasons, outages = {}, {}, {}
    for match, lines in sections(text, "(Weekend|Left out|Can't place).*"):
        heading, kind = match[0], match[1]
        for folder in checked_folders(drive, heading, lines):
            assert folder not in days, f"{folder} is listed twice"
            days[folder] = dates_in(heading)[0] if kind == "Weekend" else None
            assert (kind == "Left out") == drive.is_left_out(folder), folder
            if kind == "Can't place":
                reasons[folder] = re.match("Can't place folders (.*):", heading)[1]
    for match, lines in sections(text, "Symbolic links broken.*"):
        outages |= dict.fromkeys(link_names(lines), (dates_in(match[0]) + [datetime.date.max])[:2])
    assert sorted(days) == sorted(drive.folders), "a folder isn't listed"
    return days, reasons, outages


def check_warnings(drive, text):
    """Each link that the survey saw but couldn't trace is warned of, and no other."""
    warned = [name for _, lines in sections(text, "Symbolic links that lead into")
              for name in link_names(lines)]
    assert warned == [name for name in drive.seen if name in drive.entering], warned


def check_summary(drive, text, days, outages):
    found = drive.found
    links = [name for name in drive.seen if os.path.islink(OLD + name)]
    left_out = [f for f in days if drive.is_left_out(f)]
    staying = [f for f in days if not days[f] and f not in left_out]
    weekends = count_text(len(set(days.values()) - {None}), "weekend")
    lines = [f"Surveyed {load_text(drive.load(found))} and {count_text(len(found), 'folder')}.",
             f"A weekend takes at most {load_text((MAX_BYTES, MAX_FILES))}.",
             f"Scheduled {load_text(drive.load([f for f in days if days[f]]))} over {weekends}."]
    if left_out:
        lines.append(f"Left out {total_text(drive, left_out)}.")
    if staying:
        unread = ", and what couldn't be read" if any(map(drive.is_locked, staying)) else ""
        lines.append(f"Can't place {load_text(drive.load(staying))}{unread}.")
    if links:
        lines.append(f"The moves break {len(outages)} of {count_text(len(links), 'symbolic link')}.")
    assert summary(text).splitlines() == lines, lines


def fits(load):
    return load[0] <= MAX_BYTES and load[1] <= MAX_FILES


def is_open(folders, saturday, bans):
    return not any(folder.startswith(path) and 0 <= (banned - saturday).days <= 1
                   for folder in folders for banned, path in bans)


def check_weekends(drive, days, saturdays, bans):
    stats = {name: os.lstat(OLD + name) for name in drive.names}
    for day in set(days.values()) - {None}:
        moving = [name for name in stats if days[folder_of(name)] == day]
        sizes = {stats[name].st_ino: stats[name].st_size for name in moving}
        assert fits((sum(sizes.values()), len(moving)))
        assert moving == [name for name in stats if stats[name].st_ino in sizes], "names parted"
        assert day in saturdays and is_open([f for f in days if days[f] == day], day, bans)


def true_reason(drive, folder, days, saturdays, bans):
    """Why a folder can't be added to the plan, or None if it can."""
    if drive.is_locked(folder):
        return "of unknown size"
    tied = drive.tied_to(folder)
    if any(map(drive.is_left_out, tied)):
        return "tied by hard links to a folder that's left out"
    names_found = Counter(stat.st_ino for stat in drive.seen.values())
    if drive.locked and any(folder_of(name) in tied and names_found[stat.st_ino] < stat.st_nlink
                            for name, stat in drive.seen.items()):
        return "holding or tied to a file that may have a name in an unreadable folder"
    if not fits(drive.load(tied)):
        if len(tied) == 1:
            return "too large for a weekend, even without subfolders"
        return "tied by hard links into a group that's too large for a weekend"
    choices = [day for day in saturdays if is_open(tied, day, bans)]
    if not choices:
        return "ruled out on every weekend, alone or through hard links"
    if not any(fits(drive.load(tied | {f for f in days if days[f] == day})) for day in choices):
        return "without room on any open weekend up to the last date"
    return None


def reached(side, name):
    """The files that a link leads to."""
    if not os.path.exists(side + name):
        return []
    path = os.path.realpath(side + name)
    below = [f"{at}/{entry}" for at, folders, files in os.walk(path) for entry in folders + files]
    return sorted(os.path.relpath(found, side) for found in [path] + below)


def move(name):
    """Moves a name as a mover would that rewrites absolute links and removes emptied folders."""
    os.renames(OLD + name, NEW + name)
    if os.path.islink(NEW + name):
        target = os.readlink(NEW + name).replace(os.path.abspath("old"), os.path.abspath("new"))
        os.remove(NEW + name)
        os.symlink(target, NEW + name)


def rehearse(drive, days, outages):
    """Moves the files to NEW, and returns how many times a link was found broken."""
    # Each of these stands for a folder itself, so that one without files is seen to move too.
    markers = [folder + "marker" for folder in drive.folders]
    for marker in markers:
        make_file(OLD + marker)
    links = {name: reached(OLD, name) for name in drive.names if os.path.islink(OLD + name)}
    broken = 0
    for day in sorted(set(days.values()) - {None}):
        for name in drive.names + markers:
            if days[folder_of(name)] == day:
                move(name)
        monday = day + datetime.timedelta(2)
        for name, before in links.items():
            side = NEW if os.path.lexists(NEW + name) else OLD
            is_broken = reached(side, name) != before
            is_listed = name in outages and outages[name][0] < monday < outages[name][1]
            if name in drive.untraceable:
                assert is_listed or side == OLD, f"{name} has left a locked folder behind"
                assert name in drive.entering or name not in drive.seen, f"{name} has no warning"
            else:
                assert is_listed == is_broken, f"{name} on {monday}: {is_listed=}, {is_broken=}"
                broken += is_broken
    return broken


def try_drive(rng, leaves_out):
    """Returns how many times a link was found broken, and the reasons that the plan gave."""
    drive = Drive(rng, leaves_out)
    start = datetime.date(2027, 1, 6)
    bans = [(start + datetime.timedelta(rng.randrange(30)), rng.choice(drive.folders))
            for _ in range(8)]
    save("dates", "".join(f"{day} {path}\n" for day, path in bans))
    # With no last date, 40 weekends are enough for each folder to have its own.
    weekends = rng.choice([1, 2, 5, 5, None, None])
    saturdays = [start + datetime.timedelta(3 + 7 * n) for n in range(weekends or 40)]
    until = ["--until", str(saturdays[-1] + datetime.timedelta(1))] if weekends else []
    leave_out = [f"--leave-out=./{folder}" for folder in drive.left_out]
    for folder in drive.locked:
        os.chmod(OLD + folder, 0)
    run = attempt(OLD, MAX_BYTES, MAX_FILES, start, "--ruled-out", "dates",
                  "--alias", os.path.abspath(ALIAS), *until, *leave_out)
    for folder in drive.locked:
        os.chmod(OLD + folder, 0o755)

    plan = output_of(run, exit_codes=(0, 1))
    days, reasons, outages = read_plan(drive, plan)
    assert run.exit_code == any(not days[f] and not drive.is_left_out(f) for f in days)
    assert not any(days[f] for f in days if drive.is_locked(f)), "a locked folder is scheduled"
    check_summary(drive, plan, days, outages)
    check_warnings(drive, plan)
    check_weekends(drive, days, saturdays, bans)
    for folder, reason in reasons.items():
        assert reason == true_reason(drive, folder, days, saturdays, bans), f"{folder}: {reason}"
    return rehearse(drive, days, outages), set(reasons.values())


broken, reasons = 0, Counter()
for seed in each_seed(400):
    found_broken, given = try_drive(random.Random(seed), leaves_out=seed >= 300)
    broken += found_broken
    reasons.update(given)
assert broken > 100, "too few links were broken to test anything"
# The eighth reason takes a folder that's read in part, which src/plan_writer.tests has.
assert len(reasons) == 7 and min(reasons.values()) >= 10, f"too few reasons were given: {reasons}"
