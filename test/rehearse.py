#!/usr/bin/env python3
"""Plans random real trees, carries each printed plan out, and asks the kernel what happened."""
import datetime
import os
import random
import re
import shutil
import subprocess

MAX_BYTES, MAX_FILES = 1000, 12
OLD, NEW, ALIAS = "old/drive/", "new/drive/", "old/alias"
# Root can read any folder, unless it gives that power up.
UNPRIVILEGED = ["setpriv", "--bounding-set=-dac_override,-dac_read_search"] * (os.getuid() == 0)


class Drive:
    """A random tree at OLD. Its folders and other names are paths below that."""

    def __init__(self, rng):
        self.folders, self.names = [""], []
        for side in OLD, NEW:
            os.makedirs(side)
            os.symlink("drive", side + "../alias")
        for n in range(rng.randint(1, 25)):
            self.folders.append(f"{rng.choice(self.folders)}d {n}/")
            os.mkdir(OLD + self.folders[-1])
        self.locked = rng.sample(self.folders[1:], rng.randrange(2))
        # The links whose way can't be known, since they're locked away or lead through one that is.
        self.untraceable = set()
        plain = []
        for n in range(rng.randint(1, 70)):
            name, kind = f"{rng.choice(self.folders)}f{n}", rng.random()
            if kind < 0.65 or not plain:
                with open(OLD + name, "wb") as file:
                    file.truncate(rng.choice([0, 30, 100, 250, 600]))
                plain.append(name)
            elif kind < 0.72:
                os.link(OLD + rng.choice(plain), OLD + name)
            else:
                self.add_link(rng, name)
            self.names.append(name)

    def is_locked(self, path):
        return path.startswith(tuple(self.locked))

    def add_link(self, rng, name):
        target = rng.choice(self.names + self.folders + ["missing"])
        if self.is_locked(name) or target in self.untraceable:
            self.untraceable.add(name)
        steps, at = [], OLD + folder_of(name)
        if rng.random() < 0.3:
            # Extra slashes keep a link's size, and so the plan, the same wherever this is run.
            absolute = [os.path.abspath(top).rjust(120, "/") for top in (OLD, ALIAS)]
            steps, at = [rng.choice(absolute + [os.path.relpath("old", at) + "/drive"])], OLD
        while rng.random() < 0.3:
            stop = OLD + rng.choice(self.detours())
            steps.append(os.path.relpath(stop, at))
            at = os.path.realpath(stop)
        os.symlink("/".join(steps + [os.path.relpath(OLD + target, at)]), OLD + name)

    def detours(self):
        """The folders that the survey can see, and the links that it can follow to them."""
        return [path for path in self.folders + self.names
                if os.path.isdir(OLD + path) and path not in self.untraceable
                and not self.is_locked(os.path.relpath(os.path.realpath(OLD + path), OLD))]


def folder_of(name):
    return name[: name.rfind("/") + 1]


def read_plan(text, folders):
    """Returns each folder's Saturday or None, and each listed link's first and last day."""
    days, outages = {}, {}
    for heading, *lines in map(str.splitlines, text.split("\n\n")):
        dates = [datetime.date.fromisoformat(d) for d in re.findall(r"\d{4}-\d\d-\d\d", heading)]
        if heading.startswith(("Weekend", "Can't place")):
            for line in lines:
                path, note = re.fullmatch(r".{23}(.*/)(.*)", line).groups()
                path = path.removeprefix("./")
                alone = "without subfolders" in note
                for folder in [path] if alone else [f for f in folders if f.startswith(path)]:
                    assert folder not in days, f"{folder} is listed twice"
                    days[folder] = dates[0] if dates else None
        elif heading.startswith("Symbolic links broken"):
            for line in lines:
                outages[line[2:].split(" -> ")[0]] = (dates + [datetime.date.max])[:2]
    assert sorted(days) == sorted(folders), "a folder isn't listed"
    return days, outages


def check_weekends(days, names, bans):
    stats = {name: os.lstat(OLD + name) for name in names}
    for day in set(days.values()) - {None}:
        moving = [name for name in names if days[folder_of(name)] == day]
        sizes = {stats[name].st_ino: stats[name].st_size for name in moving}
        assert day.weekday() == 5 and len(moving) <= MAX_FILES and sum(sizes.values()) <= MAX_BYTES
        assert moving == [name for name in names if stats[name].st_ino in sizes], "names parted"
    for banned, path in bans:
        for folder, day in days.items():
            assert not (day and folder.startswith(path) and 0 <= (banned - day).days <= 1)


def reached(side, name):
    """The files that a link leads to."""
    if not os.path.exists(side + name):
        return []
    path = os.path.realpath(side + name)
    below = [f"{at}/{entry}" for at, folders, files in os.walk(path) for entry in folders + files]
    return sorted(os.path.relpath(found, side) for found in [path] + below)


def move(name):
    """Moves a name as a mover would that rewrites absolute links and removes emptied folders."""
    os.renames(OLD + name, NEW + name)
    if os.path.islink(NEW + name):
        target = os.readlink(NEW + name).replace(os.path.abspath("old"), os.path.abspath("new"))
        os.remove(NEW + name)
        os.symlink(target, NEW + name)


def rehearse(drive, days, outages):
    """Moves the files to NEW, and returns how many times a link was found broken."""
    # Each of these stands for a folder itself, so that one without files is seen to move too.
    markers = [folder + "marker" for folder in drive.folders]
    for marker in markers:
        open(OLD + marker, "w").close()
    links = {name: reached(OLD, name) for name in drive.names if os.path.islink(OLD + name)}
    broken = 0
    for day in sorted(set(days.values()) - {None}):
        for name in drive.names + markers:
            if days[folder_of(name)] == day:
                move(name)
        monday = day + datetime.timedelta(2)
        for name, before in links.items():
            side = NEW if os.path.lexists(NEW + name) else OLD
            is_broken = reached(side, name) != before
            is_listed = name in outages and outages[name][0] < monday < outages[name][1]
            if name in drive.untraceable:
                assert is_listed or side == OLD, f"{name} has left a locked folder behind"
            else:
                assert is_listed == is_broken, f"{name} on {monday}: {is_listed=}, {is_broken=}"
                broken += is_broken
    return broken


def try_drive(rng):
    drive = Drive(rng)
    start = datetime.date(2027, 1, 6)
    bans = [(start + datetime.timedelta(rng.randrange(30)), rng.choice(drive.folders))
            for _ in range(8)]
    with open("dates", "w") as file:
        file.writelines(f"{day} {path}\n" for day, path in bans)
    for folder in drive.locked:
        os.chmod(OLD + folder, 0)
    run = subprocess.run(
        UNPRIVILEGED + [os.environ["PROGRAM"], OLD, "--max-bytes", str(MAX_BYTES), "--max-files",
                        str(MAX_FILES), "--from", str(start), "--ruled-out", "dates",
                        "--alias", os.path.abspath(ALIAS)]
        + rng.choice([[], ["--until", "2027-02-07"]]), capture_output=True, text=True)
    for folder in drive.locked:
        os.chmod(OLD + folder, 0o755)
    assert run.stderr == "", run.stderr

    days, outages = read_plan(run.stdout, drive.folders)
    assert run.returncode == (None in days.values())
    assert not any(days[f] for f in days if drive.is_locked(f)), "a locked folder is scheduled"
    check_weekends(days, drive.names, bans)
    return rehearse(drive, days, outages)


broken = 0
for seed in range(300):
    print("seed", seed)
    os.mkdir("round")
    os.chdir("round")
    broken += try_drive(random.Random(seed))
    os.chdir("..")
    shutil.rmtree("round")
assert broken > 100, "too few links were broken to test anything"
