#!/usr/bin/env python3
"""Plans random real trees, carries each printed plan out, and asks the kernel what happened."""
import datetime
import os
import random
import re
import shutil
import subprocess

MAX_BYTES, MAX_FILES = 1000, 12
# Root can read any folder, unless it gives that power up.
UNPRIVILEGED = ["setpriv", "--bounding-set=-dac_override,-dac_read_search"] * (os.getuid() == 0)


def make_drive(rng):
    """Returns the folders and the other names, as paths below drive/."""
    folders, names = [""], []
    os.mkdir("drive")
    for n in range(rng.randint(1, 25)):
        folders.append(f"{rng.choice(folders)}d {n}/")
        os.mkdir("drive/" + folders[-1])
    plain = []
    for n in range(rng.randint(1, 70)):
        folder, kind = rng.choice(folders), rng.random()
        name = f"{folder}f{n}"
        if kind < 0.65 or not plain:
            with open("drive/" + name, "wb") as file:
                file.truncate(rng.choice([0, 30, 100, 250, 600]))
            plain.append(name)
        elif kind < 0.72:
            os.link("drive/" + rng.choice(plain), "drive/" + name)
        else:
            target = rng.choice(names + folders[1:] + ["missing"])
            os.symlink(os.path.relpath("drive/" + target, "drive/" + folder), "drive/" + name)
        names.append(name)
    return folders, names


def folder_of(name):
    return name[: name.rfind("/") + 1]


def read_plan(text, folders):
    """Returns each folder's Saturday or None, and each listed link's first and last day."""
    days, outages = {}, {}
    for heading, *lines in map(str.splitlines, text.split("\n\n")):
        dates = [datetime.date.fromisoformat(d) for d in re.findall(r"\d{4}-\d\d-\d\d", heading)]
        if heading.startswith(("Weekend", "Can't place")):
            for line in lines:
                path, note = re.fullmatch(r".{23}(.*/)(.*)", line).groups()
                path = path.removeprefix("./")
                alone = "without subfolders" in note
                for folder in [path] if alone else [f for f in folders if f.startswith(path)]:
                    assert folder not in days, f"{folder} is listed twice"
                    days[folder] = dates[0] if dates else None
        elif heading.startswith("Symbolic links broken"):
            for line in lines:
                outages[line[2:].split(" -> ")[0]] = (dates + [datetime.date.max])[:2]
    assert sorted(days) == sorted(folders), "a folder isn't listed"
    return days, outages


def check_weekends(days, names, bans):
    stats = {name: os.lstat("drive/" + name) for name in names}
    for day in set(days.values()) - {None}:
        moving = [name for name in names if days[folder_of(name)] == day]
        sizes = {stats[name].st_ino: stats[name].st_size for name in moving}
        assert day.weekday() == 5 and len(moving) <= MAX_FILES and sum(sizes.values()) <= MAX_BYTES
        assert moving == [name for name in names if stats[name].st_ino in sizes], "names parted"
    for banned, path in bans:
        for folder, day in days.items():
            assert not (day and folder.startswith(path) and 0 <= (banned - day).days <= 1)


def reached(path):
    """The files that a path leads to."""
    if not os.path.isdir(path):
        return [os.stat(path).st_ino] if os.path.exists(path) else []
    return sorted(os.lstat(f"{at}/{name}").st_ino for at, dirs, files in os.walk(path)
                  for name in files + [d for d in dirs if os.path.islink(f"{at}/{d}")])


def rehearse(days, outages, names):
    """Moves the files to new/, and returns how many times a link was found broken."""
    links = {name: reached("drive/" + name) for name in names if os.path.islink("drive/" + name)}
    to_folders = {name for name in links if os.path.isdir("drive/" + name)}
    broken = 0
    for day in sorted(set(days.values()) - {None}):
        for folder in days:
            if days[folder] == day:
                os.makedirs("new/" + folder, exist_ok=True)
        for name in names:
            if days[folder_of(name)] == day:
                os.rename("drive/" + name, "new/" + name)
        monday = day + datetime.timedelta(2)
        for name, before in links.items():
            side = "new/" if os.path.lexists("new/" + name) else "drive/"
            is_broken = reached(side + name) != before
            is_listed = name in outages and outages[name][0] < monday < outages[name][1]
            assert is_listed or not is_broken, f"{name} is broken on {monday}, and isn't listed"
            # A link to a folder is also listed while only an empty subfolder is missing.
            assert is_broken or not is_listed or name in to_folders, f"{name} works on {monday}"
            broken += is_broken
    return broken


def try_drive(rng):
    folders, names = make_drive(rng)
    start = datetime.date(2027, 1, 6)
    bans = [(start + datetime.timedelta(rng.randrange(30)), rng.choice(folders)) for _ in range(8)]
    with open("dates", "w") as file:
        file.writelines(f"{day} {path}\n" for day, path in bans)
    leaves = [f for f in folders[1:] if not any(g != f and g.startswith(f) for g in folders)]
    # What a link in a locked folder points to can't be known, so none is locked away.
    leaves = [f for f in leaves if not any(n.startswith(f) and os.path.islink("drive/" + n) for n in names)]
    locked = rng.sample(leaves, min(len(leaves), rng.randrange(2)))
    for folder in locked:
        os.chmod("drive/" + folder, 0)
    run = subprocess.run(
        UNPRIVILEGED + [os.environ["PROGRAM"], "drive", "--max-bytes", str(MAX_BYTES), "--max-files",
                        str(MAX_FILES), "--from", str(start), "--ruled-out", "dates"]
        + rng.choice([[], ["--until", "2027-02-07"]]), capture_output=True, text=True)
    for folder in locked:
        os.chmod("drive/" + folder, 0o755)
    assert run.stderr == "", run.stderr

    days, outages = read_plan(run.stdout, folders)
    assert run.returncode == (None in days.values())
    assert all(days[folder] is None for folder in locked), "a locked folder is scheduled"
    check_weekends(days, names, bans)
    return rehearse(days, outages, names)


broken = 0
for seed in range(300):
    print("seed", seed)
    os.mkdir("round")
    os.chdir("round")
    broken += try_drive(random.Random(seed))
    os.chdir("..")
    shutil.rmtree("round")
assert broken > 100, "too few links were broken to test anything"
