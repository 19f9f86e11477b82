#!/usr/bin/env python3
"""Follows README.md's weekly routine on random real trees that keep changing, until all is moved."""
import contextlib
import datetime
import os
import random
import re
import shutil
import subprocess
from collections import Counter, namedtuple

MAX_BYTES, MAX_FILES = 900, 10
# These test the escaping of rows and the order of lists.
NAMES = [b"d", b" d ", b"d\\x41", b"d\n", b"d\xff", b"d\xc3\xa9", b"-d", b"d (without subfolders)"]
ALONE = b" (without subfolders)"
# A copier that has to guess a folder's mode chooses none of these.
MODES = [0o700, 0o710, 0o750, 0o770]
# Root can read any folder, unless it gives that power up.
UNPRIVILEGED = ["setpriv", "--bounding-set=-dac_override,-dac_read_search"] * (os.getuid() == 0)
Row = namedtuple("Row", "title path note shown size count")
seen = Counter()
left_out = []  # The folders that each run is told to leave out.


def attempt(saturday, *options):
    return subprocess.run(
        UNPRIVILEGED + [os.environ["PROGRAM"], "drive", "--max-bytes", str(MAX_BYTES), "--max-files",
                        str(MAX_FILES), "--ruled-out", "dates", "--from", str(saturday), *options]
        + [b"--leave-out=" + folder[:-1] for folder in left_out], capture_output=True)


def weekends(saturday, *options):
    run = attempt(saturday, *options)
    assert run.returncode in (0, 1) and run.stderr == b"", run.stderr
    return run.stdout


def survey(top=b"drive"):
    """Maps each folder's path, with its slash, to the paths of its own files."""
    found = {}
    for at, folders, files in os.walk(top):
        prefix = (at + b"/").removeprefix(top + b"/")
        links = [name for name in folders if os.path.islink(at + b"/" + name)]
        found[prefix] = [prefix + name for name in files + links]
    return found


def rows(plan, pattern):
    """The rows under each heading like this, in order. A row's title is the pattern's group."""
    listed = []
    for heading, *lines in (part.rstrip(b"\n").split(b"\n") for part in plan.split(b"\n\n")):
        if not (match := re.match(pattern, heading.decode())):
            continue
        for line in lines:
            size, count, shown, note = re.fullmatch(rb"  (.{8})  (.{9})  (.*/)(.*)", line).groups()
            path = re.sub(rb"\\(\\|x..)", lambda m: m[1] if m[1] == b"\\" else bytes.fromhex(
                m[1][1:].decode()), shown.removeprefix(b"./"))
            listed.append(Row(match[1], path, note, shown, size.strip(), count.strip()))
    return listed


def covers(row, folder):
    return folder == row.path or (ALONE not in row.note and folder.startswith(row.path))


def sections(plan, pattern):
    """Maps each folder that's listed under a heading like this to the pattern's group."""
    listed, folders = {}, survey()
    for row in rows(plan, pattern):
        for folder in folders:
            if covers(row, folder):
                assert folder not in listed, folder
                listed[folder] = row.title
    return listed


def dates_in(plan):
    return sections(plan, r"(?:Weekend \d+|Moved), (\S+)")


def change(rng, count, copied):
    """Adds, removes and resizes things, but only in folders that haven't been copied."""
    for _ in range(count):
        found = survey()
        folders = sorted(set(found) - copied)
        if not folders:
            return
        folder = b"drive/" + rng.choice(folders)
        files = sorted(b"drive/" + name for each in folders for name in found[each])
        plain = [name for name in files if not os.path.islink(name)]
        name, kind = folder + rng.choice(NAMES) + b"%d" % rng.randrange(10**9), rng.random()
        if kind < 0.25:
            name += rng.choice(NAMES)
            os.mkdir(name)
            os.chmod(name, random.Random(name).choice(MODES))
        elif kind < 0.7 or not plain:
            with open(name, "wb") as file:
                file.truncate(rng.choice([0, 30, 100, 250]))
        elif kind < 0.8:
            os.truncate(rng.choice(plain), rng.choice([0, 200, 400]))
        elif kind < 0.85:
            os.remove(rng.choice(files))
        elif kind < 0.88:
            os.link(rng.choice(plain), name)
        else:
            os.symlink(os.path.relpath(rng.choice(plain), folder), name)


def check_changes(before, after):
    """The changes that are listed are just those that a comparison of the two plans finds."""
    was = dates_in(before)
    now = dates_in(after) | dict.fromkeys(sections(after, "(Left out)"), "left out")
    changes = {folder: f"{date}, now {now.get(folder, 'unplaced')}"
               for folder, date in was.items() if now.get(folder) != date}
    assert sections(after, r"Promised (.*?):") == changes
    seen.update(changed=len(changes), kept=len(was) - len(changes),
                dropped=sum(text.endswith("left out") for text in changes.values()))


def check_unreadable(locked, saturday, done, copied):
    """While a folder can't be read, there's a plan just if nothing in its branch has been copied."""
    with Mishap(locked, 0).happening():
        run = attempt(saturday, "--keep", "plan", *done)
    if any(folder.startswith(locked) for folder in copied):
        assert (run.returncode, run.stdout) == (2, b"") and b"make it readable" in run.stderr
        seen.update(refused=1)
    else:
        assert run.returncode in (0, 1) and sections(run.stdout, r"Moved, (\S+)") == copied
        seen.update(allowed=1)


def checked_list(plan, saturday, date):
    """Returns a weekend's list, once it's found to have just what the plan gives that weekend,
    and the folders above that which no earlier weekend copies."""
    found, dates = survey(), dates_in(plan)
    folders = [folder for folder, given in dates.items() if given == date]
    above = [head for head in found if any(folder.startswith(head) for folder in folders)
             and (head not in dates or dates[head] > date)]
    files = [name for folder in folders for name in found[folder]]
    paths = weekends(saturday, "--keep", "plan", "--list", date)
    expected = sorted(files + [folder[:-1] or b"." for folder in folders + above])
    assert paths == b"".join(path + b"\0" for path in expected)
    stats = [os.lstat(b"drive/" + name) for name in files]
    names = Counter(stat.st_ino for stat in stats)
    assert all(names[stat.st_ino] == stat.st_nlink for stat in stats), "names were parted"
    assert sum({stat.st_ino: stat.st_size for stat in stats}.values()) <= MAX_BYTES
    assert len(files) <= MAX_FILES
    return paths


class Mishap(namedtuple("Mishap", "folder mode")):
    """A folder has this mode for a while, or with none it's away, as if it weren't mounted."""

    def hides(self, path):
        """Whether a survey fails to find the folder at this path."""
        levels_found = {None: 0, 0: 1, 0o111: 1, 0o444: 2}[self.mode]
        below = path.removeprefix(self.folder).count(b"/")
        return path != b"" and path.startswith(self.folder) and below >= levels_found

    @contextlib.contextmanager
    def happening(self):
        at = (b"drive/" + self.folder)[:-1]
        usual = os.stat(at).st_mode
        if self.mode is None:
            os.rename(at, b"away")
            os.makedirs("drive", exist_ok=True)
            yield
            os.rename(b"away", at)
        else:
            os.chmod(at, self.mode)
            yield
            os.chmod(at, usual)


def some_mishaps(rng, copied):
    """Draws from all but those that are refused for hiding a left-out or a copied folder."""
    folders = sorted(survey())
    mishaps = [Mishap(folder, None) for folder in folders] + [
        Mishap(folder, rng.choice([0, 0o111, 0o444])) for folder in folders[1:]
        if not any(each.startswith(folder) for each in copied)]
    mishaps = [mishap for mishap in mishaps if not any(map(mishap.hides, left_out))]
    return rng.sample(mishaps, min(len(mishaps), 6))


def check_lists_during(mishap, plan, saturday, lists):
    """Whatever is out of sight, no list lacks the folder of one of its rows."""
    for date, usual in lists.items():
        given = rows(plan, rf"Weekend \d+, ({date})")
        with mishap.happening():
            run = attempt(saturday, "--keep", "plan", "--list", date)
        if missing := [row.shown for row in given if mishap.hides(row.path)]:
            assert (run.returncode, run.stdout) == (2, b""), (mishap, date)
            assert any(b" %s," % shown in run.stderr for shown in missing), run.stderr
            seen.update(unlisted=1)
        elif run.returncode == 0:
            assert {row.path[:-1] or b"." for row in given} <= set(run.stdout.split(b"\0"))

        # Less of the drive can only change another weekend by letting an unplaced folder in.
        is_elsewhere = not missing and not any(covers(row, mishap.folder) for row in given)
        if mishap.mode is None and is_elsewhere and b"\nCan't place" not in plan:
            assert (run.returncode, run.stdout) == (0, usual), (mishap, date)
            seen.update(unaffected=1)


def check_moved_during(mishap, plan, during, saturday, copied):
    """Whatever is out of sight for one run, the paths that count as moved are those copied."""
    with mishap.happening():
        found = survey()
    was = [row for row in rows(plan, r"(?:Weekend \d+|Moved), (\S+)") if row.title in copied.values()]
    now = rows(during, r"Moved, (\S+)")
    assert [row[:3] for row in now] == [row[:3] for row in was], mishap
    assert (b"\nAlready moved " in during) == bool(was)
    others = rows(during, r"(Weekend|Left out|Can't place|Promised)")
    for row in now:
        assert int(row.count) == sum(len(found[each]) for each in found if covers(row, each))
        assert not any(covers(other, row.path) for other in others), (mishap, row)
        if mishap.hides(row.path):
            assert row.size == b"0 B"
            seen.update(gone=1)

    save("during", during)
    assert sections(weekends(saturday, "--keep", "during"), r"Moved, (\S+)") == copied


def check_promises_during(mishap, plan, during):
    """No promise is dropped unlisted because a folder can't be read."""
    changes, now = rows(during, r"Promised (.*?):"), dates_in(during)
    for folder, date in dates_in(plan).items():
        if mishap.mode is not None and now.get(folder) != date:
            assert any(row.title.startswith(date) and covers(row, folder) for row in changes), mishap

    hidden = [row for row in rows(plan, r"Weekend \d+, (\S+)")
              if mishap.mode is not None and mishap.hides(row.path)]
    expected = [row._replace(size=b"?", count=b"?", title=row.title + (
        ", now left out" if row.path.startswith(tuple(left_out)) else ", now unplaced"))
        for row in hidden]
    assert sorted(row for row in changes if mishap.hides(row.path)) == sorted(expected), mishap
    assert all(f"\nPromised {row.title}: at least ".encode() in during for row in expected)
    assert changes == sorted(changes, key=lambda row: (row.title, row.path.split(b"/")))
    seen.update(hidden=len(hidden))


def check_modes():
    """Each folder that's on the new drive so far has the mode that it has on the old one."""
    for folder in survey(b"new"):
        assert os.stat(b"new/" + folder).st_mode == os.stat(b"drive/" + folder).st_mode, folder


def save(name, contents):
    with open(name, "wb") as file:
        file.write(contents)


def carry_through(rng, mishap_rng, leaves_out):
    os.mkdir("drive", 0o750)
    os.mkdir("new")
    left_out.clear()
    change(rng, 70, set())
    saturday, done, copied = datetime.date(2027, 1, 9), [], {}
    closed = str(saturday + datetime.timedelta(7 * rng.randrange(1, 4)))
    save("dates", b"")
    plan = weekends(saturday)
    save("plan", plan)
    assert weekends(saturday, "--keep", "plan") == plan
    save("dates", closed.encode())

    while True:
        if leaves_out:
            folders = sorted(survey())[1:]
            if len(left_out) < 2:
                left_out.append(rng.choice(folders))
            # A left-out folder has to be found, so none is hidden.
            for locked in folders:
                if not any(each != locked and each.startswith(locked) for each in left_out):
                    check_unreadable(locked, saturday, done, copied)

        for mishap in some_mishaps(mishap_rng, copied):
            with mishap.happening():
                during = weekends(saturday, "--keep", "plan", *done)
            check_moved_during(mishap, plan, during, saturday, copied)
            check_promises_during(mishap, plan, during)

        before, plan = plan, weekends(saturday, "--keep", "plan", *done)
        save("plan", plan)
        check_changes(before, plan)
        assert sections(plan, r"Moved, (\S+)") == copied
        spared = {folder for folder in survey() if folder.startswith(tuple(left_out))} - set(copied)
        assert set(sections(plan, "(Left out)")) == spared
        to_come = sections(plan, r"Weekend \d+, (\S+)")
        assert not spared & set(to_come)
        if not to_come:
            break
        assert closed not in to_come.values()
        lists = {date: checked_list(plan, saturday, date) for date in set(to_come.values())}
        for mishap in some_mishaps(mishap_rng, copied):
            check_lists_during(mishap, plan, saturday, lists)

        # Now and then a weekend is missed.
        done = []
        if str(saturday) in lists and rng.random() < 0.85:
            save("list", lists[str(saturday)])
            subprocess.run("tar -C drive --null --no-recursion -T - -cf - < list | tar -C new -xpf -",
                           shell=True, check=True)
            check_modes()
            copied |= {folder: date for folder, date in to_come.items() if date == str(saturday)}
            done = ["--done", str(saturday)]
        saturday += datetime.timedelta(7)
        if saturday.month == 1:
            change(rng, 8, set(copied))

    arrived = {name for names in survey(b"new").values() for name in names}
    assert arrived == {name for folder in copied for name in survey()[folder]}
    assert set(copied) | spared | set(sections(plan, "(Can't place)")) == set(survey())


for seed in range(35):
    print("seed", seed)
    os.mkdir("round")
    os.chdir("round")
    carry_through(random.Random(seed), random.Random(1000 + seed), leaves_out=seed >= 25)
    os.chdir("..")
    shutil.rmtree("round")
assert seen["changed"] > 100 and seen["kept"] > 100, f"too little was tried: {seen}"
assert min(seen["dropped"], seen["refused"], seen["allowed"]) > 10, f"too little was tried: {seen}"
assert min(seen["unlisted"], seen["unaffected"], seen["gone"]) > 100, f"too little was tried: {seen}"
assert seen["hidden"] > 50, f"too little was tried: {seen}"
