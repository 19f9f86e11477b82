#!/usr/bin/env python3
"""Plans a large drive, with a deep branch and many links. The argument is the number of files."""
import os
import random
import subprocess
import sys
import time

from support import attempt, make_file, output_of, rows, save, summary

count = int(sys.argv[1]) if len(sys.argv) > 1 else 100_000
rng = random.Random(1)
folders, files, total = ["drive"], [], 0
os.mkdir("drive")
for n in range(count // 10):
    folders.append(f"{rng.choice(folders)}/d{n}")
    os.mkdir(folders[-1])
for n in range(count):
    folder = rng.choice(folders)
    name = f"{folder}/document {n}.odt"
    if n % 500 == 499:
        os.link(rng.choice(files), name)
    elif n % 20 == 19:
        target = rng.choice([rng.choice(files), rng.choice(folders), "drive"])
        os.symlink(os.path.relpath(target, folder), name)
    else:
        make_file(name, rng.randrange(2_000_000))
        files.append(name)

# This path is longer than the kernel takes in one call.
depth = 2500
at = os.open("drive", os.O_RDONLY)
for _ in range(depth):
    os.mkdir("z", dir_fd=at)
    os.close(os.open("zz", os.O_CREAT | os.O_WRONLY, dir_fd=at))
    above, at = at, os.open("z", os.O_RDONLY, dir_fd=at)
    os.close(above)
os.close(at)


def weekends(percent, first_day, *options):
    """Runs with this much of the usual limits, and returns the output."""
    start = time.monotonic()
    run = attempt("drive", count * 1000 * percent, count * percent // 900, first_day, *options)
    print(f"{' '.join([first_day, *options])}: {time.monotonic() - start:.1f} s")
    return output_of(run)


try:
    plan = weekends(100, "2027-01-06")
    print(summary(plan))
    assert f"in {count + depth:,} files and {len(folders) + depth:,} folders" in summary(plan)
    assert f"in {count + depth:,} files over 10 weekends" in summary(plan)

    save("plan", plan)
    assert weekends(100, "2027-01-06", "--keep", "plan") == plan
    paths = weekends(100, "2027-01-06", "--keep", "plan", "--list", "2027-01-09")
    assert paths.count("\0") > count // 20

    without = weekends(100, "2027-01-06", "--keep", "plan", "--leave-out", "z")
    assert f"\nLeft out 0 B in {depth - 1:,} files.\n" in without and ", now left out: " in without

    # Lower limits overfill nearly every weekend that's still to come.
    later = weekends(50, "2027-01-11", "--keep", "plan", "--done", "2027-01-09")
    assert "\nMoved, 2027-01-09" in later and "\nPromised 2027-01-16, now" in later

    # Every row is carried along, though the drive has lost all of its folders.
    os.rename("drive", "away")
    os.mkdir("drive")
    last = weekends(100, "2028-01-03", "--until", "2027-12-31", "--keep", "plan",
                    "--done", "2027-12-31")
    os.rename("away", "drive")
    moved, planned = rows(last, r"Moved, (\S+)"), rows(plan, r"Weekend \d+, (\S+)")
    assert [row.without_figures() for row in moved] == [row.without_figures() for row in planned]
finally:
    if len(sys.argv) == 1:
        subprocess.run(["rm", "-rf", "drive"], check=True)
