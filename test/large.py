#!/usr/bin/env python3
"""Plans a large drive, with a deep branch and many links. The argument is the number of files."""
import os
import random
import subprocess
import sys
import time

count = int(sys.argv[1]) if len(sys.argv) > 1 else 100_000
rng = random.Random(1)
folders, files, total = ["drive"], [], 0
os.mkdir("drive")
for n in range(count // 10):
    folders.append(f"{rng.choice(folders)}/d{n}")
    os.mkdir(folders[-1])
for n in range(count):
    folder = rng.choice(folders)
    name = f"{folder}/document {n}.odt"
    if n % 500 == 499:
        os.link(rng.choice(files), name)
    elif n % 20 == 19:
        target = rng.choice([rng.choice(files), rng.choice(folders), "drive"])
        os.symlink(os.path.relpath(target, folder), name)
    else:
        with open(name, "wb") as file:
            file.truncate(rng.randrange(2_000_000))
        files.append(name)

# This path is longer than the kernel takes in one call.
depth = 2500
at = os.open("drive", os.O_RDONLY)
for _ in range(depth):
    os.mkdir("z", dir_fd=at)
    os.close(os.open("zz", os.O_CREAT | os.O_WRONLY, dir_fd=at))
    above, at = at, os.open("z", os.O_RDONLY, dir_fd=at)
    os.close(above)
os.close(at)


def weekends(percent, *options):
    """Runs with this much of the usual limits, and returns the output."""
    start = time.monotonic()
    run = subprocess.run([os.environ["PROGRAM"], "drive", "--max-bytes", str(count * 1000 * percent),
                          "--max-files", str(count * percent // 900), *options],
                         capture_output=True, text=True)
    print(f"{' '.join(options)}: {time.monotonic() - start:.1f} s")
    assert run.returncode == 0, run.stderr
    return run.stdout


def rows_under(title, plan):
    """Each such section's rows, without their figures."""
    return [[line[23:] for line in part.splitlines()[1:]]
            for part in plan.split("\n\n") if part.startswith(title)]


try:
    plan = weekends(100, "--from", "2027-01-06")
    summary = plan.split("\n\n")[0]
    print(summary)
    assert f"in {count + depth:,} files and {len(folders) + depth:,} folders" in summary
    assert f"in {count + depth:,} files over 10 weekends" in summary

    with open("plan", "w") as file:
        file.write(plan)
    assert weekends(100, "--from", "2027-01-06", "--keep", "plan") == plan
    paths = weekends(100, "--from", "2027-01-06", "--keep", "plan", "--list", "2027-01-09")
    assert paths.count("\0") > count // 20

    without = weekends(100, "--from", "2027-01-06", "--keep", "plan", "--leave-out", "z")
    assert f"\nLeft out 0 B in {depth - 1:,} files.\n" in without and ", now left out: " in without

    # Lower limits overfill nearly every weekend that's still to come.
    later = weekends(50, "--from", "2027-01-11", "--keep", "plan", "--done", "2027-01-09")
    assert "\nMoved, 2027-01-09" in later and "\nPromised 2027-01-16, now" in later

    # Every row is carried along, though the drive has lost all of its folders.
    os.rename("drive", "away")
    os.mkdir("drive")
    last = weekends(100, "--from", "2028-01-03", "--until", "2027-12-31", "--keep", "plan",
                    "--done", "2027-12-31")
    os.rename("away", "drive")
    assert rows_under("Moved, ", last) == rows_under("Weekend ", plan)
finally:
    if len(sys.argv) == 1:
        subprocess.run(["rm", "-rf", "drive"], check=True)
