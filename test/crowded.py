#!/usr/bin/env python3
"""Plans drives that have many links to mend, and hardly any room to do it in."""
import os
import subprocess

COUNT = 10_000
# Each takes about a second. Going over all the links again for each of them takes over half a minute.
MAX_CPU_SECONDS = 10


def add_file(folder, size=0):
    os.makedirs(folder)
    with open(f"{folder}/f", "wb") as file:
        file.truncate(size)


def add_link(folder, target):
    os.makedirs(folder, exist_ok=True)
    os.symlink(os.path.relpath(target, folder), f"{folder}/l")


def expect_broken(top, max_files, dates, broken):
    # These only fit if D's link is parted, so the drive is first packed without regard to any link.
    for name, megabytes in zip("ABCDE", [550, 450, 400, 350, 200]):
        add_file(f"{top}/{name}", megabytes * 1_000_000)
    add_link(f"{top}/D", f"{top}/A/f")
    with open("dates", "w") as file:
        file.write(dates)

    before = os.times().children_user
    run = subprocess.run([os.environ["PROGRAM"], top, "--max-bytes", "1020MB", "--max-files",
                          str(max_files), "--from", "2027-01-09", "--until", "2027-01-17",
                          "--ruled-out", "dates"], capture_output=True, text=True)
    seconds = os.times().children_user - before
    summary = run.stdout.split("\n\n")[0]
    print(f"{summary}\n{seconds:.1f} s")
    assert run.returncode == 0, run.stderr
    assert f"The moves break {broken:,} of" in summary
    assert seconds < MAX_CPU_SECONDS


# Every link is packed on the wrong weekend, and can only cross once another has crossed back.
for n in range(COUNT):
    for files, links in ("a", "n"), ("b", "m"):
        add_file(f"seesaw/{files}/{n}")
        add_link(f"seesaw/{links}/{n}", f"seesaw/{files}/{n}/f")
expect_broken("seesaw", 2 * COUNT + 4, "2027-01-16 a\n2027-01-09 b\n", 1)
