#!/usr/bin/env python3
"""Plans a drive that only fits by the last date if one link or one branch is parted."""
import os
import subprocess

UNTIL = ["--until", "2027-01-17"]


def make_drive(top, large_folders):
    """Besides the five large folders, each qN has ten links to the file in pN."""
    sizes = dict(zip(large_folders, [550, 450, 400, 350, 200]))
    for n in range(10):
        sizes |= {f"p{n}": 2, f"q{n}": 1}
    for folder, megabytes in sizes.items():
        os.makedirs(f"{top}/{folder}")
        with open(f"{top}/{folder}/f", "wb") as file:
            file.truncate(megabytes * 1_000_000)
    for n in range(100):
        os.symlink(f"../p{n // 10}/f", f"{top}/q{n // 10}/l{n % 10}")


def expect_plan(arguments, weekends, link_count, broken):
    run = subprocess.run([os.environ["PROGRAM"], "--max-bytes", "1020MB", "--max-files", "1000",
                          "--from", "2027-01-09"] + arguments, capture_output=True, text=True)
    assert run.returncode == 0, run.stdout + run.stderr
    summary = f"over {weekends} weekends.\nThe moves break {len(broken)} of {link_count} symbolic"
    assert summary in run.stdout, run.stdout.split("\n\n")[0]
    assert sorted(line.split()[0] for line in run.stdout.splitlines() if " -> " in line) == broken


make_drive("linked", ["a", "b", "c", "d", "e"])
os.symlink("../a/f", "linked/d/l")
expect_plan(["linked"] + UNTIL, 2, 101, ["d/l"])
expect_plan(["linked"], 3, 101, [])

with open("dates", "w") as file:
    file.write("2027-01-16 p0\n2027-01-09 q0\n")
expect_plan(["linked", "--ruled-out", "dates"] + UNTIL, 2, 101,
            ["d/l"] + [f"q0/l{n}" for n in range(10)])

make_drive("nested", ["x/a", "b", "c", "x/d", "e"])
expect_plan(["nested"] + UNTIL, 2, 100, [])
