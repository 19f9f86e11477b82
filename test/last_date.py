#!/usr/bin/env python3
"""Plans a drive that only fits by the last date if one link or one branch is parted."""
import os

from support import attempt, make_file, output_of, save, summary

UNTIL = ["--until", "2027-01-17"]


def make_drive(top, large_folders):
    """Besides the five large folders, each qN has ten links to the file in pN."""
    sizes = dict(zip(large_folders, [550, 450, 400, 350, 200]))
    for n in range(10):
        sizes |= {f"p{n}": 2, f"q{n}": 1}
    for folder, megabytes in sizes.items():
        make_file(f"{top}/{folder}/f", megabytes * 1_000_000)
    for n in range(100):
        os.symlink(f"../p{n // 10}/f", f"{top}/q{n // 10}/l{n % 10}")


def expect_plan(top, options, weekends, link_count, broken):
    plan = output_of(attempt(top, "1020MB", 1000, "2027-01-09", *options))
    expected = f"over {weekends} weekends.\nThe moves break {len(broken)} of {link_count} symbolic"
    assert expected in summary(plan), summary(plan)
    assert sorted(line.split()[0] for line in plan.splitlines() if " -> " in line) == broken


make_drive("linked", ["a", "b", "c", "d", "e"])
os.symlink("../a/f", "linked/d/l")
expect_plan("linked", UNTIL, 2, 101, ["d/l"])
expect_plan("linked", [], 3, 101, [])

save("dates", "2027-01-16 p0\n2027-01-09 q0\n")
expect_plan("linked", ["--ruled-out", "dates"] + UNTIL, 2, 101,
            ["d/l"] + [f"q0/l{n}" for n in range(10)])

make_drive("nested", ["x/a", "b", "c", "x/d", "e"])
expect_plan("nested", UNTIL, 2, 100, [])
