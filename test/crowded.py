#!/usr/bin/env python3
"""Plans drives that have many links to mend, and hardly any room to do it in."""
import os

from support import attempt, make_file, output_of, save, summary

# Each plan takes about a second, but 20 or more if the work grows with the square of the links.
MAX_CPU_SECONDS = 10


def add_link(folder, target):
    os.makedirs(folder, exist_ok=True)
    os.symlink(os.path.relpath(target, folder), f"{folder}/l")


def add_large_folders(top):
    """These only fit if D's link is parted, so the drive is packed without regard to any link."""
    for name, megabytes in zip("ABCDE", [550, 450, 400, 350, 200]):
        make_file(f"{top}/{name}/f", megabytes * 1_000_000)
    add_link(f"{top}/D", f"{top}/A/f")


def expect_broken(top, max_files, dates, broken):
    save("dates", dates)
    before = os.times().children_user
    run = attempt(top, "1020MB", max_files, "2027-01-09", "--until", "2027-01-17",
                  "--ruled-out", "dates")
    seconds = os.times().children_user - before
    totals = summary(output_of(run))
    print(f"{totals}\n{seconds:.1f} s")
    assert f"The moves break {broken:,} of" in totals
    assert seconds < MAX_CPU_SECONDS


# Every link is packed on the wrong weekend, and can only cross once another has crossed back.
add_large_folders("seesaw")
for n in range(10_000):
    for files, links in ("a", "n"), ("b", "m"):
        make_file(f"seesaw/{files}/{n}/f")
        add_link(f"seesaw/{links}/{n}", f"seesaw/{files}/{n}/f")
expect_broken("seesaw", 20_004, "2027-01-16 a\n2027-01-09 b\n", 1)

# Every link leads to one branch, which is packed on both weekends. Only the higher limit leaves
# room to gather it.
add_large_folders("hub")
for n in range(25_000):
    make_file(f"hub/f/{n}/f")
for n in range(20_000):
    make_file(f"hub/h/{n}/f")
    add_link(f"hub/l/{n}", "hub/h")
expect_broken("hub", 32_504, "", 20_001)
expect_broken("hub", 41_000, "", 1)
