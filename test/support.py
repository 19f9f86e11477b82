"""What the scripts share: starting the built program, reading its plans, and making trees."""
import os
import re
import shutil
import subprocess
from collections import namedtuple

# Root can read any folder, unless it gives that power up.
UNPRIVILEGED = ["setpriv", "--bounding-set=-dac_override,-dac_read_search"] * (os.getuid() == 0)

Run = namedtuple("Run", "exit_code stdout stderr")


def attempt(drive, max_bytes, max_files, first_day, *options):
    """Runs the program. Its output is decoded as file names are, so no byte is lost."""
    arguments = [os.environ["PROGRAM"], drive, "--max-bytes", max_bytes, "--max-files", max_files,
                 "--from", first_day, *options]
    run = subprocess.run(UNPRIVILEGED + [str(each) for each in arguments], capture_output=True)
    return Run(run.returncode, os.fsdecode(run.stdout), os.fsdecode(run.stderr))


def output_of(run, exit_codes=(0,)):
    assert run.exit_code in exit_codes and run.stderr == "", (run.exit_code, run.stderr)
    return run.stdout


def summary(plan):
    return plan.split("\n\n")[0]


def sections(plan, pattern):
    """Yields the match and the lines for each heading that starts like this."""
    for part in plan.split("\n\n")[1:]:
        heading, *lines = part.rstrip("\n").split("\n")
        if match := re.match(pattern, heading):
            yield match, lines


class Row(namedtuple("Row", "title path note shown size count")):
    """`shown` is the path as it's printed. `path` is unescaped, and is empty for the top."""

    def covers(self, folder):
        is_whole_branch = " (without subfolders)" not in self.note
        return folder == self.path or (is_whole_branch and folder.startswith(self.path))

    def without_figures(self):
        return self._replace(size=None, count=None)


def parse_row(line, title=None):
    size, count, shown, note = re.fullmatch(r"  (.{8})  (.{9})  (.*/)(.*)", line).groups()
    return Row(title, unescaped(shown.removeprefix("./")), note, shown, size.strip(), count.strip())


def unescaped(shown):
    def original(escape):
        return b"\\" if escape[1] == b"\\" else bytes.fromhex(escape[1][1:].decode())

    return os.fsdecode(re.sub(rb"\\(\\|x..)", original, os.fsencode(shown)))


def rows(plan, pattern):
    """The rows under each heading like this, in order. A row's title is the pattern's group."""
    return [parse_row(line, match[1]) for match, lines in sections(plan, pattern) for line in lines]


def save(path, text):
    with open(path, "wb") as file:
        file.write(os.fsencode(text))


def make_file(path, size=0):
    """Makes a sparse file, and any folders above it."""
    os.makedirs(os.path.dirname(path), exist_ok=True)
    with open(path, "wb") as file:
        file.truncate(size)


def each_seed(count):
    """Yields each seed while the working folder is a new, empty one."""
    for seed in range(count):
        print("seed", seed)
        os.mkdir("round")
        os.chdir("round")
        yield seed
        os.chdir("..")
        shutil.rmtree("round")
