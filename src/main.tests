// Runs the real main on a simulated machine. The tests in end_to_end/ share these helpers.
import io
import server/scenarios { CommandResult, run_command, write_file }
import ./samples { make_drive }

// A program on that machine, which makes the drive.
fn make_sample(lines: [Str]) -> u8 {
  make_drive(lines) catch e { return io.report(1, "{e}") }
  0
}

pub fn with_drive(lines: [Str], scene: fn()) {
  scenarios.run(main, autostart: false, other_programs: _ => make_sample(lines), () => {
    expect run_command("", program: "make_sample") == CommandResult {}
    scene()
  })
}

// Makes the drive, and saves an earlier plan of it as `plan`.
pub fn with_plan(plan: Str, lines: [Str], scene: fn()) {
  with_drive(lines, () => {
    write_file("plan", plan)
    scene()
  })
}

pub const usual = "/srv/drive --max-bytes 1kB --max-files 4 --from 2027-01-06"

pub const small = "/srv/drive --max-bytes 100 --max-files 10 --from 2027-01-06"

pub const keeping = "{small} --keep plan"

pub const roomy = "/srv/drive --max-bytes 1000 --max-files 10 --keep plan"

pub fn keeping_from(date: Str) -> Text { keeping.replace("2027-01-06", date) }

pub fn recording_first() -> Text { "{keeping_from("2027-01-11")} --done 2027-01-10" }

// The weekend of 2027-01-09, which is the first that `usual` allows.
pub const first_open = 2975

pub fn is_refused(arguments: Str, message: Str) -> Bool {
  result = run_command(arguments)
  result.exit_code == 2 and result.stdout == "" and result.stderr.contains(message)
}

pub fn listed(paths: [Str]) -> CommandResult {
  CommandResult { stdout: paths.map(path => "{path}\u{0}").join("") }
}

pub fn unreadable(path: Str) -> CommandResult {
  problem = "its size is unknown (access is denied), so make it readable"
  CommandResult {
    exit_code: 2,
    stderr: "weekends: {path} may hold what has moved, but {problem}\n",
  }
}

test "a drive that fits moves in one weekend" with scenarios {
  with_drive(["a/f 600", "b/g 400"], () => {
    expect run_command(usual) == CommandResult {
      stdout: """
        Surveyed 1.0 kB in 2 files and 3 folders.
        A weekend takes at most 1.0 kB in 4 files.
        Scheduled 1.0 kB in 2 files over 1 weekend.

        Weekend 1, 2027-01-09 to 2027-01-10: 1.0 kB in 2 files
            1.0 kB          2  ./

        """,
    }
  })
}

test "the number of files alone can call for a second weekend" with scenarios {
  with_drive(["a/1 1", "a/2 1", "a/3 1", "b/1 1", "b/2 1", "c/1 1"], () => {
    expect run_command(usual.replace("1kB", "100")) == CommandResult {
      stdout: """
        Surveyed 6 B in 6 files and 4 folders.
        A weekend takes at most 100 B in 4 files.
        Scheduled 6 B in 6 files over 2 weekends.

        Weekend 1, 2027-01-09 to 2027-01-10: 4 B in 4 files
               0 B          0  ./ (without subfolders)
               3 B          3  a/
               1 B          1  c/

        Weekend 2, 2027-01-16 to 2027-01-17: 2 B in 2 files
               2 B          2  b/

        """,
    }
  })
}

test "a limit is exact though its size is shown rounded, and odd names are escaped" with scenarios {
  with_drive(["a\tb/f 1024", `c\d/f 1025`], () => {
    arguments = "/srv/drive --max-bytes 1KiB --max-files 1000 --from 2027-01-06"
    expect run_command(arguments) == CommandResult {
      exit_code: 1,
      stdout: """
        Surveyed 2.0 kB in 2 files and 3 folders.
        A weekend takes at most 1.0 kB in 1,000 files.
        Scheduled 1.0 kB in 1 file over 1 weekend.
        Can't place 1.0 kB in 1 file.

        Weekend 1, 2027-01-09 to 2027-01-10: 1.0 kB in 1 file
               0 B          0  ./ (without subfolders)
            1.0 kB          1  a\\x09b/

        Can't place folders too large for a weekend, even without subfolders: 1.0 kB in 1 file
            1.0 kB          1  c\\\\d/

        """,
    }
  })
}

test "a plan lists weekends, what can't be placed and hard links" with scenarios {
  lines = ["a/f 700", "b/f = a/f", "c/f 600", "d/f 1001", "e/f 5", "locked/f = e/f", "locked ?"]
  with_drive(lines, () => {
    expect run_command(usual) == CommandResult {
      exit_code: 1,
      stdout: """
        Surveyed 2.3 kB in 5 files and 7 folders.
        A weekend takes at most 1.0 kB in 4 files.
        Scheduled 1.3 kB in 3 files over 2 weekends.
        Can't place 1.0 kB in 2 files, and what couldn't be read.

        Weekend 1, 2027-01-09 to 2027-01-10: 700 B in 2 files
               0 B          0  ./ (without subfolders)
             700 B          1  a/
               0 B          1  b/

        Weekend 2, 2027-01-16 to 2027-01-17: 600 B in 1 file
             600 B          1  c/

        Can't place folders of unknown size: at least 0 B in 0 files
                 ?          ?  locked/ (access is denied)

        Can't place folders holding or tied to a file that may have a name in an unreadable folder: 5 B in 1 file
               5 B          1  e/

        Can't place folders too large for a weekend, even without subfolders: 1.0 kB in 1 file
            1.0 kB          1  d/

        Folders tied by hard links: 700 B in 2 files
          a/
          b/

        Files with other names that the survey didn't find, which no weekend moves:
          e/f

        """,
    }
  })
}

test "a bad command line gives no plan" with scenarios {
  with_drive(["f 1"], () => {
    expect is_refused(usual.replace("/srv/drive", "x"), "no such file or folder")
    expect is_refused(usual.replace("/srv/drive", "/srv/drive/f"), "folder")
    expect is_refused(usual.replace("1kB", each("0", "lots", "99999PB")), "must be a size above 0")
    expect is_refused(usual.replace("files 4", "files 0"), "must be at least 1")
    expect is_refused(usual.replace("01-06", "02-30"), "--from")
    expect is_refused("{usual} --until 2027-01-09", "no whole weekend")
  })
}
