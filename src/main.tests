// Runs the real main on a simulated machine. The tests in end_to_end/ share these helpers.
import io
import server/scenarios { CommandResult, run_command, write_file }
import ./end_to_end/sample_plans { b_and_c_drive, b_and_c_first, bin_drive, bin_left_out }
import ./samples { make_drive }

// A program on that machine, which makes the drive.
fn make_sample(lines: [Str]) -> u8 {
  make_drive(lines) catch e { return io.report(1, "{e}") }
  0
}

pub fn with_drive(lines: [Str], scene: fn()) {
  scenarios.run(main, autostart: false, other_programs: _ => make_sample(lines), () => {
    expect run_command("", program: "make_sample") == CommandResult {}
    scene()
  })
}

// Makes the drive, and saves an earlier plan of it as `plan`.
pub fn with_plan(plan: Str, lines: [Str], scene: fn()) {
  with_drive(lines, () => {
    write_file("plan", plan)
    scene()
  })
}

pub const usual = "/srv/drive --max-bytes 1kB --max-files 4 --from 2027-01-06"

pub const small = "/srv/drive --max-bytes 100 --max-files 10 --from 2027-01-06"

pub const keeping = "{small} --keep plan"

pub const roomy = "/srv/drive --max-bytes 1000 --max-files 10 --keep plan"

pub fn keeping_from(date: Str) -> Text { keeping.replace("2027-01-06", date) }

pub fn recording_first() -> Text { "{keeping_from("2027-01-11")} --done 2027-01-10" }

// The weekend of 2027-01-09, which is the first that `usual` allows.
pub const first_open = 2975

pub fn is_refused(arguments: Str, message: Str) -> Bool {
  result = run_command(arguments)
  result.exit_code == 2 and result.stdout == "" and result.stderr.contains(message)
}

pub fn listed(paths: [Str]) -> CommandResult {
  CommandResult { stdout: paths.map(path => "{path}\u{0}").join("") }
}

pub fn unreadable(path: Str) -> CommandResult {
  problem = "its size is unknown (access is denied), so make it readable"
  CommandResult {
    exit_code: 2,
    stderr: "weekends: {path} may hold what has moved, but {problem}\n",
  }
}

test "a drive that fits moves in one weekend" with scenarios {
  with_drive(["a/f 600", "b/g 400"], () => {
    expect run_command(usual) == CommandResult {
      stdout: """
        Surveyed 1.0 kB in 2 files and 3 folders.
        A weekend takes at most 1.0 kB in 4 files.
        Scheduled 1.0 kB in 2 files over 1 weekend.

        Weekend 1, 2027-01-09 to 2027-01-10: 1.0 kB in 2 files
            1.0 kB          2  ./

        """,
    }
  })
}

test "the number of files alone can call for a second weekend" with scenarios {
  with_drive(["a/1 1", "a/2 1", "a/3 1", "b/1 1", "b/2 1", "c/1 1"], () => {
    expect run_command(usual.replace("1kB", "100")) == CommandResult {
      stdout: """
        Surveyed 6 B in 6 files and 4 folders.
        A weekend takes at most 100 B in 4 files.
        Scheduled 6 B in 6 files over 2 weekends.

        Weekend 1, 2027-01-09 to 2027-01-10: 4 B in 4 files
               0 B          0  ./ (without subfolders)
               3 B          3  a/
               1 B          1  c/

        Weekend 2, 2027-01-16 to 2027-01-17: 2 B in 2 files
               2 B          2  b/

        """,
    }
  })
}

test "a limit is exact though its size is shown rounded, and odd names are escaped" with scenarios {
  with_drive(["a\tb/f 1024", `c\d/f 1025`], () => {
    arguments = "/srv/drive --max-bytes 1KiB --max-files 1000 --from 2027-01-06"
    expect run_command(arguments) == CommandResult {
      exit_code: 1,
      stdout: """
        Surveyed 2.0 kB in 2 files and 3 folders.
        A weekend takes at most 1.0 kB in 1,000 files.
        Scheduled 1.0 kB in 1 file over 1 weekend.
        Can't place 1.0 kB in 1 file.

        Weekend 1, 2027-01-09 to 2027-01-10: 1.0 kB in 1 file
               0 B          0  ./ (without subfolders)
            1.0 kB          1  a\\x09b/

        Can't place folders too large for a weekend, even without subfolders: 1.0 kB in 1 file
            1.0 kB          1  c\\\\d/

        """,
    }
  })
}

test "a plan lists weekends, what can't be placed and hard links" with scenarios {
  lines = ["a/f 700", "b/f = a/f", "c/f 600", "d/f 1001", "e/f 5", "locked/f = e/f", "locked ?"]
  with_drive(lines, () => {
    expect run_command(usual) == CommandResult {
      exit_code: 1,
      stdout: """
        Surveyed 2.3 kB in 5 files and 7 folders.
        A weekend takes at most 1.0 kB in 4 files.
        Scheduled 1.3 kB in 3 files over 2 weekends.
        Can't place 1.0 kB in 2 files, and what couldn't be read.

        Weekend 1, 2027-01-09 to 2027-01-10: 700 B in 2 files
               0 B          0  ./ (without subfolders)
             700 B          1  a/
               0 B          1  b/

        Weekend 2, 2027-01-16 to 2027-01-17: 600 B in 1 file
             600 B          1  c/

        Can't place folders of unknown size: at least 0 B in 0 files
                 ?          ?  locked/ (access is denied)

        Can't place folders holding or tied to a file that may have a name in an unreadable folder: 5 B in 1 file
               5 B          1  e/

        Can't place folders too large for a weekend, even without subfolders: 1.0 kB in 1 file
            1.0 kB          1  d/

        Folders tied by hard links: 700 B in 2 files
          a/
          b/

        Files with other names that the survey didn't find, which no weekend moves:
          e/f

        """,
    }
  })
}

test "a bad command line gives no plan" with scenarios {
  with_drive(["f 1"], () => {
    expect is_refused(usual.replace("/srv/drive", "x"), "no such file or folder")
    expect is_refused(usual.replace("/srv/drive", "/srv/drive/f"), "folder")
    expect is_refused(usual.replace("1kB", each("0", "lots", "99999PB")), "must be a size above 0")
    expect is_refused(usual.replace("files 4", "files 0"), "must be at least 1")
    expect is_refused(usual.replace("01-06", "02-30"), "--from")
    expect is_refused("{usual} --until 2027-01-09", "no whole weekend")
  })
}

test "a folder is left out with all that's below it, however it's spelled" with scenarios {
  with_drive(bin_drive, () => {
    folder = each("bin", "./bin//", "a/../bin", "/srv/drive/bin", "/mnt/s/bin --alias /mnt/s")
    expect run_command("{small} --leave-out {folder}") == CommandResult { stdout: bin_left_out }
  })
}

test "a link's name leaves out the folder that it leads to" with scenarios {
  with_drive(["bin/f 70", "trash -> bin"], () => {
    plan = run_command("{small} --leave-out trash").stdout
    expect plan.contains("Scheduled 3 B in 1 file over 1 weekend.\nLeft out 70 B in 1 file.\n")
  })
}

test "left-out folders may overlap, and aren't unplaced even if they're too large" with scenarios {
  with_drive(["a/f 60", "a/old/f 150", "a/old/x/g 5", "a/older/f 10", "big/f 120"], () => {
    expect run_command("{small} --leave-out a/old/x --leave-out a/old/") == CommandResult {
      exit_code: 1,
      stdout: """
        Surveyed 345 B in 5 files and 6 folders.
        A weekend takes at most 100 B in 10 files.
        Scheduled 70 B in 2 files over 1 weekend.
        Left out 155 B in 2 files.
        Can't place 120 B in 1 file.

        Weekend 1, 2027-01-09 to 2027-01-10: 70 B in 2 files
               0 B          0  ./ (without subfolders)
              60 B          1  a/ (without subfolders)
              10 B          1  a/older/

        Left out: 155 B in 2 files
             155 B          2  a/old/

        Can't place folders too large for a weekend, even without subfolders: 120 B in 1 file
             120 B          1  big/

        """,
    }
  })
}

test "a left-out folder isn't unplaced even if it's unreadable" with scenarios {
  with_drive(["f 10", "lost+found ?"], () => {
    expect run_command("{small} --leave-out lost+found") == CommandResult {
      stdout: """
        Surveyed 10 B in 1 file and 2 folders.
        A weekend takes at most 100 B in 10 files.
        Scheduled 10 B in 1 file over 1 weekend.
        Left out at least 0 B in 0 files.

        Weekend 1, 2027-01-09 to 2027-01-10: 10 B in 1 file
              10 B          1  ./ (without subfolders)

        Left out: at least 0 B in 0 files
                 ?          ?  lost+found/ (access is denied)

        """,
    }
  })
}

test "an unreadable folder has its own row in a left-out branch, and only counts there"
    with scenarios {
  with_drive(["big/f 120", "bin/f 7", "bin/x ?", "bin/y/z/f 2"], () => {
    plan = run_command("{small} --leave-out bin").stdout
    expect plan.contains("Left out at least 9 B in 2 files.\nCan't place 120 B in 1 file.\n")
    expect plan.contains("""
      Left out: at least 9 B in 2 files
             7 B          1  bin/ (without subfolders)
               ?          ?  bin/x/ (access is denied)
             2 B          1  bin/y/

      """)
    expect run_command("{small} --leave-out big").stdout.contains(
      "Left out 120 B in 1 file.\nCan't place 0 B in 0 files, and what couldn't be read.\n"
    )
  })
}

test "a left-out folder holds back its hard links, and breaks its symbolic ones" with scenarios {
  with_drive(["a/f 60", "b/l -> ../bin/f", "bin/f = a/f"], () => {
    expect run_command("{small} --leave-out bin") == CommandResult {
      exit_code: 1,
      stdout: """
        Surveyed 68 B in 3 files and 4 folders.
        A weekend takes at most 100 B in 10 files.
        Scheduled 8 B in 1 file over 1 weekend.
        Left out 0 B in 1 file.
        Can't place 60 B in 1 file.
        The moves break 1 of 1 symbolic link.

        Weekend 1, 2027-01-09 to 2027-01-10: 8 B in 1 file
               0 B          0  ./ (without subfolders)
               8 B          1  b/

        Left out: 0 B in 1 file
               0 B          1  bin/

        Can't place folders tied by hard links to a folder that's left out: 60 B in 1 file
              60 B          1  a/

        Symbolic links broken from 2027-01-09 on, since something that they need can't be placed:
          b/l -> ../bin/f

        Folders tied by hard links: 60 B in 2 files
          a/
          bin/

        Folders tied by symbolic links, and by how many:
          parted            1  b/ + bin/

        """,
    }

    expect run_command("{small} --leave-out bin --leave-out a").exit_code == 0
  })
}

test "only a folder that the survey found can be left out" with scenarios {
  with_drive(bin_drive + ["locked/x/", "locked ?"], () => {
    name = each("archive", "Bin", "a/f", "..", "/srv", "locked/x")
    expect run_command("{small} --leave-out bin --leave-out {name}") == CommandResult {
      exit_code: 2,
      stderr: "weekends: --leave-out {name}: the survey found no such folder\n",
    }

    expect is_refused("{small} --leave-out=", "can't be empty")
  })
}

test "a kept plan's left-out rows promise nothing, and are in no list" with scenarios {
  with_plan(bin_left_out, bin_drive, () => {
    expect run_command("{keeping} --leave-out bin") == CommandResult { stdout: bin_left_out }
    expect run_command("{keeping} --leave-out bin --list 2027-01-09") == listed([".", "a", "a/f"])
    expect run_command(keeping) == CommandResult {
      stdout: """
        Surveyed 140 B in 3 files and 4 folders.
        A weekend takes at most 100 B in 10 files.
        Scheduled 140 B in 3 files over 2 weekends.

        Weekend 1, 2027-01-09 to 2027-01-10: 60 B in 1 file
               0 B          0  ./ (without subfolders)
              60 B          1  a/

        Weekend 2, 2027-01-16 to 2027-01-17: 80 B in 2 files
              80 B          2  bin/

        """,
    }
  })
}

test "a promised folder that's left out is listed before those that are unplaced" with scenarios {
  with_plan(b_and_c_first, ["t 5", "a/f 60", "b/f 120", "c/f 20"], () => {
    expect run_command("{keeping} --leave-out c") == CommandResult {
      exit_code: 1,
      stdout: """
        Surveyed 205 B in 4 files and 4 folders.
        A weekend takes at most 100 B in 10 files.
        Scheduled 65 B in 2 files over 2 weekends.
        Left out 20 B in 1 file.
        Can't place 120 B in 1 file.

        Weekend 1, 2027-01-09 to 2027-01-10: 5 B in 1 file
               5 B          1  ./ (without subfolders)

        Weekend 2, 2027-01-16 to 2027-01-17: 60 B in 1 file
              60 B          1  a/

        Left out: 20 B in 1 file
              20 B          1  c/

        Can't place folders too large for a weekend, even without subfolders: 120 B in 1 file
             120 B          1  b/

        Promised 2027-01-09, now left out: 20 B in 1 file
              20 B          1  c/

        Promised 2027-01-09, now unplaced: 120 B in 1 file
             120 B          1  b/

        """,
    }
  })
}

test "a promised folder that's left out is listed after those that have a new date" with scenarios {
  with_plan(b_and_c_first, ["t 5", "a/f 60", "b ?", "c/f 20"], () => {
    expect run_command("{keeping_from("2027-01-11")} --leave-out a --leave-out b").stdout
      .ends_with("""

        Promised 2027-01-09, now 2027-01-16: 25 B in 2 files
               5 B          1  ./ (without subfolders)
              20 B          1  c/

        Promised 2027-01-09, now left out: at least 0 B in 0 files
                 ?          ?  b/ (access is denied)

        Promised 2027-01-16, now left out: 60 B in 1 file
              60 B          1  a/

        """)
  })
}

test "what has moved isn't left out" with scenarios {
  with_plan(b_and_c_first, b_and_c_drive, () => {
    done = "{keeping_from("2027-01-11")} --done 2027-01-10"
    expect run_command("{done} --leave-out b") == run_command(done)
    expect run_command("{done} --leave-out .") == CommandResult {
      stdout: """
        Surveyed 155 B in 4 files and 4 folders.
        A weekend takes at most 100 B in 10 files.
        Already moved 95 B in 3 files.
        Scheduled 0 B in 0 files over 0 weekends.
        Left out 60 B in 1 file.

        Moved, 2027-01-09 to 2027-01-10: 95 B in 3 files
               5 B          1  ./ (without subfolders)
              70 B          1  b/
              20 B          1  c/

        Left out: 60 B in 1 file
              60 B          1  a/

        Promised 2027-01-16, now left out: 60 B in 1 file
              60 B          1  a/

        """,
    }
  })
}

test "a done row that has gone stays moved below a left-out folder" with scenarios {
  plan = """
    Surveyed 160 B in 3 files and 3 folders.
    A weekend takes at most 100 B in 10 files.
    Scheduled 160 B in 3 files over 2 weekends.

    Weekend 1, 2027-01-09 to 2027-01-10: 90 B in 1 file
          90 B          1  a/x/

    Weekend 2, 2027-01-16 to 2027-01-17: 70 B in 2 files
          30 B          1  ./ (without subfolders)
          40 B          1  a/ (without subfolders)

    """
  with_plan(plan, ["t 30", "a/f 40"], () => {
    expect run_command("{recording_first()} --leave-out a") == CommandResult {
      stdout: """
        Surveyed 70 B in 2 files and 2 folders.
        A weekend takes at most 100 B in 10 files.
        Already moved 0 B in 0 files.
        Scheduled 30 B in 1 file over 1 weekend.
        Left out 40 B in 1 file.

        Moved, 2027-01-09 to 2027-01-10: 0 B in 0 files
               0 B          0  a/x/

        Weekend 1, 2027-01-16 to 2027-01-17: 30 B in 1 file
              30 B          1  ./ (without subfolders)

        Left out: 40 B in 1 file
              40 B          1  a/ (without subfolders)

        Promised 2027-01-16, now left out: 40 B in 1 file
              40 B          1  a/ (without subfolders)

        """,
    }
  })
}

test "a moved folder has to be readable, even if --leave-out names it" with scenarios {
  with_plan(b_and_c_first, b_and_c_drive + ["b ?"], () => {
    arguments = "{keeping_from("2027-01-11")} --done 2027-01-10 --leave-out b"
    expect run_command(arguments) == unreadable("b/")
  })
}
