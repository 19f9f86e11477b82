// Leaving folders on the old drive with --leave-out.
import server/scenarios { CommandResult, run_command }
import ../main {
  is_refused, keeping, keeping_from, listed, recording_first, small, unreadable, with_drive,
  with_plan,
}
import ./sample_plans { b_and_c_drive, b_and_c_first, bin_drive, bin_left_out }

// Naming the folders.

test "a folder is left out with all that's below it, however it's spelled" with scenarios {
  with_drive(bin_drive, () => {
    folder = each("bin", "./bin//", "a/../bin", "/srv/drive/bin", "/mnt/s/bin --alias /mnt/s")
    expect run_command("{small} --leave-out {folder}") == CommandResult { stdout: bin_left_out }
  })
}

test "a link's name leaves out the folder that it leads to" with scenarios {
  with_drive(["bin/f 70", "trash -> bin"], () => {
    plan = run_command("{small} --leave-out trash").stdout
    expect plan.contains("Scheduled 3 B in 1 file over 1 weekend.\nLeft out 70 B in 1 file.\n")
  })
}

test "only a folder that the survey found can be left out" with scenarios {
  with_drive(bin_drive + ["locked/x/", "locked ?"], () => {
    name = each("archive", "Bin", "a/f", "..", "/srv", "locked/x")
    expect run_command("{small} --leave-out bin --leave-out {name}") == CommandResult {
      exit_code: 2,
      stderr: "weekends: --leave-out {name}: the survey found no such folder\n",
    }

    expect is_refused("{small} --leave-out=", "can't be empty")
  })
}

// How they're listed, and what they hold back.

test "left-out folders may overlap, and aren't unplaced even if they're too large" with scenarios {
  with_drive(["a/f 60", "a/old/f 150", "a/old/x/g 5", "a/older/f 10", "big/f 120"], () => {
    expect run_command("{small} --leave-out a/old/x --leave-out a/old/") == CommandResult {
      exit_code: 1,
      stdout: """
        Surveyed 345 B in 5 files and 6 folders.
        A weekend takes at most 100 B in 10 files.
        Scheduled 70 B in 2 files over 1 weekend.
        Left out 155 B in 2 files.
        Can't place 120 B in 1 file.

        Weekend 1, 2027-01-09 to 2027-01-10: 70 B in 2 files
               0 B          0  ./ (without subfolders)
              60 B          1  a/ (without subfolders)
              10 B          1  a/older/

        Left out: 155 B in 2 files
             155 B          2  a/old/

        Can't place folders too large for a weekend, even without subfolders: 120 B in 1 file
             120 B          1  big/

        """,
    }
  })
}

test "a left-out folder isn't unplaced even if it's unreadable" with scenarios {
  with_drive(["f 10", "lost+found ?"], () => {
    expect run_command("{small} --leave-out lost+found") == CommandResult {
      stdout: """
        Surveyed 10 B in 1 file and 2 folders.
        A weekend takes at most 100 B in 10 files.
        Scheduled 10 B in 1 file over 1 weekend.
        Left out at least 0 B in 0 files.

        Weekend 1, 2027-01-09 to 2027-01-10: 10 B in 1 file
              10 B          1  ./ (without subfolders)

        Left out: at least 0 B in 0 files
                 ?          ?  lost+found/ (access is denied)

        """,
    }
  })
}

test "an unreadable folder has its own row in a left-out branch, and only counts there"
    with scenarios {
  with_drive(["big/f 120", "bin/f 7", "bin/x ?", "bin/y/z/f 2"], () => {
    plan = run_command("{small} --leave-out bin").stdout
    expect plan.contains("Left out at least 9 B in 2 files.\nCan't place 120 B in 1 file.\n")
    expect plan.contains("""
      Left out: at least 9 B in 2 files
             7 B          1  bin/ (without subfolders)
               ?          ?  bin/x/ (access is denied)
             2 B          1  bin/y/

      """)
    expect run_command("{small} --leave-out big").stdout.contains(
      "Left out 120 B in 1 file.\nCan't place 0 B in 0 files, and what couldn't be read.\n"
    )
  })
}

test "a left-out folder holds back its hard links, and breaks its symbolic ones" with scenarios {
  with_drive(["a/f 60", "b/l -> ../bin/f", "bin/f = a/f"], () => {
    expect run_command("{small} --leave-out bin") == CommandResult {
      exit_code: 1,
      stdout: """
        Surveyed 68 B in 3 files and 4 folders.
        A weekend takes at most 100 B in 10 files.
        Scheduled 8 B in 1 file over 1 weekend.
        Left out 0 B in 1 file.
        Can't place 60 B in 1 file.
        The moves break 1 of 1 symbolic link.

        Weekend 1, 2027-01-09 to 2027-01-10: 8 B in 1 file
               0 B          0  ./ (without subfolders)
               8 B          1  b/

        Left out: 0 B in 1 file
               0 B          1  bin/

        Can't place folders tied by hard links to a folder that's left out: 60 B in 1 file
              60 B          1  a/

        Symbolic links broken from 2027-01-09 on, since something that they need can't be placed:
          b/l -> ../bin/f

        Folders tied by hard links: 60 B in 2 files
          a/
          bin/

        Folders tied by symbolic links, and by how many:
          parted            1  b/ + bin/

        """,
    }

    expect run_command("{small} --leave-out bin --leave-out a").exit_code == 0
  })
}

// Beside a kept plan.

test "a kept plan's left-out rows promise nothing, and are in no list" with scenarios {
  with_plan(bin_left_out, bin_drive, () => {
    expect run_command("{keeping} --leave-out bin") == CommandResult { stdout: bin_left_out }
    expect run_command("{keeping} --leave-out bin --list 2027-01-09") == listed([".", "a", "a/f"])
    expect run_command(keeping) == CommandResult {
      stdout: """
        Surveyed 140 B in 3 files and 4 folders.
        A weekend takes at most 100 B in 10 files.
        Scheduled 140 B in 3 files over 2 weekends.

        Weekend 1, 2027-01-09 to 2027-01-10: 60 B in 1 file
               0 B          0  ./ (without subfolders)
              60 B          1  a/

        Weekend 2, 2027-01-16 to 2027-01-17: 80 B in 2 files
              80 B          2  bin/

        """,
    }
  })
}

test "a promised folder that's left out is listed before those that are unplaced" with scenarios {
  with_plan(b_and_c_first, ["t 5", "a/f 60", "b/f 120", "c/f 20"], () => {
    expect run_command("{keeping} --leave-out c") == CommandResult {
      exit_code: 1,
      stdout: """
        Surveyed 205 B in 4 files and 4 folders.
        A weekend takes at most 100 B in 10 files.
        Scheduled 65 B in 2 files over 2 weekends.
        Left out 20 B in 1 file.
        Can't place 120 B in 1 file.

        Weekend 1, 2027-01-09 to 2027-01-10: 5 B in 1 file
               5 B          1  ./ (without subfolders)

        Weekend 2, 2027-01-16 to 2027-01-17: 60 B in 1 file
              60 B          1  a/

        Left out: 20 B in 1 file
              20 B          1  c/

        Can't place folders too large for a weekend, even without subfolders: 120 B in 1 file
             120 B          1  b/

        Promised 2027-01-09, now left out: 20 B in 1 file
              20 B          1  c/

        Promised 2027-01-09, now unplaced: 120 B in 1 file
             120 B          1  b/

        """,
    }
  })
}

test "a promised folder that's left out is listed after those that have a new date" with scenarios {
  with_plan(b_and_c_first, ["t 5", "a/f 60", "b ?", "c/f 20"], () => {
    expect run_command("{keeping_from("2027-01-11")} --leave-out a --leave-out b").stdout
      .ends_with("""

        Promised 2027-01-09, now 2027-01-16: 25 B in 2 files
               5 B          1  ./ (without subfolders)
              20 B          1  c/

        Promised 2027-01-09, now left out: at least 0 B in 0 files
                 ?          ?  b/ (access is denied)

        Promised 2027-01-16, now left out: 60 B in 1 file
              60 B          1  a/

        """)
  })
}

// Beside what has moved.

test "what has moved isn't left out" with scenarios {
  with_plan(b_and_c_first, b_and_c_drive, () => {
    done = "{keeping_from("2027-01-11")} --done 2027-01-10"
    expect run_command("{done} --leave-out b") == run_command(done)
    expect run_command("{done} --leave-out .") == CommandResult {
      stdout: """
        Surveyed 155 B in 4 files and 4 folders.
        A weekend takes at most 100 B in 10 files.
        Already moved 95 B in 3 files.
        Scheduled 0 B in 0 files over 0 weekends.
        Left out 60 B in 1 file.

        Moved, 2027-01-09 to 2027-01-10: 95 B in 3 files
               5 B          1  ./ (without subfolders)
              70 B          1  b/
              20 B          1  c/

        Left out: 60 B in 1 file
              60 B          1  a/

        Promised 2027-01-16, now left out: 60 B in 1 file
              60 B          1  a/

        """,
    }
  })
}

test "a done row that has gone stays moved below a left-out folder" with scenarios {
  plan = """
    Surveyed 160 B in 3 files and 3 folders.
    A weekend takes at most 100 B in 10 files.
    Scheduled 160 B in 3 files over 2 weekends.

    Weekend 1, 2027-01-09 to 2027-01-10: 90 B in 1 file
          90 B          1  a/x/

    Weekend 2, 2027-01-16 to 2027-01-17: 70 B in 2 files
          30 B          1  ./ (without subfolders)
          40 B          1  a/ (without subfolders)

    """
  with_plan(plan, ["t 30", "a/f 40"], () => {
    expect run_command("{recording_first()} --leave-out a") == CommandResult {
      stdout: """
        Surveyed 70 B in 2 files and 2 folders.
        A weekend takes at most 100 B in 10 files.
        Already moved 0 B in 0 files.
        Scheduled 30 B in 1 file over 1 weekend.
        Left out 40 B in 1 file.

        Moved, 2027-01-09 to 2027-01-10: 0 B in 0 files
               0 B          0  a/x/

        Weekend 1, 2027-01-16 to 2027-01-17: 30 B in 1 file
              30 B          1  ./ (without subfolders)

        Left out: 40 B in 1 file
              40 B          1  a/ (without subfolders)

        Promised 2027-01-16, now left out: 40 B in 1 file
              40 B          1  a/ (without subfolders)

        """,
    }
  })
}

test "a moved folder has to be readable, even if --leave-out names it" with scenarios {
  with_plan(b_and_c_first, b_and_c_drive + ["b ?"], () => {
    arguments = "{keeping_from("2027-01-11")} --done 2027-01-10 --leave-out b"
    expect run_command(arguments) == unreadable("b/")
  })
}
