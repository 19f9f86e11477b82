// Keeping an earlier plan with --keep.
import server/scenarios { CommandResult, run_command, write_file }
import ../main { is_refused, keeping, roomy, small, with_plan }
import ./sample_plans {
  from_the_middle, one_weekend, three_level_drive, top_and_a_first, two_weekends, x_before_a,
  x_hidden_drive,
}

// Plans that are refused.

test "a plan that can't be kept to is refused" with scenarios {
  with_plan("", ["a/f 60", "b/f 70"], () => {
    expect is_refused(keeping, "--keep, line 1: this isn't a plan")
    expect is_refused("{small} --keep missing", "no such file or folder")
    write_file("plan", two_weekends.replace("a/", "b/gone/"))
    expect is_refused(keeping, "--keep, line 10: this row covers a folder that another row")
  })
}

test "a kept plan that has lost its last weekend is refused" with scenarios {
  with_plan(from_the_middle.cut_text("\nWeekend 3").0, three_level_drive, () => {
    problem = "the plan ends without all the weekends and files that its summary counts"
    expect run_command(keeping)
      == CommandResult { exit_code: 2, stderr: "weekends: --keep, line 9: {problem}\n" }
  })
}

// Promises that are kept, and new folders.

test "a kept plan covers new subfolders, and ignores folders that have gone" with scenarios {
  plan = """
    Surveyed 150 B in 3 files and 4 folders.
    A weekend takes at most 100 B in 10 files.
    Scheduled 150 B in 3 files over 2 weekends.

    Weekend 1, 2027-01-09 to 2027-01-10: 90 B in 2 files
           0 B          0  ./ (without subfolders)
          70 B          1  b/
          20 B          1  gone/

    Weekend 2, 2027-01-16 to 2027-01-17: 60 B in 1 file
          60 B          1  a/

    """
  with_plan(plan, ["a/f 30", "a/new/f 10", "b/f 40"], () => {
    expect run_command(keeping) == CommandResult {
      stdout: """
        Surveyed 80 B in 3 files and 4 folders.
        A weekend takes at most 100 B in 10 files.
        Scheduled 80 B in 3 files over 2 weekends.

        Weekend 1, 2027-01-09 to 2027-01-10: 40 B in 1 file
               0 B          0  ./ (without subfolders)
              40 B          1  b/

        Weekend 2, 2027-01-16 to 2027-01-17: 40 B in 2 files
              40 B          2  a/

        """,
    }
  })
}

test "a link that has taken a folder's place doesn't pass its promise on" with scenarios {
  with_plan(two_weekends, ["a -> c", "c/f 1"], () => {
    expect run_command(keeping).stdout.contains("over 1 weekend.")
  })
}

test "a new symbolic link between promised folders is listed as broken" with scenarios {
  with_plan(top_and_a_first, ["f 10", "a/f 100", "b/f 600", "b/l -> ../a/f"], () => {
    dates = each("--from 2027-01-06", "--done 2027-01-10 --from 2027-01-11")
    plan = run_command("{roomy} {dates}").stdout
    expect plan.contains("broken from 2027-01-09 to 2027-01-17:\n  b/l -> ../a/f\n")
    expect not plan.contains("Promised")
  })
}

test "a new folder moves with the promised one that it links to" with scenarios {
  with_plan(top_and_a_first, ["f 10", "a/f 600", "b/f 600", "c/l -> ../b/f"], () => {
    plan = run_command("{roomy} --from 2027-01-06").stdout
    expect plan.contains("""
      Weekend 2, 2027-01-16 to 2027-01-17: 606 B in 2 files
           600 B          1  b/
             6 B          1  c/
      """)
    expect plan.contains("The moves break 0 of 1") and not plan.contains("Promised")
  })
}

// Changes of date.

test "a folder that has outgrown its weekend is listed with its new date" with scenarios {
  with_plan(one_weekend, ["a/f 60", "b/f 25", "c/f 25", "d/f 25"], () => {
    expect run_command(keeping) == CommandResult {
      stdout: """
        Surveyed 135 B in 4 files and 5 folders.
        A weekend takes at most 100 B in 10 files.
        Scheduled 135 B in 4 files over 2 weekends.

        Weekend 1, 2027-01-09 to 2027-01-10: 75 B in 3 files
               0 B          0  ./ (without subfolders)
              25 B          1  b/
              25 B          1  c/
              25 B          1  d/

        Weekend 2, 2027-01-16 to 2027-01-17: 60 B in 1 file
              60 B          1  a/

        Promised 2027-01-09, now 2027-01-16: 60 B in 1 file
              60 B          1  a/

        """,
    }
  })
}

test "a folder that loses its weekend doesn't take another's" with scenarios {
  with_plan(two_weekends, ["a/f 60", "b/f 70"], () => {
    write_file("dates", "2027-01-17 a\n")
    expect run_command("{keeping} --until 2027-01-17 --ruled-out dates") == CommandResult {
      exit_code: 1,
      stdout: """
        Surveyed 130 B in 2 files and 3 folders.
        A weekend takes at most 100 B in 10 files.
        Scheduled 70 B in 1 file over 1 weekend.
        Can't place 60 B in 1 file.

        Weekend 1, 2027-01-09 to 2027-01-10: 70 B in 1 file
               0 B          0  ./ (without subfolders)
              70 B          1  b/

        Can't place folders without room on any open weekend up to the last date: 60 B in 1 file
              60 B          1  a/

        Promised 2027-01-16, now unplaced: 60 B in 1 file
              60 B          1  a/

        """,
    }
  })
}

test "a new hard link takes both of its folders to the later weekend" with scenarios {
  with_plan(top_and_a_first, ["f 10", "b/f 600", "a/f = b/f"], () => {
    expect run_command("{roomy} --from 2027-01-06").stdout.contains("""
      Weekend 1, 2027-01-09 to 2027-01-10: 10 B in 1 file
            10 B          1  ./ (without subfolders)

      Weekend 2, 2027-01-16 to 2027-01-17: 600 B in 2 files
           600 B          1  a/
             0 B          1  b/

      Promised 2027-01-09, now 2027-01-16: 600 B in 1 file
           600 B          1  a/

      Folders tied by hard links
      """)
  })
}

test "changes of date are in the order of their old dates and then their new ones" with scenarios {
  with_plan(two_weekends, ["a/f 5", "b/big/f 101", "b/locked ?", "b/x/f 80", "b/y/f 90"], () => {
    expect run_command(keeping.replace("01-06", "01-18")).stdout.ends_with("""

      Promised 2027-01-09, now 2027-01-23: 90 B in 1 file
             0 B          0  ./ (without subfolders)
             0 B          0  b/ (without subfolders)
            90 B          1  b/y/

      Promised 2027-01-09, now 2027-01-30: 80 B in 1 file
            80 B          1  b/x/

      Promised 2027-01-09, now unplaced: at least 101 B in 1 file
           101 B          1  b/big/
               ?          ?  b/locked/ (access is denied)

      Promised 2027-01-16, now 2027-01-23: 5 B in 1 file
             5 B          1  a/

      """)
  })
}

// Promised folders that aren't found.

test "a promised folder that may be hidden is listed as unplaced" with scenarios {
  with_plan(x_before_a, x_hidden_drive, () => {
    expect run_command(keeping) == CommandResult {
      exit_code: 1,
      stdout: """
        Surveyed 30 B in 1 file and 3 folders.
        A weekend takes at most 100 B in 10 files.
        Scheduled 30 B in 1 file over 1 weekend.
        Can't place 0 B in 0 files, and what couldn't be read.

        Weekend 1, 2027-01-09 to 2027-01-10: 30 B in 1 file
               0 B          0  ./ (without subfolders)
              30 B          1  b/

        Can't place folders of unknown size: at least 0 B in 0 files
                 ?          ?  a/ (access is denied)

        Promised 2027-01-09, now unplaced: at least 0 B in 0 files
                 ?          ?  a/x/

        Promised 2027-01-16, now unplaced: at least 0 B in 0 files
                 ?          ?  a/ (access is denied)

        """,
    }
  })
}

test "a promised folder that may be hidden is listed as left out, if --leave-out covers it"
    with scenarios {
  with_plan(x_before_a, x_hidden_drive, () => {
    result = run_command("{keeping} --leave-out a")
    expect result.exit_code == 0
    expect result.stdout.ends_with("""

      Promised 2027-01-09, now left out: at least 0 B in 0 files
               ?          ?  a/x/

      Promised 2027-01-16, now left out: at least 0 B in 0 files
               ?          ?  a/ (access is denied)

      """)
  })
}

test "a hidden folder's row keeps its reach, and is in order among the other changes"
    with scenarios {
  plan = """
    Surveyed 160 B in 3 files and 4 folders.
    A weekend takes at most 100 B in 10 files.
    Scheduled 160 B in 3 files over 2 weekends.

    Weekend 1, 2027-01-09 to 2027-01-10: 100 B in 2 files
           0 B          0  ./ (without subfolders)
          70 B          1  a/x/y/ (without subfolders)
          30 B          1  a-b/

    Weekend 2, 2027-01-16 to 2027-01-17: 60 B in 1 file
          60 B          1  a/ (without subfolders)

    """
  with_plan(plan, ["t 101", "a ?", "a-b/f 102"], () => {
    expect run_command(keeping).stdout.contains("""
      Promised 2027-01-09, now unplaced: at least 203 B in 2 files
           101 B          1  ./ (without subfolders)
               ?          ?  a/x/y/ (without subfolders)
           102 B          1  a-b/

      """)
  })
}

test "a promised folder that has simply gone is ignored, even beside an unreadable one"
    with scenarios {
  with_plan(x_before_a, ["a/own 60", "a/y ?", "b/note 30"], () => {
    result = run_command(keeping)
    expect result.exit_code == 1 and not result.stdout.contains("Promised")
  })
}
