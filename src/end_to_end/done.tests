// Recording the weekends that were carried out, with --done.
import time { Date }
import server/scenarios { CommandResult, run_command, write_file }
import ../calendar { saturday }
import ../main {
  first_open, is_refused, keeping, keeping_from, recording_first, roomy, small, unreadable,
  with_plan,
}
import ./sample_plans {
  a_before_the_top, a_first, a_moved, a_moved_and_gone, first_done, grown_drive, one_each,
  subfolder_moved, top_and_a_first, two_weekends, x_first,
}

// What counts as moved.

test "a weekend that's done is listed as moved, however large it has grown" with scenarios {
  with_plan(two_weekends, grown_drive, () => {
    done = each("2027-01-09", "2027-01-15")
    expect run_command("{keeping_from("2027-01-11")} --done {done}")
      == CommandResult { stdout: first_done }
  })
}

test "what has moved stays moved, and a past weekend that isn't done is planned again"
    with scenarios {
  with_plan(first_done, grown_drive, () => {
    expect run_command(keeping_from("2027-01-18")) == CommandResult {
      stdout: """
        Surveyed 200 B in 4 files and 4 folders.
        A weekend takes at most 100 B in 10 files.
        Already moved 120 B in 2 files.
        Scheduled 80 B in 2 files over 1 weekend.

        Moved, 2027-01-09 to 2027-01-10: 120 B in 2 files
               0 B          0  ./ (without subfolders)
             120 B          2  b/

        Weekend 1, 2027-01-23 to 2027-01-24: 80 B in 2 files
              60 B          1  a/
              20 B          1  n/

        Promised 2027-01-16, now 2027-01-23: 80 B in 2 files
              60 B          1  a/
              20 B          1  n/

        """,
    }
  })
}

test "nothing is done before its Saturday, and in the end everything is" with scenarios {
  with_plan(two_weekends, ["a/f 60", "b/f 70"], () => {
    expect run_command("{keeping} --done 2027-01-08") == CommandResult { stdout: two_weekends }
    expect run_command("{keeping_from("2027-01-18")} --done 9999-12-31") == CommandResult {
      stdout: """
        Surveyed 130 B in 2 files and 3 folders.
        A weekend takes at most 100 B in 10 files.
        Already moved 130 B in 2 files.
        Scheduled 0 B in 0 files over 0 weekends.

        Moved, 2027-01-09 to 2027-01-10: 70 B in 1 file
               0 B          0  ./ (without subfolders)
              70 B          1  b/

        Moved, 2027-01-16 to 2027-01-17: 60 B in 1 file
              60 B          1  a/

        """,
    }
  })
}

test "each done row is repeated as it was if it has more files, in a new subfolder or not"
    with scenarios {
  with_plan(two_weekends, ["f 1", "l -> gone", "a/f 99", "b/f 70", "b/new/f 0"], () => {
    expect run_command("{keeping_from("2027-01-18")} --done 2027-01-16").stdout.ends_with("""
        l -> gone

      More files than were moved: 75 B in 4 files
             5 B          2  ./ (without subfolders)
            70 B          2  b/

      """)
  })

  with_plan(two_weekends, ["f 1"], () => {
    expect run_command("{keeping_from("2027-01-11")} --done 2027-01-09").stdout
      .ends_with("moved: 1 B in 1 file\n       1 B          1  ./ (without subfolders)\n")
  })
}

// What is refused.

test "a weekend can't be done before it's over, or without a plan" with scenarios {
  with_plan(two_weekends, ["a/f 60"], () => {
    message = "the weekend of 2027-01-09 is done, but doesn't end before --from"
    expect is_refused("{keeping_from("2027-01-10")} --done 2027-01-09", message)
    write_file("plan", first_done)
    expect is_refused(keeping, message)
    expect is_refused("{small} --done 2027-01-02", "--done needs --keep")
  })
}

test "a hard link from a moved folder to one that didn't move with it is refused" with scenarios {
  with_plan(top_and_a_first, ["f 10", "b/f 600", "a/f = b/f"], () => {
    dates = each("--done 2027-01-10 --from 2027-01-11", "--done 2027-01-17 --from 2027-01-18")
    expect run_command("{roomy} {dates}") == CommandResult {
      exit_code: 2,
      stderr: "weekends: a hard link ties a/, which has moved, to b/, which didn't move with it\n",
    }
  })
}

test "a moved folder's hard link is refused even if the other has the file's first name"
    with scenarios {
  with_plan(two_weekends, ["a/f 60", "b/f = a/f"], () => {
    arguments = "{keeping_from("2027-01-11")} --done 2027-01-09"
    expect is_refused(arguments, "ties b/, which has moved, to a/,")
  })
}

test "a done row can't cover a folder of unknown size" with scenarios {
  folder = each("a", "a/x", "a/new")
  with_plan(a_first, ["a/x/f 70", "b/f 60", "{folder} ?"], () => {
    arguments = keeping_from("2027-01-11") + each("", " --list 2027-01-16")
    expect run_command("{arguments} --done 2027-01-10") == unreadable("{folder}/")
    write_file("plan", a_moved)
    expect run_command(arguments) == unreadable("{folder}/")
  })
}

test "a folder of unknown size that no done row covers doesn't stop --done" with scenarios {
  with_plan(a_first, ["a/x/f 70", "b/f 60", "b ?", "n ?"], () => {
    expect run_command("{keeping_from("2027-01-11")} --done 2027-01-10") == CommandResult {
      exit_code: 1,
      stdout: """
        Surveyed 70 B in 1 file and 5 folders.
        A weekend takes at most 100 B in 10 files.
        Already moved 70 B in 1 file.
        Scheduled 0 B in 0 files over 0 weekends.
        Can't place 0 B in 0 files, and what couldn't be read.

        Moved, 2027-01-09 to 2027-01-10: 70 B in 1 file
               0 B          0  ./ (without subfolders)
              70 B          1  a/

        Can't place folders of unknown size: at least 0 B in 0 files
                 ?          ?  b/ (access is denied)
                 ?          ?  n/ (access is denied)

        Promised 2027-01-16, now unplaced: at least 0 B in 0 files
                 ?          ?  b/ (access is denied)

        """,
    }
  })
}

test "a done row's folder can't be hidden in one of unknown size" with scenarios {
  folder = each("a/x", "a/x/y")
  with_plan(subfolder_moved(folder), ["a/f 60", "{folder}/f 70", "a ?"], () => {
    expect run_command(keeping_from("2027-01-11")) == unreadable("a/")
  })
}

test "a done row may have gone from beside an unreadable folder, and other rows may be hidden"
    with scenarios {
  with_plan(subfolder_moved("a/x"), ["a/f 60", each("a/y ?", "x ?")], () => {
    expect run_command(keeping_from("2027-01-11")).exit_code == 1
  })

  with_plan(x_first, ["a/f 60", "a/x/f 70", "a ?"], () => {
    expect run_command(keeping).exit_code == 1
  })
}

// Moved folders that have gone.

test "a done row stays when its folder has gone" with scenarios {
  with_plan(a_before_the_top, ["t 60", "b/f 10"], () => {
    expect run_command(recording_first()) == CommandResult { stdout: a_moved_and_gone }
  })
}

test "a done row doesn't widen when the folders below it have gone" with scenarios {
  with_plan(one_each, ["t 90"], () => {
    expect run_command(recording_first()) == CommandResult {
      stdout: """
        Surveyed 90 B in 1 file and 1 folder.
        A weekend takes at most 100 B in 10 files.
        Already moved 90 B in 1 file.
        Scheduled 0 B in 0 files over 0 weekends.

        Moved, 2027-01-09 to 2027-01-10: 90 B in 1 file
              90 B          1  ./ (without subfolders)

        """,
    }
  })
}

test "a run on an empty mount point marks no more of the drive as moved" with scenarios {
  with_plan(one_each, ["t 90", "a/f 80", "b/f 70", "../empty/"], () => {
    plan = run_command(recording_first().replace("/srv/drive", "/srv/empty")).stdout
    expect plan.ends_with(": 0 B in 0 files\n       0 B          0  ./ (without subfolders)\n")
    write_file("plan", plan)
    expect run_command(keeping_from("2027-01-11")).stdout
      .contains("Already moved 90 B in 1 file.\nScheduled 150 B in 2 files over 2 weekends.\n")
  })
}

test "no row covers a moved folder that has gone, wherever the folders above it are listed"
    with scenarios {
  plan = """
    Surveyed 70 B in 2 files and 2 folders.
    A weekend takes at most 100 B in 10 files.
    Already moved 0 B in 0 files.
    Scheduled 70 B in 2 files over 1 weekend.

    Moved, 2027-01-09 to 2027-01-10: 0 B in 0 files
           0 B          0  b/x/y/

    Weekend 1, 2027-01-16 to 2027-01-17: 70 B in 2 files
          60 B          1  ./ (without subfolders)
          10 B          1  c/

    """
  with_plan(plan, ["t 60", "b/"], () => {
    expect run_command("{keeping_from("2027-01-11")} --leave-out .").stdout.ends_with("""
      Left out: 60 B in 1 file
            60 B          1  ./ (without subfolders)
             0 B          0  b/ (without subfolders)

      Promised 2027-01-16, now left out: 60 B in 1 file
            60 B          1  ./ (without subfolders)

      """)
  })

  with_plan(a_moved_and_gone, ["t 60", "b/f 10"], () => {
    expect run_command(keeping_from("2027-01-18")).stdout.ends_with("""
      Promised 2027-01-16, now 2027-01-23: 70 B in 2 files
            60 B          1  ./ (without subfolders)
            10 B          1  b/

      """)
  })
}

test "a moved folder that comes back is still moved, and its files are reported" with scenarios {
  with_plan(a_moved_and_gone, ["t 60", "b/f 10", "a/f 70"], () => {
    expect run_command(keeping_from("2027-01-11")) == CommandResult {
      stdout: """
        Surveyed 140 B in 3 files and 3 folders.
        A weekend takes at most 100 B in 10 files.
        Already moved 70 B in 1 file.
        Scheduled 70 B in 2 files over 1 weekend.

        Moved, 2027-01-09 to 2027-01-10: 70 B in 1 file
              70 B          1  a/

        Weekend 1, 2027-01-16 to 2027-01-17: 70 B in 2 files
              60 B          1  ./ (without subfolders)
              10 B          1  b/

        More files than were moved: 70 B in 1 file
              70 B          1  a/

        """,
    }
  })
}

// As text, a-b/ would come before a/, and é/ before the byte 0x80.
test "done rows aren't merged, and are in the order of a walk, found or not" with scenarios {
  moved = """
    Moved, 2027-01-09 to 2027-01-10: 0 B in 0 files
           0 B          0  ./ (without subfolders)
           0 B          0  a/ (without subfolders)
           0 B          0  a/x/
           0 B          0  a-b/
           0 B          0  \\x80/
           0 B          0  é/

    """
  summary = """
    Surveyed 70 B in 2 files and 2 folders.
    A weekend takes at most 100 B in 10 files.
    Already moved 0 B in 0 files.
    Scheduled 0 B in 0 files over 0 weekends.

    """
  with_plan("{summary}\n{moved}", each(List<Str>(), ["a/", "é/"], ["a/x/", "a-b/"]), () => {
    expect run_command(keeping_from("2027-01-11")).stdout.ends_with(moved)
  })
}

// When no weekend is left.

test "the last weekend can be recorded, with --until before --from" with scenarios {
  plan = """
    Surveyed 60 B in 1 file and 2 folders.
    A weekend takes at most 100 B in 10 files.
    Scheduled 60 B in 1 file over 1 weekend.

    Weekend 1, 2027-01-09 to 2027-01-10: 60 B in 1 file
          60 B          1  ./

    """
  with_plan(plan, ["a/f 60", "a/g 5"], () => {
    expect run_command("{recording_first()} --until 2027-01-10") == CommandResult {
      stdout: """
        Surveyed 65 B in 2 files and 2 folders.
        A weekend takes at most 100 B in 10 files.
        Already moved 65 B in 2 files.
        Scheduled 0 B in 0 files over 0 weekends.

        Moved, 2027-01-09 to 2027-01-10: 65 B in 2 files
              65 B          2  ./

        More files than were moved: 65 B in 2 files
              65 B          2  ./

        """,
    }
  })
}

test "what hasn't moved is unplaced once no weekend is left" with scenarios {
  with_plan(one_each, ["t 90", "a/f 80", "b/f 70"], () => {
    arguments = "{keeping_from("2027-01-18")} --until 2027-01-23 --done 2027-01-17"
    expect run_command(arguments) == CommandResult {
      exit_code: 1,
      stdout: """
        Surveyed 240 B in 3 files and 3 folders.
        A weekend takes at most 100 B in 10 files.
        Already moved 170 B in 2 files.
        Scheduled 0 B in 0 files over 0 weekends.
        Can't place 70 B in 1 file.

        Moved, 2027-01-09 to 2027-01-10: 90 B in 1 file
              90 B          1  ./ (without subfolders)

        Moved, 2027-01-16 to 2027-01-17: 80 B in 1 file
              80 B          1  a/

        Can't place folders ruled out on every weekend, alone or through hard links: 70 B in 1 file
              70 B          1  b/

        Promised 2027-01-23, now unplaced: 70 B in 1 file
              70 B          1  b/

        """,
    }
  })
}

// --from is any day in the week of 2027-01-11, and --until is before it, in it or after it.
test "--done gives a plan whatever the dates, as if all outside them were ruled out"
    with scenarios {
  monday = saturday(first_open) + 2
  from = Date.from_day_number(monday + each(0..7))
  last = monday + each(-8, -1, 0, 4, 5, 6, 12, 13)
  until = Date.from_day_number(last)
  lines: List<Str> = ["t 90", "a/f 80", "a/l -> ../b/f", "b/f 70", "big/f 101", "bin/f 1"]
  with_plan(one_each, lines, () => {
    arguments = "{keeping_from("{from}")} --leave-out bin"
    write_file("dates", "{Date.from_day_number(last + 1)}..9999-12-31")
    recorded = run_command("{arguments} --until {until} --done 2027-01-10")
    expect recorded.exit_code == 1
    expect recorded == run_command("{arguments} --ruled-out dates --done 2027-01-10")

    // Without --done, the dates have to leave a weekend, even if the kept plan has moved rows.
    write_file("plan", recorded.stdout)
    expect is_refused("{arguments} --until {until}", "no whole weekend")
      == recorded.stdout.contains("over 0 weekends")
  })
}
