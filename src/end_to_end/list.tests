// Listing one weekend's paths with --list.
import server/scenarios { CommandResult, run_command, write_file }
import ../main { is_refused, keeping, keeping_from, listed, recording_first, small, with_plan }
import ./sample_plans {
  a_on_30_january, b_and_c_drive, b_and_c_first, exams_unplaced, first_done, from_the_middle,
  grown_drive, one_weekend, three_level_drive, two_weekends, with_papers, x_before_a,
  x_hidden_drive,
}

// What a list has.

test "a weekend's list has its paths unescaped, in byte order" with scenarios {
  plan = """
    Surveyed 170 B in 5 files and 5 folders.
    A weekend takes at most 100 B in 10 files.
    Scheduled 170 B in 5 files over 2 weekends.

    Weekend 1, 2027-01-09 to 2027-01-10: 100 B in 4 files
           5 B          1  ./ (without subfolders)
          75 B          2  a\\\\b/
          20 B          1  a\\\\b-c/

    Weekend 2, 2027-01-16 to 2027-01-17: 70 B in 1 file
          70 B          1  z/

    """
  with_plan(plan, ["Top.txt 5", `a\b/f+x 60`, `a\b/sub/é 15`, `a\b-c/h 20`, "z/f 70"], () => {
    expect run_command("{keeping} --list {each("2027-01-09", "2027-01-10")}")
      == listed([".", "Top.txt", `a\b`, `a\b-c`, `a\b-c/h`, `a\b/f+x`, `a\b/sub`, `a\b/sub/é`])
    expect run_command("{keeping} --list 2027-01-16") == listed(["z", "z/f"])
  })
}

test "a list has links and empty folders, and the top is sorted like any other path"
    with scenarios {
  with_plan(one_weekend, ["-f 1", "a/g = -f", "a/l -> ../e", "e/"], () => {
    expect run_command("{keeping} --list 2027-01-09") == listed(["-f", ".", "a", "a/g", "a/l", "e"])
  })
}

test "a list is printed whatever becomes of other weekends' folders" with scenarios {
  with_plan(two_weekends, ["a/f 101", "b/f 70"], () => {
    expect run_command("{keeping} --list 2027-01-09") == listed([".", "b", "b/f"])
  })
}

test "a list has the folders above its own, once each and without their files" with scenarios {
  lines: List<Str> = ["t 60", "exams/own 160", "exams/art/paper 20", "exams/maths/paper 70"]
  with_plan(exams_unplaced, lines, () => {
    expect run_command("{keeping} --list 2027-01-09")
      == listed([".", "exams", "exams/art", "exams/art/paper", "exams/maths", "exams/maths/paper"])
    expect run_command("{keeping} --list 2027-01-16") == listed([".", "t"])
  })
}

test "a list lacks a folder above its own that has moved or has an earlier weekend" with scenarios {
  with_plan(from_the_middle, three_level_drive, () => {
    expect run_command("{each("{keeping}", recording_first())} --list 2027-01-16")
      == listed([".", "a/x", "a/x/f"])
  })
}

test "a list has a folder above its own unless both plans give that an earlier weekend"
    with scenarios {
  with_plan(from_the_middle, three_level_drive, () => {
    with_a = listed([".", "a", "a/x", "a/x/f"])
    expect run_command("{keeping_from("2027-01-11")} --list 2027-01-16") == with_a

    // This takes a/ from 30 January, which is ruled out, to 9 January, which has no list.
    write_file("plan", a_on_30_january)
    write_file("dates", "2027-01-30")
    expect run_command("{keeping} --ruled-out dates --list 2027-01-16") == with_a
  })
}

// When there's no list.

test "there's no list for a day on which nothing is to move, or without a plan" with scenarios {
  with_plan(first_done, grown_drive, () => {
    date = each("2027-01-09", "2027-01-15", "2027-01-18", "2027-01-23")
    expect is_refused("{keeping_from("2027-01-11")} --list {date}", "nothing moves")
    expect is_refused("{small} --list 2027-01-09", "--list needs --keep")
  })
}

test "there's no list for a weekend that has lost or gained a folder" with scenarios {
  with_plan(one_weekend, ["a/f 60", "b/f 25", "c/f 25", "d/f 25"], () => {
    expect is_refused("{keeping} --list {each("2027-01-09", "2027-01-16")}", "changed for a/,")
  })

  with_plan(two_weekends, ["a/f 60", "b/f 70", each("b/n ?", "n/")], () => {
    expect is_refused("{keeping} --list 2027-01-09", "n/, so list it from a new plan")
  })
}

test "leaving out a promised folder stops its weekend's list until there's a new plan"
    with scenarios {
  with_plan(b_and_c_first, b_and_c_drive, () => {
    expect is_refused("{keeping} --leave-out c --list 2027-01-09", "changed for c/,")
    write_file("plan", run_command("{keeping} --leave-out c").stdout)
    expect run_command("{keeping} --leave-out c --list 2027-01-09")
      == listed([".", "b", "b/f", "t"])
  })
}

fn not_found(path: Str) -> CommandResult {
  advice = "so bring it back, or list that weekend from a new plan"
  CommandResult { exit_code: 2, stderr: "weekends: the survey didn't find {path}, {advice}\n" }
}

test "a weekend has no list if one of its folders has gone, but the others do" with scenarios {
  with_plan(with_papers, ["t 5", "b/f 70"] + each(List<Str>(), ["papers -> b"]), () => {
    expect run_command("{keeping} --list 2027-01-09") == not_found("papers/")
    expect run_command("{keeping} --list 2027-01-16") == listed(["b", "b/f"])
  })
}

test "a refused list names the folder that has gone, even if it was all that the weekend had"
    with scenarios {
  with_plan(with_papers, ["t 5", "papers/f 90"], () => {
    expect run_command("{keeping} --list 2027-01-16") == not_found("b/")
  })
}

test "a weekend has no list if one of its folders is hidden" with scenarios {
  with_plan(x_before_a, x_hidden_drive, () => {
    expect run_command("{keeping} --list 2027-01-09") == not_found("a/x/")
  })
}
