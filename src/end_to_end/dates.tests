// Ruled-out dates, and --until.
import server/scenarios { CommandResult, run_command, write_file }
import ../calendar { saturday_date }
import ../main { first_open, is_refused, small, usual, with_drive }

// Reading the ruled-out files.

test "every team's dates are respected" with scenarios {
  with_drive(["exams/f 900", "office/f 800"], () => {
    write_file("all", "# A Sunday\r\n2027-01-10\r\n")
    write_file("exam_team", "2027-01-01..2027-02-26 exams")
    result = run_command("{usual} --ruled-out all --ruled-out exam_team")
    expect result.exit_code == 0
    expect result.stdout.contains("Weekend 1, 2027-01-16 to 2027-01-17: 800 B")
    expect result.stdout.contains("Weekend 2, 2027-02-27 to 2027-02-28: 900 B")

    in_january = run_command("{usual} --ruled-out exam_team --until 2027-01-31")
    expect in_january.exit_code == 1
    expect in_january.stdout.contains(
      "ruled out on every weekend, alone or through hard links: 900 B"
    )
  })
}

test "a ruled-out folder's name can have a space" with scenarios {
  with_drive(["Year·12/p 90", "office/q 80"], () => {
    write_file("all", "# Results day\r2027-01-10\r")
    write_file("team", "2027-01-01..2027-02-26 Year 12\r\n")
    expect run_command("{small} --ruled-out all --ruled-out team") == CommandResult {
      stdout: """
        Surveyed 170 B in 2 files and 3 folders.
        A weekend takes at most 100 B in 10 files.
        Scheduled 170 B in 2 files over 2 weekends.

        Weekend 1, 2027-01-16 to 2027-01-17: 80 B in 1 file
               0 B          0  ./ (without subfolders)
              80 B          1  office/

        Weekend 2, 2027-02-27 to 2027-02-28: 90 B in 1 file
              90 B          1  Year 12/

        """,
    }
  })
}

test "a comment doesn't hide the dates after it in a file whose lines end with CR" with scenarios {
  with_drive(["exams/f 1"], () => {
    write_file("dates", "# Exams\r2027-01-09\r")
    expect run_command("{usual} --ruled-out dates").stdout.contains("Weekend 1, 2027-01-16")
  })
}

type LineKind = comment | blank | for_all | for_exams

table Ending | text: Str {
  lf         | "\n"
  cr_lf      | "\r\n"
  cr         | "\r"
}

// Each date is the first weekend that's still open, so the plan shows if any is dropped.
test "every line of a ruled-out file counts, however it ends" (drawn: List<(LineKind, Ending)>)
    with scenarios {
  lines = drawn.first_items(8)
  var text = "", open = first_open
  for (kind, ending) in lines {
    text.add(match kind {
      :comment => "# Not {saturday_date(open)}"
      :blank => " "
      :for_all => "{saturday_date(open)}"
      :for_exams => "{saturday_date(open)} exams"
    })

    text.add(ending.text)
    if kind is :for_all | :for_exams { open += 1 }
  }

  with_drive(["exams/f 1"], () => {
    write_file("dates", text)
    plan = run_command("{usual} --ruled-out dates").stdout
    expect plan.contains("Weekend 1, {saturday_date(open)}")

    write_file("dates", "{text}soon")
    expect is_refused("{usual} --ruled-out dates", "line {lines.size + 1}: expected a date")
  })
}

test "a mistake in the ruled-out dates gives no plan" with scenarios {
  with_drive(["exams/f 1"], () => {
    write_file("dates", "2027-01-10\n\n2027-01-16 exam\n")
    expect run_command("{usual} --ruled-out dates") == CommandResult {
      exit_code: 2,
      stderr: "weekends: dates, line 3: the drive has no such folder\n",
    }

    expect is_refused("{usual} --ruled-out missing", "no such file or folder")
  })
}

// Waiting for dates, and meeting the last one.

test "a folder waits for a neighbour's dates, however long they last" with scenarios {
  with_drive(["exams/p 10", "office/q 90"], () => {
    write_file("dates", "2027-01-01..2029-12-31 exams\n")
    expect run_command("{small} --ruled-out dates") == CommandResult {
      stdout: """
        Surveyed 100 B in 2 files and 3 folders.
        A weekend takes at most 100 B in 10 files.
        Scheduled 100 B in 2 files over 1 weekend.

        Weekend 1, 2030-01-05 to 2030-01-06: 100 B in 2 files
             100 B          2  ./

        """,
    }
  })
}

test "a folder doesn't wait past the last date for a neighbour" with scenarios {
  with_drive(["exams/p 10", "office/q 90"], () => {
    write_file("dates", "2027-01-01..2029-12-31 exams\n")
    expect run_command("{small} --until 2027-01-31 --ruled-out dates") == CommandResult {
      exit_code: 1,
      stdout: """
        Surveyed 100 B in 2 files and 3 folders.
        A weekend takes at most 100 B in 10 files.
        Scheduled 90 B in 1 file over 1 weekend.
        Can't place 10 B in 1 file.

        Weekend 1, 2027-01-09 to 2027-01-10: 90 B in 1 file
               0 B          0  ./ (without subfolders)
              90 B          1  office/

        Can't place folders ruled out on every weekend, alone or through hard links: 10 B in 1 file
              10 B          1  exams/

        """,
    }
  })
}

test "a branch is split to meet the last date" with scenarios {
  with_drive(["a/x/f 60", "a/y/f 40", "b/f 40", "c/f 60"], () => {
    write_file("dates", "2027-01-16 b\n2027-01-10 c\n")
    expect run_command("{small} --until 2027-01-17 --ruled-out dates") == CommandResult {
      stdout: """
        Surveyed 200 B in 4 files and 6 folders.
        A weekend takes at most 100 B in 10 files.
        Scheduled 200 B in 4 files over 2 weekends.

        Weekend 1, 2027-01-09 to 2027-01-10: 100 B in 2 files
               0 B          0  ./ (without subfolders)
               0 B          0  a/ (without subfolders)
              60 B          1  a/x/
              40 B          1  b/

        Weekend 2, 2027-01-16 to 2027-01-17: 100 B in 2 files
              40 B          1  a/y/
              60 B          1  c/

        """,
    }
  })
}

test "what has no room by the last date is listed" with scenarios {
  with_drive(["a/f 70", "b/f 60"], () => {
    expect run_command("{small} --until 2027-01-10") == CommandResult {
      exit_code: 1,
      stdout: """
        Surveyed 130 B in 2 files and 3 folders.
        A weekend takes at most 100 B in 10 files.
        Scheduled 70 B in 1 file over 1 weekend.
        Can't place 60 B in 1 file.

        Weekend 1, 2027-01-09 to 2027-01-10: 70 B in 1 file
               0 B          0  ./ (without subfolders)
              70 B          1  a/

        Can't place folders without room on any open weekend up to the last date: 60 B in 1 file
              60 B          1  b/

        """,
    }
  })
}

test "links are only mended for --until, even if ruled-out dates leave as little time"
    with scenarios {
  large: List<Str> = ["a/f 550", "b/f 440", "c/f 400", "d/f 350", "d/l -> ../a/f", "e/f 200"]
  with_drive(large + ["p/f 10", "q/l -> ../p/f"], () => {
    write_file("dates", "2027-01-18..9999-12-31")
    arguments = "{usual.replace("files 4", "files 99")} --ruled-out dates"
    expect run_command(arguments).stdout.contains("The moves break 2 of 2")
    expect run_command("{arguments} --until {each("2027-01-17", "9999-12-31")}").stdout
      .contains("The moves break 1 of 2")
  })
}
