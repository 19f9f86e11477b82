import system
import ./calendar { Days }
import ./drive { Drive, Load, Name, top }
import ./plan_writer
import ./planner
import ./rules { Terms }
import ./ties

const plan = """
  Surveyed 2.1 kB in 1,203 files and 5 folders.
  A weekend takes at most 1.0 kB in 2,000 files.
  Scheduled 150 B in 1,202 files over 2 weekends.
  Can't place 2.0 kB in 1 file.

  Weekend 1, 2027-01-09 to 2027-01-10: 90 B in 1,201 files
         0 B          0  ./ (without subfolders)
        90 B      1,201  b/c/

  Weekend 2, 2027-01-16 to 2027-01-17: 60 B in 1 file
        60 B          1  a/

  Can't place folders too large for a weekend, even without subfolders: 2.0 kB in 1 file
      2.0 kB          1  b/ (without subfolders)

  """

test "the rows of a plan's weekends are read, however its lines end" {
  expect parse(plan.replace("\n", each("\n", "\r\n"))) == [
    Row { path: "", is_whole_branch: false, place: :moves(2975), load: Load { files: 0 } },
    Row { path: "a/", is_whole_branch: true, place: :moves(2976), load: Load { files: 1 } },
    Row { path: "b/c/", is_whole_branch: true, place: :moves(2975), load: Load { files: 1201 } },
  ]
}

test "other files aren't plans" {
  text = each("", "\n", "2027-01-09\n", "Surveyed the drive.\n", ".\u{0}a\u{0}")
  expect parse(text) fails BadPlan { line_number: 1, fault: :not_a_plan }
  expect parse([0xff]) fails BadPlan { line_number: 1, fault: :not_a_plan }
  expect parse(plan + plan) fails BadPlan { line_number: 15, fault: :not_a_plan }
}

test "a damaged heading or row isn't passed over" {
  heading = each("Weekend 2, 2027-01-17 to 2027-01-18", "Weekend 2, 2027-01-16 to 2027-01-24", "W")
  expect parse(plan.replace("Weekend 2, 2027-01-16 to 2027-01-17", heading)) fails BadPlan {
    line_number: 10,
    fault: :not_a_plan,
  }

  row = each("1  a", "one  a/", "-1  a/", "1  /a/", "1  ../a/", `1  a\/`, `1  a\x0/`, "1  a/ (x)")
  expect parse(plan.replace("1  a/", row)) fails BadPlan { line_number: 11, fault: :not_a_plan }
}

test "a plan that has lost the end of its weekends is refused" {
  last_row_end = plan.find_bytes("\n\nCan't") else panic("the sample has changed")
  expect parse(plan[..each(0..last_row_end)]) fails BadPlan { .. }
}

test "a section that has moved is done, and its files are counted too" {
  later = """
    Surveyed 2.1 kB in 1,203 files and 5 folders.
    A weekend takes at most 1.0 kB in 2,000 files.
    Already moved 90 B in 1,201 files.
    Scheduled 60 B in 1 file over 1 weekend.
    Can't place 2.0 kB in 1 file.

    Moved, 2027-01-09 to 2027-01-10: 90 B in 1,201 files
           0 B          0  ./ (without subfolders)
          90 B      1,201  b/c/

    Weekend 1, 2027-01-16 to 2027-01-17: 60 B in 1 file
          60 B          1  a/

    Can't place folders too large for a weekend, even without subfolders: 2.0 kB in 1 file
        2.0 kB          1  b/ (without subfolders)

    """
  expect parse(later).map(row => row.place is :moved(_)) == [true, false, true]
  expect parse(later.replace("1,201  b/c/", "1,200  b/c/")) fails BadPlan { fault: :cut_short, .. }
}

test "a total that's too large to show isn't taken for the number of weekends" {
  expect parse(plan.replace("150 B", "over 9.2 EB").replace("    90 B", "over 9.2 EB")).size == 3
}

test "a folder can't have two weekends" {
  path = each("./", "./ (without subfolders)", "b/", "b/c/", "b/c/ (without subfolders)", "b/c/d/")
  expect parse(plan.replace("1  a/", "1  {path}")) fails BadPlan {
    line_number: 11,
    fault: :listed_twice,
  }
}

test "of two rows that overlap, the later line is named" {
  expect parse(plan.replace("b/c/", "./")) fails BadPlan { line_number: 8, fault: :listed_twice }
}

test "rows whose paths only begin alike don't overlap" {
  path = each("b/ (without subfolders)", "b/cd/", "b/c d/")
  expect parse(plan.replace("1  a/", "1  {path}")).size == 3
}

fn expect_read_back(name: Str) {
  var drive = Drive.new()
  for file, parent in [top, 1] {
    folder = drive.add_folder(parent, name)
    drive.add_name(Name { folder, text: "f", file }, bytes: 1, link_count: 1)
  }

  terms = Terms { limits: Load { bytes: 1, files: 1 }, dates: Days { first: 0, last: 99 } }
  groups = ties.hard_link_groups(drive)
  text = plan_writer.write(drive, terms.limits, planner.plan(drive, groups, [], terms), groups, [])
  expect parse(text).map(row => (row.path, row.is_whole_branch))
    == [("", false), ("{name}/", false), ("{name}/{name}/", true)]
}

test "a name can't pass for another part of its row" {
  expect_read_back(each("  a  ", "a (without subfolders)", `\x41\`, "\nWeekend 1\r", "1  2"))
}

test "any name is read back as it was" (bytes: List<u8>) {
  name = system.decode_file_name(bytes.filter(byte => byte != '/' and byte != 0))
  if name is not "" | "." | ".." { expect_read_back(name) }
}
