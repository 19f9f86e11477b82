import ./samples { surveyed }

// The ban that a line gives, as text.
fn read_ban(line: Str) -> Text {
  drive = surveyed(["exams/maths/f 1", "exams/latest -> maths", "locked ?"])
  request = parse_line("dates", 1, line) else return "nothing"
  ban = request.ban(Router.new(drive, "/srv/drive", []))
  first = Date.from_day_number(ban.days.first)
  "{first} to {Date.from_day_number(ban.days.last)} for /{drive.path(ban.folder)}"
}

test "a line without a folder is for the whole drive" {
  expect read_ban("2027-05-01") == "2027-05-01 to 2027-05-01 for /"
  expect read_ban(" 2027-05-01..2027-06-30 ") == "2027-05-01 to 2027-06-30 for /"
}

test "blank lines and comments say nothing" { expect read_ban(each("", " ", "# x")) == "nothing" }

test "a folder is found however it's spelled" {
  path = each("exams/maths", "./exams//maths/", "/srv/drive/exams/maths", "exams/latest")
  expect read_ban("2027-05-01\t{path}") == "2027-05-01 to 2027-05-01 for /exams/maths/"
}

test "a folder inside an unreadable one is taken on trust" {
  expect read_ban("2027-05-01 locked/x") == "2027-05-01 to 2027-05-01 for /locked/"
}

test "a line that could be misread is refused" {
  expect read_ban(
    each("2027-02-30", "2027-05-01..", "1/5/2027", "exams", "2027-05-01,2027-05-02")
  ) fails BadLine { problem: :not_a_date, .. }
  expect read_ban("2027-05-02..2027-05-01") fails BadLine { problem: :backward_range, .. }
  expect read_ban(
    "2027-05-01 {each("Exams", "exams/maths/f", "..", ".. 2027-05-09")}"
  ) fails BadLine { problem: :no_such_folder, .. }
}

test "a folder's name can have spaces and a #" {
  expect parse_line("dates", 1, "2027-05-01  Year 12/#2")?.folder == "Year 12/#2"
}

test "any bytes are read or refused" (line: List<u8>) {
  request = parse_line("dates", 1, line) catch _ { return }
  expect request is none or line.contains("-")
}
