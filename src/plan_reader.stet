// Reads a plan that this program printed. Only the rows of its weekends are taken from it.
import system
import time { Date }
import ./calendar { saturday_date, sunday_date, weekend_of }
import ./drive { Load }
import ./plan_format { Row }
import ./rules { Place }

pub table Fault | message: Str {
  not_a_plan    | "this isn't a plan that weekends printed"
  cut_short     | "the plan ends without all the weekends and files that its summary counts"
  listed_twice  | "this row covers a folder that another row gives a weekend too"
}

pub data BadPlan { line_number: Int, fault: Fault }

data NumberedRow { line_number: Int, row: Row }

// What a plan's summary says that it goes on to list.
data Counts { files: i128, weekends: Int }

const other_headings: List<Str> = [
  "Left out: ",
  "Can't place folders ",
  "Promised ",
  "Symbolic links ",
  "Folders tied by ",
  "Files with other names ",
  "More files than were moved: ",
]

// Returns the rows in the order of their paths. No two cover the same folder.
pub fn parse(contents: [u8]) -> List<Row> {
  text = contents.utf8() else fail BadPlan { line_number: 1, fault: :not_a_plan }
  lines = text.lines()
  summary = lines[..lines.find("") else lines.size]
  stated = parse_summary(summary) else fail BadPlan { line_number: 1, fault: :not_a_plan }

  var found = List<NumberedRow>(), place: Place? = none
  for at in summary.size..lines.size {
    line = lines[at]
    unexpected = BadPlan { line_number: at + 1, fault: :not_a_plan }
    if line.is_empty() { continue }
    if lines[at - 1].is_empty() {
      place = parse_heading(line)
      if place is none and not other_headings.any(start => line.starts_with(start)) {
        fail unexpected
      }
    } else if not line.starts_with("  ") {
      fail unexpected
    } else if place is some(current) {
      row = parse_row(line, current) else fail unexpected
      found.push(NumberedRow { line_number: at + 1, row })
    }
  }

  found.sort_by(numbered => numbered.row.path[..])
  refuse_overlaps(found)

  var rows = List<Row>()
  for numbered in take found { rows.push(take numbered.row) }

  // The rows that a plan has lost would otherwise pass for new folders, and might move twice.
  to_come = Set.of(rows.map(row => row.place).filter(given => given is :moves(_)))
  if rows.sum(row => i128(row.load.files)) < stated.files or to_come.size < stated.weekends {
    fail BadPlan { line_number: lines.size, fault: :cut_short }
  }

  rows
}

fn parse_summary(lines: [Str]) -> Counts? {
  [surveyed, limits, ..] = lines else return none
  if not surveyed.starts_with("Surveyed ") or not limits.starts_with("A weekend takes ") {
    return none
  }

  scheduled = try lines.first_where(line => line.starts_with("Scheduled "))
  moved = lines.first_where(line => line.starts_with("Already moved "))
  moved_files = if moved is some(line) { try count_after(line, " in ") } else { 0 }
  Counts {
    files: i128(moved_files) + try count_after(scheduled, " in "),
    weekends: try count_after(try scheduled.cut_text(" in ").1, " over "),
  }
}

fn count_after(line: Str, word: Str) -> Int? { parse_count((try line.cut_text(word).1).cut(' ').0) }

fn parse_count(text: Str) -> Int? { Int.of(try text.replace(",", "").to_u64()) }

// Returns none unless it's the heading of a weekend, past or to come.
fn parse_heading(line: Str) -> Place? {
  (title, some(rest)) = line.cut_text(", ") else return none
  is_done = title == "Moved"
  if not is_done { _ = try parse_count(try title.strip_prefix("Weekend ")) }
  weekend = try weekend_of(try Date.parse(rest.first_bytes(10)))
  dates = "{saturday_date(weekend)} to {sunday_date(weekend)}: "
  if not rest.starts_with(dates) { return none }
  if is_done { :moved(weekend) } else { :moves(weekend) }
}

// Two spaces end each figure, and any more before the path are part of a name. The path ends with
// a slash, so no name can pass for the note.
fn parse_row(line: Str, place: Place) -> Row? {
  after_bytes = try line.trim_start().cut_text("  ").1
  (count, some(folder)) = after_bytes.trim_start().cut_text("  ") else return none
  alone = folder.strip_suffix(" (without subfolders)")
  Row {
    path: try parse_path(alone else folder),
    is_whole_branch: alone is none,
    place,
    load: Load { files: try parse_count(count) },
  }
}

fn parse_path(shown: Str) -> Text? {
  if shown == "./" { return "" }
  path = try unescaped(shown)
  names = try path.strip_suffix("/")
  if names.split('/').any(name => name is "" | "." | "..") { none } else { path }
}

// Undoes `plan_writer.escaped`.
fn unescaped(shown: Str) -> Text? {
  var bytes = List<u8>(), rest = shown.bytes
  while rest.find('\\') is some(at) {
    bytes.extend(rest[..at])
    if rest[at..].starts_with(`\\`) {
      bytes.push('\\')
      rest = rest[at + 2..]
    } else {
      digits = try (try rest[at..].strip_prefix(`\x`)).slice(0, 2)
      bytes.push(u8(try digits.parse_digits(16)))
      rest = rest[at + 4..]
    }
  }

  bytes.extend(rest)
  system.decode_file_name(bytes)
}

// In the order of their paths, a branch's head comes just before whatever else is in it.
fn refuse_overlaps(found: [NumberedRow]) {
  for at in 1..found.size {
    before = found[at - 1].row
    path = found[at].row.path
    if path == before.path or (before.is_whole_branch and path.starts_with(before.path)) {
      line_number = max(found[at - 1].line_number, found[at].line_number)
      fail BadPlan { line_number, fault: :listed_twice }
    }
  }
}
