// Reads a plan that this program printed. Only the rows of its weekends are taken from it.
import system
import time { Date }
import ./calendar { Weekend, saturday_date, sunday_date, weekend_of }

pub table Fault | message: Str {
  not_a_plan    | "this isn't a plan that weekends printed"
  cut_short     | "the plan ends without all the weekends and files that its summary counts"
  listed_twice  | "this row covers a folder that another row gives a weekend too"
}

pub data BadPlan { line_number: Int, fault: Fault }

// A row, whose folder hasn't been looked up yet. `path` is as `Drive.path` gives it.
pub data Entry { line_number: Int, path: Text, is_whole_branch: Bool, files: Int, section: Section }

pub data Section { weekend: Weekend, is_done: Bool }

// What a plan's summary says that it goes on to list.
data Counts { files: i128, weekends: Int }

const other_headings: List<Str> = [
  "Left out: ",
  "Can't place folders ",
  "Promised ",
  "Symbolic links ",
  "Folders tied by ",
  "Files with other names ",
  "More files than were moved: ",
]

// Returns the rows in the order of their paths. No two cover the same folder.
pub fn parse(contents: [u8]) -> List<Entry> {
  text = contents.utf8() else fail BadPlan { line_number: 1, fault: :not_a_plan }
  lines = text.lines()
  summary = lines[..lines.find("") else lines.size]
  stated = parse_summary(summary) else fail BadPlan { line_number: 1, fault: :not_a_plan }

  var entries = List<Entry>(), section: Section? = none
  for at in summary.size..lines.size {
    line = lines[at]
    unexpected = BadPlan { line_number: at + 1, fault: :not_a_plan }
    if line.is_empty() { continue }
    if lines[at - 1].is_empty() {
      section = parse_heading(line)
      if section is none and not other_headings.any(start => line.starts_with(start)) {
        fail unexpected
      }
    } else if not line.starts_with("  ") {
      fail unexpected
    } else if section is some(current) {
      entries.push(parse_row(at + 1, line, current) else fail unexpected)
    }
  }

  entries.sort_by(entry => entry.path[..])
  refuse_overlaps(entries)

  // The rows that a plan has lost would otherwise pass for new folders, and might move twice.
  to_come = entries.filter(entry => not entry.section.is_done)
  if entries.sum(entry => i128(entry.files)) < stated.files
      or Set.of(to_come.map(entry => entry.section.weekend)).size < stated.weekends {
    fail BadPlan { line_number: lines.size, fault: :cut_short }
  }

  entries
}

fn parse_summary(lines: [Str]) -> Counts? {
  [surveyed, limits, ..] = lines else return none
  if not surveyed.starts_with("Surveyed ") or not limits.starts_with("A weekend takes ") {
    return none
  }

  scheduled = try lines.first_where(line => line.starts_with("Scheduled "))
  moved = lines.first_where(line => line.starts_with("Already moved "))
  moved_files = if moved is some(line) { try count_after(line, " in ") } else { 0 }
  Counts {
    files: i128(moved_files) + try count_after(scheduled, " in "),
    weekends: try count_after(try scheduled.cut_text(" in ").1, " over "),
  }
}

fn count_after(line: Str, word: Str) -> Int? { parse_count((try line.cut_text(word).1).cut(' ').0) }

fn parse_count(text: Str) -> Int? { Int.of(try text.replace(",", "").to_u64()) }

// Returns none unless it's the heading of a weekend, past or to come.
fn parse_heading(line: Str) -> Section? {
  (title, some(rest)) = line.cut_text(", ") else return none
  is_done = title == "Moved"
  if not is_done { _ = try parse_count(try title.strip_prefix("Weekend ")) }
  weekend = try weekend_of(try Date.parse(rest.first_bytes(10)))
  dates = "{saturday_date(weekend)} to {sunday_date(weekend)}: "
  if rest.starts_with(dates) { Section { weekend, is_done } } else { none }
}

// Two spaces end each figure, and any more before the path are part of a name. The path ends with
// a slash, so no name can pass for the note.
fn parse_row(line_number: Int, line: Str, section: Section) -> Entry? {
  after_bytes = try line.trim_start().cut_text("  ").1
  (count, some(folder)) = after_bytes.trim_start().cut_text("  ") else return none
  alone = folder.strip_suffix(" (without subfolders)")
  Entry {
    line_number,
    path: try parse_path(alone else folder),
    is_whole_branch: alone is none,
    files: try parse_count(count),
    section,
  }
}

fn parse_path(shown: Str) -> Text? {
  if shown == "./" { return "" }
  path = try unescaped(shown)
  names = try path.strip_suffix("/")
  if names.split('/').any(name => name is "" | "." | "..") { none } else { path }
}

// Undoes `plan_writer.escaped`.
fn unescaped(shown: Str) -> Text? {
  var bytes = List<u8>(), rest = shown.bytes
  while rest.find('\\') is some(at) {
    bytes.extend(rest[..at])
    if rest[at..].starts_with(`\\`) {
      bytes.push('\\')
      rest = rest[at + 2..]
    } else {
      digits = try (try rest[at..].strip_prefix(`\x`)).slice(0, 2)
      bytes.push(u8(try digits.parse_digits(16)))
      rest = rest[at + 4..]
    }
  }

  bytes.extend(rest)
  system.decode_file_name(bytes)
}

// In the order of their paths, a branch's head comes just before whatever else is in it.
fn refuse_overlaps(entries: [Entry]) {
  for at in 1..entries.size {
    before = entries[at - 1]
    entry = entries[at]
    if entry.path == before.path
        or (before.is_whole_branch and entry.path.starts_with(before.path)) {
      fail BadPlan { line_number: max(before.line_number, entry.line_number), fault: :listed_twice }
    }
  }
}
