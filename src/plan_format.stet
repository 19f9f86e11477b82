// The parts of a printed plan that are read back when it's kept: its summary, headings, rows and
// paths. What writes each part is followed by what reads it, since the two have to change together.
import system
import time { Date }
import ./calendar { Weekend, saturday_date, sunday_date, weekend_of }
import ./drive { Drive, FolderId, Load, describe_bytes, describe_count, sum_of }
import ./rules { Place }

// A whole branch, or else one folder's own files. It goes by its path, which is as `Drive.path`
// gives it, so its folder needn't be on the drive.
pub data Row {
  path: Text,
  is_whole_branch: Bool,
  place: Place,
  // If the size isn't known, this is what was found. A row that's read back has only its number of
  // files, since its bytes were rounded.
  load: Load,
  is_known: Bool = true,
  problem: Text? = none,
}

// The weekend of a row that was read back.
pub fn Row.promise(self) -> Weekend {
  @place.weekend() else panic("only the rows of weekends are read back")
}

pub fn summary(drive: Drive, limits: Load, rows: [Row]) -> Text {
  moving = rows.filter(row => row.place is :moves(_))
  moved = rows.filter(row => row.place is :moved(_))
  left_out = rows.filter(row => row.place is :left_out)
  staying = rows.filter(row => row.place is :stays(_))
  weekends = Set.of(moving.filter_map(row => row.place.weekend()))

  var text =
    "Surveyed {drive.total().describe()} and {describe_count(drive.folders.size, "folder")}.\n"
  text.add("A weekend takes at most {limits.describe()}.\n")
  if not moved.is_empty() { text.add("Already moved {load_of(moved).describe()}.\n") }

  text.add("Scheduled {load_of(moving).describe()} ")
  text.add("over {describe_count(weekends.size, "weekend")}.\n")
  if not left_out.is_empty() { text.add("Left out {describe_total(left_out)}.\n") }

  if not staying.is_empty() {
    unknown = if are_known(staying) { "" } else { ", and what couldn't be read" }
    text.add("Can't place {load_of(staying).describe()}{unknown}.\n")
  }

  text
}

// What a plan's summary says that it goes on to list.
pub data Counts { files: i128, weekends: Int }

pub fn parse_summary(lines: [Str]) -> Counts? {
  [surveyed, limits, ..] = lines else return none
  if not surveyed.starts_with("Surveyed ") or not limits.starts_with("A weekend takes ") {
    return none
  }

  scheduled = try lines.first_where(line => line.starts_with("Scheduled "))
  moved = lines.first_where(line => line.starts_with("Already moved "))
  moved_files = if moved is some(line) { try count_after(line, " in ") } else { 0 }
  Counts {
    files: i128(moved_files) + try count_after(scheduled, " in "),
    weekends: try count_after(try scheduled.cut_text(" in ").1, " over "),
  }
}

fn count_after(line: Str, word: Str) -> Int? { parse_count((try line.cut_text(word).1).cut(' ').0) }

fn parse_count(text: Str) -> Int? { Int.of(try text.replace(",", "").to_u64()) }

// How each heading starts, apart from a weekend's. A plan with any other can't be kept.
pub table Heading | start: Str {
  left_out        | "Left out: "
  unplaced        | "Can't place folders "
  promised        | "Promised "
  symbolic_links  | "Symbolic links "
  ties            | "Folders tied by "
  other_names     | "Files with other names "
  more_files      | "More files than were moved: "
}

// A blank line, and then the heading, up to the end of `rest`.
pub fn heading(kind: Heading, rest: Str = "") -> Text { "\n{kind.start}{rest}" }

pub fn is_other_heading(line: Str) -> Bool { Heading.all.any(kind => line.starts_with(kind.start)) }

// A blank line, and then a weekend's heading, up to its total. Only those that are still to come
// have a number.
pub fn weekend_heading(weekend: Weekend, number: Int?) -> Text {
  title = if number is some(ordinal) { "Weekend {ordinal}" } else { "Moved" }
  "\n{title}, {weekend_dates(weekend)}"
}

// Returns the place of the rows under a weekend's heading, or none for any other line.
pub fn parse_weekend_heading(line: Str) -> Place? {
  (title, some(rest)) = line.cut_text(", ") else return none
  is_done = title == "Moved"
  if not is_done { _ = try parse_count(try title.strip_prefix("Weekend ")) }
  weekend = try weekend_of(try Date.parse(rest.first_bytes(10)))
  if not rest.starts_with(weekend_dates(weekend)) { return none }
  if is_done { :moved(weekend) } else { :moves(weekend) }
}

fn weekend_dates(weekend: Weekend) -> Text {
  "{saturday_date(weekend)} to {sunday_date(weekend)}: "
}

const own_files_note = " (without subfolders)"

// The end of a heading, with the rows' total, and then a line for each row.
pub fn row_list(rows: [Row]) -> Text {
  var text = "{describe_total(rows)}\n"
  for row in rows {
    bytes = if row.is_known { describe_bytes(row.load.bytes) } else { "?" }
    files = if row.is_known { row.load.files.with_commas() } else { "?" }
    text.add("  {bytes.pad_start(8)}  {files.pad_start(9)}  {shown_path(row.path)}")
    if not row.is_whole_branch { text.add(own_files_note) }
    if row.problem is some(problem) { text.add(" ({problem})") }
    text.add("\n")
  }

  text
}

// Two spaces end each figure, and any more before the path are part of a name. The path ends with
// a slash, so no name can pass for the note.
pub fn parse_row(line: Str, place: Place) -> Row? {
  after_bytes = try line.trim_start().cut_text("  ").1
  (count, some(folder)) = after_bytes.trim_start().cut_text("  ") else return none
  alone = folder.strip_suffix(own_files_note)
  Row {
    path: try parse_path(alone else folder),
    is_whole_branch: alone is none,
    place,
    load: Load { files: try parse_count(count) },
  }
}

fn load_of(rows: [Row]) -> Load { sum_of(rows.map(row => row.load)) }

fn are_known(rows: [Row]) -> Bool { rows.all(row => row.is_known) }

fn describe_total(rows: [Row]) -> Text {
  "{if are_known(rows) { "" } else { "at least " }}{load_of(rows).describe()}"
}

pub fn folder_path(drive: Drive, folder: FolderId) -> Text { shown_path(drive.path(folder)) }

// `path` is as `Drive.path` gives it.
pub fn shown_path(path: Str) -> Text {
  if path.is_empty() { "./" } else { escaped(path) }
}

fn parse_path(shown: Str) -> Text? {
  if shown == "./" { return "" }
  path = try unescaped(shown)
  names = try path.strip_suffix("/")
  if names.split('/').any(name => name is "" | "." | "..") { none } else { path }
}

// Shows a name so that no two look alike, and none can forge a line or steer a terminal.
pub fn escaped(name: Str) -> Text {
  var shown = ""
  for char in name.chars {
    if char == '\\' {
      shown.add(`\\`)
    } else if char.is_unsafe_to_print() or char is '\t' | '\n' | '\r' or is_raw_byte(char) {
      for byte in system.raw_name_bytes("{char}") { shown.add(`\x` + Int(byte).hex(2)) }
    } else {
      shown.push_char(char)
    }
  }

  shown
}

// The system module keeps each byte that isn't UTF-8 as one of these characters.
fn is_raw_byte(char: Char) -> Bool { 0x10_fe80 <= Int(char) <= 0x10_feff }

fn unescaped(shown: Str) -> Text? {
  var bytes = List<u8>(), rest = shown.bytes
  while rest.find('\\') is some(at) {
    bytes.extend(rest[..at])
    if rest[at..].starts_with(`\\`) {
      bytes.push('\\')
      rest = rest[at + 2..]
    } else {
      digits = try (try rest[at..].strip_prefix(`\x`)).slice(0, 2)
      bytes.push(u8(try digits.parse_digits(16)))
      rest = rest[at + 4..]
    }
  }

  bytes.extend(rest)
  system.decode_file_name(bytes)
}

expect escaped("café 2027") == "café 2027"
expect escaped("a\nb\\x0a\t") == `a\x0ab\\x0a\x09`
expect escaped(system.decode_file_name([0xff, 0x1b, 0x80])) == `\xff\x1b\x80`
