// Writes a plan for people to read.
import system
import ./calendar { saturday_date, sunday_date }
import ./drive { Drive, FolderId, Load, Name, describe_bytes, describe_count, sum_of }
import ./kept_plan { KeptPlan }
import ./outages { Outage, outages }
import ./plan_format { Row }
import ./plan_rows { in_walk_order }
import ./rules { Place, Reason }
import ./ties { Group, Link }

table explain(reason: Reason) -> Str {
  :unknown_size       => "of unknown size"
  :tied_to_left_out   => "tied by hard links to a folder that's left out"
  :tied_to_unknown    => "tied by hard links to a folder of unknown size"
  :hidden_names       => "holding or tied to a file that may have a name in an unreadable folder"
  :too_large          => "too large for a weekend, even without subfolders"
  :too_large_together => "tied by hard links into a group that's too large for a weekend"
  :no_open_weekend    => "ruled out on every weekend, alone or through hard links"
  :no_room            => "without room on any open weekend up to the last date"
}

// Shows a name so that no two look alike, and none can forge a line or steer a terminal.
fn escaped(name: Str) -> Text {
  var shown = ""
  for char in name.chars {
    if char == '\\' {
      shown.add(`\\`)
    } else if char.is_unsafe_to_print() or char is '\t' | '\n' | '\r' or is_raw_byte(char) {
      for byte in system.raw_name_bytes("{char}") { shown.add(`\x` + Int(byte).hex(2)) }
    } else {
      shown.push_char(char)
    }
  }

  shown
}

// The system module keeps each byte that isn't UTF-8 as one of these characters.
fn is_raw_byte(char: Char) -> Bool { 0x10_fe80 <= Int(char) <= 0x10_feff }

// `path` is as `Drive.path` gives it.
pub fn shown_path(path: Str) -> Text {
  if path.is_empty() { "./" } else { escaped(path) }
}

pub fn folder_path(drive: Drive, folder: FolderId) -> Text { shown_path(drive.path(folder)) }

pub fn write(
  drive: Drive,
  limits: Load,
  places: [Place],
  groups: [Group],
  links: [Link],
  kept: KeptPlan = KeptPlan {},
) -> Text {
  rows = plan_rows.rows(drive, places, kept)
  link_outages = outages(drive, places, links.map(link => link.needs))
  summary(drive, limits, rows)
    + link_summary(link_outages)
    + weekend_lists(rows)
    + left_out_list(rows)
    + unplaced_lists(rows)
    + changed_dates(drive, places, kept)
    + broken_links(drive, links, link_outages)
    + stray_links(drive, links)
    + hard_links(drive, groups)
    + symbolic_ties(drive, places, links)
    + more_files(kept.outgrown)
}

fn summary(drive: Drive, limits: Load, rows: [Row]) -> Text {
  moving = rows.filter(row => row.place is :moves(_))
  moved = rows.filter(row => row.place is :moved(_))
  left_out = rows.filter(row => row.place is :left_out)
  staying = rows.filter(row => row.place is :stays(_))
  weekends = Set.of(moving.filter_map(row => row.place.weekend()))

  var text =
    "Surveyed {drive.total().describe()} and {describe_count(drive.folders.size, "folder")}.\n"
  text.add("A weekend takes at most {limits.describe()}.\n")
  if not moved.is_empty() { text.add("Already moved {load_of(moved).describe()}.\n") }

  text.add("Scheduled {load_of(moving).describe()} ")
  text.add("over {describe_count(weekends.size, "weekend")}.\n")
  if not left_out.is_empty() { text.add("Left out {describe_total(left_out)}.\n") }

  if not staying.is_empty() {
    unknown = if are_known(staying) { "" } else { ", and what couldn't be read" }
    text.add("Can't place {load_of(staying).describe()}{unknown}.\n")
  }

  text
}

fn link_summary(link_outages: [Outage?]) -> Text {
  if link_outages.is_empty() { return "" }
  broken = link_outages.count(outage => outage is not none)
  "The moves break {broken.with_commas()} of {describe_count(link_outages.size, "symbolic link")}.\n"
}

fn weekend_lists(rows: [Row]) -> Text {
  by_place = rows.group_by(row => row.place)
  var text = "", number = 0
  for place in by_place.keys().sorted_by(place => place.weekend() else 0) {
    weekend = place.weekend() else continue
    if place is :moves(_) { number += 1 }
    title = if place is :moved(_) { "Moved" } else { "Weekend {number}" }
    text.add("\n{title}, {saturday_date(weekend)} to {sunday_date(weekend)}: ")
    text.add(folder_list(by_place[place]))
  }

  text
}

fn left_out_list(rows: [Row]) -> Text {
  left_out = rows.filter(row => row.place is :left_out)
  if left_out.is_empty() { "" } else { "\nLeft out: {folder_list(left_out)}" }
}

fn unplaced_lists(rows: [Row]) -> Text {
  var text = ""
  for reason in Reason.all {
    with_reason = rows.filter(row => row.place == :stays(reason))
    if with_reason.is_empty() { continue }
    text.add("\nCan't place folders {explain(reason)}: ")
    text.add(folder_list(with_reason))
  }

  text
}

fn changed_dates(drive: Drive, places: [Place], kept: KeptPlan) -> Text {
  by_dates = plan_rows.changes(drive, places, kept)
    .group_by(((was, row)) => (was, describe_place(row.place)))
  var text = ""

  // As text, the new dates are in order, and come before "left out" and then "unplaced".
  for (was, now) in by_dates.keys().sorted() {
    text.add("\nPromised {saturday_date(was)}, now {now}: ")
    text.add(folder_list(in_walk_order(by_dates[(was, now)].map(((_, row)) => row))))
  }

  text
}

fn more_files(outgrown: [Row]) -> Text {
  if outgrown.is_empty() { return "" }
  "\nMore files than were moved: {folder_list(in_walk_order(outgrown))}"
}

fn describe_place(place: Place) -> Text {
  match place {
    :moves(weekend) | :moved(weekend) => "{saturday_date(weekend)}"
    :left_out => "left out"
    :stays(_) => "unplaced"
  }
}

fn load_of(rows: [Row]) -> Load { sum_of(rows.map(row => row.load)) }

fn are_known(rows: [Row]) -> Bool { rows.all(row => row.is_known) }

fn describe_total(rows: [Row]) -> Text {
  "{if are_known(rows) { "" } else { "at least " }}{load_of(rows).describe()}"
}

// The end of a heading, with the rows' total, and then a line for each row.
fn folder_list(rows: [Row]) -> Text {
  var text = "{describe_total(rows)}\n"
  for row in rows {
    bytes = if row.is_known { describe_bytes(row.load.bytes) } else { "?" }
    files = if row.is_known { row.load.files.with_commas() } else { "?" }
    text.add("  {bytes.pad_start(8)}  {files.pad_start(9)}  {shown_path(row.path)}")
    if not row.is_whole_branch { text.add(" (without subfolders)") }
    if row.problem is some(problem) { text.add(" ({problem})") }
    text.add("\n")
  }

  text
}

fn broken_links(drive: Drive, links: [Link], link_outages: [Outage?]) -> Text {
  var lines_by_outage = Map<Outage, Text>()
  for at, link in links {
    edit lines = lines_by_outage.get_or_insert(link_outages[at] else continue, "")
    lines.add(link_line(drive, link))
  }

  var text = ""
  in_order = lines_by_outage.keys()
    .sorted_by(outage => (outage.from, outage.until is none, outage.until else outage.from))
  for outage in in_order {
    end = if outage.until is some(until) {
      "to {sunday_date(until)}"
    } else {
      "on, since something that they need can't be placed"
    }

    heading = "Symbolic links broken from {saturday_date(outage.from)} {end}"
    text.add(section(heading, lines_by_outage[outage]))
  }

  text
}

// The links that no plan can be sure to keep working.
fn stray_links(drive: Drive, links: [Link]) -> Text {
  var unread = "", outside = "", nowhere = ""
  for link in links {
    match link.destination {
      :unread(_) => unread.add(link_line(drive, link))
      :outside => outside.add(link_line(drive, link))
      :nowhere => nowhere.add(link_line(drive, link))
      :file(_) | :folder(_) => {}
    }
  }

  section(
    "Symbolic links that lead into an unreadable folder, and may break on any weekend",
    unread,
  )
    + section("Symbolic links that lead outside the drive, and may break once they move", outside)
    + section("Symbolic links that are already broken", nowhere)
}

fn link_line(drive: Drive, link: Link) -> Text {
  name = drive.names[link.name]
  target = name.target else panic("a link has a target")
  "  {name_path(drive, name)} -> {escaped(target)}\n"
}

fn symbolic_ties(drive: Drive, places: [Place], links: [Link]) -> Text {
  all_ties = ties.symbolic_ties(links)
  tie_outages = outages(drive, places, all_ties.map(tie => tie.needs))
  var lines = ""
  for at, tie in all_ties {
    var paths = tie.needs.folders.map(folder => folder_path(drive, folder))
    if tie.needs.branch is some(head) { paths.push("all of {folder_path(drive, head)}") }
    for head in tie.needs.passed { paths.push("any of {folder_path(drive, head)}") }
    fate = if tie_outages[at] is none { "together" } else { "parted" }
    lines.add(
      "  {fate.pad_end(8)}  {tie.link_count.with_commas().pad_start(9)}  {paths.join(" + ")}\n"
    )
  }

  section("Folders tied by symbolic links, and by how many", lines)
}

// The groups of tied folders, and the files that have names the survey didn't find.
fn hard_links(drive: Drive, groups: [Group]) -> Text {
  var text = ""
  for group in groups {
    if group.folders.size == 1 { continue }
    text.add("\nFolders tied by hard links: {group.load.describe()}\n")
    for folder in group.folders { text.add("  {folder_path(drive, folder)}\n") }
  }

  var lines = ""
  for name in drive.names {
    if drive.files[name.file].has_unseen_names() { lines.add("  {name_path(drive, name)}\n") }
  }

  text
    + section("Files with other names that the survey didn't find, which no weekend moves", lines)
}

fn name_path(drive: Drive, name: Name) -> Text { escaped(drive.path(name.folder) + name.text) }

fn section(heading: Str, lines: Str) -> Text {
  if lines.is_empty() { "" } else { "\n{heading}:\n{lines}" }
}

expect escaped("café 2027") == "café 2027"
expect escaped("a\nb\\x0a\t") == `a\x0ab\\x0a\x09`
expect escaped(system.decode_file_name([0xff, 0x1b, 0x80])) == `\xff\x1b\x80`
