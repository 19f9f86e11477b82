// Writes a plan for people to read.
import ./calendar { saturday_date, sunday_date }
import ./drive { Drive, Load, Name, describe_count }
import ./kept_plan { KeptPlan }
import ./outages { Outage, outages }
import ./plan_format {
  Heading, Row, escaped, folder_path, heading, row_list, summary, weekend_heading,
}
import ./plan_rows { in_walk_order }
import ./rules { Place, Reason }
import ./ties { Group, Link }

table explain(reason: Reason) -> Str {
  :unknown_size       => "of unknown size"
  :tied_to_left_out   => "tied by hard links to a folder that's left out"
  :tied_to_unknown    => "tied by hard links to a folder of unknown size"
  :hidden_names       => "holding or tied to a file that may have a name in an unreadable folder"
  :too_large          => "too large for a weekend, even without subfolders"
  :too_large_together => "tied by hard links into a group that's too large for a weekend"
  :no_open_weekend    => "ruled out on every weekend, alone or through hard links"
  :no_room            => "without room on any open weekend up to the last date"
}

pub fn write(
  drive: Drive,
  limits: Load,
  places: [Place],
  groups: [Group],
  links: [Link],
  kept: KeptPlan = KeptPlan {},
) -> Text {
  rows = plan_rows.rows(drive, places, kept)
  link_outages = outages(drive, places, links.map(link => link.needs))
  summary(drive, limits, rows)
    + link_summary(link_outages)
    + weekend_lists(rows)
    + left_out_list(rows)
    + unplaced_lists(rows)
    + changed_dates(drive, places, kept)
    + broken_links(drive, links, link_outages)
    + stray_links(drive, links)
    + hard_links(drive, groups)
    + symbolic_ties(drive, places, links)
    + more_files(kept.outgrown)
}

fn link_summary(link_outages: [Outage?]) -> Text {
  if link_outages.is_empty() { return "" }
  broken = link_outages.count(outage => outage is not none)
  "The moves break {broken.with_commas()} of {describe_count(link_outages.size, "symbolic link")}.\n"
}

fn weekend_lists(rows: [Row]) -> Text {
  by_place = rows.group_by(row => row.place)
  var text = "", number = 0
  for place in by_place.keys().sorted_by(place => place.weekend() else 0) {
    weekend = place.weekend() else continue
    if place is :moves(_) { number += 1 }
    text.add(weekend_heading(weekend, if place is :moves(_) { number } else { none }))
    text.add(row_list(by_place[place]))
  }

  text
}

fn left_out_list(rows: [Row]) -> Text {
  left_out = rows.filter(row => row.place is :left_out)
  if left_out.is_empty() { "" } else { heading(:left_out) + row_list(left_out) }
}

fn unplaced_lists(rows: [Row]) -> Text {
  var text = ""
  for reason in Reason.all {
    with_reason = rows.filter(row => row.place == :stays(reason))
    if with_reason.is_empty() { continue }
    text.add(heading(:unplaced, "{explain(reason)}: "))
    text.add(row_list(with_reason))
  }

  text
}

fn changed_dates(drive: Drive, places: [Place], kept: KeptPlan) -> Text {
  by_dates = plan_rows.changes(drive, places, kept)
    .group_by(((was, row)) => (was, describe_place(row.place)))
  var text = ""

  // As text, the new dates are in order, and come before "left out" and then "unplaced".
  for (was, now) in by_dates.keys().sorted() {
    text.add(heading(:promised, "{saturday_date(was)}, now {now}: "))
    text.add(row_list(in_walk_order(by_dates[(was, now)].map(((_, row)) => row))))
  }

  text
}

fn more_files(outgrown: [Row]) -> Text {
  if outgrown.is_empty() { return "" }
  heading(:more_files) + row_list(in_walk_order(outgrown))
}

fn describe_place(place: Place) -> Text {
  match place {
    :moves(weekend) | :moved(weekend) => "{saturday_date(weekend)}"
    :left_out => "left out"
    :stays(_) => "unplaced"
  }
}

fn broken_links(drive: Drive, links: [Link], link_outages: [Outage?]) -> Text {
  var lines_by_outage = Map<Outage, Text>()
  for at, link in links {
    edit lines = lines_by_outage.get_or_insert(link_outages[at] else continue, "")
    lines.add(link_line(drive, link))
  }

  var text = ""
  in_order = lines_by_outage.keys()
    .sorted_by(outage => (outage.from, outage.until is none, outage.until else outage.from))
  for outage in in_order {
    end = if outage.until is some(until) {
      "to {sunday_date(until)}"
    } else {
      "on, since something that they need can't be placed"
    }

    when = "broken from {saturday_date(outage.from)} {end}"
    text.add(section(:symbolic_links, when, lines_by_outage[outage]))
  }

  text
}

// The links that no plan can be sure to keep working.
fn stray_links(drive: Drive, links: [Link]) -> Text {
  var unread = "", outside = "", nowhere = ""
  for link in links {
    match link.destination {
      :unread(_) => unread.add(link_line(drive, link))
      :outside => outside.add(link_line(drive, link))
      :nowhere => nowhere.add(link_line(drive, link))
      :file(_) | :folder(_) => {}
    }
  }

  section(
    :symbolic_links,
    "that lead into an unreadable folder, and may break on any weekend",
    unread,
  )
    + section(:symbolic_links, "that lead outside the drive, and may break once they move", outside)
    + section(:symbolic_links, "that are already broken", nowhere)
}

fn link_line(drive: Drive, link: Link) -> Text {
  name = drive.names[link.name]
  target = name.target else panic("a link has a target")
  "  {name_path(drive, name)} -> {escaped(target)}\n"
}

fn symbolic_ties(drive: Drive, places: [Place], links: [Link]) -> Text {
  all_ties = ties.symbolic_ties(links)
  tie_outages = outages(drive, places, all_ties.map(tie => tie.needs))
  var lines = ""
  for at, tie in all_ties {
    var paths = tie.needs.folders.map(folder => folder_path(drive, folder))
    if tie.needs.branch is some(head) { paths.push("all of {folder_path(drive, head)}") }
    for head in tie.needs.passed { paths.push("any of {folder_path(drive, head)}") }
    fate = if tie_outages[at] is none { "together" } else { "parted" }
    lines.add(
      "  {fate.pad_end(8)}  {tie.link_count.with_commas().pad_start(9)}  {paths.join(" + ")}\n"
    )
  }

  section(:ties, "symbolic links, and by how many", lines)
}

// The groups of tied folders, and the files that have names the survey didn't find.
fn hard_links(drive: Drive, groups: [Group]) -> Text {
  var text = ""
  for group in groups {
    if group.folders.size == 1 { continue }
    text.add(heading(:ties, "hard links: {group.load.describe()}\n"))
    for folder in group.folders { text.add("  {folder_path(drive, folder)}\n") }
  }

  var lines = ""
  for name in drive.names {
    if drive.files[name.file].has_unseen_names() { lines.add("  {name_path(drive, name)}\n") }
  }

  text + section(:other_names, "that the survey didn't find, which no weekend moves", lines)
}

fn name_path(drive: Drive, name: Name) -> Text { escaped(drive.path(name.folder) + name.text) }

fn section(kind: Heading, rest: Str, lines: Str) -> Text {
  if lines.is_empty() { "" } else { "{heading(kind, rest)}:\n{lines}" }
}
