// Reads a plan that this program printed. Only the rows of its weekends are taken from it.
import system { unquoted_line }
import ./plan_format { Row, is_other_heading, parse_row, parse_summary, parse_weekend_heading }
import ./rules { Place }

pub table Fault | message: Str {
  not_a_plan    | "this isn't a plan that weekends printed"
  cut_short     | "the plan ends without all the weekends and files that its summary counts"
  listed_twice  | "this row covers a folder that another row gives a weekend too"
}

pub data BadPlan { line_number: Int, fault: Fault }

pub BadPlan is Shown {
  fn text(self) -> LogLine {
    "--keep, line {@line_number}: {unquoted_line(@fault.message)}"
  }
}

data NumberedRow { line_number: Int, row: Row }

// Returns the rows in the order of their paths. No two cover the same folder.
pub fn parse(contents: [u8]) -> List<Row> {
  text = contents.utf8() else fail BadPlan { line_number: 1, fault: :not_a_plan }
  lines = text.lines()
  summary = lines[..lines.find("") else lines.size]
  stated = parse_summary(summary) else fail BadPlan { line_number: 1, fault: :not_a_plan }

  var found = List<NumberedRow>(), place: Place? = none
  for at in summary.size..lines.size {
    line = lines[at]
    unexpected = BadPlan { line_number: at + 1, fault: :not_a_plan }
    if line.is_empty() { continue }
    if lines[at - 1].is_empty() {
      place = parse_weekend_heading(line)
      if place is none and not is_other_heading(line) { fail unexpected }
    } else if not line.starts_with("  ") {
      fail unexpected
    } else if place is some(current) {
      row = parse_row(line, current) else fail unexpected
      found.push(NumberedRow { line_number: at + 1, row })
    }
  }

  found.sort_by(numbered => numbered.row.path[..])
  refuse_overlaps(found)

  var rows = List<Row>()
  for numbered in take found { rows.push(take numbered.row) }

  // The rows that a plan has lost would otherwise pass for new folders, and might move twice.
  to_come = Set.of(rows.map(row => row.place).filter(given => given is :moves(_)))
  if rows.sum(row => i128(row.load.files)) < stated.files or to_come.size < stated.weekends {
    fail BadPlan { line_number: lines.size, fault: :cut_short }
  }

  rows
}

// In the order of their paths, a branch's head comes just before whatever else is in it.
fn refuse_overlaps(found: [NumberedRow]) {
  for at in 1..found.size {
    before = found[at - 1].row
    path = found[at].row.path
    if path == before.path or (before.is_whole_branch and path.starts_with(before.path)) {
      line_number = max(found[at - 1].line_number, found[at].line_number)
      fail BadPlan { line_number, fault: :listed_twice }
    }
  }
}
