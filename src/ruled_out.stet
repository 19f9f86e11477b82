// Reads the dates that exam teams have ruled out. Each line has a day or a range of days, and then
// a folder if the dates are only ruled out for that folder and what's below it:
//
//     # Results day
//     2027-08-14
//     2027-05-01..2027-06-30 exams/maths
import cli
import io
import system { unquoted_line }
import time { Date }
import ./calendar { Days }
import ./drive { top }
import ./routes { Router }
import ./rules { Ban }

pub table Problem | message: Str {
  not_a_date      | "expected a date such as 2027-05-01, or a range such as 2027-05-01..2027-06-30"
  backward_range  | "the range ends before it starts"
  no_such_folder  | "the drive has no such folder"
}

pub data BadLine { source: Text, number: Int, problem: Problem }

// This follows the file's name, which a LogLine would put in quotes if it came first.
pub BadLine is Shown {
  fn text(self) -> LogLine { "line {@number}: {unquoted_line(@problem.message)}" }
}

// A line whose folder hasn't been looked up yet. `source` is the name of its file.
pub data Request { source: Text, line_number: Int, days: Days, folder: Text }

const blank = ascii_set(" \t")

pub fn read_requests(file: cli.File) -> List<Request> {
  var requests = List<Request>(), number = 0
  io.reader(file.path()).each_line(bytes => {
    // A CR alone ends a line too, or else a comment would hide the dates after it.
    for line in bytes.split('\r') {
      number += 1
      requests.push(parse_line(file.text(), number, line) else continue)
    }
  })

  requests
}

// Returns none for a blank line or a comment.
fn parse_line(source: Str, number: Int, line: [u8]) -> Request? {
  words = line.trim()
  if words.is_empty() or words.starts_with("#") { return none }
  gap = words.find_in(blank) else words.size
  days = parse_days(words[..gap]) catch problem { fail BadLine { source, number, problem } }
  Request {
    source,
    line_number: number,
    days,
    folder: system.decode_file_name(words[gap..].trim()),
  }
}

fn parse_days(text: [u8]) -> Days {
  (before, after) = text.cut_bytes("..")
  first = Date.parse(before) else fail Problem.not_a_date
  last = Date.parse(after else before) else fail Problem.not_a_date
  if last.is_before(first) { fail Problem.backward_range }
  Days { first: first.day_number(), last: last.day_number() }
}

// A mistyped folder is refused, since it would otherwise leave the real one unprotected.
pub fn Request.ban(self, router: Router) -> Ban {
  match router.follow(top, @folder).destination {
    :folder(folder) | :unread(folder) => Ban { folder, days: @days }
    :file(_) | :outside | :nowhere => {
      fail BadLine { source: @source, number: @line_number, problem: :no_such_folder }
    }
  }
}
