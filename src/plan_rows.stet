// Shortens a plan into rows, so that a branch that moves as one is listed once.
import system
import ./calendar { Weekend }
import ./drive { Drive, FolderId, Load, sum_of }
import ./plan_reader { Entry }
import ./reason_spec { is_unknown }
import ./rules { Place, Promises }

// The folders from `first` up to `end`. That's a whole branch, or else one folder's own files.
pub data Row { first: FolderId, end: Size, is_whole_branch: Bool, place: Place }

// A row of the kept plan whose folder wasn't found, with the last folder on its path that was.
pub data Missing { entry: Entry, last_found: FolderId }

// A row as it's printed. It goes by its path, so its folder needn't be on the drive.
pub data Line {
  path: Text,
  is_whole_branch: Bool,
  place: Place,
  load: Load,  // If the size isn't known, this is what was found.
  is_known: Bool = true,
  problem: Text? = none,
}

spec fn is_true_row(row: Row, drive: Drive, places: [Place], split: Set<FolderId>) -> Bool {
  row.first < row.end <= places.size
    and row.is_whole_branch
      == (drive.folders.get(row.first)?.end == row.end and not split.has(row.first))
    and (not row.is_whole_branch or every id in row.first..row.end { not split.has(id) })
    and (row.is_whole_branch or row.end == row.first + 1)
    and every id in row.first..row.end {
      places[id] == row.place and is_unknown(drive, id) == is_unknown(drive, row.first)
    }
}

spec fn shares_a_promise(row: Row, promises: Promises) -> Bool {
  every id in row.first..row.end { promises.get(id) == promises.get(row.first) }
}

// Each row begins where the one before it ends, from folder 0 up to `end`.
spec fn covers_once(listed: [Row], end: Int) -> Bool {
  (listed.first()?.first else 0) == 0
    and (listed.last()?.end else 0) == end
    and every at in 1..listed.size { listed[at].first == listed[at - 1].end }
}

// Folders only share a row if `promises` says the same of them too, and all or none are of unknown
// size. A branch isn't listed whole if it has a folder in `split`.
pub fn rows(
  drive: Drive,
  places: [Place],
  promises: Promises = Map(),
  split: Set<FolderId> = Set(),
) -> List<Row> {
  // Every folder is in exactly one row, and that row gives its place.
  claim covers_once(result, places.size)
  claim every id in 0..places.size {
    any row in result { row.first <= id < row.end }
  }

  claim every row in result { is_true_row(row, drive, places, split) }
  claim every row in result { shares_a_promise(row, promises) }

  // The folders from `first` up to `same_until` could all share a row.
  var listed = List<Row>(), first: Size = 0, same_until: Size = 0
  while first < places.size {
    invariant every id in first..same_until {
      places[id] == places[first]
        and promises.get(id) == promises.get(first)
        and is_unknown(drive, id) == is_unknown(drive, first)
        and not split.has(id)
    }

    same_until = max(same_until, first)
    while same_until < places.size
        and not split.has(same_until)
        and places[same_until] == places[first]
        and promises.get(same_until) == promises.get(first)
        and drive.has_known_size(same_until) == drive.has_known_size(first) {
      same_until += 1
    }

    branch_end = drive.folders[first].end
    is_whole_branch = first < branch_end <= same_until
    end = if is_whole_branch { branch_end } else { first + 1 }
    listed.push(Row { first, end, is_whole_branch, place: places[first] })
    first = end
  }

  listed
}

// The rows of the folders that haven't got the weekend that they were promised.
fn changed_rows(
  drive: Drive,
  places: [Place],
  promises: Promises,
  split: Set<FolderId>,
) -> List<Row> {
  // Rule 11: every change of date is in a row that gives both dates, and nothing else is.
  claim every row in result {
    is_true_row(row, drive, places, split) and shares_a_promise(row, promises)
  }

  claim every id, place in places {
    (any row in result { row.first <= id < row.end })
      == (promises.get(id) is some(promised)
        and place != :moves(promised)
        and place != :moved(promised))
  }

  rows(drive, places, promises, split)
    .filter(row => promises.get(row.first) is some(promised) and row.place.weekend() != promised)
}

// The lines of a plan. What has moved isn't shortened again, but keeps the kept plan's rows, since
// today's folders may be only some of those that it would then cover.
pub fn lines(drive: Drive, places: [Place], done: [Line], missing: [Missing]) -> List<Line> {
  // Rule 12.
  claim every line in done { result.has(line) }
  claim every line in result {
    if line.place is :moved(_) { done.has(line) }
  }

  loads = drive.own_loads()
  to_come =
    rows(drive, places, split: above_gone(missing)).filter(row => row.place is not :moved(_))
  in_walk_order(done) + to_come.map(row => row.line(drive, loads))
}

// The lines that haven't got the weekend that they were promised, each with that weekend.
pub fn changes(
  drive: Drive,
  places: [Place],
  promises: Promises,
  missing: [Missing],
) -> List<(Weekend, Line)> {
  // The rest of rule 11: no promise is dropped unlisted because a folder can't be read.
  claim every row in missing {
    if is_unknown(drive, row.last_found) {
      any change in result {
        change.0 == row.entry.section.weekend
          and change.1.path == row.entry.path
          and change.1.is_whole_branch == row.entry.is_whole_branch
      }
    }
  }

  loads = drive.own_loads()
  found = changed_rows(drive, places, promises, above_gone(missing))
  hidden = missing.filter(row => not drive.has_known_size(row.last_found))
  found.map(row => (promises[row.first], row.line(drive, loads)))
    + hidden.map(row => (row.entry.section.weekend, row.hidden_line(places)))
}

// The folders that a done row's folder has gone from. A row that covered all of one would cover it.
fn above_gone(missing: [Missing]) -> Set<FolderId> {
  Set.of(missing.filter(row => row.entry.section.is_done).map(row => row.last_found))
}

fn Row.line(self, drive: Drive, loads: [Load]) -> Line {
  Line {
    path: drive.path(@first),
    is_whole_branch: @is_whole_branch,
    place: @place,
    load: sum_of(loads[@first..@end]),
    is_known: drive.has_known_size(@first),
    problem: drive.folders[@first].problem,
  }
}

// It's left out or unplaced along with the folder that may hide it.
fn Missing.hidden_line(self, places: [Place]) -> Line {
  Line {
    path: @entry.path,
    is_whole_branch: @entry.is_whole_branch,
    place: places[@last_found],
    load: Load {},
    is_known: false,
  }
}

// A walk compares paths name by name, and names byte by byte, as if a slash were the least byte.
pub fn in_walk_order(listed: [Line]) -> List<Line> {
  listed.sorted_by(line => system.raw_name_bytes(line.path).replace("/", [0]))
}
