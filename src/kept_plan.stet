// Works out what an earlier plan means for the drive as it is today.
import system { unquoted_line }
import time { Date }
import ./calendar { Weekend, saturday, saturday_date, sunday }
import ./drive { Drive, FolderId, Load, sum_of, top }
import ./plan_format { Row, folder_path }
import ./reason_spec { is_unknown }
import ./rules { Promises, could_have_moved, parts_no_names }

pub data KeptPlan {
  promises: Promises = Map(),  // Every folder that a row covers.
  moved: Promises = Map(),
  done: List<Row> = [],      // Every done row, with today's figures.
  outgrown: List<Row> = [],  // Those that cover more files than they stated.
  missing: List<MissingFolder> = [],
}

// The folder of this row wasn't found. `last_found` is the last one on its path that was.
pub data MissingFolder { row: Row, last_found: FolderId }

// Why a kept plan's done rows can't be taken as they are. The paths are as a plan shows them.
pub type BadDone =
  | not_over(Weekend)
  | parted_names(moved: Text, other: Text)
  | unreadable(path: Text, problem: Text)

pub BadDone is Shown {
  fn text(self) -> LogLine {
    match self {
      :not_over(weekend) => {
        date = unquoted_line("{saturday_date(weekend)}")
        "the weekend of {date} is done, but doesn't end before --from"
      }
      :parted_names(moved, other) => {
        (first, second) = (unquoted_line(moved), unquoted_line(other))
        "a hard link ties {first}, which has moved, to {second}, which didn't move with it"
      }
      :unreadable(path, problem) => {
        (folder, why) = (unquoted_line(path), unquoted_line(problem))
        "{folder} may hold what has moved, but its size is unknown ({why}), so make it readable"
      }
    }
  }
}

// Where a row's path leads. `missing_from` has the last folder that was found on the way.
type Location = found(FolderId) | missing_from(FolderId)

// Marks the weekends that start on or before `done`, besides those that the plan says have moved.
pub fn mark_done(edit rows: [Row], done: Date?, from: Date) {
  for edit row in rows {
    weekend = row.promise()
    if done is some(date) and saturday(weekend) <= date.day_number() { row.place = :moved(weekend) }
    if row.place is :moved(_) and sunday(weekend) >= from.day_number() {
      fail BadDone.not_over(weekend)
    }
  }
}

// Finds the folders that each of a kept plan's rows covers.
pub fn look_up(drive: Drive, rows: [Row]) -> KeptPlan {
  claim if succeeds { could_have_moved(drive, result.moved) }
  claim if succeeds {
    every row in rows {
      if row.place is :moved(_) { is_remembered(row, drive, result.moved) }
    }
  }

  // Rule 12: nothing else counts as moved, and the done rows are carried along one for one.
  claim if succeeds {
    every id, _ in result.moved {
      any row in rows { row.place is :moved(_) and covers(row, drive, id) }
    }
  }

  claim if succeeds {
    result.done.map(row => (row.path, row.is_whole_branch, row.place))
      == rows
        .filter(row => row.place is :moved(_))
        .map(row => (row.path, row.is_whole_branch, row.place))
  }

  // No row is passed over because its folder wasn't found.
  claim if succeeds {
    every row in rows {
      if locate(subfolders_by_name(drive), row.path) is :missing_from(last_found) {
        result.missing.has(MissingFolder { row, last_found })
      }
    }
  }

  var kept = KeptPlan {}
  if rows.is_empty() { return kept }

  subfolders = subfolders_by_name(drive)
  loads = drive.own_loads()
  for row in rows {
    weekend = row.promise()
    is_done = row.place is :moved(_)
    first = match locate(subfolders, row.path) {
      :found(folder) => folder
      :missing_from(folder) => {
        if is_done {
          refuse_unreadable(drive, folder)
          kept.done.push(Row { ..row, load: Load {} })
        }

        kept.missing.push(MissingFolder { row, last_found: folder })
        continue
      }
    }

    end = if row.is_whole_branch { drive.folders[first].end } else { first + 1 }
    for folder in first..end {
      kept.promises[folder] = weekend
      if is_done {
        refuse_unreadable(drive, folder)
        kept.moved[folder] = weekend
      }
    }

    if is_done {
      today = Row { ..row, load: sum_of(loads[first..end]) }
      if today.load.files > row.load.files { kept.outgrown.push(today) }
      kept.done.push(today)
    }
  }

  refuse_parted_names(drive, kept.moved)
  kept
}

// Rule 12. All that the row covers counts as moved, or else its folder is known to have gone.
spec fn is_remembered(row: Row, drive: Drive, moved: Promises) -> Bool {
  match locate(subfolders_by_name(drive), row.path) {
    :found(first) => every id in 0..drive.folders.size {
      if id == first or (row.is_whole_branch and first < id < drive.folders[first].end) {
        moved.has(id)
      }
    }
    :missing_from(folder) => not is_unknown(drive, folder)
  }
}

spec fn covers(row: Row, drive: Drive, id: Int) -> Bool {
  locate(subfolders_by_name(drive), row.path) is :found(first)
    and drive.folders.get(first) is some(head)
    and (id == first or (row.is_whole_branch and first < id < head.end))
}

// A router would follow a link that has taken a folder's place.
fn subfolders_by_name(drive: Drive) -> Map<(FolderId, Str), FolderId> {
  var subfolders = Map<(FolderId, Str), FolderId>()
  for id, folder in drive.folders {
    if id != top { subfolders[(folder.parent, folder.name[..])] = id }
  }

  subfolders
}

fn locate(subfolders: Map<(FolderId, Str), FolderId>, path: Str) -> Location {
  var folder = top
  for name in path.split('/') {
    if name.is_empty() { continue }
    folder = subfolders.get((folder, name)) else return :missing_from(folder)
  }

  :found(folder)
}

// The new plan couldn't say what has moved there, so a later run would schedule it again.
fn refuse_unreadable(drive: Drive, folder: FolderId) {
  if drive.folders[folder].problem is some(problem) {
    fail BadDone.unreadable(folder_path(drive, folder), problem)
  }
}

fn refuse_parted_names(drive: Drive, moved: Promises) {
  claim succeeds == parts_no_names(drive, moved)

  for name in drive.names {
    home = drive.files[name.file].home
    if moved.get(name.folder) == moved.get(home) { continue }
    (moved_folder, other) = if moved.has(home) { (home, name.folder) } else { (name.folder, home) }
    fail BadDone.parted_names(folder_path(drive, moved_folder), folder_path(drive, other))
  }
}
