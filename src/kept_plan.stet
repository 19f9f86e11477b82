// Works out what an earlier plan means for the drive as it is today.
import time { Date }
import ./calendar { Weekend, saturday, sunday }
import ./drive { Drive, FolderId, Load, sum_of, top }
import ./plan_reader { Entry, Section }
import ./plan_rows { Line, Missing }
import ./plan_writer { folder_path }
import ./reason_spec { is_unknown }
import ./rules { Place, Promises, could_have_moved, parts_no_names }

pub data KeptPlan {
  promises: Promises = Map(),  // Every folder that a row covers.
  moved: Promises = Map(),
  done: List<Line> = [],      // Every done row, with today's figures.
  outgrown: List<Line> = [],  // Those that cover more files than they stated.
  missing: List<Missing> = [],
}

// A weekend that's done, though it doesn't end before the first day that can be used.
pub data NotOver { weekend: Weekend }

// The paths of two folders that share a file, of which the first has moved without the other.
pub data PartedNames { moved: Text, other: Text }

// The path of a folder of unknown size that has moved, or that may hide one that has.
pub data Unreadable { path: Text, problem: Text }

// Where a row's path leads. `missing_from` has the last folder that was found on the way.
type Location = found(FolderId) | missing_from(FolderId)

// Marks the weekends that start on or before `done`, besides those that the plan says have moved.
pub fn mark_done(edit entries: [Entry], done: Date?, from: Date) {
  for edit entry in entries {
    weekend = entry.section.weekend
    if done is some(date) and saturday(weekend) <= date.day_number() {
      entry.section.is_done = true
    }

    if entry.section.is_done and sunday(weekend) >= from.day_number() { fail NotOver { weekend } }
  }
}

pub fn look_up(drive: Drive, entries: [Entry]) -> KeptPlan {
  claim if succeeds { could_have_moved(drive, result.moved) }
  claim if succeeds {
    every entry in entries {
      if entry.section.is_done { is_remembered(entry, drive, result.moved) }
    }
  }

  // Rule 12: nothing else counts as moved, and the done rows are carried along one for one.
  claim if succeeds {
    every id, _ in result.moved {
      any entry in entries { entry.section.is_done and covers(entry, drive, id) }
    }
  }

  claim if succeeds {
    result.done.map(line => (line.path, line.is_whole_branch, line.place))
      == entries
        .filter(entry => entry.section.is_done)
        .map(entry => (entry.path, entry.is_whole_branch, Place.moved(entry.section.weekend)))
  }

  // No row is passed over because its folder wasn't found.
  claim if succeeds {
    every entry in entries {
      if locate(subfolders_by_name(drive), entry.path) is :missing_from(last_found) {
        result.missing.has(Missing { entry, last_found })
      }
    }
  }

  var kept = KeptPlan {}
  if entries.is_empty() { return kept }

  subfolders = subfolders_by_name(drive)
  loads = drive.own_loads()
  for entry in entries {
    Section { weekend, is_done } = entry.section
    first = match locate(subfolders, entry.path) {
      :found(folder) => folder
      :missing_from(folder) => {
        if is_done {
          refuse_unreadable(drive, folder)
          kept.done.push(done_line(entry, Load {}))
        }

        kept.missing.push(Missing { entry, last_found: folder })
        continue
      }
    }

    end = if entry.is_whole_branch { drive.folders[first].end } else { first + 1 }
    for folder in first..end {
      kept.promises[folder] = weekend
      if is_done {
        refuse_unreadable(drive, folder)
        kept.moved[folder] = weekend
      }
    }

    if is_done {
      line = done_line(entry, sum_of(loads[first..end]))
      if line.load.files > entry.files { kept.outgrown.push(line) }
      kept.done.push(line)
    }
  }

  refuse_parted_names(drive, kept.moved)
  kept
}

fn done_line(entry: Entry, load: Load) -> Line {
  place = Place.moved(entry.section.weekend)
  Line { path: entry.path, is_whole_branch: entry.is_whole_branch, place, load }
}

// Rule 12. All that the row covers counts as moved, or else its folder is known to have gone.
spec fn is_remembered(entry: Entry, drive: Drive, moved: Promises) -> Bool {
  match locate(subfolders_by_name(drive), entry.path) {
    :found(first) => every id in 0..drive.folders.size {
      if id == first or (entry.is_whole_branch and first < id < drive.folders[first].end) {
        moved.has(id)
      }
    }
    :missing_from(folder) => not is_unknown(drive, folder)
  }
}

spec fn covers(entry: Entry, drive: Drive, id: Int) -> Bool {
  locate(subfolders_by_name(drive), entry.path) is :found(first)
    and drive.folders.get(first) is some(head)
    and (id == first or (entry.is_whole_branch and first < id < head.end))
}

// A router would follow a link that has taken a folder's place.
fn subfolders_by_name(drive: Drive) -> Map<(FolderId, Str), FolderId> {
  var subfolders = Map<(FolderId, Str), FolderId>()
  for id, folder in drive.folders {
    if id != top { subfolders[(folder.parent, folder.name[..])] = id }
  }

  subfolders
}

fn locate(subfolders: Map<(FolderId, Str), FolderId>, path: Str) -> Location {
  var folder = top
  for name in path.split('/') {
    if name.is_empty() { continue }
    folder = subfolders.get((folder, name)) else return :missing_from(folder)
  }

  :found(folder)
}

// The new plan couldn't say what has moved there, so a later run would schedule it again.
fn refuse_unreadable(drive: Drive, folder: FolderId) {
  if drive.folders[folder].problem is some(problem) {
    fail Unreadable { path: folder_path(drive, folder), problem }
  }
}

fn refuse_parted_names(drive: Drive, moved: Promises) {
  claim succeeds == parts_no_names(drive, moved)

  for name in drive.names {
    home = drive.files[name.file].home
    if moved.get(name.folder) == moved.get(home) { continue }
    (moved_folder, other) = if moved.has(home) { (home, name.folder) } else { (name.folder, home) }
    fail PartedNames { moved: folder_path(drive, moved_folder), other: folder_path(drive, other) }
  }
}
