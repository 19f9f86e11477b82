// Shortens a plan into rows, so that a branch that moves as one is listed once.
import system
import ./calendar { Weekend }
import ./drive { Drive, FolderId, Load, sum_of }
import ./kept_plan { KeptPlan, MissingFolder }
import ./plan_format { Row }
import ./reason_spec { is_unknown }
import ./rules { Place, Promises }

// The rows of a plan. What has moved isn't shortened again, but keeps the kept plan's rows, since
// today's folders may be only some of those that it would then cover.
pub fn rows(drive: Drive, places: [Place], kept: KeptPlan) -> List<Row> {
  // Rule 12.
  claim every row in kept.done { result.has(row) }
  claim every row in result {
    if row.place is :moved(_) { kept.done.has(row) }
  }

  loads = drive.own_loads()
  to_come = stretches(drive, places, split: above_gone(kept.missing))
    .filter(stretch => stretch.place is not :moved(_))
  in_walk_order(kept.done) + to_come.map(stretch => stretch.row(drive, loads))
}

// The rows that haven't got the weekend that they were promised, each with that weekend.
pub fn changes(drive: Drive, places: [Place], kept: KeptPlan) -> List<(Weekend, Row)> {
  // The part of rule 11 that no promise is dropped unlisted because a folder can't be read.
  claim every missing in kept.missing {
    if is_unknown(drive, missing.last_found) {
      any change in result {
        (missing.row.place == :moves(change.0) or missing.row.place == :moved(change.0))
          and change.1.path == missing.row.path
          and change.1.is_whole_branch == missing.row.is_whole_branch
      }
    }
  }

  loads = drive.own_loads()
  found = changed_stretches(drive, places, kept.promises, above_gone(kept.missing))
  hidden = kept.missing.filter(missing => not drive.has_known_size(missing.last_found))
  found.map(stretch => (kept.promises[stretch.first], stretch.row(drive, loads)))
    + hidden.map(missing => (missing.row.promise(), hidden_row(missing, places)))
}

// A walk compares paths name by name, and names byte by byte, as if a slash were the least byte.
pub fn in_walk_order(listed: [Row]) -> List<Row> {
  listed.sorted_by(row => system.raw_name_bytes(row.path).replace("/", [0]))
}

// The folders that a done row's folder has gone from. A row that covered all of one would cover it.
fn above_gone(all_missing: [MissingFolder]) -> Set<FolderId> {
  gone = all_missing.filter(missing => missing.row.place is :moved(_))
  Set.of(gone.map(missing => missing.last_found))
}

// It's left out or unplaced along with the folder that may hide it.
fn hidden_row(missing: MissingFolder, places: [Place]) -> Row {
  Row { ..missing.row, place: places[missing.last_found], load: Load {}, is_known: false }
}

// The folders from `first` up to `end`, which are to share a row.
data Stretch { first: FolderId, end: Size, is_whole_branch: Bool, place: Place }

fn Stretch.row(self, drive: Drive, loads: [Load]) -> Row {
  Row {
    path: drive.path(@first),
    is_whole_branch: @is_whole_branch,
    place: @place,
    load: sum_of(loads[@first..@end]),
    is_known: drive.has_known_size(@first),
    problem: drive.folders[@first].problem,
  }
}

spec fn is_true_stretch(
  stretch: Stretch,
  drive: Drive,
  places: [Place],
  split: Set<FolderId>,
) -> Bool {
  stretch.first < stretch.end <= places.size
    and stretch.is_whole_branch
      == (drive.folders.get(stretch.first)?.end == stretch.end and not split.has(stretch.first))
    and (not stretch.is_whole_branch
      or every id in stretch.first..stretch.end { not split.has(id) })
    and (stretch.is_whole_branch or stretch.end == stretch.first + 1)
    and every id in stretch.first..stretch.end {
      places[id] == stretch.place and is_unknown(drive, id) == is_unknown(drive, stretch.first)
    }
}

spec fn shares_a_promise(stretch: Stretch, promises: Promises) -> Bool {
  every id in stretch.first..stretch.end { promises.get(id) == promises.get(stretch.first) }
}

// Each stretch begins where the one before it ends, from folder 0 up to `end`.
spec fn covers_once(listed: [Stretch], end: Int) -> Bool {
  (listed.first()?.first else 0) == 0
    and (listed.last()?.end else 0) == end
    and every at in 1..listed.size { listed[at].first == listed[at - 1].end }
}

// Folders only share a row if `promises` says the same of them too, and all or none are of unknown
// size. A branch isn't listed whole if it has a folder in `split`.
fn stretches(
  drive: Drive,
  places: [Place],
  promises: Promises = Map(),
  split: Set<FolderId> = Set(),
) -> List<Stretch> {
  // Every folder is in exactly one row, and that row gives its place.
  claim covers_once(result, places.size)
  claim every id in 0..places.size {
    any stretch in result { stretch.first <= id < stretch.end }
  }

  claim every stretch in result { is_true_stretch(stretch, drive, places, split) }
  claim every stretch in result { shares_a_promise(stretch, promises) }

  // The folders from `first` up to `same_until` could all share a row.
  var listed = List<Stretch>(), first: Size = 0, same_until: Size = 0
  while first < places.size {
    invariant every id in first..same_until {
      places[id] == places[first]
        and promises.get(id) == promises.get(first)
        and is_unknown(drive, id) == is_unknown(drive, first)
        and not split.has(id)
    }

    same_until = max(same_until, first)
    while same_until < places.size
        and not split.has(same_until)
        and places[same_until] == places[first]
        and promises.get(same_until) == promises.get(first)
        and drive.has_known_size(same_until) == drive.has_known_size(first) {
      same_until += 1
    }

    branch_end = drive.folders[first].end
    is_whole_branch = first < branch_end <= same_until
    end = if is_whole_branch { branch_end } else { first + 1 }
    listed.push(Stretch { first, end, is_whole_branch, place: places[first] })
    first = end
  }

  listed
}

// The stretches of the folders that haven't got the weekend that they were promised.
fn changed_stretches(
  drive: Drive,
  places: [Place],
  promises: Promises,
  split: Set<FolderId>,
) -> List<Stretch> {
  // Rule 11: every change of date is in a row that gives both dates, and nothing else is.
  claim every stretch in result {
    is_true_stretch(stretch, drive, places, split) and shares_a_promise(stretch, promises)
  }

  claim every id, place in places {
    (any stretch in result { stretch.first <= id < stretch.end })
      == (promises.get(id) is some(promised)
        and place != :moves(promised)
        and place != :moved(promised))
  }

  stretches(drive, places, promises, split).filter(
    stretch => promises.get(stretch.first) is some(promised) and stretch.place.weekend() != promised
  )
}
