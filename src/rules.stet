// What a plan is, the rules that it has to keep, and a check that's proved to enforce them. Nothing
// here knows how plans are made.
import ./calendar { Days, Weekend, saturday, sunday }
import ./drive { Drive, File, FolderId, Load, Name }

// Days on which nothing in a folder's branch may move.
pub data Ban { folder: FolderId, days: Days }

// The weekends that an earlier plan gives some of the folders.
pub type Promises = Map<FolderId, Weekend>

pub data Terms {
  limits: Load,
  dates: Days,  // If the user gave no last date, these run to the end of the calendar.
  bans: List<Ban> = [],
  has_last_date: Bool = true,
  keeps_a_plan: Bool = false,
  promises: Promises = Map(),
  moved: Promises = Map(),        // The promises that have been carried out.
  left_out: List<FolderId> = [],  // The heads of the branches that are to stay on the old drive.
}

// Why a folder can't be placed.
pub type Reason =
  | unknown_size
  | tied_to_left_out
  | tied_to_unknown
  | hidden_names
  | too_large
  | too_large_together
  | no_open_weekend
  | no_room

// A plan is a list with a place for each folder. A file goes wherever its folder does.
pub type Place = moves(Weekend) | moved(Weekend) | left_out | stays(Reason)

spec fn moves_on(places: [Place], folder: Int, weekend: Int) -> Bool {
  places.get(folder) is some(:moves(chosen)) and chosen == weekend
}

pub spec fn is_scheduled(places: [Place], folder: Int) -> Bool {
  places.get(folder) is some(:moves(_))
}

pub spec fn moved_on(places: [Place], folder: Int) -> Weekend? {
  if places.get(folder) is some(:moved(weekend)) { weekend } else { none }
}

pub spec fn move_together(places: [Place], a: Int, b: Int) -> Bool {
  moved_on(places, a) == moved_on(places, b)
    and if places.get(a) is some(:moves(weekend)) {
      moves_on(places, b, weekend)
    } else {
      not is_scheduled(places, b)
    }
}

// The numbers are those of the rules in NOTES.md.
pub spec fn keeps_rules(drive: Drive, terms: Terms, places: [Place]) -> Bool {
  every_file_has_a_place(drive, places)
    and shared_files_move_together(drive, places)
    and no_weekend_is_over(drive, terms.limits, places)
    and unknown_sizes_stay(drive, places)
    and dates_are_respected(drive, terms, places)
    and nothing_moves_twice(terms, places)
    and leaves_out_as_asked(drive, terms, places)
}

// Rule 1.
spec fn every_file_has_a_place(drive: Drive, places: [Place]) -> Bool {
  places.size == drive.folders.size and every name in drive.names { name.folder < places.size }
}

// Rule 2. The first part ties the names to the folder that's charged for the file's bytes.
pub spec fn shared_files_move_together(drive: Drive, places: [Place]) -> Bool {
  (every name in drive.names {
    drive.files.get(name.file) is some(file) and move_together(places, name.folder, file.home)
  })
    and (every a in drive.names {
      every b in drive.names {
        if a.file == b.file { move_together(places, a.folder, b.folder) }
      }
    })
}

pub spec fn bytes_on(files: [File], places: [Place], weekend: Int) -> Int {
  files.sum(file => if moves_on(places, file.home, weekend) { file.bytes } else { 0 })
}

pub spec fn files_on(names: [Name], places: [Place], weekend: Int) -> Int {
  names.count(name => moves_on(places, name.folder, weekend))
}

// Rule 3.
spec fn no_weekend_is_over(drive: Drive, limits: Load, places: [Place]) -> Bool {
  every place in places {
    if place is :moves(weekend) {
      bytes_on(drive.files, places, weekend) <= limits.bytes
        and files_on(drive.names, places, weekend) <= limits.files
    }
  }
}

// Rule 4.
spec fn unknown_sizes_stay(drive: Drive, places: [Place]) -> Bool {
  every id in 0..drive.folders.size {
    if drive.folders[id].problem is not none {
      places.get(id) is some(:left_out | :stays(_)) | none
    }
  }
}

spec fn is_in_branch(drive: Drive, folder: Int, branch: Int) -> Bool {
  drive.folders.get(branch) is some(head) and branch <= folder < head.end
}

spec fn may_move(drive: Drive, terms: Terms, folder: Int, day: Int) -> Bool {
  terms.dates.first <= day <= terms.dates.last and every ban in terms.bans {
    not (is_in_branch(drive, folder, ban.folder) and ban.days.first <= day <= ban.days.last)
  }
}

pub spec fn may_move_on(drive: Drive, terms: Terms, folder: Int, weekend: Weekend) -> Bool {
  may_move(drive, terms, folder, saturday(weekend))
    and may_move(drive, terms, folder, sunday(weekend))
}

// Rule 5.
spec fn dates_are_respected(drive: Drive, terms: Terms, places: [Place]) -> Bool {
  every id in 0..places.size {
    if places[id] is :moves(weekend) { may_move_on(drive, terms, id, weekend) }
  }
}

// Rule 12. Nor is anything else said to have moved.
pub spec fn nothing_moves_twice(terms: Terms, places: [Place]) -> Bool {
  every id in 0..places.size { moved_on(places, id) == terms.moved.get(id) }
}

// The folder is in a branch that's to stay on the old drive, and hasn't moved already.
pub spec fn is_left_out(drive: Drive, terms: Terms, folder: FolderId) -> Bool {
  not terms.moved.has(folder) and any head in terms.left_out { is_in_branch(drive, folder, head) }
}

// Rule 15.
spec fn leaves_out_as_asked(drive: Drive, terms: Terms, places: [Place]) -> Bool {
  every id, place in places { (place is :left_out) == is_left_out(drive, terms, id) }
}

// The harm that rule 15 is against. Nothing in a branch that's to stay on the old drive is
// scheduled, and none of its files is scheduled by another name.
pub spec fn copies_nothing_left_out(drive: Drive, terms: Terms, places: [Place]) -> Bool {
  every head in terms.left_out {
    (every id in 0..places.size {
      not (is_in_branch(drive, id, head) and is_scheduled(places, id))
    })
      and every a in drive.names {
        every b in drive.names {
          if a.file == b.file and is_in_branch(drive, a.folder, head) {
            not is_scheduled(places, b.folder)
          }
        }
      }
  }
}

// What's said to have moved is of known size, and has moved with all the names of its files.
pub spec fn could_have_moved(drive: Drive, moved: Promises) -> Bool {
  (every id, folder in drive.folders { folder.problem is none or not moved.has(id) })
    and parts_no_names(drive, moved)
}

pub spec fn parts_no_names(drive: Drive, moved: Promises) -> Bool {
  every name in drive.names {
    moved.get(name.folder) == moved.get(drive.files[name.file].home)
  }
}

// The two plans only differ in folders that the second schedules and the first doesn't.
pub spec fn only_adds(before: [Place], after: [Place]) -> Bool {
  after.size == before.size and every id, place in after {
    place == before[id] or (place is :moves(_) and before[id] is not :moves(_))
  }
}

// The weekend, past or to come.
pub fn Place.weekend(self) -> Weekend? {
  match self {
    :moves(weekend) | :moved(weekend) => weekend
    :left_out | :stays(_) => none
  }
}

// What moves on each weekend that moves any file.
pub fn weekend_loads(drive: Drive, places: [Place]) -> Map<Int, Load> {
  claim every weekend: Int {
    (result.get(weekend)?.bytes else 0) == bytes_on(drive.files, places, weekend)
      and (result.get(weekend)?.files else 0) == files_on(drive.names, places, weekend)
  }

  var loads = Map<Int, Load>()
  for at, file in drive.files {
    invariant every weekend: Int {
      (loads.get(weekend)?.bytes else 0) == bytes_on(drive.files[..at], places, weekend)
        and (loads.get(weekend)?.files else 0) == 0
    }

    if places[file.home] is :moves(weekend) {
      loads.get_or_insert(weekend, Load {}).bytes += file.bytes
    }
  }

  for at, name in drive.names {
    invariant every weekend: Int {
      (loads.get(weekend)?.bytes else 0) == bytes_on(drive.files, places, weekend)
        and (loads.get(weekend)?.files else 0) == files_on(drive.names[..at], places, weekend)
    }

    if places[name.folder] is :moves(weekend) { loads.get_or_insert(weekend, Load {}).files += 1 }
  }

  loads
}

pub fn check(drive: Drive, terms: Terms, places: [Place]) -> Bool {
  claim result == keeps_rules(drive, terms, places)

  check_places(drive, places)
    and check_shared_files(drive, places)
    and check_limits(drive, terms.limits, places)
    and check_unknown_sizes(drive, places)
    and check_dates(drive, terms, places)
    and check_moved(terms, places)
    and check_left_out(drive, terms, places)
}

fn check_places(drive: Drive, places: [Place]) -> Bool {
  claim result == every_file_has_a_place(drive, places)

  places.size == drive.folders.size and drive.names.all(name => name.folder < places.size)
}

fn check_shared_files(drive: Drive, places: [Place]) -> Bool {
  claim result == shared_files_move_together(drive, places)

  for name in drive.names {
    home = drive.files[name.file].home
    (own, other) = (places[name.folder], places[home])
    if own != other and not (own.weekend() is none and other.weekend() is none) { return false }
  }

  true
}

fn check_limits(drive: Drive, limits: Load, places: [Place]) -> Bool {
  claim result == no_weekend_is_over(drive, limits, places)

  loads = weekend_loads(drive, places)
  for place in places {
    if place is :moves(weekend) and not (loads.get(weekend) else Load {}).fits(limits) {
      return false
    }
  }

  true
}

fn check_unknown_sizes(drive: Drive, places: [Place]) -> Bool {
  claim result == unknown_sizes_stay(drive, places)

  for id, folder in drive.folders {
    if folder.problem is not none and places[id].weekend() is not none { return false }
  }

  true
}

fn check_dates(drive: Drive, terms: Terms, places: [Place]) -> Bool {
  claim result == dates_are_respected(drive, terms, places)

  for id, place in places {
    :moves(weekend) = place else continue
    if not is_open(drive, terms, id, saturday(weekend)) { return false }
    if not is_open(drive, terms, id, sunday(weekend)) { return false }
  }

  true
}

fn check_moved(terms: Terms, places: [Place]) -> Bool {
  claim result == nothing_moves_twice(terms, places)

  for id, place in places {
    moved: Weekend? = if place is :moved(weekend) { weekend } else { none }
    if moved != terms.moved.get(id) { return false }
  }

  true
}

fn check_left_out(drive: Drive, terms: Terms, places: [Place]) -> Bool {
  claim result == leaves_out_as_asked(drive, terms, places)

  for id, place in places {
    is_asked = terms.left_out.any(head => drive.is_in_branch(id, head))
    if (place is :left_out) != (is_asked and not terms.moved.has(id)) { return false }
  }

  true
}

fn is_open(drive: Drive, terms: Terms, folder: FolderId, day: Int) -> Bool {
  claim result == may_move(drive, terms, folder, day)

  for ban in terms.bans {
    if ban.days.has(day) and ban.folder <= folder < drive.folders[ban.folder].end { return false }
  }

  terms.dates.has(day)
}
