// Lists what one weekend moves, for the program that does the copying.
import system { unquoted_line }
import ./calendar { Weekend }
import ./drive { Drive, FolderId, top }
import ./kept_plan { KeptPlan }
import ./plan_format { folder_path, shown_path }
import ./rules { Place, Promises }

// `differs` has the path of a folder that only one of the two plans gives the weekend, and
// `not_found` that of a row whose folder is hidden or has gone.
pub type NoList = nothing_moves | differs(Text) | not_found(Text)

pub NoList is Shown {
  fn text(self) -> LogLine {
    match self {
      :nothing_moves => "nothing moves on the day of --list"
      :differs(path) =>
        "that weekend has changed for {unquoted_line(path)}, so list it from a new plan"
      :not_found(path) => "the survey didn't find {unquoted_line(path)}, so bring it back, or list that weekend from a new plan"
    }
  }
}

// The paths of the weekend's folders and files, and of the folders above them that the copier would
// otherwise have to make up. They're in byte order, each ended by a NUL.
pub fn write(drive: Drive, places: [Place], kept: KeptPlan, weekend: Weekend) -> List<u8> {
  moving = folders_to_copy(drive, places, kept, weekend)
  var paths = List<List<u8>>(), prefixes = Map<FolderId, List<u8>>()
  for folder in moving + folders_above(drive, places, kept.promises, weekend) {
    prefix = system.raw_name_bytes(drive.path(folder))
    paths.push(if folder == top { ['.'] } else { prefix[..prefix.size - 1] })
    if places[folder] == :moves(weekend) { prefixes[folder] = prefix }
  }

  for name in drive.names {
    prefix = prefixes.get(name.folder) else continue
    paths.push(concat([prefix, system.raw_name_bytes(name.text)]))
  }

  paths.sort()
  var list = List<u8>()
  for path in paths {
    list.extend(path)
    list.push(0)
  }

  list
}

// `--done` goes by the kept plan's rows, so it's only safe to copy just what they give the weekend.
fn folders_to_copy(
  drive: Drive,
  places: [Place],
  kept: KeptPlan,
  weekend: Weekend,
) -> List<FolderId> {
  // Rule 13: a list has the folders that both plans give the weekend, and is refused if they
  // differ, or if the folder of one of the weekend's rows wasn't found.
  claim succeeds
    == (places.has(:moves(weekend))
      and (every missing in kept.missing {
        missing.row.place != :moves(weekend) and missing.row.place != :moved(weekend)
      })
      and every id, place in places {
        (place == :moves(weekend)) == (kept.promises.get(id) == weekend)
      })

  claim if succeeds {
    every id: FolderId { result.has(id) == (places.get(id) == :moves(weekend)) }
  }

  if kept.missing.first_where(missing => missing.row.promise() == weekend) is some(missing) {
    fail NoList.not_found(shown_path(missing.row.path))
  }

  if not places.has(:moves(weekend)) { fail NoList.nothing_moves }
  var folders = List<FolderId>()
  for folder, place in places {
    moves = place == :moves(weekend)
    if moves != (kept.promises.get(folder) == weekend) {
      fail NoList.differs(folder_path(drive, folder))
    }

    if moves { folders.push(folder) }
  }

  folders
}

// The folders above the weekend's own that won't be on the new drive unless this list has them.
fn folders_above(
  drive: Drive,
  places: [Place],
  promises: Promises,
  weekend: Weekend,
) -> List<FolderId> {
  require places.size == drive.folders.size

  // Rule 16.
  claim every id: FolderId {
    result.has(id) == is_needed(drive, places, promises, weekend, id)
  }

  // The harm that it's against: the copier never has to make up a folder above one that it copies.
  claim every below, place in places {
    every id in 0..below {
      if place == :moves(weekend) and below < drive.folders[id].end {
        result.has(id)
          or places[id] is :moved(_)
          or (places[id] is :moves(planned) and planned <= weekend)
      }
    }
  }

  var folders = List<FolderId>(), next_to_move = places.size
  for folder, place in reverse places {
    invariant folder <= next_to_move <= places.size
    invariant next_to_move == places.size or places[next_to_move] == :moves(weekend)
    invariant every id in folder..next_to_move { places[id] != :moves(weekend) }
    invariant every id: FolderId {
      folders.has(id) == (id >= folder and is_needed(drive, places, promises, weekend, id))
    }

    if place == :moves(weekend) {
      next_to_move = folder
    } else if next_to_move < drive.folders[folder].end
        and not is_copied_before(place, promises.get(folder), weekend) {
      folders.push(folder)
    }
  }

  folders
}

spec fn is_needed(
  drive: Drive,
  places: [Place],
  promises: Promises,
  weekend: Weekend,
  id: FolderId,
) -> Bool {
  places.get(id) is some(place)
    and place != :moves(weekend)
    and place is not :moved(_)
    and not (place is :moves(planned)
      and promises.get(id) is some(promised)
      and max(planned, promised) < weekend)
    and drive.folders.get(id) is some(folder)
    and any below in id + 1..folder.end { places.get(below) == :moves(weekend) }
}

// An earlier weekend that only the new plan gives may never be carried out.
fn is_copied_before(place: Place, promise: Weekend?, weekend: Weekend) -> Bool {
  match place {
    :moved(_) => true
    :moves(planned) => planned < weekend and promise is some(promised) and promised < weekend
    :left_out | :stays(_) => false
  }
}
