// Lists what one weekend moves, for the program that does the copying.
import system
import ./calendar { Weekend }
import ./drive { Drive, FolderId, top }
import ./report { folder_path }
import ./rules { Place, Promises }

// `differs` has the path of a folder that only one of the two plans gives the weekend.
pub type NoList = nothing_moves | differs(Text)

// The paths of the weekend's folders and files, in byte order, each ended by a NUL.
pub fn write(drive: Drive, places: [Place], promises: Promises, weekend: Weekend) -> List<u8> {
  var paths = List<List<u8>>(), prefixes = Map<FolderId, List<u8>>()
  for folder in folders_to_copy(drive, places, promises, weekend) {
    prefix = system.raw_name_bytes(drive.path(folder))
    paths.push(if folder == top { ['.'] } else { prefix[..prefix.size - 1] })
    prefixes[folder] = prefix
  }

  for name in drive.names {
    prefix = prefixes.get(name.folder) else continue
    paths.push(concat([prefix, system.raw_name_bytes(name.text)]))
  }

  paths.sort()
  var list = List<u8>()
  for path in paths {
    list.extend(path)
    list.push(0)
  }

  list
}

// `--done` goes by the kept plan's rows, so it's only safe to copy just what they give the weekend.
fn folders_to_copy(
  drive: Drive,
  places: [Place],
  promises: Promises,
  weekend: Weekend,
) -> List<FolderId> {
  // Rule 13: a list has the folders that both plans give the weekend, and is refused if they
  // differ.
  claim succeeds
    == (places.has(:moves(weekend))
      and every id, place in places { (place == :moves(weekend)) == (promises.get(id) == weekend) })
  claim if succeeds {
    every id: FolderId { result.has(id) == (places.get(id) == :moves(weekend)) }
  }

  if not places.has(:moves(weekend)) { fail NoList.nothing_moves }
  var folders = List<FolderId>()
  for folder, place in places {
    moves = place == :moves(weekend)
    if moves != (promises.get(folder) == weekend) {
      fail NoList.differs(folder_path(drive, folder))
    }

    if moves { folders.push(folder) }
  }

  folders
}
