// Works out what an earlier plan means for the drive as it is today.
import time { Date }
import ./calendar { Weekend, saturday, sunday }
import ./drive { Drive, FolderId, top }
import ./earlier { Entry }
import ./report { folder_path }
import ./rules { Promises }

// `promises` has every folder that a row covers, and `moved` those that have been carried out.
pub data Progress { promises: Promises, moved: Promises }

// A weekend that's done, though it doesn't end before the first day that can be used.
pub data NotOver { weekend: Weekend }

// The paths of two folders that share a file, of which the first has moved without the other.
pub data PartedNames { moved: Text, other: Text }

// Marks the weekends that start on or before `done`, besides those that the plan says have moved.
pub fn mark_done(edit entries: [Entry], done: Date?, from: Date) {
  for edit entry in entries {
    weekend = entry.section.weekend
    if done is some(date) and saturday(weekend) <= date.day_number() {
      entry.section.is_done = true
    }

    if entry.section.is_done and sunday(weekend) >= from.day_number() { fail NotOver { weekend } }
  }
}

// Rows for folders that have gone are passed over.
pub fn of(drive: Drive, entries: [Entry]) -> Progress {
  var progress = Progress { promises: Map(), moved: Map() }
  if entries.is_empty() { return progress }

  // A router would follow a link that has taken a folder's place.
  var subfolders = Map<(FolderId, Str), FolderId>()
  for id, folder in drive.folders {
    if id != top { subfolders[(folder.parent, folder.name[..])] = id }
  }

  for entry in entries {
    first = find_folder(subfolders, entry.path) else continue
    end = if entry.is_whole_branch { drive.folders[first].end } else { first + 1 }
    for folder in first..end {
      progress.promises[folder] = entry.section.weekend
      if entry.section.is_done and drive.folders[folder].problem is none {
        progress.moved[folder] = entry.section.weekend
      }
    }
  }

  refuse_parted_names(drive, progress.moved)
  progress
}

fn find_folder(subfolders: Map<(FolderId, Str), FolderId>, path: Str) -> FolderId? {
  var folder = top
  for name in path.split('/') {
    if not name.is_empty() { folder = try subfolders.get((folder, name)) }
  }

  folder
}

fn refuse_parted_names(drive: Drive, moved: Promises) {
  for name in drive.names {
    home = drive.files[name.file].home
    if moved.get(name.folder) == moved.get(home) { continue }
    (gone, other) = if moved.has(home) { (home, name.folder) } else { (name.folder, home) }
    fail PartedNames { moved: folder_path(drive, gone), other: folder_path(drive, other) }
  }
}
