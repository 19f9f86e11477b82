// What each reason for staying means. This is only for claims, and knows nothing of how plans are
// made.
import ./calendar { Weekend }
import ./drive { Drive, FolderId, bytes_in, files_in }
import ./rules { Place, Reason, Terms, bytes_on, files_on, is_left_out, is_scheduled, may_move_on }
import ./ties { Group }

// Rule 8, given the drive's hard link groups.
pub spec fn reasons_are_true(drive: Drive, terms: Terms, groups: [Group], places: [Place]) -> Bool {
  every group in groups {
    every id in group.folders {
      if places.get(id) is some(:stays(reason)) {
        applies(reason, drive, terms, group.folders, id)
          and if reason is :no_room { finds_no_room(drive, terms, group.folders, places) }
      }
    }
  }
}

// Whether this can be why the folder `id` stays. `tied` is all the folders of its group.
pub spec fn applies(reason: Reason, drive: Drive, terms: Terms, tied: [FolderId], id: Int) -> Bool {
  is_too_large = bytes_in(drive.files, tied) > terms.limits.bytes
    or files_in(drive.names, tied) > terms.limits.files
  is_alone = every other in tied { other == id }
  is_ruled_out = every weekend: Weekend { not is_open_to(drive, terms, tied, weekend) }
  match reason {
    :unknown_size => is_unknown(drive, id)
    :tied_to_left_out => any other in tied { other != id and is_left_out(drive, terms, other) }
    :tied_to_unknown => not is_unknown(drive, id) and any other in tied { is_unknown(drive, other) }
    :hidden_names => any other in tied { may_have_hidden_names(drive, other) }
    :too_large => is_too_large and is_alone
    :too_large_together => is_too_large and not is_alone
    :no_open_weekend => is_ruled_out
    :no_room => not is_unknown(drive, id) and not is_too_large and not is_ruled_out
  }
}

pub spec fn is_unknown(drive: Drive, id: Int) -> Bool {
  drive.folders.get(id) is some(folder) and folder.problem is not none
}

// Some folder wasn't read, and one of this folder's files has more names than the survey found.
pub spec fn may_have_hidden_names(drive: Drive, folder: Int) -> Bool {
  (any id in 0..drive.folders.size { is_unknown(drive, id) }) and any id, file in drive.files {
    file.home == folder and drive.names.count(name => name.file == id) < file.link_count
  }
}

// The rest of rule 2: a file doesn't move away from a name that may be in an unreadable folder.
pub spec fn leaves_no_hidden_name(drive: Drive, places: [Place]) -> Bool {
  every id in 0..places.size {
    not (is_scheduled(places, id) and may_have_hidden_names(drive, id))
  }
}

pub spec fn is_open_to(drive: Drive, terms: Terms, folders: [FolderId], weekend: Weekend) -> Bool {
  every id in folders { may_move_on(drive, terms, id, weekend) }
}

// Adding these folders to any weekend that's open to them would take it over a limit.
pub spec fn finds_no_room(
  drive: Drive,
  terms: Terms,
  folders: [FolderId],
  places: [Place],
) -> Bool {
  every weekend: Weekend {
    if is_open_to(drive, terms, folders, weekend) {
      would_overfill(drive, terms, folders, places, weekend)
    }
  }
}

pub spec fn would_overfill(
  drive: Drive,
  terms: Terms,
  folders: [FolderId],
  places: [Place],
  weekend: Weekend,
) -> Bool {
  bytes_on(drive.files, places, weekend) + bytes_in(drive.files, folders) > terms.limits.bytes
    or files_on(drive.names, places, weekend) + files_in(drive.names, folders) > terms.limits.files
}
