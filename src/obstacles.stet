// Decides what can't move at all, and why. Each other hard link group becomes a piece to be packed.
import ./calendar { Weekend, WeekendSet, weekends_within }
import ./drive { Drive, FolderId, top }
import ./packing { Piece, are_apart }
import ./reason_spec { applies, is_open_to, is_unknown, may_have_hidden_names }
import ./rules { Place, Reason, Terms, could_have_moved, is_left_out, keeps_rules, may_move_on }
import ./ties { Group, are_groups }

// The plan before anything is scheduled. A folder that has moved, is left out or is of unknown size
// gets its final place here. Each of the others has "no room", until it's held back or packed.
pub fn nothing_scheduled(drive: Drive, terms: Terms) -> List<Place> {
  proved require could_have_moved(drive, terms.moved)
  claim keeps_rules(drive, terms, result)
  claim has_only_own_reasons(drive, result)

  List.filled_by(drive.folders.size, folder => {
    if terms.moved.get(folder) is some(weekend) {
      Place.moved(weekend)
    } else if terms.left_out.any(head => drive.is_in_branch(folder, head)) {
      :left_out
    } else {
      :stays(if drive.has_known_size(folder) { :no_room } else { :unknown_size })
    }
  })
}

pub spec fn has_only_own_reasons(drive: Drive, places: [Place]) -> Bool {
  every id, place in places {
    place is :moved(_) | :left_out
      or place == :stays(if is_unknown(drive, id) { :unknown_size } else { :no_room })
  }
}

// Each of the group's folders that stays has a reason that applies. If that's only a want of room,
// the group is among the pieces, with every weekend that's open to it.
pub spec fn is_accounted_for(
  group: Group,
  drive: Drive,
  terms: Terms,
  places: [Place],
  pieces: [Piece],
) -> Bool {
  every id in group.folders {
    if places.get(id) is some(:stays(reason)) {
      applies(reason, drive, terms, group.folders, id)
        and if reason is :no_room {
          any piece in pieces {
            piece.folders == group.folders and has_all_open_weekends(piece, drive, terms)
          }
        }
    }
  }
}

spec fn has_all_open_weekends(piece: Piece, drive: Drive, terms: Terms) -> Bool {
  every weekend: Weekend {
    piece.open.has(weekend) == is_open_to(drive, terms, piece.folders, weekend)
  }
}

// Returns a piece for each group that can move, and notes in `places` why each other one can't.
pub fn movable_pieces(
  drive: Drive,
  groups: [Group],
  terms: Terms,
  edit places: [Place],
) -> List<Piece> {
  proved require are_groups(drive, groups)
  proved require keeps_rules(drive, terms, places) and has_only_own_reasons(drive, places)
  claim every piece in result {
    piece.can_move(drive, terms) and any group in groups { piece.folders == group.folders }
  }

  claim are_apart(result)
  claim keeps_rules(drive, terms, places) and every place in places { place is not :moves(_) }
  claim every group in groups { is_accounted_for(group, drive, terms, places, result) }

  open = open_weekends(drive, terms)
  may_have_hidden = folders_with_hidden_names(drive)
  var pieces = List<Piece>()
  for at, group in groups {
    // Groups share no folder, so dealing with one leaves the others as they were.
    invariant every done in 0..at { is_accounted_for(groups[done], drive, terms, places, pieces) }
    invariant every later in at..groups.size {
      every id in groups[later].folders { places[id] == (old places)[id] }
    }

    invariant every id, place in places {
      place == (old places)[id] or (place is :stays(_) and (old places)[id] is :stays(_))
    }

    if terms.moved.has(group.folders[0]) { continue }
    piece = piece_of(group, open)
    if shared_obstacle(piece, drive, may_have_hidden, terms, places) is some(reason) {
      hold_back(group.folders, reason, edit places)
    } else {
      pieces.push(piece)
    }
  }

  pieces
}

// Gives a group's reason to those of its folders that have no final place yet. So one that's left
// out or of unknown size is still listed as that.
fn hold_back(folders: [FolderId], reason: Reason, edit places: [Place]) {
  claim every id, place in places {
    place
      == if folders.has(id) and (old places)[id] == :stays(:no_room) {
        :stays(reason)
      } else {
        (old places)[id]
      }
  }

  for folder in folders {
    if places[folder] == :stays(:no_room) { places[folder] = :stays(reason) }
  }
}

// The weekends on which each folder may move.
fn open_weekends(drive: Drive, terms: Terms) -> List<Frozen<WeekendSet>> {
  claim result.size == drive.folders.size
  claim every id, set in result {
    every weekend: Weekend { set.has(weekend) == may_move_on(drive, terms, id, weekend) }
  }

  bans_by_folder = terms.bans.group_by(ban => ban.folder)
  var open = List<Frozen<WeekendSet>>()
  for id, folder in drive.folders {
    invariant open.size == id
    invariant every done, known in open {
      every weekend: Weekend {
        known.has(weekend) == may_move_on(drive, terms, done, weekend)
      }
    }

    var set = if id == top { Frozen.of(weekends_within(terms.dates)) } else { open[folder.parent] }
    if bans_by_folder.get(id) is some(bans) {
      spec inherited = set
      for at, ban in bans {
        invariant every weekend: Weekend {
          set.has(weekend)
            == (inherited.has(weekend)
              and every done in bans[..at] { not done.days.has_part_of(weekend) })
        }

        set = Frozen.of(set.without(ban.days))
      }
    }

    open.push(set)
  }

  open
}

// Says of each folder whether one of its files may have another name in a folder that wasn't read.
fn folders_with_hidden_names(drive: Drive) -> List<Bool> {
  claim result.size == drive.folders.size
  claim every id in 0..result.size { result[id] == may_have_hidden_names(drive, id) }

  var may_have_hidden = List.filled(drive.folders.size, false)
  if drive.is_complete() { return may_have_hidden }
  for file in drive.files {
    if file.has_unseen_names() { may_have_hidden[file.home] = true }
  }

  may_have_hidden
}

fn piece_of(group: Group, open: [Frozen<WeekendSet>]) -> Piece {
  claim result.folders == group.folders and result.load == group.load
  claim every weekend: Weekend {
    result.open.has(weekend)
      == every id in group.folders { open.get(id) is some(set) and set.has(weekend) }
  }

  var shared_open = open[group.folders[0]]
  for folder in group.folders[1..] {
    shared_open = Frozen.of(shared_open.intersection(open[folder].value))
  }

  Piece { folders: group.folders, load: group.load, open: shared_open }
}

// Why a hard link group couldn't move even if it had the calendar to itself. If one of its folders
// is left out or of unknown size, this is the reason for the others, which are tied to that one.
fn shared_obstacle(
  piece: Piece,
  drive: Drive,
  may_have_hidden: [Bool],
  terms: Terms,
  places: [Place],
) -> Reason? {
  proved require piece.load.is_of(drive, piece.folders)
    and has_all_open_weekends(piece, drive, terms)
  proved require every at in 1..piece.folders.size { piece.folders[at - 1] < piece.folders[at] }
  proved require every id in 0..may_have_hidden.size {
    may_have_hidden[id] == may_have_hidden_names(drive, id)
  }

  proved require every id, place in places { (place is :left_out) == is_left_out(drive, terms, id) }
  claim every id in piece.folders {
    if is_unknown(drive, id) or is_left_out(drive, terms, id) {
      result is not none
    } else {
      applies(result else :no_room, drive, terms, piece.folders, id)
    }
  }

  claim result != :no_room
  claim if result is none {
    every id in piece.folders { not may_have_hidden_names(drive, id) }
  }

  if piece.folders.any(id => places[id] is :left_out) { return :tied_to_left_out }
  if piece.folders.any(id => not drive.has_known_size(id)) { return :tied_to_unknown }
  if piece.folders.any(id => may_have_hidden[id]) { return :hidden_names }
  if not piece.load.fits(terms.limits) {
    return if piece.folders.size == 1 { :too_large } else { :too_large_together }
  }

  if piece.open.is_empty() { :no_open_weekend } else { none }
}
