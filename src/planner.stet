// Decides when each folder moves.
import ./calendar { Weekend, WeekendSet, weekends_within }
import ./drive { Drive, FolderId, Load, top }
import ./joining { Joiner }
import ./mending { mended }
import ./packing { Packing, Piece, are_apart, packed }
import ./promise_keeping { promised_pieces }
import ./promise_spec { is_owed, keeps_promises, keeps_promises_that_fit, moves_only_as_promised }
import ./reason_spec {
  applies, is_open_to, is_unknown, leaves_no_hidden_name, may_have_hidden_names, reasons_are_true,
  would_overfill,
}
import ./rules {
  Place, Reason, Terms, copies_nothing_left_out, could_have_moved, is_left_out, keeps_rules,
  may_move_on, only_adds,
}
import ./ties { Group, Link, Needs, Tie, are_groups }

// Returns a place for each folder, given the drive's hard link groups and symbolic links.
pub fn plan(drive: Drive, groups: [Group], links: [Link], terms: Terms) -> List<Place> {
  proved require are_groups(drive, groups) and could_have_moved(drive, terms.moved)
  claim keeps_rules(drive, terms, result)
  claim leaves_no_hidden_name(drive, result)
  claim reasons_are_true(drive, terms, groups, result)
  claim keeps_promises(drive, terms, groups, result)
  claim copies_nothing_left_out(drive, terms, result)

  places = propose(drive, groups, links, terms)

  // This is proved to pass. It's kept for builds and tests that are made without the proofs.
  if not rules.check(drive, terms, places) { panic("the planner made a plan that breaks a rule") }
  places
}

fn propose(drive: Drive, groups: [Group], links: [Link], terms: Terms) -> List<Place> {
  proved require are_groups(drive, groups) and could_have_moved(drive, terms.moved)
  claim keeps_rules(drive, terms, result)
  claim leaves_no_hidden_name(drive, result)
  claim reasons_are_true(drive, terms, groups, result)
  claim keeps_promises(drive, terms, groups, result)

  var unplaced = nothing_scheduled(drive, terms)
  smallest = movable_pieces(drive, groups, terms, edit unplaced)
  all_ties = ties.symbolic_ties(links)

  // Promises come first. Those that a weekend keeps are joined into one piece that's held to it, so
  // whatever joins them later is known to have room there.
  kept = kept_promises(drive, groups, terms, smallest, all_ties, unplaced)
  pinned = pinned_to(smallest, kept.places)
  var joiner = Joiner.new(drive, terms, pinned)
  for folders in folders_by_weekend(kept.places) { joiner.join_needs(Needs { folders }) }

  // Working links matter more than whole branches, so they're joined next.
  for tie in all_ties { joiner.join_needs(tie.needs) }
  linked = joiner.pieces()
  joiner.join_branches()

  // If some piece finds no room before the last date, starting from smaller ones may fit them all.
  cuts = [joiner.pieces(), linked, smallest]
  var places = packed_plan(drive, groups, terms, with_followers(kept.places, cuts[0]), cuts, kept)
  for first in 1..cuts.size {
    flaw = worst_flaw(places, linked, terms)
    if flaw is :flawless { break }
    wanted = with_followers(kept.places, cuts[first])
    tighter = packed_plan(drive, groups, terms, wanted, cuts[first..], kept)
    if Int(worst_flaw(tighter, linked, terms)) < Int(flaw) { places = tighter }
  }

  if not terms.has_last_date and not terms.keeps_a_plan { return places }

  // Mending only proposes weekends. Packing books them, and gives any room that they free to what
  // had none, whose links may then need mending too.
  loop {
    wanted = mended(drive, terms, pinned, all_ties, places)
    if wanted == places { return places }
    places = packed_plan(drive, groups, terms, wanted, cuts, kept)
    if count_staying(places) >= count_staying(wanted) { return places }
  }
}

// What has moved keeps its weekend, and everything else is left out or stays.
fn nothing_scheduled(drive: Drive, terms: Terms) -> List<Place> {
  proved require could_have_moved(drive, terms.moved)
  claim keeps_rules(drive, terms, result)
  claim every place in result { place is :moved(_) | :left_out | :stays(:no_room) }

  List.filled_by(drive.folders.size, folder => {
    if terms.moved.get(folder) is some(weekend) {
      Place.moved(weekend)
    } else if terms.left_out.any(head => drive.is_in_branch(folder, head)) {
      :left_out
    } else {
      :stays(:no_room)
    }
  })
}

fn kept_promises(
  drive: Drive,
  groups: [Group],
  terms: Terms,
  smallest: [Piece],
  all_ties: [Tie],
  unplaced: [Place],
) -> Packing {
  proved require are_groups(drive, groups)
  proved require keeps_rules(drive, terms, unplaced)
    and every place in unplaced { place is not :moves(_) }
  proved require are_apart(smallest) and every piece in smallest {
    piece.can_move(drive, terms) and any group in groups { piece.folders == group.folders }
  }

  proved require every group in groups { is_accounted_for(group, drive, terms, unplaced, smallest) }
  claim result.is_sound(drive, terms)
  claim every group in groups {
    is_accounted_for(group, drive, terms, result.places, smallest)
  }

  claim moves_only_as_promised(terms, groups, result.places)
  claim keeps_promises_that_fit(drive, terms, groups, result.places)

  promised = promised_pieces(drive, terms, smallest, all_ties)
  kept = Packing.new(drive, terms, promised, unplaced)
  prove moves_only_as_promised(terms, groups, kept.places)

  // A group that's owed a weekend with room has a piece, which had its turn and can't have gone
  // anywhere else.
  prove every group in groups {
    every weekend: Weekend {
      if is_owed(drive, terms, group.folders, weekend) {
        (every id in group.folders { kept.places.get(id) == :moves(weekend) })
          or would_overfill(drive, terms, group.folders, kept.places, weekend)
      }
    }
  } by {
    if is_owed(drive, terms, group.folders, weekend)
        and not would_overfill(drive, terms, group.folders, kept.places, weekend) {
      prove unplaced[group.folders[0]] is :stays(_)
      prove unplaced[group.folders[0]] == :stays(:no_room)
      prove any piece in smallest { piece.folders == group.folders and piece.open.has(weekend) }
      prove any id in group.folders { kept.places.get(id) is some(:moves(_)) }
      prove any id in group.folders { kept.places.get(id) == :moves(weekend) }
      prove kept.places.get(group.folders[0]) == :moves(weekend)
    }
  }

  kept
}

// Adds what `wanted` moves to the kept promises, and then the cuts. Whatever is packed first, the
// reasons come out true if each group is tried by itself at the end.
fn packed_plan(
  drive: Drive,
  groups: [Group],
  terms: Terms,
  wanted: [Place],
  cuts: [List<Piece>],
  kept: Packing,
) -> List<Place> {
  proved require are_groups(drive, groups) and kept.is_sound(drive, terms)
  proved require moves_only_as_promised(terms, groups, kept.places)
    and keeps_promises_that_fit(drive, terms, groups, kept.places)
  proved require every pieces in cuts {
    every piece in pieces { piece.can_move(drive, terms) }
  }

  proved require cuts.last() is some(smallest)
    and every group in groups { is_accounted_for(group, drive, terms, kept.places, smallest) }
  claim keeps_rules(drive, terms, result)
  claim leaves_no_hidden_name(drive, result)
  claim reasons_are_true(drive, terms, groups, result)
  claim keeps_promises(drive, terms, groups, result)

  held = held_to(cuts[cuts.size - 1], wanted)
  packed(drive, terms, [held] + cuts, kept)
}

// From the least to the worst.
type Flaw = flawless | parts_a_tie | lacks_room

fn worst_flaw(places: [Place], linked: [Piece], terms: Terms) -> Flaw {
  if places.has(:stays(:no_room)) { return :lacks_room }
  is_parted = linked.any(piece => piece.folders.any(id => places[id] != places[piece.folders[0]]))
  if is_parted and terms.has_last_date { :parts_a_tie } else { :flawless }
}

fn count_staying(places: [Place]) -> Int { places.count(place => place is :stays(_)) }

// The pieces that a plan moves, each with no other weekend open to it.
fn held_to(pieces: [Piece], places: [Place]) -> List<Piece> {
  claim every narrowed in result {
    any piece in pieces { narrowed.narrows(piece) }
  }

  var held = List<Piece>()
  for piece in pieces {
    :moves(weekend) = places[piece.folders[0]] else continue
    held.push(piece.held_to(weekend))
  }

  held
}

// All the pieces, with no other weekend open to those that a plan moves.
fn pinned_to(pieces: [Piece], places: [Place]) -> List<Piece> {
  claim result.size == pieces.size and every at, piece in result { piece.narrows(pieces[at]) }

  pieces.map(piece => {
    if places[piece.folders[0]] is :moves(weekend) { piece.held_to(weekend) } else { piece }
  })
}

fn folders_by_weekend(places: [Place]) -> List<List<FolderId>> {
  var by_weekend = Map<Weekend, List<FolderId>>()
  for folder, place in places {
    if place is :moves(weekend) { by_weekend.get_or_insert(weekend, []).push(folder) }
  }

  by_weekend.values()
}

// The plan of the kept promises, with the rest of each piece that has one on the same weekend.
fn with_followers(kept: [Place], pieces: [Piece]) -> List<Place> {
  var wanted = copy kept
  for piece in pieces {
    leader = piece.folders.first_where(folder => kept[folder] is :moves(_)) else continue
    for folder in piece.folders { wanted[folder] = kept[leader] }
  }

  wanted
}

// Each of the group's folders that stays has a reason that applies. If that's only a want of room,
// the group is among the pieces, with every weekend that's open to it.
spec fn is_accounted_for(
  group: Group,
  drive: Drive,
  terms: Terms,
  places: [Place],
  pieces: [Piece],
) -> Bool {
  every id in group.folders {
    if places.get(id) is some(:stays(reason)) {
      applies(reason, drive, terms, group.folders, id)
        and if reason is :no_room {
          any piece in pieces {
            piece.folders == group.folders and has_all_open_weekends(piece, drive, terms)
          }
        }
    }
  }
}

spec fn has_all_open_weekends(piece: Piece, drive: Drive, terms: Terms) -> Bool {
  every weekend: Weekend {
    piece.open.has(weekend) == is_open_to(drive, terms, piece.folders, weekend)
  }
}

// Returns a piece for each group that can move, and notes in `places` why each other one can't,
// unless it has moved already or is left out.
fn movable_pieces(
  drive: Drive,
  groups: [Group],
  terms: Terms,
  edit places: [Place],
) -> List<Piece> {
  proved require are_groups(drive, groups)
  proved require keeps_rules(drive, terms, places)
    and every place in places { place is :moved(_) | :left_out | :stays(:no_room) }
  claim every piece in result {
    piece.can_move(drive, terms) and any group in groups { piece.folders == group.folders }
  }

  claim are_apart(result)
  claim keeps_rules(drive, terms, places) and every place in places { place is not :moves(_) }
  claim every group in groups { is_accounted_for(group, drive, terms, places, result) }

  open = open_weekends(drive, terms)
  may_have_hidden = folders_with_hidden_names(drive)
  var pieces = List<Piece>()
  for at, group in groups {
    // Groups share no folder, so dealing with one leaves the others as they were.
    invariant every done in 0..at { is_accounted_for(groups[done], drive, terms, places, pieces) }
    invariant every later in at..groups.size {
      every id in groups[later].folders { places[id] == (old places)[id] }
    }

    invariant every id, place in places {
      place == (old places)[id] or (place is :stays(_) and (old places)[id] is :stays(_))
    }

    if terms.moved.has(group.folders[0]) { continue }
    piece = piece_of(group, open)
    if obstacle(piece, drive, may_have_hidden, terms, places) is some(reason) {
      hold_back(drive, group.folders, reason, edit places)
    } else {
      pieces.push(piece)
    }
  }

  pieces
}

fn hold_back(drive: Drive, folders: [FolderId], reason: Reason, edit places: [Place]) {
  claim every id, place in places {
    place
      == if folders.has(id) and (old places)[id] is not :left_out {
        :stays(if is_unknown(drive, id) { :unknown_size } else { reason })
      } else {
        (old places)[id]
      }
  }

  for folder in folders {
    if places[folder] is :left_out { continue }
    places[folder] = :stays(if drive.has_known_size(folder) { reason } else { :unknown_size })
  }
}

// The weekends on which each folder may move.
fn open_weekends(drive: Drive, terms: Terms) -> List<Frozen<WeekendSet>> {
  claim result.size == drive.folders.size
  claim every id, set in result {
    every weekend: Weekend { set.has(weekend) == may_move_on(drive, terms, id, weekend) }
  }

  bans_by_folder = terms.bans.group_by(ban => ban.folder)
  var open = List<Frozen<WeekendSet>>()
  for id, folder in drive.folders {
    invariant open.size == id
    invariant every done, known in open {
      every weekend: Weekend {
        known.has(weekend) == may_move_on(drive, terms, done, weekend)
      }
    }

    var set = if id == top { Frozen.of(weekends_within(terms.dates)) } else { open[folder.parent] }
    if bans_by_folder.get(id) is some(bans) {
      spec inherited = set
      for at, ban in bans {
        invariant every weekend: Weekend {
          set.has(weekend)
            == (inherited.has(weekend)
              and every done in bans[..at] { not done.days.has_part_of(weekend) })
        }

        set = Frozen.of(set.without(ban.days))
      }
    }

    open.push(set)
  }

  open
}

// Says of each folder whether one of its files may have another name in a folder that wasn't read.
fn folders_with_hidden_names(drive: Drive) -> List<Bool> {
  claim result.size == drive.folders.size
  claim every id in 0..result.size { result[id] == may_have_hidden_names(drive, id) }

  var may_have_hidden = List.filled(drive.folders.size, false)
  if drive.is_complete() { return may_have_hidden }
  for file in drive.files {
    if file.has_unseen_names() { may_have_hidden[file.home] = true }
  }

  may_have_hidden
}

fn piece_of(group: Group, open: [Frozen<WeekendSet>]) -> Piece {
  claim result.folders == group.folders and result.load == group.load
  claim every weekend: Weekend {
    result.open.has(weekend)
      == every id in group.folders { open.get(id) is some(set) and set.has(weekend) }
  }

  var shared_open = open[group.folders[0]]
  for folder in group.folders[1..] {
    shared_open = Frozen.of(shared_open.intersection(open[folder].value))
  }

  Piece { folders: group.folders, load: group.load, open: shared_open }
}

// Why a hard link group couldn't move even if it had the calendar to itself.
fn obstacle(
  piece: Piece,
  drive: Drive,
  may_have_hidden: [Bool],
  terms: Terms,
  places: [Place],
) -> Reason? {
  proved require piece.load.is_of(drive, piece.folders)
    and has_all_open_weekends(piece, drive, terms)
  proved require every at in 1..piece.folders.size { piece.folders[at - 1] < piece.folders[at] }
  proved require every id in 0..may_have_hidden.size {
    may_have_hidden[id] == may_have_hidden_names(drive, id)
  }

  proved require every id, place in places { (place is :left_out) == is_left_out(drive, terms, id) }
  claim every id in piece.folders {
    if is_unknown(drive, id) or is_left_out(drive, terms, id) {
      result is not none
    } else {
      applies(result else :no_room, drive, terms, piece.folders, id)
    }
  }

  claim result != :no_room
  claim if result is none {
    every id in piece.folders { not may_have_hidden_names(drive, id) }
  }

  if piece.folders.any(id => places[id] is :left_out) { return :tied_to_left_out }
  if piece.folders.any(id => not drive.has_known_size(id)) { return :tied_to_unknown }
  if piece.folders.any(id => may_have_hidden[id]) { return :hidden_names }
  if not piece.load.fits(terms.limits) {
    return if piece.folders.size == 1 { :too_large } else { :too_large_together }
  }

  if piece.open.is_empty() { :no_open_weekend } else { none }
}
