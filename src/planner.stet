// Decides when each folder moves.
import ./calendar { Weekend }
import ./drive { Drive, FolderId }
import ./joining { Joiner }
import ./mending { mended }
import ./obstacles { is_accounted_for, movable_pieces, nothing_scheduled }
import ./packing { Packing, Piece, each_held_to, packed }
import ./promise_keeping { kept_promises }
import ./promise_spec { keeps_promises, keeps_promises_that_fit, moves_only_as_promised }
import ./reason_spec { leaves_no_hidden_name, reasons_are_true }
import ./rules { Place, Terms, copies_nothing_left_out, could_have_moved, keeps_rules }
import ./ties { Group, Link, Needs, are_groups }

// Returns a place for each folder, given the drive's hard link groups and symbolic links.
pub fn plan(drive: Drive, groups: [Group], links: [Link], terms: Terms) -> List<Place> {
  proved require are_groups(drive, groups) and could_have_moved(drive, terms.moved)
  claim keeps_rules(drive, terms, result)
  claim leaves_no_hidden_name(drive, result)
  claim reasons_are_true(drive, terms, groups, result)
  claim keeps_promises(drive, terms, groups, result)
  claim copies_nothing_left_out(drive, terms, result)

  places = propose(drive, groups, links, terms)

  // This is proved to pass. It's kept for builds and tests that are made without the proofs.
  if not rules.check(drive, terms, places) { panic("the planner made a plan that breaks a rule") }
  places
}

fn propose(drive: Drive, groups: [Group], links: [Link], terms: Terms) -> List<Place> {
  proved require are_groups(drive, groups) and could_have_moved(drive, terms.moved)
  claim keeps_rules(drive, terms, result)
  claim leaves_no_hidden_name(drive, result)
  claim reasons_are_true(drive, terms, groups, result)
  claim keeps_promises(drive, terms, groups, result)

  var unplaced = nothing_scheduled(drive, terms)
  smallest = movable_pieces(drive, groups, terms, edit unplaced)
  all_ties = ties.symbolic_ties(links)

  // Promises come first. Those that a weekend keeps are joined into one piece that's held to it, so
  // whatever joins them later is known to have room there.
  kept = kept_promises(drive, groups, terms, smallest, all_ties, unplaced)
  pinned = each_held_to(smallest, piece => piece.weekend_in(kept.places))
  var joiner = Joiner.new(drive, terms, pinned)
  for folders in folders_by_weekend(kept.places) { joiner.join_needs(Needs { folders }) }

  // Working links matter more than whole branches, so they're joined next.
  for tie in all_ties { joiner.join_needs(tie.needs) }
  linked = joiner.pieces()
  joiner.join_branches()

  // If some piece finds no room before the last date, starting from smaller ones may fit them all.
  cuts = [joiner.pieces(), linked, smallest]
  var places = packed_plan(drive, groups, terms, with_followers(kept.places, cuts[0]), cuts, kept)
  for first in 1..cuts.size {
    flaw = worst_flaw(places, linked, terms)
    if flaw is :flawless { break }
    wanted = with_followers(kept.places, cuts[first])
    tighter = packed_plan(drive, groups, terms, wanted, cuts[first..], kept)
    if Int(worst_flaw(tighter, linked, terms)) < Int(flaw) { places = tighter }
  }

  if not terms.has_last_date and not terms.keeps_a_plan { return places }

  // Mending only proposes weekends. Packing books them, and gives any room that they free to what
  // had none, whose links may then need mending too.
  loop {
    wanted = mended(drive, terms, pinned, all_ties, places)
    if wanted == places { return places }
    places = packed_plan(drive, groups, terms, wanted, cuts, kept)
    if count_staying(places) >= count_staying(wanted) { return places }
  }
}

// Adds what `wanted` moves to the kept promises, and then the cuts. Whatever is packed first, the
// reasons come out true if each group is tried by itself at the end.
fn packed_plan(
  drive: Drive,
  groups: [Group],
  terms: Terms,
  wanted: [Place],
  cuts: [List<Piece>],
  kept: Packing,
) -> List<Place> {
  proved require are_groups(drive, groups) and kept.is_sound(drive, terms)
  proved require moves_only_as_promised(terms, groups, kept.places)
    and keeps_promises_that_fit(drive, terms, groups, kept.places)
  proved require every pieces in cuts {
    every piece in pieces { piece.can_move(drive, terms) }
  }

  proved require cuts.last() is some(smallest)
    and every group in groups { is_accounted_for(group, drive, terms, kept.places, smallest) }
  claim keeps_rules(drive, terms, result)
  claim leaves_no_hidden_name(drive, result)
  claim reasons_are_true(drive, terms, groups, result)
  claim keeps_promises(drive, terms, groups, result)

  moving = cuts[cuts.size - 1].filter(piece => piece.weekend_in(wanted) is not none)
  held = each_held_to(moving, piece => piece.weekend_in(wanted))
  packed(drive, terms, [held] + cuts, kept)
}

// From the least to the worst.
type Flaw = flawless | parts_a_tie | lacks_room

fn worst_flaw(places: [Place], linked: [Piece], terms: Terms) -> Flaw {
  if places.has(:stays(:no_room)) { return :lacks_room }
  is_parted = linked.any(piece => piece.folders.any(id => places[id] != places[piece.folders[0]]))
  if is_parted and terms.has_last_date { :parts_a_tie } else { :flawless }
}

fn count_staying(places: [Place]) -> Int { places.count(place => place is :stays(_)) }

fn folders_by_weekend(places: [Place]) -> List<List<FolderId>> {
  var by_weekend = Map<Weekend, List<FolderId>>()
  for folder, place in places {
    if place is :moves(weekend) { by_weekend.get_or_insert(weekend, []).push(folder) }
  }

  by_weekend.values()
}

// The plan of the kept promises, with the rest of each piece that has one on the same weekend.
fn with_followers(kept: [Place], pieces: [Piece]) -> List<Place> {
  var wanted = copy kept
  for piece in pieces {
    leader = piece.folders.first_where(folder => kept[folder] is :moves(_)) else continue
    for folder in piece.folders { wanted[folder] = kept[leader] }
  }

  wanted
}
