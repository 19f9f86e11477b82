// Decides when each folder moves. It sets aside what can't move, keeps the promises, packs the rest
// around them, and then mends the links that packing has parted.
import ./cuts { Cut, Cuts }
import ./drive { Drive }
import ./mending { mended }
import ./obstacles { is_accounted_for, movable_pieces, nothing_scheduled }
import ./packing { Packing, Piece, are_apart, each_held_to, packed }
import ./promise_keeping { kept_promises }
import ./promise_spec { keeps_promises, keeps_promises_that_fit, moves_only_as_promised }
import ./reason_spec { leaves_no_hidden_name, reasons_are_true }
import ./rules { Place, Terms, copies_nothing_left_out, could_have_moved, keeps_rules }
import ./ties { Group, Link, Tie, are_groups }

// Returns a place for each folder, given the drive's hard link groups and symbolic links.
pub fn plan(drive: Drive, groups: [Group], links: [Link], terms: Terms) -> List<Place> {
  proved require are_groups(drive, groups) and could_have_moved(drive, terms.moved)
  claim keeps_rules(drive, terms, result)
  claim leaves_no_hidden_name(drive, result)
  claim reasons_are_true(drive, terms, groups, result)
  claim keeps_promises(drive, terms, groups, result)
  claim copies_nothing_left_out(drive, terms, result)

  places = propose(drive, groups, links, terms)

  // This is proved to pass. It's kept for builds and tests that are made without the proofs.
  if not rules.check(drive, terms, places) { panic("the planner made a plan that breaks a rule") }
  places
}

// The rules that each step keeps for the next.
spec fn is_sound_plan(drive: Drive, terms: Terms, groups: [Group], places: [Place]) -> Bool {
  keeps_rules(drive, terms, places)
    and leaves_no_hidden_name(drive, places)
    and reasons_are_true(drive, terms, groups, places)
    and keeps_promises(drive, terms, groups, places)
}

fn propose(drive: Drive, groups: [Group], links: [Link], terms: Terms) -> List<Place> {
  proved require are_groups(drive, groups) and could_have_moved(drive, terms.moved)
  claim is_sound_plan(drive, terms, groups, result)

  var unplaced = nothing_scheduled(drive, terms)
  smallest = movable_pieces(drive, groups, terms, edit unplaced)
  all_ties = ties.symbolic_ties(links)
  kept = kept_promises(drive, groups, terms, smallest, all_ties, unplaced)
  pinned = each_held_to(smallest, piece => piece.weekend_in(kept.places))
  cuts = Cuts.new(drive, terms, smallest, pinned, kept.places, all_ties)

  packer = Packer { drive, groups, terms, kept, cuts }
  places = packer.best_packing()
  if not terms.has_last_date and not terms.keeps_a_plan { return places }
  packer.with_links_mended(places, pinned, all_ties)
}

// What every attempt at a plan starts from. `kept` has just the promises that are kept.
type Packer { drive: read Drive, groups: [Group], terms: read Terms, kept: Packing, cuts: Cuts }
  claim are_groups(@drive, @groups) and @kept.is_sound(@drive, @terms)
  claim moves_only_as_promised(@terms, @groups, @kept.places)
    and keeps_promises_that_fit(@drive, @terms, @groups, @kept.places)
  claim @cuts.can_move(@drive, @terms)
  claim every group in @groups {
    is_accounted_for(group, @drive, @terms, @kept.places, @cuts.smallest)
  }

// If some piece finds no room before the last date, starting from smaller ones may fit them all.
fn Packer.best_packing(self) -> List<Place> {
  claim is_sound_plan(@drive, @terms, @groups, result)

  var best = @packed_from(:branches)
  for cut in [Cut.linked, :smallest] {
    flaw = @worst_flaw(best)
    if flaw is :flawless { break }
    tighter = @packed_from(cut)
    if Int(@worst_flaw(tighter)) < Int(flaw) { best = tighter }
  }

  best
}

fn Packer.packed_from(self, cut: Cut) -> List<Place> {
  claim is_sound_plan(@drive, @terms, @groups, result)

  @packed_after(with_followers(@kept.places, @cuts.pieces(cut)), cut)
}

// Mending only proposes weekends. Packing books them, and gives any room that they free to what had
// none, whose links may then need mending too. `pinned` has the smallest pieces, held to any
// promise that's kept.
fn Packer.with_links_mended(self, start: [Place], pinned: [Piece], all_ties: [Tie]) -> List<Place> {
  proved require is_sound_plan(@drive, @terms, @groups, start)
  proved require are_apart(pinned) and every piece in pinned { piece.can_move(@drive, @terms) }
  claim is_sound_plan(@drive, @terms, @groups, result)

  var places = copy start
  loop {
    wanted = mended(@drive, @terms, pinned, all_ties, places)
    if wanted == places { return places }
    places = @packed_after(wanted, :branches)
    if count_staying(places) >= count_staying(wanted) { return places }
  }
}

// Adds what `wanted` moves to the kept promises, and then each cut from `coarsest` on. Whatever is
// packed first, the reasons come out true if each group is tried by itself at the end.
fn Packer.packed_after(self, wanted: [Place], coarsest: Cut) -> List<Place> {
  claim is_sound_plan(@drive, @terms, @groups, result)

  moving = @cuts.smallest.filter(piece => piece.weekend_in(wanted) is not none)
  held = each_held_to(moving, piece => piece.weekend_in(wanted))
  packed(@drive, @terms, [held] + @cuts.starting_at(coarsest), @kept)
}

// From the least to the worst.
type Flaw = flawless | parts_a_tie | lacks_room

fn Packer.worst_flaw(self, places: [Place]) -> Flaw {
  if places.has(:stays(:no_room)) { return :lacks_room }
  is_parted =
    @cuts.linked.any(piece => piece.folders.any(id => places[id] != places[piece.folders[0]]))
  if is_parted and @terms.has_last_date { :parts_a_tie } else { :flawless }
}

fn count_staying(places: [Place]) -> Int { places.count(place => place is :stays(_)) }

// The plan of the kept promises, with the rest of each piece that has one on the same weekend.
fn with_followers(kept: [Place], pieces: [Piece]) -> List<Place> {
  var wanted = copy kept
  for piece in pieces {
    leader = piece.folders.first_where(folder => kept[folder] is :moves(_)) else continue
    for folder in piece.folders { wanted[folder] = kept[leader] }
  }

  wanted
}
