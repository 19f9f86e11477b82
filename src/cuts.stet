// Cuts the folders that can move into pieces in three ways, for packing to choose among.
import ./calendar { Weekend }
import ./drive { Drive, FolderId }
import ./joining { Joiner }
import ./packing { Piece, are_apart }
import ./rules { Place, Terms }
import ./ties { Needs, Tie }

// From the coarsest to the finest.
pub type Cut = branches | linked | smallest

pub data Cuts {
  branches: List<Piece>,  // Those of `linked`, joined further to keep branches whole.
  linked: List<Piece>,    // Joined to keep promises and symbolic links.
  smallest: List<Piece>,  // One for each hard link group.
}

pub spec fn Cuts.can_move(self, drive: Drive, terms: Terms) -> Bool {
  (every piece in @branches { piece.can_move(drive, terms) })
    and (every piece in @linked { piece.can_move(drive, terms) })
    and every piece in @smallest { piece.can_move(drive, terms) }
}

// `kept` is the plan of just the kept promises, and `pinned` is `smallest`, held to that plan.
pub fn Cuts.new(
  drive: Drive,
  terms: Terms,
  take smallest: List<Piece>,
  pinned: [Piece],
  kept: [Place],
  all_ties: [Tie],
) -> Cuts {
  proved require every piece in smallest { piece.can_move(drive, terms) }
  proved require are_apart(pinned) and every piece in pinned { piece.can_move(drive, terms) }
  claim result.can_move(drive, terms) and result.smallest == old smallest

  // The promises that a weekend keeps are joined into one piece that's held to it, so whatever
  // joins them later is known to have room there.
  var joiner = Joiner.new(drive, terms, pinned)
  for folders in folders_by_weekend(kept) { joiner.join_needs(Needs { folders }) }

  // Working links matter more than whole branches, so they're joined next.
  for tie in all_ties { joiner.join_needs(tie.needs) }
  linked = joiner.pieces()
  joiner.join_branches()
  Cuts { branches: joiner.pieces(), linked, smallest }
}

pub fn Cuts.pieces(self, cut: Cut) -> [Piece] {
  match cut {
    :branches => @branches
    :linked => @linked
    :smallest => @smallest
  }
}

// The pieces of this cut, and then those of each finer one.
pub fn Cuts.starting_at(self, cut: Cut) -> List<List<Piece>> {
  match cut {
    :branches => [@branches, @linked, @smallest]
    :linked => [@linked, @smallest]
    :smallest => [@smallest]
  }
}

fn folders_by_weekend(places: [Place]) -> List<List<FolderId>> {
  var by_weekend = Map<Weekend, List<FolderId>>()
  for folder, place in places {
    if place is :moves(weekend) { by_weekend.get_or_insert(weekend, []).push(folder) }
  }

  by_weekend.values()
}
