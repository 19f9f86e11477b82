// Decides which promises are kept, and which give way if a weekend hasn't room for all of its own.
import ./calendar { Weekend }
import ./drive { Drive, FolderId, Load }
import ./joining { Joiner }
import ./obstacles { is_accounted_for }
import ./packing { Packing, Piece, are_apart, each_held_to, share_of_weekend }
import ./promise_spec {
  is_latest_promise, is_owed, keeps_promises_that_fit, moves_only_as_promised,
}
import ./reason_spec { would_overfill }
import ./rules { Place, Terms, keeps_rules }
import ./ties { Group, Tie, are_groups }

// Returns `unplaced`, with just the promises that are kept added to it. `smallest` has a piece for
// each hard link group that can move.
pub fn kept_promises(
  drive: Drive,
  groups: [Group],
  terms: Terms,
  smallest: [Piece],
  all_ties: [Tie],
  unplaced: [Place],
) -> Packing {
  proved require are_groups(drive, groups)
  proved require keeps_rules(drive, terms, unplaced)
    and every place in unplaced { place is not :moves(_) }
  proved require are_apart(smallest) and every piece in smallest {
    piece.can_move(drive, terms) and any group in groups { piece.folders == group.folders }
  }

  proved require every group in groups { is_accounted_for(group, drive, terms, unplaced, smallest) }
  claim result.is_sound(drive, terms)
  claim every group in groups {
    is_accounted_for(group, drive, terms, result.places, smallest)
  }

  claim moves_only_as_promised(terms, groups, result.places)
  claim keeps_promises_that_fit(drive, terms, groups, result.places)

  promised = promised_pieces(drive, terms, smallest, all_ties)
  kept = Packing.new(drive, terms, promised, unplaced)
  prove moves_only_as_promised(terms, groups, kept.places)

  // A group that's owed a weekend with room has a piece, which had its turn and can't have gone
  // anywhere else.
  prove every group in groups {
    every weekend: Weekend {
      if is_owed(drive, terms, group.folders, weekend) {
        (every id in group.folders { kept.places.get(id) == :moves(weekend) })
          or would_overfill(drive, terms, group.folders, kept.places, weekend)
      }
    }
  } by {
    if is_owed(drive, terms, group.folders, weekend)
        and not would_overfill(drive, terms, group.folders, kept.places, weekend) {
      prove unplaced[group.folders[0]] is :stays(_)
      prove unplaced[group.folders[0]] == :stays(:no_room)
      prove any piece in smallest { piece.folders == group.folders and piece.open.has(weekend) }
      prove any id in group.folders { kept.places.get(id) is some(:moves(_)) }
      prove any id in group.folders { kept.places.get(id) == :moves(weekend) }
      prove kept.places.get(group.folders[0]) == :moves(weekend)
    }
  }

  kept
}

// Returns those of `smallest` whose promised weekend is open to them, each held to that weekend.
// Those that should give way come last, so packing still keeps any of them that it has room for.
fn promised_pieces(drive: Drive, terms: Terms, smallest: [Piece], all_ties: [Tie]) -> List<Piece> {
  proved require are_apart(smallest) and every piece in smallest { piece.can_move(drive, terms) }
  claim every held in result {
    any piece in smallest { is_held_to_promise(held, piece, terms) }
  }

  claim every piece in smallest {
    every weekend: Weekend {
      if is_latest_promise(terms, piece.folders, weekend) and piece.open.has(weekend) {
        any held in result { held.folders == piece.folders and held.open.has(weekend) }
      }
    }
  }

  var promised = List<Piece>()
  for piece in smallest {
    promised.push(piece.held_to(open_promise(piece, terms) else continue))
  }

  if promised.is_empty() { return promised }
  var turns = Map<FolderId, Int>()
  for _, holders in take holders_by_weekend(drive, terms, smallest, all_ties) {
    for at, leaver in leavers(holders, terms.limits) { turns[leaver.first] = at + 1 }
  }

  promised.sorted_by(piece => turns.get(piece.folders[0]) else 0)
}

spec fn is_held_to_promise(held: Piece, piece: Piece, terms: Terms) -> Bool {
  held.narrows(piece) and every weekend: Weekend {
    if held.open.has(weekend) { is_latest_promise(terms, piece.folders, weekend) }
  }
}

// The latest weekend that any of the piece's folders was promised, if it's open to them all.
fn open_promise(piece: Piece, terms: Terms) -> Weekend? {
  claim every weekend: Weekend {
    (result == weekend)
      == (is_latest_promise(terms, piece.folders, weekend) and piece.open.has(weekend))
  }

  latest = try piece.folders.filter_map(folder => terms.promises.get(folder)).max()
  if piece.open.has(latest) { latest } else { none }
}

// A piece that has a promise, and what its leaving would cost.
data Holder {
  first: FolderId,
  weekend: Weekend,
  load: Load,
  has_other_weekend: Bool,
  // Whether a link needs both it and another holder on its weekend, and no other folder.
  is_linked: Bool = false,
  // Whether links tie it to one at all, if only by way of folders that have no promise.
  is_linked_loosely: Bool = false,
  // Those folders. Of holders that are linked, only the first is charged with them.
  followers: Load = Load {},
}

fn holders_by_weekend(
  drive: Drive,
  terms: Terms,
  smallest: [Piece],
  all_ties: [Tie],
) -> Map<Weekend, List<Holder>> {
  proved require are_apart(smallest) and every piece in smallest { piece.can_move(drive, terms) }

  var holders = Map<FolderId, Holder>()
  for piece in smallest {
    weekend = open_promise(piece, terms) else continue
    first = piece.folders[0]
    holders[first] = Holder {
      first,
      weekend,
      load: piece.load,
      has_other_weekend: piece.open.count() > 1,
    }
  }

  // Links are joined as if every promise were kept.
  wished = each_held_to(smallest, piece => open_promise(piece, terms))
  only_holders = wished.filter(piece => holders.has(piece.folders[0]))
  for linked in linked_pieces(drive, terms, only_holders, all_ties) {
    firsts = linked.folders.filter(folder => holders.has(folder))
    for first in firsts { holders[first].is_linked = firsts.size > 1 }
  }

  var by_weekend = Map<Weekend, List<Holder>>()
  for linked in linked_pieces(drive, terms, wished, all_ties) {
    members = linked.folders.filter_map(folder => holders.get(folder))
    var followers = copy linked.load
    for member in members { followers = followers.minus(member.load) }
    for member in members {
      by_weekend.get_or_insert(member.weekend, []).push(Holder {
        ..member,
        is_linked_loosely: members.size > 1,
        followers: replace(edit followers, Load {}),
      })
    }
  }

  by_weekend
}

fn linked_pieces(drive: Drive, terms: Terms, pieces: [Piece], all_ties: [Tie]) -> List<Piece> {
  proved require are_apart(pieces) and every piece in pieces { piece.can_move(drive, terms) }

  var joiner = Joiner.new(drive, terms, pieces)
  for tie in all_ties { joiner.join_needs(tie.needs) }
  joiner.pieces()
}

// Those of a weekend's holders that leave so that the rest fit, with the largest last.
fn leavers(take holders: List<Holder>, limits: Load) -> List<Holder> {
  var load = Load {}, followers = Load {}, leaving = List<Holder>()
  for holder in holders {
    load = load.plus(holder.load)
    followers = followers.plus(holder.followers)
  }

  if load.fits(limits) { return leaving }
  if not holders.any(holder => load.minus(holder.load).fits(limits)) {
    holders.sort_by(holder => share_of_weekend(where_over(holder.load, load, limits), limits))
    while holders.last() is some(largest) and not load.minus(largest.load).fits(limits) {
      load = load.minus(largest.load)
      followers = followers.minus(largest.followers)
      leaving.push(largest)
      _ = holders.pop()
    }
  }

  enough = holders.filter(holder => load.minus(holder.load).fits(limits))
  cheapest = enough.min_by(holder => {
    rest = load.minus(holder.load).plus(followers.minus(holder.followers))
    harm_to_links = (holder.is_linked, holder.is_linked_loosely, not rest.fits(limits))
    (harm_to_links, not holder.has_other_weekend, share_of_weekend(holder.load, limits))
  })

  leaving.push(cheapest else panic("a weekend fits once all have left"))
  leaving.reversed()
}

// A part of `total`, counting only the measures in which that is over its limit.
fn where_over(part: Load, total: Load, limits: Load) -> Load {
  Load {
    bytes: if total.bytes > limits.bytes { part.bytes } else { 0 },
    files: if total.files > limits.files { part.files } else { 0 },
  }
}
