// Works out which pieces have a promise that could be kept.
import ./packing { Piece }
import ./rules { Terms }

// Returns those of `smallest` whose promised weekend is open to them, each held to that weekend.
// `smallest` has a piece for each hard link group that can move.
pub fn promised_pieces(terms: Terms, smallest: [Piece]) -> List<Piece> {
  var promised = List<Piece>()
  for piece in smallest {
    latest = piece.folders.filter_map(folder => terms.promises.get(folder)).max() else continue
    if piece.open.has(latest) { promised.push(piece.held_to(latest)) }
  }

  promised
}
