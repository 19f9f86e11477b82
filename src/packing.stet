// Packs pieces into as few weekends as it can, by first fit with the largest first.
import ./calendar { Weekend, WeekendSet }
import ./drive { Drive, FolderId, Load }
import ./rules { Place, Terms, may_move_on }
import ./ties { parts_no_file }

// Folders that are to move on the same weekend, which has to be one of `open`.
pub data Piece { folders: List<FolderId>, load: Load, open: Frozen<WeekendSet> }

// The piece would break no rule if it had one of its open weekends to itself.
pub spec fn Piece.can_move(self, drive: Drive, terms: Terms) -> Bool {
  can_move_as_one(drive, terms, @folders, @load, @open.value)
}

pub spec fn can_move_as_one(
  drive: Drive,
  terms: Terms,
  folders: [FolderId],
  load: Load,
  open: WeekendSet,
) -> Bool {
  load.is_of(drive, folders)
    and load.fits(terms.limits)
    and parts_no_file(drive, folders)
    and every id in folders { suits(open, drive, terms, id) }
}

// The folder's size is known, and it may move on any of these weekends.
spec fn suits(open: WeekendSet, drive: Drive, terms: Terms, id: Int) -> Bool {
  drive.folders.get(id) is some(folder) and folder.problem is none and every weekend: Weekend {
    if open.has(weekend) { may_move_on(drive, terms, id, weekend) }
  }
}

// No folder is in two pieces.
pub spec fn are_apart(pieces: [Piece]) -> Bool {
  every later in 0..pieces.size {
    every earlier in 0..later {
      every id in pieces[earlier].folders { not pieces[later].folders.has(id) }
    }
  }
}

data Booking { weekend: Weekend, load: Load }

// The weekends in use, in order.
pub type Schedule { limits: Load, bookings: List<Booking> = [], in_use: Set<Int> = Set() }

pub fn Schedule.new(limits: Load) -> Schedule { Schedule { limits } }

// Gives a weekend to each piece that has none yet, if there's room. The pieces with the fewest
// weekends to choose from go first, and among those the largest.
pub fn Schedule.place(edit self, take pieces: List<Piece>, edit places: [Place]) {
  pieces.retain(piece => places[piece.folders[0]] is :stays(_))
  pieces.sort_by(piece => (piece.open.count(), -share_of_weekend(piece.load, @limits)))
  for piece in pieces {
    weekend = @book(piece) else continue
    for folder in piece.folders { places[folder] = :moves(weekend) }
  }
}

// The larger of a load's two shares of the limits, times both limits so that it's exact.
fn share_of_weekend(load: Load, limits: Load) -> i128 {
  max(load.bytes * limits.files, limits.bytes * load.files)
}

// Books the earliest weekend in use that can take the piece, or else the earliest new one.
fn Schedule.book(edit self, piece: Piece) -> Weekend? {
  require piece.load.fits(@limits)

  for edit booking in @bookings {
    load = booking.load.plus(piece.load)
    if load.fits(@limits) and piece.open.has(booking.weekend) {
      booking.load = load
      return booking.weekend
    }
  }

  weekend = try piece.open.first_where(weekend => not @in_use.has(weekend))
  at = @bookings.partition_point(booking => booking.weekend < weekend)
  @bookings.insert(at, Booking { weekend, load: piece.load })
  @in_use.add(weekend)
  weekend
}
