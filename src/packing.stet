// Packs pieces into as few weekends as it can, by first fit with the largest first.
import ./calendar { Weekend, WeekendSet, only_weekend }
import ./drive { Drive, FolderId, Load, bytes_in, files_in }
import ./reason_spec { leaves_no_hidden_name, may_have_hidden_names, would_overfill }
import ./rules {
  Place, Terms, bytes_on, files_on, is_left_out, is_scheduled, keeps_rules, may_move_on, only_adds,
}
import ./ties { parts_no_file }

// Folders that are to move on the same weekend, which has to be one of `open`.
pub data Piece { folders: List<FolderId>, load: Load, open: Frozen<WeekendSet> }

// The piece, with no other weekend open to it.
pub fn Piece.held_to(self, weekend: Weekend) -> Piece {
  claim result.folders == @folders and result.load == @load
  claim every other: Weekend {
    result.open.has(other) == (other == weekend and @open.has(other))
  }

  Piece { ..self, open: Frozen.of(@open.intersection(only_weekend(weekend))) }
}

// All the pieces, with no other weekend open to those that `weekend_for` gives one.
pub fn each_held_to(pieces: [Piece], weekend_for: fn(Piece) -> Weekend?) -> List<Piece> {
  claim result.size == pieces.size and every at, piece in result { piece.narrows(pieces[at]) }

  pieces.map(piece => if weekend_for(piece) is some(weekend) {
    piece.held_to(weekend)
  } else {
    piece
  })
}

// The weekend to come, if any, in a plan that doesn't divide the piece.
pub fn Piece.weekend_in(self, places: [Place]) -> Weekend? {
  if places[@folders[0]] is :moves(weekend) { weekend } else { none }
}

// The two are the same, except that this may have fewer open weekends.
pub spec fn Piece.narrows(self, other: Piece) -> Bool {
  @folders == other.folders and @load == other.load and every weekend: Weekend {
    if @open.has(weekend) { other.open.has(weekend) }
  }
}

// The piece would break no rule if it had one of its open weekends to itself.
pub spec fn Piece.can_move(self, drive: Drive, terms: Terms) -> Bool {
  can_move_as_one(drive, terms, @folders, @load, @open.value)
}

pub spec fn can_move_as_one(
  drive: Drive,
  terms: Terms,
  folders: [FolderId],
  load: Load,
  open: WeekendSet,
) -> Bool {
  load.is_of(drive, folders)
    and load.fits(terms.limits)
    and parts_no_file(drive, folders)
    and every id in folders {
      suits(open, drive, terms, id) and not may_have_hidden_names(drive, id)
    }
}

// The folder's size is known, it hasn't moved or been left out, and it may move on any of these
// weekends.
spec fn suits(open: WeekendSet, drive: Drive, terms: Terms, id: Int) -> Bool {
  drive.folders.get(id) is some(folder)
    and folder.problem is none
    and not terms.moved.has(id)
    and not is_left_out(drive, terms, id)
    and every weekend: Weekend {
      if open.has(weekend) { may_move_on(drive, terms, id, weekend) }
    }
}

// No folder is in two pieces.
pub spec fn are_apart(pieces: [Piece]) -> Bool {
  every later in 0..pieces.size {
    every earlier in 0..later {
      every id in pieces[earlier].folders { not pieces[later].folders.has(id) }
    }
  }
}

data Booking { weekend: Weekend, load: Load }

// The weekends in use, in order.
type Schedule { limits: Load, bookings: List<Booking> = [], in_use: Set<Int> = Set() }
  claim every weekend: Weekend {
    @in_use.has(weekend) == any booking in @bookings { booking.weekend == weekend }
  }
  claim every later in 0..@bookings.size {
    every earlier in 0..later { @bookings[earlier].weekend != @bookings[later].weekend }
  }

spec fn Schedule.booked(self, weekend: Weekend) -> Load {
  @bookings.first_where(booking => booking.weekend == weekend)?.load else Load {}
}

// What's booked for each weekend is just what the plan moves then.
spec fn Schedule.matches(self, drive: Drive, places: [Place]) -> Bool {
  every weekend: Weekend {
    @booked(weekend).bytes == bytes_on(drive.files, places, weekend)
      and @booked(weekend).files == files_on(drive.names, places, weekend)
  }
}

// Some of the piece moves, or else none of its open weekends has room for it.
pub spec fn Piece.had_its_turn(self, drive: Drive, terms: Terms, places: [Place]) -> Bool {
  @folders.is_empty()
    or (any id in @folders { is_scheduled(places, id) })
    or every weekend: Weekend {
      if @open.has(weekend) { would_overfill(drive, terms, @folders, places, weekend) }
    }
}

// A plan to which more can be added.
pub type Packing { schedule: Schedule, pub readonly places: List<Place> }

pub spec fn Packing.is_sound(self, drive: Drive, terms: Terms) -> Bool {
  @schedule.limits == terms.limits
    and @schedule.matches(drive, @places)
    and keeps_rules(drive, terms, @places)
    and leaves_no_hidden_name(drive, @places)
}

// Packs the pieces in the order given. `unplaced` is the plan in which nothing more moves.
pub fn Packing.new(drive: Drive, terms: Terms, pieces: [Piece], unplaced: [Place]) -> Packing {
  proved require keeps_rules(drive, terms, unplaced)
    and every place in unplaced { place is not :moves(_) }
  proved require every piece in pieces { piece.can_move(drive, terms) }
  claim result.is_sound(drive, terms)
  claim every piece in pieces { piece.had_its_turn(drive, terms, result.places) }
  claim every id, place in result.places {
    place == unplaced[id] or any piece in pieces { piece.allows(id, place) }
  }

  var schedule = Schedule { limits: terms.limits }, places = copy unplaced
  for piece in pieces { schedule.place(drive, terms, piece, edit places) }

  Packing { schedule, places }
}

// The folder is in the piece, and the place is one of its open weekends.
pub spec fn Piece.allows(self, id: FolderId, place: Place) -> Bool {
  @folders.has(id) and place is :moves(weekend) and @open.has(weekend)
}

// Adds each of `cuts` in turn, and passes over a piece if any of it has a weekend. So a piece that
// finds no room is tried again in parts, if a later cut divides it.
pub fn packed(drive: Drive, terms: Terms, cuts: [List<Piece>], start: Packing) -> List<Place> {
  proved require start.is_sound(drive, terms)
  proved require every pieces in cuts {
    every piece in pieces { piece.can_move(drive, terms) }
  }

  claim keeps_rules(drive, terms, result) and leaves_no_hidden_name(drive, result)
  claim only_adds(start.places, result)
  claim if cuts.last() is some(finest) {
    every piece in finest { piece.had_its_turn(drive, terms, result) }
  }

  var schedule = copy start.schedule, places = copy start.places
  for pieces in cuts {
    in_order = hardest_first(pieces, terms.limits)
    for at, piece in in_order {
      // The bookings always add up to what the plan moves.
      invariant schedule.limits == terms.limits and schedule.matches(drive, places)

      // The plan keeps the rules at every step, and not just at the end.
      invariant keeps_rules(drive, terms, places) and leaves_no_hidden_name(drive, places)
      invariant every done in in_order[..at] { done.had_its_turn(drive, terms, places) }

      schedule.place(drive, terms, piece, edit places)
    }
  }

  places
}

// The pieces with the fewest weekends to choose from go first, and among those the largest.
fn hardest_first(pieces: [Piece], limits: Load) -> List<Piece> {
  claim is_permutation(result, pieces)

  pieces.sorted_by(piece => (piece.open.count(), -share_of_weekend(piece.load, limits)))
}

// Gives the piece a weekend, if it has none yet and there's room.
fn Schedule.place(edit self, drive: Drive, terms: Terms, piece: Piece, edit places: [Place]) {
  proved require @limits == terms.limits and piece.can_move(drive, terms)
  proved require @matches(drive, places)
  proved require keeps_rules(drive, terms, places) and leaves_no_hidden_name(drive, places)
  claim @limits == terms.limits
  claim @matches(drive, places)
  claim keeps_rules(drive, terms, places) and leaves_no_hidden_name(drive, places)
  claim piece.had_its_turn(drive, terms, places)

  // It only adds to the plan, so no piece that found no room could find some now.
  claim only_adds(old places, places)
  claim every id, place in places { place == (old places)[id] or piece.allows(id, place) }
  claim every weekend: Weekend {
    bytes_on(drive.files, places, weekend) >= bytes_on(drive.files, old places, weekend)
      and files_on(drive.names, places, weekend) >= files_on(drive.names, old places, weekend)
  }

  if piece.folders.any(folder => places[folder] is :moves(_)) { return }
  weekend = @book(piece) else return
  spec before = places
  for at, folder in piece.folders {
    invariant every id in 0..places.size {
      places[id] == if piece.folders[..at].has(id) { :moves(weekend) } else { before[id] }
    }

    places[folder] = :moves(weekend)
  }

  prove @matches(drive, places) by {
    moving_adds_load(drive, piece.folders, weekend, before, places)
  }
}

// Scheduling folders that had no weekend adds their load to that weekend, and to no other.
proof fn moving_adds_load(
  drive: Drive,
  folders: [FolderId],
  chosen: Weekend,
  before: [Place],
  after: [Place],
) {
  require before.size == drive.folders.size and after.size == before.size
  require every id in folders { not is_scheduled(before, id) }
  require every id, place in after {
    place == if folders.has(id) { :moves(chosen) } else { before[id] }
  }

  claim every weekend: Weekend {
    bytes_on(drive.files, after, weekend) - bytes_on(drive.files, before, weekend)
      == if weekend == chosen { bytes_in(drive.files, folders) } else { 0 }
  }

  claim every weekend: Weekend {
    files_on(drive.names, after, weekend) - files_on(drive.names, before, weekend)
      == if weekend == chosen { files_in(drive.names, folders) } else { 0 }
  }
}

// The larger of a load's two shares of the limits, times both limits so that it's exact.
pub fn share_of_weekend(load: Load, limits: Load) -> i128 {
  max(load.bytes * limits.files, limits.bytes * load.files)
}

// Books the earliest weekend in use that can take the piece, or else the earliest new one.
fn Schedule.book(edit self, piece: Piece) -> Weekend? {
  require piece.load.fits(@limits)
  claim @limits == old @limits
  claim if result is none {
    every weekend: Weekend {
      if piece.open.has(weekend) {
        @booked(weekend).bytes + piece.load.bytes > @limits.bytes
          or @booked(weekend).files + piece.load.files > @limits.files
      }
    }
  }

  claim if result is some(weekend) { piece.open.has(weekend) and @booked(weekend).fits(@limits) }
  claim every weekend: Weekend {
    added = if result == weekend { piece.load } else { Load {} }
    @booked(weekend).bytes == (old self).booked(weekend).bytes + added.bytes
      and @booked(weekend).files == (old self).booked(weekend).files + added.files
  }

  for edit booking in @bookings {
    load = booking.load.plus(piece.load)
    if load.fits(@limits) and piece.open.has(booking.weekend) {
      booking.load = load
      return booking.weekend
    }
  }

  weekend = try piece.open.first_where(weekend => not @in_use.has(weekend))
  at = @bookings.partition_point(booking => booking.weekend < weekend)
  @bookings.insert(at, Booking { weekend, load: piece.load })
  @in_use.add(weekend)
  weekend
}
