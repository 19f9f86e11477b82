// Moves folders from one weekend of a plan to another, to keep the links that packing has parted.
import random
import ./calendar { Weekend, WeekendSet, only_weekend, weekends_within }
import ./drive { Drive, FolderId, Load }
import ./joining { Joiner }
import ./outages { outages }
import ./packing { Piece, are_apart }
import ./rules { Place, Terms }
import ./ties { Needs, Tie }

// Returns the plan, changed until no move would keep any more of the ties. What stays still stays,
// even if there's now room for it. `smallest` has a piece for each hard link group that can move.
pub fn mended(
  drive: Drive,
  terms: Terms,
  smallest: [Piece],
  all_ties: [Tie],
  start: [Place],
) -> List<Place> {
  proved require are_apart(smallest) and every piece in smallest { piece.can_move(drive, terms) }

  all_needs = all_ties.map(tie => tie.needs)
  careful = after_rounds(drive, terms, smallest, all_needs, start)
  if all_needs.all(needs => needs.passed.is_empty()) { return careful }

  // A link was tied to one folder of each branch that it passes, though another may serve as well.
  // So try without those ties, and then mend any such links that this broke.
  var direct = List<Needs>()
  for at, outage in outages(drive, careful, all_needs) {
    needs = all_needs[at]
    if outage is none or needs.passed.is_empty() { direct.push(Needs { ..needs, passed: [] }) }
  }

  loosened = after_rounds(drive, terms, smallest, direct, careful)
  bold = after_rounds(drive, terms, smallest, all_needs, loosened)
  is_better = count_broken(drive, bold, all_ties) < count_broken(drive, careful, all_ties)
  if is_better { bold } else { careful }
}

fn count_broken(drive: Drive, places: [Place], all_ties: [Tie]) -> Int {
  var count = 0
  for at, outage in outages(drive, places, all_ties.map(tie => tie.needs)) {
    if outage is not none { count += all_ties[at].link_count }
  }

  count
}

fn after_rounds(
  drive: Drive,
  terms: Terms,
  smallest: [Piece],
  all_needs: [Needs],
  start: [Place],
) -> List<Place> {
  proved require are_apart(smallest) and every piece in smallest { piece.can_move(drive, terms) }

  // This ends, since each round but the last brings a tie's needs to one weekend, and none parts
  // them.
  var places = copy start
  loop {
    (working, broken) = working_and_broken(drive, places, all_needs)
    var joiner = Joiner.new(drive, terms, smallest)
    for needs in working { joiner.join_needs(needs) }

    var round = Round.new(drive, terms, joiner.pieces(), places)
    round.mend_all(broken)
    if round.places == places { return places }
    places = round.places
  }
}

// Sorts the ties by whether the plan keeps them. In place of a branch that it only passes, each is
// given a folder there that moves with it. If there's none, a broken one is given the branch's
// head.
fn working_and_broken(
  drive: Drive,
  places: [Place],
  all_needs: [Needs],
) -> (List<Needs>, List<Needs>) {
  var working = List<Needs>(), broken = List<Needs>()
  var companions = Map<(FolderId, Place), FolderId?>()
  for at, outage in outages(drive, places, all_needs) {
    var needs = copy all_needs[at]
    place = places[needs.folders[0]]
    for head in replace(edit needs.passed, []) {
      companion = companions.get_or_insert_by((head, place), () => {
        drive.branch(head).first_where(folder => places[folder] == place)
      })

      if companion is not none or outage is not none { needs.folders.push(companion else head) }
    }

    if outage is none { working.push(needs) } else { broken.push(needs) }
  }

  (working, broken)
}

// Each piece is all that hard links and working links tied together when the round began. Once it
// has served to mend a link, no other weekend is open to it, so that the link stays mended.
type Round {
  drive: read Drive,
  limits: Load,
  pieces: List<Piece>,
  piece_of: List<Size?>,  // By folder. One that stays has none.
  places: List<Place>,
  loads: Map<Weekend, Load>,
  nobody: Party,
  // Many links may lead to one large branch. These two save searching it for each.
  branches: Map<FolderId, Party?> = Map(),
  gathered: Set<FolderId> = Set(),
}

// What some pieces ask of a weekend that's to take them all, and how much of that is on each now.
data Party { load: Load, open: Frozen<WeekendSet>, loads: Map<Weekend, Load> }

fn Round.new(drive: Drive, terms: Terms, take pieces: List<Piece>, places: [Place]) -> Round {
  var piece_of: List<Size?> = List.filled(places.size, none), loads = Map<Weekend, Load>()
  for at, piece in pieces {
    :moves(weekend) = places[piece.folders[0]] else continue
    add_load(edit loads, weekend, piece.load)
    for folder in piece.folders { piece_of[folder] = at }
  }

  nobody = Party { load: Load {}, open: Frozen.of(weekends_within(terms.dates)), loads: Map() }
  Round { drive, limits: terms.limits, pieces, piece_of, places, loads, nobody }
}

fn add_load(edit loads: Map<Weekend, Load>, weekend: Weekend, load: Load) {
  edit total = loads.get_or_insert(weekend, Load {})
  total = total.plus(load)
}

// Each move frees room that a link may have lacked, so those that are left are tried again. They're
// shuffled first, in the same way on every run. Links that need room on the same weekend tend to
// come in a row, and in that order each pass might mend just one.
fn Round.mend_all(edit self, take broken: List<Needs>) {
  var rng = random.new(0)
  loop {
    count = broken.size
    broken.retain(needs => not @mend(needs))
    if broken.size == count { return }
    rng.shuffle(edit broken)
  }
}

// Brings all that a link needs to one weekend, or else moves nothing and returns false.
fn Round.mend(edit self, needs: Needs) -> Bool {
  var folders = needs.folders
  if needs.branch is some(head) {
    if @gathered.has(head) {
      folders.push(head)  // That's held on the weekend that has the rest.
    } else {
      if not @seems_to_fit(folders, head) { return false }
      _ = @branches.swap_remove(head)
      folders += @drive.branch(head)
    }
  }

  party = @with_pieces_of(folders, @nobody) else return false
  @settle(folders, @weekend_for(party) else return false)
  if needs.branch is some(head) { @gathered.add(head) }
  true
}

// Whether some weekend could take these folders and a branch, going by the last search of that.
// A move since then may make this wrong, but the last round makes no move.
fn Round.seems_to_fit(edit self, folders: [FolderId], head: FolderId) -> Bool {
  if not @branches.has(head) {
    @branches[head] = @with_pieces_of(@drive.branch(head), @nobody)
  }

  branch = @branches[head] else return false
  others = folders.filter(folder => not @is_tied_to_branch(folder, head))
  @with_pieces_of(others, branch) is some(party) and @weekend_for(party) is not none
}

fn Round.is_tied_to_branch(self, folder: FolderId, head: FolderId) -> Bool {
  tied = @pieces[@piece_of[folder] else return false].folders
  tied.get(tied.partition_point(id => id < head)) is some(next) and @drive.is_in_branch(next, head)
}

// Adds these folders' pieces to a party that has none of them. Returns none if one of them stays,
// or they could never share a weekend.
fn Round.with_pieces_of(self, folders: [FolderId], take party: Party) -> Party? {
  var counted = Set<Size>()
  for folder in folders {
    at = try @piece_of[folder]
    if not counted.add(at) { continue }
    piece = @pieces[at]
    party.load = party.load.plus(piece.load)
    party.open = Frozen.of(party.open.intersection(piece.open.value))
    if not party.load.fits(@limits) or party.open.is_empty() { return none }
    add_load(edit party.loads, @weekend_of(piece), piece.load)
  }

  party
}

fn Round.weekend_of(self, piece: Piece) -> Weekend {
  @places[piece.folders[0]].weekend() else panic("a piece that stays isn't moved")
}

// The earliest weekend in use that can take the party, or else the earliest new one.
fn Round.weekend_for(self, party: Party) -> Weekend? {
  with_room = @loads.filter_map((weekend, load) => {
    arriving = party.load.minus(party.loads.get(weekend) else Load {})
    if party.open.has(weekend) and load.plus(arriving).fits(@limits) { weekend } else { none }
  })

  with_room.min() else party.open.first_where(weekend => not @loads.has(weekend))
}

// Moves these folders' pieces to the weekend, and holds them there.
fn Round.settle(edit self, folders: [FolderId], weekend: Weekend) {
  held = Frozen.of(only_weekend(weekend))
  for folder in folders {
    at = @piece_of[folder] else panic("a folder that stays isn't moved")
    @pieces[at].open = held
    from = @weekend_of(@pieces[at])
    if from == weekend { continue }
    @loads[from] = @loads[from].minus(@pieces[at].load)
    add_load(edit @loads, weekend, @pieces[at].load)
    for member in @pieces[at].folders { @places[member] = :moves(weekend) }
  }
}
