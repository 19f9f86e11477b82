// Works out when a plan leaves each symbolic link broken.
import ./calendar { Weekend }
import ./drive { Drive, FolderId }
import ./rules { Place }
import ./ties { Needs }

// A link breaks on the weekend `from`, and works again after the weekend `until`, if there is one.
pub data Outage { from: Weekend, until: Weekend? }

spec fn has_moved(places: [Place], folder: Int, after: Int) -> Bool {
  places.get(folder) is some(:moves(weekend)) and weekend <= after
}

// Whether all of some folders have moved, if `moved` is true, or else whether none has.
spec fn branch_is(drive: Drive, places: [Place], head: Int, after: Int, moved: Bool) -> Bool {
  if drive.folders.get(head) is some(folder) {
    every id in head..folder.end { has_moved(places, id, after) == moved }
  }
}

spec fn needs_are(drive: Drive, places: [Place], needs: Needs, after: Int, moved: Bool) -> Bool {
  (every id in needs.folders { has_moved(places, id, after) == moved })
    and if needs.branch is some(head) { branch_is(drive, places, head, after, moved) }
}

// A link is broken while some of what it needs has moved and some hasn't.
spec fn is_broken(drive: Drive, places: [Place], needs: Needs, after: Int) -> Bool {
  not needs_are(drive, places, needs, after, true)
    and not needs_are(drive, places, needs, after, false)
}

spec fn is_during(outage: Outage?, after: Int) -> Bool {
  outage is some(known) and known.from <= after and not (known.until is some(end) and end <= after)
}

// Returns the outage, if any, for each of `all_needs`.
pub fn outages(drive: Drive, places: [Place], all_needs: [Needs]) -> List<Outage?> {
  // Rule 6: a link is said to be broken after just those weekends when it is.
  claim result.size == all_needs.size
  claim every at in 0..all_needs.size {
    every after: Weekend {
      is_during(result[at], after) == is_broken(drive, places, all_needs[at], after)
    }
  }

  // Many links may lead to one large branch, so each branch is looked through once.
  var branch_spans = Map<FolderId, Span>(), found = List<Outage?>()
  for at, needs in all_needs {
    invariant found.size == at
    invariant every head, span in branch_spans { spans_branch(span, drive, places, head) }
    invariant every done in 0..at {
      every after: Weekend {
        is_during(found[done], after) == is_broken(drive, places, all_needs[done], after)
      }
    }

    var span = span_of_folders(places, needs.folders)
    if needs.branch is some(head) {
      if not branch_spans.has(head) { branch_spans[head] = span_of_branch(drive, places, head) }
      span = span.plus(branch_spans[head])
    }

    found.push(span.outage())
  }

  found
}

// The first and the last weekend on which any of some folders moves, and whether any stays.
data Span { moves: (Weekend, Weekend)? = none, some_stay: Bool = false }

spec fn Span.all_moved(self, after: Int) -> Bool {
  not @some_stay and if @moves is some((_, last)) { last <= after }
}

spec fn Span.none_moved(self, after: Int) -> Bool {
  if @moves is some((first, _)) { after < first }
}

spec fn spans_branch(span: Span, drive: Drive, places: [Place], head: Int) -> Bool {
  every after: Weekend {
    span.all_moved(after) == branch_is(drive, places, head, after, true)
      and span.none_moved(after) == branch_is(drive, places, head, after, false)
  }
}

fn span_of(place: Place) -> Span {
  if place is :moves(weekend) {
    Span { moves: (weekend, weekend) }
  } else {
    Span { some_stay: true }
  }
}

fn Span.plus(self, other: Span) -> Span {
  some_stay = @some_stay or other.some_stay
  (first, last) = @moves else return Span { moves: other.moves, some_stay }
  (other_first, other_last) = other.moves else return Span { moves: @moves, some_stay }
  Span { moves: (min(first, other_first), max(last, other_last)), some_stay }
}

fn Span.outage(self) -> Outage? {
  (first, last) = try @moves
  if @some_stay { return Outage { from: first, until: none } }
  if first < last { Outage { from: first, until: last } } else { none }
}

fn span_of_folders(places: [Place], folders: [FolderId]) -> Span {
  claim every after: Weekend {
    result.all_moved(after) == (every id in folders { has_moved(places, id, after) })
      and result.none_moved(after) == (every id in folders { not has_moved(places, id, after) })
  }

  var span = Span {}
  for folder in folders { span = span.plus(span_of(places[folder])) }
  span
}

fn span_of_branch(drive: Drive, places: [Place], head: FolderId) -> Span {
  claim spans_branch(result, drive, places, head)

  var span = Span {}
  for folder in head..drive.folders[head].end { span = span.plus(span_of(places[folder])) }
  span
}
