// Works out when a plan leaves each symbolic link broken.
import ./calendar { Weekend, first_weekend, last_weekend }
import ./drive { Drive, FolderId }
import ./rules { Place }
import ./ties { Needs }

// A link breaks on the weekend `from`, and works again after the weekend `until`, if there is one.
pub data Outage { from: Weekend, until: Weekend? }

spec fn has_moved(places: [Place], folder: Int, after: Int) -> Bool {
  places.get(folder) is some(:moves(weekend) | :moved(weekend)) and weekend <= after
}

// Whether all of some folders have moved, if `moved` is true, or else whether none has.
spec fn branch_is(drive: Drive, places: [Place], head: Int, after: Int, moved: Bool) -> Bool {
  if drive.folders.get(head) is some(folder) {
    every id in head..folder.end { has_moved(places, id, after) == moved }
  }
}

// A folder exists on the new drive once any of its branch has moved, and on the old until all has.
spec fn all_exist(
  drive: Drive,
  places: [Place],
  heads: [FolderId],
  after: Int,
  moved: Bool,
) -> Bool {
  every head in heads { not branch_is(drive, places, head, after, not moved) }
}

spec fn needs_are(drive: Drive, places: [Place], needs: Needs, after: Int, moved: Bool) -> Bool {
  (every id in needs.folders { has_moved(places, id, after) == moved })
    and all_exist(drive, places, needs.passed, after, moved)
    and if needs.branch is some(head) { branch_is(drive, places, head, after, moved) }
}

// A link is broken while neither drive has all that it needs.
spec fn is_broken(drive: Drive, places: [Place], needs: Needs, after: Int) -> Bool {
  not needs_are(drive, places, needs, after, true)
    and not needs_are(drive, places, needs, after, false)
}

spec fn is_during(outage: Outage?, after: Int) -> Bool {
  outage is some(known) and known.from <= after and not (known.until is some(end) and end <= after)
}

// Returns the outage, if any, for each of `all_needs`.
pub fn outages(drive: Drive, places: [Place], all_needs: [Needs]) -> List<Outage?> {
  // Rule 6: a link is said to be broken after just those weekends when it is.
  claim result.size == all_needs.size
  claim every at in 0..all_needs.size {
    every after: Weekend {
      is_during(result[at], after) == is_broken(drive, places, all_needs[at], after)
    }
  }

  // Many links may lead to one large branch, so each branch is looked through once.
  var branch_spans = Map<FolderId, Span>(), found = List<Outage?>()
  for at, needs in all_needs {
    invariant found.size == at

    // What's remembered of a branch is true.
    invariant every head, span in branch_spans { spans_branch(span, drive, places, head) }

    var span = span_of_folders(places, needs.folders)
    if needs.branch is some(head) {
      span = span.plus(cached_span(drive, places, head, edit branch_spans))
    }

    spec direct = span
    for done, head in needs.passed {
      invariant every known, cached in branch_spans { spans_branch(cached, drive, places, known) }
      invariant every after: Weekend {
        span.all_moved(after)
            == (direct.all_moved(after)
              and all_exist(drive, places, needs.passed[..done], after, true))
          and span.none_moved(after)
            == (direct.none_moved(after)
              and all_exist(drive, places, needs.passed[..done], after, false))
      }

      span = span.plus(cached_span(drive, places, head, edit branch_spans).any_part())
    }

    found.push(span.outage())
  }

  found
}

// A link works on the old drive before the weekend `first`, and on the new one once `last` is over.
// With no needs, it always works on both.
data Span { first: Turn = after_all, last: Turn = before_all }

// A weekend, or a time before or after all of them. A folder that stays moves after them all.
type Turn = Int where before_all <= it <= after_all

const before_all = first_weekend - 1
const after_all = last_weekend + 1

spec fn Span.all_moved(self, after: Int) -> Bool { @last <= after }

spec fn Span.none_moved(self, after: Int) -> Bool { after < @first }

spec fn spans_branch(span: Span, drive: Drive, places: [Place], head: Int) -> Bool {
  every after: Weekend {
    span.all_moved(after) == branch_is(drive, places, head, after, true)
      and span.none_moved(after) == branch_is(drive, places, head, after, false)
  }
}

fn span_of(place: Place) -> Span {
  turn: Turn = if place is :moves(weekend) | :moved(weekend) { weekend } else { after_all }
  Span { first: turn, last: turn }
}

fn Span.plus(self, other: Span) -> Span {
  Span { first: min(@first, other.first), last: max(@last, other.last) }
}

// The span for needing any of some folders, given the one for needing all of them.
fn Span.any_part(self) -> Span { Span { first: @last, last: @first } }

fn Span.outage(self) -> Outage? {
  if @first < @last { Outage { from: @first, until: Weekend.of(@last) } } else { none }
}

fn span_of_folders(places: [Place], folders: [FolderId]) -> Span {
  claim every after: Weekend {
    result.all_moved(after) == (every id in folders { has_moved(places, id, after) })
      and result.none_moved(after) == (every id in folders { not has_moved(places, id, after) })
  }

  var span = Span {}
  for folder in folders { span = span.plus(span_of(places[folder])) }
  span
}

fn cached_span(
  drive: Drive,
  places: [Place],
  head: FolderId,
  edit spans: Map<FolderId, Span>,
) -> Span {
  if not spans.has(head) { spans[head] = span_of_branch(drive, places, head) }
  spans[head]
}

fn span_of_branch(drive: Drive, places: [Place], head: FolderId) -> Span {
  claim spans_branch(result, drive, places, head)

  var span = Span {}
  for folder in head..drive.folders[head].end { span = span.plus(span_of(places[folder])) }
  span
}
