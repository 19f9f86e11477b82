// Slow, plain ways to find what the planner could have done better. Don't merge them with the code
// that they check, or one slip would change both.
import ../calendar { Days, Weekend, weekends_within }
import ../drive { Drive, FolderId, Load }
import ../outages { outages }
import ../packing { Packing, Piece, packed }
import ../planner { plan }
import ../rules { Place, Terms }
import ../samples { links_of }
import ../ties { Group, Link }

// Which folders are tied, and which links a plan keeps.

// Labels each folder, so that those which hard links and `links` connect, however indirectly, have
// the same label.
pub fn connected(drive: Drive, links: [Link]) -> List<Int> {
  var pairs: List<(Int, Int)> =
    drive.names.map(name => (Int(name.folder), Int(drive.files[name.file].home)))
  for link in links {
    own = drive.names[link.name].folder
    for folder in link.needs.folders { pairs.push((own, folder)) }
    head = link.needs.branch else continue
    for folder in head..drive.folders[head].end { pairs.push((own, folder)) }
  }

  var labels = List.filled_by(drive.folders.size, id => Int(id))
  for (a, b) in pairs {
    (kept, dropped) = (labels[a], labels[b])
    labels = labels.map(label => if label == dropped { kept } else { label })
  }

  labels
}

// Returns the links that a plan keeps, and those that it breaks. A kept one is taken to need all
// that moves with it in a branch that it passes.
pub fn kept_and_broken(drive: Drive, links: [Link], places: [Place]) -> (List<Link>, List<Link>) {
  var kept = List<Link>(), broken = List<Link>()
  for at, outage in outages(drive, places, links.map(link => link.needs)) {
    link = links[at]
    place = places[drive.names[link.name].folder]
    if outage is none {
      kept.push(with_folders(link, passed_folders(drive, link).filter(id => places[id] == place)))
    } else {
      broken.push(link)
    }
  }

  (kept, broken)
}

// The link, as if it needed all of `folders` too.
fn with_folders(link: Link, folders: [FolderId]) -> Link {
  var wider = link
  wider.needs.folders.extend(folders)
  wider
}

fn passed_folders(drive: Drive, link: Link) -> List<FolderId> {
  link.needs.passed.flat_map(
    head => List.filled_by(drive.folders[head].end - head, at => head + at)
  )
}

// Links that a plan could have kept.

// The links that a plan with time enough breaks, though they'd fit beside all those that it keeps.
// With a last date, a link that passes a folder only gets a best effort.
pub fn needlessly_broken(drive: Drive, limits: Load, has_last_date: Bool) -> List<Link> {
  terms = Terms { limits, dates: Days { first: 0, last: 999 }, has_last_date }
  links = links_of(drive)
  places = plan(drive, ties.hard_link_groups(drive), links, terms)
  (kept, broken) = kept_and_broken(drive, links, places)
  broken.filter(link => {
    passed = passed_folders(drive, link)
    if has_last_date and not passed.is_empty() { return false }
    ways = if passed.is_empty() { [link] } else { passed.map(id => with_folders(link, [id])) }
    ways.any(way => last_fits(drive, kept + [way], limits))
  })
}

// Whether all that `links` connect to the last of them fits in one weekend.
fn last_fits(drive: Drive, links: [Link], limits: Load) -> Bool {
  labels = connected(drive, links)
  label = labels[drive.names[links[links.size - 1].name].folder]
  var together = Load {}
  for folder, load in drive.own_loads() {
    if labels[folder] == label { together = together.plus(load) }
  }

  together.fits(limits)
}

// The broken links that one move would keep, found by trying it on each weekend up to `last`.
pub fn one_move_from_working(
  drive: Drive,
  links: [Link],
  terms: Terms,
  last: Weekend,
) -> List<Link> {
  places = plan(drive, ties.hard_link_groups(drive), links, terms)
  (kept, broken) = kept_and_broken(drive, links, places)
  with_kept_promise = ties.hard_link_groups(drive)
    .map(group => (group.folders[0], latest_promise(terms, group)))
    .filter(((id, promise)) => promise is not none and places[id].weekend() == promise)
  broken.filter(link => {
    if not link.needs.passed.is_empty() { return false }
    labels = connected(drive, kept + [link])
    own = labels[drive.names[link.name].folder]
    for weekend in 0..=last {
      var moved = copy places
      for folder, label in labels {
        if label != own { continue }
        if places[folder] is :stays(_) { return false }
        moved[folder] = :moves(weekend)
      }

      if with_kept_promise.any(((id, _)) => moved[id] != places[id]) { continue }
      if rules.check(drive, terms, moved) { return true }
    }

    false
  })
}

// Whether everything is packed if branches count for nothing, and none of `links` is parted.
pub fn fits_in_linked_pieces(drive: Drive, links: [Link], terms: Terms) -> Bool {
  open = Frozen.of(weekends_within(terms.dates))
  labels = connected(drive, links)
  var pieces = Map<Int, Piece>()
  for folder, load in drive.own_loads() {
    edit piece = pieces.get_or_insert(labels[folder], Piece { folders: [], load: Load {}, open })
    piece.folders.push(folder)
    piece.load = piece.load.plus(load)
  }

  unplaced: List<Place> = List.filled(drive.folders.size, :stays(:no_room))
  pieces.all((_, piece) => piece.load.fits(terms.limits))
    and not packed(drive, terms, [pieces.values()], Packing.new(drive, terms, [], unplaced))
      .any(place => place is :stays(_))
}

// Promises that a plan could have kept.

// The groups that could have kept their promise of this weekend, if each had it to itself.
pub fn hopefuls(drive: Drive, terms: Terms, weekend: Weekend) -> List<Group> {
  ties.hard_link_groups(drive).filter(group => {
    latest_promise(terms, group) == weekend and fit_alone(drive, terms, [group], weekend)
  })
}

pub fn fit_alone(drive: Drive, terms: Terms, groups: [Group], weekend: Weekend) -> Bool {
  nothing: List<Place> = List.filled(drive.folders.size, :stays(:no_room))
  rules.check(drive, terms, with_move(nothing, groups.flat_map(group => group.folders), weekend))
}

// Whether `group` would break a link by leaving, if all of `groups` were on one weekend.
pub fn breaks_a_link(drive: Drive, groups: [Group], group: Group) -> Bool {
  nothing: List<Place> = List.filled(drive.folders.size, :stays(:no_room))
  together = with_move(nothing, groups.flat_map(each => each.folders), 0)
  links = links_of(drive)
  working = kept_and_broken(drive, links, together).0
  not kept_and_broken(drive, working, with_move(together, group.folders, 1)).1.is_empty()
}

fn latest_promise(terms: Terms, group: Group) -> Weekend? {
  group.folders.filter_map(id => terms.promises.get(id)).sorted().last()
}

// The plan with these folders moved to a weekend.
fn with_move(places: [Place], folders: [FolderId], weekend: Weekend) -> List<Place> {
  var moved = copy places
  for folder in folders { moved[folder] = :moves(weekend) }
  moved
}
