// What holds of the plan of any drive, tried on made-up ones.
import random
import ../calendar { Days, saturday }
import ../drive { FolderId, Load }
import ../kept_plan
import ../plan_reader
import ../plan_writer
import ../planner { plan }
import ../rules { Ban, Place, Terms }
import ../samples { folder_at, links_of }
import ../ties
import ./drives {
  Detour, Early, Spot, Step, crowded_drive, drawn_bans, drawn_left_out, drawn_promises, generated,
  spots, tight_limits,
}
import ./models {
  breaks_a_link, connected, fit_alone, fits_in_linked_pieces, hopefuls, kept_and_broken,
  needlessly_broken, one_move_from_working,
}

// Packing.

// `plan` checks the rules itself, but a plan that moved nothing would keep them all.
test "nothing stays that some weekend could still take" (
  steps: List<Step>,
  unknown: Spot?,
  banned: List<(Spot, Early)>,
  last: Early,
  spared: Spot?,
) {
  drive = generated(steps, unknown)
  bans = banned.first_items(4).map(((spot, weekend)) => Ban {
    folder: folder_at(drive, "{spots[spot]}/"),
    days: Days { first: saturday(weekend), last: saturday(weekend) },
  })

  dates = Days { first: 0, last: saturday(last) + 1 }
  left_out: List<FolderId> = if spared is some(spot) {
    [folder_at(drive, "{spots[spot]}/")]
  } else {
    []
  }

  terms = Terms { limits: Load { bytes: 100, files: 6 }, dates, bans, left_out }
  groups = ties.hard_link_groups(drive)
  places = plan(drive, groups, links_of(drive), terms)
  for group in groups {
    if places[group.folders[0]] is :moves(_) { continue }
    for weekend in 0..=last {
      var fuller = copy places
      for folder in group.folders { fuller[folder] = :moves(weekend) }
      expect not rules.check(drive, terms, fuller)
    }
  }
}

// Symbolic links.

test "with time enough, linked folders that fit in one weekend move in one" (steps: List<Step>) {
  drive = generated(steps, none)
  terms = Terms { limits: Load { bytes: 150, files: 8 }, dates: Days { first: 0, last: 999 } }
  places = plan(drive, ties.hard_link_groups(drive), links_of(drive), terms)
  labels = connected(drive, links_of(drive))
  for label in labels {
    var together = Load {}, used = Set<Place>()
    for folder, load in drive.own_loads() {
      if labels[folder] != label { continue }
      together = together.plus(load)
      used.add(places[folder])
    }

    if together.fits(terms.limits) {
      expect used.size == 1 and used.all(place => place is :moves(_))
    }
  }
}

test "a link breaks only if it doesn't fit beside those that are kept" (
  steps: [Step; 6],
  detours: List<Detour>,
) {
  drive = generated(steps, none, detours)
  for has_last_date in [false, true] {
    for files in 2..16 {
      expect needlessly_broken(drive, Load { bytes: 999, files }, has_last_date).is_empty()
    }

    for bytes in 20..300 by 20 {
      expect needlessly_broken(drive, Load { bytes, files: 99 }, has_last_date).is_empty()
    }
  }
}

test "the last date costs no link if splitting branches is enough to meet it" (seed: u32) {
  var rng = random.new(seed)
  drive = crowded_drive(edit rng)
  (groups, links) = (ties.hard_link_groups(drive), links_of(drive))
  for last in 1..=3 {
    for limits in tight_limits(drive, last) {
      unhurried = Terms { limits, dates: Days { first: 0, last: 999 }, has_last_date: false }
      (kept, _) = kept_and_broken(drive, links, plan(drive, groups, links, unhurried))
      terms = Terms { limits, dates: Days { first: 0, last: saturday(last) + 1 } }
      if fits_in_linked_pieces(drive, kept, terms) {
        expect kept_and_broken(drive, links, plan(drive, groups, links, terms)).0 == kept
      }
    }
  }
}

// Mending.

fn expect_no_move_left(seed: u32, has_detours: Bool, left_out_count: Int = 0) {
  var rng = random.new(seed)
  drive = crowded_drive(edit rng, if has_detours { 5 } else { 0 })
  links = links_of(drive)
  bans = drawn_bans(edit rng, drive)
  left_out = drawn_left_out(edit rng, drive, left_out_count)
  for last in 1..=3 {
    dates = Days { first: 0, last: saturday(last) + 1 }
    for limits in tight_limits(drive, last) {
      terms = Terms { limits, dates, bans, left_out }
      expect one_move_from_working(drive, links, terms, last).is_empty()
    }
  }
}

test "no link is left broken that one move would keep" (seed: u32, has_detours: Bool) {
  expect_no_move_left(seed, has_detours)
}

test "no link is left broken that one move would keep, beside folders that are left out" (
  seed: u32,
  has_detours: Bool,
) {
  expect_no_move_left(seed, has_detours, left_out_count: 2)
}

test "no link is left broken that's only held back by one which mending has broken" {
  expect_no_move_left(0, has_detours: true)
}

test "no link is left broken that one move would keep without costing a promise" (
  seed: u32,
  has_last_date: Bool,
) {
  var rng = random.new(seed)
  drive = crowded_drive(edit rng)
  (links, promises) = (links_of(drive), drawn_promises(edit rng, drive, has_new_folders: true))
  bans = drawn_bans(edit rng, drive)
  for last in 1..=3 {
    dates = Days { first: 0, last: saturday(last) + 1 }
    for limits in tight_limits(drive, last) {
      terms = Terms { limits, dates, bans, has_last_date, keeps_a_plan: true, promises }
      expect one_move_from_working(drive, links, terms, last).is_empty()
    }
  }
}

test "keeping links leaves nothing more behind, and changes no plan that has none" (seed: u32) {
  var rng = random.new(seed)
  drive = crowded_drive(edit rng, 2)
  (groups, links) = (ties.hard_link_groups(drive), links_of(drive))
  bans = drawn_bans(edit rng, drive)
  for last in 1..=3 {
    for limits in tight_limits(drive, last) {
      terms = Terms { limits, dates: Days { first: 0, last: saturday(last) + 1 }, bans }
      unmended = Terms { ..terms, has_last_date: false }
      before = plan(drive, groups, links, unmended)
      for id, place in plan(drive, groups, links, terms) {
        expect place is :moves(_) or place == before[id]
      }

      expect plan(drive, groups, [], terms) == plan(drive, groups, [], unmended)
    }
  }
}

// Promises.

fn expect_promises_kept(seed: u32, has_new_folders: Bool, has_last_date: Bool) {
  var rng = random.new(seed)
  drive = crowded_drive(edit rng)
  bans = drawn_bans(edit rng, drive)
  promises = drawn_promises(edit rng, drive, has_new_folders)
  dates = Days { first: 0, last: if has_last_date { saturday(2) + 1 } else { 999 } }
  for limits in tight_limits(drive, 1) + tight_limits(drive, 2) {
    terms = Terms { limits, dates, bans, has_last_date, keeps_a_plan: true, promises }
    places = plan(drive, ties.hard_link_groups(drive), links_of(drive), terms)
    for weekend in 0..=1 {
      all = hopefuls(drive, terms, weekend)
      kept = all.filter(group => places[group.folders[0]] == :moves(weekend))
      lost = all.filter(group => not kept.has(group))
      expect not lost.any(group => fit_alone(drive, terms, kept + [group], weekend))
      if lost.is_empty() { continue }

      enough = all.filter(one => fit_alone(drive, terms, all.filter(each => each != one), weekend))
      if not enough.is_empty() { expect lost.size == 1 }
      if enough.any(group => not breaks_a_link(drive, all, group)) {
        expect not breaks_a_link(drive, all, lost[0])
      }
    }
  }
}

test "a promise is only lost for want of room, by one folder if that's enough" (
  seed: u32,
  has_new_folders: Bool,
  has_last_date: Bool,
) {
  expect_promises_kept(seed, has_new_folders, has_last_date)
}

test "folders whose own weekend is ruled out don't hide a link between two promises" {
  expect_promises_kept(418_986, has_new_folders: false, has_last_date: false)
}

test "keeping the plan of an unchanged drive prints it again" (
  seed: u32,
  has_last_date: Bool,
  leaves_out: Bool,
) {
  var rng = random.new(seed)
  var drive = crowded_drive(edit rng, 2)
  if rng.below(2) == 0 {
    drive.mark_unknown(rng.below(drive.folders.size), "partly read")
  }

  (groups, links) = (ties.hard_link_groups(drive), links_of(drive))
  bans = drawn_bans(edit rng, drive)
  left_out = drawn_left_out(edit rng, drive, if leaves_out { 2 } else { 0 })
  for limits in tight_limits(drive, 2) {
    dates = Days { first: 0, last: saturday(2) + 1 }
    terms = Terms { limits, dates, bans, has_last_date, left_out }
    first = plan_writer.write(drive, limits, plan(drive, groups, links, terms), groups, links)
    kept = kept_plan.look_up(drive, plan_reader.parse(first))
    keeping = Terms { ..terms, keeps_a_plan: true, promises: kept.promises }
    again = plan(drive, groups, links, keeping)
    expect plan_writer.write(drive, limits, again, groups, links, kept) == first
  }
}
