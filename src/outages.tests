import ./samples { links_of, places_of, surveyed }

// The outage of the first link, given a weekend for each folder below the top. With none, it stays.
fn first_outage(lines: [Str], weekends: [Weekend?]) -> Outage? {
  drive = surveyed(lines)
  outages(drive, places_of(weekends), links_of(drive).map(link => link.needs))[0]
}

const to_file: List<Str> = ["a/l -> ../b/f", "b/f 1"]

test "a link is broken between its move and its target's, in either order" {
  expect first_outage(to_file, [1, 3]) == Outage { from: 1, until: 3 }
  expect first_outage(to_file, [3, 1]) == Outage { from: 1, until: 3 }
}

test "a link that moves or stays with its target is never broken" {
  expect first_outage(to_file, [2, 2]) is none and first_outage(to_file, [none, none]) is none
}

test "a link isn't mended if one end stays" {
  expect first_outage(to_file, [2, none]) == Outage { from: 2, until: none }
  expect first_outage(to_file, [none, 2]) == Outage { from: 2, until: none }
}

test "a link also needs the links that it passes through" {
  lines: List<Str> = ["a/l -> ../b/l", "b/l -> ../c/f", "c/f 1"]
  expect first_outage(lines, [1, 4, 1]) == Outage { from: 1, until: 4 }
}

test "a link to a folder needs all that's below it" {
  expect first_outage(["a/l -> ../b", "b/c/f 1"], [1, 1, 2]) == Outage { from: 1, until: 2 }
}

test "the moves don't break a link that's already broken" {
  expect first_outage(["a/l -> ../b/l", "b/l -> missing"], [1, 2]) is none
}

// The weekends are for a/, b/ and b/sub/.
const detour: List<Str> = ["a/l -> ../b/../a/f", "a/f 1", "b/f 1", "b/sub/f 1"]

test "a link that only passes a folder works while any of that branch is on its side" {
  expect first_outage(detour, [1, 2, 1]) is none and first_outage(detour, [2, 1, 2]) is none
  expect first_outage(detour, [2, 1, 3]) is none and first_outage(detour, [2, 1, none]) is none
  expect first_outage(detour, [none, 1, none]) is none
}

test "a link that only passes a folder is broken while none of that branch is on its side" {
  expect first_outage(detour, [1, 3, 2]) == Outage { from: 1, until: 2 }
  expect first_outage(detour, [3, 1, 2]) == Outage { from: 2, until: 3 }
  expect first_outage(detour, [1, none, none]) == Outage { from: 1, until: none }
  expect first_outage(detour, [none, 1, 2]) == Outage { from: 2, until: none }
}
