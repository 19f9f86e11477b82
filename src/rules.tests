import ./samples { places_of, surveyed }

// Weekends 0 to 3 are within these dates.
const terms = Terms { limits: Load { bytes: 10, files: 3 }, dates: Days { first: 0, last: 30 } }

// Whether these weekends, for the folders below the top, pass the check. With none, a folder stays.
fn passes(lines: [Str], weekends: [Weekend?], bans: [Ban] = []) -> Bool {
  check(surveyed(lines), Terms { ..terms, bans }, places_of(weekends))
}

test "a folder can't be missing from the plan" {
  expect passes(["a/f 1", "b/f 1"], [0, none])
  expect not passes(["a/f 1", "b/f 1"], [0])
}

test "names of one file can't be parted" {
  lines = ["a/f 1", "b/f = a/f"]
  expect passes(lines, [1, 1]) and passes(lines, [none, none])
  expect not passes(lines, [0, 1]) and not passes(lines, [0, none]) and not passes(lines, [none, 0])
}

test "a weekend may reach either limit, but not pass it" {
  expect passes(["a/f 4", "b/f 6", "b/g = b/f"], [0, 0])
  expect not passes(["a/f 5", "b/f 6"], [0, 0])
  expect not passes(["a/f 0", "a/g 0", "b/f 0", "b/g = b/f"], [0, 0])
}

test "a folder of unknown size can't be scheduled" {
  expect passes(["a ?"], [none]) and not passes(["a ?"], [0])
}

test "what has moved is just what the terms say, with all the names of its files" {
  drive = surveyed(["a/f 99", "b/f = a/f"])
  done = Terms { ..terms, moved: Map.of_pairs([(1, -1), (2, -1)]) }
  expect check(drive, done, [:moves(0), :moved(-1), :moved(-1)])
  expect not check(drive, terms, [:moves(0), :moved(-1), :moved(-1)])
  expect not check(drive, done, [:moves(0), :stays(:too_large), :stays(:too_large)])

  parted = Terms { ..terms, moved: Map.of_pairs([(1, -1)]) }
  expect not check(drive, parted, [:moves(0), :moved(-1), :stays(:too_large)])
}

test "what's left out is just the branches that the terms say, unless they've moved" {
  drive = surveyed(["a/x ?", "b/"])
  asked = Terms { ..terms, left_out: [1] }
  expect check(drive, asked, [:moves(0), :left_out, :left_out, :moves(0)])
  expect not check(drive, asked, [:moves(0), :moves(0), :left_out, :moves(0)])
  expect not check(drive, asked, [:moves(0), :left_out, :stays(:unknown_size), :moves(0)])
  expect not check(drive, asked, [:moves(0), :left_out, :left_out, :left_out])

  done = Terms { ..asked, moved: Map.of_pairs([(1, -1)]) }
  expect check(drive, done, [:moves(0), :moved(-1), :left_out, :moves(0)])
  expect not check(drive, done, [:moves(0), :left_out, :left_out, :moves(0)])
}

test "a name can't move away from one that's left out" {
  drive = surveyed(["a/f 1", "b/f = a/f"])
  asked = Terms { ..terms, left_out: [1] }
  expect check(drive, asked, [:moves(0), :left_out, :stays(:tied_to_left_out)])
  expect not check(drive, asked, [:moves(0), :left_out, :moves(0)])
}

test "a ban covers its branch, on either day of a weekend" {
  lines = ["a/b/", "c/"]
  day = each(9, 10)
  bans = [Ban { folder: 1, days: Days { first: day, last: day } }]
  expect passes(lines, [0, 2, 1], bans)
  expect not passes(lines, [1, 0, 0], bans) and not passes(lines, [0, 1, 0], bans)
}

test "a weekend can't be outside the dates" {
  expect passes(["a/"], [3]) and not passes(["a/"], [4]) and not passes(["a/"], [-1])
}
