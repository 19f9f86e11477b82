import ./samples { surveyed }

fn ranges(weekends: [Int]) -> List<(Int, Int)> {
  drive = surveyed(["a/x/", "a/y/", "b/z/"])
  stretches(drive, weekends.map(weekend => Place.moves(weekend)))
    .map(stretch => (Int(stretch.first), Int(stretch.end)))
}

test "a drive that moves at once is one row" { expect ranges([1, 1, 1, 1, 1, 1]) == [(0, 6)] }

test "only the branches that are split are listed in parts" {
  expect ranges([1, 1, 1, 2, 1, 1]) == [(0, 1), (1, 2), (2, 3), (3, 4), (4, 6)]
}
