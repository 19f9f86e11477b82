import ./calendar { Days, weekends_within }
import ./samples { links_of, surveyed }

// Mends a plan for weekends of 100 files. `start` has a digit for each folder below the top, which
// is its weekend, or a dash if it stays. So has the result. A line such as `a 60` is that many
// files.
fn after_mending(lines: [Str], start: Str, weekends: Int = 2) -> Text {
  expanded = lines.flat_map(line => match line.split(' ').list() {
    [folder, count] =>
      List.filled_by(count.to_int() else panic("no count"), at => "{folder}/{at} 0")
    else => ["{line}"]
  })

  drive = surveyed(expanded.map(line => line[..]))
  dates = Days { first: 0, last: 7 * weekends }
  terms = Terms { limits: Load { bytes: 9999, files: 100 }, dates }
  open = Frozen.of(weekends_within(dates))
  smallest = ties.hard_link_groups(drive)
    .map(group => Piece { folders: group.folders, load: group.load, open })
  places = "0{start}".char_list()
    .map(char => if char.to_digit(10) is some(at) { Place.moves(at) } else { :stays(:no_room) })
  mended(drive, terms, smallest, ties.symbolic_ties(links_of(drive)), places)[1..]
    .map(place => if place is :moves(weekend) { "{weekend}" } else { "-" })
    .join("")
}

// Ten files each, with a link from a to b.
const pair: List<Str> = ["a 9", "a/l -> ../b/0", "b 10"]

test "either end of a link moves to the other, if there's just room" {
  expect after_mending(pair + ["x 80", "y 81"], "0101") == "0001"
  expect after_mending(pair + ["x 81", "y 80"], "0101") == "1101"
  expect after_mending(pair + ["x 81", "y 81"], "0101") == "0101"
}

test "both ends of a link move to a weekend in use, or else to a new one up to the last date" {
  expect after_mending(pair + ["x 90", "y 90", "z 80"], "01013", 4) == "33013"
  expect after_mending(pair + ["x 90", "y 90", "z 81"], "01013", 4) == "22013"
  expect after_mending(pair + ["x 90", "y 90", "z 81"], "01012", 3) == "01012"
}

test "what hard links and working links tie to a folder goes with it" {
  tied: List<Str> = pair + ["c 4", "c/h = b/0", "d 4", "d/l -> ../c/0"]
  expect after_mending(tied + ["x 70", "y 80"], "011101") == "000001"
  expect after_mending(tied + ["x 71", "y 80"], "011101") == "011101"
}

test "a link to a folder gathers its whole branch" {
  lines: List<Str> = ["a/l -> ../b", "b/c 10", "b/d 10", "x 80"]
  expect after_mending(lines, "01010") == "11110"
}

test "nothing moves for a link that needs a folder that stays" {
  expect after_mending(["a/l -> ../b", "b/c 1", "b/d 1"], "011-") == "011-"
}

test "a link takes the room that mending another has freed" {
  others: List<Str> = ["c 9", "c/l -> ../d/0", "d 5", "x 75", "y 80"]
  expect after_mending(pair + others, "010101") == "110001"
}

test "folders that were moved for one link are moved again for another" {
  lines: List<Str> = pair + ["c 49", "c/l -> ../b/0", "x 60"]
  expect after_mending(lines, "0120", 3) == "2220"
}

test "a link that passes a folder is brought to it, and isn't parted from it" {
  lines: List<Str> = ["a 8", "a/l -> ../b/0", "a/m -> ../c/../a/0", "b 10", "c 10", "x 80"]
  expect after_mending(lines, "0100") == "1110"
  expect after_mending(lines, "1100") == "1110"
}

test "a link leaves part of a branch that it passes only if it still works beside another" {
  lines: List<Str> = ["a 8", "a/l -> ../b/0", "a/m -> ../c/../a/0", "b 10", "c 85", "c/d 1"]
  expect after_mending(lines, "0101") == "1101"
  expect after_mending(lines, "0100") == "0100"
}
