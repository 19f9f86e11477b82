// Examples of what the planner decides. random_plans/ tries it on made-up drives.
import ./calendar { Days, Weekend, saturday }
import ./drive { Load, Name, top }
import ./rules { Ban, Promises }
import ./samples { folder_at, links_of, surveyed }
import ./ties

// Plans for weekends of 100 bytes, counted from 0, and says where each folder that
// holds a file or can't move is placed. A ban is a folder and a weekend. `promised` has the same
// form as the result, and so has `moved`.
fn planned(
  lines: [Str],
  weekends: Int = 50,
  bans: [(Str, Int)] = [],
  files: Int = 4,
  promised: Str = "",
  moved: Str = "",
  left_out: [Str] = [],
) -> Text {
  drive = surveyed(lines)
  terms = Terms {
    limits: Load { bytes: 100, files },
    dates: Days { first: 0, last: 7 * weekends },
    bans: bans.map(((path, weekend)) => Ban {
      folder: folder_at(drive, path),
      days: Days { first: saturday(weekend), last: saturday(weekend) },
    }),
    keeps_a_plan: not promised.is_empty() or not moved.is_empty(),
    promises: weekends_by_folder(drive, "{promised} {moved}"),
    moved: weekends_by_folder(drive, moved),
    left_out: left_out.map(path => folder_at(drive, path)),
  }

  loads = drive.own_loads()
  var words = List<Text>()
  for id, place in plan(drive, ties.hard_link_groups(drive), links_of(drive), terms) {
    match place {
      :moves(weekend) => if loads[id].files > 0 { words.push("{drive.path(id)}{weekend}") }
      :moved(_) => words.push("{drive.path(id)}moved")
      :left_out => words.push("{drive.path(id)}left_out")
      :stays(reason) => words.push("{drive.path(id)}{reason.name}")
    }
  }

  words.join(" ")
}

fn weekends_by_folder(drive: Drive, words: Str) -> Promises {
  Map.of(words.words().list(), word => {
    (path, some(digits)) = word.cut_last('/') else panic("no folder in {word}")
    (folder_at(drive, "{path}/"), Weekend(digits.to_int() else panic("no weekend in {word}")))
  })
}

// Limits and hard links.

test "the largest pieces go first, and smaller ones fill the gaps" {
  expect planned(["a/f 30", "b/f 40", "c/f 60", "d/f 70"]) == "a/0 b/1 c/1 d/0"
}

test "a weekend is limited in files as well as in bytes" {
  expect planned(["a/1 0", "a/2 0", "a/3 0", "b/1 0", "b/2 0", "c/1 0"]) == "a/0 b/1 c/0"
}

test "a chain of hard links keeps its folders together" {
  expect planned(["a/f 10", "b/f = a/f", "b/g 10", "c/g = b/g", "d/f 90"]) == "a/0 b/0 c/0 d/1"
}

test "files as large as Linux allows don't overflow a total" {
  var drive = Drive.new()
  for file, name in ["a", "b", "b2"] {
    folder = if name == "b2" { 2 } else { drive.add_folder(top, name) }
    drive.add_name(Name { folder, text: name, file }, bytes: Int.max_value(), link_count: 1)
  }

  limits = Load { bytes: Int.max_value(), files: Int.max_value() }
  terms = Terms { limits, dates: Days { first: 0, last: 99 } }
  expect plan(drive, ties.hard_link_groups(drive), [], terms)
    == [:moves(0), :moves(0), :stays(:too_large)]
  expect drive.total().describe() == "over 9.2 EB in 3 files"
}

// What can't move.

test "a folder that's too large stays, but its subfolders can move" {
  expect planned(["a/f 101", "a/b/f 100"]) == "a/too_large a/b/0"
}

test "folders that are too large together all stay" {
  expect planned(["a/f 60", "a/s 0", "b/f 60", "b/s = a/s"])
    == "a/too_large_together b/too_large_together"
}

test "a folder of unknown size stays, and the files around it move" {
  expect planned(["a/f 1", "a/b ?", "a/c/f 1"]) == "a/0 a/b/unknown_size a/c/0"
}

test "a folder that's tied to one of unknown size stays" {
  var drive = surveyed(["a/f 1", "b/f = a/f"])
  drive.mark_unknown(2, "partly read")
  terms = Terms { limits: Load { bytes: 9, files: 9 }, dates: Days { first: 0, last: 9 } }
  expect plan(drive, ties.hard_link_groups(drive), links_of(drive), terms)
    == [:moves(0), :stays(:tied_to_unknown), :stays(:unknown_size)]
}

test "a file isn't parted from a name that's hidden in an unreadable folder" {
  expect planned(["a/f 1", "b/f = a/f", "b ?", "c/f 1"]) == "a/hidden_names b/unknown_size c/0"
}

test "a name that can only be outside the drive holds nothing back" {
  expect planned(["a/f 1", "../f = a/f"]) == "a/0"
}

// Dates.

test "a ban on the top closes a weekend, and one on a folder covers its branch" {
  expect planned(["a/f 60", "b/f 60"], bans: [("", 1)]) == "a/0 b/2"
  expect planned(["a/x/f 70", "b/f 60"], bans: [("a/", 0)]) == "a/x/1 b/0"
}

test "tied folders need a weekend that suits them all" {
  lines = ["a/f 1", "b/f = a/f"]
  bans = [("a/"[..], 0), ("b/"[..], 1)]
  expect planned(lines, 3, bans) == "a/2 b/2"
  expect planned(lines, 2, bans) == "a/no_open_weekend b/no_open_weekend"
}

test "a folder with few open weekends chooses before a larger one" {
  expect planned(["a/f 90", "b/f 60"], 2, [("b/", 1)]) == "a/1 b/0"
}

test "what doesn't fit before the last date stays" {
  expect planned(["a/f 90", "b/f 80", "c/f 10"], 1) == "a/0 b/no_room c/0"
}

// Branches.

test "a branch that fits stays whole, even where its parts would fill gaps" {
  expect planned(["a/x/f 30", "a/y/f 30", "b/f 70", "c/f 70"]) == "a/x/2 a/y/2 b/0 c/1"
}

test "an oversized branch is split no further than it has to be" {
  expect planned(["a/f 10", "a/x/1/f 30", "a/x/2/f 30", "a/y/f 65"]) == "a/0 a/x/1/1 a/x/2/1 a/y/0"
}

test "a branch is split if a hard link ties it to too much" {
  expect planned(["a/x/f 50", "a/y/f 30", "b/f 40", "b/g = a/x/f"]) == "a/x/0 a/y/1 b/0"
}

test "a branch waits for a weekend that suits all of it" {
  expect planned(["a/f 1", "b/f 1"], bans: [("b/", 0)]) == "a/1 b/1"
}

test "a branch is split if no weekend suits all of it" {
  expect planned(["a/f 1", "b/f 1"], 2, [("a/", 1), ("b/", 0)]) == "a/0 b/1"
}

test "a branch that finds no room before the last date is split to fill the gaps" {
  expect planned(["a/x/f 30", "a/y/f 30", "b/f 70", "c/f 70"], 2) == "a/x/0 a/y/1 b/0 c/1"
}

// Symbolic links.

test "a symbolic link keeps its folder with its target's" {
  expect planned(["a/f 30", "a/l -> ../b/f", "b/f 30", "c/f 60"]) == "a/0 b/0 c/1"
}

test "a link to a folder keeps it with that whole branch" {
  expect planned(["a/l -> ../b", "b/x/f 40", "b/y/f 40", "c/f 90"]) == "a/1 b/x/1 b/y/1 c/0"
}

test "a link that passes a folder is kept with some part of that branch" {
  lines: List<Str> = ["a/f 20", "a/l -> ../b/../a/f", "b/f 90", "b/sub/f 10"]
  expect planned(lines) == "a/1 b/0 b/sub/1"
}

test "a link matters more than a whole branch" {
  expect planned(["a/x/f 40", "a/y/f 50", "b/f 30", "b/l -> ../a/x/f"]) == "a/x/0 a/y/1 b/0"
}

test "a link gives way to the limits, and holds nothing back" {
  expect planned(["a/f 60", "a/l -> ../b/f", "b/f 60"]) == "a/0 b/1"
  expect planned(["a/l -> ../b/f", "b ?"]) == "a/0 b/unknown_size"
}

test "a link to a folder that can't be kept doesn't cost another link" {
  lines: List<Str> = ["a/f 60", "a/l -> ../b", "b/x/f 40", "b/y/f 40", "c/f 50", "c/l -> ../b/x/f"]
  expect planned(lines) == "a/1 b/x/0 b/y/2 c/0"
}

test "a link that can't be kept with a folder that it passes doesn't cost another link" {
  lines: List<Str> = ["a/f 30", "a/l -> ../b/../c/f", "b/f 99", "c/f 40", "d/f 50", "d/l -> ../c/f"]
  expect planned(lines) == "a/2 b/0 c/1 d/1"
}

test "a branch that one link couldn't join is still kept whole for a link inside it" {
  branch: List<Str> = ["b/x/f 40", "b/x/l -> ..", "b/y/f 40"]
  others: List<Str> = ["a/f 60", "a/l -> ../b", "c/f 50", "c/l -> ../b/y/f"]
  expect planned(branch + others) == "a/1 b/x/0 b/y/0 c/2"
}

test "the tie with more links wins" {
  lines: List<Str> = ["a/f 60", "b/f 60", "c/1 -> ../a/f", "c/2 -> ../b/f", "c/3 -> ../b/f"]
  expect planned(lines) == "a/1 b/0 c/0"
}

test "a branch that's split for want of room keeps its links" {
  lines: List<Str> = ["a/x/f 10", "a/y/f 9", "a/y/l -> ../x/f", "a/z/f 28", "b/f 60", "c/f 70"]
  expect planned(lines, 2) == "a/x/0 a/y/0 a/z/1 b/1 c/0"
}

const tight: List<Str> = ["b/f 75", "q/l -> ../p/f", "x/1/f 45", "x/2/f 15", "z/f 10"]

// With x whole, p finds no room. Packed without regard to the link, both weekends end up full with
// q apart from p, and no move would mend that.
test "a branch is split to meet the last date before a link is parted" {
  expect planned(tight + ["p/f 45", "q/f 4"], 2, files: 99) == "b/0 p/1 q/1 x/1/1 x/2/0 z/0"
}

test "a branch is split before a link is parted, even if parting it would make everything fit" {
  expect planned(tight + ["p/f 40", "q/f 9"], 2, files: 99) == "b/0 p/1 q/1 x/1/1 x/2/0 z/0"
}

// These each have one weekend of three, and leave 12, 20 and 6 bytes for the rest.
const fillers: List<Str> = ["x/f 88", "y/f 80", "z/f 94"]

const filler_bans: List<(Str, Int)> = [
  ("x/", 1),
  ("x/", 2),
  ("y/", 0),
  ("y/", 2),
  ("z/", 0),
  ("z/", 1),
]

// At first p is packed where s could have gone, since it finds no room together with q and r.
test "the room that keeping a link frees goes to a folder that had none" {
  chain: List<Str> = ["p/f 10", "q/f 4", "q/l -> ../p/f", "r/f 19", "r/l -> ../q/f"]
  pair: List<Str> = ["s/f 9", "t/l -> ../s/f"]
  bans: List<(Str, Int)> = [("p/", 2), ("q/", 0), ("q/", 2), ("s/", 1), ("t/", 0), ("t/", 1)]
  expect planned(fillers + chain + pair, 3, filler_bans + bans)
    == "p/1 q/1 r/no_room s/0 t/2 x/0 y/1 z/2"
}

// Promises, and new folders beside them.

test "promises come before few weekends, whole branches and links" {
  lines: List<Str> = ["a/x/f 1", "a/y/f 1", "b/l -> ../a/x/f"]
  expect planned(lines, promised: "a/x/3 a/y/1 b/7") == "a/x/3 a/y/1 b/7"
}

test "a promise comes before room for another folder" {
  expect planned(["a/f 20", "b/f 90"], 2, [("b/", 1)], promised: "a/0") == "a/0 b/no_room"
}

test "folders that hard links tie share the latest of their promises, or else have none" {
  lines: List<Str> = ["a/f 1", "b/f = a/f", "c/f = a/f"]
  expect planned(lines, promised: each("a/2 b/4", "a/4 b/2")) == "a/4 b/4 c/4"
  expect planned(lines, bans: [("c/", 4)], promised: "a/2 b/4") == "a/0 b/0 c/0"
}

test "a promise isn't kept if its weekend is past, ruled out or after the last date" {
  expect planned(["a/f 1"], 5, [("a/", 3)], promised: each("a/-1", "a/3", "a/5")) == "a/0"
}

test "a folder that can't be placed takes no room from other promises" {
  expect planned(["a/f 101", "b/f 100", "c ?"], promised: "a/1 b/1 c/1")
    == "a/too_large b/1 c/unknown_size"
}

test "a new folder joins its link's other end, or else its branch, if there's room" {
  lines: List<Str> = ["a/f 60", "b/f 60", "c/f 60", "c/new/f 9"]
  promised = "a/0 b/1 c/2"
  expect planned(lines, promised: promised) == "a/0 b/1 c/2 c/new/2"
  expect planned(lines + ["c/new/l -> /srv/drive/b/f"], promised: promised) == "a/0 b/1 c/2 c/new/1"
  expect planned(lines + ["d/f 35"], promised: "{promised} d/2") == "a/0 b/1 c/2 c/new/0 d/2"
}

test "a new branch stays whole if there's only room for a part of it beside its parent" {
  lines: List<Str> = ["a/f 10", "a/new/x/f 20", "a/new/y/f 20", "b/f 60"]
  expect planned(lines, promised: "a/0 b/0") == "a/0 a/new/x/1 a/new/y/1 b/0"
}

test "a new folder leaves its branch if its room is needed to meet the last date" {
  lines: List<Str> = ["a/f 10", "a/new/f 20", "b/f 70", "c/f 80"]
  expect planned(lines, 2, promised: "a/0 b/1") == "a/0 a/new/1 b/1 c/0"
}

// What has moved.

test "limits and dates don't apply to what has moved, and it takes no room" {
  lines: List<Str> = ["a/f 500", "b/f = a/f", "c/f 100"]
  expect planned(lines, 1, [("a/", 0)], moved: "a/-1 b/-1") == "a/moved b/moved c/0"
}

test "a folder that has moved isn't fetched back for a link or a branch" {
  lines: List<Str> = ["a/f 1", "a/x/f 1", "b/l -> ../a/f"]
  expect planned(lines, moved: "a/-1") == "a/moved a/x/0 b/0"
}

test "a moved folder isn't held back for a name that may be in an unreadable folder" {
  expect planned(["a/f 1", "b/f = a/f", "b ?"], moved: "a/-1") == "a/moved b/unknown_size"
}

// What's left out.

test "a branch that's left out takes no room, whatever its size" {
  lines: List<Str> = ["a/f 60", "a/x/f 101", "a/y ?", "ab/f 50", "c/f 50"]
  expect planned(lines, 1, left_out: ["a/x/", "a/", "a/"])
    == "a/left_out a/x/left_out a/y/left_out ab/0 c/0"
}

test "a left-out folder holds back what hard links tie to it, however indirectly" {
  lines = ["a/f 1", "b/f = a/f", "b/g 1", "c/g = b/g", "d/f 1"]
  expect planned(lines, left_out: ["a/"]) == "a/left_out b/tied_to_left_out c/tied_to_left_out d/0"
  expect planned(lines, left_out: ["c/"]) == "a/tied_to_left_out b/tied_to_left_out c/left_out d/0"
}

test "an unreadable left-out folder holds back a file that may have a name in it" {
  expect planned(["a/f 1", "b/f = a/f", "b ?"], left_out: ["b/"]) == "a/hidden_names b/left_out"
}

test "a symbolic link neither takes a left-out folder along nor stays for it" {
  link = each("a/l -> ../b/f", "a/l -> ../b", "b/l -> ../a/f")
  expect planned(["a/f 1", "b/f 1", link], left_out: ["b/"]) == "a/0 b/left_out"
}

test "a left-out folder's promise takes no room from others, and what has moved stays moved" {
  lines = ["a/f 20", "b/f 90"]
  expect planned(lines, promised: "a/1 b/1", left_out: ["b/"]) == "a/1 b/left_out"
  expect planned(lines, moved: "a/-1", left_out: [""]) == "left_out a/moved b/left_out"
}

// What leaves a weekend that its promises overfill.

const all_first = "a/0 b/0 c/0 d/0"

test "if one folder's leaving an overfull weekend is enough, only the smallest such leaves" {
  lines = ["a/f 60", "b/f 30", "c/f 15", "d/f 15"]
  expect planned(lines, promised: all_first) == "a/0 b/1 c/0 d/0"
}

test "the folder that leaves an overfull weekend has to bring it under both limits" {
  lines = ["a/f 70", "b/1 10", "b/2 10", "b/3 10", "c/1 1", "c/2 1", "d/f 9"]
  expect planned(lines, files: 5, promised: all_first) == "a/0 b/1 c/0 d/0"
}

test "the folder that leaves an overfull weekend breaks no link, if there's such a one" {
  lines: List<Str> = ["a/f 20", "b/f 30", "c/f 50", "d/"]
  link = each("a/l -> ../b/f", "b/l -> ../a", "a/l -> ../b/../a/f")
  expect planned(lines + [link], files: 99, promised: all_first) == "a/0 b/0 c/1"
}

test "a link that's broken anyway doesn't hold a folder on its weekend" {
  lines: List<Str> = ["a/f 20", "a/l -> ../d/f", "b/f 30", "c/f 50", "d/f 99"]
  expect planned(lines, files: 99, promised: "a/0 b/0 c/0 d/1") == "a/2 b/0 c/0 d/1"
}

test "links by way of a new folder count in choosing what leaves an overfull weekend" {
  lines: List<Str> = ["a/f 21", "b/f 30", "c/f 50", "n/1 -> ../a/f", "n/2 -> ../b/f"]
  expect planned(lines, files: 99, promised: "a/0 b/0 c/0") == "a/0 b/0 c/1 n/0"
}

test "a folder leaves with a new one that links to it, if they can't both stay" {
  lines: List<Str> = ["a/f 30", "b/f 25", "c/f 50", "n/f 60", "n/l -> ../a/f"]
  expect planned(lines, files: 99, promised: "a/0 b/0 c/0") == "a/1 b/0 c/0 n/1"
}

test "a folder that has no other weekend is the last to leave" {
  expect planned(["a/f 30", "b/f 80"], 2, [("a/", 1)], promised: "a/0 b/0") == "a/0 b/1"
}

test "if no one folder's leaving an overfull weekend is enough, the largest leave" {
  lines = ["a/f 90", "b/f 80", "c/f 50", "d/f 50"]
  expect planned(lines, promised: all_first) == "a/1 b/2 c/0 d/0"
}
