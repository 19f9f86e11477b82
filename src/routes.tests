import ./samples { folder_at, surveyed }

const sample: List<Str> = ["a/f 1", "b/c/f 1", "d/to_c -> ../b/c", "d/loop -> loop", "locked ?"]

// Where a link in a/ would lead, and the other folders that it would rely on.
fn route(path: Str, lines: [Str] = sample, aliases: [Text] = ["/mnt/shared/"]) -> Text {
  drive = surveyed(lines)
  found = Router.new(drive, "/srv/drive", aliases).follow(folder_at(drive, "a/"), path)
  var text: Text = match found.destination {
    :file(folder) => "file in {drive.path(folder)}"
    :folder(folder) => "folder {drive.path(folder)}"
    :unread(folder) => "unread {drive.path(folder)}"
    :outside => "outside"
    :nowhere => "nowhere"
  }

  for folder in found.through[1..] { text.add(" through {drive.path(folder)}") }
  for folder in found.passed { text.add(" past {drive.path(folder)}") }
  text
}

test "a relative path starts at the link's folder" {
  expect route("f") == "file in a/" and route("..//b/./c/f") == "file in b/c/"
  expect route("../b/") == "folder b/" and route(".") == "folder a/"
}

test "an absolute path comes in by the drive's real path or an alias" {
  expect route(each("/srv/drive/b/c/f", "/mnt/shared/b/c/f", "/../srv/drive/b/c/f"))
    == "file in b/c/"
  expect route(each("/srv/drive2/b", "/srv", "/", "../../other")) == "outside"
}

table Step | text: Str {
  srv      | "/srv"
  drive    | "/drive"
  mnt      | "//mnt/."
}

test "each address leads to the top, whatever other ones there are" (
  drawn: List<(Bool, Step, List<Step>)>,
) {
  aliases = drawn.first_items(3).map(((is_roundabout, first, rest)) => {
    start = if is_roundabout { "/bin/.." } else { "" }
    start + first.text + rest.first_items(2).map(step => step.text).join("")
  })

  for address in aliases + ["/srv/drive", "../../drive"] {
    expect route("{address}/b/c/f", ["a/", "b/c/f 1"], aliases) == "file in b/c/"
  }

  expect route("../../other", ["a/"], aliases) == "outside"
}

test "the root can be an alias" {
  expect route(each("/b/c/f", "/srv/drive/b/c/f"), aliases: ["/"]) == "file in b/c/"
}

test "an alias doesn't hide what the real path leads to" {
  expect route("/srv/drive/b/c/f", aliases: ["/srv/drive/b"]) == "file in b/c/"
}

test "a path can leave the drive and come back" { expect route("../../drive/b") == "folder b/" }

test "a path relies on the links along it, and .. goes up from where they lead" {
  expect route("../d/to_c/f") == "file in b/c/ through d/"
  expect route("../d/to_c/..") == "folder b/ through d/ past b/c/"
}

test "a folder that's left again isn't noted if one below it is" {
  expect route("../b/c/../../a/f") == "file in a/ past b/c/"
}

test "a missing name, a loop and a file used as a folder lead nowhere" {
  expect route(each("missing", "missing/../f", "f/", "f/../f")) == "nowhere"
  expect route("../d/loop") == "nowhere through d/"
}

test "a name in an unreadable folder may exist" {
  expect route("../locked/x/y") == "unread locked/"
}

test "forty links are followed, and no more" {
  var lines: List<Text> = ["a/0 1"]
  for n in 1..=40 { lines.push("a/{n} -> {n - 1}") }
  borrowed = lines.map(line => line[..])
  expect route("39", borrowed) == "file in a/" and route("40", borrowed) == "nowhere"
}
