// Follows a path through a surveyed drive as Linux would, and notes the folders that it relies on.
// It works on the survey alone, so it never leaves the drive or waits for another machine.
import ./drive { Drive, FolderId, top }

// Linux gives up on a path that takes more symbolic links than this.
const max_links = 40

pub type Destination =
  | file(in_folder: FolderId)
  | folder(FolderId)
  | unread(FolderId)  // The path goes on in a folder that the survey couldn't read.
  | outside
  | nowhere

// `through` has the first folder and those that hold links on the way. `passed` has others that the
// path leaves again by `..`, which only have to exist.
pub data Route { through: List<FolderId>, passed: List<FolderId>, destination: Destination }

type Entry = folder(FolderId) | file | link(target: Str)
type Position = inside(FolderId) | outside(path: List<Str>)

pub type Router {
  drive: read Drive,
  entries: Map<(FolderId, Str), Entry>,
  // The absolute paths that lead to the top, as lists of names. The first is its real path.
  addresses: List<List<Str>>,
}

pub fn Router.new(drive: Drive, real_path: Str, aliases: [Text]) -> Router {
  var entries = Map<(FolderId, Str), Entry>()
  for id, folder in drive.folders {
    if id != top { entries[(folder.parent, folder.name[..])] = :folder(id) }
  }

  for name in drive.names {
    entries[(name.folder, name.text[..])] = if name.target is some(target) {
      :link(target)
    } else {
      :file
    }
  }

  real = names_in(real_path)
  var addresses: List<List<Str>> = [real]
  for alias in aliases {
    address = names_in(alias)
    hides_entry = names_after(real, address) is some([name, ..]) and entries.has((top, name))
    if not hides_entry { addresses.push(address) }
  }

  Router { drive, entries, addresses }
}

// An empty step or a dot stays where it is.
fn is_move(step: Str) -> Bool { step != "" and step != "." }

fn names_in(path: Str) -> List<Str> {
  var names = List<Str>()
  for step in path.split('/').filter(is_move) {
    if step == ".." { _ = names.pop() } else { names.push(step) }
  }

  names
}

// The rest of `path`, if it begins with `start`.
fn names_after(start: [Str], path: [Str]) -> [Str]? {
  if path.first_items(start.size) == start { path[start.size..] } else { none }
}

// Follows `path` as if it were the target of a link in `start`.
pub fn Router.follow(self, start: FolderId, path: Str) -> Route {
  var through: List<FolderId> = [start], passed = List<FolderId>(), link_count = 1
  var steps = path.split('/').list().reversed(), position = @start_of(path, start, steps)
  while steps.pop() is some(step) {
    if not is_move(step) { continue }
    folder = match position {
      :inside(id) => id
      :outside(place) => {
        position = @step_outside(place, step, steps)
        continue
      }
    }

    if step == ".." {
      // A folder exists wherever something below it does.
      if not @drive.branch_has_any(folder, through) and not @drive.branch_has_any(folder, passed) {
        passed.push(folder)
      }

      position = @above(folder)
      continue
    }

    match @entries.get((folder, step)) {
      some(:folder(child)) => position = :inside(child)
      some(:file) => {
        return Route {
          through,
          passed,
          destination: if steps.is_empty() { :file(folder) } else { :nowhere },
        }
      }
      some(:link(target)) => {
        link_count += 1
        if link_count > max_links { return Route { through, passed, destination: :nowhere } }
        through.push_unique(folder)
        steps.append(target.split('/').list().reversed())
        position = @start_of(target, folder, steps)
      }
      none => {
        return Route {
          through,
          passed,
          destination: if @drive.has_known_size(folder) { :nowhere } else { :unread(folder) },
        }
      }
    }
  }

  Route {
    through,
    passed,
    destination: if position is :inside(folder) { :folder(folder) } else { :outside },
  }
}

// Here and below, `steps` is the rest of the path, with the next step last.
fn Router.start_of(self, path: Str, folder: FolderId, steps: [Str]) -> Position {
  if path.starts_with("/") { @locate([], steps) } else { :inside(folder) }
}

fn Router.above(self, folder: FolderId) -> Position {
  if folder != top { return :inside(@drive.folders[folder].parent) }
  real = @addresses[0]
  if real.is_empty() { :inside(top) } else { :outside(real[..real.size - 1]) }
}

// Outside the drive there's only the spelling to go by. Going up never leads back in.
fn Router.step_outside(self, take path: List<Str>, step: Str, steps: [Str]) -> Position {
  if step == ".." {
    _ = path.pop()
    return :outside(path)
  }

  path.push(step)
  @locate(path, steps)
}

// A path comes in by the longest address that it spells.
fn Router.locate(self, take path: List<Str>, steps: [Str]) -> Position {
  is_entrance = @addresses.has(path) and not @addresses.any(address => {
    names_after(path, address) is some(rest)
      and not rest.is_empty()
      and steps.reversed().filter(is_move).first_items(rest.size) == rest
  })

  if is_entrance { :inside(top) } else { :outside(path) }
}
