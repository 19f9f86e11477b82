// Finds the folders that links tie together.
import graph { UnionFind }
import ./drive { Drive, FolderId, Load, loads_add_up }
import ./routes { Destination, Router }
import ./rules { Place, move_together, shared_files_move_together }

// Folders whose own files can't be parted, because hard links run between them.
pub data Group { folders: List<FolderId>, load: Load }

// Each file has all of its names in these folders, or none.
pub spec fn parts_no_file(drive: Drive, folders: [FolderId]) -> Bool {
  every name in drive.names {
    folders.has(name.folder) == folders.has(drive.files[name.file].home)
  }
}

// No plan could part these two folders without parting the names of a file.
pub spec fn are_tied(drive: Drive, a: Int, b: Int) -> Bool {
  every places: List<Place> {
    if shared_files_move_together(drive, places) { move_together(places, a, b) }
  }
}

pub spec fn is_group(drive: Drive, group: Group) -> Bool {
  group.folders.size > 0
    and (every at in 1..group.folders.size { group.folders[at - 1] < group.folders[at] })
    and group.load.is_of(drive, group.folders)
    and parts_no_file(drive, group.folders)
    and every id in group.folders {
      id < drive.folders.size and are_tied(drive, id, group.folders[0])
    }
}

pub spec fn are_groups(drive: Drive, groups: [Group]) -> Bool {
  (every group in groups { is_group(drive, group) })
    and (every id in 0..drive.folders.size {
      any group in groups { group.folders.has(id) }
    })
    and every later in 0..groups.size {
      every earlier in 0..later {
        every id in groups[earlier].folders { not groups[later].folders.has(id) }
      }
    }
}

// Every folder is in one group, most of them alone. Groups and their folders are in order.
pub fn hard_link_groups(drive: Drive) -> List<Group> {
  claim are_groups(drive, result)

  firsts = first_tied_folders(drive)
  var groups = Map<Size, Group>()
  for folder, load in drive.own_loads() {
    invariant every id in 0..folder {
      groups.get(firsts[id]) is some(group) and group.folders.has(id)
    }

    invariant every first, group in groups { group.folders.first() == first }
    invariant every first, group in groups {
      every id in group.folders { id < folder and firsts[id] == first }
    }

    invariant every _, group in groups {
      every at in 1..group.folders.size { group.folders[at - 1] < group.folders[at] }
    }

    invariant every _, group in groups { group.load.is_of(drive, group.folders) }

    edit group = groups.get_or_insert(firsts[folder], Group { folders: [], load: Load {} })
    proof loads_add_up(drive, group.folders, [folder], group.folders + [folder])
    group.folders.push(folder)
    group.load = group.load.plus(load)
  }

  groups.values()
}

// For each folder, the first one that hard links tie it to, which may be itself.
fn first_tied_folders(drive: Drive) -> List<FolderId> {
  claim result.size == drive.folders.size
  claim every id, first in result {
    first <= id and result[first] == first and are_tied(drive, id, first)
  }

  claim every name in drive.names { result[name.folder] == result[drive.files[name.file].home] }

  var sets = UnionFind.new()
  for name in drive.names {
    invariant every id in 0..drive.folders.size {
      first = sets.smallest_in_set(id)
      0 <= first <= id and sets.smallest_in_set(first) == first and are_tied(drive, id, first)
    }

    _ = sets.union(name.folder, drive.files[name.file].home)
  }

  sets.labels(drive.folders.size)
}

// What has to be on the same side of the move for a symbolic link to work: the own files of
// `folders`, which include the link's, all of a branch if the link leads to a folder, and any
// part of each branch in `passed`, whose head the link's path only enters and leaves.
pub data Needs { folders: List<FolderId>, branch: FolderId? = none, passed: List<FolderId> = [] }

// `name` is a position in `Drive.names`.
pub data Link { name: Size, destination: Destination, needs: Needs }

pub fn symbolic_links(drive: Drive, router: Router) -> List<Link> {
  var links = List<Link>()
  for at, name in drive.names {
    route = router.follow(name.folder, name.target else continue)
    var needs = Needs { folders: route.through }
    match route.destination {
      :file(folder) | :unread(folder) => _ = needs.folders.push_unique(folder)
      :folder(folder) => needs.branch = folder
      :outside => {}
      :nowhere => needs.folders = [name.folder]  // No plan can break it any further.
    }

    if route.destination is not :nowhere {
      needs.passed = route.passed.filter(head => not needs.reaches_into(drive, head)).sorted()
    }

    needs.folders.sort()
    links.push(Link { name: at, destination: route.destination, needs })
  }

  links
}

// Whether the folders or the branch that are needed include some part of `head`'s branch.
fn Needs.reaches_into(self, drive: Drive, head: FolderId) -> Bool {
  if drive.branch_has_any(head, @folders) { return true }
  @branch is some(target) and (drive.is_in_branch(target, head) or drive.is_in_branch(head, target))
}

fn Needs.ties_folders(self) -> Bool {
  @folders.size > 1 or @branch is not none or not @passed.is_empty()
}

// The links that have the same needs.
pub data Tie { needs: Needs, link_count: Int }

// Returns the ties that have the most links first.
pub fn symbolic_ties(links: [Link]) -> List<Tie> {
  var counts = Map<Needs, Int>()
  for link in links {
    if link.needs.ties_folders() { counts.increment(link.needs) }
  }

  counts.map((needs, link_count) => Tie { needs, link_count }).sorted_by(tie => -tie.link_count)
}
