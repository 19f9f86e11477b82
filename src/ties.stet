// Finds the folders that links tie together.
import graph { UnionFind }
import ./drive { Drive, FolderId, Load }
import ./routes { Destination, Router }

// Folders whose own files can't be parted, because hard links run between them.
pub data Group { folders: List<FolderId>, load: Load }

// Every folder is in one group, most of them alone. Groups and their folders are in order.
pub fn hard_link_groups(drive: Drive) -> List<Group> {
  var sets = UnionFind.new()
  for name in drive.names { _ = sets.union(name.folder, drive.files[name.file].home) }

  var groups = Map<Size, Group>()
  for folder, load in drive.own_loads() {
    edit group = groups.get_or_insert(sets.find(folder), Group { folders: [], load: Load {} })
    group.folders.push(folder)
    group.load = group.load.plus(load)
  }

  groups.values()
}

// What has to be on the same side of the move for a symbolic link to work: the own files of
// `folders`, which include the link's, and all of a branch if the link leads to a folder.
pub data Needs { folders: List<FolderId>, branch: FolderId? }

// `name` is a position in `Drive.names`.
pub data Link { name: Size, destination: Destination, needs: Needs }

pub fn symbolic_links(drive: Drive, router: Router) -> List<Link> {
  var links = List<Link>()
  for at, name in drive.names {
    route = router.follow(name.folder, name.target else continue)
    var needs = Needs { folders: route.through, branch: none }
    match route.destination {
      :file(folder) | :unread(folder) => _ = needs.folders.push_unique(folder)
      :folder(folder) => needs.branch = folder
      :outside => {}
      :nowhere => needs.folders = [name.folder]  // No plan can break it any further.
    }

    needs.folders.sort()
    links.push(Link { name: at, destination: route.destination, needs })
  }

  links
}

// The links that have the same needs.
pub data Tie { needs: Needs, link_count: Int }

// Returns the ties that have the most links first.
pub fn symbolic_ties(links: [Link]) -> List<Tie> {
  var counts = Map<Needs, Int>()
  for link in links {
    if link.needs.folders.size > 1 or link.needs.branch is not none { counts.increment(link.needs) }
  }

  counts.map((needs, link_count) => Tie { needs, link_count }).sorted_by(tie => -tie.link_count)
}
