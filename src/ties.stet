// Finds the folders that links tie together.
import graph { UnionFind }
import ./drive { Drive, FolderId, Load }

// Folders whose own files can't be parted, because hard links run between them.
pub data Group { folders: List<FolderId>, load: Load }

// Every folder is in one group, most of them alone. Groups and their folders are in order.
pub fn hard_link_groups(drive: Drive) -> List<Group> {
  var sets = UnionFind.new()
  for name in drive.names { _ = sets.union(name.folder, drive.files[name.file].home) }

  var groups = Map<Size, Group>()
  for folder, load in drive.own_loads() {
    edit group = groups.get_or_insert(sets.find(folder), Group { folders: [], load: Load {} })
    group.folders.push(folder)
    group.load = group.load.plus(load)
  }

  groups.values()
}
