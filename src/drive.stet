// What a survey found, as plain values.
import printf

// A position in `Drive.folders`.
pub type FolderId = Size

pub const top: FolderId = 0

// Folders are numbered in the order of a walk, so a folder and all that's below it, its *branch*,
// are the folders from its own number up to `end`.
pub data Folder {
  name: Text,
  parent: FolderId,  // The top is its own parent.
  end: Size,
  problem: Text? = none,  // Why the size of its own files is unknown, if it is.
}

// Anything that isn't a folder. Hard links give one file several names.
pub data File {
  bytes: Size128,
  home: FolderId,   // The folder that holds its first name.
  link_count: Int,  // How many names the system says it has.
  name_count: Size = 1,
}

// One sparse file can be as large as an Int, so totals need more room.
pub type Size128 = i128 where it >= 0

pub data Name {
  folder: FolderId,
  text: Text,
  file: Size,
  target: Text? = none,  // Where it points, if it's a symbolic link.
}

pub type Drive {
  pub readonly folders: List<Folder>,
  pub readonly files: List<File> = [],
  pub readonly names: List<Name> = [],
}
  claim is_tree(@folders)
  claim every name in @names { name.folder < @folders.size and name.file < @files.size }
  claim every file in @files { file.home < @folders.size }
  claim every id, file in @files {
    @names.first_where(name => name.file == id)?.folder == file.home
  }
  claim every id, file in @files { file.name_count == @names.count(name => name.file == id) }

spec fn is_tree(folders: [Folder]) -> Bool {
  folders.size > 0
    and folders[top].parent == top
    and folders[top].end == folders.size
    and (every id in 1..folders.size {
      folders[id].parent < id < folders[id].end <= folders[folders[id].parent].end <= folders.size
    })
    // A folder is below another just if its parent is in that one's branch.
    and every head in 0..folders.size {
      every id in 1..folders.size {
        (head < id < folders[head].end) == (head <= folders[id].parent < folders[head].end)
      }
    }
}

// An amount to move. Each name counts as a file, but a file's bytes count once.
pub data Load { bytes: i128 = 0, files: Int = 0 }

pub fn Load.plus(self, other: Load) -> Load {
  Load { bytes: @bytes + other.bytes, files: @files + other.files }
}

pub fn Load.minus(self, other: Load) -> Load {
  Load { bytes: @bytes - other.bytes, files: @files - other.files }
}

pub fn sum_of(loads: [Load]) -> Load {
  var total = Load {}
  for load in loads { total = total.plus(load) }
  total
}

pub fn Load.fits(self, limits: Load) -> Bool { @bytes <= limits.bytes and @files <= limits.files }

pub fn Load.describe(self) -> Text {
  "{describe_bytes(@bytes)} in {describe_count(@files, "file")}"
}

pub fn describe_bytes(bytes: i128) -> Text {
  if Int.of(bytes) is some(size) { printf.format_size(size, :decimal) } else { "over 9.2 EB" }
}

pub fn describe_count(count: Int, noun: Str) -> Text {
  "{count.with_commas()} {noun}{if count == 1 { "" } else { "s" }}"
}

// Such a name may be outside the drive. It's only called hidden if it's in an unreadable folder.
pub fn File.has_unseen_names(self) -> Bool { @name_count < @link_count }

pub fn Drive.new() -> Drive {
  Drive { folders: [Folder { name: "", parent: top, end: 1 }] }
}

pub fn Drive.add_folder(edit self, parent: FolderId, take name: Text) -> FolderId {
  require @folders[parent].end == @folders.size  // Folders have to come in the order of a walk.

  spec before = @folders
  id = @folders.size
  @folders.push(Folder { name, parent, end: id + 1 })
  var above: FolderId = id
  while above != top {
    invariant @folders.size == id + 1
      and @folders[id].parent == parent
      and @folders[id].end == id + 1
    invariant above == id or (above <= parent and before[above].end == id)
    invariant every other in 0..id {
      if above <= other <= parent < before[other].end {
        before[other].end == id and @folders[other].end == id + 1
      } else {
        @folders[other].end == before[other].end
      }
    }

    above = @folders[above].parent
    @folders[above].end = id + 1
  }

  id
}

// Adds a name, and with it a file unless the name is for one that's already there.
pub fn Drive.add_name(edit self, take name: Name, bytes: Size128, link_count: Int) {
  require name.folder < @folders.size and name.file <= @files.size

  if name.file == @files.size {
    @files.push(File { bytes, home: name.folder, link_count })
  } else {
    @files[name.file].name_count += 1
  }

  @names.push(name)
}

// The first problem is the one that's kept.
pub fn Drive.mark_unknown(edit self, folder: FolderId, problem: Str) {
  if @folders[folder].problem is none { @folders[folder].problem = problem }
}

// Whether `head` is met on the way from `folder` up to the top.
spec fn climbs_to(drive: Drive, folder: Int, head: Int) -> Bool {
  decreases folder

  if not 0 <= folder < drive.folders.size { return false }
  folder == head or (folder != top and climbs_to(drive, drive.folders[folder].parent, head))
}

// Rows and ruled-out dates go by a branch's range, and paths go by parents. The two agree.
pub proof fn a_branch_is_a_range(drive: Drive, folder: Int, head: Int) {
  require 0 <= head < drive.folders.size
  claim climbs_to(drive, folder, head) == (head <= folder < drive.folders[head].end)
  decreases folder

  if 0 < folder < drive.folders.size {
    a_branch_is_a_range(drive, drive.folders[folder].parent, head)
  }
}

pub fn Drive.branch(self, head: FolderId) -> List<FolderId> {
  List.filled_by(@folders[head].end - head, at => head + at)
}

pub fn Drive.is_in_branch(self, folder: FolderId, head: FolderId) -> Bool {
  head <= folder < @folders[head].end
}

pub fn Drive.branch_has_any(self, head: FolderId, folders: [FolderId]) -> Bool {
  folders.any(folder => @is_in_branch(folder, head))
}

pub fn Drive.has_known_size(self, folder: FolderId) -> Bool { @folders[folder].problem is none }

pub fn Drive.is_complete(self) -> Bool { @folders.all(folder => folder.problem is none) }

pub spec fn bytes_in(files: [File], folders: [FolderId]) -> Int {
  claim result >= 0

  files.sum(file => if folders.has(file.home) { file.bytes } else { 0 })
}

pub spec fn files_in(names: [Name], folders: [FolderId]) -> Int {
  claim result >= 0

  names.count(name => folders.has(name.folder))
}

// Whether this is the load of these folders' own files.
pub spec fn Load.is_of(self, drive: Drive, folders: [FolderId]) -> Bool {
  @bytes == bytes_in(drive.files, folders) and @files == files_in(drive.names, folders)
}

pub proof fn loads_add_up(drive: Drive, a: [FolderId], b: [FolderId], both: [FolderId]) {
  require every id in 0..drive.folders.size {
    both.has(id) == (a.has(id) or b.has(id)) and not (a.has(id) and b.has(id))
  }

  claim bytes_in(drive.files, both) == bytes_in(drive.files, a) + bytes_in(drive.files, b)
  claim files_in(drive.names, both) == files_in(drive.names, a) + files_in(drive.names, b)
}

// The load of each folder's own files, without its subfolders.
pub fn Drive.own_loads(self) -> List<Load> {
  claim result.size == @folders.size
  claim every id, load in result { load.is_of(self, [id]) }

  var loads = List.filled(@folders.size, Load {})
  for at, file in @files {
    invariant every id, load in loads {
      load.bytes == bytes_in(@files[..at], [id]) and load.files == 0
    }

    loads[file.home].bytes += file.bytes
  }

  for at, name in @names {
    invariant every id, load in loads {
      load.bytes == bytes_in(@files, [id]) and load.files == files_in(@names[..at], [id])
    }

    loads[name.folder].files += 1
  }

  loads
}

pub fn Drive.total(self) -> Load {
  Load { bytes: @files.sum(file => i128(file.bytes)), files: @names.size }
}

// The folder's path below the top, with a slash after each name. The top's is empty.
pub fn Drive.path(self, folder: FolderId) -> Text {
  var names = List<Str>(), at = folder
  while at != top {
    names.push(@folders[at].name)
    at = @folders[at].parent
  }

  var path = ""
  for name in reverse names { path.add("{name}/") }
  path
}
