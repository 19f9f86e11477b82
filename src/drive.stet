// What a survey found, as plain values.
import printf

// A position in `Drive.folders`.
pub type FolderId = Size

pub const top: FolderId = 0

// Folders are numbered in the order of a walk, so a folder and all that's below it, its *branch*,
// are the folders from its own number up to `end`.
pub data Folder {
  name: Text,
  parent: FolderId,  // The top is its own parent.
  end: Size,
  problem: Text? = none,  // Why the size of its own files is unknown, if it is.
}

// Anything that isn't a folder. Hard links give one file several names.
pub data File {
  bytes: Size128,
  home: FolderId,   // The folder that holds its first name.
  link_count: Int,  // How many names the system says it has.
  name_count: Size = 1,
}

// One sparse file can be as large as an Int, so totals need more room.
pub type Size128 = i128 where it >= 0

pub data Name {
  folder: FolderId,
  text: Text,
  file: Size,
  target: Text? = none,  // Where it points, if it's a symbolic link.
}

pub type Drive {
  pub readonly folders: List<Folder>,
  pub readonly files: List<File> = [],
  pub readonly names: List<Name> = [],
}

// An amount to move. Each name counts as a file, but a file's bytes count once.
pub data Load { bytes: i128 = 0, files: Int = 0 }

pub fn Load.plus(self, other: Load) -> Load {
  Load { bytes: @bytes + other.bytes, files: @files + other.files }
}

pub fn Load.fits(self, limits: Load) -> Bool { @bytes <= limits.bytes and @files <= limits.files }

pub fn Load.describe(self) -> Text {
  "{describe_bytes(@bytes)} in {describe_count(@files, "file")}"
}

pub fn describe_bytes(bytes: i128) -> Text {
  if Int.of(bytes) is some(size) { printf.format_size(size, :decimal) } else { "over 9.2 EB" }
}

pub fn describe_count(count: Int, noun: Str) -> Text {
  "{count.with_commas()} {noun}{if count == 1 { "" } else { "s" }}"
}

pub fn File.has_unseen_names(self) -> Bool { @name_count < @link_count }

pub fn Drive.new() -> Drive {
  Drive { folders: [Folder { name: "", parent: top, end: 1 }] }
}

pub fn Drive.add_folder(edit self, parent: FolderId, take name: Text) -> FolderId {
  require @folders[parent].end == @folders.size  // Folders have to come in the order of a walk.

  id = @folders.size
  @folders.push(Folder { name, parent, end: id + 1 })
  var above: FolderId = id
  while above != top {
    above = @folders[above].parent
    @folders[above].end = id + 1
  }

  id
}

// Adds a name, and with it `file` unless the name is for a file that's already there.
pub fn Drive.add_name(edit self, take name: Name, file: File) {
  if name.file == @files.size { @files.push(file) } else { @files[name.file].name_count += 1 }
  @names.push(name)
}

// The first problem is the one that's kept.
pub fn Drive.mark_unknown(edit self, folder: FolderId, problem: Str) {
  if @folders[folder].problem is none { @folders[folder].problem = problem }
}

pub fn Drive.is_in_branch(self, folder: FolderId, head: FolderId) -> Bool {
  head <= folder < @folders[head].end
}

pub fn Drive.is_complete(self) -> Bool { @folders.all(folder => folder.problem is none) }

// The load of each folder's own files, without its subfolders.
pub fn Drive.own_loads(self) -> List<Load> {
  var loads = List.filled(@folders.size, Load {})
  for file in @files { loads[file.home].bytes += file.bytes }
  for name in @names { loads[name.folder].files += 1 }
  loads
}

pub fn Drive.total(self) -> Load {
  Load { bytes: @files.sum(file => i128(file.bytes)), files: @names.size }
}

// The folder's path below the top, with a slash after each name. The top's is empty.
pub fn Drive.path(self, folder: FolderId) -> Text {
  var names = List<Str>(), at = folder
  while at != top {
    names.push(@folders[at].name)
    at = @folders[at].parent
  }

  var path = ""
  for name in reverse names { path.add("{name}/") }
  path
}
