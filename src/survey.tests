import file_details
import system { FakeDisk }
import ./drive { Load }
import ./samples { folder_at, make_drive, surveyed }

fn unknown_folders(drive: Drive) -> List<Text> {
  var paths = List<Text>()
  for id, folder in drive.folders {
    if folder.problem is not none { paths.push(drive.path(id)) }
  }

  paths
}

test "folders are numbered so that a branch is a range" {
  drive = surveyed(["b/", "a/y/", "a/x/deep/"])
  expect drive.folders.map(folder => folder.name) == ["", "a", "x", "deep", "y", "b"]
  expect drive.folders.map(folder => folder.end) == [6, 5, 4, 4, 5, 6]
  expect drive.path(3) == "a/x/deep/"
}

test "a file belongs to the folder that holds it, even after a subfolder" {
  drive = surveyed(["a/1 5", "a/m/f 7", "a/z 6", "z 1"])
  expect drive.own_loads()
    == [Load { bytes: 1, files: 1 }, Load { bytes: 11, files: 2 }, Load { bytes: 7, files: 1 }]
}

test "each name of a file counts, and its bytes count once" {
  drive = surveyed(["a/f 10", "b/g = a/f", "c/f 3", "../outside = c/f"])
  expect drive.total() == Load { bytes: 13, files: 3 }
  expect drive.files.map(file => file.has_unseen_names()) == [false, true]
}

// Gives every file the same inode number, as the first file on each of several disks may have, or
// as files that replace each other do. Each look at a file finds it written `pace` seconds later.
type OneInode { pace: Int = 0, seconds: Int = 0 }

OneInode is FileInfo {
  forward stat_of,
    id_of,
    open_parent,
    read_folder,
    read_names,
    read_link_in,
    disk_space,
    get_attribute,
    read_attributes,
    check_access,
    has_writer_in,
    real_path_of,
    take_cause,
    forget_causes,
    are_new_files_private

  fn stat(edit self, at: system.At, follow: Bool) -> FileInfo.stat {
    var answer = FileInfo.stat(at, follow)
    if edit answer is :ok(metadata) and metadata.kind is :file {
      @seconds += @pace
      metadata.inode = 1_000_000
      metadata.modified = system.FileTime.from_seconds(@seconds)
    }

    answer
  }
}

test "files on different disks aren't one file, even with the same inode number"
    with Fs, Disk, FileInfo, FileControl = FakeDisk.new() {
  make_drive(["a/f 10", "b/"])
  Fs.mount("/srv/drive/b")
  make_drive(["b/f 20", "b/g = b/f"])
  with FileInfo = OneInode {} {
    expect file_details.metadata("/srv/drive/a/f", false)?.inode == 1_000_000
    drive = survey("/srv/drive")
    expect drive.names.map(name => name.file) == [0, 1, 1]
    expect drive.total() == Load { bytes: 30, files: 3 }
  }
}

test "a new file isn't taken for a removed one whose inode number it was given"
    with Fs, Disk, FileInfo, FileControl = FakeDisk.new() {
  make_drive(["a/removed 1", "z/new 900"])
  with FileInfo = OneInode {} {
    expect survey("/srv/drive").total() == Load { bytes: 901, files: 2 }
  }
}

type Bytes = Int where 0 <= it <= 3
type NameCount = Int where 1 <= it <= 3

// Each file has the number of the one before it. That one may have had a name outside the drive,
// but then a successor with several names couldn't be told from it.
test "each file is counted once, with all of its names, however its number was used before" (
  drawn: List<(Bytes, NameCount, Bool)>,
) with Fs, Disk, FileInfo, FileControl = FakeDisk.new() {
  files = drawn.first_items(8)
  var lines = List<Text>(), file_of_each_name = List<Size>()
  for file, (bytes, name_count, is_linked_outside) in files {
    lines.push("{file}/0 {bytes}")
    for name in 1..name_count { lines.push("{file}/{name} = {file}/0") }
    if is_linked_outside and files.get(file + 1) is none | some((_, 1, false)) {
      lines.push("../{file} = {file}/0")
    }

    file_of_each_name.grow_by(name_count, file)
  }

  make_drive(lines.map(line => line[..]))
  with FileInfo = OneInode { pace: 1 } {
    drive = survey("/srv/drive")
    expect drive.names.map(name => name.file) == file_of_each_name
    expect drive.total().bytes == files.sum(file => Int(file.0))
  }
}

test "a file that's met again unchanged, as after a move or in a second mount, is one file"
    with Fs, Disk, FileInfo, FileControl = FakeDisk.new() {
  make_drive(["a/f 10", "b/f 10"])
  with FileInfo = OneInode {} {
    expect survey("/srv/drive").total() == Load { bytes: 10, files: 2 }
  }
}

test "a symbolic link is a small file, and isn't followed" {
  drive = surveyed(["a/f 100", "b/l -> ../a"])
  expect drive.own_loads()[folder_at(drive, "b/")] == Load { bytes: 4, files: 1 }
  expect drive.names[1].target == "../a"
}

test "a folder that can't be read has an unknown size, and the survey goes on" {
  drive = surveyed(["a/f 1", "b/secret/f 1", "b/secret ?", "c/f 1"])
  expect unknown_folders(drive) == ["b/secret/"]
  expect drive.total().files == 2
}

test "a folder whose entries can be listed but not examined has an unknown size"
    with Fs, Disk, FileInfo, FileControl = FakeDisk.new() {
  make_drive(["a/f 1", "b/sub/f 1", "c/f 1"])
  file_details.chmod("/srv/drive/a", 0o444)
  file_details.chmod("/srv/drive/b", 0o444)
  unknown = unknown_folders(survey("/srv/drive"))
  expect unknown == ["a/", "b/", "b/sub/"]
}

test "whichever call fails, no folder is taken to be smaller than it is"
    with Fs, Disk, FileInfo, FileControl = FakeDisk.new() {
  make_drive(["a/f 1", "a/x/f 2", "a/x/l -> f", "a/z 4", "b/f = a/f", "f 8"])
  whole = survey("/srv/drive")
  Fs.failing_calls = [each(0..40)]
  partial = survey("/srv/drive") catch _ { return }
  for id, folder in partial.folders {
    if folder.problem is not none { continue }
    expect entries(partial, id) == entries(whole, folder_at(whole, partial.path(id)))
  }
}

fn entries(drive: Drive, id: FolderId) -> List<Text> {
  files = drive.names.filter(name => name.folder == id)
  subfolders = drive.folders[1..].filter(folder => folder.parent == id)
  files.map(name => "{name.text} {drive.files[name.file].bytes}")
    + subfolders.map(folder => folder.name)
}
