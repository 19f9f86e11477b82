// Reads a drive's names and sizes. It opens no file and follows no link.
import file_trees { WalkEntry }
import io
import system
import unix { Metadata }
import ./drive { Drive, FolderId, Name, top }

type Surveyor {
  drive: Drive,
  // The folder that the walk is in at each depth.
  trail: List<FolderId>,
  // The latest file that was found with each device and inode.
  sightings: Map<(Int, Int), Sighting>,
}

// `file` is a position in `Drive.files`.
data Sighting { file: Size, modified: system.FileTime }

// Fails only if the top can't be read. Trouble further down leaves a folder of unknown size.
pub fn survey(path: Path) -> Drive {
  var surveyor = Surveyor { drive: Drive.new(), trail: [top], sightings: Map() }
  file_trees.walk_in(io.Folder.open_to_read(path), entry => {
    match entry.event {
      :found(:folder) => _ = surveyor.enter(entry)
      :found(_) => surveyor.add_file(entry) catch e { surveyor.note_unreadable(entry, e.reason) }
      :failed(reason) => surveyor.note_failed_folder(entry, reason)
      :leaving(_) => {}
    }

    :enter
  })

  take surveyor.drive
}

fn name_of(entry: WalkEntry) -> Text { system.decode_file_name(entry.name) }

fn Surveyor.parent_of(self, entry: WalkEntry) -> FolderId { @trail[entry.depth - 1] }

fn Surveyor.enter(edit self, entry: WalkEntry) -> FolderId {
  folder = @drive.add_folder(@parent_of(entry), name_of(entry))
  @trail.truncate(entry.depth)
  @trail.push(folder)
  folder
}

fn Surveyor.add_file(edit self, entry: WalkEntry) {
  // A file that was removed after its folder was listed has nothing left to move.
  metadata = file_trees.metadata_of(entry) else return
  if metadata.kind is :folder or metadata.size < 0 { fail file_trees.error_at(entry, :changed) }
  target: Text? = if metadata.kind is :link {
    system.decode_file_name(file_trees.link_target_of(entry))
  } else {
    none
  }

  folder = @parent_of(entry)
  file = @known_file(metadata) else @drive.files.size
  @sightings[(metadata.device, metadata.inode)] = Sighting { file, modified: metadata.modified }
  name = Name { folder, text: name_of(entry), file, target }
  @drive.add_name(name, metadata.size, metadata.links)
}

// An inode number alone doesn't say that a file was found before, since a file that's removed
// during the survey hands its number on to a new one.
fn Surveyor.known_file(self, metadata: Metadata) -> Size? {
  sighting = try @sightings.get((metadata.device, metadata.inode))
  file = @drive.files[sighting.file]
  is_another_name = file.has_unseen_names() and metadata.links > 1
  is_unchanged = metadata.size == file.bytes and metadata.modified == sighting.modified
  if is_another_name or is_unchanged { sighting.file } else { none }
}

fn Surveyor.note_unreadable(edit self, entry: WalkEntry, reason: system.FsError) {
  @drive.mark_unknown(@parent_of(entry), "one of its entries can't be examined: {reason}")
}

fn Surveyor.note_failed_folder(edit self, entry: WalkEntry, reason: system.FsError) {
  if @trail.get(entry.depth) is some(folder) and @is_entry(folder, entry) {
    return @drive.mark_unknown(folder, "{reason}")
  }

  // The walk couldn't even say what this is, so it may also be one of its parent's files.
  @note_unreadable(entry, reason)
  folder = @enter(entry)
  @drive.mark_unknown(folder, "{reason}")
}

fn Surveyor.is_entry(self, folder: FolderId, entry: WalkEntry) -> Bool {
  folder == top or @drive.folders[folder].name == name_of(entry)
}
