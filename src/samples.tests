// Sample drives for the tests of every module.
import file_details
import io
import system { FakeDisk }
import ./calendar { Weekend }
import ./drive { Drive, FolderId }
import ./routes { Router }
import ./rules { Place }
import ./survey { survey }
import ./ties { Link }

fn path_of(name: Str) -> Path { system.any_path("/srv/drive/{name.replace("·", " ")}") }

// Makes /srv/drive, from lines of these kinds:
//
//     a/b/         a folder
//     a/f 10       a file of 10 bytes
//     a/g = a/f    a hard link
//     a/l -> ../b  a symbolic link
//     a/b ?        a folder that can't be read, once the lines before have filled it
//
// A · stands for a space in a name.
pub fn make_drive(lines: [Str]) {
  io.make_folders(path_of(""))
  for line in lines {
    words = line.split(' ').list()
    (parent, some(_)) = words[0].cut_last('/') else {
      make_entry(words)
      continue
    }

    io.make_folders(path_of(parent))
    make_entry(words)
  }
}

fn make_entry(words: [Str]) {
  match words {
    [name, "=", other] => file_details.make_hard_link(path_of(other), path_of(name))
    [name, "->", target] => file_details.make_symlink(system.any_path(target), path_of(name))
    [name, "?"] => {
      io.make_folders(path_of(name))
      file_details.chmod(path_of(name), 0)
    }
    [name, size] => {
      bytes = size.to_int() else panic("not a size: {size}")
      io.save(path_of(name), List.filled(bytes, u8(0)), durable: false)
    }
    else => {}
  }
}

pub fn surveyed(lines: [Str]) -> Drive {
  with Fs, Disk, FileInfo, FileControl = FakeDisk.new() {
    make_drive(lines)
    survey("/srv/drive")
  }
}

pub fn folder_at(drive: Drive, path: Str) -> FolderId {
  for id in 0..drive.folders.size {
    if drive.path(id) == path { return id }
  }

  panic("no folder {path}")
}

pub fn links_of(drive: Drive) -> List<Link> {
  ties.symbolic_links(drive, Router.new(drive, "/srv/drive", []))
}

// A plan with these weekends for the folders below the top, which has weekend 0. With none, a
// folder stays.
pub fn places_of(weekends: [Weekend?]) -> List<Place> {
  var places: List<Place> = [:moves(0)]
  for weekend in weekends {
    places.push(if weekend is some(chosen) { :moves(chosen) } else { :stays(:no_room) })
  }

  places
}
