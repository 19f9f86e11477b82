// Makes up drives, and terms to plan them under.
import random
import ../calendar { Days, Weekend, saturday }
import ../drive { Drive, FolderId, Load }
import ../rules { Ban, Promises }
import ../samples { folder_at, surveyed }

// Small drives, made of a test's generated steps, so that a failure shrinks.

// They all have these folders, so that links and bans often meet.
pub const spots: List<Str> = ["a", "a/x", "a/x/1", "a/y", "b", "b/x", "c"]

pub type Spot = Int where 0 <= it < 7
type Bytes = Int where 0 <= it <= 105
pub type Early = Int where 0 <= it <= 3
pub type Step = file(Spot, Bytes) | hard(Spot, Spot) | to_file(Spot, Spot) | to_folder(Spot, Spot)

// A link in the first folder, whose path enters and leaves the second, to a file in the third.
pub type Detour = (Spot, Spot, Spot)

pub fn generated(steps: [Step], unknown: Spot?, detours: [Detour] = []) -> Drive {
  var lines = spots.map(spot => "{spot}/f 0")
  for at, (spot, passed, other) in detours.first_items(2) {
    back = "../".repeat(spots[passed].count("/") + 1)
    lines.push("{spots[spot]}/{at}d -> /srv/drive/{spots[passed]}/{back}{spots[other]}/f")
  }

  for at, step in steps.first_items(12) {
    lines.push(match step {
      :file(spot, bytes) => "{spots[spot]}/{at}f {bytes}"
      :hard(spot, other) => "{spots[spot]}/{at}h = {spots[other]}/f"
      :to_file(spot, other) => "{spots[spot]}/{at}l -> /srv/drive/{spots[other]}/f"
      :to_folder(spot, other) => "{spots[spot]}/{at}l -> /srv/drive/{spots[other]}"
    })
  }

  var drive = surveyed(lines.map(line => line[..]))
  if unknown is some(spot) {
    drive.mark_unknown(folder_at(drive, "{spots[spot]}/"), "partly read")
  }

  drive
}

// Crowded drives, drawn from a seed, for what only shows when room is short.

// A drive with a few large files and many small ones, so that packing it scatters the small ones.
pub fn crowded_drive(edit rng: random.Rng, detour_count: Int = 0) -> Drive {
  var folders = List<Text>(), lines = List<Text>()
  for at in 0..14 {
    parent = if at > 0 and rng.below(3) == 0 { folders[rng.below(at)] } else { "" }
    folders.push("{parent}{at}/")
    lines.push("{folders[at]}f {rng.below(if rng.below(3) == 0 { 900 } else { 90 })}")
  }

  for at in 0..10 {
    (own, other) = (folders[rng.below(14)], folders[rng.below(14)])
    lines.push(match rng.below(10) {
      0 => "{own}{at}h = {other}f"
      1 | 2 => "{own}{at}l -> /srv/drive/{other}"
      3 => "{own}{at}l -> /srv/drive/{other}{rng.below(10)}l"
      else => "{own}{at}l -> /srv/drive/{other}f"
    })
  }

  for at in 0..detour_count {
    (own, passed, other) = (folders[rng.below(14)], folders[rng.below(14)], folders[rng.below(14)])
    lines.push("{own}{at}d -> /srv/drive/{passed}{"../".repeat(passed.count("/"))}{other}f")
  }

  surveyed(lines.map(line => line[..]))
}

// Limits from a little less than the drive needs, if it's to move by `last`, to a little more.
pub fn tight_limits(drive: Drive, last: Weekend) -> List<Load> {
  total = drive.total()
  by_bytes = List.filled_by(12, at => Load {
    bytes: total.bytes / (last + 1) * (90 + 4 * at) / 100,
    files: 99,
  })

  by_bytes + List.filled_by(4, at => Load { bytes: 9999, files: total.files / (last + 1) + at })
}

pub fn drawn_bans(edit rng: random.Rng, drive: Drive) -> List<Ban> {
  List.filled_by(rng.below(5), _ => {
    day = saturday(rng.below(4))
    Ban { folder: rng.below(drive.folders.size), days: Days { first: day, last: day } }
  })
}

pub fn drawn_left_out(edit rng: random.Rng, drive: Drive, count: Int) -> List<FolderId> {
  List.filled_by(count, _ => rng.below(drive.folders.size))
}

// Promises that crowd the first weekends, with some that are past, and some folders that have none.
pub fn drawn_promises(edit rng: random.Rng, drive: Drive, has_new_folders: Bool) -> Promises {
  var promises = Promises()
  for folder in 0..drive.folders.size {
    weekend = rng.below(2)
    promises[folder] = match if has_new_folders { rng.below(8) } else { 7 } {
      0 | 1 => continue
      2 => -1
      else => weekend
    }
  }

  promises
}
