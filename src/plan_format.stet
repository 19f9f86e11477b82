// The parts of a printed plan that are read back when it's kept.
import ./calendar { Weekend }
import ./drive { Load }
import ./rules { Place }

// A whole branch, or else one folder's own files. It goes by its path, which is as `Drive.path`
// gives it, so its folder needn't be on the drive.
pub data Row {
  path: Text,
  is_whole_branch: Bool,
  place: Place,
  // If the size isn't known, this is what was found. A row that's read back has only its number of
  // files, since its bytes were rounded.
  load: Load,
  is_known: Bool = true,
  problem: Text? = none,
}

// The weekend of a row that was read back.
pub fn Row.promise(self) -> Weekend {
  @place.weekend() else panic("only the rows of weekends are read back")
}
