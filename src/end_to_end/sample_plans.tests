// Plans for the tests to keep, and drives that go with them. A plan that one test needs is in that
// test, unless it would hide what the test does.

// Plans of which nothing is done yet.

pub const one_weekend = """
  Surveyed 100 B in 4 files and 5 folders.
  A weekend takes at most 100 B in 10 files.
  Scheduled 100 B in 4 files over 1 weekend.

  Weekend 1, 2027-01-09 to 2027-01-10: 100 B in 4 files
       100 B          4  ./

  """

pub const two_weekends = """
  Surveyed 130 B in 2 files and 3 folders.
  A weekend takes at most 100 B in 10 files.
  Scheduled 130 B in 2 files over 2 weekends.

  Weekend 1, 2027-01-09 to 2027-01-10: 70 B in 1 file
         0 B          0  ./ (without subfolders)
        70 B          1  b/

  Weekend 2, 2027-01-16 to 2027-01-17: 60 B in 1 file
        60 B          1  a/

  """

pub const one_each = """
  Surveyed 240 B in 3 files and 3 folders.
  A weekend takes at most 100 B in 10 files.
  Scheduled 240 B in 3 files over 3 weekends.

  Weekend 1, 2027-01-09 to 2027-01-10: 90 B in 1 file
        90 B          1  ./ (without subfolders)

  Weekend 2, 2027-01-16 to 2027-01-17: 80 B in 1 file
        80 B          1  a/

  Weekend 3, 2027-01-23 to 2027-01-24: 70 B in 1 file
        70 B          1  b/

  """

pub const top_and_a_first = """
  Surveyed 1.2 kB in 3 files and 3 folders.
  A weekend takes at most 1.0 kB in 10 files.
  Scheduled 1.2 kB in 3 files over 2 weekends.

  Weekend 1, 2027-01-09 to 2027-01-10: 610 B in 2 files
        10 B          1  ./ (without subfolders)
       600 B          1  a/

  Weekend 2, 2027-01-16 to 2027-01-17: 600 B in 1 file
       600 B          1  b/

  """

pub const a_first = """
  Surveyed 130 B in 2 files and 4 folders.
  A weekend takes at most 100 B in 10 files.
  Scheduled 130 B in 2 files over 2 weekends.

  Weekend 1, 2027-01-09 to 2027-01-10: 70 B in 1 file
         0 B          0  ./ (without subfolders)
        70 B          1  a/

  Weekend 2, 2027-01-16 to 2027-01-17: 60 B in 1 file
        60 B          1  b/

  """

pub const a_before_the_top = """
  Surveyed 140 B in 3 files and 3 folders.
  A weekend takes at most 100 B in 10 files.
  Scheduled 140 B in 3 files over 2 weekends.

  Weekend 1, 2027-01-09 to 2027-01-10: 70 B in 1 file
        70 B          1  a/

  Weekend 2, 2027-01-16 to 2027-01-17: 70 B in 2 files
        60 B          1  ./ (without subfolders)
        10 B          1  b/

  """

pub const b_and_c_first = """
  Surveyed 155 B in 4 files and 4 folders.
  A weekend takes at most 100 B in 10 files.
  Scheduled 155 B in 4 files over 2 weekends.

  Weekend 1, 2027-01-09 to 2027-01-10: 95 B in 3 files
         5 B          1  ./ (without subfolders)
        70 B          1  b/
        20 B          1  c/

  Weekend 2, 2027-01-16 to 2027-01-17: 60 B in 1 file
        60 B          1  a/

  """

pub const b_and_c_drive: List<Str> = ["t 5", "a/f 60", "b/f 70", "c/f 20"]

pub const with_papers = """
  Surveyed 165 B in 3 files and 3 folders.
  A weekend takes at most 100 B in 10 files.
  Scheduled 165 B in 3 files over 2 weekends.

  Weekend 1, 2027-01-09 to 2027-01-10: 95 B in 2 files
         5 B          1  ./ (without subfolders)
        90 B          1  papers/

  Weekend 2, 2027-01-16 to 2027-01-17: 70 B in 1 file
        70 B          1  b/

  """

// Plans in which a folder moves apart from the one above it.

pub const x_first = """
  Surveyed 130 B in 2 files and 4 folders.
  A weekend takes at most 100 B in 10 files.
  Scheduled 130 B in 2 files over 2 weekends.

  Weekend 1, 2027-01-09 to 2027-01-10: 70 B in 1 file
         0 B          0  ./ (without subfolders)
        70 B          1  a/x/

  Weekend 2, 2027-01-16 to 2027-01-17: 60 B in 1 file
        60 B          1  a/ (without subfolders)

  """

pub const x_before_a = """
  Surveyed 160 B in 3 files and 4 folders.
  A weekend takes at most 100 B in 10 files.
  Scheduled 160 B in 3 files over 2 weekends.

  Weekend 1, 2027-01-09 to 2027-01-10: 100 B in 2 files
         0 B          0  ./ (without subfolders)
        70 B          1  a/x/
        30 B          1  b/

  Weekend 2, 2027-01-16 to 2027-01-17: 60 B in 1 file
        60 B          1  a/ (without subfolders)

  """

pub const x_hidden_drive: List<Str> = ["a/own 60", "a/x/paper 70", "b/note 30", "a ?"]

pub const from_the_middle = """
  Surveyed 240 B in 3 files and 3 folders.
  A weekend takes at most 100 B in 10 files.
  Scheduled 240 B in 3 files over 3 weekends.

  Weekend 1, 2027-01-09 to 2027-01-10: 90 B in 1 file
        90 B          1  a/ (without subfolders)

  Weekend 2, 2027-01-16 to 2027-01-17: 80 B in 1 file
        80 B          1  a/x/

  Weekend 3, 2027-01-23 to 2027-01-24: 70 B in 1 file
        70 B          1  ./ (without subfolders)

  """

pub const a_on_30_january = """
  Surveyed 240 B in 3 files and 3 folders.
  A weekend takes at most 100 B in 10 files.
  Scheduled 240 B in 3 files over 3 weekends.

  Weekend 1, 2027-01-30 to 2027-01-31: 90 B in 1 file
        90 B          1  a/ (without subfolders)

  Weekend 2, 2027-01-16 to 2027-01-17: 80 B in 1 file
        80 B          1  a/x/

  Weekend 3, 2027-01-23 to 2027-01-24: 70 B in 1 file
        70 B          1  ./ (without subfolders)

  """

pub const three_level_drive: List<Str> = ["t 70", "a/f 90", "a/x/f 80"]

pub const exams_unplaced = """
  Surveyed 310 B in 4 files and 4 folders.
  A weekend takes at most 100 B in 10 files.
  Scheduled 150 B in 3 files over 2 weekends.
  Can't place 160 B in 1 file.

  Weekend 1, 2027-01-09 to 2027-01-10: 90 B in 2 files
        20 B          1  exams/art/
        70 B          1  exams/maths/

  Weekend 2, 2027-01-16 to 2027-01-17: 60 B in 1 file
        60 B          1  ./ (without subfolders)

  Can't place folders too large for a weekend, even without subfolders: 160 B in 1 file
       160 B          1  exams/ (without subfolders)

  """

// A plan with a folder that's left out.

pub const bin_left_out = """
  Surveyed 140 B in 3 files and 4 folders.
  A weekend takes at most 100 B in 10 files.
  Scheduled 60 B in 1 file over 1 weekend.
  Left out 80 B in 2 files.

  Weekend 1, 2027-01-09 to 2027-01-10: 60 B in 1 file
         0 B          0  ./ (without subfolders)
        60 B          1  a/

  Left out: 80 B in 2 files
        80 B          2  bin/

  """

pub const bin_drive: List<Str> = ["a/f 60", "bin/f 70", "bin/old/g 10"]

// Plans with a weekend that's done.

pub const first_done = """
  Surveyed 200 B in 4 files and 4 folders.
  A weekend takes at most 100 B in 10 files.
  Already moved 120 B in 2 files.
  Scheduled 80 B in 2 files over 1 weekend.

  Moved, 2027-01-09 to 2027-01-10: 120 B in 2 files
         0 B          0  ./ (without subfolders)
       120 B          2  b/

  Weekend 1, 2027-01-16 to 2027-01-17: 80 B in 2 files
        60 B          1  a/
        20 B          1  n/

  More files than were moved: 120 B in 2 files
       120 B          2  b/

  """

pub const grown_drive: List<Str> = ["a/f 60", "b/f 70", "b/g 50", "n/f 20"]

pub const a_moved = """
  Surveyed 130 B in 2 files and 4 folders.
  A weekend takes at most 100 B in 10 files.
  Already moved 70 B in 1 file.
  Scheduled 60 B in 1 file over 1 weekend.

  Moved, 2027-01-09 to 2027-01-10: 70 B in 1 file
         0 B          0  ./ (without subfolders)
        70 B          1  a/

  Weekend 1, 2027-01-16 to 2027-01-17: 60 B in 1 file
        60 B          1  b/

  """

pub const a_moved_and_gone = """
  Surveyed 70 B in 2 files and 2 folders.
  A weekend takes at most 100 B in 10 files.
  Already moved 0 B in 0 files.
  Scheduled 70 B in 2 files over 1 weekend.

  Moved, 2027-01-09 to 2027-01-10: 0 B in 0 files
         0 B          0  a/

  Weekend 1, 2027-01-16 to 2027-01-17: 70 B in 2 files
        60 B          1  ./ (without subfolders)
        10 B          1  b/

  """

// `folder` is below a/, and has moved before the files of a/ itself.
pub fn subfolder_moved(folder: Str) -> Text {
  """
    Surveyed 130 B in 2 files and 4 folders.
    A weekend takes at most 100 B in 10 files.
    Already moved 70 B in 1 file.
    Scheduled 60 B in 1 file over 1 weekend.

    Moved, 2027-01-09 to 2027-01-10: 70 B in 1 file
           0 B          0  ./ (without subfolders)
          70 B          1  {folder}/

    Weekend 1, 2027-01-16 to 2027-01-17: 60 B in 1 file
          60 B          1  a/ (without subfolders)

    """
}
