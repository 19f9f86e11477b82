// What a plan says of symbolic links.
import server/scenarios { CommandResult, run_command }
import ../main { is_refused, unreadable, usual, with_drive }

test "a plan lists the links that it breaks, and when" with scenarios {
  lines: List<Str> = [
    "a/f 800",
    "a/far -> ../b/f",
    "a/near -> ../c",
    "b/f 700",
    "b/web -> /var/www",
    "b/old -> gone",
    "c/f 100",
    "d/f 2000",
    "d/l -> /srv/drive/b/f",
  ]

  with_drive(lines, () => {
    expect run_command(usual) == CommandResult {
      exit_code: 1,
      stdout: """
        Surveyed 3.6 kB in 9 files and 5 folders.
        A weekend takes at most 1.0 kB in 4 files.
        Scheduled 1.6 kB in 7 files over 2 weekends.
        Can't place 2.0 kB in 2 files.
        The moves break 2 of 5 symbolic links.

        Weekend 1, 2027-01-09 to 2027-01-10: 910 B in 4 files
               0 B          0  ./ (without subfolders)
             810 B          3  a/
             100 B          1  c/

        Weekend 2, 2027-01-16 to 2027-01-17: 712 B in 3 files
             712 B          3  b/

        Can't place folders too large for a weekend, even without subfolders: 2.0 kB in 2 files
            2.0 kB          2  d/

        Symbolic links broken from 2027-01-09 to 2027-01-17:
          a/far -> ../b/f

        Symbolic links broken from 2027-01-16 on, since something that they need can't be placed:
          d/l -> /srv/drive/b/f

        Symbolic links that lead outside the drive, and may break once they move:
          b/web -> /var/www

        Symbolic links that are already broken:
          b/old -> gone

        Folders tied by symbolic links, and by how many:
          parted            1  a/ + b/
          together          1  a/ + all of c/
          parted            1  b/ + d/

        """,
    }
  })
}

test "a link isn't listed as broken while a folder that it passes is on both drives"
    with scenarios {
  with_drive(["a/f 500", "a/l -> ../b/../a/f", "b/f 800", "b/sub/f 400"], () => {
    plan = run_command(usual).stdout
    expect plan.contains("over 2 weekends.\nThe moves break 0 of 1 symbolic link.")
    expect plan.contains("together          1  a/ + any of b/")
  })
}

test "a link that leads into an unreadable folder is listed, even if it stays" with scenarios {
  with_drive(["a/f 2000", "a/l -> ../locked/l", "c/f 1", "locked/l -> ../c/f", "locked ?"], () => {
    expect run_command(usual).stdout.contains("""
      Symbolic links that lead into an unreadable folder, and may break on any weekend:
        a/l -> ../locked/l
      """)
  })
}

test "links can reach the drive by the name that it was given, or by an alias" with scenarios {
  lines: List<Str> = ["../s -> drive", "a/1 -> /srv/s/b/f", "a/2 -> /mnt/s/b/f", "b/f 1"]
  with_drive(lines, () => {
    by_link = usual.replace("/srv/drive", "/srv/s")
    expect run_command(by_link).stdout.contains("together          1  a/ + b/")
    expect run_command("{by_link} --alias /mnt/s").stdout.contains("together          2  a/ + b/")
    expect is_refused("{usual} --alias mnt", "must be an absolute path")
  })
}

test "an alias above or below the drive's real path hides no link" with scenarios {
  lines: List<Str> = [
    "a/1 -> /srv/drive/b/f",
    "a/2 -> /srv/b/f",
    "a/3 -> /srv/drive/s/b/f",
    "b/f 1",
  ]
  with_drive(lines, () => {
    alias = each("/srv", "/srv/drive/s")
    expect run_command("{usual} --alias {alias}").stdout.contains("together          2  a/ + b/")
  })
}

test "the name that the drive was given may have .. in it" with scenarios {
  with_drive(["../s -> drive", "../bin/", "a/l -> /srv/bin/../s/b/f", "b/f 1"], () => {
    roundabout = usual.replace("/srv/drive", "/srv/bin/../s")
    expect run_command(roundabout).stdout.contains("together          1  a/ + b/")
  })
}
