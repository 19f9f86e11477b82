import ./calendar { Days }
import ./planner
import ./rules { Terms }
import ./samples { surveyed }

test "a folder that was read in part has a least size, and holds back those tied to it" {
  var drive = surveyed(["a/f 1", "b/f = a/f", "b/g 2"])
  drive.mark_unknown(2, "partly read")
  terms = Terms { limits: Load { bytes: 9, files: 9 }, dates: Days { first: 0, last: 9 } }
  places = planner.plan(drive, ties.hard_link_groups(drive), [], terms)
  expect unplaced_lists(plan_rows.rows(drive, places, KeptPlan {})) == """

    Can't place folders of unknown size: at least 2 B in 2 files
             ?          ?  b/ (partly read)

    Can't place folders tied by hard links to a folder of unknown size: 1 B in 1 file
           1 B          1  a/

    """
}
