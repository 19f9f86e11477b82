// weekends DRIVE --max-bytes SIZE --max-files COUNT --from DATE [options]
import cli
import io
import settings
import system { unquoted_line }
import time { Date }
import ./calendar { Days, weekend_of, weekends_within }
import ./copy_list { NoList }
import ./drive { FolderId, Load, top }
import ./kept_plan
import ./plan_format { Row }
import ./plan_reader
import ./plan_writer
import ./planner
import ./routes { Router }
import ./ruled_out { BadLine }
import ./rules { Terms }
import ./survey { survey }
import ./ties

const some_unplaced: u8 = 1
const bad_input: u8 = 2
const output_lost: u8 = 3

// Divides a shared drive into weekend-sized moves, and keeps linked folders together.
data Options {
  drive: cli.File,
  max_bytes: ByteLimit,         // the most that one weekend moves, such as 2TB or 500GiB
  max_files: FileLimit,         // the most files that one weekend moves
  from: Date,                   // the first day that can be used, such as 2027-01-09
  until: Date?,                 // the last day that can be used
  ruled_out: List<cli.File>,    // a file with lines of DATE[..DATE] [FOLDER]
  leave_out: List<FolderName>,  // a folder that stays on the old drive, with all that's below it
  aliases: List<Alias>,         // another absolute path by which links reach the drive
  keep: cli.File?,              // an earlier plan, whose weekends are to be kept
  done: Date?,                  // its weekends that start by this day were carried out
  list: Date?,                  // print only the paths that move on this weekend, each ended by NUL
}
  where done is none or keep is not none, "--done needs --keep",
    list is none or keep is not none, "--list needs --keep",
    // --done needs no weekend, since the last one is recorded when none is left.
    done is not none or not weekends_within(usable_days(from, until)).is_empty(),
    "there's no whole weekend from --from to --until"

Options is cli.Cli {
  drive as "DRIVE",
  max_bytes as "--max-bytes SIZE",
  max_files as "--max-files COUNT",
  from as "--from DATE",
  until as "--until DATE",
  ruled_out as "--ruled-out FILE",
  leave_out as "--leave-out FOLDER",
  aliases as "--alias PATH",
  keep as "--keep PLAN",
  done as "--done DATE",
  list as "--list DATE"
}

type Alias = Text where it.starts_with("/"), "must be an absolute path"
type FolderName = Text where not it.is_empty(), "can't be empty"
type FileLimit = Int where it >= 1, "must be at least 1"
type ByteLimit { bytes: Int }

ByteLimit is Shown, FromText {
  misfit = "must be a size above 0, such as 2TB or 500GiB"

  fn text(self) -> Text { "{@bytes}" }

  fn read(text: Str) -> ByteLimit? {
    bytes = try settings.SizeBase.decimal.parse_size(text)
    if bytes > 0 { ByteLimit { bytes } } else { none }
  }
}

fn usable_days(first: Date, until: Date?) -> Days {
  last = until else Date { year: 9999, month: 12, day: 31 }
  Days { first: first.day_number(), last: last.day_number() }
}

// The drive may have been named through a link, which its own links are then likely to use too.
fn Options.all_aliases(self) -> List<Text> {
  var aliases = @aliases.map(alias => "{alias}")
  if @drive.text().starts_with("/") { aliases.push(@drive.text()) }
  aliases
}

fn read_kept_rows(options: Options) -> List<Row> {
  file = options.keep else return []
  var rows = plan_reader.parse(io.reader(file.path()).read_all())
  kept_plan.mark_done(edit rows, options.done, options.from)
  rows
}

type NoSuchFolder { name: Text }

NoSuchFolder is Shown {
  fn text(self) -> LogLine {
    "--leave-out {unquoted_line(@name)}: the survey found no such folder"
  }
}

// Unlike a ruled-out line's, a path that goes on inside an unreadable folder isn't taken on trust.
fn find_left_out(router: Router, name: Str) -> FolderId {
  :folder(folder) = router.follow(top, name).destination else fail NoSuchFolder { name }
  folder
}

type Output = plan | list
type OutputLost { kind: Output, cause: io.Error }

OutputLost is Shown {
  fn text(self) -> LogLine { "the {@kind.name} is incomplete: {@cause}" }
}

fn print(kind: Output, contents: [u8]) {
  io.with_stdout(add => add(contents)) catch cause { fail OutputLost { kind, cause } }
}

// Prints the plan, or one weekend's list, and returns the exit code.
fn run(options: Options) -> u8 {
  // A survey can take hours, so a mistyped date is reported first.
  requests = options.ruled_out.flat_map(file => ruled_out.read_requests(file))
  kept_rows = read_kept_rows(options)
  listed = options.list.map(date => weekend_of(date) else fail NoList.nothing_moves)
  real_path = io.real_path(options.drive.path())
  drive = survey(options.drive.path())
  aliases = options.all_aliases()
  router = Router.new(drive, real_path, aliases)
  bans = requests.map(request => request.ban(router))
  left_out = options.leave_out.map(name => find_left_out(router, name))
  limits = Load { bytes: options.max_bytes.bytes, files: options.max_files }
  kept = kept_plan.look_up(drive, kept_rows)
  terms = Terms {
    limits,
    dates: usable_days(options.from, options.until),
    bans,
    has_last_date: options.until is not none,
    keeps_a_plan: options.keep is not none,
    promises: kept.promises,
    moved: kept.moved,
    left_out,
  }

  groups = ties.hard_link_groups(drive)
  links = ties.symbolic_links(drive, router)
  places = planner.plan(drive, groups, links, terms)

  if listed is some(weekend) {
    print(:list, copy_list.write(drive, places, kept, weekend))
    return 0
  }

  print(:plan, plan_writer.write(drive, limits, places, groups, links, kept))
  if places.any(place => place is :stays(_)) { some_unplaced } else { 0 }
}

fn main() -> u8 {
  options = cli.read<Options>("weekends") catch e { return cli.report(e) }
  run(options) catch e {
    match e {
      OutputLost(lost) => io.report(output_lost, "weekends: {lost}")
      BadLine(line) => io.report(bad_input, "weekends: {line.source}, {line}")
      else => io.report(bad_input, "weekends: {e}")
    }
  }
}
