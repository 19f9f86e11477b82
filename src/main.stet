// weekends DRIVE
import cli
import io
import ./survey { survey }

// Surveys a shared drive.
data Options { drive: cli.File }

Options is cli.Cli { drive as "DRIVE" }

fn main() -> u8 {
  options = cli.read<Options>("weekends") catch e { return cli.report(e) }
  drive = survey(options.drive.path()) catch e { return io.report(2, "weekends: {e}") }
  Console.print("Surveyed {drive.total().describe()}.")
  0
}
