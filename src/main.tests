// These tests run the real main on a simulated machine.
import io
import server/scenarios { CommandResult, run_command, write_file }
import ./samples { make_drive }

// A program on that machine, which makes the drive.
fn make_sample() -> u8 {
  make_drive(io.read_text("sample").lines()) catch e { return io.report(1, "{e}") }
  0
}

fn with_drive(lines: [Str], scene: fn()) {
  scenarios.run(main, autostart: false, other_programs: _ => make_sample(), () => {
    write_file("sample", lines.join("\n"))
    expect run_command("", program: "make_sample") == CommandResult {}
    scene()
  })
}

test "a drive is surveyed" with scenarios {
  with_drive(["a/f 1500", "b/g = a/f"], () => {
    expect run_command("/srv/drive") == CommandResult { stdout: "Surveyed 1.5 kB in 2 files.\n" }
    expect run_command("x")
      == CommandResult { exit_code: 2, stderr: "weekends: \"x\": no such file or folder\n" }
  })
}
