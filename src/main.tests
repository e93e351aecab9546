// These tests run the real main on a simulated machine.
import server/scenarios { CommandResult, run_command, start_command }

// Runs a test's commands on a machine whose file "notes" holds this text.
fn with_notes(notes: Str, scene: fn()) {
  scenarios.run(main, autostart: false, files: [("notes", notes)], scene)
}

test "the spec's three notations give the same output" with scenarios {
  notes = "N30E 45SE\n030 45SE\n45/120\n"
  with_notes(notes, () => {
    converted = CommandResult { stdout: "45/120\n45/120\n45/120\n" }
    expect run_command("notes") == converted
    expect run_command("", input: notes) == converted
    expect run_command("-", input: notes) == converted
  })
}

test "a flag gives its line and column, and the other lines are still converted" with scenarios {
  with_notes("N30E 45SE\n\nN30E 45NE\n000 10W\n", () => {
    expect run_command("notes") == CommandResult {
      exit_code: 1,
      stdout: "45/120\n\n! N30E 45NE\n10/270\n",
      stderr: "notes:3:8: a plane can't dip along its own strike: "
        + "this one must dip toward 120 or 300, not NE\noutcrop: 1 line flagged\n",
    }

    expect run_command("", input: "91/000").stderr.starts_with("<stdin>:1:1: ")
  })
}

test "an empty file, a byte-order mark, CR LF and a missing last newline" with scenarios {
  with_notes("\u{feff}45/120\r\nflat", () => {
    expect run_command("notes") == CommandResult { stdout: "45/120\n00/000\n" }
    expect run_command("", input: "") == CommandResult {}
  })
}

test "a file that can't be read, or a wrong option, exits with 2" with scenarios {
  with_notes("", () => {
    expect run_command("x")
      == CommandResult { exit_code: 2, stderr: "outcrop: \"x\": no such file or folder\n" }
    expect run_command("--what").exit_code == 2
    expect run_command("--help").stdout.contains("usage")
  })
}

test "a reader that goes away ends the tool with 141" with scenarios {
  with_notes("45/120\n", () => {
    process = start_command("notes")
    process.close_output()
    expect process.wait_for_exit(1m) == 141
  })
}
