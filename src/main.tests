// These tests run the real main on a simulated machine. The ones here cover its options, files and
// exit codes. Those in runs/ cover what it makes of the notes, and share the helpers below.
import server/scenarios { CommandResult, run_command, start_command }

pub const not_checked = "not checked, with no plane on the same line or in reach above"
pub const rake_warning = "outcrop: rakes are now L lines, so mend planes in your original notes\n"

// Runs a test's commands on a machine whose file "notes" holds this text.
pub fn with_notes(notes: Str, scene: fn()) {
  scenarios.run(main, autostart: false, files: [("notes", notes)], scene)
}

// Runs the command on an earlier run's output, and checks that no line or exit code changes.
pub fn run_again(options: Str, first: CommandResult) -> CommandResult {
  second = run_command(options, input: first.stdout)
  expect second.stdout == first.stdout and second.exit_code == first.exit_code
  second
}

// Runs the command on the file "notes", and checks that its output survives a second run.
pub fn run_twice(options: Str) -> CommandResult {
  first = run_command("{options} notes")
  _ = run_again(options, first)
  first
}

// The line and the column of each flag on the file "notes".
pub fn places(result: CommandResult) -> Text {
  result.stderr.lines()
    .filter_map(line => (try line.strip_prefix("notes:")).cut_text(": ").0)
    .join(" ")
}

test "a flag gives its line and column, and the other lines are still converted" with scenarios {
  with_notes("N30E 45SE\n\nN30E 45NE\n000 10W\n", () => {
    expect run_command("notes") == CommandResult {
      exit_code: 1,
      stdout: "45/120\n\n! N30E 45NE\n10/270\n",
      stderr: "notes:3:8: a plane can't dip along its own strike: "
        + "this one must dip toward 120 or 300, not NE\noutcrop: 1 line flagged\n",
    }

    expect run_command("", input: "91/000").stderr.starts_with("<stdin>:1:1: ")
  })
}

test "a flag's column counts characters, and its line keeps its tabs and control codes"
    with scenarios {
  with_notes("Grès 1:\tN30°E 45°NE\n45/120\u{1b}60/200\n030 45SE\n", () => {
    result = run_command("notes")
    expect result.stdout == "! Grès 1:\tN30°E 45°NE\n! 45/120\u{1b}60/200\n45/120\n"
    expect result.exit_code == 1 and places(result) == "1:18 2:7"
    expect result.stderr.starts_with("notes:1:18: a plane can't dip along its own strike")
  })
}

test "a good line loses its mark, even if that was the writer's own" with scenarios {
  input = "! A4: N30E 45SE\n! 45/120 L 030 45\n! 45/120  # compass near car\n!\nL 300 45\n"
  with_notes("", () => {
    result = run_command("", input: input)
    expect result.exit_code == 1
    expect result.stdout
      == "A4: 45/120\n! 45/120 L 030 45\n45/120  # compass near car\n\nL 300 45\n"
    expect result.stderr.starts_with("<stdin>:2:10: this lineation leaves its plane by 30°")
  })
}

test "a file's name can't break a flag across two lines" with scenarios {
  scenarios.run(main, autostart: false, files: [("a\nb", "91/120\n")], () => {
    lines = run_command("'a\nb'").stderr.lines()
    expect lines.size == 2 and lines[0].ends_with("b:1:1: a dip can't be more than 90°")
  })
}

test "a line that isn't plain text is flagged, and the next is still converted" with scenarios {
  not_utf8: List<u8> = [0xb0]
  with_notes("", () => {
    scenarios.write_file("notes", concat(["030", not_utf8, " 45SE\n45/120\r45/300\n030 45SE\n"]))
    result = run_command("notes")
    expect result.exit_code == 1 and result.stdout.ends_with("\n! 45/120\r45/300\n45/120\n")
    expect result.stderr
      == "notes:1:4: this isn't UTF-8 text\n"
        + "notes:2:7: there's a control character here\noutcrop: 2 lines flagged\n"
  })
}

test "an empty file, a byte-order mark, CR LF and a missing last newline" with scenarios {
  with_notes("\u{feff}45/120\r\nflat", () => {
    expect run_command("notes") == CommandResult { stdout: "45/120\n00/000\n" }
    expect run_command("", input: "") == CommandResult {}
  })
}

test "CR LF and the space around a line are dropped, even from a blank line or a comment"
    with scenarios {
  with_notes("\u{feff}A1: N30E 45SE\r\n\r\n  # wet  \r\nA2: 210 45NW", () => {
    expect run_command("notes") == CommandResult { stdout: "A1: 45/120\n\n# wet\nA2: 45/300\n" }
  })
}

test "a second byte-order mark survives a second run" with scenarios {
  with_notes("\u{feff}\u{feff}A1: 45/120\nA1: L 300 45\n", () => {
    first = run_command("notes")
    expect run_again("", first) == first
  })
}

test "nothing that's dropped from the edges of a line makes a second run differ" with scenarios {
  edges = ["", "\u{feff}", " ", "!", "\r", "\n", "\u{c}", "\u{a0}"]
  is_before = each(true, false)
  note = each("", "A1: N30E 45SE", "N30E 45NE", "# wet")
  with_notes("", () => {
    for outer in edges {
      for inner in edges {
        line = if is_before { "{outer}{inner}{note}" } else { "{note}{inner}{outer}" }
        _ = run_again("", run_command("", input: "{line}\nA1: L 300 45"))
      }
    }
  })
}

test "a tolerance that isn't an angle from 0 to 90 is refused" with scenarios {
  with_notes("45/120\n", () => {
    for tolerance in ["-1", "90.01", "nan", "0.001"] {
      refused = run_command("--tolerance={tolerance} notes")
      expect refused.exit_code == 2 and refused.stdout == ""
    }
  })
}

test "a bad declination is refused" with scenarios {
  with_notes("45/120\n", () => {
    for declination in ["12", "-12", "180.01W", "-12E", "''", ""] {
      refused = run_command("notes --declination {declination}")
      expect refused.exit_code == 2 and refused.stdout == ""
      expect refused.stderr.contains("--declination")
    }
  })
}

test "a file that can't be read, or a wrong option, exits with 2" with scenarios {
  with_notes("", () => {
    expect run_command("x")
      == CommandResult { exit_code: 2, stderr: "outcrop: \"x\": no such file or folder\n" }
    expect run_command("x", input: "45/120\n") == run_command("x")
    expect run_command("--what").exit_code == 2
    expect run_command("--help").stdout.contains("usage")
  })
}

test "a reader that goes away ends the tool with 141" with scenarios {
  with_notes("45/120\n", () => {
    process = start_command("notes")
    process.close_output()
    expect process.wait_for_exit(1m) == 141
  })
}
