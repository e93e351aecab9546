// These tests run the real main on a simulated machine.
import server/scenarios { CommandResult, run_command, start_command }

pub const not_checked = "not checked, with no plane on the same line or in reach above"
pub const rake_warning = "outcrop: rakes are now L lines, so mend planes in your original notes\n"

// Runs a test's commands on a machine whose file "notes" holds this text.
pub fn with_notes(notes: Str, scene: fn()) {
  scenarios.run(main, autostart: false, files: [("notes", notes)], scene)
}

// Runs the command on an earlier run's output, and checks that no line or exit code changes.
pub fn run_again(options: Str, first: CommandResult) -> CommandResult {
  second = run_command(options, input: first.stdout)
  expect second.stdout == first.stdout and second.exit_code == first.exit_code
  second
}

// Runs the command on the file "notes", and checks that its output survives a second run.
pub fn run_twice(options: Str) -> CommandResult {
  first = run_command("{options} notes")
  _ = run_again(options, first)
  first
}

// The line and the column of each flag on the file "notes".
pub fn places(result: CommandResult) -> Text {
  result.stderr.lines()
    .filter_map(line => (try line.strip_prefix("notes:")).cut_text(": ").0)
    .join(" ")
}

test "a flag gives its line and column, and the other lines are still converted" with scenarios {
  with_notes("N30E 45SE\n\nN30E 45NE\n000 10W\n", () => {
    expect run_command("notes") == CommandResult {
      exit_code: 1,
      stdout: "45/120\n\n! N30E 45NE\n10/270\n",
      stderr: "notes:3:8: a plane can't dip along its own strike: "
        + "this one must dip toward 120 or 300, not NE\noutcrop: 1 line flagged\n",
    }

    expect run_command("", input: "91/000").stderr.starts_with("<stdin>:1:1: ")
  })
}

test "a tolerance that isn't an angle from 0 to 90 is refused" with scenarios {
  with_notes("45/120\n", () => {
    for tolerance in ["-1", "90.01", "nan", "0.001"] {
      refused = run_command("--tolerance={tolerance} notes")
      expect refused.exit_code == 2 and refused.stdout == ""
    }
  })
}

test "a rake needs no option, and comes out as a lineation" with scenarios {
  notes = """
    N30E 45SE R 30NE
    210 45SE, rake 30 n
    45/120 Pitch 30°SW
    45/120 R 90 L 120 45, R 0
    45/120 R 0SW
    N30E 90 R 30SW
    N30E 90 R 90
    R30: 340 60W R 45N # slicks
    """
  stdout = """
    45/120 L 052.21 20.7
    45/120 L 052.21 20.7
    45/120 L 187.79 20.7
    45/120 L 120 45 L 120 45 L 030 00
    45/120 L 030 00
    90/120 L 210 30
    90/120 L 000 90
    R30: 60/250 L 313.43 37.76  # slicks

    """
  with_notes(notes, () => { expect run_command("notes") == CommandResult { stdout } })
}

test "a line with a bad rake is copied unconverted" with scenarios {
  notes = "45/120 R 30SE\n45/120 R 90SE\n45/120 R 30\n45/120 R 120NE\nflat R 90\nR 30NE\n"
    + "030/45 R 30NE\n45/112.5 R 30E\n45/120 R -30NE\n"
  with_notes(notes, () => {
    result = run_command("notes")
    expect result.stdout == notes.lines().map(line => "! {line}\n").join("")
    expect result.exit_code == 1 and places(result) == "1:12 2:12 3:8 4:10 5:6 6:1 7:8 8:14 9:10"
  })
}

test "rakes continue the plane above, and a bad one ends its reach" with scenarios {
  notes = "F1: 030/45 R 30\n# second set\n  R 150\nF1: R 30SW\nR 180\nF2: R 30\n"
    + "N30E 45NW R 30\nR 180.01\nR 30\n210/90 R 30\n210/90 R 30SW\n"
  with_notes(notes, () => {
    result = run_command("--right-hand notes")
    expect result.stdout
      == "F1: 45/120 L 052.21 20.7\n# second set\nL 187.79 20.7\nF1: L 187.79 20.7\nL 030 00\n"
        + "! F2: R 30\n45/300 L 232.21 20.7\n! R 180.01\n! R 30\n! 210/90 R 30\n90/120 L 210 30\n"
    expect result.exit_code == 1 and places(result) == "6:5 8:3 9:1 10:8"
  })
}

test "a miss beside a rake is flagged where it was written" with scenarios {
  with_notes("030/45 R 30 L 300 45\nR 90\n337.79/45 R 30\n45/120 L 052.21 20.7\n", () => {
    expect run_command("--right-hand notes") == CommandResult {
      exit_code: 1,
      stdout: "! 45/120 L 052.21 20.7 L 300 45\nL 120 45\n45/067.79 L 000 20.7\n"
        + "45/120 L 052.21 20.7\n",
      stderr: "notes:1:13: this lineation leaves its plane by 90°, and the tolerance is 5°\n"
        + "outcrop: 1 line flagged\n{rake_warning}",
    }
  })
}

test "a tolerance of 0 flags a rake that rounding has moved off its plane" with scenarios {
  with_notes("45/120 R 30NE\nR 90\n90/120 R 30NE\n", () => {
    expect run_command("--tolerance 0 notes") == CommandResult {
      exit_code: 1,
      stdout: "! 45/120 L 052.21 20.7\nL 120 45\n90/120 L 030 30\n",
      stderr: "notes:1:8: this lineation leaves its plane by 0.01°, and the tolerance is 0°\n"
        + "outcrop: 1 line flagged\n{rake_warning}",
    }

    expect run_command("--tolerance 0.01 notes").exit_code == 0
  })
}

test "a run that flags a line and writes a rake ends with a warning about mending" with scenarios {
  reason = "this lineation leaves its plane by 6.91°, and the tolerance is 5°"
  with_notes("10/120 R 90\nL 145 16\n", () => {
    expect run_command("notes") == CommandResult {
      exit_code: 1,
      stdout: "10/120 L 120 10\n! L 145 16\n",
      stderr: "notes:2:1: {reason} (the plane is on line 1)\noutcrop: 1 line flagged\n{rake_warning}",
    }

    expect run_command("", input: "10/120 R 90 L 145 16\n") == CommandResult {
      exit_code: 1,
      stdout: "! 10/120 L 120 10 L 145 16\n",
      stderr: "<stdin>:1:13: {reason}\noutcrop: 1 line flagged\n{rake_warning}",
    }
  })
}

test "no warning is given for a run with no flag, or a rake that's only copied" with scenarios {
  input =
    each("45/120 R 90\n", "45/120 R 90 x\n", "45/120 R 90 #a: 1\n", "R 90: 45/120 # R 90\nx\n")
  with_notes("", () => {
    expect not run_command("", input: input).stderr.contains("rakes are now")
  })
}

test "an east declination is added to each bearing, but not in labels or comments" with scenarios {
  notes = "N30E 45SE L 120 45\n210 45SE\n45/S60E\n# by the stream, 030 45SE\n"
    + "Stop 030: 30/350 # was 30/350\n30/348\nL 348 30\n\nL N10W 5\n"
  with_notes(notes, () => {
    expect run_twice("--declination 12E") == CommandResult {
      stdout: "45/132T L 132T 45\n45/132T\n45/132T\n# by the stream, 030 45SE\n"
        + "Stop 030: 30/002T  # was 30/350\n30/000T\nL 000T 30\n\nL 002T 05\n",
      stderr: "outcrop: 1 lineation {not_checked} (line 9)\n",
    }
  })
}

test "a west declination is taken off, from rakes too" with scenarios {
  with_notes("45/002\n45/003.5\n12.25/100.01\n45/120 R 30NE\nR 0\n", () => {
    expect run_twice("--declination 3.5w") == CommandResult {
      stdout: "45/358.5T\n45/000T\n12.25/096.51T\n45/116.5T L 048.71T 20.7\nL 026.5T 00\n",
    }
  })
}

test "what's flat, level or vertical still has one form when it's corrected" with scenarios {
  with_notes("flat\n00/120 L 175 0\n90/175\n90/348\nN80E 90 L 123 90\n090 90 R 30E R 90\n", () => {
    expect run_twice("--declination 12E") == CommandResult {
      stdout: "00/000\n00/000 L 007T 00\n90/007T\n90/000T\n90/002T L 000 90\n"
        + "90/012T L 102T 30 L 000 90\n",
    }
  })
}

test "letters are judged, and messages worded, by the uncorrected strike" with scenarios {
  with_notes("060 45E\n010 45N\n070 45E\n45/150 R 30N\n45/100 R 30E\n", () => {
    result = run_twice("--declination 20E")
    expect result.stdout
      == "45/170T\n! 010 45N\n! 070 45E\n45/170T L 102.21T 20.7\n! 45/100 R 30E\n"
    expect result.exit_code == 1 and result.stderr == run_command("notes").stderr
    expect result.stderr.starts_with(
      "notes:2:7: a plane can't dip along its own strike: "
        + "this one must dip toward 100 or 280, not N\n"
    )
  })
}

test "a declination goes with the right-hand rule, and corrects a miss too" with scenarios {
  with_notes("F1: 030/45 R 30\n  L 300 45\nR 150\n030 45NW\n", () => {
    result = run_twice("--right-hand --declination 12E")
    expect result.stdout == "F1: 45/132T L 064.21T 20.7\n! L 312T 45\nL 199.79T 20.7\n! 030 45NW\n"
    expect result.exit_code == 1
    expect result.stderr.starts_with("notes:2:3: this lineation leaves its plane by 90°")
  })
}

test "a declination of 0 still marks each bearing" with scenarios {
  with_notes("N30E 45SE L S60E 45\n45/360\n", () => {
    expect run_twice("--declination 0E --tolerance 0")
      == CommandResult { stdout: "45/120T L 120T 45\n45/000T\n" }
  })
}

test "corrected notes are flagged without a declination, and the flag names it" with scenarios {
  with_notes("45/132T L 132T 45\n", () => {
    expect run_twice("") == CommandResult {
      exit_code: 1,
      stdout: "! 45/132T L 132T 45\n",
      stderr: "notes:1:7: a T marks a bearing that's already corrected to true north. "
        + "To read it, give the same --declination that corrected it\noutcrop: 1 line flagged\n",
    }
  })
}

test "a bad declination is refused" with scenarios {
  with_notes("45/120\n", () => {
    for declination in ["12", "-12", "180.01W", "-12E", "''", ""] {
      refused = run_command("notes --declination {declination}")
      expect refused.exit_code == 2 and refused.stdout == ""
      expect refused.stderr.contains("--declination")
    }
  })
}

test "mending corrected notes corrects just what was left as the compass gave it" with scenarios {
  with_notes("45/150\nR 30SE\n010 45N\n", () => {
    flagged = run_twice("--declination 20E").stdout
    expect flagged == "45/170T\n! R 30SE\n! 010 45N\n"
    mended = flagged.replace("30SE", "30N").replace("45N", "45E")
    expect run_command("--declination 20E", input: mended)
      == CommandResult { stdout: "45/170T\nL 102.21T 20.7\n45/120T\n" }
  })
}

test "a file's name can't break a flag across two lines" with scenarios {
  scenarios.run(main, autostart: false, files: [("a\nb", "91/120\n")], () => {
    lines = run_command("'a\nb'").stderr.lines()
    expect lines.size == 2 and lines[0].ends_with("b:1:1: a dip can't be more than 90°")
  })
}

test "an empty file, a byte-order mark, CR LF and a missing last newline" with scenarios {
  with_notes("\u{feff}45/120\r\nflat", () => {
    expect run_command("notes") == CommandResult { stdout: "45/120\n00/000\n" }
    expect run_command("", input: "") == CommandResult {}
  })
}

test "a second byte-order mark survives a second run" with scenarios {
  with_notes("\u{feff}\u{feff}A1: 45/120\nA1: L 300 45\n", () => {
    first = run_command("notes")
    expect run_again("", first) == first
  })
}

test "nothing that's dropped from the edges of a line makes a second run differ" with scenarios {
  edges = ["", "\u{feff}", " ", "!", "\r", "\n", "\u{c}", "\u{a0}"]
  is_before = each(true, false)
  note = each("", "A1: N30E 45SE", "N30E 45NE", "# wet")
  with_notes("", () => {
    for outer in edges {
      for inner in edges {
        line = if is_before { "{outer}{inner}{note}" } else { "{note}{inner}{outer}" }
        _ = run_again("", run_command("", input: "{line}\nA1: L 300 45"))
      }
    }
  })
}

test "a file that can't be read, or a wrong option, exits with 2" with scenarios {
  with_notes("", () => {
    expect run_command("x")
      == CommandResult { exit_code: 2, stderr: "outcrop: \"x\": no such file or folder\n" }
    expect run_command("--what").exit_code == 2
    expect run_command("--help").stdout.contains("usage")
  })
}

test "a reader that goes away ends the tool with 141" with scenarios {
  with_notes("45/120\n", () => {
    process = start_command("notes")
    process.close_output()
    expect process.wait_for_exit(1m) == 141
  })
}

test "a line that isn't plain text is flagged, and the next is still converted" with scenarios {
  not_utf8: List<u8> = [0xb0]
  with_notes("", () => {
    scenarios.write_file("notes", concat(["030", not_utf8, " 45SE\n45/120\r45/300\n030 45SE\n"]))
    result = run_command("notes")
    expect result.exit_code == 1 and result.stdout.ends_with("\n! 45/120\r45/300\n45/120\n")
    expect result.stderr
      == "notes:1:4: this isn't UTF-8 text\n"
        + "notes:2:7: there's a control character here\noutcrop: 2 lines flagged\n"
  })
}
