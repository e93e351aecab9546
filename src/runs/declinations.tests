// Runs the command with a declination, and on notes that one has corrected.
import server/scenarios { CommandResult, run_command }
import ../main { not_checked, places, run_twice, with_notes }

test "an east declination is added to each bearing, but not in labels or comments" with scenarios {
  notes = "N30E 45SE L 120 45\n210 45SE\n45/S60E\n# by the stream, 030 45SE\n"
    + "Stop 030: 30/350 # was 30/350\n30/348\nL 348 30\n\nL N10W 5\n"
  with_notes(notes, () => {
    expect run_twice("--declination 12E") == CommandResult {
      stdout: "45/132T L 132T 45\n45/132T\n45/132T\n# by the stream, 030 45SE\n"
        + "Stop 030: 30/002T  # was 30/350\n30/000T\nL 000T 30\n\nL 002T 05\n",
      stderr: "outcrop: 1 lineation {not_checked} (line 9)\n",
    }
  })
}

test "a west declination is taken off, from rakes too" with scenarios {
  with_notes("45/002\n45/003.5\n12.25/100.01\n45/120 R 30NE\nR 0\n", () => {
    expect run_twice("--declination 3.5w") == CommandResult {
      stdout: "45/358.5T\n45/000T\n12.25/096.51T\n45/116.5T L 048.71T 20.7\nL 026.5T 00\n",
    }
  })
}

test "a declination of 0 still gives each bearing a T" with scenarios {
  with_notes("N30E 45SE L S60E 45\n45/360\n", () => {
    expect run_twice("--declination 0E --tolerance 0")
      == CommandResult { stdout: "45/120T L 120T 45\n45/000T\n" }
  })
}

test "what's flat, level or vertical still has one form when it's corrected" with scenarios {
  with_notes("flat\n00/120 L 175 0\n90/175\n90/348\nN80E 90 L 123 90\n090 90 R 30E R 90\n", () => {
    expect run_twice("--declination 12E") == CommandResult {
      stdout: "00/000\n00/000 L 007T 00\n90/007T\n90/000T\n90/002T L 000 90\n"
        + "90/012T L 102T 30 L 000 90\n",
    }
  })
}

test "letters are judged, and messages worded, by the uncorrected strike" with scenarios {
  with_notes("060 45E\n010 45N\n070 45E\n45/150 R 30N\n45/100 R 30E\n", () => {
    result = run_twice("--declination 20E")
    expect result.stdout
      == "45/170T\n! 010 45N\n! 070 45E\n45/170T L 102.21T 20.7\n! 45/100 R 30E\n"
    expect result.exit_code == 1 and result.stderr == run_command("notes").stderr
    expect result.stderr.starts_with(
      "notes:2:7: a plane can't dip along its own strike: "
        + "this one must dip toward 100 or 280, not N\n"
    )
  })
}

test "a declination goes with the right-hand rule, and corrects a miss too" with scenarios {
  with_notes("F1: 030/45 R 30\n  L 300 45\nR 150\n030 45NW\n", () => {
    result = run_twice("--right-hand --declination 12E")
    expect result.stdout == "F1: 45/132T L 064.21T 20.7\n! L 312T 45\nL 199.79T 20.7\n! 030 45NW\n"
    expect result.exit_code == 1
    expect result.stderr.starts_with("notes:2:3: this lineation leaves its plane by 90°")
  })
}

test "a T is read directly after a downhill bearing or a lineation's" with scenarios {
  notes = "45/132T L 120 45\n45/120 L 132T 45\n45/132°t R 30NE\n90/007T\n45/132 T\n042T 45SE\n"
  with_notes(notes, () => {
    result = run_twice("--declination 12E")
    expect result.stdout
      == "45/132T L 132T 45\n45/132T L 132T 45\n45/132T L 064.21T 20.7\n90/007T\n"
        + "! 45/132 T\n! 042T 45SE\n"
    expect result.exit_code == 1 and places(result) == "5:8 6:4"
  })
}

test "corrected notes are flagged without a declination, and the flag names it" with scenarios {
  with_notes("45/132T L 132T 45\n", () => {
    expect run_twice("") == CommandResult {
      exit_code: 1,
      stdout: "! 45/132T L 132T 45\n",
      stderr: "notes:1:7: a T marks a bearing that's already corrected to true north. "
        + "To read it, give the same --declination that corrected it\noutcrop: 1 line flagged\n",
    }
  })
}

test "mending corrected notes corrects just what was left as the compass gave it" with scenarios {
  with_notes("45/150\nR 30SE\n010 45N\n", () => {
    flagged = run_twice("--declination 20E").stdout
    expect flagged == "45/170T\n! R 30SE\n! 010 45N\n"
    mended = flagged.replace("30SE", "30N").replace("45N", "45E")
    expect run_command("--declination 20E", input: mended)
      == CommandResult { stdout: "45/170T\nL 102.21T 20.7\n45/120T\n" }
  })
}
