// Runs the command on rakes, and checks when it warns about mending their planes.
import server/scenarios { CommandResult, run_command }
import ../main { places, rake_warning, with_notes }

test "a rake needs no option, and comes out as a lineation" with scenarios {
  notes = """
    N30E 45SE R 30NE
    210 45SE, rake 30 n
    45/120 Pitch 30°SW
    45/120 R 90 L 120 45, R 0
    45/120 R 0SW
    N30E 90 R 30SW
    N30E 90 R 90
    R30: 340 60W R 45N # slicks
    """
  stdout = """
    45/120 L 052.21 20.7
    45/120 L 052.21 20.7
    45/120 L 187.79 20.7
    45/120 L 120 45 L 120 45 L 030 00
    45/120 L 030 00
    90/120 L 210 30
    90/120 L 000 90
    R30: 60/250 L 313.43 37.76  # slicks

    """
  with_notes(notes, () => { expect run_command("notes") == CommandResult { stdout } })
}

test "a line with a bad rake is copied unconverted" with scenarios {
  notes = "45/120 R 30SE\n45/120 R 90SE\n45/120 R 30\n45/120 R 120NE\nflat R 90\nR 30NE\n"
    + "030/45 R 30NE\n45/112.5 R 30E\n45/120 R -30NE\n"
  with_notes(notes, () => {
    result = run_command("notes")
    expect result.stdout == notes.lines().map(line => "! {line}\n").join("")
    expect result.exit_code == 1 and places(result) == "1:12 2:12 3:8 4:10 5:6 6:1 7:8 8:14 9:10"
  })
}

test "rakes continue the plane above, and a bad one ends its reach" with scenarios {
  notes = "F1: 030/45 R 30\n# second set\n  R 150\nF1: R 30SW\nR 180\nF2: R 30\n"
    + "N30E 45NW R 30\nR 180.01\nR 30\n210/90 R 30\n210/90 R 30SW\n"
  with_notes(notes, () => {
    result = run_command("--right-hand notes")
    expect result.stdout
      == "F1: 45/120 L 052.21 20.7\n# second set\nL 187.79 20.7\nF1: L 187.79 20.7\nL 030 00\n"
        + "! F2: R 30\n45/300 L 232.21 20.7\n! R 180.01\n! R 30\n! 210/90 R 30\n90/120 L 210 30\n"
    expect result.exit_code == 1 and places(result) == "6:5 8:3 9:1 10:8"
  })
}

test "a miss beside a rake is flagged where it was written" with scenarios {
  with_notes("030/45 R 30 L 300 45\nR 90\n337.79/45 R 30\n45/120 L 052.21 20.7\n", () => {
    expect run_command("--right-hand notes") == CommandResult {
      exit_code: 1,
      stdout: "! 45/120 L 052.21 20.7 L 300 45\nL 120 45\n45/067.79 L 000 20.7\n"
        + "45/120 L 052.21 20.7\n",
      stderr: "notes:1:13: this lineation leaves its plane by 90°, and the tolerance is 5°\n"
        + "outcrop: 1 line flagged\n{rake_warning}",
    }
  })
}

test "a tolerance of 0 flags a rake that rounding has moved off its plane" with scenarios {
  with_notes("45/120 R 30NE\nR 90\n90/120 R 30NE\n", () => {
    expect run_command("--tolerance 0 notes") == CommandResult {
      exit_code: 1,
      stdout: "! 45/120 L 052.21 20.7\nL 120 45\n90/120 L 030 30\n",
      stderr: "notes:1:8: this lineation leaves its plane by 0.01°, and the tolerance is 0°\n"
        + "outcrop: 1 line flagged\n{rake_warning}",
    }

    expect run_command("--tolerance 0.01 notes").exit_code == 0
  })
}

test "a run that flags a line and writes a rake ends with a warning about mending" with scenarios {
  reason = "this lineation leaves its plane by 6.91°, and the tolerance is 5°"
  with_notes("10/120 R 90\nL 145 16\n", () => {
    expect run_command("notes") == CommandResult {
      exit_code: 1,
      stdout: "10/120 L 120 10\n! L 145 16\n",
      stderr: "notes:2:1: {reason} (the plane is on line 1)\noutcrop: 1 line flagged\n{rake_warning}",
    }

    expect run_command("", input: "10/120 R 90 L 145 16\n") == CommandResult {
      exit_code: 1,
      stdout: "! 10/120 L 120 10 L 145 16\n",
      stderr: "<stdin>:1:13: {reason}\noutcrop: 1 line flagged\n{rake_warning}",
    }
  })
}

test "no warning is given for a run with no flag, or a rake that's only copied" with scenarios {
  input =
    each("45/120 R 90\n", "45/120 R 90 x\n", "45/120 R 90 #a: 1\n", "R 90: 45/120 # R 90\nx\n")
  with_notes("", () => {
    expect not run_command("", input: input).stderr.contains("rakes are now")
  })
}
