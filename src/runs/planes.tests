// Runs the command on planes, in each notation and with or without the right-hand rule.
import server/scenarios { CommandResult, run_command }
import ../main { not_checked, places, with_notes }

test "the spec's three notations give the same output" with scenarios {
  notes = "N30E 45SE\n030 45SE\n45/120\n"
  with_notes(notes, () => {
    converted = CommandResult { stdout: "45/120\n45/120\n45/120\n" }
    expect run_command("notes") == converted
    expect run_command("", input: notes) == converted
    expect run_command("-", input: notes) == converted
  })
}

test "with the right-hand rule, a strike that's a number needs no letters" with scenarios {
  notes = "030/45\n210 45\n270, 30\n360/10.5\n030 45SE\nN30E 45NW\n45/120\n30/045\n30 45\n"
    + "210/90\n030 90NW\n123/0\n"
  with_notes(notes, () => {
    expect run_command("--right-hand notes") == CommandResult {
      stdout: "45/120\n45/300\n30/000\n10.5/090\n45/120\n45/300\n45/120\n30/045\n45/120\n"
        + "90/120\n90/120\n00/000\n",
    }

    expect run_command("notes").stdout.starts_with("! 030/45\n! 210 45\n")
  })
}

test "the right-hand rule doesn't overrule letters, or settle what could go either way"
    with scenarios {
  with_notes("030 45NW\nN30E 45\n30/45\n030 45NE\n040 45N\n040 45S\n", () => {
    result = run_command("--right-hand notes")
    expect result.stdout == "! 030 45NW\n! N30E 45\n! 30/45\n! 030 45NE\n! 040 45N\n45/130\n"
    expect result.exit_code == 1 and places(result) == "1:7 2:8 3:1 4:7 5:7"
  })
}

test "a date isn't taken for a plane, and no rake is measured in it" with scenarios {
  with_notes(
    "A1: 45/120\nDate: 6/1\nR 90\n30/45\n45/12.5 L 012 45\n0/0\n1/6 #2: N30E 45NE\n",
    () => {
      result = run_command("notes")
      expect result.stdout
        == "A1: 45/120\n! Date: 6/1\n! R 90\n! 30/45\n! 45/12.5 L 012 45\n! 0/0\n"
          + "! 1/6 #2: N30E 45NE\n"
      expect result.exit_code == 1 and places(result) == "2:7 3:1 4:1 5:1 6:1 7:1"
    },
  )
}

test "other short bearings are read, and a date can be quoted or in a comment" with scenarios {
  notes =
    "30/045\n030/45SE\n30 45SE\n5/N5E\n5/030 L 30 5\nL 30/5\n\"6/1\": 45/120\n# Date: 6/1\nR 90\n"
  with_notes(notes, () => {
    result = run_command("notes")
    expect result.exit_code == 0
    expect result.stdout
      == "30/045\n45/120\n45/120\n05/005\n05/030 L 030 05\nL 030 05\n\"6/1\": 45/120\n"
        + "# Date: 6/1\nL 120 45\n"
  })
}

test "an angle is read exactly, or else flagged" with scenarios {
  with_notes(
    "45.0 / 120.000\n.5/360\n45/120.001\n45/360.01\nL 45/030\n030 90NE\nN91E 45S\n",
    () => {
      result = run_command("notes")
      expect result.stdout
        == "45/120\n00.5/000\n! 45/120.001\n! 45/360.01\n! L 45/030\n! 030 90NE\n! N91E 45S\n"
      expect result.exit_code == 1 and places(result) == "3:4 4:4 5:6 6:7 7:2"
      expect result.stderr.contains(":5:6: expected a plunge, but three digits make this a bearing")
    },
  )
}

test "notes that only look like measurements are read as README.md warns" with scenarios {
  with_notes("Flat# 2: 45/120\n10:30 45SE\nGPS: 47.61, 12.33 E\n\nL 120,5\n", () => {
    expect run_command("notes") == CommandResult {
      stdout: "00/000  # 2: 45/120\n10: 45/120\nGPS: 12.33/137.61\n\nL 120 05\n",
      stderr: "outcrop: 1 lineation {not_checked} (line 5)\n",
    }
  })
}
