// Runs the command on lineations: their misses, the plane in reach, and the count of unchecked
// ones.
import server/scenarios { CommandResult, run_command }
import ../main { not_checked, with_notes }

test "a lineation is held to the user's tolerance, which is 5° if there's none" with scenarios {
  with_notes("N30E 45SE L 120 52.5\n", () => {
    expect run_command("notes") == CommandResult {
      exit_code: 1,
      stdout: "! 45/120 L 120 52.5\n",
      stderr: "notes:1:11: this lineation leaves its plane by 7.5°, and the tolerance is 5°\n"
        + "outcrop: 1 line flagged\n",
    }

    expect run_command("--tolerance 7.5 notes") == CommandResult { stdout: "45/120 L 120 52.5\n" }
    expect run_command("-t 7.49 notes").exit_code == 1
  })
}

test "lineations below a plane are checked against it, and a miss names its line" with scenarios {
  with_notes("A1: N30E 45SE\n# slickensides\n  L N60W 45\nL S60E 45\nA1: L 210 45\n", () => {
    ending = "and the tolerance is 5° (the plane is on line 1)"
    expect run_command("notes") == CommandResult {
      exit_code: 1,
      stdout: "A1: 45/120\n# slickensides\n! L 300 45\nL 120 45\n! A1: L 210 45\n",
      stderr: "notes:3:3: this lineation leaves its plane by 90°, {ending}\n"
        + "notes:5:5: this lineation leaves its plane by 30°, {ending}\n"
        + "outcrop: 2 lines flagged\n",
    }
  })
}

test "a blank line or another label ends a plane's reach for good" with scenarios {
  notes = "45/120\n\nL 300 45\nA1: 45/120\nA2: L 300 45\nL 300 45\nA1: L 300 45\n60/200\nL 200 60\n"
  with_notes(notes, () => {
    result = run_command("notes")
    expect result.exit_code == 0 and result.stdout == notes
    expect result.stderr.starts_with("outcrop: 4 lineations not checked")
  })
}

test "a miss doesn't end a plane's reach, but any other flag does" with scenarios {
  with_notes(
    "45/120 L 120 49\nL 120 48\nL 120 48.01\nflat\nL 120 45\nN30E 45NE\nL 300 45\n",
    () => {
      result = run_command("--tolerance 3 notes")
      expect result.exit_code == 1
      expect result.stdout
        == "! 45/120 L 120 49\nL 120 48\n! L 120 48.01\n00/000\n! L 120 45\n! N30E 45NE\nL 300 45\n"
      expect result.stderr.contains("by 45°, and the tolerance is 3° (the plane is on line 4)\n")
      expect result.stderr.contains("outcrop: 1 lineation not checked")
    },
  )
}

test "a lineation by itself is converted, and reported as unchecked" with scenarios {
  with_notes("45/120\n\nL N60W 10\n", () => {
    expect run_command("notes") == CommandResult {
      stdout: "45/120\n\nL 300 10\n",
      stderr: "outcrop: 1 lineation {not_checked} (line 3)\n",
    }
  })
}

test "every lineation that has no plane is counted, even in a run that fails" with scenarios {
  with_notes("L 10 10 L 20 20\nL 30 30\nflat L 40 0\n91/120\n", () => {
    result = run_command("notes")
    expect result.exit_code == 1
    expect result.stderr.ends_with(
      "\noutcrop: 3 lineations {not_checked} (lines 1, 2)\n" + "outcrop: 1 line flagged\n"
    )
  })
}

test "the count of unchecked lineations gives each of their lines once" with scenarios {
  notes = "A1: 45/120\nslicks: L 300 45\nL 120 45 L 030 0\nA2: 60/200\nL 200 60\n\nL 200 60\n"
  with_notes(notes, () => {
    expect run_command("notes") == CommandResult {
      stdout: notes.replace("030 0", "030 00"),
      stderr: "outcrop: 4 lineations {not_checked} (lines 2, 3, 7)\n",
    }
  })
}

test "it gives only the first ten lines" with scenarios {
  notes = "# fold axes\n" + "L 120 45\n".repeat(11)
  with_notes(notes, () => {
    expect run_command("notes") == CommandResult {
      stdout: notes,
      stderr: "outcrop: 11 lineations {not_checked} (lines 2, 3, 4, 5, 6, 7, 8, 9, 10, 11 and more)\n",
    }
  })
}
