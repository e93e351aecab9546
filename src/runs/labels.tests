// Runs the command on labels, and on comments that could be taken for them.
import server/scenarios { CommandResult, run_command }
import ../main { places, run_twice, with_notes }

test "a measurement in a label is flagged, and the run fails" with scenarios {
  with_notes("N30E 45NE, cleavage: 45/120\nN30E 45SE slicks: L 300 45\n", () => {
    reason = "this looks like a measurement, but the colon after it makes it part of a label. "
      + "Give each plane its own line, with any label first. "
      + `If it's a name, put the label in quotes, as in "Sample 12/3":`
    expect run_command("notes") == CommandResult {
      exit_code: 1,
      stdout: "! N30E 45NE, cleavage: 45/120\n! N30E 45SE slicks: L 300 45\n",
      stderr: "notes:1:1: {reason}\nnotes:2:1: {reason}\noutcrop: 2 lines flagged\n",
    }
  })
}

test "dates and names pass in a label, but what could be a plane doesn't" with scenarios {
  notes = """
    6/1/2027: N30E 45SE
    Stop 3, 15 m: 030 45SE
    Mud flat, bed 2: 45/120
    N30E 45SE slicks: L 300 45
    Flat, north end: 45/120
    Stop 101 2: 45/120
    """
  stdout = """
    6/1/2027: 45/120
    Stop 3, 15 m: 45/120
    Mud flat, bed 2: 45/120
    ! N30E 45SE slicks: L 300 45
    ! Flat, north end: 45/120
    ! Stop 101 2: 45/120

    """
  with_notes(notes, () => {
    result = run_command("notes")
    expect result.stdout == stdout
    expect result.exit_code == 1 and places(result) == "4:1 5:1 6:6"
    expect result.stderr.contains(":6:6: this looks like a measurement")
  })
}

test "a name with flat in it continues its plane, but only while that's in reach" with scenarios {
  notes =
    "Flat Rock: 45/120\nFlat Rock: L S60E 45\nFlat Rock: R 30NE\n\nFlat Rock: L 120 45\n030/45\n"
  with_notes(notes, () => {
    result = run_command("notes")
    expect result.stdout
      == "Flat Rock: 45/120\nFlat Rock: L 120 45\nFlat Rock: L 052.21 20.7\n\n"
        + "! Flat Rock: L 120 45\n! 030/45\n"
    expect result.exit_code == 1 and places(result) == "5:1 6:7"
    expect result.stderr.contains("--right-hand")
  })
}

test "a quoted label can be continued" with scenarios {
  with_notes("\"Sample 12/3\": N30E 45SE\n\"Sample 12/3\": L S60E 45\n", () => {
    expect run_command("notes")
      == CommandResult { stdout: "\"Sample 12/3\": 45/120\n\"Sample 12/3\": L 120 45\n" }
  })
}

test "a station isn't taken for a comment, and no rake skips it for the one above" with scenarios {
  notes = """
    Flat #2: 45/120
    #1: 45/120
    #A2: 60/200
    R 90
    #1: 45/120
    #2, bed #3: 60/200
    R 90
    #A3: Flat
    N30E 45SE #photo: 12
    """
  stdout = """
    ! Flat #2: 45/120
    #1: 45/120
    ! #A2: 60/200
    ! R 90
    #1: 45/120
    ! #2, bed #3: 60/200
    ! R 90
    ! #A3: Flat
    ! N30E 45SE #photo: 12

    """
  with_notes(notes, () => {
    result = run_twice("")
    expect result.stdout == stdout
    expect result.exit_code == 1 and places(result) == "1:6 3:1 4:1 6:1 7:1 8:1 9:11"
  })
}

test "a station can be quoted, and other comments still pass" with scenarios {
  notes = """
    "Flat #2": N30E 45SE
    ! "#A2": 60/200
    # A2: 45/120
    ## Day 2: 14 March
    #A2 was 45/120
    R 90 #note: flatter here
    N30E 45SE # see #2: 60/200
    """
  stdout = """
    "Flat #2": 45/120
    "#A2": 60/200
    # A2: 45/120
    ## Day 2: 14 March
    #A2 was 45/120
    L 200 60  #note: flatter here
    45/120  # see #2: 60/200

    """
  with_notes(notes, () => { expect run_twice("") == CommandResult { stdout } })
}
