// Runs the command on drawn notebooks of faults and their rakes, and compares runs that differ in
// their options.
import server/scenarios { run_command }
import ../declinations { Declination }
import ../main { rake_warning, run_twice, with_notes }

// Each of these is read, or flagged, according to the options and the lines above it.
table FaultNote | text: Str {
  right_handed  | "030/45"
  left_handed   | "030 45NW"
  quadrant      | "N30E 45NW R 30SW"
  either_way    | "30/45"
  vertical      | "210 90"
  flat          | "flat"
  named         | "Flat Rock: 45/120"
  named_rake    | "Flat Rock: R 30NE"
  lettered_rake | "R 30NE"
  bare_rake     | "R 150"
  down_dip      | "L 120 45, R 90"
  comment       | "# R 30"
  blank         | ""
}

type FaultNotes = List<FaultNote> where it.size <= 12

test "a drawn fault notebook survives a second run, and means the same with either option" (
  drawn: FaultNotes,
  is_strict: Bool,
) with scenarios {
  with_notes(drawn.map(note => "{note.text}\n").join(""), () => {
    tolerance = if is_strict { 0 } else { 5 }
    outputs = ["", "--right-hand"].map(option => run_twice("-t {tolerance} {option}").stdout)

    // One run may have had a plane to check a line against where the other didn't.
    for index, note in drawn {
      both = outputs.map(output => output.lines()[index].trim_prefix("! "))
      expect both[0] == both[1] or both.has(note.text)
    }
  })
}

test "a drawn fault notebook gets the warning just when it has a flag and has lost a rake" (
  drawn: FaultNotes,
  is_strict: Bool,
) with scenarios {
  notes = drawn.map(note => "{note.text}\n").join("")
  with_notes(notes, () => {
    for option in ["", "--right-hand", "--declination 12E"] {
      result = run_command("-t {if is_strict { 0 } else { 5 }} {option} notes")
      is_owed = result.stdout.has('!') and result.stdout.count("R ") < notes.count("R ")
      expect result.stderr.ends_with(rake_warning) == is_owed
      expect result.stderr.count("rakes are now") == Int(is_owed)
    }
  })
}

test "a declination changes no flag or message in a drawn fault notebook" (
  drawn: FaultNotes,
  declination: Declination,
  is_strict: Bool,
) with scenarios {
  with_notes(drawn.map(note => "{note.text}\n").join(""), () => {
    for rule in ["", "--right-hand"] {
      options = "-t {if is_strict { 0 } else { 5 }} {rule}"
      plain = run_command("{options} notes")
      corrected = run_twice("{options} --declination {declination}")
      expect corrected.stderr == plain.stderr and corrected.exit_code == plain.exit_code

      // Rakes are rounded in the plain output, so this shows that nothing more is.
      expect run_command("{options} --declination {declination}", input: plain.stdout).stdout
        == corrected.stdout
    }
  })
}
