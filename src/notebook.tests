import ./angles { Acute, CompassPoint, Degrees }
import ./declinations { Declination, Offset }
import ./flags { Problem }
import ./samples { Role, Sample }

// No lineation can miss by more than this, so only mistakes are flagged.
const any_miss = Options { tolerance: 90 }

// Returns the rewritten line, and then the column of each flag. `east` is the declination.
fn outcome(line: [u8], tolerance: Acute = 5, east: Offset? = none) -> Text {
  declination = east.map(angle => Declination { east: angle })
  rewritten = rewrite(line, Options { tolerance, declination })
  rewritten.text.utf8_lossy() + rewritten.flags.map(flag => " @{flag.column}").join("")
}

// Marks, blank lines and plain text

test "a blank line stays blank" { expect outcome(each("", " \t")) == "" }

test "a flagged line is marked, and otherwise left as it was" {
  expect outcome("N30E 45NE") == "! N30E 45NE @8"
  expect outcome("  rain  all day ") == "! rain  all day @3"
}

test "a mark stays until the entry is mended, and counts toward the column" {
  expect outcome("! N30E 45NE") == "! N30E 45NE @10"
  expect outcome("! N30E 45SE") == "45/120"
}

test "bytes that aren't plain text are flagged, and kept" {
  not_utf8: List<u8> = [0xb0]
  line = concat(["030° 45", not_utf8, "SE"])
  expect rewrite(line) == Rewritten {
    text: concat(["! ", line]),
    flags: [Flag { column: 8, problem: :not_utf8 }],
    effect: :ends,
  }

  expect rewrite("030\r45SE").flags == [Flag { column: 4, problem: :control_character }]
}

// Misses, and the plane in reach

test "a miss of exactly the tolerance passes, and any more is flagged" {
  expect outcome("45/120 L 120 50") == "45/120 L 120 50"
  expect outcome("45/120 L 120 50.01") == "! 45/120 L 120 50.01 @8"
  expect outcome("45/120 L 120 45 L 030 0", tolerance: 0) == "45/120 L 120 45 L 030 00"
  expect outcome("45/120 L 300 45", tolerance: 90) == "45/120 L 300 45"
}

test "each lineation that misses is flagged, and is converted but not moved" {
  expect outcome("N30E 45SE L N30E 45 L S60E 45 L N60W 10")
    == "! 45/120 L 030 45 L 120 45 L 300 10 @11 @31"
}

test "only the very label of the plane's line continues it, or none" {
  above = PlaneAbove { plane: Plane(45, 120), label: "A1:", line_number: 7 }
  expect rewrite(each("A1: L 300 45", "    L 300 45", "!A1:L 300 45"), above: above).flags
    == [Flag { column: 5, problem: :leaves_plane(90, 5, 7) }]

  other = "{each("a1:", "A1 :", "A:", "A11:", ":", `"A1":`)} L 300 45"
  expect rewrite(other, above: above)
    == Rewritten { text: other.bytes, unchecked: 1, effect: :ends }
}

test "a rake is measured in its own line's plane, or else in the one that it continues" {
  above = PlaneAbove { plane: Plane(45, 120), label: "A1:", line_number: 7 }
  label = each("", "A1: ")
  expect rewrite("{label}R 30NE", above: above)
    == Rewritten { text: "{label}L 052.21 20.7".into_bytes(), replaces_rake: true, effect: :keeps }
  expect rewrite("{label}60/200 R 90", above: above).text == "{label}60/200 L 200 60".bytes
  expect rewrite("A2: L S60E 45 R 90", above: above) == Rewritten {
    text: "! A2: L S60E 45 R 90".bytes,
    flags: [Flag { column: 15, problem: :rake_without_plane }],
    effect: :ends,
  }
}

test "a comment keeps a plane in reach, unless it's flagged, and a blank line doesn't" {
  expect rewrite(each("#", " # 60/200", "! # wet", "\u{a0}# wet")).effect == :keeps
  expect rewrite(each("", " \t", "!", "\u{a0}", "# \u{1b}", "A1:", "L 120")).effect == :ends
}

// Where a label ends and a comment starts

test "labels and comments are kept" {
  expect outcome("Stop 3:N30E 45SE#wet at 10") == "Stop 3: 45/120  #wet at 10"
  expect outcome("Stop 3:N30E 45SE# wet, 10:30") == "Stop 3: 45/120  # wet, 10:30"
  expect outcome("# Day 2: N30E 45NE") == "# Day 2: N30E 45NE"
  expect outcome("Grès 1: 030 45SE L 120 60 # faint") == "! Grès 1: 45/120 L 120 60  # faint @18"
}

test "a # can number a station" {
  expect outcome("#12: N30E 45NE") == "! #12: N30E 45NE @13"
  expect outcome(each("! #12: N30E 45SE", " #12:030 45SE")) == "#12: 45/120"
  expect outcome("Stop #3: N30E 45SE # wet") == "Stop #3: 45/120  # wet"
  expect outcome("Grès #3b, top: 030 45SE#4: wet") == "Grès #3b, top: 45/120  #4: wet"
  label = each("Flat Rock #2:", "Mud flat #2:", "flats #2:", "Loc. #0:")
  expect outcome("{label} 030 45SE") == "{label} 45/120"
}

test "a station's label is searched, and needs a measurement, like any other" {
  expect outcome("#1 job: resample") == "! #1 job: resample @9"
  expect outcome("#12:") == "! #12: @5"
  expect outcome("#12/3: 45/120") == "! #12/3: 45/120 @2"
}

test "any other # starts a comment" {
  comment = each("# 12: N30E 45NE", "#12 was flooded", "#a1: wet", "#1 #2: wet", "##1: flat", "#:")
  expect outcome(comment) == comment
  expect outcome("Stop #3 # top: 45/120") == "! Stop #3 # top: 45/120 @1"
}

test "a comment after a plane or a label can start with a number" {
  expect outcome("45/120 #2: wet") == "45/120  #2: wet"
  expect outcome("A: flat #2: wet") == "A: 00/000  #2: wet"
  expect outcome("A: #2: flat") == "! A: #2: flat @3"
  expect outcome("{each("flat ", "FLAT", "! Horizontal\t", "\u{a0}flat\u{2003}")}#2: wet")
    == "00/000  #2: wet"
}

test "a comment that could be a station is flagged at its #, and its line isn't converted" {
  (line, column) = each(
    ("#a1: flat", 1),
    ("#1 #2: flat", 1),
    ("\u{a0}#A2: 60/200", 2),
    ("Flat #2: 45/120", 6),
    ("Grès: 030° 45SE\t#photo: 12", 17),
    ("Stop 3:N30E 45SE#wet, 10:30", 17),
    (`"a": flat #2: 6": wet`, 11),
    ("45/120 L 300 45 #2: 60/200", 17),
  )
  expect rewrite(line) == Rewritten {
    text: concat(["! ", line]),
    flags: [Flag { column, problem: :measurement_in_comment }],
    effect: :ends,
  }

  expect outcome("! {line}") == "! {line} @{column + 2}"
}

test "a mistake before such a comment is flagged in its place" {
  (entry, column) = each(("N30E 45NE", 8), ("45/120, S1: flat", 1), ("R 90", 1), ("A1:", 4))
  expect outcome("{entry} #A2: 60/200") == "! {entry} #A2: 60/200 @{column}"
}

// Quoted labels

test "a quoted label is copied, and never searched" {
  label = each(`"Sample 12/3":`, `"flat":`, `"":`, `"# x":`, `"a: N30E 45NE":`)
  expect outcome("{each("", " \t", "! ")}{label}L S60E 45") == "{label} L 120 45"
  expect outcome(`! "Day 2, 10:30, bag #4": 210 45NW # loose?`)
    == `"Day 2, 10:30, bag #4": 45/300  # loose?`
  expect outcome(`"a": flat #2: six": wet`) == `"a": 00/000  #2: six": wet`
}

test "a quoted label must be plain text, and have a good measurement after it" {
  (line, column) = each(
    (`"Sample 12/3": N30E 45NE`, 23),
    (`"Grès #1": N30E 45NE`, 19),
    (`"Sample 12/3":`, 15),
    (`"a": #2: flat`, 5),
    ("\"a\u{1b}\": flat", 3),
  )
  expect outcome(line) == "! {line} @{column}"

  not_utf8: List<u8> = [0xb0]
  expect rewrite(concat([`"a`, not_utf8, `": flat`])).flags
    == [Flag { column: 3, problem: :not_utf8 }]
}

test "any other quotes are ordinary characters" {
  expect outcome(`6" bed: N30E 45SE`) == `6" bed: 45/120`
  expect outcome(`"a: flat # "b":`) == `"a: 00/000  # "b":`
  (line, column) = each(
    (`Sample 12/3: N30E 45SE`, 8),
    (`"Sample 12/3: N30E 45SE`, 9),
    (`"Sample 12/3" : N30E 45SE`, 9),
    (`Sample "12/3": N30E 45SE`, 9),
    (`"a" "12/3": N30E 45SE`, 6),
  )
  expect outcome(line) == "! {line} @{column}"
}

test "any name can be quoted, even a whole line of notes" (name: Sample, drawn: Sample) {
  sample = Sample { ..drawn, label: none }
  label = "\"{name.line()}\":"
  expect outcome("{sample.start.text}{label}{sample.after(0)}", tolerance: 90)
    == "{label} {sample.converted()}"
}

// Measurements in labels

test "a label can't hide a measurement or stand in for one" {
  expect outcome("N30E 45NE, cleavage: 45/120") == "! N30E 45NE, cleavage: 45/120 @1"
  expect outcome("N30E 45SE slicks: L 300 45") == "! N30E 45SE slicks: L 300 45 @1"
  expect outcome("! Grès 030 45NE, S1: 45/120") == "! Grès 030 45NE, S1: 45/120 @8"
  expect outcome("N30E 45NE:") == "! N30E 45NE: @1"
  expect outcome("Stop 3:") == "! Stop 3: @8"
  expect outcome("a: N30E 45NE b: 45/120") == "! a: N30E 45NE b: 45/120 @11"
  expect outcome("a: N30E   # dip?") == "! a: N30E   # dip? @8"
}

test "a slash or a point beside a measurement doesn't hide it in a label" {
  (line, column) = each(
    ("S1/45/120 slicks: L 300 45", 2),
    ("Stop 3/45/120: 30/200", 6),
    ("45/120/30/200: flat", 1),
    ("bed 030 90 / cleavage: 45/120", 5),
    ("bed 30 90... slicks: L 120 10", 5),
    ("Loc.030 45: 45/120", 4),
  )
  expect outcome(line) == "! {line} @{column}"
}

test "a flat plane in a label is flagged, as 00/000 is" {
  line = each("flat, cleavage: 45/120", "00/000, cleavage: 45/120")
  expect outcome(line) == "! {line} @1"
}

test "the start or the end of an accented word isn't taken for shorthand" {
  label = each("Arrêt 3, 2 séries:", "Stopp 3, 2 nördlich:", "Kål 3 4:", "Grès 1 e 2:")
  expect outcome("{label} 030 45SE") == "{label} 45/120"
  expect rewrite("000 45 sédiment").flags
    == [Flag { column: 8, problem: :unexpected(:compass_point, "sédiment") }]
}

test "a label is searched unless it exactly repeats that of the plane in reach" {
  above = PlaneAbove { plane: Plane(45, 120), label: "Flat Rock:", line_number: 1 }
  expect rewrite("Flat Rock: L S60E 45", above: above)
    == Rewritten { text: "Flat Rock: L 120 45".bytes, effect: :keeps }
  expect rewrite("Flat Rock: L 300 45", above: above).flags
    == [Flag { column: 12, problem: :leaves_plane(90, 5, 1) }]

  in_label = Flag { column: 1, problem: :measurement_in_label }
  expect rewrite("Flat Rock: L 120 45").flags == [in_label]
  expect rewrite("{each("flat Rock:", "Flat Rock :", "Flat:")} L 120 45", above: above).flags
    == [in_label]
}

test "a label isn't searched for rakes, but is for a flat plane that they might be on" {
  label = each("R30:", "R 30NE:", "pitch 2, rake 90:")
  expect outcome("{label} 45/120 R 90") == "{label} 45/120 L 120 45"
  expect rewrite("bed flat: R 90").flags == [Flag { column: 5, problem: :measurement_in_label }]
}

test "the right-hand rule doesn't widen the search in labels" {
  line = "30 45 slicks: L 300 45"
  expect rewrite(line, Options { right_hand: each(false, true) })
    == Rewritten { text: line.bytes, unchecked: 1, effect: :ends }
}

// Declinations

test "each bearing is corrected and gets a T, even by 0° or on a line with a miss" {
  expect outcome("N30E 45SE L 120 45 R 30NE", east: 12) == "45/132T L 132T 45 L 064.21T 20.7"
  expect outcome("12.25/002.01", east: -3.5) == "12.25/358.51T"
  expect outcome("45/360 L 0 45", east: 0) == "45/000T L 000T 45"
  expect outcome("45/120 L 300 45", east: 12) == "! 45/132T L 312T 45 @8"
}

test "a vertical plane or a level line gets its corrected bearing that's below 180" {
  expect outcome(each("90/175 L 085 0", "90/355 L 265 0"), east: 12) == "90/007T L 097T 00"
  expect outcome(each("90/095 L 005 0", "90/275 L 185 0"), east: -12) == "90/083T L 173T 00"
  expect outcome("90/168", east: 12) == "90/000T"
}

test "a flat plane and a vertical line have no bearing to correct" {
  expect outcome(each("flat", "00/120", "030 0"), east: 12) == "00/000"
  expect outcome(each("L 123 90", "L 000 90"), east: 12) == "L 000 90"
}

test "labels, comments and lines that can't be read aren't corrected" {
  expect outcome("Stop 030: 30/350 # was 30/350", east: 12) == "Stop 030: 30/002T  # was 30/350"
  expect outcome("45/120 L 120 45 R 30", east: 12) == "! 45/120 L 120 45 R 30 @17"
}

test "a bearing with a T isn't corrected again, whatever the declination" {
  line = each("45/132T L 132T 45", "90/007T L 097T 00 L 000 90", "00/000 L 179.99T 00")
  expect outcome(line, east: each(12, 0, -3.5, 180)) == line
  expect outcome("45/132°t, L 132.00T/45", east: 12) == "45/132T L 132T 45"
}

test "true bearings can be mixed with compass bearings and letters" {
  expect outcome(each("45/132T L 120 45", "45/120 L 132T 45"), east: 12) == "45/132T L 132T 45"
  expect outcome("45/120 L 120T 45", east: 90) == "! 45/210T L 120T 45 @8"
  expect outcome("45/170T R 30N", east: 20) == "45/170T L 102.21T 20.7"
  expect outcome("45/120T R 30E", east: 20) == "! 45/120T R 30E @13"
}

test "a T is only read where the output has one" {
  (line, column) = each(
    ("45/132 T", 8),
    ("L 132 T 45", 7),
    ("45/S48ET", 7),
    ("45/S48E T", 9),
    ("042T 45SE", 4),
    ("45/132TT", 7),
    ("L 132 45T", 9),
    ("45/120 R 90T", 12),
    ("45/360.01T", 4),
  )
  expect outcome(line, east: 12) == "! {line} @{column}"

  // The option wouldn't help, so it isn't suggested.
  expect rewrite(line).flags
    == rewrite(line, Options { declination: Declination { east: 12 } }).flags
}

test "a T that a declination would read is flagged for the lack of one" {
  (line, column) = each(
    ("45/132T", 7),
    ("45/120 L 132T 45", 13),
    ("45/132°t x", 8),
    ("L 5T/45", 4),
    ("flat, L 1.5T", 12),
  )
  expect rewrite(line, Options { right_hand: each(false, true) }) == Rewritten {
    text: concat(["! ", line]),
    flags: [Flag { column, problem: :true_without_declination }],
    effect: :ends,
  }
}

// Drawn lines

// Pieces of lines, since random bytes hardly ever parse.
table Piece    | text: Str {
  plane        | "N30E 45SE"
  along_strike | "030 45NE"
  vertical     | "210/90"
  in_plane     | " L 030 0"
  out_of_plane | ", L N60W 10°"
  true_bearing | " L 132T 45"
  label        | "é1:"
  comment      | "# x"
  station      | "#2:"
  named        | "#A:"
  flat         | "flat"
  quote        | `"`
  end_quote    | `":`
  mark         | "!"
  space        | " "
  wide_space   | "\u{a0}"
}

test "a second run changes nothing, and flags the same problems" (
  pieces: List<Piece>,
  drawn: Declination,
) {
  options = Options { declination: each<Declination?>(none, drawn) }
  for size in 0..=min(pieces.size, 6) {
    first = rewrite(pieces[..size].map(piece => piece.text).join(""), options)
    second = rewrite(first.text, options)
    expect second.text == first.text and second.effect == first.effect
    expect second.flags.map(flag => flag.problem) == first.flags.map(flag => flag.problem)
  }
}

test "any bytes give a line that's marked just when it's flagged" (line: List<u8>) {
  rewritten = rewrite(line)
  expect rewritten.text.starts_with("!") == (rewritten.flags.size > 0)
  expect rewrite(rewritten.text).text == rewritten.text
}

test "a drawn line is converted, and each miss is flagged at its L" (
  sample: Sample,
  tolerance: Acute,
) {
  misses = sample.misses(tolerance)
  rewritten = rewrite(sample.line(), Options { tolerance })
  expect rewritten.text.utf8_lossy()
    == (if misses.is_empty() { "" } else { "! " }) + sample.converted()
  expect rewritten.flags == misses.map(miss => Flag {
    column: miss.column,
    problem: :leaves_plane(Degrees.units(miss.units), tolerance, none),
  })
}

// Puts `mistake` in place of some of a sample's parts, and expects one flag, which points at it.
// Returns what the flag says.
fn problem_with(sample: Sample, index: Int, mistake: [u8], replacing: Int) -> Problem {
  line = concat([sample.before(index), mistake, " ", sample.after(index + replacing)])
  rewritten = rewrite(line, any_miss)
  expect rewritten.flags.map(flag => flag.column) == [sample.column(index)]
  expect rewritten.text == concat(["! ", line[sample.start.text.size..].trim_end()])
  rewritten.flags[0].problem
}

// What might be written in place of a part, and the problem that it should be flagged with.
fn mistakes(role: Role) -> List<(Text, Problem)> {
  match role {
    :azimuth => [
      ("360.01", :bearing_too_large),
      ("030.001", :too_precise),
      ("030.0.0", :unexpected(:number, "030.0.0")),
    ]
    :pole => [("E", :unexpected(:bearing, "E"))]
    :quadrant_angle => [("90.01", :above_right_angle(:quadrant_angle)), ("1.005", :too_precise)]
    :side => [("N", :unexpected(:side, "N"))]
    :dip_before_slash => [("90.01", :above_right_angle(:dip)), ("1.005", :too_precise)]
    :dip => [("90.01", :above_right_angle(:dip)), ("045", :three_digits(:dip))]
    :letters => [("ES", :unexpected(:compass_point, "ES"))]
    :plunge => [("90.01", :above_right_angle(:plunge)), ("045", :three_digits(:plunge))]
    :lineation => [("7", :unexpected(:end, "7"))]
    :slash => []
  }
}

test "a wrong part is flagged at its column" (sample: Sample) {
  for index, part in sample.parts() {
    for (text, problem) in mistakes(part.role) {
      expect problem_with(sample, index, text, replacing: 1) == problem
    }
  }
}

test "a stray character is flagged at its column" (sample: Sample) {
  not_utf8: List<u8> = [0xb0]
  for index in 0..=sample.parts().size {
    expect problem_with(sample, index, "§", replacing: 0) is :unexpected(_, some("§")) | :no_side(_)
    expect problem_with(sample, index, "\u{1b}", replacing: 0) == :control_character
    expect problem_with(sample, index, not_utf8, replacing: 0) == :not_utf8
  }
}

test "letters along a drawn strike are flagged at their column" (drawn: Sample) {
  sample = Sample { ..drawn, uses_strike: true }
  index = sample.parts().find_where(part => part.role is :letters) else panic("it has a strike")
  for position, point in CompassPoint.all {
    clockwise = (2250 * position - sample.strike()).floor_mod(18_000)
    off_strike = min(clockwise, 18_000 - clockwise)
    is_lone = position % 4 == 0
    letters = point.name.upper_ascii()
    if off_strike <= 2250 or (off_strike < 4500 and not is_lone) {
      expect problem_with(sample, index, letters, replacing: 1)
        == :along_strike(Degrees.units(sample.strike()), point)
    } else {
      expect rewrite("{sample.before(index)}{letters} {sample.after(index + 1)}", any_miss).flags
        == []
    }
  }
}

test "an entry that stops early is flagged just after its last part" (drawn: Sample) {
  sample = Sample { ..drawn, gap: :space }
  needs_letters = 0 < sample.dip < 90
  for index, part in sample.parts() {
    if index == 0 { continue }
    is_whole = part.role is :lineation or (part.role is :letters and not needs_letters)
    line = sample.before(index) + if sample.has_comment { "# more?" } else { "" }
    expect rewrite(line, any_miss).flags.map(flag => flag.column)
      == if is_whole { [] } else { [sample.column(index) - 1] }
  }
}

test "a drawn entry that's followed by a colon is flagged where it starts" (drawn: Sample) {
  sample = Sample { ..drawn, label: none, has_comment: false }
  before = sample.start.text + each("", "Grès 1, bed ")
  expect rewrite("{before}{sample.after(0)}cleavage: 45/120", any_miss).flags
    == [Flag { column: before.char_count() + 1, problem: :measurement_in_label }]
}

type Short = Degrees where 0 <= it < 100

test "two short numbers around a slash are flagged at the first, with any options" (
  first: Short,
  second: Short,
  sample: Sample,
  right_hand: Bool,
  declination: Declination?,
) {
  above = PlaneAbove { plane: Plane(45, 120), label: sample.label?.text else "", line_number: 1 }
  for digits in [1, 2] {
    for slash in ["/", "°{sample.gap.text}/{sample.gap.text}"] {
      pair = [first, second].map(number => samples.shortest(number.units, digits)).join(slash)
      for ending in ["", "SE", "T", "/2027", " R 90", " L 120 45", " #2: N30E 45NE"] {
        line = "{sample.before(0)}{pair}{ending}"
        rewritten = rewrite(line, Options { ..any_miss, right_hand, declination }, above)
        expect rewritten.flags.map(flag => flag.column) == [sample.column(0)]
        expect rewritten.text == "! {line[sample.start.text.size..]}".bytes
        expect rewritten.effect == :ends
      }
    }
  }
}

test "a station with a # in its name is either read or flagged, whatever it measures" (
  drawn: Sample,
  right_hand: Bool,
) {
  sample = Sample { ..drawn, label: none }
  above = PlaneAbove { plane: Plane(45, 120), label: "", line_number: 1 }
  for before in ["", "Stop ", "Flat ", "horizontal", "45/120 ", "A1: L 120 45 "] {
    for name in ["2", "A2", "a", "2, bed #3", "É2", "Ж", "層", "２"] {
      for entry in [sample.after(0).trim(), "flat", "HORIZONTAL", "L N0E 0", "R 90"] {
        line = "{sample.start.text}{before}#{name}:{sample.gap.text}{entry}"
        rewritten = rewrite(line, Options { ..any_miss, right_hand }, above)

        // A new station never keeps the plane above in reach, as a comment does.
        is_read = rewritten.text.starts_with("{before}#{name}: ") and rewritten.effect is not :keeps
        expect is_read or (rewritten.flags.size == 1 and rewritten.effect is :ends)
      }
    }
  }
}
