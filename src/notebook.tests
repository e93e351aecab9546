// Returns the rewritten line, and then the column of each flag.
fn outcome(line: [u8], tolerance: Acute = 5) -> Text {
  rewritten = rewrite(line, tolerance)
  rewritten.text.utf8_lossy() + rewritten.flags.map(flag => " @{flag.column}").join("")
}

test "a blank line stays blank" { expect outcome(each("", " \t")) == "" }

test "a flagged line is marked, and otherwise left as it was" {
  expect outcome("N30E 45NE") == "! N30E 45NE @8"
  expect outcome("  rain  all day ") == "! rain  all day @3"
}

test "a mark stays until the entry is mended, and counts toward the column" {
  expect outcome("! N30E 45NE") == "! N30E 45NE @10"
  expect outcome("! N30E 45SE") == "45/120"
}

test "a miss of exactly the tolerance passes, and any more is flagged" {
  expect outcome("45/120 L 120 50") == "45/120 L 120 50"
  expect outcome("45/120 L 120 50.01") == "! 45/120 L 120 50.01 @8"
  expect outcome("45/120 L 120 45 L 030 0", tolerance: 0) == "45/120 L 120 45 L 030 00"
  expect outcome("45/120 L 300 45", tolerance: 90) == "45/120 L 300 45"
}

test "each lineation that misses is flagged, and is converted but not moved" {
  expect outcome("N30E 45SE L N30E 45 L S60E 45 L N60W 10")
    == "! 45/120 L 030 45 L 120 45 L 300 10 @11 @31"
}

test "labels and comments are kept" {
  expect outcome("Stop 3:N30E 45SE#wet, 10:30") == "Stop 3: 45/120  #wet, 10:30"
  expect outcome("# Day 2: N30E 45NE") == "# Day 2: N30E 45NE"
  expect outcome("Grès 1: 030 45SE L 120 60 # faint") == "! Grès 1: 45/120 L 120 60  # faint @18"
}

test "a label can't hide a measurement or stand in for one" {
  expect outcome("N30E 45NE, cleavage: 45/120") == "! N30E 45NE, cleavage: 45/120 @1"
  expect outcome("N30E 45SE slicks: L 300 45") == "! N30E 45SE slicks: L 300 45 @1"
  expect outcome("! Grès 030 45NE, S1: 45/120") == "! Grès 030 45NE, S1: 45/120 @8"
  expect outcome("N30E 45NE:") == "! N30E 45NE: @1"
  expect outcome("Stop 3:") == "! Stop 3: @8"
  expect outcome("a: N30E 45NE b: 45/120") == "! a: N30E 45NE b: 45/120 @11"
  expect outcome("a: N30E   # dip?") == "! a: N30E   # dip? @8"
}

// Pieces of lines, since random bytes hardly ever parse.
table Piece    | text: Str {
  plane        | "N30E 45SE"
  along_strike | "030 45NE"
  vertical     | "210/90"
  in_plane     | " L 030 0"
  out_of_plane | ", L N60W 10°"
  label        | "é1:"
  comment      | "# x"
  mark         | "!"
  space        | " "
  wide_space   | "\u{a0}"
}

test "a second run changes nothing, and flags the same problems" (pieces: List<Piece>) {
  for size in 0..=min(pieces.size, 6) {
    first = rewrite(pieces[..size].map(piece => piece.text).join(""), 5)
    second = rewrite(first.text, 5)
    expect second.text == first.text
    expect second.flags.map(flag => flag.problem) == first.flags.map(flag => flag.problem)
  }
}

test "bytes that aren't plain text are flagged, and kept" {
  not_utf8: List<u8> = [0xb0]
  line = concat(["030° 45", not_utf8, "SE"])
  expect rewrite(line, 5)
    == Rewritten { text: concat(["! ", line]), flags: [Flag { column: 8, problem: :not_utf8 }] }
  expect rewrite("030\r45SE", 5).flags == [Flag { column: 4, problem: :control_character }]
}

test "any bytes give a line that's marked just when it's flagged" (line: List<u8>) {
  rewritten = rewrite(line, 5)
  expect rewritten.text.starts_with("!") == (rewritten.flags.size > 0)
  expect rewrite(rewritten.text, 5).text == rewritten.text
}
