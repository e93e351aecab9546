// Returns the rewritten line, and then the column of each flag.
fn outcome(line: [u8]) -> Text {
  rewritten = rewrite(line)
  rewritten.text.utf8_lossy() + rewritten.flags.map(flag => " @{flag.column}").join("")
}

test "a blank line stays blank" { expect outcome(each("", " \t")) == "" }

test "a flagged line is marked, and otherwise left as it was" {
  expect outcome("N30E 45NE") == "! N30E 45NE @8"
  expect outcome("  rain  all day ") == "! rain  all day @3"
}

test "a mark stays until the entry is mended, and counts toward the column" {
  expect outcome("! N30E 45NE") == "! N30E 45NE @10"
  expect outcome("! N30E 45SE") == "45/120"
}

test "bytes that aren't plain text are flagged, and kept" {
  not_utf8: List<u8> = [0xb0]
  line = concat(["030° 45", not_utf8, "SE"])
  expect rewrite(line)
    == Rewritten { text: concat(["! ", line]), flags: [Flag { column: 8, problem: :not_utf8 }] }
  expect rewrite("030\r45SE").flags == [Flag { column: 4, problem: :control_character }]
}

test "any bytes give a line that's marked just when it's flagged" (line: List<u8>) {
  rewritten = rewrite(line)
  expect rewritten.text.starts_with("!") == (rewritten.flags.size > 0)
  expect rewrite(rewritten.text).text == rewritten.text
}
