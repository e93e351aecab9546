// Returns the column of the label's flag, if it gets one.
fn flagged_at(label: Str, shorthand: Str = "45/120") -> Int? {
  check(label, 1, shorthand) catch flag { return flag.column }
  none
}

test "a measurement is found wherever it is in a label" {
  measurement = each(
    "N30E 45SE",
    "030 45NE",
    "30, 45 ne",
    "45/120",
    "5/S60E",
    "030/45SE",
    "30 90",
    "30 0",
    "N30E 90",
    "L 300 45",
    "l5/5",
    "L 5, 5",
    "L N60W 10",
  )
  before = each("", "bedding ", "S1 ", "Grès 1, bed ", "(", "6/1/2027 ")
  expect flagged_at("{before}{measurement}{each(":", ", cleavage:", " slicks 2:", "):")}")
    == before.char_count() + 1
}

test "so is one that has a mistake in it" {
  expect flagged_at(
    each(
      "030 45:",
      "N30E 45:",
      "N30E 95SE:",
      "N91E 45S:",
      "400 45SE:",
      "91/120:",
      "45/120.001:",
      "030 45ES:",
      "L 45/120:",
    )
  ) == 1
}

test "a number before a plane isn't taken for its strike" {
  expect flagged_at(each("Stop 101 45/120:", "Stop 101 90/120:", "Stop 101 030 45NE:")) == 10
}

test "ordinary labels are left alone" {
  expect flagged_at(
    each(
      "",
      ":",
      "A1:",
      "S1:",
      "L2:",
      "Stop 3, 15 m:",
      "Day 2, stop 90:",
      "Loc. 90:",
      "St. 3 N:",
      "Grid 452 318:",
      "2027-01-06:",
      "6/1/2027:",
      "2027/01/06 stop 3:",
      "N30E face:",
      "S0/S1:",
    )
  ) is none
}

test "what could be a plane is flagged, even if it was meant as a name" {
  expect flagged_at(each("Sample 12/3:", "Sample 101 2:", "Sample 3, 90 m:")) == 8
}

test "a date doesn't hide a strike that it runs into" { expect flagged_at("6/1/030 45NE:") == 5 }

test "flat is only a plane if the lineations have no other" {
  expect flagged_at(each("Flat Rock:", "Mud flat 3:"), "45/120 L 120 45") is none
  expect flagged_at(each("flat slicks:", "Horizontal:"), " l 300 45") == 1
}

// Few enough that any two or three of them often meet.
const words = "L N30E 030 30 90 0 45NE 45/120 SE / , x".split(' ').list()

// Whether the parser would convert this text, or flag it as dipping along its strike.
fn is_measurement(text: Str) -> Bool {
  _ = notation.parse(text) catch flag { return flag.problem is :along_strike(_, _) }
  true
}

test "nothing that the parser takes for a measurement passes in a label" {
  for first in words {
    for second in words {
      for third in words {
        for text in [first, "{first} {second}", "{first} {second} {third}"] {
          if is_measurement(text) { expect flagged_at("bed {text} x:") is not none }
        }
      }
    }
  }
}
