import time

// Returns the column of the label's flag, if it gets one.
fn flagged_at(label: Str, shorthand: Str = "45/120") -> Int? {
  check(label, 1, shorthand) catch flag { return flag.column }
  none
}

// One of each shape that the parser reads.
const measurements: List<Text> = [
  "N30E 45SE",
  "030 45NE",
  "30, 45 ne",
  "45/120",
  "5/S60E",
  "030/45SE",
  "30 90",
  "30 0",
  "030/90",
  "30 90.0",
  "N30E 90",
  "L 300 45",
  "l5/5",
  "L 5, 5",
  "L N60W 10",
]

test "a measurement is found wherever it is in a label" {
  measurement = each(measurements)
  before = each("", "bedding ", "S1 ", "Grès 1, bed ", "(", "6/1/2027 ")
  expect flagged_at("{before}{measurement}{each(":", ", cleavage:", " slicks 2:", "):")}")
    == before.char_count() + 1
}

test "so is one that has a mistake in it" {
  expect flagged_at(
    each(
      "030 45:",
      "N30E 45:",
      "N30E 95SE:",
      "N91E 45S:",
      "400 45SE:",
      "91/120:",
      "45/120.001:",
      "030 45ES:",
      "L 45/120:",
    )
  ) == 1
}

// Each ASCII symbol that a label can hold, alone, repeated and between spaces.
fn joints() -> List<Text> {
  ` !"$%&'()*+,-./;<=>?@[\]^_{|}~`.char_list()
    .flat_map(symbol => ["{symbol}", "{symbol}{symbol}{symbol}", " {symbol} "])
}

// The flag may be a little off, if a neighbor and part of the measurement could be one as well.
test "nothing beside a measurement hides it, but quotes around the whole label" {
  measurement = each(measurements)
  for joint in joints() {
    for neighbor in ["", "bed", "S1", "3", "101", "3/4", "6/1/2027", "N", "L"] {
      // A point between digits makes one number of them.
      gap = if joint.ends_with(".") and neighbor.get(0) is some('0'..='9') { " " } else { "" }
      for before in ["", "{neighbor}{joint}"] {
        for after in ["", "{joint}{gap}{neighbor}"] {
          found = flagged_at("{before}{measurement}{after}:")
          if before == `"` and after == `"` {
            expect found is none
          } else {
            expect found is some(column) and column <= before.size + measurement.size
          }
        }
      }
    }
  }
}

// Each day of a leap year, in each order and with or without padding. A year may be cut to any of
// the two-digit numbers that the test below uses.
fn written_dates() -> Set<Text> {
  var dates = Set<Text>()
  new_year = time.Date.of(2028, 1, 1) else panic("it's a date")
  for offset in 0..366 {
    date = new_year.plus_days(offset) else panic("it's in the same year")
    for day in ["{date.day}", date.day.zero_pad(2)] {
      for month in ["{date.month}", date.month.zero_pad(2)] {
        dates.add("2028/{month}/{day}")
        for year in ["2028", "00", "01", "12", "13", "29", "32", "90"] {
          dates.extend(["{day}/{month}/{year}", "{month}/{day}/{year}"])
        }
      }
    }
  }

  dates
}

test "three numbers between slashes pass just when they could be a date" {
  dates = written_dates()
  for date in dates {
    expect flagged_at("{date}:") is none
    expect flagged_at("Stop 101 {date}.:") is none
  }

  numbers = "0 00 1 01 001 1.5 12 13 29 32 90 120 12.5 2028".split(' ').list()
  for first in numbers {
    for second in numbers {
      for third in numbers {
        text = "{first}/{second}/{third}"
        expect flagged_at("{text}:") == if dates.has(text) { none } else { 1 }
      }
    }
  }
}

test "a number before a plane isn't taken for its strike" {
  expect flagged_at(each("Stop 101 45/120:", "Stop 101 90/120:", "Stop 101 030 45NE:")) == 10
}

test "ordinary labels are left alone" {
  expect flagged_at(
    each(
      "",
      ":",
      "A1:",
      "S1:",
      "L2:",
      "Stop 3, 15 m:",
      "Day 2, stop 90:",
      "Loc. 90:",
      "Loc... 90:",
      "St. 3 N:",
      "Grid 452 318:",
      "2027-01-06:",
      "6/1/2027:",
      "2027/01/06 stop 3:",
      "N30E face:",
      "S0/S1:",
    )
  ) is none
}

test "what could be a plane is flagged, even if it was meant as a name" {
  expect flagged_at(each("Sample 12/3:", "Sample 101 2:", "Sample 3, 90 m:")) == 8
}

test "a date doesn't hide a strike that it runs into" {
  expect flagged_at("6/1/30 45NE:") == 5
  expect flagged_at("6/1/030 45NE:") == 1
}

test "a plane that's listed in a label is found, however it's written" {
  plane = each(measurements + ["flat", "FLAT", "horizontal", "Horizontal", "00/000"])
  before = each("", "S0 ", "bedding, ", "Flat Rock; ", "S0=")
  after = each(", cleavage:", ";S1:", " , 2:")
  expect flagged_at("{before}{plane}{after}", each("45/120", "flat L 0 0")) == before.size + 1
}

test "flat can be part of a name, or describe the plane after the colon" {
  expect flagged_at(
    each(
      "Mud flat, bed 2:",
      "Côté flat, bed 2:",
      "Flat Rock, north end:",
      "Flat 3, bed 2:",
      "sub-horizontal, wet:",
      "Thrust 2, flat:",
      "flat:",
    )
  ) is none
}

test "flat is always a plane if the lineations have no other" {
  expect flagged_at(each("Flat Rock:", "Mud flat 3:"), "45/120 L 120 45") is none
  expect flagged_at(each("flat slicks:", "Horizontal:"), " l 300 45") == 1
}

// Few enough that any two or three of them often meet.
const words = "L N30E 030 30 90 0 45NE 45/120 SE / , x".split(' ').list()

// Whether the parser would convert this text, or flag it as dipping along its strike.
fn is_measurement(text: Str) -> Bool {
  _ = notation.parse(text) catch flag { return flag.problem is :along_strike(_, _) }
  true
}

test "nothing that the parser takes for a measurement passes in a label" {
  for first in words {
    for second in words {
      for third in words {
        for text in [first, "{first} {second}", "{first} {second} {third}"] {
          if is_measurement(text) { expect flagged_at("bed {text} x:") is not none }
        }
      }
    }
  }
}
