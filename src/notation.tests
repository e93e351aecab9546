import ./samples { decimal, quarter }

// Returns the entry in the output convention, or else the flag's column and message.
fn converted(text: Str, right_hand: Bool = false) -> Text {
  entry = parse(text, 1, Options { right_hand }) catch flag {
    return "{flag.column}: {flag.problem.message()}"
  }

  entry.written(none)
}

fn right_handed(text: Str) -> Text { converted(text, right_hand: true) }

test "the spec's plane, however it's written" {
  expect converted(each("N30E 45SE", "030 45SE", "45/120")) == "45/120"
  expect converted(each("S30W 45SE", "210 45E", "30 45 ese", "45/S60E", "45.0 / 120.000"))
    == "45/120"
  expect converted(each("n 30° e, 45° se", "N30E/45SE", "030/45SE", "N030E45SE")) == "45/120"
}

test "north has one spelling" {
  expect converted(each("N0E 20E", "N0W 20E", "S0E 20E", "000 20E", "360 20E", "180 20E"))
    == "20/090"
  expect converted(each("N90E 20N", "S90W 20N", "270 20N", "20/000", "20/360", "20/N0W"))
    == "20/000"
  expect converted(each("N89.9E 20N", "269.9 20N", "20/359.9", "20/N.1W")) == "20/359.9"
}

test "flat and vertical planes have one spelling" {
  expect converted(each("flat", "Horizontal", "0/215", "030 0", "N30E 00NW")) == "00/000"
  expect converted(each("N30E 90", "210/90", "030 90NW", "030 90SE", "90/300")) == "90/120"
  expect converted(each("090 90", "90/180", "90/360")) == "90/000"
}

test "a dip along the strike is flagged at its letters" {
  reason = "a plane can't dip along its own strike: this one must dip toward"
  expect converted(each("N30E 45NE", "S30W 45ne", "030° 45NE")) == "8: {reason} 120 or 300, not NE"
  expect converted(each("360 90 S", "N0W 0  S")) == "8: {reason} 090 or 270, not S"
}

test "a lone letter picks a side of a diagonal strike" {
  expect converted(each("N40E 45S", "S40W 45s")) == "45/130"
  expect converted("N60E 45E") == "45/150"
  expect converted("S40W 45n") == "45/310"
  expect converted("340 30W") == "30/250"
  expect converted("N40E 90S") == "90/130"
  expect converted("N40E 0S") == "00/000"
  expect converted("022.51 45N") == "45/292.51"
  expect converted("067.49 45E") == "45/157.49"
}

test "a lone letter within 22.5° of the strike is flagged, and so are longer ones nearer than 45°" {
  text = each("022.5 45N", "067.5 45E", "N10W 45S", "N80E 90W", "N30E 45NE", "N10E 45NE")
  expect converted(text).contains("a plane can't dip along its own strike")
}

test "a form that could mean two planes isn't guessed at" {
  expect converted(each("030 45", "030/45", "120/45")).starts_with("7: which way does it dip?")
  expect converted("30/080E").starts_with("7: dip/bearing takes no compass letters")
  expect converted("045/090") == "5: expected a dip, but three digits make this a bearing"
}

test "the right-hand rule is only suggested for a strike that's a number" {
  expect converted(each("030/45", "30 45")).ends_with("use --right-hand")
  expect converted("N30E 45", right_hand: each(false, true))
    == "8: which way does it dip? Add compass letters, as in 030 45SE, "
      + "or write dip/bearing, as in 45/120"
}

test "letters that contradict the right-hand rule are flagged, unless the strike is a quadrant" {
  expect right_handed("030 45nw")
    == "7: these letters contradict the right-hand rule, "
      + "by which this plane dips toward 120, not NW"
  expect right_handed("030 45NE").starts_with("7: a plane can't dip along its own strike")
  expect right_handed(each("N30E 45NW", "N30E/45W", "210 45NW")) == "45/300"
}

test "a plane's slash needs a bearing on one side" {
  good_numbers = ["30/45", "5 / 5", "30.25°/45.50", "45/95", "0/0", "20/0", "30/45SE", "30/80E"]
  bad_numbers = ["45/.0010", "45/1.2.3", "45/."]
  text = each(good_numbers[..] + bad_numbers)
  reason = "this could be strike/dip or dip/bearing. Give the strike or the bearing three digits"
  expect converted(text) == "1: {reason}, as in 030/45SE or 30/045"
  expect right_handed(text) == "1: {reason}, as in 030/45 or 30/045"
}

test "with the right-hand rule, the bearing can be on either side" {
  expect right_handed(each("030/45", "45/120", "45/S60E", "30, 45")) == "45/120"
  expect right_handed("30/045 L 45/30") == "30/045 L 045 30"
}

test "a number that's out of range isn't wrapped or rounded" {
  huge = "9".repeat(40)
  expect converted(each("45/360.01", "45/{huge}")) == "4: a bearing can't be more than 360°"
  expect converted(each("030 90.01SE", "030 {huge}SE")) == "5: a dip can't be more than 90°"
  expect converted("91/120") == "1: a dip can't be more than 90°"
  expect converted("N91E 45S") == "2: the angle in a quadrant bearing can't be more than 90°"
  expect converted(each("45/120.001", "45/000.0010"))
    == "4: an angle can have at most two decimal places"
}

test "zeros after the second decimal place lose nothing" {
  expect converted(".500/120.2500") == "00.5/120.25"
}

test "a mistake in the grammar says what was expected" {
  expect converted("E30N 45SE") == `1: expected a bearing such as 030 or N30E, but found "E"`
  expect converted("N30 45SE") == `5: expected E or W, but found "45"`
  expect converted("N30E") == "5: expected a number, but the entry ends here"
  expect converted("030 -45SE") == `5: expected a number, but found "-"`
  expect converted("45/100.2.3") == `4: expected a number, but found "100.2.3"`
  expect converted("030/.") == `5: expected a number, but found "."`
  expect converted("030 45ES") == `7: expected compass letters such as SE, but found "ES"`
  expect converted("45/120 7")
    == `8: expected a lineation such as L 120 45, or the end of the entry, but found "7"`
}

test "a lineation, however it's written" {
  expect converted(each("L 120 45", "l120/45", "L S60E, 45°")) == "L 120 45"
  expect converted(each("N30E 45SE L N30E 0", "45/120, L 210 00")) == "45/120 L 030 00"
  expect converted(each("L 360 5", "L N0W 5", "L 0 05")) == "L 000 05"
  expect converted("030 90 L 77 90, L 210 10") == "90/120 L 000 90 L 210 10"
}

test "a lineation that's incomplete or back to front is flagged" {
  expect converted("45/120 L 120") == "13: expected a number, but the entry ends here"
  expect converted("45/120, 120 45") == `9: expected a lineation such as L 120 45, but found "120"`
  expect converted("L 45/120") == "6: a plunge can't be more than 90°"
  expect converted("L 45/030") == "6: expected a plunge, but three digits make this a bearing"
  expect converted("030 45 L 120 45").starts_with("8: which way does it dip?")
}

test "a rake, however it's written" {
  plane = each("N30E 45SE", "210 45SE,", "45/120", "45/S60E")
  expect converted("{plane} {each("R 30NE", "r30n", "Rake 30.00° e", "PITCH 030 NNE")}")
    == "45/120 L 052.21 20.7"
}

test "a rake keeps its place among the lineations, and can follow a plane with no letters" {
  expect converted("45/120 R 90 L 10 10, R 0 R 30SW L 20 20")
    == "45/120 L 120 45 L 010 10 L 030 00 L 187.79 20.7 L 020 20"
  expect converted("030 90 R 30SW") == "90/120 L 210 30"
  expect right_handed("030/45 pitch 30") == "45/120 L 052.21 20.7"
  expect converted("030/45 R 30NE").starts_with("8: which way does it dip?")
}

test "a rake is flagged at its letters if they name neither end" {
  expect converted("45/{each(120, 300)} R {each("00", "30", "90")}se")
    == "12: these letters name neither end of the strike: this rake must be from 030 or 210, not SE"
  expect converted("45/120 R 30EN") == `12: expected compass letters such as SE, but found "EN"`
}

test "a rake is flagged at its angle if that's negative, too large or too precise" {
  right_hand = each(false, true)
  expect converted("45/120 R {each("-30NE", "-30")}", right_hand) == "10: a rake can't be negative"
  too_large = each("90.01NE", "120SE", "180.01", "200 x", "9".repeat(40))
  expect converted("45/120 R {too_large}", right_hand)
    == "10: a rake can't be more than 90° with letters, or 180° without"
  expect converted("45/120 R 30.001NE", right_hand)
    == "10: an angle can have at most two decimal places"
  expect converted("45/120 R NE", right_hand) == `10: expected a number, but found "NE"`
}

test "a rake is flagged at its word if it lacks letters, or a plane with a strike" {
  expect converted("45/120 R {each(30, 150, 180)}")
    .starts_with("8: which end of the strike is this rake from?")
  expect converted("90/120 R {each(30, 180)}", right_hand: each(false, true))
    .starts_with("8: this rake needs compass letters")
  rake = each("R 0", "R 90", "R 30NE", "R 200")
  expect right_handed("{each("flat ", "0/120", "030 0")} {rake}")
    .starts_with("7: a flat plane has no strike")
  expect right_handed("L 1 2 {rake}")
    == "7: this rake has no plane on the same line or in reach above"
}

test "a bad rake is flagged before a later mistake" {
  expect converted("45/120 R 30SE L 400 10").starts_with("12: these letters")
}

// These write the notations in their own way, in hundredths of a degree, and not with src/angles.
fn azimuth_style(units: Int) -> Text { decimal(units, 3) }

fn quadrant_style(units: Int) -> Text {
  if units <= 9000 { return "N{decimal(units)}E" }
  if units <= 18_000 { return "S{decimal(18_000 - units)}E" }
  if units <= 27_000 { return "S{decimal(units - 18_000)}W" }
  "N{decimal(36_000 - units)}W"
}

fn expect_notations_agree(dip: Acute, direction: Bearing) {
  plane = Plane(dip, direction)
  slope = decimal(dip.units)
  by_rule = Options { right_hand: true }
  expect parse("{plane}").plane == plane
  expect parse("{plane}", options: by_rule).plane == plane
  first_end = azimuth_style((direction.units + 27_000) % 36_000)
  expect parse("{first_end}/{slope}", options: by_rule).plane == plane
  expect parse("{slope}/{quadrant_style(direction.units)}").plane == plane
  for strike in [(direction.units + 9000) % 36_000, (direction.units + 27_000) % 36_000] {
    expect parse("{azimuth_style(strike)} {slope}{quarter(direction.units)}").plane == plane
    expect parse("{quadrant_style(strike)} {slope}{quarter(direction.units)}").plane == plane
  }
}

test "every notation of a lineation reads the same" (trend: Bearing, plunge: Acute) {
  lineation = Lineation(trend, plunge)
  text = each(
    "{lineation}",
    "L {azimuth_style(trend.units)} {plunge}",
    "L {quadrant_style(trend.units)} {plunge}",
  )
  expect parse(text) == Entry { plane: none, lineations: [Noted { lineation, column: 1 }] }
}

test "every notation of a plane reads the same" (dip: Acute, direction: Bearing) {
  expect_notations_agree(dip, direction)
}

test "the notations agree at every bearing" {
  for units in 0..36_000 {
    expect_notations_agree(Degrees.units(units % 9001), Degrees.units(units))
  }
}
