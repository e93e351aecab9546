import ./unit_vectors { pointing }

fn raked(plane: Plane, angle: Degrees, from: CompassPoint?, right_hand: Bool = false) -> Text {
  "{lineation(plane, measure(plane, angle, from, right_hand))}"
}

test "letters name the end that a rake is measured from, with or without the right-hand rule" {
  right_hand = each(false, true)
  expect raked(Plane(45, 120), 30, each(:ne, :n, :e, :nne), right_hand) == "L 052.21 20.7"
  expect raked(Plane(45, 120), 30, each(:sw, :s, :w, :wsw), right_hand) == "L 187.79 20.7"
  expect raked(Plane(90, each(120, 300)), 30, :sw, right_hand) == "L 210 30"
}

test "a lone letter must be less than 67.5° from an end, and longer ones at most 45°" {
  expect measure(Plane(45, 112.51), 30, :e, false) == 30
  expect measure(Plane(45, 112.5), each(0, 30, 90), each(:e, :w), false) fails :neither_end(_)
  expect measure(Plane(45, 90), 30, each(:se, :sw), false) == 150
  expect measure(Plane(45, 89.99), 30, each(:ne, :sw), false) fails :neither_end(_)
}

test "without letters, only 0 and 90 are read unless the right-hand rule gives an end" {
  expect raked(Plane(each(45, 90), 120), 0, none) == "L 030 00"
  expect raked(Plane(45, 120), 90, none) == "L 120 45"
  expect raked(Plane(90, 120), 90, none) == "L 000 90"
  angle: Degrees = each(0.01, 89.99, 90.01, 180)
  expect raked(Plane(45, 120), angle, none) fails :rule_not_declared
  expect raked(Plane(90, 120), angle, none, each(false, true)) fails :vertical_plane
}

test "a rake goes up to 90 with letters, and to 180 without" {
  expect raked(Plane(45, 300), 150, none, right_hand: true) == "L 007.79 20.7"
  expect raked(Plane(45, 300), 180, none, right_hand: true) == "L 030 00"
  expect raked(Plane(45, 120), 180.01, none, each(false, true)) fails :too_large
  expect raked(Plane(45, 120), 90.01, :ne, each(false, true)) fails :too_large
}

test "a rake is rounded first, and then gets the usual form for north or level" {
  // The bearing here is 359.9976, and the plunges are 0.0035 and 0.0052.
  expect "{lineation(Plane(45, 67.79), 30)}" == "L 000 20.7"
  expect "{lineation(Plane(20, 300), 0.01)}" == "L 030.01 00"
  expect "{lineation(Plane(31, 300), 0.01)}" == "L 210.01 00.01"
}

test "float error never shows in a rake that has an exact answer" {
  for units in 1..=9000 {
    angle: Acute = Degrees.units(units)
    expect lineation(Plane(angle, 77), 0) == Lineation(167, 0)
    expect lineation(Plane(angle, 77), 90) == Lineation(77, angle)
    expect lineation(Plane(90, 77), angle) == Lineation(347, angle)
    expect lineation(Plane(90, 77), 180 - angle) == Lineation(167, angle)
  }
}

// The model turns the strike line toward the dip line, and takes the angles of what it gets.
fn expect_model_line(plane: Plane, rake: Rake) {
  angle = F64(rake).to_radians()
  line = pointing(plane.direction - 90, 0) * angle.cos()
    + pointing(plane.direction, plane.dip) * angle.sin()
  found = lineation(plane, rake)

  // The model's asin is good to about a millionth of a degree.
  expect (F64(found.plunge) - min(line.z, 1.0).asin().to_degrees()).abs() <= 0.005 + 1e-5
  if found.plunge < 90 {
    period = if found.plunge == 0 { 180.0 } else { 360.0 }
    turns = (F64(found.trend) - line.y.atan2(line.x).to_degrees()) / period
    expect (turns - turns.round()).abs() * period <= 0.005 + 1e-9
  }

  // So it's within 0.01° of the line, and only a tolerance of 0 can flag it.
  expect pointing(found.trend, found.plunge).cross(line).length() < 0.01.to_radians()
  expect found.miss(plane) <= 0.01
}

test "a rake matches a model" (dip: Acute, direction: Bearing, rake: Rake) {
  expect_model_line(Plane(dip, direction), rake)
}

test "rakes match the model all around the compass, and close to level and vertical" {
  dips: List<Acute> = [0.01, 0.5, 30, 45, 60, 89.5, 89.99, 90]
  for dip in dips {
    for units in 0..18_000 {
      expect_model_line(Plane(dip, Degrees.units(units * 701 % 36_000)), Degrees.units(units))
    }
  }
}
