fn struck(strike: Bearing, dip: Acute, toward: CompassPoint) -> Text {
  "{Plane.from_strike(strike, dip, toward)}"
}

test "either end of the strike gives the same plane" {
  expect struck(each(30, 210), 45, each(:se, :e, :ese)) == "45/120"
  expect struck(each(30, 210), 45, each(:nw, :w)) == "45/300"
}

test "a plane can dip to the north, or just either side of it" {
  expect struck(each(90, 270), 5, :n) == "05/000"
  expect struck(89.99, 5, :n) == "05/359.99"
  expect struck(270.01, 5, :n) == "05/000.01"
}

test "letters that run along the strike are refused" {
  expect struck(45, each(0, 45, 90), each(:ne, :sw)) fails :along_strike
  expect struck(30, 45, each(:ne, :sw)) fails :along_strike
  expect struck(each(22.5, 157.5), each(0, 45, 90), each(:n, :s)) fails :along_strike
  expect struck(each(359, 0, 1), 45, each(:n, :s)) fails :along_strike
}

test "letters that are halfway between still pick a side" {
  expect struck(45, 60, each(:e, :s)) == "60/135"
  expect struck(0, 60, each(:ne, :se)) == "60/090"
  expect struck(0.01, 60, :ne) fails :along_strike
}

test "a lone letter can be nearer to the strike than to the dip" {
  expect struck(30, 45, :n) == "45/300"
  expect struck(30, 45, :s) == "45/120"
  expect struck(44.99, 60, :s) == "60/134.99"
}

test "only flat and vertical planes can do without letters" {
  expect "{Plane.from_strike(30, 0, none)}" == "00/000"
  expect "{Plane.from_strike(each(30, 210), 90, none)}" == "90/120"
  expect Plane.from_strike(30, each(0.01, 89.99), none) fails :no_side
}

test "the right-hand rule needs no letters, and refuses any that pick the other side" {
  expect Plane.by_right_hand(30, 45, each<CompassPoint?>(none, :se, :s)) == Plane(45, 120)
  expect Plane.by_right_hand(270, 45, none) == Plane(45, 0)
  expect Plane.by_right_hand(30, each(0.01, 89.99), each(:nw, :n)) fails :against_right_hand
}

test "a flat or vertical plane can't contradict the right-hand rule, but can dip along its strike" {
  expect Plane.by_right_hand(30, 0, :nw) == Plane(0, 0)
  expect Plane.by_right_hand(30, 90, :nw) == Plane(90, 120)
  expect Plane.by_right_hand(30, each(0, 45, 90), :ne) fails :along_strike
}
