test "each quadrant turns the right way" {
  expect from_quadrant(:north, 30, :east) == 30
  expect from_quadrant(:south, 30, :east) == 150
  expect from_quadrant(:south, 30, :west) == 210
  expect from_quadrant(:north, 30, :west) == 330
}

test "north is 0 from either side" {
  expect from_quadrant(:north, 0, each(Side.all)) == 0
  expect from_quadrant(:north, 0.01, :west) == 359.99
  expect turn(359.99, 0.01) == 0
  expect turn(0, 360) == 0
}

test "the compass points are evenly spaced, clockwise from north" {
  names = "n nne ne ene e ese se sse s ssw sw wsw w wnw nw nnw".split(' ').list()
  for index, name in names {
    expect CompassPoint.from_name(name)?.bearing == Degrees.units(2250 * index)
  }
}

test "letters are measured from the nearer end of a strike" {
  expect each(CompassPoint.ne, :sw).off_strike(each(30, 210)) == 15
  expect each(CompassPoint.n, :s).off_strike(each(0.01, 179.99, 359.99)) == 0.01
  expect each(CompassPoint.e, :w).off_strike(0) == 90
}

test "an angle is padded in front, and not behind" {
  expect written(0, 3) == "000"
  expect written(5.5, 2) == "05.5"
  expect written(120.05, 3) == "120.05"
  expect written(100) == "100"
}

test "every angle reads back as it was written" {
  for units in 0..36_000 {
    expect Degrees.read(written(Degrees.units(units), 3)) == Degrees.units(units)
  }
}
