import ./angles { Degrees }
import ./unit_vectors { pointing }

test "level and vertical lines have one form" {
  expect "{Lineation(each(30, 210), 0)}" == "L 030 00"
  expect "{Lineation(each(0, 180), 0)}" == "L 000 00"
  expect "{Lineation(each(0, 77, 359.99), 90)}" == "L 000 90"
  expect "{Lineation(210, 0.01)}" == "L 210 00.01"
}

test "misses that can be worked out by hand" {
  expect Lineation(30, 45).miss(Plane(45, 120)) == 30
  expect Lineation(300, 45).miss(Plane(45, 120)) == 90
  expect Lineation(300, 10).miss(Plane(45, 120)) == 55
  expect Lineation(0, 90).miss(Plane(30, 200)) == 60
  expect Lineation(358, 0).miss(Plane(90, 93)) == 5
}

test "a miss of 37.761° is rounded up" { expect Lineation(45, 0).miss(Plane(60, 0)) == 37.77 }

// The true miss is about 0.000000015°, so this fails if the allowance for float error grows.
test "a tiny miss isn't taken for float error" {
  expect Lineation(0.01, 1).miss(Plane(1, 0)) == 0.01
}

test "lines along the strike and down the dip don't miss at all" (dip: Acute, direction: Bearing) {
  expect Lineation(direction, dip).miss(Plane(dip, direction)) == 0
  expect Lineation(angles.turn(direction, 90), 0).miss(Plane(dip, direction)) == 0
}

test "float error never adds to a miss that's exact" {
  for units in 0..=9000 {
    angle: Acute = Degrees.units(units)
    expect Lineation(123, angle).miss(Plane(0, 0)) == angle
    expect Lineation(359, angle).miss(Plane(37, 359)) == (angle - 37).abs()
    expect Lineation(0, 90).miss(Plane(angle, 77)) == 90 - angle
  }
}

// The textbook's way: the plane's pole is at right angles to its strike line and its dip line.
fn model_miss(trend: Bearing, plunge: Acute, dip: Acute, direction: Bearing) -> F64 {
  pole = pointing(direction - 90, 0).cross(pointing(direction, dip))
  min(pole.dot(pointing(trend, plunge)).abs(), 1.0).asin().to_degrees()
}

fn expect_model_miss(trend: Bearing, plunge: Acute, dip: Acute, direction: Bearing) {
  found = F64(Lineation(trend, plunge).miss(Plane(dip, direction)))
  expected = model_miss(trend, plunge, dip, direction)

  // The model's asin is good to about a millionth of a degree.
  expect expected - 1e-5 <= found < expected + 0.01 + 1e-5
}

test "the miss matches a model" (trend: Bearing, plunge: Acute, dip: Acute, direction: Bearing) {
  expect_model_miss(trend, plunge, dip, direction)
}

test "the miss matches the model all around the compass" {
  for trend in 0..360 by 15 {
    for direction in 0..360 by 17 {
      for plunge in 0..=90 by 15 {
        for dip in 0..=90 by 18 {
          expect_model_miss(Degrees(trend), Degrees(plunge), Degrees(dip), Degrees(direction))
        }
      }
    }
  }
}
