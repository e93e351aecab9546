test "east is added and west is taken off, in either case" {
  expect Declination.read(each("12E", "12e", "012E", "12.00E"))?.to_true(120) == 132
  expect Declination.read(each("3.5W", "3.50w"))?.to_true(120) == 116.5
  expect Declination.read(".01W")?.to_true(120) == 119.99
  expect Declination.read(each("0E", "0W"))?.to_true(120) == 120
  expect Declination.read(each("180E", "180W"))?.to_true(120) == 300
}

test "a corrected bearing wraps around north" {
  expect Declination { east: 12 }.to_true(348) == 0
  expect Declination { east: 12 }.to_true(359.99) == 11.99
  expect Declination { east: -3.5 }.to_true(2) == 358.5
}

test "a declination is a plain number up to 180 with at most two decimals, and then E or W" {
  expect Declination.read(each("", "12", "-12", "E", ".E", "E12", "12N", "12EW", "12East")) is none
  expect Declination.read(each("-12E", "+12E", "-0W", "1e1E", "12°E", "12 E", " 12E")) is none
  expect Declination.read(each("180.01E", "180.01W", "360E", "9".repeat(40) + "E")) is none
  expect Declination.read(each("12.001E", "12.000E", "1.2.3E", "1..E", "3,5W")) is none
}

test "every declination is read exactly" {
  for units in 0..=18_000 {
    digits = "{units / 100}.{(units % 100).zero_pad(2)}"
    expect Declination.read("{digits}E")?.east.units == units
    expect Declination.read("{digits}W")?.east.units == -units
  }
}

test "a declination reads back as it's shown" (declination: Declination) {
  expect Declination.read("{declination}") == declination
}
