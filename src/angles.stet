// Angles and compass bearings. They're exact decimals and not floats, so two ways of writing one
// direction give the very same value.

pub type Degrees = Decimal(2)

// Degrees clockwise from north. North is always 0, and never 360.
pub type Bearing = Degrees where 0 <= it < 360

// An angle from 0 to a right angle, such as a dip, a plunge or a lineation's miss.
pub type Acute = Degrees where 0 <= it <= 90

// The smaller angle between two bearings, going around either way.
pub spec fn apart(a: Bearing, b: Bearing) -> Degrees {
  min(max(a - b, b - a), 360 - max(a - b, b - a))
}

// Turns clockwise, or counterclockwise if the angle is negative.
pub fn turn(start: Bearing, angle: Degrees) -> Bearing {
  require -360 <= angle <= 360
  claim result == start + angle or result == start + angle - 360 or result == start + angle + 360

  (start + angle + 360) % 360
}

// Gives the same answer for a bearing and its opposite: the one of the two that's below 180.
pub fn axis(bearing: Bearing) -> Bearing {
  claim result < 180 and (result == bearing or apart(result, bearing) == 180)

  bearing % 180
}

pub type Pole = north | south
pub type Side = east | west

// The bearing that's written as N30E: face the pole, and turn by the angle toward the side.
pub fn from_quadrant(pole: Pole, angle: Acute, side: Side) -> Bearing {
  claim apart(result, if pole is :north { 0 } else { 180 }) == angle
  claim apart(result, if side is :east { 90 } else { 270 }) == 90 - angle

  match (pole, side) {
    (:north, :east) => turn(0, angle)
    (:south, :east) => turn(180, -angle)
    (:south, :west) => turn(180, angle)
    (:north, :west) => turn(0, -angle)
  }
}

pub table CompassPoint | bearing: Bearing {
  n                    | 0
  nne                  | 22.5
  ne                   | 45
  ene                  | 67.5
  e                    | 90
  ese                  | 112.5
  se                   | 135
  sse                  | 157.5
  s                    | 180
  ssw                  | 202.5
  sw                   | 225
  wsw                  | 247.5
  w                    | 270
  wnw                  | 292.5
  nw                   | 315
  nnw                  | 337.5
}

// Whether it's just N, E, S or W, which is a rougher direction than two or three letters give.
pub fn CompassPoint.is_lone_letter(self) -> Bool { self is :n | :e | :s | :w }

// The angle from these letters to the nearer end of a strike.
pub fn CompassPoint.off_strike(self, strike: Bearing) -> Acute {
  past_end = turn(@bearing, -strike) % 180
  min(past_end, 180 - past_end)
}

pub spec fn is_digits(text: [u8]) -> Bool {
  every byte in text { '0' <= byte <= '9' }
}

// Whether a person would read this text as exactly this angle. `digits` is how many it must have
// before the point, at least.
pub spec fn reads_as(text: [u8], angle: Degrees, digits: Int) -> Bool {
  (whole, fraction) = text.cut('.')
  places = fraction else []
  is_digits(whole)
    and whole.size >= digits
    and is_digits(places)
    and places.size <= 2
    and angle.units
      == 100 * value_of_digits(whole, 10)
        + value_of_digits(places, 10) * if places.size == 1 { 10 } else { 1 }
}

// Writes an angle with no trailing zeros, and at least this many digits before the point.
pub fn written(angle: Degrees, digits: Size = 1) -> Text {
  require angle >= 0
  claim reads_as(result, angle, digits)
  claim every byte in result.bytes { '0' <= byte <= '9' or byte == '.' }

  proof number_reads_back(angle.units / 100, digits)
  proof number_reads_back(angle.units % 100, 2)
  whole = (angle.units / 100).zero_pad(digits)
  hundredths = angle.units % 100
  if hundredths == 0 { return whole }
  if hundredths % 10 == 0 {
    "{whole}.{hundredths / 10}"
  } else {
    "{whole}.{hundredths.zero_pad(2)}"
  }
}
