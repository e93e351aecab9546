// A line that's measured within its plane, by its angle down from one end of the strike.
import ./angles { Acute, Bearing, CompassPoint, Degrees, apart }
import ./lineations { Lineation }
import ./planes { Plane }

// The angle from the plane's first end. A level line is always 0, and never 180, so all the ways
// to measure one line give the very same value, before any floats are used.
pub type Rake = Degrees where 0 <= it < 180

// Why an angle and its letters don't describe one line in a plane.
pub type RakeError = too_large | neither_end(CompassPoint) | rule_not_declared | vertical_plane

// The end of the strike that the right-hand rule measures from.
pub fn first_end(plane: Plane) -> Bearing { angles.turn(plane.direction, -90) }

// Whether compass letters are near enough to this end of a strike to name it.
pub spec fn names(letters: CompassPoint, end: Bearing) -> Bool {
  off_end = apart(letters.bearing, end)
  if letters is :n | :e | :s | :w { off_end < 67.5 } else { off_end <= 45 }
}

// `from` is the rough bearing of the end that the angle was measured from, if that was written.
pub fn measure(plane: Plane, angle: Degrees, from: CompassPoint?, right_hand: Bool) -> Rake {
  require angle >= 0
  claim match from {
    some(letters) => if angle > 90 {
      fails RakeError.too_large
    } else if names(letters, angles.turn(plane.direction, -90)) {
      succeeds and result == angle
    } else if names(letters, angles.turn(plane.direction, 90)) {
      succeeds and result == if angle == 0 { 0 } else { 180 - angle }
    } else {
      fails RakeError.neither_end(letters)
    }
    none => if angle > 180 {
      fails RakeError.too_large
    } else if angle == 0 or angle == 90 or (right_hand and plane.dip < 90) {
      succeeds and result == if angle == 180 { 0 } else { angle }
    } else {
      fails RakeError.rule_not_declared or fails RakeError.vertical_plane
    }
  }

  // An end is never guessed. With no letters and no rule, either would have given this line.
  claim if succeeds and from is none and not right_hand { result == 0 or result == 90 }

  letters = from else {
    if angle > 180 { fail RakeError.too_large }
    if angle == 0 or angle == 90 { return angle }
    if plane.dip == 90 { fail RakeError.vertical_plane }
    if not right_hand { fail RakeError.rule_not_declared }
    return angle % 180
  }

  if angle > 90 { fail RakeError.too_large }
  off_strike = letters.off_strike(first_end(plane))
  names_an_end = if letters.is_lone_letter() { off_strike < 67.5 } else { off_strike <= 45 }
  if not names_an_end { fail RakeError.neither_end(letters) }
  clockwise = angles.turn(letters.bearing, -first_end(plane))
  if 90 < clockwise < 270 { (180 - angle) % 180 } else { angle }
}

// The angle whose tangent is `rise` over `run`, to the nearest 0.01°.
pub fn rounded_angle(rise: F64, run: F64) -> Acute {
  hundredths = (rise.atan2(run).to_degrees() * 100.0).round().to_int(0, 9000)
    else panic("atan2 of two lengths is from 0° to 90°")
  Degrees.units(hundredths)
}

pub fn lineation(plane: Plane, rake: Rake) -> Lineation {
  // A line that's neither level nor vertical goes down between the nearer end and the dip.
  spec nearer_end = angles.turn(plane.direction, if rake <= 90 { -90 } else { 90 })
  claim if 0 < result.plunge < 90 {
    apart(result.trend, nearer_end) + apart(result.trend, plane.direction) == 90
  }

  from_nearer_end = F64(min(rake, 180 - rake)).to_radians()
  dip = F64(plane.dip).to_radians()

  // The line's unit vector, in three parts: along the strike, level across it, and straight down.
  along = from_nearer_end.cos()
  across = from_nearer_end.sin() * dip.cos()
  down = from_nearer_end.sin() * dip.sin()

  off_dip = 90 - rounded_angle(across, along)
  trend = angles.turn(plane.direction, if rake <= 90 { -off_dip } else { off_dip })
  Lineation(trend, rounded_angle(down, along.hypot(across)))
}

// A line is the same whichever end it was measured from, by letters or by the right-hand rule.
pub proof fn ends_agree(plane: Plane, angle: Acute, first: CompassPoint, second: CompassPoint) {
  require 0 < plane.dip < 90
  require names(first, angles.turn(plane.direction, -90))
  require names(second, angles.turn(plane.direction, 90))

  claim measure(plane, angle, first, false) == measure(plane, angle, none, true)
  claim measure(plane, angle, second, false) == measure(plane, 180 - angle, none, true)
}

// A line never comes out on the other side of the dip from the end that the geologist named.
pub proof fn keeps_named_end(
  plane: Plane,
  angle: Acute,
  letters: CompassPoint,
  end: Bearing,
  right_hand: Bool,
) {
  require 0 < angle < 90, apart(end, plane.direction) == 90, names(letters, end)

  claim if lineation(plane, measure(plane, angle, letters, right_hand)) returns line {
    if 0 < line.plunge < 90 { apart(line.trend, end) <= 90 }
  }
}
