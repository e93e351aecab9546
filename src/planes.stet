// A rock surface, kept in the one form that all of its notations share.
import ./angles { Acute, Bearing, CompassPoint, apart, reads_as }
import ./declinations { Declination }

// `direction` is the downhill bearing. A flat plane has none and a vertical one has two, so the
// claims choose, and then two Planes are equal exactly when they're the same surface.
pub type Plane { pub readonly dip: Acute, pub readonly direction: Bearing }
  claim if @dip == 0 { @direction == 0 }
  claim if @dip == 90 { @direction < 180 }

// Why a strike and a dip don't describe one plane.
pub type StrikeError = along_strike | no_side | against_right_hand

pub fn Plane.new(dip: Acute, direction: Bearing) -> Plane {
  claim result.dip == dip
  claim if 0 < dip < 90 { result.direction == direction }
  claim if dip == 90 {
    result.direction == direction or apart(result.direction, direction) == 180
  }

  if dip == 0 { return Plane { dip, direction: 0 } }
  Plane { dip, direction: if dip == 90 { angles.axis(direction) } else { direction } }
}

// Whether compass letters are too near to either end of the strike to name a side of it.
pub spec fn runs_along(strike: Bearing, letters: CompassPoint) -> Bool {
  off_strike = min(apart(strike, letters.bearing), 180 - apart(strike, letters.bearing))
  if letters is :n | :e | :s | :w { off_strike <= 22.5 } else { off_strike < 45 }
}

// `toward` is the rough way downhill that the compass letters give. It only picks a side of the
// strike, so a flat or vertical plane can do without it. If it's given, it has to make sense.
pub fn Plane.from_strike(strike: Bearing, dip: Acute, toward: CompassPoint?) -> Plane {
  claim match toward {
    some(letters) => if runs_along(strike, letters) {
      fails StrikeError.along_strike
    } else {
      succeeds
    }
    none => if 0 < dip < 90 { fails StrikeError.no_side } else { succeeds }
  }

  claim if succeeds { result.dip == dip }
  claim if succeeds and dip > 0 { apart(result.direction, strike) == 90 }

  // The plane is never tipped away from where the geologist said that it goes down.
  claim if succeeds and 0 < dip < 90 {
    toward is some(letters)
      and apart(result.direction, letters.bearing) < 67.5
      and (letters is :n | :e | :s | :w or apart(result.direction, letters.bearing) <= 45)
  }

  // However many letters there are, they never pass within 22.5° of the strike.
  claim if succeeds and toward is some(letters) { 22.5 < apart(strike, letters.bearing) < 157.5 }

  right = angles.turn(strike, 90)
  downhill = toward else {
    if 0 < dip < 90 { fail StrikeError.no_side }
    return Plane(dip, right)
  }

  off_strike = downhill.off_strike(strike)
  picks_side = if downhill.is_lone_letter() { off_strike > 22.5 } else { off_strike >= 45 }
  if not picks_side { fail StrikeError.along_strike }
  clockwise_from_strike = angles.turn(downhill.bearing, -strike)
  Plane(dip, if clockwise_from_strike < 180 { right } else { angles.turn(strike, -90) })
}

// By the right-hand rule, a plane dips toward its strike plus 90°. Any letters have to agree.
pub fn Plane.by_right_hand(strike: Bearing, dip: Acute, toward: CompassPoint?) -> Plane {
  claim match toward {
    some(letters) => if runs_along(strike, letters) {
      fails StrikeError.along_strike
    } else if 0 < dip < 90 and apart(angles.turn(strike, 90), letters.bearing) > 90 {
      fails StrikeError.against_right_hand
    } else {
      succeeds
    }
    none => succeeds
  }

  claim if succeeds { result == Plane(dip, angles.turn(strike, 90)) }

  // The rule never tips a plane away from where the geologist said that it goes down.
  claim if succeeds and 0 < dip < 90 and toward is some(letters) {
    apart(result.direction, letters.bearing) < 67.5
  }

  plane = Plane(dip, angles.turn(strike, 90))
  if toward is not none and Plane.from_strike(strike, dip, toward) != plane {
    fail StrikeError.against_right_hand
  }

  plane
}

// The output convention: dip, and then downhill bearing, as in 45/120.
pub Plane is Shown {
  fn text(self) -> Text {
    claim result.bytes.cut('/') is (dip, some(direction))
      and reads_as(dip, @dip, 2)
      and reads_as(direction, @direction, 3)
    claim not result.has('\n')

    "{angles.written(@dip, 2)}/{angles.written(@direction, 3)}"
  }
}

// The same surface, with its downhill bearing from true north.
pub fn Plane.corrected(self, declination: Declination) -> Plane {
  claim result.dip == @dip
  claim if @dip > 0 {
    declination.turns(@direction, result.direction)
      or (@dip == 90 and declination.turns(@direction, result.direction + 180))
  }

  Plane(@dip, declination.to_true(@direction))
}

// With a declination, the bearing is corrected and gets a T, as in 45/132T. A flat plane has none.
pub fn Plane.written(self, declination: Declination?) -> Text {
  claim if declination is some(known) and @dip > 0 {
    result.ends_with("T")
      and result.bytes[..result.size - 1].cut('/') is (dip, some(direction))
      and reads_as(dip, @dip, 2)
      and reads_as(direction, @corrected(known).direction, 3)
  } else {
    result == @text()
  }

  claim not result.has('\n')

  if declination is some(known) and @dip > 0 { "{@corrected(known)}T" } else { @text() }
}

// A strike from either end, with any letters that point downhill, gives the same plane as the dip
// and the downhill bearing do.
pub proof fn notations_agree(
  dip: Acute,
  direction: Bearing,
  strike: Bearing,
  toward: CompassPoint,
) {
  require apart(strike, direction) == 90
  require apart(toward.bearing, direction) <= 45
    or (toward is :n | :e | :s | :w and apart(toward.bearing, direction) < 67.5)

  claim Plane.from_strike(strike, dip, toward) == Plane(dip, direction)
}

pub proof fn flat_and_vertical_agree(a: Bearing, b: Bearing) {
  claim Plane(0, a) == Plane(0, b)
  claim if apart(a, b) == 180 { Plane(90, a) == Plane(90, b) }
}

// A corrected bearing that's turned back, as a second run does, gives the plane that was measured.
pub proof fn correction_is_undone(plane: Plane, declination: Declination) {
  claim Plane(plane.dip, declination.to_magnetic(plane.corrected(declination).direction)) == plane
}
