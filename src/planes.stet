// A rock surface, kept in the one form that all of its notations share.
import ./angles { Acute, Bearing, apart, reads_as }

// `direction` is the downhill bearing. A flat plane has none and a vertical one has two, so the
// claims choose, and then two Planes are equal exactly when they're the same surface.
pub type Plane { pub readonly dip: Acute, pub readonly direction: Bearing }
  claim if @dip == 0 { @direction == 0 }
  claim if @dip == 90 { @direction < 180 }

// Why a strike and a dip don't describe one plane.
pub type StrikeError = along_strike | no_side

pub fn Plane.new(dip: Acute, direction: Bearing) -> Plane {
  claim result.dip == dip
  claim if 0 < dip < 90 { result.direction == direction }
  claim if dip == 90 {
    result.direction == direction or apart(result.direction, direction) == 180
  }

  if dip == 0 { return Plane { dip, direction: 0 } }
  Plane { dip, direction: if dip == 90 { angles.axis(direction) } else { direction } }
}

// Whether a bearing is nearer to one end of the strike than to either way that a plane could dip.
pub spec fn runs_along(strike: Bearing, toward: Bearing) -> Bool {
  apart(strike, toward) < 45 or apart(strike, toward) > 135
}

// `toward` is the rough downhill bearing that the compass letters give. It only picks a side of the
// strike, so a flat or vertical plane can do without it. If it's given, it has to make sense.
pub fn Plane.from_strike(strike: Bearing, dip: Acute, toward: Bearing?) -> Plane {
  claim match toward {
    some(bearing) => if runs_along(strike, bearing) {
      fails StrikeError.along_strike
    } else {
      succeeds
    }
    none => if 0 < dip < 90 { fails StrikeError.no_side } else { succeeds }
  }

  claim if succeeds { result.dip == dip }
  claim if succeeds and dip > 0 { apart(result.direction, strike) == 90 }

  // The plane is never tipped away from where the geologist said that it goes down.
  claim if succeeds and 0 < dip < 90 {
    toward is some(bearing) and apart(result.direction, bearing) <= 45
  }

  right = angles.turn(strike, 90)
  downhill = toward else {
    if 0 < dip < 90 { fail StrikeError.no_side }
    return Plane(dip, right)
  }

  clockwise_from_strike = angles.turn(downhill, -strike)
  if 45 <= clockwise_from_strike <= 135 { return Plane(dip, right) }
  if 225 <= clockwise_from_strike <= 315 { return Plane(dip, angles.turn(strike, -90)) }
  fail StrikeError.along_strike
}

// The output convention: dip, and then downhill bearing, as in 45/120.
pub Plane is Shown {
  fn text(self) -> Text {
    claim result.bytes.cut('/') is (dip, some(direction))
      and reads_as(dip, @dip, 2)
      and reads_as(direction, @direction, 3)
    claim not result.has('\n')

    "{angles.written(@dip, 2)}/{angles.written(@direction, 3)}"
  }
}

// A strike from either end, with any letters that point downhill, gives the same plane as the dip
// and the downhill bearing do.
pub proof fn notations_agree(dip: Acute, direction: Bearing, strike: Bearing, toward: Bearing) {
  require apart(strike, direction) == 90 and apart(toward, direction) <= 45

  claim Plane.from_strike(strike, dip, toward) == Plane(dip, direction)
}

pub proof fn flat_and_vertical_agree(a: Bearing, b: Bearing) {
  claim Plane(0, a) == Plane(0, b)
  claim if apart(a, b) == 180 { Plane(90, a) == Plane(90, b) }
}
