// A line in the rock, such as a scratch, and how far it strays from a plane.
import ./angles { Acute, Bearing, apart, reads_as }
import ./declinations { Declination }
import ./planes { Plane }

// `trend` is the bearing of the lower end, and `plunge` is the angle below horizontal. A level line
// has two trends and a vertical one has none, so the claims choose, as they do for a Plane.
pub type Lineation { pub readonly trend: Bearing, pub readonly plunge: Acute }
  claim if @plunge == 0 { @trend < 180 }
  claim if @plunge == 90 { @trend == 0 }

pub fn Lineation.new(trend: Bearing, plunge: Acute) -> Lineation {
  claim result.plunge == plunge
  claim if 0 < plunge < 90 { result.trend == trend }
  claim if plunge == 0 { result.trend == trend or apart(result.trend, trend) == 180 }

  if plunge == 90 { return Lineation { trend: 0, plunge } }
  Lineation { trend: if plunge == 0 { angles.axis(trend) } else { trend }, plunge }
}

// The output convention: L, bearing and then plunge, as in L 120 45. `suffix` follows the bearing.
// It's inline so that an empty one costs nothing.
inline fn Lineation.spelled(self, suffix: Str) -> Text {
  "L {angles.written(@trend, 3)}{suffix} {angles.written(@plunge, 2)}"
}

pub Lineation is Shown {
  fn text(self) -> Text {
    claim result.starts_with("L ")
      and result.bytes[2..].cut(' ') is (trend, some(plunge))
      and reads_as(trend, @trend, 3)
      and reads_as(plunge, @plunge, 2)
    claim not result.has('\n')

    @spelled("")
  }
}

// The same line, with its bearing from true north.
pub fn Lineation.corrected(self, declination: Declination) -> Lineation {
  claim result.plunge == @plunge
  claim if @plunge < 90 {
    declination.turns(@trend, result.trend)
      or (@plunge == 0 and declination.turns(@trend, result.trend + 180))
  }

  Lineation(declination.to_true(@trend), @plunge)
}

// With a declination, the bearing is corrected and gets a T, as in L 132T 45. A vertical line has
// none.
pub fn Lineation.written(self, declination: Declination?) -> Text {
  claim if declination is some(known) and @plunge < 90 {
    result.starts_with("L ")
      and result.bytes[2..].cut(' ') is (trend, some(plunge))
      and trend.ends_with("T")
      and reads_as(trend[..trend.size - 1], @corrected(known).trend, 3)
      and reads_as(plunge, @plunge, 2)
  } else {
    result == @text()
  }

  claim not result.has('\n')

  if declination is some(known) and @plunge < 90 { @corrected(known).spelled("T") } else { @text() }
}

// In degrees. It's far above the error of the floats below, and far below what a compass can show.
// Without it, a miss of exactly 5° could come out as 5.000000000000001°, and be rounded up.
const float_noise = 1e-9

// The angle between the line and the plane. It's rounded up, so it's above a tolerance just when
// the true angle is, and a flag never reads "misses by 5°, which is more than 5°".
pub fn Lineation.miss(self, plane: Plane) -> Acute {
  dip = F64(plane.dip).to_radians()
  plunge = F64(@plunge).to_radians()
  swing = F64(angles.turn(@trend, -plane.direction)).to_radians()

  // The line's unit vector, in three parts: along the strike, down the dip, and out of the plane.
  forward = plunge.cos() * swing.cos()
  along_strike = plunge.cos() * swing.sin()
  down_dip = forward * dip.cos() + plunge.sin() * dip.sin()
  out_of_plane = forward * dip.sin() - plunge.sin() * dip.cos()

  // asin(out_of_plane) would lose half of its digits near 90°.
  degrees = out_of_plane.abs().atan2(along_strike.hypot(down_dip)).to_degrees()
  hundredths = ((degrees - float_noise) * 100.0).ceil().to_int(0, 9000)
    else panic("atan2 of two lengths is from 0° to 90°")
  angles.Degrees.units(hundredths)
}

pub proof fn level_and_vertical_agree(a: Bearing, b: Bearing) {
  claim Lineation(a, 90) == Lineation(b, 90)
  claim if apart(a, b) == 180 { Lineation(a, 0) == Lineation(b, 0) }
}

// A corrected bearing that's turned back, as a second run does, gives the line that was measured.
pub proof fn correction_is_undone(line: Lineation, declination: Declination) {
  claim Lineation(declination.to_magnetic(line.corrected(declination).trend), line.plunge) == line
}
