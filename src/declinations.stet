// How far the compass's north is from the map's. Measurements are kept and checked as the compass
// gave them, and only turned as they're written out, so a declination can't change a verdict.
import ./angles { Bearing, Degrees }
import ./tokens { number_chars }

pub type Offset = Degrees where -180 <= it <= 180

// `east` is how far magnetic north lies east of true north, so it's negative for 3.5W.
pub data Declination { east: Offset }

// Whether a bearing is exactly this far clockwise from a magnetic one, going around north if need
// be.
pub spec fn Declination.turns(self, magnetic: Bearing, bearing: Degrees) -> Bool {
  gained = bearing - magnetic
  gained == @east or gained == @east - 360 or gained == @east + 360
}

pub fn Declination.to_true(self, magnetic: Bearing) -> Bearing { angles.turn(magnetic, @east) }

pub fn Declination.to_magnetic(self, bearing: Bearing) -> Bearing { angles.turn(bearing, -@east) }

pub Declination is Shown {
  fn text(self) -> Text {
    angles.written(@east.abs()) + if @east < 0 { "W" } else { "E" }
  }
}

pub Declination is FromText {
  misfit = "must be 0 to 180, with at most two decimals, and then E or W, as in 3.5W"

  fn read(text: Str) -> Declination? {
    // Degrees.read alone would take a sign, an exponent, or more decimals if they're zeros.
    end = text.skip(0, number_chars)
    (digits, side) = (text[..end], text[end..])
    if digits.cut('.').1 is some(places) and places.size > 2 { return none }
    angle = try Offset.of(try Degrees.read(digits))
    if side.equals_no_case_ascii("E") { return Declination { east: angle } }
    if side.equals_no_case_ascii("W") { return Declination { east: -angle } }
    none
  }
}
