// What can be wrong with an entry, and how it's worded.
import ./angles { Acute, Bearing, CompassPoint, written }

pub data Flag { column: Int, problem: Problem }

pub type Problem =
  | not_utf8
  | control_character
  | measurement_in_label
  | measurement_in_comment
  | unexpected(wanted: Wanted, found: Text?)  // `found` is none at the end of the entry.
  | too_precise
  | bearing_too_large
  | above_right_angle(Quantity)
  | three_digits(Quantity)
  | no_side(is_azimuth: Bool)        // The right-hand rule is only for a strike that's a number.
  | dip_or_strike(right_hand: Bool)  // Without the rule, a strike needs letters too.
  | against_right_hand(strike: Bearing, toward: CompassPoint)
  | letters_after_bearing
  | true_without_declination
  | along_strike(strike: Bearing, toward: CompassPoint)
  | rake_without_plane
  | rake_on_flat_plane
  | negative_rake
  | rake_too_large
  | rake_needs_rule
  | rake_on_vertical_plane
  | neither_end(strike: Bearing, letters: CompassPoint)
  | leaves_plane(miss: Acute, tolerance: Acute, plane_line: Int?)  // none if it's the same line

pub table Wanted | phrase: Str {
  bearing        | "a bearing such as 030 or N30E"
  number         | "a number"
  side           | "E or W"
  compass_point  | "compass letters such as SE"
  lineation      | "a lineation such as L 120 45"
  end            | "a lineation such as L 120 45, or the end of the entry"
}

pub table Quantity | phrase: Str {
  dip              | "a dip"
  plunge           | "a plunge"
  quadrant_angle   | "the angle in a quadrant bearing"
}

pub fn Problem.message(self) -> Text {
  claim never panics
  claim terminates
  claim if self is :leaves_plane(miss, _, _) {
    result.starts_with("this lineation leaves its plane by {written(miss)}°")
  }

  match self {
    :not_utf8 => "this isn't UTF-8 text"
    :control_character => "there's a control character here"
    :measurement_in_label => "this looks like a measurement, but the colon after it makes it "
      + "part of a label. Give each plane its own line, with any label first. "
      + `If it's a name, put the label in quotes, as in "Sample 12/3":`
    :measurement_in_comment => "this looks like a station and its measurement, but the # makes it "
      + "a comment. If it's a comment, put a space after the #. "
      + `If it's a station, put the label in quotes, as in "#A2":`
    :unexpected(wanted, some(found)) => "expected {wanted.phrase}, but found \"{found}\""
    :unexpected(wanted, none) => "expected {wanted.phrase}, but the entry ends here"
    :too_precise => "an angle can have at most two decimal places"
    :bearing_too_large => "a bearing can't be more than 360°"
    :above_right_angle(quantity) => "{quantity.phrase} can't be more than 90°"
    :three_digits(quantity) => "expected {quantity.phrase}, but three digits make this a bearing"
    :no_side(is_azimuth) => "which way does it dip? Add compass letters, as in 030 45SE, "
      + "or write dip/bearing, as in 45/120"
      + if is_azimuth {
        ". If your notes follow the right-hand rule, use --right-hand"
      } else {
        ""
      }
    :dip_or_strike(right_hand) => "this could be strike/dip or dip/bearing. "
      + "Give the strike or the bearing three digits, "
      + if right_hand { "as in 030/45 or 30/045" } else { "as in 030/45SE or 30/045" }
    :against_right_hand(strike, toward) => "these letters contradict the right-hand rule, by which "
      + "this plane dips toward {written(angles.turn(strike, 90), 3)}, "
      + "not {toward.name.upper_ascii()}"
    :letters_after_bearing => "dip/bearing takes no compass letters. "
      + "If the first number is a strike, give it three digits, as in 030/45SE"
    :true_without_declination => "a T marks a bearing that's already corrected to true north. "
      + "To read it, give the same --declination that corrected it"
    :along_strike(strike, toward) => {
      one_way = angles.axis(angles.turn(strike, 90))
      "a plane can't dip along its own strike: this one must dip toward {written(one_way, 3)} "
        + "or {written(angles.turn(one_way, 180), 3)}, not {toward.name.upper_ascii()}"
    }
    :rake_without_plane => "this rake has no plane on the same line or in reach above"
    :rake_on_flat_plane => "a flat plane has no strike to measure a rake from. "
      + "Give the line's bearing, as in L 120 0"
    :negative_rake => "a rake can't be negative"
    :rake_too_large => "a rake can't be more than 90° with letters, or 180° without"
    :rake_needs_rule => "which end of the strike is this rake from? Add compass letters, as in "
      + "R 30NE. If your notes follow the right-hand rule, use --right-hand"
    :rake_on_vertical_plane => "this rake needs compass letters, as in R 30NE, "
      + "since the right-hand rule picks neither end of a vertical plane's strike"
    :neither_end(strike, letters) => {
      one_end = angles.axis(strike)
      "these letters name neither end of the strike: this rake must be from {written(one_end, 3)} "
        + "or {written(angles.turn(one_end, 180), 3)}, not {letters.name.upper_ascii()}"
    }
    :leaves_plane(miss, tolerance, plane_line) => {
      place = if plane_line is some(number) { " (the plane is on line {number})" } else { "" }
      "this lineation leaves its plane by {written(miss)}°, "
        + "and the tolerance is {written(tolerance)}°{place}"
    }
  }
}
