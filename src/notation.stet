// The grammar of a measurement. Each function fails with a Flag at the first mistake that it meets.
//
//   entry     = (plane | lineation) {[","] lineation}
//   plane     = "flat" | "horizontal" | dip "/" direction | bearing ["/" | ","] dip [compass point]
//   lineation = "L" direction ["/" | ","] plunge | ("R" | "rake" | "pitch") number [compass point]
//   direction = bearing | number "T"
//   bearing   = number | ("N" | "S") number ("E" | "W")
//
// Before a slash, one or two digits are a dip, and three are a strike. A plane can't have just one
// or two on both sides. A T is only read if the options have a declination, and every bearing
// that's returned is magnetic.
import ./angles { Acute, Bearing, CompassPoint, Degrees, Pole, Side }
import ./declinations { Declination }
import ./entries { Entry, Noted }
import ./flags { Flag, Problem, Quantity, Wanted }
import ./grammar
import ./lineations { Lineation }
import ./options { Options }
import ./planes { Plane }
import ./rakes
import ./tokens { Token, Tokens }

fn flag(token: Token, take problem: Problem) -> Flag { Flag { column: token.column, problem } }

fn unexpected(token: Token, wanted: Wanted) -> Flag {
  flag(token, :unexpected(wanted, if token.kind is :end { none } else { token.text }))
}

// Whether it's a number with at most two digits before its point.
pub fn is_short_number(token: Token) -> Bool {
  token.kind is :number and token.text.cut('.').0.size <= 2
}

pub fn compass_point(token: Token) -> CompassPoint? {
  claim result == grammar.point_of(token)

  CompassPoint.from_name(token.text.lower_ascii())
}

pub fn means_flat(token: Token) -> Bool { token.spells("flat") or token.spells("horizontal") }

fn means_rake(token: Token) -> Bool {
  token.spells("R") or token.spells("rake") or token.spells("pitch")
}

pub fn starts_lineation(token: Token) -> Bool { token.spells("L") or means_rake(token) }

// Returns none for a number that's too large to hold, so that the caller can name its own limit.
fn number(token: Token) -> Degrees? {
  claim if succeeds { result == grammar.angle_of(token) } else { grammar.angle_of(token) is none }

  if token.kind is not :number or token.text == "." or token.text.count(".") > 1 {
    fail unexpected(token, :number)
  }

  if token.text.cut('.').1 is some(places)
      and places.size > 2
      and places.bytes[2..].any(digit => digit != '0') {
    fail flag(token, :too_precise)
  }

  Degrees.read(token.text)
}

// Three digits are refused even where the value would fit, because they mean that a bearing and a
// slope have changed places.
fn read_acute(edit input: Tokens, quantity: Quantity) -> Acute {
  spec written = (old input).current
  claim match if quantity is :quadrant_angle {
    grammar.acute_of(written)
  } else {
    grammar.slope_of(written)
  } {
    some(angle) => succeeds and result == angle and identical(input, (old input).rest())
    none => fails
  }

  token = input.current
  angle = number(token) else fail flag(token, :above_right_angle(quantity))
  acute = Acute.of(angle) else fail flag(token, :above_right_angle(quantity))
  if quantity is not :quadrant_angle and not is_short_number(token) {
    fail flag(token, :three_digits(quantity))
  }

  input.advance()
  acute
}

fn read_quadrant(edit input: Tokens, pole: Pole) -> Bearing {
  claim match grammar.quadrant_at(old input, pole) {
    some((bearing, rest)) => succeeds and result == bearing and identical(input, rest)
    none => fails
  }

  angle = read_acute(edit input, :quadrant_angle)
  if input.eat("E") { return angles.from_quadrant(pole, angle, :east) }
  if input.eat("W") { return angles.from_quadrant(pole, angle, :west) }
  fail unexpected(input.current, :side)
}

fn read_bearing(edit input: Tokens) -> Bearing {
  claim never fails Flag { problem: :along_strike(_, _), .. }
  claim match grammar.bearing_at(old input) {
    some((bearing, rest)) => succeeds and result == bearing and identical(input, rest)
    none => fails
  }

  if input.eat("N") { return read_quadrant(edit input, :north) }
  if input.eat("S") { return read_quadrant(edit input, :south) }

  token = input.current
  if token.kind is not :number { fail unexpected(token, :bearing) }
  angle = number(token) else fail flag(token, :bearing_too_large)
  if not 0 <= angle <= 360 { fail flag(token, :bearing_too_large) }
  input.advance()
  angles.turn(0, angle)
}

// Reads a downhill bearing or a lineation's. One that has a T from an earlier run is turned back,
// so that it isn't corrected twice, and can be checked beside bearings and letters that aren't.
fn read_direction(edit input: Tokens, declination: Declination?) -> Bearing {
  claim never fails Flag { problem: :along_strike(_, _), .. }
  claim match grammar.direction_at(old input, declination) {
    some((bearing, rest)) => succeeds and result == bearing and identical(input, rest)
    none => fails
  }

  is_azimuth = input.current.kind is :number
  end = input.column
  bearing = read_bearing(edit input)
  suffix = input.current
  if not (is_azimuth and suffix.column == end and input.eat("T")) { return bearing }
  known = declination else fail flag(suffix, :true_without_declination)
  known.to_magnetic(bearing)
}

pub fn skip_separator(edit input: Tokens) { _ = input.eat("/") or input.eat(",") }

// Reads any compass letters after an angle. Another word there can only start a lineation.
fn read_letters(edit input: Tokens) -> CompassPoint? {
  letters = input.current
  point = compass_point(letters) else {
    if letters.kind is :word and not starts_lineation(letters) {
      fail unexpected(letters, :compass_point)
    }

    return none
  }

  input.advance()
  point
}

fn read_dip_and_bearing(edit input: Tokens, declination: Declination?) -> Plane {
  claim match grammar.dip_first_at(old input, declination) {
    some((plane, rest)) => succeeds and result == plane and identical(input, rest)
    none => fails
  }

  claim never fails Flag { problem: :along_strike(_, _), .. }

  dip = read_acute(edit input, :dip)
  skip_separator(edit input)
  direction = read_direction(edit input, declination)
  if compass_point(input.current) is not none { fail flag(input.current, :letters_after_bearing) }
  Plane(dip, direction)
}

fn read_strike_and_dip(edit input: Tokens, right_hand: Bool) -> Plane {
  proved require not grammar.is_dip_first(input)
  claim match grammar.strike_first_at(old input, right_hand) {
    some((plane, rest)) => succeeds and result == plane and identical(input, rest)
    none => fails
  }

  claim match grammar.along_strike_at(old input) {
    some(owed) => fails owed
    none => never fails Flag { problem: :along_strike(_, _), .. }
  }

  is_azimuth = input.current.kind is :number
  strike = read_bearing(edit input)
  skip_separator(edit input)
  dip = read_acute(edit input, :dip)

  letters = input.current
  toward = read_letters(edit input)
  (if right_hand and is_azimuth {
    Plane.by_right_hand(strike, dip, toward)
  } else {
    Plane.from_strike(strike, dip, toward)
  }) catch error {
    point = toward else fail flag(letters, :no_side(is_azimuth))
    if error is :against_right_hand { fail flag(letters, :against_right_hand(strike, point)) }
    fail flag(letters, :along_strike(strike, point))
  }
}

fn read_plane(edit input: Tokens, options: Options) -> Plane {
  claim match grammar.plane_at(old input, options) {
    some((plane, rest)) => succeeds and result == plane and identical(input, rest)
    none => fails
  }

  claim match grammar.along_strike_at(old input) {
    some(owed) => fails owed
    none => never fails Flag { problem: :along_strike(_, _), .. }
  }

  if means_flat(input.current) {
    input.advance()
    return Plane(0, 0)
  }

  if is_short_number(input.current) and input.peek().spells("/") {
    if is_short_number(input.rest().peek()) {
      fail flag(input.current, :dip_or_strike(options.right_hand))
    }

    return read_dip_and_bearing(edit input, options.declination)
  }

  read_strike_and_dip(edit input, options.right_hand)
}

// Reads a rake from its word on, and returns the line that it makes in the plane.
fn read_rake(edit input: Tokens, right_hand: Bool, surface: Plane?) -> Lineation {
  word = input.current
  plane = surface else fail flag(word, :rake_without_plane)
  if plane.dip == 0 { fail flag(word, :rake_on_flat_plane) }
  input.advance()

  digits = input.current
  if digits.spells("-") and input.peek().kind is :number { fail flag(digits, :negative_rake) }
  angle = number(digits) else fail flag(digits, :rake_too_large)
  if not 0 <= angle <= 180 { fail flag(digits, :rake_too_large) }
  input.advance()

  letters = input.current
  from = read_letters(edit input)
  rake = rakes.measure(plane, angle, from, right_hand) catch error {
    fail match error {
      :too_large => flag(digits, :rake_too_large)
      :neither_end(point) => flag(letters, :neither_end(rakes.first_end(plane), point))
      :rule_not_declared => flag(word, :rake_needs_rule)
      :vertical_plane => flag(word, :rake_on_vertical_plane)
    }
  }

  rakes.lineation(plane, rake)
}

fn read_lineation(edit input: Tokens, options: Options, plane: Plane?) -> Noted {
  claim if succeeds { input.left() < (old input).left() }
  claim never fails Flag { problem: :along_strike(_, _), .. }
  claim match grammar.lineation_at(old input, options, plane) {
    some((noted, rest)) => succeeds and result == noted and identical(input, rest)
    none => fails
  }

  column = input.current.column
  if means_rake(input.current) {
    return Noted {
      lineation: read_rake(edit input, options.right_hand, plane),
      column,
      is_rake: true,
    }
  }

  if not input.eat("L") { fail unexpected(input.current, :lineation) }
  trend = read_direction(edit input, options.declination)
  skip_separator(edit input)
  Noted { lineation: Lineation(trend, read_acute(edit input, :plunge)), column }
}

// `column` is where the text starts in its line. `continued` is the plane that its lineations are
// on if it has none of its own.
pub fn parse(
  text: Str,
  column: Size = 1,
  options: Options = Options {},
  continued: Plane? = none,
) -> Entry {
  // It accepts just what the grammar does, with the very angles that were written.
  claim match grammar.entry_of(Tokens(text, column), options, continued) {
    some((plane, lineations)) =>
      succeeds and result.plane == plane and result.lineations == lineations
    none => fails
  }

  // A date or a fraction never passes for a plane: one side of the slash is plainly a bearing.
  spec start = Tokens(text, column)
  claim if succeeds
      and result.plane is not none
      and start.current.kind is :number
      and start.peek().spells("/") {
    grammar.shows_bearing(start.current) or grammar.shows_bearing(start.rest().peek())
  }

  // A dip along the strike is flagged at its letters, whatever follows it, and nothing else is.
  claim match grammar.along_strike_at(Tokens(text, column)) {
    some(owed) => fails owed
    none => never fails Flag { problem: :along_strike(_, _), .. }
  }

  var input = Tokens(text, column)
  plane: Plane? = if starts_lineation(input.current) {
    none
  } else {
    read_plane(edit input, options)
  }

  var entry = Entry { plane, lineations: [] }
  surface = plane else continued
  spec all = grammar.lineations_from(input, options, surface)
  while input.eat(",") or starts_lineation(input.current) {
    decreases input.left()
    invariant entry.plane == plane
    invariant match grammar.lineations_from(input, options, surface) {
      some(rest) => all == some(entry.lineations + rest)
      none => all is none
    }

    entry.lineations.push(read_lineation(edit input, options, surface))
  }

  if input.current.kind is not :end { fail unexpected(input.current, :end) }
  entry
}
