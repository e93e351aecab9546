// What a run of tokens means. The parser in notation.stet is proved to follow this, the claims in
// comments.stet and notebook.stet use it to say what a measurement is, and option_lemmas.stet
// proves what the options can't change in it. None of it is built, and it mustn't be merged with
// the parser that it judges.
//
// Each `_at` function returns what starts at the current token and the tokens that are left after
// it, or none if that isn't what's written there.
import ./angles { Acute, Bearing, CompassPoint, Degrees, Pole, apart }
import ./declinations { Declination }
import ./entries { Noted }
import ./flags { Flag }
import ./lineations { Lineation }
import ./options { Options }
import ./planes { Plane, runs_along }
import ./rakes
import ./tokens { Token, Tokens }

// A number has at most one point, and nothing finer than hundredths.
pub spec fn angle_of(token: Token) -> Degrees? {
  places = token.text.bytes.cut('.').1 else []
  is_exact = every at in 2..places.size { places[at] == '0' }
  if token.kind is :number and token.text != "." and token.text.count(".") <= 1 and is_exact {
    Degrees.read(token.text)
  } else {
    none
  }
}

pub spec fn acute_of(token: Token) -> Acute? { Acute.of(try angle_of(token)) }

pub spec fn is_short(token: Token) -> Bool {
  token.kind is :number and token.text.bytes.cut('.').0.size <= 2
}

// A dip or a plunge.
pub spec fn slope_of(token: Token) -> Acute? {
  if is_short(token) { acute_of(token) } else { none }
}

pub spec fn point_of(token: Token) -> CompassPoint? {
  CompassPoint.all.first_where(point => token.spells(point.name))
}

pub spec fn past_separator(input: Tokens) -> Tokens {
  if input.current.spells("/") or input.current.spells(",") { input.rest() } else { input }
}

// The 30E of N30E.
pub spec fn quadrant_at(input: Tokens, pole: Pole) -> (Bearing, Tokens)? {
  angle = try acute_of(input.current)
  letter = input.rest()
  if letter.current.spells("E") {
    return (angles.from_quadrant(pole, angle, :east), letter.rest())
  }

  if letter.current.spells("W") {
    return (angles.from_quadrant(pole, angle, :west), letter.rest())
  }

  none
}

pub spec fn bearing_at(input: Tokens) -> (Bearing, Tokens)? {
  if input.current.spells("N") { return quadrant_at(input.rest(), :north) }
  if input.current.spells("S") { return quadrant_at(input.rest(), :south) }
  angle = try angle_of(input.current)
  (try Bearing.of(if angle == 360 { 0 } else { angle }), input.rest())
}

// As in 132T, with nothing but a degree sign between the two.
pub spec fn is_true_bearing(input: Tokens) -> Bool {
  suffix = input.rest().current
  input.current.kind is :number and suffix.spells("T") and suffix.column == input.column
}

// A downhill bearing or a lineation's, as the compass would give it.
pub spec fn direction_at(input: Tokens, declination: Declination?) -> (Bearing, Tokens)? {
  (bearing, rest) = try bearing_at(input)
  if not is_true_bearing(input) { return (bearing, rest) }
  known = try declination
  (angles.turn(bearing, -known.east), rest.rest())
}

// A strike and then a dip.
pub spec fn pair_at(input: Tokens) -> (Bearing, Acute, Tokens)? {
  (bearing, rest) = try bearing_at(input)
  slope = past_separator(rest)
  (bearing, try slope_of(slope.current), slope.rest())
}

pub spec fn is_flat(token: Token) -> Bool { token.spells("flat") or token.spells("horizontal") }

pub spec fn is_rake(token: Token) -> Bool {
  token.spells("R") or token.spells("rake") or token.spells("pitch")
}

pub spec fn is_lineation(token: Token) -> Bool { token.spells("L") or is_rake(token) }

pub spec fn is_dip_first(input: Tokens) -> Bool {
  is_short(input.current) and input.rest().current.spells("/")
}

// As in 30/45 or 6/1, which could be a strike and a dip, a dip and a bearing, or a date.
pub spec fn is_either_way(input: Tokens) -> Bool {
  is_dip_first(input) and is_short(input.rest().rest().current)
}

// Whether a token could only start a bearing, and not a dip, a day or a month.
pub spec fn shows_bearing(token: Token) -> Bool {
  token.spells("N")
    or token.spells("S")
    or (token.kind is :number and token.text.bytes.cut('.').0.size >= 3)
}

// As in 45/120.
pub spec fn dip_first_at(input: Tokens, declination: Declination?) -> (Plane, Tokens)? {
  dip = try slope_of(input.current)
  (direction, rest) = try direction_at(past_separator(input.rest()), declination)
  if point_of(rest.current) is not none { return none }
  (Plane(dip, direction), rest)
}

// As in 030 45SE. This picks the side by which is nearer, and doesn't call Plane.from_strike
// or Plane.by_right_hand.
pub spec fn strike_first_at(input: Tokens, right_hand: Bool) -> (Plane, Tokens)? {
  follows_rule = right_hand and input.current.kind is :number
  (strike, dip, rest) = try pair_at(input)
  right = angles.turn(strike, 90)
  left = angles.turn(strike, -90)
  point = point_of(rest.current) else {
    if rest.current.kind is :word and not is_lineation(rest.current) { return none }
    return if dip == 0 or dip == 90 or follows_rule { (Plane(dip, right), rest) } else { none }
  }

  if runs_along(strike, point) { return none }
  nearer = if apart(right, point.bearing) < apart(left, point.bearing) { right } else { left }
  if follows_rule and 0 < dip < 90 and nearer == left { return none }
  (Plane(dip, nearer), rest.rest())
}

pub spec fn plane_at(input: Tokens, options: Options) -> (Plane, Tokens)? {
  if is_flat(input.current) { return (Plane(0, 0), input.rest()) }
  if is_either_way(input) { return none }
  if is_dip_first(input) {
    dip_first_at(input, options.declination)
  } else {
    strike_first_at(input, options.right_hand)
  }
}

// The flag that's owed if a strike is written here with letters that run along it.
pub spec fn along_strike_at(input: Tokens) -> Flag? {
  if is_dip_first(input) { return none }
  (strike, _, rest) = try pair_at(input)
  point = try point_of(rest.current)
  if not runs_along(strike, point) { return none }
  Flag { column: rest.current.column, problem: :along_strike(strike, point) }
}

// The 30NE of R 30NE, as an angle from 0 to 180 from the end at the downhill bearing minus 90°.
// This doesn't call rakes.measure.
pub spec fn rake_at(input: Tokens, right_hand: Bool, plane: Plane) -> (Degrees, Tokens)? {
  angle = try angle_of(input.current)
  rest = input.rest()
  if plane.dip == 0 or angle < 0 { return none }
  point = point_of(rest.current) else {
    if rest.current.kind is :word and not is_lineation(rest.current) { return none }
    follows_rule = right_hand and plane.dip < 90 and angle <= 180
    return if angle == 0 or angle == 90 or follows_rule { (angle, rest) } else { none }
  }

  if angle > 90 { return none }
  if rakes.names(point, angles.turn(plane.direction, -90)) { return (angle, rest.rest()) }
  if rakes.names(point, angles.turn(plane.direction, 90)) { return (180 - angle, rest.rest()) }
  none
}

// `plane` is the one that a rake here would be measured in.
pub spec fn lineation_at(input: Tokens, options: Options, plane: Plane?) -> (Noted, Tokens)? {
  claim if result is some((_, rest)) { rest.left() < input.left() }

  if is_rake(input.current) {
    surface = try plane
    (angle, rest) = try rake_at(input.rest(), options.right_hand, surface)
    lineation = rakes.lineation(surface, try rakes.Rake.of(if angle == 180 { 0 } else { angle }))
    return (Noted { lineation, column: input.current.column, is_rake: true }, rest)
  }

  if not input.current.spells("L") { return none }
  (trend, rest) = try direction_at(input.rest(), options.declination)
  slope = past_separator(rest)
  plunge = try slope_of(slope.current)
  (Noted { lineation: Lineation(trend, plunge), column: input.current.column }, slope.rest())
}

// All the lineations from here to the end, or none if there's anything else among them.
pub spec fn lineations_from(input: Tokens, options: Options, plane: Plane?) -> [Noted]? {
  decreases input.left()

  if input.current.kind is :end { return [] }
  start = if input.current.spells(",") { input.rest() } else { input }
  (noted, rest) = try lineation_at(start, options, plane)
  [noted] + try lineations_from(rest, options, plane)
}

// `continued` is the plane that the lineations are on if the entry has none of its own.
pub spec fn entry_of(input: Tokens, options: Options, continued: Plane?) -> (Plane?, [Noted])? {
  if is_lineation(input.current) {
    return (none, try lineations_from(input, options, continued))
  }

  (plane, rest) = try plane_at(input, options)
  (some(plane), try lineations_from(rest, options, plane))
}

// Whether a plane or a lineation is written anywhere from here to the end.
pub spec fn has_measurement(input: Tokens, options: Options, plane: Plane?) -> Bool {
  decreases input.left()

  if input.current.kind is :end { return false }
  plane_at(input, options) is not none
    or lineation_at(input, options, plane) is not none
    or has_measurement(input.rest(), options, plane)
}
