// Lines of notes for other tests to draw, each with the output that it should give. This works in
// hundredths of a degree, and shares no formatting or geometry with the program.
import ./angles { Acute, Bearing }

pub table Start | text: Str {
  plain         | ""
  indented      | " \t "
  marked        | "! "
}

pub table Label | text: Str {
  plain         | "A1:"
  accented      | "Grès 岩🪨 2:"
}

pub table Gap | text: Str {
  space       | " "
  tab         | "\t"
  wide        | "\u{a0}\u{2003}"
}

// A plane and some lineations. Each of those has the plane's downhill bearing, so its miss is just
// the difference between its plunge and the dip.
pub data Sample {
  start: Start,
  label: Label?,
  dip: Acute,
  direction: Bearing,
  plunges: Plunges,
  has_comment: Bool,
  uses_strike: Bool,
  uses_far_end: Bool,
  uses_quadrants: Bool,
  uses_degree_signs: Bool,
  gap: Gap,
}

pub type Plunges = List<Acute> where it.size <= 3

pub type Role =
  | azimuth
  | pole
  | quadrant_angle
  | side
  | slash
  | dip_before_slash
  | dip
  | letters
  | lineation
  | plunge

// One token of a sample's entry.
pub data Part { role: Role, text: Text }

// An angle with both of its decimals, and at least this many digits before its point.
pub fn decimal(units: Int, digits: Int = 1) -> Text {
  "{(units / 100).zero_pad(digits)}.{(units % 100).zero_pad(2)}"
}

pub fn shortest(units: Int, digits: Int) -> Text {
  decimal(units, digits).trim_suffix("0").trim_suffix(".0")
}

// The letters for the quarter of the compass that a bearing is in.
pub fn quarter(units: Int) -> Text { ["NE", "SE", "SW", "NW"][units / 9000] }

pub fn Sample.strike(self) -> Int {
  (@direction.units + if @uses_far_end { 9000 } else { 27_000 }) % 36_000
}

fn Sample.angle(self, role: Role, units: Int, digits: Int = 1) -> Part {
  Part { role, text: decimal(units, digits) + if @uses_degree_signs { "°" } else { "" } }
}

fn Sample.bearing(self, units: Int) -> List<Part> {
  if not @uses_quadrants { return [@angle(:azimuth, units, 3)] }
  letters = quarter(units)
  [
    Part { role: :pole, text: letters[..1] },
    @angle(:quadrant_angle, min(units % 18_000, 18_000 - units % 18_000)),
    Part { role: :side, text: letters[1..] },
  ]
}

pub fn Sample.parts(self) -> List<Part> {
  var parts = List<Part>()
  if @uses_strike {
    parts.append(@bearing(@strike()))
    parts.push(@angle(:dip, @dip.units))
    parts.push(Part { role: :letters, text: quarter(@direction.units) })
  } else {
    parts.push(@angle(:dip_before_slash, @dip.units))
    parts.push(Part { role: :slash, text: "/" })
    parts.append(@bearing(@direction.units))
  }

  for plunge in @plunges {
    parts.push(Part { role: :lineation, text: "L" })
    parts.append(@bearing(@direction.units))
    parts.push(@angle(:plunge, plunge.units))
  }

  parts
}

// All of the line that comes before the part at this index.
pub fn Sample.before(self, index: Int) -> Text {
  "{@start.text}{@label?.text else ""}"
    + @parts()[..index].map(part => "{part.text}{@gap.text}").join("")
}

// All of the line from the part at this index on.
pub fn Sample.after(self, index: Int) -> Text {
  @parts()[index..].map(part => "{part.text}{@gap.text}").join("")
    + if @has_comment { "# né: 030 45NE" } else { "" }
}

pub fn Sample.line(self) -> Text { @before(0) + @after(0) }

pub fn Sample.column(self, index: Int) -> Int { @before(index).char_count() + 1 }

// The sample in the output convention, with no mark. `east` is the declination, if there's one.
pub fn Sample.converted(self, east: Int? = none) -> Text {
  direction = (@direction.units + (east else 0)).floor_mod(36_000)
  north = if east is none { "" } else { "T" }
  one_way = shortest(direction, 3) + north
  either_way = shortest(direction % 18_000, 3) + north

  downhill = if @dip == 0 { "000" } else if @dip == 90 { either_way } else { one_way }
  var text = if @label is some(label) { "{label.text} " } else { "" }
  text.add("{shortest(@dip.units, 2)}/{downhill}")
  for plunge in @plunges {
    trend = if plunge == 90 { "000" } else if plunge == 0 { either_way } else { one_way }
    text.add(" L {trend} {shortest(plunge.units, 2)}")
  }

  if @has_comment { text.add("  # né: 030 45NE") }
  text
}

pub data Miss { column: Int, units: Int }

// The lineations that leave the plane by more than the tolerance.
pub fn Sample.misses(self, tolerance: Acute) -> List<Miss> {
  var misses = List<Miss>(), seen = 0
  for index, part in @parts() {
    if part.role is not :lineation { continue }
    units = (@plunges[seen].units - @dip.units).abs()
    if units > tolerance.units { misses.push(Miss { column: @column(index), units }) }
    seen += 1
  }

  misses
}
