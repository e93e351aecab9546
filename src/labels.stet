// Finds where a line's label ends, and any measurement that was written in it, where it would go
// unconverted and unchecked.
//
// The search goes by the shape of the tokens and not by notation.parse, because a measurement that
// has a mistake in it is the one that most needs to be found.
import ./angles { Degrees }
import ./flags { Flag }
import ./notation { compass_point, is_short_number, skip_separator }
import ./tokens { Token, Tokens, number_chars }

// Whether a line starts with a quote, and the next one has a colon directly after it.
spec fn is_quoted(note: [u8]) -> Bool {
  note.get(0) == '"' and note[1..].find('"') is some(inside) and note.get(inside + 2) == ':'
}

// The size of the quoted label that a line starts with, if any, counting its quotes and its colon.
fn quoted_size(note: Str) -> Size? {
  (name, rest) = (try note.strip_prefix(`"`)).cut('"')
  if (try rest).starts_with(":") { name.size + `"":`.size } else { none }
}

// Whether a line's first # is part of its label, as in "Stop #3:". In "45/120 #2: wet" and
// "flat #2: wet", it follows a plane, and starts a comment.
fn numbers_station(before_hash: Str, after_hash: Str) -> Bool {
  if after_hash.get(0) is not some('0'..='9') or not after_hash.cut('#').0.has(':') { return false }
  if before_hash.bytes.any(byte => byte.is_digit() or byte == ':') { return false }
  input = Tokens(before_hash, 1)
  not (notation.means_flat(input.current) and input.peek().kind is :end)
}

// Returns a line's label with its colon, or "" if there's none, and then the rest of the line.
pub fn split(note: Str) -> (Str, Str) {
  claim result.0.bytes + result.1.bytes == note.bytes

  // A quoted label runs to the colon after its second quote, whatever is between the two.
  claim if is_quoted(note) { note.bytes[1..].find('"') == result.0.size - 3 }

  // Any other runs to the first colon, unless that's in the comment.
  spec has_label = match note.cut('#') {
    (start, some(rest)) => start.has(':') or numbers_station(start, rest)
    (_, none) => note.has(':')
  }

  claim if not is_quoted(note) {
    if has_label { note.find(':') == result.0.size - 1 } else { result.0.is_empty() }
  }

  colon = note.find(':') else return ("", note)
  if quoted_size(note) is some(size) { return (note[..size], note[size..]) }
  if note[..colon].find('#') is some(hash) and not numbers_station(note[..hash], note[hash + 1..]) {
    return ("", note)
  }

  (note[..colon + 1], note[colon + 1..])
}

// A number token takes in the points beside it, but in "Loc.030" or "90..." they're punctuation.
fn numeral(token: Token) -> Str { token.text.trim_chars(".") }

fn is_number(token: Token) -> Bool { token.kind is :number and not numeral(token).is_empty() }

fn eat_number(edit input: Tokens) -> Bool {
  if not is_number(input.current) { return false }
  input.advance()
  true
}

fn eat_quadrant(edit input: Tokens) -> Bool {
  (input.eat("N") or input.eat("S"))
    and eat_number(edit input)
    and (input.eat("E") or input.eat("W"))
}

fn eat_bearing(edit input: Tokens) -> Bool { eat_number(edit input) or eat_quadrant(edit input) }

// Two bare numbers are common in labels, as in "Stop 3, 15 m". They're only taken for a plane if
// they'd be a whole one, as 30 90 is, or if they're written as a strike and a dip are: 030 45.
fn is_bare_plane(strike: Token, dip: Token) -> Bool {
  if not is_short_number(dip) { return false }
  numeral(strike).cut('.').0.size == 3
    or (Degrees.read(numeral(dip)) is some(angle) and (angle == 0 or angle == 90))
}

fn starts_measurement(start: Tokens) -> Bool {
  var input = copy start
  is_lineation = input.eat("L")
  first = input.current
  if not eat_number(edit input) {
    if not eat_quadrant(edit input) { return false }
    skip_separator(edit input)
    return is_number(input.current)
  }

  if input.eat("/") { return eat_bearing(edit input) }
  _ = input.eat(",")
  second = input.current
  if not eat_number(edit input) { return false }
  if is_lineation or compass_point(input.current) is not none { return true }

  // In "Stop 101 45/120", the measurement starts at the second number.
  is_bare_plane(first, second) and not (input.eat("/") and eat_bearing(edit input))
}

fn is_up_to(digits: Str, most: Int) -> Bool {
  digits.size <= 2 and digits.parse_digits(10) is some(number) and 1 <= number <= most
}

fn is_month_and_day(month: Str, day: Str) -> Bool { is_up_to(month, 12) and is_up_to(day, 31) }

fn is_year(digits: Str) -> Bool { digits.size is 2 | 4 and digits.parse_digits(10) is not none }

// A year comes last, or else comes first and in full.
fn is_date(first: Str, second: Str, third: Str) -> Bool {
  if first.size == 4 { return is_year(first) and is_month_and_day(second, third) }
  is_year(third) and (is_month_and_day(first, second) or is_month_and_day(second, first))
}

// Moves to the last number of a date such as 6/1/2027, whose other two would pass for a plane.
fn skip_date(edit input: Tokens) {
  claim input.left() <= (old input).left()

  if not is_number(input.current) { return }
  var ahead = copy input
  ahead.advance()
  if not ahead.eat("/") { return }
  second = ahead.current
  if eat_number(edit ahead)
      and ahead.eat("/")
      and is_date(numeral(input.current), numeral(second), numeral(ahead.current)) {
    input = ahead
  }
}

// Whether the current word stands by itself in a list, as it does in "S0 flat, S1". It doesn't in
// "Mud flat, bed 2" or "sub-horizontal, wet".
fn is_listed(previous: Token, input: Tokens) -> Bool {
  previous.kind is not :word and not previous.spells("-") and input.peek().text is "," | ";"
}

fn has_two_numbers(label: [u8]) -> Bool {
  first = label.find_in(number_chars) else return false
  label[label.skip(first, number_chars)..].find_in(number_chars) is not none
}

// Fails at the first measurement in an unquoted label. `column` is where the label starts in its
// line, and `shorthand` is what follows it.
pub fn check(label: Str, column: Size, shorthand: Str) {
  claim never panics
  claim terminates

  // The parser's claims are only about lines that get past this.
  claim if label.is_empty() or is_quoted(label) { succeeds }
  claim succeeds or fails Flag { problem: :measurement_in_label, .. }

  if label.is_empty() or quoted_size(label) is not none { return }

  // "Flat Rock" is a place, so the word only counts if it's listed, or if the line has no
  // other plane. Any other measurement has two numbers, which spares most labels the search.
  lacks_plane = notation.starts_lineation(Tokens(shorthand, 1).current)
  if not (lacks_plane or label.has(',') or label.has(';') or has_two_numbers(label)) { return }

  var input = Tokens(label, column), previous = Token { kind: :end, text: "", column }
  while input.current.kind is not :end {
    decreases input.left()

    skip_date(edit input)
    is_flat = notation.means_flat(input.current) and (lacks_plane or is_listed(previous, input))
    if is_flat or starts_measurement(input) {
      fail Flag { column: input.current.column, problem: :measurement_in_label }
    }

    previous = input.current
    input.advance()
  }
}
