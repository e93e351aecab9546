// Finds a comment that could be a station and its measurement, as "#A2: 60/200" could. As a
// comment, that would go unchecked, and leave the plane of the station above in reach.
import unicode
import ./flags { Flag }
import ./grammar
import ./notation
import ./options { Options }
import ./planes { Plane }
import ./tokens { Token, Tokens }

fn starts_name(comment: Str) -> Bool {
  (first, _) = comment.bytes.decode_char(0) else return false
  unicode.is_letter(first) or unicode.is_digit(first)
}

// Every measurement has a digit, or else a word for a flat plane.
fn is_clue(token: Token) -> Bool {
  token.text.chars.any(unicode.is_digit) or notation.means_flat(token)
}

spec fn has_clue(input: Tokens) -> Bool {
  decreases input.left()

  input.current.kind is not :end and (is_clue(input.current) or has_clue(input.rest()))
}

fn may_measure(text: Str) -> Bool {
  claim never panics
  claim terminates
  claim result == has_clue(Tokens(text, 1))

  var input = Tokens(text, 1)
  while input.current.kind is not :end {
    decreases input.left()
    invariant has_clue(input) == has_clue(Tokens(text, 1))

    if is_clue(input.current) { return true }
    input.advance()
  }

  false
}

// `comment` is what follows the #, and `column` is where the # stands in its line.
pub fn check(comment: Str, column: Int) {
  claim succeeds or fails Flag { column, problem: :measurement_in_comment }

  // What passes has no measurement after its colon, with any options and below any plane.
  claim if succeeds and starts_name(comment) and comment.cut(':').1 is some(rest) {
    every options: Options, plane: Plane? {
      not grammar.has_measurement(Tokens(rest, 1), options, plane)
    }
  }

  // A space after the # always gets a comment through, as the message says.
  claim if comment.starts_with(" ") { succeeds }

  if not starts_name(comment) { return }
  rest = comment.cut(':').1 else return
  if may_measure(rest) { fail Flag { column, problem: :measurement_in_comment } }
  prove every options: Options, plane: Plane? {
    not grammar.has_measurement(Tokens(rest, 1), options, plane)
  } by {
    measurement_has_clue(Tokens(rest, 1), options, plane)
  }
}

proof fn angle_is_clue(token: Token) {
  claim if grammar.angle_of(token) is not none { is_clue(token) }

  if grammar.angle_of(token) is none { return }

  // An angle has a digit among its bytes, and that byte is a character by itself.
  bytes = token.text.bytes
  prove bytes.any(byte => byte.is_digit())
  if bytes.find_where(byte => byte.is_digit()) is some(at) {
    utf8_chars_cut(bytes, at)
    prove utf8_chars(bytes[at..])[0] == bytes[at]
    index = utf8_chars(bytes[..at]).size
    prove utf8_chars(bytes)[index] == bytes[at]
    chars = token.text.char_list()
    prove chars.map(char => Int(u32(char)))[index] == bytes[at]
    prove unicode.is_digit(chars[index])
  }
}

proof fn measurement_has_clue(input: Tokens, options: Options, plane: Plane?) {
  decreases input.left()
  claim if grammar.has_measurement(input, options, plane) { has_clue(input) }

  if input.current.kind is :end { return }
  angle_is_clue(input.current)
  angle_is_clue(input.rest().current)
  angle_is_clue(input.rest().rest().current)
  measurement_has_clue(input.rest(), options, plane)
}
