// Splits shorthand into numbers, words and symbols, and keeps track of their columns.
// Spaces only matter between two numbers or two words, so N30E and N 30 E give the same tokens.
// Their columns show whether two tokens touch.
import scan

pub const number_chars = ascii_set("0123456789.")

// Accented letters and loose accents count, or else the s of "séries" would pass for south.
fn is_latin_letter(char: Char) -> Bool {
  match char {
    'a'..='z' | 'A'..='Z' => true
    '×' | '÷' => false
    'À'..='\u{2af}' | '\u{300}'..='\u{36f}' | '\u{1e00}'..='\u{1eff}' => true
    else => false
  }
}

pub type Kind = number | word | symbol | end

// Columns count characters and not bytes, as an editor does. A number's text has no degree sign.
pub data Token { kind: Kind, text: Str, column: Int }

// Letters may be in either case.
pub fn Token.spells(self, text: Str) -> Bool { @text.equals_no_case_ascii(text) }

// `column` is where the scanner stands, just after the current token.
pub type Tokens { scanner: scan.Scanner, pub readonly column: Int, pub readonly current: Token }
  // So counting columns can't overflow.
  claim @column + @scanner.remaining() <= 1 << 57
  claim if @current.kind is :end { @current.text.is_empty() }

// `column` is where the text starts in its line.
pub fn Tokens.new(text: Str, column: Size) -> Tokens {
  var tokens = Tokens {
    scanner: scan.new(text),
    column,
    current: Token { kind: :end, text: "", column },
  }

  tokens.advance()
  tokens
}

// Shrinks with each token, so a recursion over the tokens ends.
pub spec fn Tokens.left(self) -> Int { @scanner.remaining() + Int(@current.kind is not :end) }

pub fn Tokens.advance(edit self) {
  claim @left() <= (old self).left() - Int((old self).current.kind is not :end)

  @column += @scanner.eat_chars_while(c => c.is_space()).char_count()
  start = @scanner.offset()
  kind: Kind = if not @scanner.eat_while(number_chars).is_empty() {
    :number
  } else if not @scanner.eat_chars_while(is_latin_letter).is_empty() {
    :word
  } else if @scanner.next() is not none {
    :symbol
  } else {
    :end
  }

  @current = Token { kind, text: @scanner.text_since(start), column: @column }
  @column += @current.text.char_count()

  // Many keyboards have º, the ordinal sign, and it's often typed for °.
  if kind is :number and (@scanner.eat("°") or @scanner.eat("º")) { @column += 1 }
}

// Moves past the current token if it spells this text, and returns whether it did.
pub fn Tokens.eat(edit self, text: Str) -> Bool {
  if not @current.spells(text) { return false }
  @advance()
  true
}

// Returns the tokens that come after the current one.
pub fn Tokens.rest(self) -> Tokens {
  claim never panics
  claim terminates
  claim result.left() <= @left() - Int(@current.kind is not :end)

  var ahead = copy self
  ahead.advance()
  ahead
}

// Returns the token after the current one.
pub fn Tokens.peek(self) -> Token { @rest().current }
