import unicode

fn listed(text: Str) -> Text {
  var tokens = Tokens(text, 1), found = List<Text>()
  while tokens.current.kind is not :end {
    found.push("{tokens.current.text}@{tokens.current.column}")
    tokens.advance()
  }

  found.join(" ")
}

test "numbers, words and symbols need no spaces between them" {
  expect listed("N30.5E/45se") == "N@1 30.5@2 E@6 /@7 45@8 se@10"
}

test "a degree sign, a tab and a no-break space are one column each" {
  expect listed("\t30°\u{a0}45ºSE →1") == "30@2 45@6 SE@9 →@12 1@13"
}

// Shorthand's letters are Latin, so a word in that alphabet must never be cut into pieces.
test "a word is one token, whatever its accents" {
  for (first, last) in [(0x41, 0x7a), (0xc0, 0x2af), (0x300, 0x36f), (0x1e00, 0x1eff)] {
    for code in first..=last {
      char = Char.of(u32(code)) else panic("it's below the surrogates")
      if unicode.is_letter(char) or unicode.script(char) is :inherited {
        expect listed("2s{char}l 3 {char}") == "2@1 s{char}l@2 3@6 {char}@8"
      }
    }
  }
}

test "other alphabets and signs don't swallow the shorthand beside them" {
  other = each("層", "ж", "×", "÷", "º")
  expect listed("{other}N30E{other}") == "{other}@1 N@2 30@3 E@5 {other}@6"
}

test "the end has a column too" {
  var tokens = Tokens("n", 5)
  expect tokens.peek() == Token { kind: :end, text: "", column: 6 }
  expect not tokens.eat("S")
  expect tokens.eat("N")
  expect tokens.current.kind == :end
}

test "every token is at its column" (text: Text) {
  chars = text.char_list()
  var tokens = Tokens(text, 1)
  while tokens.current.kind is not :end {
    expect chars[tokens.current.column - 1..].starts_with(tokens.current.text.char_list())
    tokens.advance()
  }

  expect tokens.current.column == chars.size + 1
}
