fn is_flagged(comment: Str) -> Bool {
  check(comment, 1) catch _ { return true }
  false
}

test "only a letter or a digit directly after the # can start a station's name" {
  expect is_flagged("{each("A", "z", "0", "9", "é", "Ж", "層", "２")}: 60/200")
  expect not is_flagged("{each("", " A", "\tA", "\u{a0}A", "#A", "-1", ".5", "_a", "°")}: 60/200")
  expect not is_flagged("")
}

test "a digit counts anywhere after the first colon, and nowhere else" {
  expect is_flagged(
    each("photo:12", "a: wet, see bag b7", "a: 1: b", "a: b: 1", "a: # 1", "a: ４５")
  )
  expect not is_flagged(each("A2 was 45/120", "2: wet", "45/120:", "a: wet...", "a: ."))
}

test "flat and horizontal count as whole words, in either case" {
  word = each("flat", "Flat", "FLAT", "horizontal", "HoriZontal")
  expect is_flagged(each("a:{word}", "a: nearly {word}.", "a: sub-{word}", "a: ({word}, wet)"))
  expect not is_flagged(each("a: {word}s", "a: sub{word}", "a: {word}é", "{word}: wet", "a {word}"))
}

test "the message gives both ways to mend it" {
  message = flags.Problem.measurement_in_comment.message()
  expect message.contains("put a space after the #") and message.contains("put the label in quotes")
}
