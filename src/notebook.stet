// Rewrites one line of a notebook. All that it needs from the lines above is the plane in reach.
//
//   line = ["!"] [[label ":"] entry] ["#" comment]
import unicode
import ./comments
import ./entries { Entry }
import ./flags { Flag }
import ./grammar
import ./labels
import ./lineations
import ./notation
import ./notes { Note, comment_of, label_of, shorthand_of }
import ./option_lemmas
import ./options { Options }
import ./planes { Plane }
import ./rakes
import ./reach { Effect, PlaneAbove }
import ./tokens { Tokens }

// `text` has no line ending. It's bytes, because a line that isn't UTF-8 is kept as it was.
pub data Rewritten {
  text: List<u8>,
  flags: List<Flag> = [],
  unchecked: Size = 0,
  replaces_rake: Bool = false,  // whether `text` has an L where the notes had a rake
  effect: Effect,
}

// A flagged line starts with this, so that it can't be taken for a good one. It's skipped when it's
// read, so a geologist can mend the output and run it through again.
const mark = "! "
const mark_chars = ascii_set("! \t")

// A line's margin is its indentation and any old marks, and its note is the rest.
spec fn margin(line: [u8]) -> Int { line.trim_end().skip(0, ascii_set("! \t")) }
spec fn note_of(line: [u8]) -> [u8] { line.trim_end()[margin(line)..] }

// Checks a note's label, and then parses its shorthand. Returns none if it has no entry. It's
// inline because a call would slow every line, even a comment.
inline fn read_entry(note: Note, options: Options, above: PlaneAbove?) -> Entry? {
  spec is_repeated = above is some(stated) and note.label == stated.label
  spec continued = reach.continued(note.label, above)?.plane
  claim if not note.has_entry {
    succeeds and result is none
  } else if not is_repeated
      and labels.check(note.label, note.label_column, note.shorthand) fails flag {
    fails flag
  } else if notation.parse(note.shorthand, note.shorthand_column, options, continued) fails flag {
    fails flag
  } else {
    succeeds and result == notation.parse(note.shorthand, note.shorthand_column, options, continued)
  }

  if not note.has_entry { return none }

  // A label that passed as a name on its plane's line is still one below it.
  reaching = reach.continued(note.label, above)
  if reaching is none { labels.check(note.label, note.label_column, note.shorthand) }
  notation.parse(note.shorthand, note.shorthand_column, options, reaching?.plane)
}

// Writes an entry between its label and its comment, with a flag for each miss.
fn rewrite_entry(note: Note, entry: Entry, options: Options, above: PlaneAbove?) -> Rewritten {
  spec owed = reach.check(entry, note.label, above, options.tolerance)
  claim result.text == note.with_shorthand(entry.written(options.declination)).bytes
    and result.flags == owed.flags
    and result.unchecked == owed.unchecked
    and result.replaces_rake == entry.lineations.any(noted => noted.is_rake)
    and result.effect == owed.effect

  verdict = reach.check(entry, note.label, above, options.tolerance)
  Rewritten {
    text: note.with_shorthand(entry.written(options.declination)).into_bytes(),
    flags: verdict.flags,
    unchecked: verdict.unchecked,
    replaces_rake: entry.lineations.any(noted => noted.is_rake),
    effect: verdict.effect,
  }
}

// Converts the text of a note that starts at this column, or fails with its first mistake. That's
// anything that isn't plain text, and otherwise one in its label, its shorthand or its comment, in
// that order.
fn convert(text: [u8], column: Size, options: Options, above: PlaneAbove?) -> Rewritten {
  proved require column + text.size <= 1 << 56

  // No flag is swallowed or changed on its way up, and a note without a mistake is converted.
  claim if notes.split(text, column) fails flag { fails flag }
  claim if notes.split(text, column) returns parts {
    if read_entry(parts, options, above) fails flag {
      fails flag
    } else if parts.comment is some(last) and comments.check(last.text, last.column) fails flag {
      fails flag
    } else if read_entry(parts, options, above) is some(parsed) {
      succeeds and result == rewrite_entry(parts, parsed, options, above)
    } else {
      succeeds and result == Rewritten { text, effect: if text.has('#') { :keeps } else { :ends } }
    }
  }

  // A measurement after a colon is never lost in a comment that starts as a station's name might.
  claim if succeeds
      and comment_of(text) is some(remark)
      and remark.bytes.decode_char(0) is some((first, _))
      and (unicode.is_letter(first) or unicode.is_digit(first))
      and remark.cut(':').1 is some(rest) {
    every plane: Plane? { not grammar.has_measurement(Tokens(rest, 1), options, plane) }
  }

  claim if succeeds { not result.text.has('\n') }
  claim if succeeds and result.text.starts_with("!") { text.starts_with("!") }

  note = notes.split(text, column)
  entry = read_entry(note, options, above)
  if note.comment is some(comment) { comments.check(comment.text, comment.column) }
  if entry is some(measured) { return rewrite_entry(note, measured, options, above) }
  Rewritten { text, effect: if note.comment is none { :ends } else { :keeps } }
}

pub fn rewrite(line: [u8], options: Options = Options {}, above: PlaneAbove? = none) -> Rewritten {
  // A flagged line can't be taken for a good one, nor a good one for a flagged one.
  claim result.text.starts_with("!") == not result.flags.is_empty()

  // No line can stop the run, unless the floats in a miss or a rake are out of range.
  claim never panics except [lineations.Lineation.miss, rakes.rounded_angle]
  claim terminates

  // One line in never gives two lines out.
  claim if not line.has('\n') { not result.text.has('\n') }

  // A line that can't be read is kept as it was. It may have held a plane, so it ends the reach of
  // the one above. Nothing but the mark is added to any line.
  spec note = note_of(line)
  spec column = margin(line) + 1
  claim if convert(note, column, options, above) fails flag {
    result.flags == [flag] and result.text == "! " + note and result.effect is :ends
  }

  claim if convert(note, column, options, above) returns plain {
    result.flags == plain.flags
      and result.unchecked == plain.unchecked
      and result.replaces_rake == plain.replaces_rake
      and result.effect == plain.effect
      and result.text == if plain.flags.is_empty() { plain.text } else { "! " + plain.text }
  }

  trimmed = line.trim_end()
  start = trimmed.skip(0, mark_chars)
  unmarked = trimmed[start..]
  prove unmarked == note and start + 1 == column
  converted = convert(unmarked, start + 1, options, above) catch flag {
    Rewritten { text: unmarked, flags: [flag], effect: :ends }
  }

  if converted.flags.is_empty() { return converted }
  Rewritten { ..converted, text: concat([mark, converted.text]) }
}

// The tokens of a note's shorthand. `column` is where the note starts in its line.
spec fn tokens_of(note: Str, column: Size) -> Tokens {
  require note.size <= Size.max_items(), column + note.size <= 1 << 56

  Tokens(shorthand_of(note).trim_end(), column + label_of(note).char_count())
}

// A declination never changes whether a line is flagged, its misses, or what it leaves in reach for
// the lines below. The only exception is a line with a T, which can't be read without one.
pub proof fn correcting_changes_no_verdict(
  note: [u8],
  column: Size,
  options: Options,
  above: PlaneAbove?,
) {
  require column + note.size <= 1 << 56

  spec uncorrected = option_lemmas.without_declination(options)
  claim if convert(note, column, uncorrected, above) succeeds {
    not (convert(note, column, options, above) fails)
  }

  claim if convert(note, column, uncorrected, above) returns plain
      and convert(note, column, options, above) returns corrected {
    corrected.flags == plain.flags
      and corrected.unchecked == plain.unchecked
      and corrected.effect == plain.effect
  }

  claim if convert(note, column, uncorrected, above) fails
      and convert(note, column, options, above) succeeds {
    is_utf8(note) and option_lemmas.has_true_bearing(tokens_of(note, column))
  }

  if is_utf8(note) {
    continued = reach.continued(label_of(note), above)?.plane
    option_lemmas.declination_changes_no_meaning(tokens_of(note, column), options, continued)
  }
}
