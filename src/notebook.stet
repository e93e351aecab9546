// Rewrites one line of a notebook. All that it needs from the lines above is the plane in reach.
//
//   line = ["!"] [[label ":"] entry] ["#" comment]
import unicode
import ./comments
import ./flags { Flag }
import ./grammar
import ./labels
import ./lineations
import ./notation
import ./option_lemmas
import ./options { Options }
import ./planes { Plane }
import ./rakes
import ./reach { Effect, PlaneAbove }
import ./tokens { Tokens }

// `text` has no line ending. It's bytes, because a line that isn't UTF-8 is kept as it was.
pub data Rewritten {
  text: List<u8>,
  flags: List<Flag> = [],
  unchecked: Size = 0,
  replaces_rake: Bool = false,  // whether `text` has an L where the notes had a rake
  effect: Effect,
}

// A flagged line starts with this, so that it can't be taken for a good one. It's skipped when it's
// read, so a geologist can mend the output and run it through again.
const mark = "! "
const mark_chars = ascii_set("! \t")

// The parts of a line, for the claims below. Its margin is its indentation and any old marks.
spec fn margin(line: [u8]) -> Int { line.trim_end().skip(0, ascii_set("! \t")) }
spec fn note_of(line: [u8]) -> [u8] { line.trim_end()[margin(line)..] }
spec fn label_of(note: Str) -> Str { labels.split(note).0 }
spec fn shorthand_of(note: Str) -> Str { labels.split(note).1.cut('#').0 }
spec fn comment_of(note: Str) -> Str? { labels.split(note).1.cut('#').1 }

// The note with this text in place of its shorthand.
spec fn with_shorthand(note: Str, text: [u8]) -> [u8] {
  label = label_of(note).bytes
  (if label.is_empty() { text } else { label + " " + text })
    + if comment_of(note) is some(remark) { "  #" + remark.bytes } else { [] }
}

// Control characters are refused so that a file with bare CRs can't pass for a single line.
fn plain_text(line: [u8], first_column: Size) -> Str {
  proved require first_column + line.size <= 1 << 56
  claim never panics
  claim if succeeds { result.bytes == line }
  claim succeeds == (is_utf8(line) and every byte in line { byte >= ' ' or byte == '\t' })
  claim succeeds or fails Flag { problem: :not_utf8 | :control_character, .. }

  var at = 0, column = first_column
  while at < line.size {
    invariant is_utf8(line[..at])

    (char, size) = line.decode_char(at) else fail Flag { column, problem: :not_utf8 }
    if char < ' ' and char != '\t' { fail Flag { column, problem: :control_character } }
    at += size
    column += 1
  }

  line.utf8() else panic("every character was decoded")
}

fn convert(line: [u8], column: Size, options: Options, above: PlaneAbove?) -> Rewritten {
  proved require column + line.size <= 1 << 56

  spec name = label_of(line)
  spec written = shorthand_of(line).trim_end()
  spec is_blank = plain_text(line, column) succeeds
    and name.is_empty()
    and shorthand_of(line).chars.all(char => char.is_space())
  spec has_entry = plain_text(line, column) succeeds and not is_blank
  spec is_repeated = above is some(stated) and name == stated.label
  spec in_reach = reach.continued(name, above)?.plane
  spec is_parsed = has_entry and (is_repeated or labels.check(name, column, written) succeeds)
  spec entry_column = column + name.char_count()
  spec hash_column = entry_column + shorthand_of(line).char_count()
  spec comment_passes = plain_text(line, column) succeeds
    and if comment_of(line) is some(remark) { comments.check(remark, hash_column) succeeds }

  // No flag is swallowed or changed on its way up.
  claim if plain_text(line, column) fails flag { fails flag }
  claim if has_entry and not is_repeated and labels.check(name, column, written) fails flag {
    fails flag
  }

  claim if is_parsed and notation.parse(written, entry_column, options, in_reach) fails flag {
    fails flag
  }

  // The comment comes last, so it's flagged only if nothing before it is a mistake.
  claim if (is_blank
        or (is_parsed and notation.parse(written, entry_column, options, in_reach) succeeds))
      and comment_of(line) is some(remark)
      and comments.check(remark, hash_column) fails flag {
    fails flag
  }

  // A measurement after a colon is never lost in a comment that starts as a station's name might.
  claim if succeeds
      and comment_of(line) is some(remark)
      and remark.bytes.decode_char(0) is some((first, _))
      and (unicode.is_letter(first) or unicode.is_digit(first))
      and remark.cut(':').1 is some(rest) {
    every plane: Plane? { not grammar.has_measurement(Tokens(rest, 1), options, plane) }
  }

  // An entry is written out between its label and its comment, with a flag for each miss.
  claim if is_parsed
      and comment_passes
      and notation.parse(written, entry_column, options, in_reach) returns parsed {
    verdict = reach.check(parsed, name, above, options.tolerance)
    succeeds
      and result.text == with_shorthand(line, parsed.written(options.declination))
      and result.flags == verdict.flags
      and result.unchecked == verdict.unchecked
      and result.replaces_rake == parsed.lineations.any(noted => noted.is_rake)
      and result.effect == verdict.effect
  }

  claim if is_blank and comment_passes {
    succeeds and result.text == line and result.flags.is_empty()
  }

  claim if is_blank and comment_passes {
    succeeds and result.effect == if line.has('#') { :keeps } else { :ends }
  }

  claim if succeeds { not result.text.has('\n') }
  claim if succeeds and result.text.starts_with("!") { line.starts_with("!") }

  (label, rest) = labels.split(plain_text(line, column))
  (body, comment) = rest.cut('#')
  if label.is_empty() and body.chars.all(char => char.is_space()) {
    remark = comment else return Rewritten { text: line, effect: :ends }
    comments.check(remark, column + body.char_count())
    return Rewritten { text: line, effect: :keeps }
  }

  shorthand = body.trim_end()

  // A label that passed as a name on its plane's line is still one below it.
  continued = reach.continued(label, above)
  if continued is none { labels.check(label, column, shorthand) }
  entry = notation.parse(shorthand, column + label.char_count(), options, continued?.plane)
  var text = entry.written(options.declination)
  if not label.is_empty() { text = "{label} {text}" }
  if comment is some(remark) {
    comments.check(remark, column + label.char_count() + body.char_count())
    text.add("  #{remark}")
  }

  verdict = reach.check(entry, label, above, options.tolerance)
  Rewritten {
    text: text.into_bytes(),
    flags: verdict.flags,
    unchecked: verdict.unchecked,
    replaces_rake: entry.lineations.any(noted => noted.is_rake),
    effect: verdict.effect,
  }
}

pub fn rewrite(line: [u8], options: Options = Options {}, above: PlaneAbove? = none) -> Rewritten {
  // A flagged line can't be taken for a good one, nor a good one for a flagged one.
  claim result.text.starts_with("!") == not result.flags.is_empty()

  // No line can stop the run, unless the floats in a miss or a rake are out of range.
  claim never panics except [lineations.Lineation.miss, rakes.rounded_angle]
  claim terminates

  // One line in never gives two lines out.
  claim if not line.has('\n') { not result.text.has('\n') }

  // A line that can't be read is kept as it was. It may have held a plane, so it ends the reach of
  // the one above. Nothing but the mark is added to any line.
  spec note = note_of(line)
  spec column = margin(line) + 1
  claim if convert(note, column, options, above) fails flag {
    result.flags == [flag] and result.text == "! " + note and result.effect is :ends
  }

  claim if convert(note, column, options, above) returns plain {
    result.flags == plain.flags
      and result.unchecked == plain.unchecked
      and result.replaces_rake == plain.replaces_rake
      and result.effect == plain.effect
      and result.text == if plain.flags.is_empty() { plain.text } else { "! " + plain.text }
  }

  trimmed = line.trim_end()
  start = trimmed.skip(0, mark_chars)
  unmarked = trimmed[start..]
  prove unmarked == note and start + 1 == column
  converted = convert(unmarked, start + 1, options, above) catch flag {
    Rewritten { text: unmarked, flags: [flag], effect: :ends }
  }

  if converted.flags.is_empty() { return converted }
  Rewritten { ..converted, text: concat([mark, converted.text]) }
}

// The tokens of a note's shorthand. `column` is where the note starts in its line.
spec fn tokens_of(note: Str, column: Size) -> Tokens {
  require note.size <= Size.max_items(), column + note.size <= 1 << 56

  Tokens(shorthand_of(note).trim_end(), column + label_of(note).char_count())
}

// A declination never changes whether a line is flagged, its misses, or what it leaves in reach for
// the lines below. The only exception is a line with a T, which can't be read without one.
pub proof fn correcting_changes_no_verdict(
  note: [u8],
  column: Size,
  options: Options,
  above: PlaneAbove?,
) {
  require column + note.size <= 1 << 56

  spec uncorrected = option_lemmas.without_declination(options)
  claim if convert(note, column, uncorrected, above) succeeds {
    not (convert(note, column, options, above) fails)
  }

  claim if convert(note, column, uncorrected, above) returns plain
      and convert(note, column, options, above) returns corrected {
    corrected.flags == plain.flags
      and corrected.unchecked == plain.unchecked
      and corrected.effect == plain.effect
  }

  claim if convert(note, column, uncorrected, above) fails
      and convert(note, column, options, above) succeeds {
    is_utf8(note) and option_lemmas.has_true_bearing(tokens_of(note, column))
  }

  if is_utf8(note) {
    in_reach = reach.continued(label_of(note), above)?.plane
    option_lemmas.declination_changes_no_meaning(tokens_of(note, column), options, in_reach)
  }
}
