// Rewrites one line of a notebook. Lines don't depend on each other.
//
//   line = ["!"] [[label ":"] entry] ["#" comment]
import ./angles { Acute }
import ./flags { Flag }
import ./labels
import ./notation

// `text` has no line ending. It's bytes, because a line that isn't UTF-8 is kept as it was.
pub data Rewritten { text: List<u8>, flags: List<Flag> = [], unchecked: Size = 0 }

// A flagged line starts with this, so that it can't be taken for a good one. It's skipped when it's
// read, so a geologist can mend the output and run it through again.
const mark = "! "
const mark_chars = ascii_set("! \t")

// Control characters are refused so that a file with bare CRs can't pass for a single line.
fn plain_text(line: [u8], first_column: Int) -> Str {
  var at = 0, column = first_column
  while at < line.size {
    (char, size) = line.decode_char(at) else fail Flag { column, problem: :not_utf8 }
    if char < ' ' and char != '\t' { fail Flag { column, problem: :control_character } }
    at += size
    column += 1
  }

  line.utf8() else panic("every character was decoded")
}

// Returns the label with its colon, or "" if there's none, and then the rest.
fn split_label(text: Str) -> (Str, Str) {
  colon = text.find(':') else return ("", text)
  (text[..colon + 1], text[colon + 1..])
}

fn convert(line: [u8], column: Int, tolerance: Acute) -> Rewritten {
  (body, comment) = plain_text(line, column).cut('#')
  if body.chars.all(char => char.is_space()) { return Rewritten { text: line } }

  (label, shorthand) = split_label(body.trim_end())
  labels.check(label, column, shorthand)
  entry = notation.parse(shorthand, column + label.char_count())
  var text = if label.is_empty() { "{entry}" } else { "{label} {entry}" }
  if comment is some(remark) { text.add("  #{remark}") }
  Rewritten {
    text: text.into_bytes(),
    flags: entry.misses(tolerance),
    unchecked: entry.unchecked(),
  }
}

pub fn rewrite(line: [u8], tolerance: Acute) -> Rewritten {
  trimmed = line.trim_end()
  start = trimmed.skip(0, mark_chars)
  unmarked = trimmed[start..]
  converted = convert(unmarked, start + 1, tolerance) catch flag {
    Rewritten { text: unmarked, flags: [flag] }
  }

  if converted.flags.is_empty() { return converted }
  Rewritten { ..converted, text: concat([mark, converted.text]) }
}
