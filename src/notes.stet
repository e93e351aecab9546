// Splits a note into its label, its shorthand and its comment, and puts it together again. A note
// is what's left of a line without its margin and the space at its end.
import ./flags { Flag }
import ./labels

// `text` is what follows the #, and `column` is where the # stands in its line.
pub data Comment { text: Str, column: Int }

pub data Note {
  label: Str,  // with its colon, or "" if there's none
  label_column: Size,
  shorthand: Str,
  shorthand_column: Size,
  comment: Comment?,
  has_entry: Bool,  // false if it's blank, or only a comment
}

// The parts of a note, for claims.
pub spec fn label_of(note: Str) -> Str { labels.split(note).0 }
pub spec fn shorthand_of(note: Str) -> Str { labels.split(note).1.cut('#').0 }
pub spec fn comment_of(note: Str) -> Str? { labels.split(note).1.cut('#').1 }

// Control characters are refused so that a file with bare CRs can't pass for a single line.
fn plain_text(line: [u8], first_column: Size) -> Str {
  proved require first_column + line.size <= 1 << 56
  claim never panics
  claim if succeeds { result.bytes == line }
  claim succeeds == (is_utf8(line) and every byte in line { byte >= ' ' or byte == '\t' })
  claim succeeds or fails Flag { problem: :not_utf8 | :control_character, .. }

  var at = 0, column = first_column
  while at < line.size {
    invariant is_utf8(line[..at])

    (char, size) = line.decode_char(at) else fail Flag { column, problem: :not_utf8 }
    if char < ' ' and char != '\t' { fail Flag { column, problem: :control_character } }
    at += size
    column += 1
  }

  line.utf8() else panic("every character was decoded")
}

// `column` is where the note starts in its line.
pub fn split(text: [u8], column: Size) -> Note {
  proved require column + text.size <= 1 << 56
  claim if plain_text(text, column) fails flag { fails flag } else { succeeds }

  // Each part has the column at which it stands.
  claim if succeeds {
    result.label == label_of(text)
      and result.label_column == column
      and result.shorthand == shorthand_of(text).trim_end()
      and result.shorthand_column == column + label_of(text).char_count()
      and result.comment?.text == comment_of(text)
  }

  claim if succeeds and result.comment is some(comment) {
    comment.column == result.shorthand_column + shorthand_of(text).char_count()
  }

  claim if succeeds {
    result.has_entry
      == not (label_of(text).is_empty() and shorthand_of(text).chars.all(char => char.is_space()))
  }

  (label, rest) = labels.split(plain_text(text, column))
  (body, remark) = rest.cut('#')
  shorthand_column = column + label.char_count()
  Note {
    label,
    label_column: column,
    shorthand: body.trim_end(),
    shorthand_column,
    comment: if remark is some(found) {
      Comment { text: found, column: shorthand_column + body.char_count() }
    } else {
      none
    },
    has_entry: not (label.is_empty() and body.chars.all(char => char.is_space())),
  }
}

// The note with this text in place of its shorthand.
pub fn Note.with_shorthand(self, take shorthand: Text) -> Text {
  claim result.bytes
    == (if @label.is_empty() { shorthand.bytes } else { @label.bytes + " " + shorthand.bytes })
      + if @comment is some(comment) { "  #" + comment.text.bytes } else { [] }

  var text = if @label.is_empty() { shorthand } else { "{@label} {shorthand}" }
  if @comment is some(comment) { text.add("  #{comment.text}") }
  text
}
