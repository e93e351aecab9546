// Counts what became of a notebook's lines, and words the messages that close a run.
import ./notebook { Rewritten }

const max_listed = 10

// A rake that's become an L no longer follows its plane if that's mended in the output.
pub const mending_warning = "outcrop: rakes are now L lines, so mend planes in your original notes"

// The lineations that had no plane to be checked against. Only the lines that will be listed are
// kept, so a long notebook takes no more memory.
type Unchecked { count: Int = 0, first_lines: List<Int> = [], has_more_lines: Bool = false }

fn Unchecked.add(edit self, line_number: Int, lineations: Size) {
  if lineations == 0 { return }
  @count += lineations
  if @first_lines.size < max_listed {
    @first_lines.push(line_number)
  } else {
    @has_more_lines = true
  }
}

fn Unchecked.message(self) -> Text {
  noun = if @first_lines.size == 1 { "line" } else { "lines" }
  numbers = @first_lines.map(number => "{number}").join(", ")
  "outcrop: {@count.with_noun("lineation", "lineations")} not checked, "
    + "with no plane on the same line or in reach above "
    + "({noun} {numbers}{if @has_more_lines { " and more" } else { "" }})"
}

pub type Tally {
  pub readonly lines: Int = 0,
  pub readonly flagged: Int = 0,
  pub readonly replaced_rake: Bool = false,
  unchecked: Unchecked = Unchecked {},
}

pub fn Tally.new() -> Tally { Tally {} }

// Call this once for each line, in order.
pub fn Tally.add(edit self, line: Rewritten) {
  @lines += 1
  if not line.flags.is_empty() { @flagged += 1 }
  if line.replaces_rake { @replaced_rake = true }
  @unchecked.add(@lines, line.unchecked)
}

// What a run that gets to the end has left to say, in order.
pub fn Tally.closing_messages(self) -> List<Text> {
  var messages = List<Text>()
  if @unchecked.count > 0 { messages.push(@unchecked.message()) }
  if @flagged == 0 { return messages }
  messages.push("outcrop: {@flagged.with_noun("line", "lines")} flagged")
  if @replaced_rake { messages.push(mending_warning) }
  messages
}
