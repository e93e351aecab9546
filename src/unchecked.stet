// Counts the lineations that had no plane to be checked against, and says where they are.

const max_listed = 10

// Only the lines that will be listed are kept, so a long notebook takes no more memory.
pub type Unchecked { count: Int = 0, first_lines: List<Int> = [], has_more_lines: Bool = false }

pub fn Unchecked.new() -> Unchecked { Unchecked {} }

// Call this once for each line, in order.
pub fn Unchecked.add(edit self, line_number: Int, lineations: Size) {
  if lineations == 0 { return }
  @count += lineations
  if @first_lines.size < max_listed {
    @first_lines.push(line_number)
  } else {
    @has_more_lines = true
  }
}

// Returns none if every lineation was checked.
pub fn Unchecked.message(self) -> Text? {
  if @count == 0 { return none }
  noun = if @first_lines.size == 1 { "line" } else { "lines" }
  numbers = @first_lines.map(number => "{number}").join(", ")
  "{@count.with_noun("lineation", "lineations")} not checked, "
    + "with no plane on the same line or in reach above "
    + "({noun} {numbers}{if @has_more_lines { " and more" } else { "" }})"
}
