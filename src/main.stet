// outcrop [--tolerance DEGREES] [FILE]
//
// Writes the converted notes to standard output, a line at a time, and the flags to standard error.
import cli
import io
import printf
import ./angles { Acute }
import ./notebook

// Rewrites geologists' notes on planes and lineations in one convention, and flags impossible ones.
data Options {
  file: cli.FileOrDash?,  // the notes, or else standard input
  tolerance: Acute = 5,   // how far a lineation may leave its plane
}

Options is cli.Cli { file as "FILE", tolerance as "-t --tolerance DEGREES" }

data Tally { lines: Int = 0, flagged: Int = 0, unchecked: Int = 0 }

fn source_name(file: cli.FileOrDash?) -> Text {
  if file is some(named) and named.path() is not none {
    printf.replace_control_chars(named.text())
  } else {
    "<stdin>"
  }
}

fn convert_notes(options: Options) -> Tally {
  name = source_name(options.file)
  var tally = Tally {}
  io.with_stdout(add => io.reader_or_stdin(options.file?.path()).each_line(line => {
    tally.lines += 1
    rewritten = notebook.rewrite(line, options.tolerance)
    add(rewritten.text)
    add("\n")
    tally.unchecked += rewritten.unchecked
    if not rewritten.flags.is_empty() { tally.flagged += 1 }
    for flag in rewritten.flags {
      io.print_error("{name}:{tally.lines}:{flag.column}: {flag.problem.message()}")
    }
  }))

  tally
}

fn main() -> u8 {
  options = cli.read<Options>("outcrop") catch e { return cli.report(e) }
  tally = convert_notes(options) catch e { return io.report(2, "outcrop: {e}") }
  if tally.unchecked > 0 {
    count = tally.unchecked.with_noun("lineation", "lineations")
    io.print_error("outcrop: {count} not checked, with no plane on the same line")
  }

  if tally.flagged == 0 { return 0 }
  io.print_error("outcrop: {tally.flagged.with_noun("line", "lines")} flagged")
  1
}
