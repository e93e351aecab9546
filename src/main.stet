// outcrop [FILE]
//
// Writes the converted notes to standard output, a line at a time, and the flags to standard error.
import cli
import io
import printf
import ./notebook

// Rewrites geologists' notes on planes as dip/bearing, and flags those that are impossible.
data Options {
  file: cli.FileOrDash?,  // the notes, or else standard input
}

Options is cli.Cli { file as "FILE" }

data Tally { lines: Int = 0, flagged: Int = 0 }

fn source_name(file: cli.FileOrDash?) -> Text {
  if file is some(named) and named.path() is not none {
    printf.replace_control_chars(named.text())
  } else {
    "<stdin>"
  }
}

fn convert_notes(options: Options) -> Tally {
  name = source_name(options.file)
  var tally = Tally {}
  io.with_stdout(add => io.reader_or_stdin(options.file?.path()).each_line(line => {
    tally.lines += 1
    rewritten = notebook.rewrite(line)
    add(rewritten.text)
    add("\n")
    if not rewritten.flags.is_empty() { tally.flagged += 1 }
    for flag in rewritten.flags {
      io.print_error("{name}:{tally.lines}:{flag.column}: {flag.problem.message()}")
    }
  }))

  tally
}

fn main() -> u8 {
  options = cli.read<Options>("outcrop") catch e { return cli.report(e) }
  tally = convert_notes(options) catch e { return io.report(2, "outcrop: {e}") }
  if tally.flagged == 0 { return 0 }
  io.print_error("outcrop: {tally.flagged.with_noun("line", "lines")} flagged")
  1
}
