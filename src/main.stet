// outcrop [--tolerance DEGREES] [--right-hand] [--declination DEGREES] [FILE]
//
// Writes the converted notes to standard output, a line at a time, and the flags to standard error.
import cli
import io
import printf
import ./angles { Acute }
import ./declinations { Declination }
import ./flags { Flag }
import ./notebook
import ./options { Options, default_tolerance }
import ./reach { PlaneAbove }
import ./tallies { Tally, mending_warning }

// Rewrites geologists' notes on planes and lineations in one convention, and flags impossible ones.
data Arguments {
  file: cli.FileOrDash?,  // the notes, or else standard input
  tolerance: Acute = default_tolerance,  // how far a lineation may leave its plane
  right_hand: Bool,  // a plane dips toward its strike plus 90°, as 030/45 does toward 120
  // correct bearings to true north: 12E adds 12°, and 3.5W takes 3.5° off
  declination: Declination?,
}

Arguments is cli.Cli {
  file as "FILE", tolerance as "-t --tolerance DEGREES", declination as "--declination DEGREES"
}

fn Arguments.options(self) -> Options {
  Options { tolerance: @tolerance, right_hand: @right_hand, declination: @declination }
}

const byte_order_mark = "\u{feff}"

fn source_name(file: cli.FileOrDash?) -> Text {
  if file is some(named) and named.path() is not none {
    printf.replace_control_chars(named.text())
  } else {
    "<stdin>"
  }
}

fn print_flags(name: Str, line_number: Int, found: [Flag]) {
  claim every flag in found {
    any io.print_error(text) returned _ {
      text == "{name}:{line_number}:{flag.column}: {flag.problem.message()}"
    }
  }

  claim io.print_error.calls.size == found.size

  for flag in found {
    io.print_error("{name}:{line_number}:{flag.column}: {flag.problem.message()}")
  }
}

fn write_line(line_number: Int, text: [u8], add: fn([u8]) fails io.Error) {
  // A second run drops a byte-order mark from the start, and that mustn't be part of a label.
  if line_number == 1 and text.starts_with(byte_order_mark) { add(byte_order_mark) }
  add(text)
  add("\n")
}

// Whether no line has been flagged so far.
spec fn is_clean() -> Bool {
  every notebook.rewrite returned rewritten { rewritten.flags.is_empty() }
}

spec fn has_replaced_rake() -> Bool {
  any notebook.rewrite returned rewritten { rewritten.replaces_rake }
}

fn convert_lines(file: cli.FileOrDash?, options: Options, add: fn([u8]) fails io.Error) -> Tally {
  // Each line is rewritten, written and reported once, in that order and under its own number.
  claim before write_line(line_number, text, _) {
    line_number == notebook.rewrite.calls.size
      and write_line.calls.size + 1 == line_number
      and last notebook.rewrite returned latest
      and text == latest.text
  }

  claim before print_flags(_, line_number, found) {
    line_number == notebook.rewrite.calls.size
      and print_flags.calls.size + 1 == line_number
      and last notebook.rewrite returned latest
      and found == latest.flags
  }

  claim if succeeds {
    write_line.calls.size == notebook.rewrite.calls.size
      and print_flags.calls.size == notebook.rewrite.calls.size
  }

  claim if succeeds { (result.flagged == 0) == is_clean() }
  claim if succeeds { result.replaced_rake == has_replaced_rake() }

  // The first line has no plane in reach, and each other has just what the line before it left.
  claim before notebook.rewrite(above: given) {
    if notebook.rewrite.calls.size == 0 {
      given is none
    } else {
      last notebook.rewrite(above: earlier) returned latest
        and given == reach.after_line(earlier, latest.effect, notebook.rewrite.calls.size)
    }
  }

  name = source_name(file)
  var tally = Tally(), above: PlaneAbove? = none
  io.reader_or_stdin(file?.path()).each_line(line => {
    claim if succeeds {
      any notebook.rewrite(line: given) returned _ { given == line }
    }

    rewritten = notebook.rewrite(line, options, above)
    tally.add(rewritten)
    write_line(tally.lines, rewritten.text, add)
    print_flags(name, tally.lines, rewritten.flags)
    above = reach.after_line(above, rewritten.effect, tally.lines)
  })

  tally
}

fn convert_notes(arguments: Arguments) -> Tally {
  var tally = Tally()
  io.with_stdout(add => {
    tally = convert_lines(arguments.file, arguments.options(), add)
  })

  tally
}

fn main() -> u8 {
  // A run with a flag never looks like a success, even if it's cut short.
  claim if result == 0 { is_clean() }
  claim if convert_notes returned _ {
    result == if is_clean() { 0 } else { 1 }
  }

  // Nor does one that couldn't read to the end of the notes, or lost some of its output.
  claim result == 2
    or cli.read<Arguments> failed
    or (io.Reader.each_line returned _ and io.with_stdout returned _)

  // A run that leaves something to mend, and has replaced a rake, ends with the warning.
  claim not (result == 1 and has_replaced_rake())
    or (last io.print_error(text) returned _ and text == mending_warning)

  // Every line is held to the tolerance that the user gave, and to the right-hand rule just if
  // they declared it. It's corrected by just the declination that they gave, if any.
  claim before notebook.rewrite(options: used) {
    any cli.read<Arguments> returned given {
      used.tolerance == given.tolerance
        and used.right_hand == given.right_hand
        and used.declination == given.declination
    }
  }

  arguments = cli.read<Arguments>("outcrop") catch e { return cli.report(e) }
  tally = convert_notes(arguments) catch e { return io.report(2, "outcrop: {e}") }
  for message in tally.closing_messages() { io.print_error(message) }
  if tally.flagged == 0 { 0 } else { 1 }
}
