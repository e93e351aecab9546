// Runs the command on notebooks of drawn samples, whose angles and notation can be anything.
import server/scenarios { CommandResult, run_command }
import ../angles { Acute, Bearing }
import ../declinations { Declination }
import ../main { run_twice, with_notes }
import ../samples { Sample, quarter, shortest }

type Line = sample(Sample) | blank | steep(Sample)
type Lines = List<Line> where it.size <= 8

test "a drawn notebook gives just the lines, flags and exit code that it should" (
  lines: Lines,
  tolerance: Acute,
  declination: Declination,
) with scenarios {
  east = each<Int?>(none, declination.east.units)
  allowed = shortest(tolerance.units, 1)
  var notes = "", stdout = "", stderr = "", flagged = 0
  for index, line in lines {
    match line {
      :blank => {}
      :sample(sample) => {
        misses = sample.misses(tolerance)
        notes.add(sample.line())
        if not misses.is_empty() {
          stdout.add("! ")
          flagged += 1
        }

        stdout.add(sample.converted(east))
        for miss in misses {
          stderr.add(
            "notes:{index + 1}:{miss.column}: this lineation leaves its plane by "
              + "{shortest(miss.units, 1)}°, and the tolerance is {allowed}°\n"
          )
        }
      }
      :steep(sample) => {
        notes.add("{sample.before(0)}91/120")
        stdout.add("! {sample.label?.text else ""}91/120")
        stderr.add("notes:{index + 1}:{sample.column(0)}: a dip can't be more than 90°\n")
        flagged += 1
      }
    }

    notes.add("\n")
    stdout.add("\n")
  }

  if flagged > 0 {
    stderr.add("outcrop: {flagged} line{if flagged > 1 { "s" } else { "" }} flagged\n")
  }

  option = if east is none { "" } else { "--declination {declination}" }
  with_notes(notes, () => {
    expect run_twice("-t {allowed} {option}")
      == CommandResult { exit_code: if flagged > 0 { 1 } else { 0 }, stdout, stderr }
  })
}

// The messages about misses, without their lines and columns.
fn miss_messages(result: CommandResult) -> List<Text> {
  result.stderr.lines().filter_map(line => copy try line.cut_text(": this lineation").1)
}

test "lineations get the same misses on their plane's line as below it" (
  drawn: Sample,
  trend: Bearing,
  tolerance: Acute,
) with scenarios {
  plane = Sample { ..drawn, plunges: [], has_comment: false }.line()
  lineations = drawn.plunges.map(plunge => " L {trend} {plunge}")
  with_notes("", () => {
    beside = run_command("-t {tolerance}", input: plane + lineations.join(""))
    for gap in ["", "\n", "\n# wet\n{drawn.label?.text else ""}"] {
      below = run_command("-t {tolerance}", input: "{plane}\n{lineations.join(gap)}")
      expect below.exit_code == beside.exit_code and not below.stderr.contains("not checked")
      expect miss_messages(below)
        == miss_messages(beside).map(message => "{message} (the plane is on line 1)")
    }
  })
}

test "a drawn rake is the same however it and its plane are written, beside it or below" (
  drawn: Sample,
  rake: Acute,
) with scenarios {
  // A flat plane has no rakes, and a vertical one has no end to measure from without letters.
  dip = max(drawn.dip, 0.01)
  first_end = (drawn.direction.units + 27_000) % 36_000
  second_end = (drawn.direction.units + 9000) % 36_000
  planes = [
    Sample { ..drawn, dip, plunges: [], has_comment: false, uses_far_end: false }.line(),
    "{dip}/{shortest(drawn.direction.units, 3)}",
    "{shortest(first_end, 3)}/{dip}",
  ]

  var near: List<Text> = ["R {rake}{quarter(first_end)}"]
  var far: List<Text> = ["R {rake}{quarter(second_end)}"]
  if dip < 90 {
    near.push("rake {rake}")
    far.push("pitch {180 - rake}")
  }

  with_notes("", () => {
    for spellings in [near, far] {
      notes = planes
        .flat_map(plane => spellings.map(written => "{plane} {written}\n{written}\n"))
        .join("")
      result = run_command("--right-hand -t 0.01", input: notes)
      expect result.exit_code == 0 and result.stderr == ""
      lineations = result.stdout.lines().map(line => line.cut_text("L ").1)
      expect lineations[0] is not none and lineations.all(found => found == lineations[0])
    }
  })
}
