// Runs the command on drawn notebooks of stations, and compares it with a model of a plane's reach.
import server/scenarios { CommandResult, run_command }
import ../main { not_checked, run_twice, with_notes }

table Station | label: Str {
  unlabeled   | ""
  numbered    | "#3: "
  quoted      | `"#3": `
}

// Every plane and lineation here goes down toward 120, so a miss is the plunge less the dip.
type Slope = Int where 40 <= it <= 55
type Row = plane(Station, Slope) | lineation(Station, Slope) | comment | blank | along_strike
type Rows = List<Row> where it.size <= 12

// Looks up the page from a lineation for its plane, and returns that line's number and its dip.
fn plane_for(station: Station, above: [Row]) -> (Int, Slope)? {
  var stations: List<Station> = [station]
  for index, row in reverse above {
    match row {
      :plane(own, dip) => {
        is_continued = stations.all(below => below is :unlabeled or below == own)
        return if is_continued { (index + 1, dip) } else { none }
      }
      :lineation(between, _) => stations.push(between)
      :comment => {}
      :blank | :along_strike => return none
    }
  }

  none
}

// Reads back the line numbers that end the count of unchecked lineations.
fn unchecked_lines(result: CommandResult) -> List<Int> {
  list = result.stderr.cut_text(not_checked).1 else return []
  list.cut(')').0.words().filter_map(word => word.trim_suffix(",").to_int())
}

test "each drawn lineation is checked against just the plane that reaches it" (rows: Rows)
    with scenarios {
  var notes = "", stdout = "", misses = List<Text>(), unchecked = List<Int>()
  for index, row in rows {
    (note, converted) = match row {
      :plane(station, dip) => ("{station.label}N30E {dip}S", "{station.label}{dip}/120")
      :lineation(station, plunge) => {
        if plane_for(station, rows[..index]) is some((line_number, dip)) {
          miss = (plunge - dip).abs()
          if miss > 5 {
            stdout.add("! ")
            misses.push(
              "notes:{index + 1}:{station.label.size + 1}: this lineation leaves its plane by "
                + "{miss}°, and the tolerance is 5° (the plane is on line {line_number})"
            )
          }
        } else {
          unchecked.push(index + 1)
        }

        ("{station.label}L S60E {plunge}", "{station.label}L 120 {plunge}")
      }
      :comment => (" # 3: flat", "# 3: flat")
      :blank => (" ", "")
      :along_strike => ("N30E 45NE", "! N30E 45NE")
    }

    notes.add("{note}\n")
    stdout.add("{converted}\n")
  }

  with_notes(notes, () => {
    result = run_twice("")
    expect result.stdout == stdout
    expect result.exit_code == if stdout.has('!') { 1 } else { 0 }
    reported = result.stderr.lines().filter(line => line.contains("leaves its plane"))
    expect reported.map(line => copy line) == misses
    expect result.stderr.contains("not checked") == (unchecked.size > 0)
    expect result.stderr.contains("outcrop: {unchecked.size} lineation") == (unchecked.size > 0)
    expect unchecked_lines(result) == unchecked.first_items(10)
  })
}

test "any number of lines with unchecked lineations are listed, up to ten" with scenarios {
  is_spaced = each(false, true)
  has_two = each(false, true)
  with_notes("", () => {
    for size in 1..=13 {
      row = (if is_spaced { "# wet\n" } else { "" })
        + (if has_two { "L 1 2 L 3 4\n" } else { "L 1 2\n" })
      result = run_command("", input: row.repeat(size))
      expect result.exit_code == 0
      expect result.stderr.starts_with("outcrop: {size * (1 + Int(has_two))} lineation")
      expect unchecked_lines(result)
        == List.filled_by(min(size, 10), index => (index + 1) * (1 + Int(is_spaced)))
      expect result.stderr.contains(if size == 1 { "above (line " } else { "above (lines " })
      expect result.stderr.ends_with(" and more)\n") == (size > 10)
    }
  })
}
