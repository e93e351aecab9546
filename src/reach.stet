// Decides which plane a line's lineations are checked against. A plane reaches down from its own
// line, over comments and the lines of lineations that continue it, until any other line ends that.
import ./angles { Acute }
import ./entries { Entry, misses }
import ./flags { Flag }
import ./planes { Plane }

// The plane that's in reach. `label` has its colon and any quotes, or is "" if the line had none.
pub data PlaneAbove { plane: Plane, label: Text, line_number: Int }

// What a line does to the plane in reach.
pub type Effect = starts(plane: Plane, label: Text) | keeps | ends

pub fn apply(edit above: PlaneAbove?, take effect: Effect, line_number: Int) {
  match take effect {
    :starts(plane, label) => above = PlaneAbove { plane, label, line_number }
    :keeps => {}
    :ends => above = none
  }
}

pub data Verdict { flags: List<Flag> = [], unchecked: Size = 0, effect: Effect }

pub fn check(entry: Entry, label: Str, above: PlaneAbove?, tolerance: Acute) -> Verdict {
  // A line's own plane always comes first, and is the next one in reach, even if it's missed.
  claim if entry.plane is some(own) {
    result.flags == misses(entry.lineations, own, tolerance, none)
      and result.unchecked == 0
      and result.effect == :starts(own, label)
  }

  claim if entry.plane is none {
    match above {
      some(stated) if label == "" or label == stated.label => result.flags
          == misses(entry.lineations, stated.plane, tolerance, stated.line_number)
        and result.unchecked == 0
        and result.effect is :keeps
      else => result.flags.is_empty()
        and result.unchecked == entry.lineations.size
        and result.effect is :ends
    }
  }

  if entry.plane is some(plane) {
    found = misses(entry.lineations, plane, tolerance, none)
    return Verdict { flags: found, effect: :starts(plane, label) }
  }

  if above is some(stated) and (label.is_empty() or label == stated.label) {
    found = misses(entry.lineations, stated.plane, tolerance, stated.line_number)
    return Verdict { flags: found, effect: :keeps }
  }

  Verdict { unchecked: entry.lineations.size, effect: :ends }
}
