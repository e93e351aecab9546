// Decides which plane a line's lineations are checked against. A plane reaches down from its own
// line, over comments and the lines of lineations that continue it, until any other line ends that.
import ./angles { Acute }
import ./entries { Entry, misses }
import ./flags { Flag }
import ./planes { Plane }

// The plane that's in reach. `label` has its colon and any quotes, or is "" if the line had none.
pub data PlaneAbove { plane: Plane, label: Text, line_number: Int }

// What a line does to the plane in reach.
pub type Effect = starts(plane: Plane, label: Text) | keeps | ends

// The plane that's in reach after the line with this effect and this number.
pub fn after_line(take above: PlaneAbove?, take effect: Effect, line_number: Int) -> PlaneAbove? {
  // A plane is never in reach past a line that didn't keep it, so it can't come back.
  claim if result is some(stated) and stated.line_number != line_number { effect is :keeps }
  claim if effect is :keeps { result == above }
  claim if effect is :ends { result is none }
  claim if effect is :starts(plane, label) { result == PlaneAbove { plane, label, line_number } }

  match take effect {
    :starts(plane, label) => PlaneAbove { plane, label, line_number }
    :keeps => above
    :ends => none
  }
}

// The plane that a line with this label continues, if it has no plane of its own.
pub fn continued(label: Str, above: PlaneAbove?) -> read PlaneAbove? {
  claim result
    == if above is some(stated) and (label == "" or label == stated.label) { above } else { none }

  if above is some(stated) and (label.is_empty() or label == stated.label) { stated } else { none }
}

pub data Verdict { flags: List<Flag> = [], unchecked: Size = 0, effect: Effect }

pub fn check(entry: Entry, label: Str, above: PlaneAbove?, tolerance: Acute) -> Verdict {
  // A line's own plane always comes first, and is the next one in reach, even if it's missed.
  claim if entry.plane is some(own) {
    result.flags == misses(entry.lineations, own, tolerance, none)
      and result.unchecked == 0
      and result.effect == :starts(own, label)
  }

  // Lineations that continue a plane get the same check as on its line. Any others get none.
  claim if entry.plane is none {
    if above is some(stated) and (label == "" or label == stated.label) {
      result.flags == misses(entry.lineations, stated.plane, tolerance, stated.line_number)
        and result.unchecked == 0
        and result.effect is :keeps
    } else {
      result.flags == [] and result.unchecked == entry.lineations.size and result.effect is :ends
    }
  }

  if entry.plane is some(plane) {
    found = misses(entry.lineations, plane, tolerance, none)
    return Verdict { flags: found, effect: :starts(plane, label) }
  }

  if continued(label, above) is some(stated) {
    found = misses(entry.lineations, stated.plane, tolerance, stated.line_number)
    return Verdict { flags: found, effect: :keeps }
  }

  Verdict { unchecked: entry.lineations.size, effect: :ends }
}
