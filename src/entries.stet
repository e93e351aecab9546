// What one line of notes measures, and whether its lineations lie in its plane.
import ./angles { Acute }
import ./flags { Flag }
import ./lineations { Lineation }
import ./planes { Plane }

// A lineation, and the column of its L.
pub data Noted { lineation: Lineation, column: Int }

pub data Entry { plane: Plane?, lineations: List<Noted> }

// The lineations that have no plane to be checked against.
pub fn Entry.unchecked(self) -> Size {
  if @plane is none { @lineations.size } else { 0 }
}

pub fn Entry.misses(self, tolerance: Acute) -> List<Flag> {
  claim if @plane is none { result.is_empty() }

  // Each lineation that's too far out is flagged at its own column, with its miss, and no other is.
  claim if @plane is some(plane) {
    every noted in @lineations {
      if noted.lineation.miss(plane) > tolerance {
        result.has(Flag {
          column: noted.column,
          problem: :leaves_plane(noted.lineation.miss(plane), tolerance),
        })
      }
    }
  }

  claim if @plane is some(plane) {
    result.size == @lineations.count(noted => noted.lineation.miss(plane) > tolerance)
  }

  // Nobody is sent back to the outcrop over a miss that they said was acceptable.
  claim every flag in result { flag.problem is :leaves_plane(miss, _) and miss > tolerance }

  plane = @plane else return []
  var found = List<Flag>()
  for noted in @lineations {
    miss = noted.lineation.miss(plane)
    if miss > tolerance {
      found.push(Flag { column: noted.column, problem: :leaves_plane(miss, tolerance) })
    }
  }

  found
}

pub Entry is Shown {
  fn text(self) -> Text {
    // The plane comes first, and then every lineation, once and in the order that it was noted.
    spec lines = @lineations.map(noted => noted.lineation.text())
    claim result
      == if @plane is some(plane) { ([plane.text()] + lines).join(" ") } else { lines.join(" ") }

    claim not result.has('\n')

    var parts = List<Text>()
    if @plane is some(plane) { parts.push("{plane}") }
    for noted in @lineations { parts.push("{noted.lineation}") }
    parts.join(" ")
  }
}
