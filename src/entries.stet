// What one line of notes measures, and whether its lineations lie in its plane.
import ./angles { Acute }
import ./declinations { Declination }
import ./flags { Flag }
import ./lineations { Lineation }
import ./planes { Plane }

// A lineation, and the column of its L, or of its word if it was written as a rake.
pub data Noted { lineation: Lineation, column: Int, is_rake: Bool = false }

pub data Entry { plane: Plane?, lineations: List<Noted> }

// `plane_line` is the number of the plane's line, if that isn't the lineations' own.
pub fn misses(measured: [Noted], plane: Plane, tolerance: Acute, plane_line: Int?) -> List<Flag> {
  // Each lineation that's too far out is flagged at its own column, with its miss, and no other is.
  claim every noted in measured {
    if noted.lineation.miss(plane) > tolerance {
      result.has(Flag {
        column: noted.column,
        problem: :leaves_plane(noted.lineation.miss(plane), tolerance, plane_line),
      })
    }
  }

  claim result.size == measured.count(noted => noted.lineation.miss(plane) > tolerance)

  // Nobody is sent back to the outcrop over a miss that they said was acceptable.
  claim every flag in result {
    flag.problem is :leaves_plane(miss, _, _) and miss > tolerance
  }

  var found = List<Flag>()
  for noted in measured {
    miss = noted.lineation.miss(plane)
    if miss > tolerance {
      found.push(Flag { column: noted.column, problem: :leaves_plane(miss, tolerance, plane_line) })
    }
  }

  found
}

pub fn Entry.written(self, declination: Declination?) -> Text {
  // The plane comes first, and then every lineation, once and in the order that it was noted.
  spec lines = @lineations.map(noted => noted.lineation.written(declination))
  claim result
    == if @plane is some(plane) {
      ([plane.written(declination)] + lines).join(" ")
    } else {
      lines.join(" ")
    }

  claim not result.has('\n')

  var text = if @plane is some(plane) { plane.written(declination) } else { "" }
  for noted in @lineations {
    if text.is_empty() {
      text = noted.lineation.written(declination)
    } else {
      text.add(" {noted.lineation.written(declination)}")
    }
  }

  text
}
