# Notes

## Open questions about the spec
- **Is a lineation's "stated plane" ever on another line?** Here it's only the plane on the same
  line. A lineation by itself is converted, and the run says how many went unchecked. So `45/120`
  with `L 300 45` on the next line exits with 0, though they're 90° apart. The alternatives are to
  check it against the plane above, or to flag it.
- **When is part of a label a measurement?** A label isn't converted or checked, so one that holds
  the shape of a plane or a lineation is flagged, even if its angles are out of range. That also
  flags `Sample 12/3:` and `Stop 101 2:`, which could be planes. It lets through a date such as
  `6/1/2027`, and two bare numbers as in `Stop 3, 15 m:`, unless the second is 0 or 90. `flat` and
  `horizontal` count when the line's lineations have no other plane, or when a comma or a semicolon
  follows and no word or hyphen comes before, as in `S0 flat, S1: 45/120`. So `Mud flat, bed 2:`
  passes as a place, but so does `bedding flat, cleavage:`, and `Flat, north end:` is flagged.
- **Should a label be searched for shorthand that the grammar doesn't have?** It isn't, so
  `030-45NE, cleavage: 45/120` and `N30E dip 45NE, cleavage: 45/120` pass. So does a plane that could
  be the end of a date, as in `S1/12/45:`. A wider search would flag names such as `Core 101-2W:`.
- **Can `#` number a station?** It always starts a comment, so `#12: N30E 45NE` is copied unchecked,
  and `Stop #3: 45/120` is flagged. The alternative is that `#` before a digit is part of a label.

## Rules that must always hold
1. However I write a plane or a line, I get the same output, even around north, and even if it's
   flat or vertical.
2. What comes out is the plane or the line that I measured: nothing is rounded, flipped or guessed.
3. A plane that dips along its own strike is always flagged, and never repaired. That includes any
   letters within 22.5° of the strike. A plane whose letters do point downhill is never flagged for
   that, and an accepted plane always dips to the side that my letters name.
4. A lineation is flagged exactly when it leaves its plane by more than my tolerance, and I'm told
   by how much.
5. Every flag points at the line and the column of the mistake, and a run with a flag never looks
   like a success.
6. None of my notes is lost: each line in gives one line out, and a bad line doesn't stop the rest.

## Other rules that a user would notice
- Columns start at 1 and count characters, so a tab or a `°` is one column.
- A dip along the strike is flagged at its letters, and a miss at the lineation's `L`.
- A measurement in a label is flagged where it starts, and isn't checked until it's moved out.
- A date in a label is a month up to 12 and a day up to 31, in either order, and then a year of two
  or four digits, or else it's written as `2027/01/06`. So `Stop 3/45/120:` is flagged.
- A line that can't be read gets one flag, for its first mistake, and is copied unconverted. A line
  whose lineations miss is converted, and gets a flag for each of them.
- Letters are checked even on a flat or vertical plane, so `030 90NE` and `030 0NE` are flagged.
- The letters can be any of the 16 compass points. A strike or a bearing can't be letters alone.
- A bearing of 360 is north. Anything larger, a negative angle and a third decimal that isn't 0 are
  flagged. So is a dip or a plunge with three digits, as in `L 45/030`, which looks back to front.
- A miss that equals the tolerance passes. A billionth of a degree is allowed for float error.
- A label ends at the first colon, and needs a measurement after it. A comment starts at the first `#`.
- A line that isn't UTF-8, or has an ASCII control code below 32 other than a tab, is flagged there,
  even if it has an earlier mistake.
- Lines lose their indentation and any spaces, tabs, form feeds and CRs at their end, and end in LF.
- Unchecked lineations don't change the exit code.
