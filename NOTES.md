# Notes

## Open questions about the spec
- **Should a comment be flagged when only the text before its `#` touches it?** Rule 14 takes
  "touches" to mean directly after the `#`, since a space there is the way to keep a comment. So
  `Flat# 2: 45/120` is still read as a flat plane and a comment, as `Flat # 2: 45/120` is.

## Rules that must always hold
1. However I write a plane or a line, I get the same output, even around north, and even if it's
   flat or vertical.
2. What comes out is the plane or the line that I measured: nothing is rounded, flipped or guessed.
   The only exception is that a rake's bearing and plunge are each rounded to the nearest 0.01°.
   With `--declination`, it's that same plane or line, given from true north.
3. A plane that dips along its own strike is always flagged, and never repaired. That includes any
   letters within 22.5° of the strike. A plane whose letters do point downhill is never flagged for
   that, and an accepted plane always dips to the side that my letters name.
4. A lineation is flagged exactly when it leaves its plane by more than my tolerance, and I'm told
   by how much.
5. Every flag points at the line and the column of the mistake, and a run with a flag never looks
   like a success.
6. None of my notes is lost: each line in gives one line out, and a bad line doesn't stop the rest.
7. A lineation gets the same verdict and the same miss whether it's on its plane's line or continues
   it below, and it's never checked against any other plane.
8. Running the output through again with the same options changes no line.
9. A rake comes out within 0.01° of the line that I measured, on the end that I named. It's the same
   however I wrote its plane, whichever end I measured from, and whether it's beside its plane or
   below it.
10. The right-hand rule is never assumed unless I declare it, and never overrules my letters. A
    measurement that's read both with and without the option means the same in both.
11. Every bearing that I measured comes out turned by exactly my declination, with nothing more
    rounded.
12. Correcting a measurement never changes whether it's flagged, or the size of its miss.
13. Two short numbers around a slash never come out as a plane, with any options.
14. A measurement after a colon is never silently lost in a comment whose `#` has a letter or a digit
    directly after it.

## Other rules that a user would notice
- A declination has only digits and a point before its letter, so `+12E`, `12°E`, `12 E` and
  `12.000E` are bad options. `012E` and `.5W` are read.
- A `T` is only read where the output has one: directly after a number that's a downhill bearing or
  a lineation's. It can be in either case, or follow a `°`. `45/132 T`, `45/S48ET` and `042T 45SE`
  are flagged.
- Columns start at 1 and count characters, so a tab or a `°` is one column.
- A dip along the strike or against the right-hand rule is flagged at its letters, and a miss at the
  lineation's `L` or the rake's word.
- One or two digits on each side of a plane's slash are flagged at the first number whatever their
  values and whatever follows, so `45/95`, `0/0`, `30/45SE` and `45/12T` are too.
- The flag for a plane with no letters mentions `--right-hand` only if its strike is a number.
- A rake is flagged at its word if it has no plane or a flat one, whatever follows. Otherwise a bad
  angle is flagged before letters that are wrong or missing. A negative one is flagged at its `-`.
- A rake can have three digits, as in `R 030NE`. `R 180` needs `--right-hand` and a plane that isn't
  vertical, though it's the same line as `R 0`.
- A rake whose plunge rounds to 0 is level, so it gets the bearing below 180, whichever end was named.
- A label isn't searched if it exactly repeats that of the plane in reach, and never for a rake.
- A measurement in a label is flagged where it starts, and isn't checked until it's moved out.
- An unquoted label is searched for the shape of a plane or a lineation, even with angles that are
  out of range. Two bare numbers pass, as in `Stop 3, 15 m:`, unless the second is 0 or 90, or they
  look like a strike and a dip, as in `Stop 101 2:`.
- In an unquoted label, `flat` and `horizontal` count when the line has only lineations or rakes, or
  when a comma or a semicolon follows and no word or hyphen comes before. So `Mud flat, bed 2:`
  passes, and `Flat, north end:` is flagged.
- A date in a label is a month up to 12 and a day up to 31, in either order, and then a year of two
  or four digits, or else it's written as `2027/01/06`. So `Stop 3/45/120:` is flagged.
- A line that can't be read gets one flag, for its first mistake, and is copied unconverted. A line
  whose lineations miss is converted, and gets a flag for each of them.
- Letters are checked even on a flat or vertical plane, so `030 90NE` and `030 0NE` are flagged.
- The letters can be any of the 16 compass points. A strike or a bearing can't be letters alone.
- A bearing of 360 is north. Anything larger, a negative angle and a third decimal that isn't 0 are
  flagged. So is a dip or a plunge with three digits, as in `L 45/030`, which looks back to front.
- A miss that equals the tolerance passes. A billionth of a degree is allowed for float error.
- An unquoted label ends at the first colon. Any label needs a measurement after it.
- In the rule for a comment that could be a station, letters and digits are those of any script, so
  `#É2: 60/200` is flagged. A word ends at anything but a Latin letter, so `sub-horizontal` counts.
- Such a comment is flagged in place of any miss on its line, but not of an earlier mistake.
- Labels are compared byte for byte, so `A1:`, `a1:`, `A1 :` and `"A1":` are four labels.
- Indentation is spaces and tabs, so a quote after any other kind of space doesn't open a label.
- A line with only a `!` is blank, so it ends a plane's reach. So does a comment that's flagged.
- A line that isn't UTF-8, or has an ASCII control code below 32 other than a tab, is flagged there,
  even if it has an earlier mistake.
- Lines lose their indentation and any spaces, tabs, form feeds and CRs at their end, and end in LF.
- A byte-order mark at the start of the notes is dropped, and any other is kept. If one would start
  the output, another is put before it, for the next run to drop.
- A run that can't read to the end of the notes, or loses output, gives no counts and no warning
  about rakes.
- Unchecked lineations don't change the exit code.
