# Notes

## Rules that must always hold
1. However I write a plane or a line, I get the same output, even around north, and even if it's
   flat or vertical. A rake is the same however I wrote its plane, whichever end I measured from, and
   whether it's beside its plane or below it.
2. What comes out is the plane or the line that I measured, with every bearing turned by exactly my
   declination if I gave one. Nothing is flipped or guessed. Only a rake is rounded: its bearing and
   its plunge each go to the nearest 0.01°, so it's within 0.01° of my line, on the end that I named.
3. A plane that dips along its own strike is always flagged, and never repaired. That includes any
   letters within 22.5° of the strike. A plane whose letters do point downhill is never flagged for
   that, and an accepted plane always dips to the side that my letters name.
4. A lineation is flagged exactly when it leaves its plane by more than my tolerance, and I'm told
   by how much. That's the same whether it's on its plane's line or continues it below, and it's
   never checked against any other plane.
5. Every flag points at the line and the column of the mistake, and a run with a flag never looks
   like a success.
6. None of my notes is lost: each line in gives one line out, and a bad line doesn't stop the rest.
   Nor is a measurement after a colon ever silently lost in a comment whose `#` has a letter or a
   digit directly after it.
7. Running the output through again with the same options changes no line.
8. The right-hand rule is never assumed unless I declare it, and never overrules my letters. A
   measurement that's read both with and without the option means the same in both.
9. Correcting a measurement never changes whether it's flagged, or the size of its miss.
10. Two short numbers around a slash never come out as a plane, with any options.

## Other rules that a user would notice
### Angles and letters
- A bearing of 360 is north. Anything larger, a negative angle and a third decimal that isn't 0 are
  flagged. So is a dip or a plunge with three digits, as in `L 45/030`, which looks back to front.
- The letters can be any of the 16 compass points. A strike or a bearing can't be letters alone.
- Letters are checked even on a flat or vertical plane, so `030 90NE` and `030 0NE` are flagged.
- A rake can have three digits, as in `R 030NE`. `R 180` needs `--right-hand` and a plane that isn't
  vertical, though it's the same line as `R 0`.
- A rake whose plunge rounds to 0 is level, so it gets the bearing below 180, whichever end was named.
- A billionth of a degree is allowed for float error before a miss is rounded up.
- A declination has only digits and a point before its letter, so `+12E`, `12°E`, `12 E` and
  `12.000E` are bad options. `012E` and `.5W` are read.
- A `T` is only read where the output has one: directly after a number that's a downhill bearing or
  a lineation's. It can be in either case, or follow a `°`. `45/132 T`, `45/S48ET` and `042T 45SE`
  are flagged.

### Labels and comments
- An unquoted label ends at the first colon. Any label needs a measurement after it.
- Labels are compared byte for byte, so `A1:`, `a1:` and `A1 :` are three labels.
- An unquoted label is searched for the shape of a plane or a lineation, even with angles that are
  out of range. What's found is flagged where it starts, and isn't checked until it's moved out.
- Two bare numbers pass that search, as in `Stop 3, 15 m:`, unless the second is 0 or 90, or they
  look like a strike and a dip, as in `Stop 101 2:`.
- So does a date, which is a month up to 12 and a day up to 31, in either order, and then a year of
  two or four digits, or else is written as `2027/01/06`. So `Stop 3/45/120:` is flagged.
- In that search, `flat` and `horizontal` count when the line has only lineations or rakes, or when
  a comma or a semicolon follows and no word or hyphen comes before. So `Mud flat, bed 2:` passes,
  and `Flat, north end:` is flagged.
- In the rule for a comment that could be a station, letters and digits are those of any script, so
  `#É2: 60/200` is flagged. A word ends at anything but a Latin letter, so `sub-horizontal` counts.

### Flags
- Columns start at 1 and count characters, so a tab or a `°` is one column.
- A line that can't be read gets one flag, for its first mistake, and none for its misses. A comment
  that could be a station counts as such a mistake.
- A line that isn't UTF-8, or has an ASCII control code below 32 other than a tab, is flagged there,
  even if it has an earlier mistake.
- A dip against the right-hand rule is flagged at its letters.
- One or two digits on each side of a plane's slash are flagged at the first number whatever their
  values and whatever follows, so `45/95`, `0/0`, `30/45SE` and `45/12T` are too.
- A rake is flagged at its word if it has no plane or a flat one, whatever follows. Otherwise a bad
  angle is flagged before letters that are wrong or missing. A negative one is flagged at its `-`.
- The flag for a plane with no letters mentions `--right-hand` only if its strike is a number.

### Lines and files
- Lines lose their indentation and any spaces, tabs, form feeds and CRs at their end, and end in LF.
- Indentation is spaces and tabs, so a quote after any other kind of space doesn't open a label.
- A line with only a `!` is blank, so it ends a plane's reach.
- A byte-order mark at the start of the notes is dropped, and any other is kept. If one would start
  the output, another is put before it, for the next run to drop.
- A run that can't read to the end of the notes, or loses output, gives no counts and no warning
  about rakes.
