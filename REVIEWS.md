# Reviews

## 2027-01-06, after `--declination` (b3aa21f)
**No bug found.**

### What I tried
- 300,000 drawn lines of planes, lineations and rakes against a separate vector model, under 60
  drawn sets of options. They leaned on north, flat, vertical, 0.01° either side of each limit on
  letters, declinations of 0 and 180, and bearings with and without a `T`. Every output line, miss,
  and flag's line and column agreed.
- A second run of those, and of a million lines of jumbled shorthand, quotes, `#`, `!`, odd spaces
  and byte-order marks. No line changed, and nothing panicked.
- Dates, times and station names that resemble measurements, and bad or repeated options.
- A file that's cut short, replaced while it's read, reached by a link, appended to itself or in
  UTF-16. The program piped into itself, a full disk, and closed input and output.
- A million lines, good or flagged, took 2 to 3 s. Single lines of 4 MB took under 0.2 s.

### For the owner to decide
These all follow README.md, NOTES.md or a ticket, but could hurt a user. Each exits with 0, and has
no message unless one is mentioned. The worst is first.

1. **A station that's taken for a comment leaves the previous plane in reach.** In the three lines
   `#1: 45/120`, `#2, bed #3: 60/200` and `R 90`, the rake comes out as `L 120 45`, from station 1's
   plane, where the writer meant `L 200 60`. `#A2: 60/200` does the same. Should a comment with no
   space after its `#` be flagged if it ends in a measurement?
2. **A date before a numbered station becomes a plane.** `1/6 #2: N30E 45NE` gives
   `01/006  #2: N30E 45NE`. That's a plane that nobody measured, and the impossible one isn't
   flagged. Should a comment such as `#2:` be flagged if a measurement follows its colon?
3. **Without `--right-hand`, `30/45` is a dip and a bearing,** and gives `30/045`, though its writer
   may have meant strike 030 and dip 45. Likewise, a file that's cut off in `45/120` gives `45/012`.
   Should a short bearing after a slash always be flagged?
4. **A measurement that the label search misses is neither checked nor corrected.** At `12E`,
   `030-45NE, cleavage: 45/120` keeps its impossible first plane, as the compass gave it. The search
   also misses `strike 030 dip 45NE, cleavage:` and `L 132T 45, S1:`. `30 45 slicks: L 300 45` with
   `--right-hand`, and `R 30NE, wet: L 300 45` below `45/120`, each hide a miss of 90°, and only say
   "1 lineation not checked". You've already chosen to leave the search as it is.
5. **"Not checked" doesn't say where.** Below `A1: 45/120`, both `A1 : L 300 45` and
   `slicks: L 300 45` hide a miss of 90°. The count at the end is the only sign, and is hard to trace
   in a long file. Should it give line numbers?
6. **A wrong declination can't be mended by another run.** Output from `12E` that's run again at
   `12W` stays `45/132T`, so the user has to go back to the original notes. And if a `T` is lost while
   mending, `45/132` is corrected twice, to `45/144T`. Should a run count the bearings that it left
   alone?
7. **A decimal comma can pass for a separator.** `L 120,5`, a bearing whose plunge was forgotten,
   gives `L 120 05`. With no plane to miss, it's only counted as not checked.

The open question in NOTES.md does no silent harm: without `--declination`, `45/132T` is flagged and
kept. But its message, which ends `but found "T"`, doesn't mention the option.

## 2027-01-06, a second look at the same code (168a81b)
**No bug found.** I left the geometry to the review above, and looked where it didn't.

### What I tried
- Typing at a terminal, non-blocking pipes, and input that comes a byte at a time. A writer, a named
  pipe, or a reader of the output or the flags that stalls for two minutes. Nothing was lost.
- Flags and output sent to one file, which stayed whole and in order. Standard error closed, full or
  cut off by `head`. Ctrl-C, SIGTERM and SIGHUP, none of which looked like a success.
- Every Unicode character at six places in a measurement, and in a label before a flag. Only spaces
  and the grammar's own characters were read, and the flag's column never moved.
- Numbers that would wrap around at 32 or 64 bits, odd tolerances, and file names that aren't UTF-8.
- Headers, times, coordinates and sample names among the notes, two notebooks joined by `cat`, and
  mending a flagged line and running it again.
- Nine kinds of 50 MB line, each in under 1 s. 20 million lines took 24 s and 14 MB of memory.

### For the owner to decide
These go on from the seven above. They too follow the written rules, but could hurt a user. Each ends
in an exit code of 0 and no message. The worst is first.

8. **Mending a plane in the output leaves its rake in the old plane.** `45/120 R 30NE L 120 52` gives
   `! 45/120 L 052.21 20.7 L 120 52`. Mend the dip there to 52 and run it again, as README.md
   suggests, and the line passes with `L 052.21 20.7`. The same mend in the original notes gives
   `L 049.57 23.2`. On a gentle plane, the bearing can be far off: after `10/120 R 90 L 145 16` is
   mended to `13/145`, it's out by 25°. Should the output keep the rake, or README.md say to mend
   such planes in the original notes?
9. **A note that isn't a measurement can become a plane, and take over the rakes below it.** In the
   three lines `A1: 45/120`, `Date: 6/1` and `R 90`, the date becomes `06/001`, and the rake
   `L 001 06` in place of `L 120 45`. `GPS: 47.61, 12.33 E` gives `GPS: 12.33/137.61`, and with
   `--right-hand`, `GPS: 46.52, 7.98` gives `GPS: 07.98/136.52`. Flagging a short bearing after a
   slash, as in 3, would only catch the date. Should a strike need three digits too?
10. **A time or a station's number can stand in for a forgotten strike.** `10:30 45SE` gives
    `10: 45/120`, and `12. 45SE` gives `45/102`. Three-digit strikes would catch these as well.
11. **A compass reading that's typed in front of a `T` is never corrected.** At `12E`,
    `45/120 L 210 45` gives `! 45/132T L 222T 45`. If the notebook really says 120, and that's typed
    over the 222, the line passes as `L 120T 45`, where `L 132T 45` is right. It's the reverse of 6.
    Should README.md say to remove the `T` when retyping a reading?
12. **`outcrop notes > notes` empties the notes, and reports success.** The shell does the damage
    before the program starts, but mending and rerunning invites it. Should the program say so when
    its input is its output, or offer a safe way to rewrite a file?
13. **A writer's own `!` is removed.** `! 45/120  # compass near car` loses its mark, as a mended
    line does. Should a run count the marks that it took off?
14. **Only LF ends a line.** A file whose lines end in U+2028 or U+0085, and which starts with a
    comment, is all one comment, so `N30E 45NE` in it isn't flagged. With bare CRs, it would be.
    Should those two characters be flagged as a CR is?
