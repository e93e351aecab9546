# Reviews

## 2027-01-06, after `--declination` (b3aa21f)
**No bug found.**

### What I tried
- 300,000 drawn lines of planes, lineations and rakes against a separate vector model, under 60
  drawn sets of options. They leaned on north, flat, vertical, 0.01° either side of each limit on
  letters, declinations of 0 and 180, and bearings with and without a `T`. Every output line, miss,
  and flag's line and column agreed.
- A second run of those, and of a million lines of jumbled shorthand, quotes, `#`, `!`, odd spaces
  and byte-order marks. No line changed, and nothing panicked.
- Dates, times and station names that resemble measurements, and bad or repeated options.
- A file that's cut short, replaced while it's read, reached by a link, appended to itself or in
  UTF-16. The program piped into itself, a full disk, and closed input and output.
- A million lines, good or flagged, took 2 to 3 s. Single lines of 4 MB took under 0.2 s.

### For the owner to decide
These all follow README.md, NOTES.md or a ticket, but could hurt a user. Each exits with 0, and has
no message unless one is mentioned. The worst is first.

1. **A station that's taken for a comment leaves the previous plane in reach.** In the three lines
   `#1: 45/120`, `#2, bed #3: 60/200` and `R 90`, the rake comes out as `L 120 45`, from station 1's
   plane, where the writer meant `L 200 60`. `#A2: 60/200` does the same. Should a comment with no
   space after its `#` be flagged if it ends in a measurement?
2. **A date before a numbered station becomes a plane.** `1/6 #2: N30E 45NE` gives
   `01/006  #2: N30E 45NE`. That's a plane that nobody measured, and the impossible one isn't
   flagged. Should a comment such as `#2:` be flagged if a measurement follows its colon?
3. **Without `--right-hand`, `30/45` is a dip and a bearing,** and gives `30/045`, though its writer
   may have meant strike 030 and dip 45. Likewise, a file that's cut off in `45/120` gives `45/012`.
   Should a short bearing after a slash always be flagged?
4. **A measurement that the label search misses is neither checked nor corrected.** At `12E`,
   `030-45NE, cleavage: 45/120` keeps its impossible first plane, as the compass gave it. The search
   also misses `strike 030 dip 45NE, cleavage:` and `L 132T 45, S1:`. `30 45 slicks: L 300 45` with
   `--right-hand`, and `R 30NE, wet: L 300 45` below `45/120`, each hide a miss of 90°, and only say
   "1 lineation not checked". You've already chosen to leave the search as it is.
5. **"Not checked" doesn't say where.** Below `A1: 45/120`, both `A1 : L 300 45` and
   `slicks: L 300 45` hide a miss of 90°. The count at the end is the only sign, and is hard to trace
   in a long file. Should it give line numbers?
6. **A wrong declination can't be mended by another run.** Output from `12E` that's run again at
   `12W` stays `45/132T`, so the user has to go back to the original notes. And if a `T` is lost while
   mending, `45/132` is corrected twice, to `45/144T`. Should a run count the bearings that it left
   alone?
7. **A decimal comma can pass for a separator.** `L 120,5`, a bearing whose plunge was forgotten,
   gives `L 120 05`. With no plane to miss, it's only counted as not checked.

The open question in NOTES.md does no silent harm: without `--declination`, `45/132T` is flagged and
kept. But its message, which ends `but found "T"`, doesn't mention the option.
