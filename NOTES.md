# Notes

## Open questions about the spec
- **How near to the strike is "along" it?** Compass letters are rough, so `N30E 45NE` is the usual
  form of this mistake, though NE is 15° off that strike. Letters are flagged when they're nearer to
  the strike than to either way that the plane could dip. That also flags `N30E 45S`. A tie, as in
  `N45E 45S`, names one side clearly and is accepted.
- **Is a lineation's "stated plane" ever on another line?** Here it's only the plane on the same
  line. A lineation by itself is converted, and the run says how many went unchecked.

## Rules that must always hold
1. However I write a plane or a line, I get the same output, even around north, and even if it's
   flat or vertical.
2. What comes out is the plane or the line that I measured: nothing is rounded, flipped or guessed.
3. A plane that dips along its own strike is always flagged, and never repaired. A plane whose
   letters do point downhill is never flagged for that.
4. A lineation is flagged exactly when it leaves its plane by more than my tolerance, and I'm told
   by how much.
5. Every flag points at the line and the column of the mistake, and a run with a flag never looks
   like a success.
6. None of my notes is lost: each line in gives one line out, and a bad line doesn't stop the rest.
