# Notes

## Open questions about the spec
- **Which point is a side's "edge"?** Here it's the outermost point of the template, past any ditch.
  So a ditch is built wherever its template is used, even on a fill, and a station can name another
  template for each side. The other reading, where the shoulder decides and a fill drops its ditch,
  would give other stakes and volumes. The example's last station has 19.221 m2 of fill with a ditch,
  and 17.303 m2 without one.
- **What does a station with a missed slope add to the totals?** Here, nothing. It has no areas, the
  stretches on either side of it have no volumes, and the totals say that they're incomplete. Its
  neighbors aren't averaged across it.
- **Should a job have to mark its end?** Here it doesn't. So a file that was cut short, even within its
  last number, is measured with no warning if what's left is a valid job. A required `end` line would
  catch that, but every job written so far would need one.

## Rules that must always hold
1. A stake stands exactly where its slope first meets the surveyed ground, going outward.
2. A side takes the digging slope if its edge is below ground, and the filling slope if it's above.
3. A slope that misses the surveyed ground is reported. No stake, area or volume comes from ground
   that wasn't surveyed.
4. Digging and filling never cancel, within a section or between sections.
5. A volume is the average of two neighboring sections' areas, times the distance between them.
6. Nothing is rounded until it's printed.

## Other rules that a user would notice
- An edge that's exactly on the ground is its own stake, and its slope is printed as `none`.
- A slope that only touches the ground has met it, even at the last surveyed point.
- Pieces are laid in the order written, and `surface` and `ditch` pieces are measured alike. A
  template needs at least one `surface`, and has to come before the stations that use it.
- A piece may have no width, as a curb's face does. The ground can't be upright, and a side slope can
  be neither upright nor flat.
- Lengths have to fit in 64 bits. A slope's two numbers may each have up to nine decimal places,
  and may have an exponent, as in `1e3`.
- The template is the finished earth. Nothing is allowed for pavement, topsoil, shrinkage, swell or
  the road's curves.
- Figures are rounded to the nearest, with ties going away from zero.
- If no stretch was measured, as with a single station, the total is `-` and not 0.
- One mistake in a job is reported, with its line, and no tables are printed.
