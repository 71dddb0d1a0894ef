# Notes

## Open questions about the spec
- **Which point is a side's "edge"?** Here it's the outermost point of the template, past any ditch.
  So a ditch is built wherever its template is used, even on a fill, and a station can name another
  template for each side. The other reading, where the shoulder decides and a fill drops its ditch,
  would give other stakes and volumes.
- **What does a station with a missed slope add to the totals?** Here, nothing. It has no areas, the
  stretches on either side of it have no volumes, and the totals say that they're incomplete. Its
  neighbors aren't averaged across it.

## Rules that must always hold
1. A stake stands exactly where its slope first meets the surveyed ground, going outward.
2. A side takes the digging slope if its edge is below ground, and the filling slope if it's above.
3. A slope that misses the surveyed ground is reported. No stake, area or volume comes from ground
   that wasn't surveyed.
4. Digging and filling never cancel, within a section or between sections.
5. A volume is the average of two neighboring sections' areas, times the distance between them.
6. Nothing is rounded until it's printed.
