# Notes

## Rules that must always hold
1. A side takes the digging slope if its edge is below ground, and the filling slope if it's above.
   Its stake stands exactly where that slope first meets the surveyed ground, going outward.
2. A slope that misses the surveyed ground is reported. No stake, area or volume comes from ground
   that wasn't surveyed.
3. A side's ditch, which is all of its pieces after the last `surface`, is left out exactly when each
   of them ends above the surveyed ground. It's then left out whole, and counts in no area, volume or
   haul. Every other piece is always built.
4. Digging and filling never cancel, within a section or between sections.
5. A volume is the average of two neighboring sections' areas, times the distance between them.
6. Nothing is rounded until it's printed. So a haul's exact distance, which may end in half a
   millimeter, is what's compared with the reach.
7. No soil appears or vanishes. Exactly, each stretch's cut is kept + sent + waste, its need is
   kept + received + borrow, and its hauls add up to its sent and received. No volume is negative.
8. Unfit soil never becomes fill, and a plan marks exactly the stations that it treats as unfit.
9. No haul exceeds the reach, or touches or crosses an unmeasured stretch. No allowed plan borrows
   less, or borrows the same with less hauling.
10. A plan never gives a total waste or borrow for a partly measured road without warning that they
    may be too high or too low.
11. A comment never cuts a word short, and never hides text that's shown on a later line.

## Other rules that a user would notice
- If a ditch is left out and its shoulder is outside the survey, the side misses, even though the
  ditch's ends were surveyed.
- An edge that's exactly on the ground is its own stake, and its slope is printed as `none`.
- A slope that only touches the ground has met it, even at the last surveyed point.
- Pieces are laid in the order written, whatever their kind. A template needs at least one `surface`,
  and has to come before the stations that use it.
- A piece may have no width, as a curb's face does. The ground can't be upright, and a side slope can
  be neither upright nor flat.
- Lengths have to fit in 64 bits, including the reach and the corners of a ditch that's left out.
- A slope's two numbers may each have up to nine decimal places, and may have an exponent, as in `1e3`.
  Each has to be below 1000000000, however it's written.
- The template is the finished earth. Nothing is allowed for pavement, topsoil or the road's curves.
- Figures are rounded to the nearest, with ties going away from zero.
- If no stretch was measured, as with a single station, the total is `-` and not 0.
- A haul has its row however small it is, even if its volume prints as 0.000.
- A space, a tab or a form feed separates words. Anything else, such as a no-break space or a vertical
  tab, is part of a word, so a `#` straight after it is a mistake.
- A job is UTF-8, with or without a byte order mark, but a comment may be in any encoding. The five
  characters that it can't hold are looked for as UTF-8, so a lone byte 0x85, which is an ellipsis in
  Windows-1252, is fine.
- One mistake in a job is reported, with its line, and no tables are printed. The first line with bad
  encoding, a bad comment or an unknown first word is reported ahead of any other kind of mistake.
