# Reviews

## 2027-01-07, at e8f17f7

**No bug found.**

### What was tried
- About 119,000 random jobs, with `--haul`, rounded and exact, against a new exact model that plans by
  min-cost flow. Every figure, remark, warning and exit code matched. They had mixed and upright pieces,
  ditches that end on the ground or outside the survey, misses, extreme slopes, lengths near 64 bits,
  unfit stations, short reaches and many tied plans.
- 20,000 damaged copies of the example, with lines lost or repeated and numbers at the limits. None
  crashed or hung.
- The example cut short at each byte, given twice, read through a link, and fed its own output. Each
  line ending, a byte order mark, UTF-16, keywords as names, odd ratios, wrong arguments, and closed or
  full streams.
- Long roads of nine shapes, at three reaches. With 21 ground points each, 5,000 stations are planned in
  about a second.

### For the owner to decide
These follow README.md, but could hurt a user. Each exits with 0, with nothing on standard error.

1. **Should a side in a cut lose its ditch?** This is the open question in NOTES.md. Take the example's
   `ditched` template, `road 100000 ditched`, and ground at (-20000, 101000), (5500, 101000),
   (6600, 99400), (7200, 99000) and (20000, 98000). The right shoulder is 1,120 mm below ground, and its
   row is `cut 5808 100552 ditch left out`. That leaves a bank beside the road, and no ditch to drain it.
2. **Should a last line with no line ending get a warning?** A job needs no `end` line, but one that's
   cut inside its last number gives a whole report with wrong figures. Take two `road 100000 ditched`
   stations 20 m apart, on ground that's level at 101000 from -15000 to 15000, with a point at 7500 in
   the second. If the last line, `ground 15000 101000`, loses its last digit, that stake moves from 9555
   to 7607, and the cut falls from 410.259 to 396.916 m3.
3. **Should a `#` inside a word be refused?** It starts a comment, so a template named `type#2` seems to
   work, but hides the right side's template. In the example, give station 20000
   `road 100200 plain ditched` and a last point of `ground 15000 101000`. The cut is 358.100 m3. Rename
   `plain` to `type#2` throughout, and it's 301.674, since the right side loses its ditch.
4. **Should other line separators end a comment, or be refused?** Some editors show U+2028, U+2029,
   U+0085, a vertical tab or a form feed as a new line. In the example, end
   `ground -15000 101700 # fence` with one in place of LF. The next point is lost, and the cut is
   300.530 m3 and not 322.577.
5. **Is `--haul --exact` needed on very large jobs?** With a different template at each station and
   ground that's rough by 1 m, 2,000 stations of 401 points took 164 s and 1.6 GB, and printed 245 MB of
   fractions. They took 5.5 s without `--exact`, and 500 such stations took 5.6 s with it.
