# Reviews

The owner has answered all eight questions below. The program was changed for 3, 4, 6 and 7, and the
others are settled as built.

## 2027-01-07, at e8f17f7

**No bug found.**

### What was tried
- About 119,000 random jobs, with `--haul`, rounded and exact, against a new exact model that plans by
  min-cost flow. Every figure, remark, warning and exit code matched. They had mixed and upright pieces,
  ditches that end on the ground or outside the survey, misses, extreme slopes, lengths near 64 bits,
  unfit stations, short reaches and many tied plans.
- 20,000 damaged copies of the example, with lines lost or repeated and numbers at the limits. None
  crashed or hung.
- The example cut short at each byte, given twice, read through a link, and fed its own output. Each
  line ending, a byte order mark, UTF-16, keywords as names, odd ratios, wrong arguments, and closed or
  full streams.
- Long roads of nine shapes, at three reaches. With 21 ground points each, 5,000 stations are planned in
  about a second.

### For the owner to decide
These follow README.md, but could hurt a user. Each exits with 0, with nothing on standard error.

1. **Should a side in a cut lose its ditch?** This is the open question in NOTES.md. Take the example's
   `ditched` template, `road 100000 ditched`, and ground at (-20000, 101000), (5500, 101000),
   (6600, 99400), (7200, 99000) and (20000, 98000). The right shoulder is 1,120 mm below ground, and its
   row is `cut 5808 100552 ditch left out`. That leaves a bank beside the road, and no ditch to drain it.
2. **Should a last line with no line ending get a warning?** A job needs no `end` line, but one that's
   cut inside its last number gives a whole report with wrong figures. Take two `road 100000 ditched`
   stations 20 m apart, on ground that's level at 101000 from -15000 to 15000, with a point at 7500 in
   the second. If the last line, `ground 15000 101000`, loses its last digit, that stake moves from 9555
   to 7607, and the cut falls from 410.259 to 396.916 m3.
3. **Should a `#` inside a word be refused?** It starts a comment, so a template named `type#2` seems to
   work, but hides the right side's template. In the example, give station 20000
   `road 100200 plain ditched` and a last point of `ground 15000 101000`. The cut is 358.100 m3. Rename
   `plain` to `type#2` throughout, and it's 301.674, since the right side loses its ditch.
4. **Should other line separators end a comment, or be refused?** Some editors show U+2028, U+2029,
   U+0085, a vertical tab or a form feed as a new line. In the example, end
   `ground -15000 101700 # fence` with one in place of LF. The next point is lost, and the cut is
   300.530 m3 and not 322.577.
5. **Is `--haul --exact` needed on very large jobs?** With a different template at each station and
   ground that's rough by 1 m, 2,000 stations of 401 points took 164 s and 1.6 GB, and printed 245 MB of
   fractions. They took 5.5 s without `--exact`, and 500 such stations took 5.6 s with it.

## 2027-01-07, at 025e7b8

**No bug found.** This is a second look at the same code.

### What was tried
- About 19,000 roads of 20 to 400 stations, many with repeating or mirrored ground so that plans tie.
  Spacing varied by up to 1,000 times, and each reach was within 1 mm of a haul's distance. A separate
  exact check found that every plan obeyed rules 1 and 5, and that none could be bettered by rule 2, 3 or 4.
- About 31,000 jobs made of awkward numbers: near powers of two and ten, Fibonacci numbers, and slopes
  with nine decimal places. Each matched an exact model, and kept its totals when the road was surveyed
  from its other end, on another datum.
- Each rounded figure of both sets against its exact one, including ties and elevations just below zero.
  Every fraction was in lowest terms. So were those of 12 rough roads, up to 28,000 characters long.
- Odd file names, named pipes, a terminal, input that stalls or comes a byte at a time, signals during
  reading, a limit on file size, and 60,000 warnings to a stalled or non-blocking pipe. Nothing was lost
  without a failing exit code.
- Stations written as `20+000`, `20,000`, `20.000`, `2e4` or `20000mm`. Each is refused, with its line.
- Dense surveys. The slowest was `--haul` on 10,000 rough stations of 241 points, at 30 s. On 500 stations
  of 3,001 points, it took 8 s.

### For the owner to decide
These follow README.md, but could hurt a user. The five questions above are still open.

6. **Should the report say which stations are unfit?** An `unfit` line that's written just above a
   `station` line, like a heading, marks the station before it. In the example, put it above
   `station 20000`, and run `--haul`. The plan uses that station's cut as fill, wastes station 0's, and
   borrows 109.584 m3. With it one line lower, nothing is borrowed. Both exit with 0, and neither report
   has the word `unfit`.
7. **Should an incomplete plan say that its waste and borrow may be too high?** Take five
   `road 100000 plain` stations 20 m apart, on ground from -15000 to 15000 that's level at 101000, 101000,
   100000, 99000 and 99000. The plan wastes 26.352 m3 and borrows nothing. End the middle station's
   survey at 4000, and it wastes 239.424 and borrows 228.672, since nothing is hauled across the gap.
   The miss is reported, but `INCOMPLETE: leaves out 2 of 4 stretches` reads as if the true totals could
   only be larger, so a crew might order that soil.
8. **Should a fill need ground surveyed under a ditch that won't be dug?** Take `road 100000 ditched`, on
   ground that's level at 99200 from -7000 to 7000. Both sides miss, with `the edge is outside the
   surveyed ground`, although the slope from the shoulder meets that ground at 6840. Survey out to 7200,
   and both are staked at 6840, with the ditch left out. The ticket asks for this, but it can send a
   crew back to survey ground beyond the stake.
