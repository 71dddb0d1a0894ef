# Road Cut and Fill

Lays a road's cross section over surveyed ground, finds exactly where its side slopes meet the earth,
and totals the digging (cut) and the filling. It can also plan where the soil goes.

    stet build
    tmp/main examples/widening.txt

That prints:

    Stakes (mm)
    station  side   slope  offset  elevation
          0  left   cut     10500     101630
          0  right  cut      9014     100639
      20000  left   cut      9476     101148
      20000  right  fill     7279      99254
      40000  left   fill     7649      99330
      40000  right  fill     9539      98700

    Areas (m2)
    station     cut    fill
          0  21.800   0.000
      20000   5.229   2.056
      40000   0.000  17.303

    Volumes (m3)
     from     to      cut     fill
        0  20000  270.290   20.563
    20000  40000   52.288  193.597
    total         322.577  214.159

A stake's offset is its distance out from the centerline. A volume is the average of two neighboring
sections' areas, times the distance between them. Each figure is rounded once, as it's printed, so a
total may differ slightly from the sum of its rows. For unrounded fractions in mm, mm2 and mm3,
separated by tabs:

    tmp/main --exact examples/widening.txt

With no file, or with `-`, it reads standard input.

## The job file

All lengths are whole millimeters, and indentation doesn't matter. Any line may end in LF, CR LF or CR.
Nothing marks the end of a job, so a file that was cut short may go unnoticed: if what's left is a valid
job, it's measured with no warning, even if its last line has no line ending.

    template ditched        # one side of the road, from the centerline outward
      surface 3600 -72      # a piece's width, and its rise (negative for a fall)
      ditch 1800 -450       # ditches are optional, and made of pieces too
      ditch 600 0           # the end of the last piece that's built is the side's edge
      cut 1.5:1             # run:height of the slope up, if the edge is below ground
      fill 3:1              # run:height of the slope down, if it's above

    station 0               # distance along the road, in increasing order
      road 100000 ditched   # the centerline's elevation, and the template for both sides
      ground -15000 101900  # offset (negative on the left) and elevation, from left to right
      ground 15000 100400

To give each side its own template, name the left and then the right: `road 100200 ditched plain`.

A `#` that begins a line or follows white space starts a comment. Outside a comment, any other `#` is a
mistake, as in `template type#2` or `ground 0 100#fence`. So is a comment that holds a vertical tab, a
form feed, U+0085, U+2028 or U+2029, since some editors show what follows them as a new line.

## When a ditch is left out

On a fill, the crew runs the slope straight down from the *shoulder*, which is the end of the template's
last `surface` piece. A side's *ditch* is all of the `ditch` pieces after that. One that comes before a
`surface` piece is always built. For each side of each station:
- If every piece of the ditch ends above the surveyed ground, the whole ditch is left out, and the
  shoulder is the side's edge. Only the pieces' outer ends count, and they're compared exactly. So the
  ditch is left out even if its shoulder is in a cut, and that side then digs from the shoulder.
- If any of them ends on the ground, below it or outside the survey, the whole ditch is built. A side
  whose ditch ends outside the survey misses, since nobody knows whether that ditch is needed.

Areas, volumes and hauls follow what's built. A staked side whose ditch was left out says so, with or
without `--exact`. Here the example's `ditched` template is 2 m above flat ground:

    station  side   slope  offset  elevation
          0  left   fill    10440      98000  ditch left out
          0  right  fill    10440      98000  ditch left out

If the slope from the shoulder misses, that's reported like any other miss, with the miss's remark alone.

## Planning where the soil goes

`--haul` plans what to truck where, what to dump (waste) and what to bring in (borrow). A job may have
three more kinds of line for it. They change nothing without `--haul`, but mistakes in them still count.

| Line | Where | Meaning |
|-|-|-|
| `shrink 15` | Before the first template | Dug soil loses this whole percentage when it's packed, from -99 (rock swells) to 99. It's 0 if it's left out. |
| `reach 60000` | Before the first template | No haul is longer than this, which may be 0. There's no limit if it's left out. |
| `unfit` | Among a station's lines | The station's cut can't be used as fill. |

**Write `unfit` below its `station` line.** It always belongs to the station above it, so one that's
written like a heading, just above `station 20000`, marks the station before that. To check, look at
Areas: with `--haul`, each unfit station's row ends with `unfit`, even if it has no cut or no areas.

This plans the example, with soil that shrinks:

    (echo shrink 15; cat examples/widening.txt) | tmp/main --haul

That prints two more tables after the volumes:

    Balance (m3)
     from     to    kept     sent  received   waste  borrow
        0  20000  24.191  175.473     0.000  70.625   0.000
    20000  40000  52.288    0.000   175.473   0.000   0.000
    total         76.479  175.473   175.473  70.625   0.000

    Hauls (m3)
      dug  placed  distance   volume
        0   20000     20000  175.473
    total             20000  175.473

These volumes are all soil as dug, so a stretch *needs* its fill times 100/(100 - shrink). Its *usable*
cut is averaged as if unfit stations had none, and the rest is waste. A haul names each stretch by its
first station, and its distance is the millimeters between their midpoints. The total distance is the
average, weighted by volume. Shrinkage and swell count only in these two tables. `--exact` applies to
both, but on thousands of densely surveyed stations it can take minutes, and gigabytes of memory.

Nothing is hauled into, out of or across a stretch that has no volumes. Each of these rules outranks
those after it:
1. A stretch keeps as much of its usable cut as it needs. Only what's left can be sent, and only to
   stretches that are short.
2. The total borrow is as small as possible.
3. So is the hauling, which is the sum of each haul's volume times its distance.
4. Waste and borrow come as late as possible: the first stretch has the least it can, then the second,
   and so on.
5. Hauls keep their order: soil from an earlier stretch is never hauled to a place farther along the
   road than soil from a later one.

## When a slope misses

The ground is never extended past its last surveyed point. If a slope doesn't meet it by then, or the
edge itself is outside the survey, that side gets no stake, and is named on standard error and then in
the table. The station has no areas, the stretches next to it have no volumes, and the total is marked
`INCOMPLETE`. Its neighbors are never averaged across it.

No soil is hauled across the gap either, so a plan may waste soil on one side and borrow it on the other.
An incomplete Balance total that has figures says so, with a remark such as
`INCOMPLETE: leaves out 2 of 4 stretches; waste and borrow may be too high or too low`.

| Exit code | Meaning |
|-|-|
| 0 | Every side was staked. |
| 1 | A side missed the surveyed ground. The rest is still printed. |
| 2 | The command line or the job has a mistake, or the file can't be read. |
| 3 | The output couldn't be written. |
| 141 | The output's reader went away, as `head` does. |

## What's proved, and what's tested

Proved, for any ground and template, of each calculation that finishes:
- **Comments.** What's dropped from a line as its comment starts at a `#` that begins the line or follows
  white space, and holds none of the five characters that may be shown as a line break.
- **Stations.** Each station that was read is measured and passed to the report, once and in order.
- **Pieces.** A side starts on the centerline, and its template's pieces are laid end to end, in order.
- **Ditches.** The shoulder is the end of the last surface piece. A ditch is left out exactly when all
  of its pieces end above the surveyed ground. It's left out whole, and every other piece is built.
  Stakes, areas, volumes and soil come only from what's built.
- **Slopes.** A side digs if its edge is below ground, and fills if it's above.
- **Stakes.** A stake is exactly where its slope first meets the surveyed ground, going outward. A side
  has no stake only if its edge is outside the survey, or its slope never meets that ground.
- **Misses.** A section has areas exactly when both sides are staked, and a stretch has volumes
  exactly when both of its ends have areas.
- **Strips.** A section is divided into upright strips, in which road and ground are both straight.
  They run exactly from stake to stake, with no gap or overlap, over surveyed ground alone. A strip's
  cut and fill are each the exact area of their own triangle or trapezoid.
- **Areas.** A section's cut is the sum of the cuts of all its strips, on both sides, each counted
  once. The same goes for its fill.
- **Volumes.** Each stretch's cut and fill are exactly the averages of its ends' areas, times its
  length. The totals are the exact sums of the stretches that have volumes, each counted once.
- **Nothing cancels.** If the road runs below ground anywhere in a strip, the section's exact cut is
  above zero, and it's never less than any one strip's. The total cut is never less than any one
  stretch's. The same goes for fill.
- **Soil.** In a plan, each stretch's cut, usable cut and need are exactly as described above, and it
  keeps as much of its usable cut as it needs. Its cut is exactly kept + sent + waste, its need is
  exactly kept + received + borrow, and its hauls add up to what it sent and received.
- **A plan's remarks.** In the rows that are passed on to be laid out, Areas marks exactly the stations
  that the plan treats as unfit, and none if there's no plan. The Balance total warns about its waste and
  borrow exactly when some stretches have volumes and some don't.
- **Rounding.** A fraction rounds to the nearest whole number, and a tie goes away from zero.
- **Warnings.** Before the tables are written, standard error gets as many warnings as there are misses.
- **Exit codes.** The code is 2 if a job can't be read or is refused. Once it's measured, the code is
  3 if writing the tables fails. Otherwise it's 0 if every side was staked, and 1 if not. A closed pipe
  ends the tool before it can choose a code.

The proofs about figures start from the numbers that were read, and stop at the exact answers. So
these are only tested:
- Reading the job, and which jobs are refused. That includes splitting it into lines, accepting every
  good comment, the limits on a slope, telling `ditch` from `surface`, giving each side its template and
  elevation, and reading `shrink`, `reach` and `unfit`. The stations and ground points that come out are
  proved to be in order.
- Within the report, passing the sections on to be averaged, and each stretch to the total.
- That `--haul` asks for a plan, and that the report passes it the shrink and the reach.
- That waste and borrow come as late as possible (rule 4), and a plan's totals and printed distances.
- Writing the report: which figure goes in which cell, converting to meters with three decimals, putting
  fractions in lowest terms, laying out the rows, the other remarks, such as `INCOMPLETE` and
  `ditch left out`, and what each warning of a miss says, including its station and side.
- The exit codes for a wrong command line and for a closed pipe.
- That no input causes a crash or a hang.

On random jobs, the command's rounded tables, exact tables, standard error and exit code are all
compared, byte for byte, with an independent model's, with and without `--haul`. On tiny roads, the
hauls are also compared with every possible plan in whole units.

Checked on every run: no area or volume is negative, and no remainder is lost when a fraction is reduced,
or when a plan's volumes are put over one denominator. The proofs of the sums and the soil rely on that
check of remainders, since the library that finds common factors is only tested. If a check failed, the
program would stop without printing any tables.

The search for hauls isn't proved, so every plan is checked too, and one that failed would stop the
program in the same way. That the search always passes is only tested. It's proved of any plan that
does pass that:
- No volume is negative, and a stretch keeps and sends no more than its usable cut.
- No haul exceeds the reach, or touches or crosses a stretch that has no volumes.
- Soil goes only from stretches that can spare it to stretches that are short (rule 1).
- No allowed plan borrows less, or borrows the same with less hauling, whatever fractions it splits
  the soil into (rules 2 and 3).
- The hauls are sorted, name each pair of stretches once, and keep their order (rule 5).
