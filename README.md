# Road Cut and Fill

This command tells a road crew how much soil it has to move. You give it the shape of the road and a
survey of the ground. It finds exactly where the road's side slopes meet the ground, and totals the soil
to dig (the *cut*) and the soil to add (the *fill*). It can also plan where that soil goes.

- A *station* is a place where the ground was surveyed across the road. It's named by its distance along
  the road, in millimeters.
- A *stretch* is the road between two neighboring stations.
- A *template* is the shape of one *side* of the road, from the centerline out to the side's *edge*. From
  the edge, a slope runs up or down to the ground.
- A *stake* marks the point where that slope meets the ground, which is where the earthwork ends.

## Measuring a road

A *job* is a text file of templates and stations. From this folder, build the program and run it on the
example job:

    stet build
    tmp/main examples/widening.txt

That prints:

    Stakes (mm)
    station  side   slope  offset  elevation
          0  left   cut     10500     101630
          0  right  cut      9014     100639
      20000  left   cut      9476     101148
      20000  right  fill     7279      99254
      40000  left   fill     7649      99330
      40000  right  fill     9539      98700

    Areas (m2)
    station     cut    fill
          0  21.800   0.000
      20000   5.229   2.056
      40000   0.000  17.303

    Volumes (m3)
     from     to      cut     fill
        0  20000  270.290   20.563
    20000  40000   52.288  193.597
    total         322.577  214.159

The built program is `tmp/main`, and it calls itself `cutfill` in its messages and its help. It reads
standard input if you give it no file, or `-`.

A stake's offset is its distance out from the centerline. The areas are those of the cut and the fill in
a slice across the road. A stretch's volume is the average of its two stations' areas, times its length.
Each figure is rounded once, as it's printed, so a total may differ slightly from the sum of its rows.
This prints unrounded fractions in mm, mm2 and mm3 instead, separated by tabs:

    tmp/main --exact examples/widening.txt

## Writing a job

Here is a whole job, with one template and one station. A template is made of straight *pieces*.

    template ditched        # one side of the road, from the centerline outward
      surface 3600 -72      # a piece's width, and its rise (negative for a fall)
      ditch 1800 -450       # ditches are optional, and made of pieces too
      ditch 600 0           # the end of the last piece that's built is the side's edge
      cut 1.5:1             # run:height of the slope up, if the edge is below ground
      fill 3:1              # run:height of the slope down, if it's above

    station 0               # distance along the road, in increasing order
      road 100000 ditched   # the centerline's elevation, and the template for both sides
      ground -15000 101900  # offset (negative on the left) and elevation, from left to right
      ground 15000 100400

To give each side its own template, name the left and then the right, as examples/widening.txt does
with `road 100200 ditched plain`.

All lengths are whole millimeters, and indentation doesn't matter. Any line may end in LF, CR LF or CR.
Nothing marks the end of a job, so a file that was cut short may go unnoticed: if what's left is a valid
job, it's measured with no warning, even if its last line has no line ending.

A `#` that begins a line or follows white space starts a comment. Outside a comment, any other `#` is a
mistake, as in `template type#2` or `ground 0 100#fence`. So is a comment that holds a vertical tab, a
form feed, U+0085, U+2028 or U+2029, since some editors show what follows them as a new line.

## When a slope misses

The ground is never extended past its last surveyed point. If a slope doesn't meet it by then, or the
edge itself is outside the survey, that side *misses*. It gets no stake, and is named on standard error
and then in the table. The station has no areas, the stretches next to it have no volumes, and the total
is marked `INCOMPLETE`. Its neighbors are never averaged across it. This cuts the last survey of
examples/widening.txt short:

    sed 's/ground 15000 98500/ground 6000 98500/' examples/widening.txt | tmp/main

That warns `cutfill: station 40000, right: the slope misses the surveyed ground`, and ends with:

    Volumes (m3)
     from     to      cut    fill
        0  20000  270.290  20.563
    20000  40000        -       -
    total         270.290  20.563  INCOMPLETE: leaves out 1 of 2 stretches

## When a ditch is left out

On a fill, the crew runs the slope straight down from the *shoulder*, which is the end of the template's
last `surface` piece. A side's *ditch* is all of the `ditch` pieces after that. One that comes before a
`surface` piece is always built. Each side of each station decides about its own ditch:
- If every piece of the ditch ends above the surveyed ground, the whole ditch is left out, and the
  shoulder is the side's edge. Only the pieces' outer ends count, and they're compared exactly. So the
  ditch is left out even if its shoulder is in a cut, and that side then digs from the shoulder.
- If any of them ends on the ground, below it or outside the survey, the whole ditch is built. A side
  whose ditch ends outside the survey misses, since nobody knows whether that ditch is needed.

Only what's built is measured. A staked side whose ditch was left out says so, with or without `--exact`.
In this job, the road runs 2 m and then 1 m above flat ground:

    tmp/main examples/embankment.txt

Its report begins:

    Stakes (mm)
    station  side   slope  offset  elevation
          0  left   fill    10440      98000  ditch left out
          0  right  fill    10440      98000  ditch left out
      20000  left   fill     7440      99000  ditch left out
      20000  right  fill     7440      99000  ditch left out

If the slope from the shoulder misses, that's reported like any other miss, with the miss's remark alone.

## Planning where the soil goes

With `--haul`, the program also plans what to truck from one stretch to another (a *haul*), what to dump
(*waste*) and what to bring in from elsewhere (*borrow*). A job may have three more kinds of line for
this. They change nothing without `--haul`, but mistakes in them still count.

| Line | Where | Meaning |
|-|-|-|
| `shrink 15` | Before the first template | Dug soil loses this whole percentage when it's packed, from -99 (rock swells) to 99. It's 0 if it's left out. |
| `reach 60000` | Before the first template | No haul is longer than this, which may be 0. There's no limit if it's left out. |
| `unfit` | Among a station's lines | The station's cut can't be used as fill. |

**Write `unfit` below its `station` line.** It always belongs to the station above it, so one that's
written like a heading, just above `station 20000`, marks the station before that. To check, look at
Areas: with `--haul`, each unfit station's row ends with `unfit`, even if it has no cut or no areas.

This plans the widening, with soil that shrinks:

    (echo shrink 15; cat examples/widening.txt) | tmp/main --haul

That prints two more tables after the volumes:

    Balance (m3)
     from     to    kept     sent  received   waste  borrow
        0  20000  24.191  175.473     0.000  70.625   0.000
    20000  40000  52.288    0.000   175.473   0.000   0.000
    total         76.479  175.473   175.473  70.625   0.000

    Hauls (m3)
      dug  placed  distance   volume
        0   20000     20000  175.473
    total             20000  175.473

These volumes are all soil as dug, so a stretch *needs* its fill times 100/(100 - shrink). Its *usable*
cut is averaged as if unfit stations had none, and the rest is waste. Balance shows what each stretch
*kept* for its own fill, and what it *sent* to other stretches or *received* from them.

A haul names each stretch by its first station, and its distance is the millimeters between their
midpoints. The total distance is the average, weighted by volume. Shrinkage and swell count only in
these two tables. `--exact` applies to both, but on thousands of densely surveyed stations it can take
minutes, and gigabytes of memory.

Nothing is hauled into, out of or across a stretch that has no volumes. Each of these rules outranks
those after it:
1. A stretch keeps as much of its usable cut as it needs. Only what's left can be sent, and only to
   stretches that are short.
2. The total borrow is as small as possible.
3. So is the hauling, which is the sum of each haul's volume times its distance.
4. Waste and borrow come as late as possible: the first stretch has the least it can, then the second,
   and so on.
5. Hauls keep their order: soil from an earlier stretch is never hauled to a place farther along the
   road than soil from a later one.

Since no soil is hauled across a miss, a plan may waste soil on one side of it and borrow on the other.
So if only some stretches have volumes, the Balance total's `INCOMPLETE` remark adds that
`waste and borrow may be too high or too low`.

## Exit codes

| Code | Meaning |
|-|-|
| 0 | Every side was staked. |
| 1 | A side missed the surveyed ground. The rest is still printed. |
| 2 | The command line or the job has a mistake, or the file can't be read. |
| 3 | The output couldn't be written. |
| 141 | The output's reader went away, as `head` does. |

## What's proved, and what's only tested

`stet prove` checks the proofs, and `stet test --scripts` runs the tests. The proofs hold for any ground
and any template, whenever the program finishes. Those about figures start from the numbers that were
read, and stop at the exact answers, before they're printed.

**These things are proved.**
- Every station that was read is measured once, in order. Its pieces are laid end to end from the
  centerline, and a ditch is left out exactly as described above.
- A side digs if its edge is below ground, and fills if it's above. Its stake is exactly where its slope
  first meets the surveyed ground, and it has no stake only if it misses.
- A station has areas exactly when both sides are staked. They are the exact cut and fill between the
  surveyed ground and what's built, from stake to stake, with nothing left out or counted twice.
- A stretch has volumes exactly when both of its stations have areas. Each is exactly the average of
  those areas times its length, and the totals are their exact sums.
- Cut and fill never cancel. Digging in any part of a station's width shows in its exact cut, and the
  total cut is never less than any one stretch's. The same goes for fill.
- In a plan, each stretch's cut, usable cut and need are as described above, and it keeps all that it
  can use. No soil appears or vanishes: its cut is kept + sent + waste, its need is
  kept + received + borrow, and its hauls add up to what it sent and received.
- A plan marks exactly its unfit stations, and warns about its waste and borrow exactly when some
  stretches have volumes and some don't. Printing those remarks is only tested.
- Rounding goes to the nearest whole number, with ties away from zero.
- A comment starts only where a `#` begins a line or follows white space, and never holds one of the
  five characters that may look like a line break.
- There are as many warnings as misses, and they come before the tables. The exit codes 0, 1 and 3 are
  as listed, and so is 2 for a job that's refused or can't be read.

**The search for hauls isn't proved.** Instead, its plan is checked on each run, and if the check failed,
the program would stop without printing any tables. It's proved that any plan that passes has no negative
volume, fills with no unfit soil, stays within the reach, never touches or crosses a stretch with no
volumes, and obeys rules 1, 2, 3 and 5 above.

Each run checks in the same way that no area or volume is negative, and that nothing is lost when a
fraction's denominator is changed. The proofs of the sums and the soil rely on that last check.

**The rest is only tested.**
- Only tests cover reading the job, from its lines and numbers to each side's template, and which jobs
  are refused. The stations and ground points that come out are proved to be in order.
- Only tests show that `--haul` asks for a plan, that the plan gets the job's shrink and reach, and that
  the report averages every station and totals every stretch.
- In a plan, only tests cover rule 4, the totals, the printed distances, and that the search always
  passes its check.
- Only tests cover printing: which figure goes where, the conversion to meters, lowest terms, the layout,
  the other remarks and what each warning says.
- Only tests cover the exit codes for a wrong command line and a closed pipe, and that no input causes a
  crash or a hang.

The tests compare all that the command prints on random jobs, and its exit code, with a slow model that
shares none of its code. On tiny roads, they also compare the hauls with every possible plan in whole
units.
