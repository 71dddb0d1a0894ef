# Road Cut and Fill

Lays a road's cross section over surveyed ground, finds exactly where its side slopes meet the earth,
and totals the digging (cut) and the filling.

    stet build
    tmp/main examples/widening.txt

That prints:

    Stakes (mm)
    station  side   slope  offset  elevation
          0  left   cut     10500     101630
          0  right  cut      9014     100639
      20000  left   cut      9476     101148
      20000  right  fill     7279      99254
      40000  left   fill     7649      99330
      40000  right  fill     9539      98700

    Areas (m2)
    station     cut    fill
          0  21.800   0.000
      20000   5.229   2.056
      40000   0.000  17.303

    Volumes (m3)
     from     to      cut     fill
        0  20000  270.290   20.563
    20000  40000   52.288  193.597
    total         322.577  214.159

A stake's offset is its distance out from the centerline. A volume is the average of two neighboring
sections' areas, times the distance between them. Each figure is rounded once, as it's printed, so a
total may differ slightly from the sum of its rows. For unrounded fractions in mm, mm2 and mm3,
separated by tabs:

    tmp/main --exact examples/widening.txt

With no file, or with `-`, it reads standard input.

## The job file

All lengths are whole millimeters, `#` starts a comment, and indentation doesn't matter.

    template ditched        # one side of the road, from the centerline outward
      surface 3600 -72      # a piece's width, and its rise (negative for a fall)
      ditch 1800 -450       # ditches are optional, and made of pieces too
      ditch 600 0           # the end of the last piece is the side's edge
      cut 1.5:1             # run:height of the slope up, if the edge is below ground
      fill 3:1              # run:height of the slope down, if it's above

    station 0               # distance along the road, in increasing order
      road 100000 ditched   # the centerline's elevation, and the template for both sides
      ground -15000 101900  # offset (negative on the left) and elevation, from left to right
      ground 15000 100400

To give each side its own template, name the left and then the right: `road 100200 ditched plain`.

## When a slope misses

The ground is never extended past its last surveyed point. If a slope doesn't meet it by then, or the
edge itself is outside the survey, that side gets no stake, and is named in the table and on standard
error. The station has no areas, the stretches next to it have no volumes, and the total is marked
`INCOMPLETE`.

| Exit code | Meaning |
|-|-|
| 0 | Every side was staked. |
| 1 | A side missed the surveyed ground. The rest is still printed. |
| 2 | The command line or the job has a mistake, or the file can't be read. |
| 3 | The output couldn't be written. |

## What's proved, and what's tested

Proved, for any ground and template, of each calculation that finishes:
- A side digs if its edge is below ground, and fills if it's above.
- A stake is exactly on its slope and on the surveyed ground, and the slope reaches no surveyed point
  before it. A side has no stake only if its edge is outside the survey, or its slope clears all of
  the ground beyond the edge.
- A section has areas exactly when both sides are staked, and a stretch has volumes exactly when both
  of its ends have areas.
- In a strip where road and ground are both straight, the cut and the fill are each the exact area of
  their own triangle or trapezoid, and neither cancels the other.
- Each stretch's cut and fill are exactly the averages of its ends' areas, times its length.

Only tested: reading the job, placing the corners between the centerline and the edge, dividing a
section into strips, adding up strips and stretches, printing, the exit codes, and that no input
causes a crash. The whole exact report is compared with an independent model on random jobs. That no
area or volume is negative is checked on every run.
