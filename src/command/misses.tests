// What the command prints when a side misses the surveyed ground.
import server/scenarios { CommandResult }
import ../main { cutfill, expect_plan }
import ../sample_jobs {
  flat_template, level, plain_template, simple_template, station, steep_template, vee_template,
}

test "misses are reported, and the rest of the road is still measured" with scenarios {
  input = flat_template
    + station(0, "0 flat", level(0))
    + station(10000, "0 flat", level(1000))
    + station(20000, "0 flat", [(-5999, 1000), (3999, 1000)])
  stdout = """
    Stakes (mm)
    station  side   slope  offset  elevation
          0  left   none     4000          0
          0  right  none     4000          0
      10000  left   cut      6000       1000
      10000  right  cut      6000       1000
      20000  left   cut         -          -  the slope misses the surveyed ground
      20000  right  -           -          -  the edge is outside the surveyed ground

    Areas (m2)
    station     cut   fill
          0   0.000  0.000
      10000  10.000  0.000
      20000       -      -

    Volumes (m3)
     from     to     cut   fill
        0  10000  50.000  0.000
    10000  20000       -      -
    total         50.000  0.000  INCOMPLETE: leaves out 1 of 2 stretches

    """
  stderr = """
    cutfill: station 20000, left: the slope misses the surveyed ground
    cutfill: station 20000, right: the edge is outside the surveyed ground

    """
  expect cutfill("", input) == CommandResult { exit_code: 1, stdout, stderr }
}

test "a slope that misses from the shoulder has the miss's remark alone" with scenarios {
  input = steep_template
    + vee_template
    + station(0, "1000 steep", level(0, until: 6500))
    + station(10000, "600 vee", level(0, until: 5500))
  stdout = """
    Stakes (mm)
    station  side   slope  offset  elevation
          0  left   fill     7000          0  ditch left out
          0  right  fill        -          -  the slope misses the surveyed ground
      10000  left   fill     5200          0  ditch left out
      10000  right  -           -          -  the edge is outside the surveyed ground

    Areas (m2)
    station  cut  fill
          0    -     -
      10000    -     -

    Volumes (m3)
     from     to  cut  fill
        0  10000    -     -
    total           -     -  INCOMPLETE: leaves out 1 of 1 stretch

    """
  stderr = "cutfill: station 0, right: the slope misses the surveyed ground\n"
    + "cutfill: station 10000, right: the edge is outside the surveyed ground\n"
  expect cutfill("", input) == CommandResult { exit_code: 1, stdout, stderr }
}

test "--haul plans each side of a missed station by itself" with scenarios {
  input = simple_template
    + station(0, "0 simple", level(2000))
    + station(20000, "0 simple", level(0))
    + station(40000, "0 simple", level(-1000))
    + station(60000, "0 simple", level(-1000, until: 4500))
    + station(80000, "0 simple", level(-2000))
    + station(100000, "0 simple", level(0))
    + station(120000, "0 simple", level(1000))
  added = """
    Balance (m3)
      from      to   kept     sent  received    waste   borrow
         0   20000  0.000   90.000     0.000  110.000    0.000
     20000   40000  0.000    0.000    90.000    0.000    0.000
     40000   60000      -        -         -        -        -
     60000   80000      -        -         -        -        -
     80000  100000  0.000    0.000    90.000    0.000  110.000
    100000  120000  0.000   90.000     0.000    0.000    0.000
     total          0.000  180.000   180.000  110.000  110.000  INCOMPLETE: leaves out 2 of 6 stretches; waste and borrow may be too high or too low

    Hauls (m3)
       dug  placed  distance   volume
         0   20000     20000   90.000
    100000   80000     20000   90.000
     total             20000  180.000  INCOMPLETE: leaves out 2 of 6 stretches

    """
  expect_plan(input, added, exit_code: 1)
}

test "an incomplete plan warns that its waste and borrow may be too high" with scenarios {
  // With its whole survey, this road borrows nothing.
  input = plain_template
    + station(0, "100000 plain", level(101000))
    + station(20000, "100000 plain", level(101000))
    + station(40000, "100000 plain", level(100000, until: 4000))
    + station(60000, "100000 plain", level(99000))
    + station(80000, "100000 plain", level(99000))
  added = """
    Balance (m3)
     from     to   kept   sent  received    waste   borrow
        0  20000  0.000  0.000     0.000  239.424    0.000
    20000  40000      -      -         -        -        -
    40000  60000      -      -         -        -        -
    60000  80000  0.000  0.000     0.000    0.000  228.672
    total         0.000  0.000     0.000  239.424  228.672  INCOMPLETE: leaves out 2 of 4 stretches; waste and borrow may be too high or too low

    Hauls (m3)
      dug  placed  distance  volume
    total                 -   0.000  INCOMPLETE: leaves out 2 of 4 stretches

    """
  expect_plan(input, added, exit_code: 1)
}

test "a total of dashes has no waste or borrow to warn of" with scenarios {
  input = plain_template
    + station(0, "100000 plain", level(101000, until: 4000))
    + station(20000, "100000 plain", level(101000))
  added = """
    Balance (m3)
     from     to  kept  sent  received  waste  borrow
        0  20000     -     -         -      -       -
    total            -     -         -      -       -  INCOMPLETE: leaves out 1 of 1 stretch

    Hauls (m3)
      dug  placed  distance  volume
    total                 -       -  INCOMPLETE: leaves out 1 of 1 stretch

    """
  expect_plan(input, added, exit_code: 1)
}

test "a side misses if its ditch is left out and its shoulder wasn't surveyed" with scenarios {
  input = "template t\nsurface 4000 0\nditch 1000 -500\nditch 1000 0\ncut 1:1\nfill 1:1\n"
    + station(0, "1000 t", [(4500, 0), (20000, 0)])
  stdout = """
    Stakes (mm)
    station  side   slope  offset  elevation
          0  left   -           -          -  the edge is outside the surveyed ground
          0  right  -           -          -  the edge is outside the surveyed ground

    Areas (m2)
    station  cut  fill
          0    -     -

    Volumes (m3)
     from  to  cut  fill
    total        -     -  a volume needs two stations

    """
  stderr = "cutfill: station 0, left: the edge is outside the surveyed ground\n"
    + "cutfill: station 0, right: the edge is outside the surveyed ground\n"
  expect cutfill("", input) == CommandResult { exit_code: 1, stdout, stderr }
}
