// How a plan treats unfit stations, and marks them.
import server/scenarios { CommandResult }
import ../main { cutfill }
import ../sample_jobs { ditched_template, example, level, plain_template, simple_template, station }

test "--haul wastes unfit soil, and borrows as late as it can" with scenarios {
  input = simple_template
    + station(0, "0 simple", level(-2000))
    + station(20000, "0 simple", level(0))
    + station(40000, "0 simple", level(1000), is_unfit: true)
    + station(60000, "0 simple", level(1000))
    + station(80000, "0 simple", level(1000))
    + station(100000, "0 simple", level(1000), is_unfit: true)
    + station(120000, "0 simple", level(0))
    + station(140000, "0 simple", level(-2000))
  added = """
    Balance (m3)
      from      to   kept     sent  received    waste  borrow
         0   20000  0.000    0.000   200.000    0.000   0.000
     20000   40000  0.000    0.000     0.000   90.000   0.000
     40000   60000  0.000   90.000     0.000   90.000   0.000
     60000   80000  0.000  180.000     0.000    0.000   0.000
     80000  100000  0.000   90.000     0.000   90.000   0.000
    100000  120000  0.000    0.000     0.000   90.000   0.000
    120000  140000  0.000    0.000   160.000    0.000  40.000
     total          0.000  360.000   360.000  360.000  40.000

    Hauls (m3)
      dug  placed  distance   volume
    40000       0     40000   90.000
    60000       0     60000  110.000
    60000  120000     60000   70.000
    80000  120000     40000   90.000
    total             50000  360.000

    """
  plain = cutfill("", input)
  expect plain.exit_code == 0 and not plain.stdout.contains("unfit")
  marked = plain.stdout
    .replace(" 40000  9.000   0.000\n", " 40000  9.000   0.000  unfit\n")
    .replace("100000  9.000   0.000\n", "100000  9.000   0.000  unfit\n")
  expect cutfill("--haul", input) == CommandResult { ..plain, stdout: "{marked}\n{added}" }
}

test "a plan shows that an unfit line marks the station above it" with scenarios {
  input = ditched_template
    + plain_template
    + station(0, "100000 ditched", [(-15000, 101900), (0, 101000), (15000, 100400)])
    + "\nunfit\n"
    + station(20000, "100200 ditched plain", [(-15000, 101700), (-2000, 100400), (15000, 98300)])
    + station(40000, "100400 plain", [(-15000, 99600), (15000, 98500)])
  stdout = """
    Stakes (mm)
    station  side   slope  offset  elevation
          0  left   cut     10500     101630
          0  right  cut      9014     100639
      20000  left   cut      9476     101148
      20000  right  fill     7279      99254
      40000  left   fill     7649      99330
      40000  right  fill     9539      98700

    Areas (m2)
    station     cut    fill
          0  21.800   0.000  unfit
      20000   5.229   2.056
      40000   0.000  17.303

    Volumes (m3)
     from     to      cut     fill
        0  20000  270.290   20.563
    20000  40000   52.288  193.597
    total         322.577  214.159

    Balance (m3)
     from     to    kept    sent  received    waste   borrow
        0  20000  20.563  31.725     0.000  218.002    0.000
    20000  40000  52.288   0.000    31.725    0.000  109.584
    total         72.850  31.725    31.725  218.002  109.584

    Hauls (m3)
      dug  placed  distance  volume
        0   20000     20000  31.725
    total             20000  31.725

    """
  expect cutfill("--haul", input) == CommandResult { stdout }
  expect cutfill("", input) == cutfill("", example.utf8_lossy())
}

test "an unfit station is marked even if it has no areas, or no cut" with scenarios {
  input = plain_template
    + station(0, "100000 plain", level(101000))
    + station(20000, "100000 plain", level(101000))
    + station(40000, "100000 plain", level(100000, until: 4000), is_unfit: true)
    + station(60000, "100000 plain", level(99000))
    + station(80000, "100000 plain", level(99000), is_unfit: true)
  stdout = """
    Stakes (mm)
    station\tside\tslope\toffset\televation
    0\tleft\tcut\t6480\t101000
    0\tright\tcut\t6480\t101000
    20000\tleft\tcut\t6480\t101000
    20000\tright\tcut\t6480\t101000
    40000\tleft\tcut\t4980\t100000
    40000\tright\t-\t-\t-\tthe edge is outside the surveyed ground
    60000\tleft\tfill\t7440\t99000
    60000\tright\tfill\t7440\t99000
    80000\tleft\tfill\t7440\t99000
    80000\tright\tfill\t7440\t99000

    Areas (mm2)
    station\tcut\tfill
    0\t11971200\t0
    20000\t11971200\t0
    40000\t-\t-\tunfit
    60000\t0\t11433600
    80000\t0\t11433600\tunfit

    Volumes (mm3)
    from\tto\tcut\tfill
    0\t20000\t239424000000\t0
    20000\t40000\t-\t-
    40000\t60000\t-\t-
    60000\t80000\t0\t228672000000
    total\t\t239424000000\t228672000000\tINCOMPLETE: leaves out 2 of 4 stretches

    Balance (mm3)
    from\tto\tkept\tsent\treceived\twaste\tborrow
    0\t20000\t0\t0\t0\t239424000000\t0
    20000\t40000\t-\t-\t-\t-\t-
    40000\t60000\t-\t-\t-\t-\t-
    60000\t80000\t0\t0\t0\t0\t228672000000
    total\t\t0\t0\t0\t239424000000\t228672000000\tINCOMPLETE: leaves out 2 of 4 stretches; waste and borrow may be too high or too low

    Hauls (mm3)
    dug\tplaced\tdistance\tvolume
    total\t\t-\t0\tINCOMPLETE: leaves out 2 of 4 stretches

    """
  stderr = "cutfill: station 40000, right: the edge is outside the surveyed ground\n"
  expect cutfill("--exact --haul", input) == CommandResult { exit_code: 1, stdout, stderr }
}

test "an unfit station isn't marked without --haul" with scenarios {
  unmarked = cutfill("", simple_template + station(0, "0 simple", level(1000)))
  expect cutfill("", simple_template + station(0, "0 simple", level(1000), is_unfit: true))
    == CommandResult { stdout: unmarked.stdout }
}

test "a single station is marked, though there's nothing to plan" with scenarios {
  input = simple_template + station(0, "0 simple", level(1000), is_unfit: true)
  stdout = """
    Stakes (mm)
    station  side   slope  offset  elevation
          0  left   cut      5000       1000
          0  right  cut      5000       1000

    Areas (m2)
    station    cut   fill
          0  9.000  0.000  unfit

    Volumes (m3)
     from  to  cut  fill
    total        -     -  a volume needs two stations

    Balance (m3)
     from  to  kept  sent  received  waste  borrow
    total         -     -         -      -       -  a volume needs two stations

    Hauls (m3)
      dug  placed  distance  volume
    total                 -       -  a volume needs two stations

    """
  expect cutfill("--haul", input) == CommandResult { stdout }
}
