// The plans that --haul prints.
import server/scenarios { CommandResult }
import ../main { cutfill, expect_plan }
import ../sample_jobs { example, level, level_stations, simple_template, station }

test "--haul plans the example, with soil that shrinks" with scenarios {
  input = "shrink 15\n" + example.utf8_lossy()
  added = """
    Balance (m3)
     from     to    kept     sent  received   waste  borrow
        0  20000  24.191  175.473     0.000  70.625   0.000
    20000  40000  52.288    0.000   175.473   0.000   0.000
    total         76.479  175.473   175.473  70.625   0.000

    Hauls (m3)
      dug  placed  distance   volume
        0   20000     20000  175.473
    total             20000  175.473

    """
  expect_plan(input, added)
}

test "--haul hauls as little as it can, and in order" with scenarios {
  input =
    simple_template + level_stations("0 simple", 20000, [2000, 0, 0, -1000, 0, 1000, 0, 0, -2000])
  added = """
    Balance (m3)
      from      to   kept     sent  received  waste  borrow
         0   20000  0.000  200.000     0.000  0.000   0.000
     20000   40000  0.000    0.000     0.000  0.000   0.000
     40000   60000  0.000    0.000    90.000  0.000   0.000
     60000   80000  0.000    0.000    90.000  0.000   0.000
     80000  100000  0.000   90.000     0.000  0.000   0.000
    100000  120000  0.000   90.000     0.000  0.000   0.000
    120000  140000  0.000    0.000     0.000  0.000   0.000
    140000  160000  0.000    0.000   200.000  0.000   0.000
     total          0.000  380.000   380.000  0.000   0.000

    Hauls (m3)
       dug  placed  distance   volume
         0   40000     40000   90.000
         0   60000     60000   90.000
         0  140000    140000   20.000
     80000  140000     60000   90.000
    100000  140000     40000   90.000
     total             54737  380.000

    """
  expect_plan(input, added)
}

test "--haul wastes and borrows what's out of reach" with scenarios {
  input = "reach 60000\n"
    + simple_template
    + level_stations("0 simple", 20000, [2000, 0, 0, -1000, 0, 1000, 0, 0, -2000])
  added = """
    Balance (m3)
      from      to   kept     sent  received   waste  borrow
         0   20000  0.000  180.000     0.000  20.000   0.000
     20000   40000  0.000    0.000     0.000   0.000   0.000
     40000   60000  0.000    0.000    90.000   0.000   0.000
     60000   80000  0.000    0.000    90.000   0.000   0.000
     80000  100000  0.000   90.000     0.000   0.000   0.000
    100000  120000  0.000   90.000     0.000   0.000   0.000
    120000  140000  0.000    0.000     0.000   0.000   0.000
    140000  160000  0.000    0.000   180.000   0.000  20.000
     total          0.000  360.000   360.000  20.000  20.000

    Hauls (m3)
       dug  placed  distance   volume
         0   40000     40000   90.000
         0   60000     60000   90.000
     80000  140000     60000   90.000
    100000  140000     40000   90.000
     total             50000  360.000

    """
  expect_plan(input, added)
}

test "--exact rounds nothing in a plan" with scenarios {
  input = "reach 20001\nshrink -10\n"
    + simple_template
    + station(0, "0 simple", level(-1000))
    + station(20000, "0 simple", level(0))
    + station(40001, "0 simple", level(1000))
  added = """
    Balance (mm3)
    from\tto\tkept\tsent\treceived\twaste\tborrow
    0\t20000\t0\t0\t900000000000/11\t0\t0
    20000\t40001\t0\t900000000000/11\t0\t90049500000/11\t0
    total\t\t0\t900000000000/11\t900000000000/11\t90049500000/11\t0

    Hauls (mm3)
    dug\tplaced\tdistance\tvolume
    20000\t0\t40001/2\t900000000000/11
    total\t\t40001/2\t900000000000/11

    """
  expect_plan(input, added, "--exact")
}

test "half a millimeter past the reach is too far" with scenarios {
  input = "reach 20000\n"
    + simple_template
    + station(0, "0 simple", level(-1000))
    + station(20000, "0 simple", level(0))
    + station(40001, "0 simple", level(1000))
  added = """
    Balance (m3)
     from     to   kept   sent  received   waste  borrow
        0  20000  0.000  0.000     0.000   0.000  90.000
    20000  40001  0.000  0.000     0.000  90.005   0.000
    total         0.000  0.000     0.000  90.005  90.000

    Hauls (m3)
      dug  placed  distance  volume
    total                 -   0.000

    """
  expect_plan(input, added)
}

test "a tie between two hauls goes to the earlier cut, so that waste comes late" with scenarios {
  input = "reach 45000\n"
    + simple_template
    + station(0, "0 simple", level(2000))
    + station(20000, "0 simple", level(0))
    + station(40000, "0 simple", level(0))
    + station(50000, "0 simple", level(-1000))
    + station(60000, "0 simple", level(-1000))
    + station(70000, "0 simple", level(0))
    + station(90000, "0 simple", level(0))
    + station(110000, "0 simple", level(2000))
  stdout = """
    Stakes (mm)
    station  side   slope  offset  elevation
          0  left   cut      6000       2000
          0  right  cut      6000       2000
      20000  left   none     4000          0
      20000  right  none     4000          0
      40000  left   none     4000          0
      40000  right  none     4000          0
      50000  left   fill     5000      -1000
      50000  right  fill     5000      -1000
      60000  left   fill     5000      -1000
      60000  right  fill     5000      -1000
      70000  left   none     4000          0
      70000  right  none     4000          0
      90000  left   none     4000          0
      90000  right  none     4000          0
     110000  left   cut      6000       2000
     110000  right  cut      6000       2000

    Areas (m2)
    station     cut   fill
          0  20.000  0.000
      20000   0.000  0.000
      40000   0.000  0.000
      50000   0.000  9.000
      60000   0.000  9.000
      70000   0.000  0.000
      90000   0.000  0.000
     110000  20.000  0.000

    Volumes (m3)
     from      to      cut     fill
        0   20000  200.000    0.000
    20000   40000    0.000    0.000
    40000   50000    0.000   45.000
    50000   60000    0.000   90.000
    60000   70000    0.000   45.000
    70000   90000    0.000    0.000
    90000  110000  200.000    0.000
    total          400.000  180.000

    Balance (m3)
     from      to   kept     sent  received    waste  borrow
        0   20000  0.000  135.000     0.000   65.000   0.000
    20000   40000  0.000    0.000     0.000    0.000   0.000
    40000   50000  0.000    0.000    45.000    0.000   0.000
    50000   60000  0.000    0.000    90.000    0.000   0.000
    60000   70000  0.000    0.000    45.000    0.000   0.000
    70000   90000  0.000    0.000     0.000    0.000   0.000
    90000  110000  0.000   45.000     0.000  155.000   0.000
    total          0.000  180.000   180.000  220.000   0.000

    Hauls (m3)
      dug  placed  distance   volume
        0   40000     35000   45.000
        0   50000     45000   90.000
    90000   60000     35000   45.000
    total             40000  180.000

    """
  expect cutfill("--haul", input) == CommandResult { stdout }
}

test "a haul has its row, even if its volume prints as nothing" with scenarios {
  input = simple_template + level_stations("0 simple", 10, [1, 0, -1])
  stdout = """
    Stakes (mm)
    station  side   slope  offset  elevation
          0  left   cut      4001          1
          0  right  cut      4001          1
         10  left   none     4000          0
         10  right  none     4000          0
         20  left   fill     4001         -1
         20  right  fill     4001         -1

    Areas (m2)
    station    cut   fill
          0  0.008  0.000
         10  0.000  0.000
         20  0.000  0.008

    Volumes (m3)
     from  to    cut   fill
        0  10  0.000  0.000
       10  20  0.000  0.000
    total      0.000  0.000

    Balance (m3)
     from  to   kept   sent  received  waste  borrow
        0  10  0.000  0.000     0.000  0.000   0.000
       10  20  0.000  0.000     0.000  0.000   0.000
    total      0.000  0.000     0.000  0.000   0.000

    Hauls (m3)
      dug  placed  distance  volume
        0      10        10   0.000
    total                10   0.000

    """
  expect cutfill("--haul", input) == CommandResult { stdout }
}
