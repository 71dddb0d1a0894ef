// The plans that --haul prints.
import server/scenarios
import ../main { expect_plan }
import ../sample_jobs { example, level, level_stations, simple_template, station }

test "--haul plans the example, with soil that shrinks" with scenarios {
  input = "shrink 15\n" + example.utf8_lossy()
  added = """
    Balance (m3)
     from     to    kept     sent  received   waste  borrow
        0  20000  24.191  175.473     0.000  70.625   0.000
    20000  40000  52.288    0.000   175.473   0.000   0.000
    total         76.479  175.473   175.473  70.625   0.000

    Hauls (m3)
      dug  placed  distance   volume
        0   20000     20000  175.473
    total             20000  175.473

    """
  expect_plan(input, added)
}

test "--haul hauls as little as it can, and in order" with scenarios {
  input =
    simple_template + level_stations("0 simple", 20000, [2000, 0, 0, -1000, 0, 1000, 0, 0, -2000])
  added = """
    Balance (m3)
      from      to   kept     sent  received  waste  borrow
         0   20000  0.000  200.000     0.000  0.000   0.000
     20000   40000  0.000    0.000     0.000  0.000   0.000
     40000   60000  0.000    0.000    90.000  0.000   0.000
     60000   80000  0.000    0.000    90.000  0.000   0.000
     80000  100000  0.000   90.000     0.000  0.000   0.000
    100000  120000  0.000   90.000     0.000  0.000   0.000
    120000  140000  0.000    0.000     0.000  0.000   0.000
    140000  160000  0.000    0.000   200.000  0.000   0.000
     total          0.000  380.000   380.000  0.000   0.000

    Hauls (m3)
       dug  placed  distance   volume
         0   40000     40000   90.000
         0   60000     60000   90.000
         0  140000    140000   20.000
     80000  140000     60000   90.000
    100000  140000     40000   90.000
     total             54737  380.000

    """
  expect_plan(input, added)
}

test "--haul wastes and borrows what's out of reach" with scenarios {
  input = "reach 60000\n"
    + simple_template
    + level_stations("0 simple", 20000, [2000, 0, 0, -1000, 0, 1000, 0, 0, -2000])
  added = """
    Balance (m3)
      from      to   kept     sent  received   waste  borrow
         0   20000  0.000  180.000     0.000  20.000   0.000
     20000   40000  0.000    0.000     0.000   0.000   0.000
     40000   60000  0.000    0.000    90.000   0.000   0.000
     60000   80000  0.000    0.000    90.000   0.000   0.000
     80000  100000  0.000   90.000     0.000   0.000   0.000
    100000  120000  0.000   90.000     0.000   0.000   0.000
    120000  140000  0.000    0.000     0.000   0.000   0.000
    140000  160000  0.000    0.000   180.000   0.000  20.000
     total          0.000  360.000   360.000  20.000  20.000

    Hauls (m3)
       dug  placed  distance   volume
         0   40000     40000   90.000
         0   60000     60000   90.000
     80000  140000     60000   90.000
    100000  140000     40000   90.000
     total             50000  360.000

    """
  expect_plan(input, added)
}

test "--exact rounds nothing in a plan" with scenarios {
  input = "reach 20001\nshrink -10\n"
    + simple_template
    + station(0, "0 simple", level(-1000))
    + station(20000, "0 simple", level(0))
    + station(40001, "0 simple", level(1000))
  added = """
    Balance (mm3)
    from\tto\tkept\tsent\treceived\twaste\tborrow
    0\t20000\t0\t0\t900000000000/11\t0\t0
    20000\t40001\t0\t900000000000/11\t0\t90049500000/11\t0
    total\t\t0\t900000000000/11\t900000000000/11\t90049500000/11\t0

    Hauls (mm3)
    dug\tplaced\tdistance\tvolume
    20000\t0\t40001/2\t900000000000/11
    total\t\t40001/2\t900000000000/11

    """
  expect_plan(input, added, "--exact")
}

test "half a millimeter past the reach is too far" with scenarios {
  input = "reach 20000\n"
    + simple_template
    + station(0, "0 simple", level(-1000))
    + station(20000, "0 simple", level(0))
    + station(40001, "0 simple", level(1000))
  added = """
    Balance (m3)
     from     to   kept   sent  received   waste  borrow
        0  20000  0.000  0.000     0.000   0.000  90.000
    20000  40001  0.000  0.000     0.000  90.005   0.000
    total         0.000  0.000     0.000  90.005  90.000

    Hauls (m3)
      dug  placed  distance  volume
    total                 -   0.000

    """
  expect_plan(input, added)
}
