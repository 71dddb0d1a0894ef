// The stakes, areas and volumes that the command prints.
import server/scenarios { CommandResult }
import ../main { cutfill }
import ../sample_jobs { flat_template, level, level_stations, simple_template, station }

test "a job that was worked out by hand" with scenarios {
  input = flat_template + level_stations("0 flat", 10000, [1000, -500])
  stdout = """
    Stakes (mm)
    station  side   slope  offset  elevation
          0  left   cut      6000       1000
          0  right  cut      6000       1000
      10000  left   fill     5500       -500
      10000  right  fill     5500       -500

    Areas (m2)
    station     cut   fill
          0  10.000  0.000
      10000   0.000  4.750

    Volumes (m3)
     from     to     cut    fill
        0  10000  50.000  23.750
    total         50.000  23.750

    """
  expect cutfill("", input) == CommandResult { stdout }
}

test "--exact rounds nothing" with scenarios {
  input = "template sheer\nsurface 4000 0\ncut 1:3\nfill 3:1\n"
    + level_stations("0 sheer", 10000, [1, -1])
  stdout = """
    Stakes (mm)
    station\tside\tslope\toffset\televation
    0\tleft\tcut\t12001/3\t1
    0\tright\tcut\t12001/3\t1
    10000\tleft\tfill\t4003\t-1
    10000\tright\tfill\t4003\t-1

    Areas (mm2)
    station\tcut\tfill
    0\t24001/3\t0
    10000\t0\t8003

    Volumes (mm3)
    from\tto\tcut\tfill
    0\t10000\t120005000/3\t40015000
    total\t\t120005000/3\t40015000

    """
  expect cutfill("--exact", input) == CommandResult { stdout }
}

test "a total is rounded once, and isn't the sum of rounded rows" with scenarios {
  // Each of the 100 stretches holds 0.08002 cubic meters, which prints as 0.080.
  input = flat_template + level_stations("0 flat", 10000, List.filled(101, 1))
  expect cutfill("", input).stdout.ends_with(" 8.002  0.000\n")
}

test "there's no total if no stretch was measured" with scenarios {
  expect cutfill("", flat_template + level_stations("0 flat", 10000, [1000])).stdout
    .ends_with("-     -  a volume needs two stations\n")
  expect cutfill("", flat_template + level_stations("0 flat", 10000, [0, 9000])).stdout
    .ends_with("-     -  INCOMPLETE: leaves out 1 of 1 stretch\n")
}

test "a slope that's all but upright is staked at the edge" with scenarios {
  input = "template wall\nsurface 3600 -72\ncut 1:999999999.999999999\nfill 3:1\n"
    + station(0, "100000 wall", level(101000))
  stdout = """
    Stakes (mm)
    station  side   slope  offset  elevation
          0  left   cut      3600     101000
          0  right  cut      3600     101000

    Areas (m2)
    station    cut   fill
          0  7.459  0.000

    Volumes (m3)
     from  to  cut  fill
    total        -     -  a volume needs two stations

    """
  expect cutfill("", input) == CommandResult { stdout }
}

test "a tie rounds away from zero, and an edge on the ground is its own stake" with scenarios {
  ridge = [
    (-4001, -1001),
    (-4000, -1000),
    (-3999, -999),
    (3999, -999),
    (4000, -1000),
    (4001, -1001),
  ]
  input = simple_template
    + station(0, "-1001 simple", ridge)
    + station(10000, "-1001 simple", [(-9000, -1001), (9000, -1001)])
  stdout = """
    Stakes (mm)
    station  side   slope  offset  elevation
          0  left   cut      4001      -1001
          0  right  cut      4001      -1001
      10000  left   none     4000      -1001
      10000  right  none     4000      -1001

    Areas (m2)
    station    cut   fill
          0  0.016  0.000
      10000  0.000  0.000

    Volumes (m3)
     from     to    cut   fill
        0  10000  0.080  0.000
    total         0.080  0.000

    """
  expect cutfill("", input) == CommandResult { stdout }
}
