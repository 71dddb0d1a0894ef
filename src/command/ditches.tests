// When the command leaves a ditch out, and what it then measures.
import server/scenarios { CommandResult }
import ../main { cutfill }
import ../sample_jobs { ditched_template, level, station, steep_template, vee_template }

test "on a fill, the slope runs straight down from the shoulder" with scenarios {
  input = ditched_template
    + station(0, "100000 ditched", level(98000))
    + station(20000, "100000 ditched", level(99000))
  stdout = """
    Stakes (mm)
    station  side   slope  offset  elevation
          0  left   fill    10440      98000  ditch left out
          0  right  fill    10440      98000  ditch left out
      20000  left   fill     7440      99000  ditch left out
      20000  right  fill     7440      99000  ditch left out

    Areas (m2)
    station    cut    fill
          0  0.000  29.314
      20000  0.000  11.434

    Volumes (m3)
     from     to    cut     fill
        0  20000  0.000  407.472
    total         0.000  407.472

    """
  expect cutfill("", input) == CommandResult { stdout }
}

test "each side of each station decides about its own ditch" with scenarios {
  input = ditched_template
    + station(0, "100000 ditched", [(-20000, 103000), (20000, 97000)])
    + station(20000, "100000 ditched", level(101000))
  stdout = """
    Stakes (mm)
    station  side   slope  offset  elevation
          0  left   cut     10394     101559
          0  right  fill     8073      98789  ditch left out
      20000  left   cut      9555     101000
      20000  right  cut      9555     101000

    Areas (m2)
    station     cut   fill
          0   7.730  2.465
      20000  20.513  0.000

    Volumes (m3)
     from     to      cut    fill
        0  20000  282.434  24.650
    total         282.434  24.650

    """
  expect cutfill("", input) == CommandResult { stdout }
}

test "a ditch is built whole until its lowest end clears the ground" with scenarios {
  input = vee_template
    + station(0, "200 vee", level(0))
    + station(10000, "500 vee", level(0))
    + station(20000, "501 vee", level(0))
  stdout = """
    Stakes (mm)
    station  side   slope  offset  elevation
          0  left   fill     6400          0
          0  right  fill     6400          0
      10000  left   fill     7000          0
      10000  right  fill     7000          0
      20000  left   fill     5002          0  ditch left out
      20000  right  fill     5002          0  ditch left out

    Areas (m2)
    station    cut   fill
          0  0.360  1.840
      10000  0.000  5.500
      20000  0.000  4.510

    Volumes (m3)
     from     to    cut    fill
        0  10000  1.800  36.700
    10000  20000  0.000  50.050
    total         1.800  86.750

    """
  expect cutfill("", input) == CommandResult { stdout }
}

test "a ditch that comes before a surface is always built" with scenarios {
  input = "template path\nsurface 4000 0\nditch 500 -250\nditch 500 250\n"
    + "surface 1000 0\nditch 1000 -250\ncut 1:1\nfill 2:1\n"
    + "template inner\nsurface 4000 0\nditch 500 -250\nditch 500 250\n"
    + "surface 1000 0\ncut 1:1\nfill 2:1\n"
    + station(0, "1000 path inner", level(0))
    + station(10000, "1000 inner path", level(0))
  stdout = """
    Stakes (mm)
    station\tside\tslope\toffset\televation
    0\tleft\tfill\t8000\t0\tditch left out
    0\tright\tfill\t8000\t0
    10000\tleft\tfill\t8000\t0
    10000\tright\tfill\t8000\t0\tditch left out

    Areas (mm2)
    station\tcut\tfill
    0\t0\t13750000
    10000\t0\t13750000

    Volumes (mm3)
    from\tto\tcut\tfill
    0\t10000\t0\t137500000000
    total\t\t0\t137500000000

    """
  expect cutfill("--exact", input) == CommandResult { stdout }
}

test "a ditch's ends are compared with the ground exactly" with scenarios {
  input = steep_template + station(0, "500 steep", [(-15000, 1), (15000, -1)])
  stdout = """
    Stakes (mm)
    station\tside\tslope\toffset\televation
    0\tleft\tcut\t67500000/14999\t4500/14999
    0\tright\tfill\t27500000/4999\t-5500/14997\tditch left out

    Areas (mm2)
    station\tcut\tfill
    0\t20250000/224999999\t1012440032000000/224969997

    Volumes (mm3)
    from\tto\tcut\tfill
    total\t\t-\t-\ta volume needs two stations

    """
  expect cutfill("--exact", input) == CommandResult { stdout }
}

test "--haul moves no soil for a ditch that's left out" with scenarios {
  input = "shrink 20\n"
    + vee_template
    + station(0, "-1000 vee", level(0))
    + station(10000, "0 vee", level(0))
    + station(20000, "1000 vee", level(0))
    + station(30000, "1000 vee", level(0))
  stdout = """
    Stakes (mm)
    station  side   slope  offset  elevation
          0  left   cut      7000          0
          0  right  cut      7000          0
      10000  left   none     6000          0
      10000  right  none     6000          0
      20000  left   fill     6000          0  ditch left out
      20000  right  fill     6000          0  ditch left out
      30000  left   fill     6000          0  ditch left out
      30000  right  fill     6000          0  ditch left out

    Areas (m2)
    station     cut    fill
          0  14.000   0.000
      10000   1.000   0.000
      20000   0.000  10.000
      30000   0.000  10.000

    Volumes (m3)
     from     to     cut     fill
        0  10000  75.000    0.000
    10000  20000   5.000   50.000
    20000  30000   0.000  100.000
    total         80.000  150.000

    Balance (m3)
     from     to   kept    sent  received  waste   borrow
        0  10000  0.000  75.000     0.000  0.000    0.000
    10000  20000  5.000   0.000    57.500  0.000    0.000
    20000  30000  0.000   0.000    17.500  0.000  107.500
    total         5.000  75.000    75.000  0.000  107.500

    Hauls (m3)
      dug  placed  distance  volume
        0   10000     10000  57.500
        0   20000     20000  17.500
    total             12333  75.000

    """
  expect cutfill("--haul", input) == CommandResult { stdout }
}

test "a ditch is left out even if its shoulder is in a cut" with scenarios {
  bank = [(-20000, 101000), (5500, 101000), (6600, 99400), (7200, 99000), (20000, 98000)]
  input = ditched_template + station(0, "100000 ditched", bank)
  stdout = """
    Stakes (mm)
    station  side   slope  offset  elevation
          0  left   cut      9555     101000
          0  right  cut      5808     100552  ditch left out

    Areas (m2)
    station     cut   fill
          0  16.023  0.000

    Volumes (m3)
     from  to  cut  fill
    total        -     -  a volume needs two stations

    """
  expect cutfill("", input) == CommandResult { stdout }
}
