// These tests run the real main on a simulated machine.
import server/scenarios { CommandResult, run_command, start_command }
import ./model
import ./random_jobs { Scale, draw_haul_job, draw_job, job_text, terms_text }
import ./sample_jobs {
  ditched_template, example, flat_template, level, level_stations, plain_template, simple_template,
  station, steep_template, vee_template,
}

const small_job = flat_template + level_stations("0 flat", 10000, [1000, -500])

fn with_tool(scene: fn()) {
  scenarios.run(main, autostart: false, files: [("level", small_job)], scene)
}

// Runs the command to its end, with this standard input.
pub fn cutfill(arguments: Str, input: Str = "") -> CommandResult {
  var outcome = CommandResult {}
  with_tool(() => { outcome = run_command(arguments, input: input) })
  outcome
}

test "a job that was worked out by hand" with scenarios {
  stdout = """
    Stakes (mm)
    station  side   slope  offset  elevation
          0  left   cut      6000       1000
          0  right  cut      6000       1000
      10000  left   fill     5500       -500
      10000  right  fill     5500       -500

    Areas (m2)
    station     cut   fill
          0  10.000  0.000
      10000   0.000  4.750

    Volumes (m3)
     from     to     cut    fill
        0  10000  50.000  23.750
    total         50.000  23.750

    """
  expect cutfill("level") == CommandResult { stdout }
  expect cutfill("", small_job) == CommandResult { stdout }
  expect cutfill("-", small_job) == CommandResult { stdout }
}

test "misses are reported, and the rest of the road is still measured" with scenarios {
  input = flat_template
    + station(0, "0 flat", level(0))
    + station(10000, "0 flat", level(1000))
    + station(20000, "0 flat", [(-5999, 1000), (3999, 1000)])
  stdout = """
    Stakes (mm)
    station  side   slope  offset  elevation
          0  left   none     4000          0
          0  right  none     4000          0
      10000  left   cut      6000       1000
      10000  right  cut      6000       1000
      20000  left   cut         -          -  the slope misses the surveyed ground
      20000  right  -           -          -  the edge is outside the surveyed ground

    Areas (m2)
    station     cut   fill
          0   0.000  0.000
      10000  10.000  0.000
      20000       -      -

    Volumes (m3)
     from     to     cut   fill
        0  10000  50.000  0.000
    10000  20000       -      -
    total         50.000  0.000  INCOMPLETE: leaves out 1 of 2 stretches

    """
  stderr = """
    cutfill: station 20000, left: the slope misses the surveyed ground
    cutfill: station 20000, right: the edge is outside the surveyed ground

    """
  expect cutfill("", input) == CommandResult { exit_code: 1, stdout, stderr }
}

test "--exact rounds nothing" with scenarios {
  input = "template sheer\nsurface 4000 0\ncut 1:3\nfill 3:1\n"
    + level_stations("0 sheer", 10000, [1, -1])
  stdout = """
    Stakes (mm)
    station\tside\tslope\toffset\televation
    0\tleft\tcut\t12001/3\t1
    0\tright\tcut\t12001/3\t1
    10000\tleft\tfill\t4003\t-1
    10000\tright\tfill\t4003\t-1

    Areas (mm2)
    station\tcut\tfill
    0\t24001/3\t0
    10000\t0\t8003

    Volumes (mm3)
    from\tto\tcut\tfill
    0\t10000\t120005000/3\t40015000
    total\t\t120005000/3\t40015000

    """
  expect cutfill("--exact", input) == CommandResult { stdout }
}

test "the tables, the misses and the exit code match the model" (seed: u32, scale: Scale)
    with scenarios {
  sites = draw_job(seed, scale)
  for (options, is_exact) in [("", false), ("--exact", true)] {
    model.Output { stdout, stderr, exit_code } = model.run(sites, is_exact)
    expect cutfill(options, job_text(sites)) == CommandResult { exit_code, stdout, stderr }
  }
}

test "a total is rounded once, and isn't the sum of rounded rows" with scenarios {
  // Each of the 100 stretches holds 0.08002 cubic meters, which prints as 0.080.
  input = flat_template + level_stations("0 flat", 10000, List.filled(101, 1))
  expect cutfill("", input).stdout.ends_with(" 8.002  0.000\n")
}

test "there's no total if no stretch was measured" with scenarios {
  expect cutfill("", flat_template + level_stations("0 flat", 10000, [1000])).stdout
    .ends_with("-     -  a volume needs two stations\n")
  expect cutfill("", flat_template + level_stations("0 flat", 10000, [0, 9000])).stdout
    .ends_with("-     -  INCOMPLETE: leaves out 1 of 1 stretch\n")
}

test "bad input prints no tables" with scenarios {
  expect cutfill("x")
    == CommandResult { exit_code: 2, stderr: "cutfill: \"x\": no such file or folder\n" }
  expect cutfill("", "")
    == CommandResult { exit_code: 2, stderr: "cutfill: the job has no stations\n" }
  expect cutfill("", flat_template + level_stations("0 flat", 10000, [0]) + "station")
    == CommandResult { exit_code: 2, stderr: "cutfill: line 9: expected 'station DISTANCE'\n" }
}

test "a mistake in the command line prints no tables" with scenarios {
  arguments = each("--round level", "level level")
  refusal = cutfill(arguments)
  expect refusal.exit_code == 2 and refusal.stdout == ""
  expect refusal.stderr.starts_with("cutfill: ")
}

test "a damaged job is refused or measured, and never panics" (position: u16, new_byte: u8?) {
  var input = copy example
  index = Int(position) % input.size
  if new_byte is some(byte) { input[index] = byte } else { input.truncate(index) }
  given = job.parse(input) catch _ { return }
  road = given.stations.map(sections.measure)
  expect report.tables(road, :rounded).contains("total")
  expect report.tables(road, :rounded, given.terms).contains("Hauls")
}

test "a reader that goes away ends the tool with 141" with scenarios {
  with_tool(() => {
    process = start_command("level")
    process.close_output()
    expect process.wait_for_exit(1m) == 141
  })
}

test "a miss is still reported when the reader goes away" with scenarios {
  with_tool(() => {
    process = start_command("")
    process.close_output()
    process.type_text(flat_template + level_stations("0 flat", 10000, [0, 9000]))
    process.close_input()
    expect process.wait_for_exit(1m) == 141
    expect process.stderr() == """
      cutfill: station 10000, left: the slope misses the surveyed ground
      cutfill: station 10000, right: the slope misses the surveyed ground

      """
  })
}

// Checks that --haul adds these tables, and changes nothing else.
fn expect_plan(input: Str, added: Str, options: Str = "", exit_code: u8 = 0) {
  plain = cutfill(options, input)
  expect plain.exit_code == exit_code
  expect cutfill("--haul {options}", input)
    == CommandResult { ..plain, stdout: "{plain.stdout}\n{added}" }
}

test "--haul plans the example, with soil that shrinks" with scenarios {
  input = "shrink 15\n" + example.utf8_lossy()
  added = """
    Balance (m3)
     from     to    kept     sent  received   waste  borrow
        0  20000  24.191  175.473     0.000  70.625   0.000
    20000  40000  52.288    0.000   175.473   0.000   0.000
    total         76.479  175.473   175.473  70.625   0.000

    Hauls (m3)
      dug  placed  distance   volume
        0   20000     20000  175.473
    total             20000  175.473

    """
  expect_plan(input, added)
}

test "--haul hauls as little as it can, and in order" with scenarios {
  input =
    simple_template + level_stations("0 simple", 20000, [2000, 0, 0, -1000, 0, 1000, 0, 0, -2000])
  added = """
    Balance (m3)
      from      to   kept     sent  received  waste  borrow
         0   20000  0.000  200.000     0.000  0.000   0.000
     20000   40000  0.000    0.000     0.000  0.000   0.000
     40000   60000  0.000    0.000    90.000  0.000   0.000
     60000   80000  0.000    0.000    90.000  0.000   0.000
     80000  100000  0.000   90.000     0.000  0.000   0.000
    100000  120000  0.000   90.000     0.000  0.000   0.000
    120000  140000  0.000    0.000     0.000  0.000   0.000
    140000  160000  0.000    0.000   200.000  0.000   0.000
     total          0.000  380.000   380.000  0.000   0.000

    Hauls (m3)
       dug  placed  distance   volume
         0   40000     40000   90.000
         0   60000     60000   90.000
         0  140000    140000   20.000
     80000  140000     60000   90.000
    100000  140000     40000   90.000
     total             54737  380.000

    """
  expect_plan(input, added)
}

test "--haul wastes and borrows what's out of reach" with scenarios {
  input = "reach 60000\n"
    + simple_template
    + level_stations("0 simple", 20000, [2000, 0, 0, -1000, 0, 1000, 0, 0, -2000])
  added = """
    Balance (m3)
      from      to   kept     sent  received   waste  borrow
         0   20000  0.000  180.000     0.000  20.000   0.000
     20000   40000  0.000    0.000     0.000   0.000   0.000
     40000   60000  0.000    0.000    90.000   0.000   0.000
     60000   80000  0.000    0.000    90.000   0.000   0.000
     80000  100000  0.000   90.000     0.000   0.000   0.000
    100000  120000  0.000   90.000     0.000   0.000   0.000
    120000  140000  0.000    0.000     0.000   0.000   0.000
    140000  160000  0.000    0.000   180.000   0.000  20.000
     total          0.000  360.000   360.000  20.000  20.000

    Hauls (m3)
       dug  placed  distance   volume
         0   40000     40000   90.000
         0   60000     60000   90.000
     80000  140000     60000   90.000
    100000  140000     40000   90.000
     total             50000  360.000

    """
  expect_plan(input, added)
}

test "--haul wastes unfit soil, and borrows as late as it can" with scenarios {
  input = simple_template
    + station(0, "0 simple", level(-2000))
    + station(20000, "0 simple", level(0))
    + station(40000, "0 simple", level(1000), is_unfit: true)
    + station(60000, "0 simple", level(1000))
    + station(80000, "0 simple", level(1000))
    + station(100000, "0 simple", level(1000), is_unfit: true)
    + station(120000, "0 simple", level(0))
    + station(140000, "0 simple", level(-2000))
  added = """
    Balance (m3)
      from      to   kept     sent  received    waste  borrow
         0   20000  0.000    0.000   200.000    0.000   0.000
     20000   40000  0.000    0.000     0.000   90.000   0.000
     40000   60000  0.000   90.000     0.000   90.000   0.000
     60000   80000  0.000  180.000     0.000    0.000   0.000
     80000  100000  0.000   90.000     0.000   90.000   0.000
    100000  120000  0.000    0.000     0.000   90.000   0.000
    120000  140000  0.000    0.000   160.000    0.000  40.000
     total          0.000  360.000   360.000  360.000  40.000

    Hauls (m3)
      dug  placed  distance   volume
    40000       0     40000   90.000
    60000       0     60000  110.000
    60000  120000     60000   70.000
    80000  120000     40000   90.000
    total             50000  360.000

    """
  plain = cutfill("", input)
  expect plain.exit_code == 0 and not plain.stdout.contains("unfit")
  marked = plain.stdout
    .replace(" 40000  9.000   0.000\n", " 40000  9.000   0.000  unfit\n")
    .replace("100000  9.000   0.000\n", "100000  9.000   0.000  unfit\n")
  expect cutfill("--haul", input) == CommandResult { ..plain, stdout: "{marked}\n{added}" }
}

test "--haul plans each side of a missed station by itself" with scenarios {
  input = simple_template
    + station(0, "0 simple", level(2000))
    + station(20000, "0 simple", level(0))
    + station(40000, "0 simple", level(-1000))
    + station(60000, "0 simple", level(-1000, until: 4500))
    + station(80000, "0 simple", level(-2000))
    + station(100000, "0 simple", level(0))
    + station(120000, "0 simple", level(1000))
  added = """
    Balance (m3)
      from      to   kept     sent  received    waste   borrow
         0   20000  0.000   90.000     0.000  110.000    0.000
     20000   40000  0.000    0.000    90.000    0.000    0.000
     40000   60000      -        -         -        -        -
     60000   80000      -        -         -        -        -
     80000  100000  0.000    0.000    90.000    0.000  110.000
    100000  120000  0.000   90.000     0.000    0.000    0.000
     total          0.000  180.000   180.000  110.000  110.000  INCOMPLETE: leaves out 2 of 6 stretches; waste and borrow may be too high or too low

    Hauls (m3)
       dug  placed  distance   volume
         0   20000     20000   90.000
    100000   80000     20000   90.000
     total             20000  180.000  INCOMPLETE: leaves out 2 of 6 stretches

    """
  expect_plan(input, added, exit_code: 1)
}

test "--exact rounds nothing in a plan" with scenarios {
  input = "reach 20001\nshrink -10\n"
    + simple_template
    + station(0, "0 simple", level(-1000))
    + station(20000, "0 simple", level(0))
    + station(40001, "0 simple", level(1000))
  added = """
    Balance (mm3)
    from\tto\tkept\tsent\treceived\twaste\tborrow
    0\t20000\t0\t0\t900000000000/11\t0\t0
    20000\t40001\t0\t900000000000/11\t0\t90049500000/11\t0
    total\t\t0\t900000000000/11\t900000000000/11\t90049500000/11\t0

    Hauls (mm3)
    dug\tplaced\tdistance\tvolume
    20000\t0\t40001/2\t900000000000/11
    total\t\t40001/2\t900000000000/11

    """
  expect_plan(input, added, "--exact")
}

test "half a millimeter past the reach is too far" with scenarios {
  input = "reach 20000\n"
    + simple_template
    + station(0, "0 simple", level(-1000))
    + station(20000, "0 simple", level(0))
    + station(40001, "0 simple", level(1000))
  added = """
    Balance (m3)
     from     to   kept   sent  received   waste  borrow
        0  20000  0.000  0.000     0.000   0.000  90.000
    20000  40001  0.000  0.000     0.000  90.005   0.000
    total         0.000  0.000     0.000  90.005  90.000

    Hauls (m3)
      dug  placed  distance  volume
    total                 -   0.000

    """
  expect_plan(input, added)
}

test "a bad shrink is a mistake, with or without --haul" with scenarios {
  options = each("", "--haul")
  stderr = "cutfill: line 2: '100' isn't a whole percentage from -99 to 99\n"
  input =
    "reach 0\nshrink 100\n" + simple_template + level_stations("0 simple", 20000, [1000, -1000])
  expect cutfill(options, input) == CommandResult { exit_code: 2, stderr }
}

test "a plan matches the model, and its lines change nothing without --haul" (
  seed: u32,
  scale: Scale,
) with scenarios {
  (sites, terms) = draw_haul_job(seed, scale)
  for options in ["", "--haul", "--haul --exact"] {
    hauling: model.Hauling? = if options.contains("--haul") { terms } else { none }
    model.Output { stdout, stderr, exit_code } =
      model.run(sites, options.contains("--exact"), hauling)
    expect cutfill(options, terms_text(terms) + job_text(sites))
      == CommandResult { exit_code, stdout, stderr }
  }
}

test "on a fill, the slope runs straight down from the shoulder" with scenarios {
  input = ditched_template
    + station(0, "100000 ditched", level(98000))
    + station(20000, "100000 ditched", level(99000))
  stdout = """
    Stakes (mm)
    station  side   slope  offset  elevation
          0  left   fill    10440      98000  ditch left out
          0  right  fill    10440      98000  ditch left out
      20000  left   fill     7440      99000  ditch left out
      20000  right  fill     7440      99000  ditch left out

    Areas (m2)
    station    cut    fill
          0  0.000  29.314
      20000  0.000  11.434

    Volumes (m3)
     from     to    cut     fill
        0  20000  0.000  407.472
    total         0.000  407.472

    """
  expect cutfill("", input) == CommandResult { stdout }
}

test "each side of each station decides about its own ditch" with scenarios {
  input = ditched_template
    + station(0, "100000 ditched", [(-20000, 103000), (20000, 97000)])
    + station(20000, "100000 ditched", level(101000))
  stdout = """
    Stakes (mm)
    station  side   slope  offset  elevation
          0  left   cut     10394     101559
          0  right  fill     8073      98789  ditch left out
      20000  left   cut      9555     101000
      20000  right  cut      9555     101000

    Areas (m2)
    station     cut   fill
          0   7.730  2.465
      20000  20.513  0.000

    Volumes (m3)
     from     to      cut    fill
        0  20000  282.434  24.650
    total         282.434  24.650

    """
  expect cutfill("", input) == CommandResult { stdout }
}

test "a ditch is built whole until its lowest end clears the ground" with scenarios {
  input = vee_template
    + station(0, "200 vee", level(0))
    + station(10000, "500 vee", level(0))
    + station(20000, "501 vee", level(0))
  stdout = """
    Stakes (mm)
    station  side   slope  offset  elevation
          0  left   fill     6400          0
          0  right  fill     6400          0
      10000  left   fill     7000          0
      10000  right  fill     7000          0
      20000  left   fill     5002          0  ditch left out
      20000  right  fill     5002          0  ditch left out

    Areas (m2)
    station    cut   fill
          0  0.360  1.840
      10000  0.000  5.500
      20000  0.000  4.510

    Volumes (m3)
     from     to    cut    fill
        0  10000  1.800  36.700
    10000  20000  0.000  50.050
    total         1.800  86.750

    """
  expect cutfill("", input) == CommandResult { stdout }
}

test "a ditch that comes before a surface is always built" with scenarios {
  input = "template path\nsurface 4000 0\nditch 500 -250\nditch 500 250\n"
    + "surface 1000 0\nditch 1000 -250\ncut 1:1\nfill 2:1\n"
    + "template inner\nsurface 4000 0\nditch 500 -250\nditch 500 250\n"
    + "surface 1000 0\ncut 1:1\nfill 2:1\n"
    + station(0, "1000 path inner", level(0))
    + station(10000, "1000 inner path", level(0))
  stdout = """
    Stakes (mm)
    station\tside\tslope\toffset\televation
    0\tleft\tfill\t8000\t0\tditch left out
    0\tright\tfill\t8000\t0
    10000\tleft\tfill\t8000\t0
    10000\tright\tfill\t8000\t0\tditch left out

    Areas (mm2)
    station\tcut\tfill
    0\t0\t13750000
    10000\t0\t13750000

    Volumes (mm3)
    from\tto\tcut\tfill
    0\t10000\t0\t137500000000
    total\t\t0\t137500000000

    """
  expect cutfill("--exact", input) == CommandResult { stdout }
}

test "a slope that misses from the shoulder has the miss's remark alone" with scenarios {
  input = steep_template
    + vee_template
    + station(0, "1000 steep", level(0, until: 6500))
    + station(10000, "600 vee", level(0, until: 5500))
  stdout = """
    Stakes (mm)
    station  side   slope  offset  elevation
          0  left   fill     7000          0  ditch left out
          0  right  fill        -          -  the slope misses the surveyed ground
      10000  left   fill     5200          0  ditch left out
      10000  right  -           -          -  the edge is outside the surveyed ground

    Areas (m2)
    station  cut  fill
          0    -     -
      10000    -     -

    Volumes (m3)
     from     to  cut  fill
        0  10000    -     -
    total           -     -  INCOMPLETE: leaves out 1 of 1 stretch

    """
  stderr = "cutfill: station 0, right: the slope misses the surveyed ground\n"
    + "cutfill: station 10000, right: the edge is outside the surveyed ground\n"
  expect cutfill("", input) == CommandResult { exit_code: 1, stdout, stderr }
}

test "a ditch's ends are compared with the ground exactly" with scenarios {
  input = steep_template + station(0, "500 steep", [(-15000, 1), (15000, -1)])
  stdout = """
    Stakes (mm)
    station\tside\tslope\toffset\televation
    0\tleft\tcut\t67500000/14999\t4500/14999
    0\tright\tfill\t27500000/4999\t-5500/14997\tditch left out

    Areas (mm2)
    station\tcut\tfill
    0\t20250000/224999999\t1012440032000000/224969997

    Volumes (mm3)
    from\tto\tcut\tfill
    total\t\t-\t-\ta volume needs two stations

    """
  expect cutfill("--exact", input) == CommandResult { stdout }
}

test "--haul moves no soil for a ditch that's left out" with scenarios {
  input = "shrink 20\n"
    + vee_template
    + station(0, "-1000 vee", level(0))
    + station(10000, "0 vee", level(0))
    + station(20000, "1000 vee", level(0))
    + station(30000, "1000 vee", level(0))
  stdout = """
    Stakes (mm)
    station  side   slope  offset  elevation
          0  left   cut      7000          0
          0  right  cut      7000          0
      10000  left   none     6000          0
      10000  right  none     6000          0
      20000  left   fill     6000          0  ditch left out
      20000  right  fill     6000          0  ditch left out
      30000  left   fill     6000          0  ditch left out
      30000  right  fill     6000          0  ditch left out

    Areas (m2)
    station     cut    fill
          0  14.000   0.000
      10000   1.000   0.000
      20000   0.000  10.000
      30000   0.000  10.000

    Volumes (m3)
     from     to     cut     fill
        0  10000  75.000    0.000
    10000  20000   5.000   50.000
    20000  30000   0.000  100.000
    total         80.000  150.000

    Balance (m3)
     from     to   kept    sent  received  waste   borrow
        0  10000  0.000  75.000     0.000  0.000    0.000
    10000  20000  5.000   0.000    57.500  0.000    0.000
    20000  30000  0.000   0.000    17.500  0.000  107.500
    total         5.000  75.000    75.000  0.000  107.500

    Hauls (m3)
      dug  placed  distance  volume
        0   10000     10000  57.500
        0   20000     20000  17.500
    total             12333  75.000

    """
  expect cutfill("--haul", input) == CommandResult { stdout }
}

test "an incomplete plan warns that its waste and borrow may be too high" with scenarios {
  // With its whole survey, this road borrows nothing.
  input = plain_template
    + station(0, "100000 plain", level(101000))
    + station(20000, "100000 plain", level(101000))
    + station(40000, "100000 plain", level(100000, until: 4000))
    + station(60000, "100000 plain", level(99000))
    + station(80000, "100000 plain", level(99000))
  added = """
    Balance (m3)
     from     to   kept   sent  received    waste   borrow
        0  20000  0.000  0.000     0.000  239.424    0.000
    20000  40000      -      -         -        -        -
    40000  60000      -      -         -        -        -
    60000  80000  0.000  0.000     0.000    0.000  228.672
    total         0.000  0.000     0.000  239.424  228.672  INCOMPLETE: leaves out 2 of 4 stretches; waste and borrow may be too high or too low

    Hauls (m3)
      dug  placed  distance  volume
    total                 -   0.000  INCOMPLETE: leaves out 2 of 4 stretches

    """
  expect_plan(input, added, exit_code: 1)
}

test "a total of dashes has no waste or borrow to warn of" with scenarios {
  input = plain_template
    + station(0, "100000 plain", level(101000, until: 4000))
    + station(20000, "100000 plain", level(101000))
  added = """
    Balance (m3)
     from     to  kept  sent  received  waste  borrow
        0  20000     -     -         -      -       -
    total            -     -         -      -       -  INCOMPLETE: leaves out 1 of 1 stretch

    Hauls (m3)
      dug  placed  distance  volume
    total                 -       -  INCOMPLETE: leaves out 1 of 1 stretch

    """
  expect_plan(input, added, exit_code: 1)
}

// Checks that the job is refused with this message, whatever the options.
fn expect_mistake(input: Str, message: Str) {
  for options in ["", "--exact", "--haul"] {
    expect cutfill(options, input) == CommandResult { exit_code: 2, stderr: "cutfill: {message}\n" }
  }
}

test "a # in a name is refused, and doesn't hide the right side's template" with scenarios {
  input = ditched_template
    + "template type#2\nsurface 4800 -120\ncut 1.5:1\nfill 3:1\n"
    + station(0, "100200 type#2 ditched", level(101000))
  expect_mistake(input, "line 8: a '#' can't be part of a word, so put a space before a comment")
}

test "a plan shows that an unfit line marks the station above it" with scenarios {
  input = ditched_template
    + plain_template
    + station(0, "100000 ditched", [(-15000, 101900), (0, 101000), (15000, 100400)])
    + "\nunfit\n"
    + station(20000, "100200 ditched plain", [(-15000, 101700), (-2000, 100400), (15000, 98300)])
    + station(40000, "100400 plain", [(-15000, 99600), (15000, 98500)])
  stdout = """
    Stakes (mm)
    station  side   slope  offset  elevation
          0  left   cut     10500     101630
          0  right  cut      9014     100639
      20000  left   cut      9476     101148
      20000  right  fill     7279      99254
      40000  left   fill     7649      99330
      40000  right  fill     9539      98700

    Areas (m2)
    station     cut    fill
          0  21.800   0.000  unfit
      20000   5.229   2.056
      40000   0.000  17.303

    Volumes (m3)
     from     to      cut     fill
        0  20000  270.290   20.563
    20000  40000   52.288  193.597
    total         322.577  214.159

    Balance (m3)
     from     to    kept    sent  received    waste   borrow
        0  20000  20.563  31.725     0.000  218.002    0.000
    20000  40000  52.288   0.000    31.725    0.000  109.584
    total         72.850  31.725    31.725  218.002  109.584

    Hauls (m3)
      dug  placed  distance  volume
        0   20000     20000  31.725
    total             20000  31.725

    """
  expect cutfill("--haul", input) == CommandResult { stdout }
  expect cutfill("", input) == cutfill("", example.utf8_lossy())
}

test "an unfit station is marked even if it has no areas, or no cut" with scenarios {
  input = plain_template
    + station(0, "100000 plain", level(101000))
    + station(20000, "100000 plain", level(101000))
    + station(40000, "100000 plain", level(100000, until: 4000), is_unfit: true)
    + station(60000, "100000 plain", level(99000))
    + station(80000, "100000 plain", level(99000), is_unfit: true)
  stdout = """
    Stakes (mm)
    station\tside\tslope\toffset\televation
    0\tleft\tcut\t6480\t101000
    0\tright\tcut\t6480\t101000
    20000\tleft\tcut\t6480\t101000
    20000\tright\tcut\t6480\t101000
    40000\tleft\tcut\t4980\t100000
    40000\tright\t-\t-\t-\tthe edge is outside the surveyed ground
    60000\tleft\tfill\t7440\t99000
    60000\tright\tfill\t7440\t99000
    80000\tleft\tfill\t7440\t99000
    80000\tright\tfill\t7440\t99000

    Areas (mm2)
    station\tcut\tfill
    0\t11971200\t0
    20000\t11971200\t0
    40000\t-\t-\tunfit
    60000\t0\t11433600
    80000\t0\t11433600\tunfit

    Volumes (mm3)
    from\tto\tcut\tfill
    0\t20000\t239424000000\t0
    20000\t40000\t-\t-
    40000\t60000\t-\t-
    60000\t80000\t0\t228672000000
    total\t\t239424000000\t228672000000\tINCOMPLETE: leaves out 2 of 4 stretches

    Balance (mm3)
    from\tto\tkept\tsent\treceived\twaste\tborrow
    0\t20000\t0\t0\t0\t239424000000\t0
    20000\t40000\t-\t-\t-\t-\t-
    40000\t60000\t-\t-\t-\t-\t-
    60000\t80000\t0\t0\t0\t0\t228672000000
    total\t\t0\t0\t0\t239424000000\t228672000000\tINCOMPLETE: leaves out 2 of 4 stretches; waste and borrow may be too high or too low

    Hauls (mm3)
    dug\tplaced\tdistance\tvolume
    total\t\t-\t0\tINCOMPLETE: leaves out 2 of 4 stretches

    """
  stderr = "cutfill: station 40000, right: the edge is outside the surveyed ground\n"
  expect cutfill("--exact --haul", input) == CommandResult { exit_code: 1, stdout, stderr }
}

test "a comment can't swallow the point that an editor shows below it" with scenarios {
  input = plain_template + """
    station 20000
    road 100200 plain
    ground -15000 101700 # fence\u{2028}ground -2000 100400
    ground 15000 98300
    """
  expect_mistake(input, "line 8: a comment can't hold U+2028, which may be shown as a line break")
}

test "a slope beyond the stated limit is refused" with scenarios {
  rule =
    "a slope is two numbers above 0, as in 1.5:1, with up to 9 digits on each side of the point"
  (line, cut, fill) = each((3, "9223372036:1", "3:1"), (4, "1.5:1", "3:1e9"))
  input = "template odd\nsurface 4000 0\ncut {cut}\nfill {fill}\n" + station(0, "0 odd", level(0))
  expect_mistake(input, "line {line}: {rule}")
}

test "a ditch is left out in a cut too, in a job that's odd but has no mistake" with scenarios {
  input = "#lot#2, by Ås farm\ntemplate wall\t#type#2\nsurface 3600 -72\n"
    + "cut 1:999999999.999999999\nfill 3:1\n"
    + ditched_template
    + "station 0\nroad 100000 wall ditched\nunfit\nground -20000 101000\nground 5500 101000\n"
    + "ground 6600 99400\nground 7200 99000\nground 20000 98000"
  stdout = """
    Stakes (mm)
    station  side   slope  offset  elevation
          0  left   cut      3600     101000
          0  right  cut      5808     100552  ditch left out

    Areas (m2)
    station    cut   fill
          0  9.496  0.000

    Volumes (m3)
     from  to  cut  fill
    total        -     -  a volume needs two stations

    """
  expect cutfill("", input) == CommandResult { stdout }
}
