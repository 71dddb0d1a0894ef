// The jobs that the command refuses, and the odd ones that it accepts.
import server/scenarios { CommandResult }
import ../job
import ../main { cutfill }
import ../report
import ../sample_jobs {
  ditched_template, example, flat_template, level, level_stations, plain_template, simple_template,
  station,
}
import ../sections

// Checks that the job is refused with this message, whatever the options.
fn expect_mistake(input: Str, message: Str) {
  for options in ["", "--exact", "--haul"] {
    expect cutfill(options, input) == CommandResult { exit_code: 2, stderr: "cutfill: {message}\n" }
  }
}

test "bad input prints no tables" with scenarios {
  expect cutfill("x")
    == CommandResult { exit_code: 2, stderr: "cutfill: \"x\": no such file or folder\n" }
  expect cutfill("", "")
    == CommandResult { exit_code: 2, stderr: "cutfill: the job has no stations\n" }
  expect cutfill("", flat_template + level_stations("0 flat", 10000, [0]) + "station")
    == CommandResult { exit_code: 2, stderr: "cutfill: line 9: expected 'station DISTANCE'\n" }
}

test "a bad shrink is a mistake, with or without --haul" with scenarios {
  options = each("", "--haul")
  stderr = "cutfill: line 2: '100' isn't a whole percentage from -99 to 99\n"
  input =
    "reach 0\nshrink 100\n" + simple_template + level_stations("0 simple", 20000, [1000, -1000])
  expect cutfill(options, input) == CommandResult { exit_code: 2, stderr }
}

test "a # in a name is refused, and doesn't hide the right side's template" with scenarios {
  input = ditched_template
    + "template type#2\nsurface 4800 -120\ncut 1.5:1\nfill 3:1\n"
    + station(0, "100200 type#2 ditched", level(101000))
  expect_mistake(input, "line 8: a '#' can't be part of a word, so put a space before a comment")
}

test "a comment can't swallow the point that an editor shows below it" with scenarios {
  input = plain_template + """
    station 20000
    road 100200 plain
    ground -15000 101700 # fence\u{2028}ground -2000 100400
    ground 15000 98300
    """
  expect_mistake(input, "line 8: a comment can't hold U+2028, which may be shown as a line break")
}

test "a slope beyond the stated limit is refused" with scenarios {
  rule =
    "a slope is two numbers above 0, as in 1.5:1, with up to 9 digits on each side of the point"
  (line, cut, fill) = each((3, "9223372036:1", "3:1"), (4, "1.5:1", "3:1e9"))
  input = "template odd\nsurface 4000 0\ncut {cut}\nfill {fill}\n" + station(0, "0 odd", level(0))
  expect_mistake(input, "line {line}: {rule}")
}

test "a damaged job is refused or measured, and never panics" (position: u16, new_byte: u8?) {
  var input = copy example
  index = Int(position) % input.size
  if new_byte is some(byte) { input[index] = byte } else { input.truncate(index) }
  given = job.parse(input) catch _ { return }
  road = given.stations.map(sections.measure)
  expect report.tables(road, :rounded).contains("total")
  expect report.tables(road, :rounded, given.terms).contains("Hauls")
}

test "a comment may hold a # of its own, and letters that aren't ASCII" with scenarios {
  rest = "surface 3600 -72\ncut 1:1\nfill 3:1\n" + station(0, "0 wall", level(1000))
  expect cutfill("", "#lot#2, by Ås farm\ntemplate wall\t#type#2\n" + rest)
    == CommandResult { stdout: cutfill("", "template wall\n" + rest).stdout }
}

test "the last line needs no line ending" with scenarios {
  input = flat_template + station(0, "0 flat", level(1000))
  expect cutfill("", input.trim_end()) == CommandResult { stdout: cutfill("", input).stdout }
}

test "a job may mix its line endings and spacing, after a byte order mark" with scenarios {
  input = "\u{feff}template  curbed\r\nsurface\t3000\t0\rsurface  0  200\nsurface\t1000\t0\r\n"
    + "cut  20e-1:1\rfill\t3:1\n"
    + "station  -10000\r\nroad\t0\tcurbed\rground  -7000  -800\nground\t-4000\t100\r\n"
    + "ground  4000  100\rground\t7000\t-800\nground  8000  -3000\r\nground\t30000\t-3000\r"
    + "station  5000\nroad\t0\tcurbed\r\nground  -9000  1200\rground\t9000\t1200"
  stdout = """
    Stakes (mm)
    station  side   slope  offset  elevation
     -10000  left   fill     7000       -800
     -10000  right  fill     7000       -800
       5000  left   cut      6000       1200
       5000  right  cut      6000       1200

    Areas (m2)
    station     cut   fill
     -10000   0.600  0.500
       5000  11.200  0.000

    Volumes (m3)
      from    to     cut   fill
    -10000  5000  88.500  3.750
     total        88.500  3.750

    """
  expect cutfill("-", input) == CommandResult { stdout }
}

test "a second unfit line is refused" with scenarios {
  input = simple_template
    + "station 0\nroad 0 simple\nunfit\nunfit\nground -20000 1000\nground 20000 1000\n"
  expect_mistake(input, "line 8: this station is already marked 'unfit'")
}

test "an unknown word is reported ahead of a misplaced line above it" with scenarios {
  input = simple_template + "shrink 15\n" + station(0, "0 simple", level(1000)) + "grund 30000 0\n"
  keywords = "template, surface, ditch, cut, fill, station, road, ground, unfit, shrink, reach"
  expect_mistake(input, "line 10: 'grund' isn't one of {keywords}")
}
