import random
import ./helpers { pick, point }

pub const sample = """
  template lane
    surface 3000 -60
    ditch 900 -300  # down to the ditch's bottom
    cut 1.5:1
    fill 3:1

  station 0
    road 1000 lane
    ground -9000 1200
    ground 9000 800
  """

// Returns the mistake in the sample when one of its lines is replaced.
pub fn with_line(number: Int, replacement: Str) -> Text {
  var lines = sample.lines()
  lines[number - 1] = replacement
  _ = parse(lines.join("\n")) catch mistake { return "{mistake.line else 0}: {mistake.message}" }
  "accepted"
}

test "a station holds its template and its ground" {
  station = parse(sample).stations[0]
  expect station.left == station.right
  expect station.left.corners == [point(0, 1000), point(3000, 940), point(3900, 640)]
  expect 2 * station.left.slopes.cut.run == 3 * station.left.slopes.cut.height
  expect station.left.slopes.fill.run == 3 * station.left.slopes.fill.height
  expect station.ground.points == [point(-9000, 1200), point(9000, 800)]
}

test "each side may have its own template" {
  wide = "template wide\nsurface 5000 0\ncut 1:1\nfill 1:1\n"
  station = parse(wide + sample.replace("1000 lane", "1000 lane wide")).stations[0]
  expect (station.left.edge(), station.right.edge()) == (point(3900, 640), point(5000, 1000))
}

test "pieces are laid in the order written, whatever their kind" {
  station = parse(sample.replace("fill 3:1", "fill 3:1\nsurface 100 7")).stations[0]
  expect station.left.corners[2..] == [point(3900, 640), point(4000, 647)]
}

fn ditch_after_adding(pieces: Str) -> List<Point> {
  copy parse(sample.replace("fill 3:1", "fill 3:1\n{pieces}")).stations[0].left.ditch()
}

test "a side's ditch is all of its pieces after the last surface" {
  expect ditch_after_adding("") == [point(3900, 640)]
  expect ditch_after_adding("ditch 0 5") == [point(3900, 640), point(3900, 645)]
  expect ditch_after_adding("surface 100 7\nditch 10 -1") == [point(4010, 646)]
  expect ditch_after_adding("surface 0 0").is_empty()
}

test "a slope keeps all nine decimal places" {
  slope =
    parse(sample.replace("1.5:1", "999999999.999999999:0.000000001")).stations[0].left.slopes.cut
  expect slope.run == 999_999_999_999_999_999 * slope.height
}

test "a template has to come before the station that uses it" {
  late = "\ntemplate late\nsurface 5000 0\ncut 1:1\nfill 1:1"
  expect parse(sample.replace("1000 lane", "1000 late") + late) fails Mistake {
    line: 8,
    message: "no template named 'late' comes before this line",
  }
}

test "a job needs a station" {
  expect parse(each("", "# nothing")) fails Mistake {
    line: none,
    message: "the job has no stations",
  }
}

test "mistakes in a template" {
  expect with_line(1, "") == "2: expected a template or a station to begin before this line"
  expect with_line(1, "template") == "1: expected 'template NAME'"
  expect with_line(2, "") == "1: this template needs a 'surface' line"
  expect with_line(2, "surface -1 0") == "2: a width is measured outward, so it can't be negative"
  expect with_line(3, "ditch 1") == "3: expected 'ditch WIDTH RISE'"
  expect with_line(4, "cut 2") == "4: expected 'cut RUN:HEIGHT'"
  expect with_line(5, "") == "1: this template needs a 'fill' line"
  expect with_line(6, "cut 1:1") == "6: this template already has a 'cut' line"
  expect with_line(6, "ground 0 0") == "6: 'ground' doesn't belong in a template"
  expect with_line(6, "template lane") == "6: there's already a template named 'lane'"
}

test "a slope is neither flat nor upright, and is never rounded" {
  ratio = each("0:1", "1:0", "-2:1", "2:", "1:2:3", "1.0000000001:1", "99999999999:1")
  expect with_line(4, "cut {ratio}").starts_with("4: a slope is two numbers above 0")
}

// Writes this many billionths, with the point anywhere and an exponent that makes up for it.
fn respelled(edit rng: random.Rng, billionths: Str) -> Text {
  at = rng.below(billionths.size + 1)
  exponent = billionths.size - at - 9
  pick(edit rng, ["", "+", "0000000000"])
    + "{billionths[..at]}.{billionths[at..]}"
    + pick(edit rng, ["", "0000000000"])
    + if exponent == 0 { "" } else { "e{exponent}" }
}

test "a slope's number has to be below a billion, however it's written" (seed: u32) {
  var rng = random.new(seed), drawn = "{1 + rng.below(9)}"
  for digits in 1..=21 {
    for billionths in [drawn, "1".pad_end(digits, '0'), "9".repeat(digits)] {
      number = respelled(edit rng, billionths)
      (line, keyword) = if rng.below(2) == 0 { (4, "cut") } else { (5, "fill") }
      answer = with_line(line, "{keyword} {pick(edit rng, ["{number}:1", "1:{number}"])}")
      if digits <= 18 {
        expect answer == "accepted"
      } else {
        expect answer.starts_with("{line}: a slope is two numbers above 0")
      }
    }

    drawn.add_int(rng.below(10))
  }
}

test "mistakes in a station" {
  expect with_line(8, "") == "7: this station needs a 'road' line"
  expect with_line(8, "road 0") == "8: expected 'road ELEVATION TEMPLATE [RIGHT_TEMPLATE]'"
  expect with_line(8, "road 0 lame") == "8: no template named 'lame' comes before this line"
  expect with_line(8, "road -9223372036854775807 lane")
    == "8: 'lane' reaches too far for 64-bit millimeters"
  expect with_line(9, "") == "7: this station needs at least two 'ground' lines"
  expect with_line(9, "fill 1:1") == "9: 'fill' doesn't belong in a station"
  expect with_line(9, "grund 0 0").starts_with("9: 'grund' isn't one of template, surface,")
  expect with_line(9, "ground 9000 0") == "10: offsets have to increase, but 9000 follows 9000"
  expect with_line(10, "ground 0 0\nstation 0") == "11: stations have to increase, but 0 follows 0"
}

test "a ditch has to fit in 64 bits, even if it would be left out" {
  expect with_line(3, "ditch 900 9223372036854775807")
    == "8: 'lane' reaches too far for 64-bit millimeters"
}

test "lengths are whole millimeters" {
  word = each("1.5", "1,000", "9223372036854775808", "-9223372036854775808")
  expect with_line(9, "ground {word} 0")
    == "9: '{word}' isn't a whole number of millimeters, or is too large"
}

test "shrink and reach may come in either order, or be left out" {
  expect parse(sample).terms == Terms { shrink: 0, reach: none }
  expect parse("shrink 99\n" + sample).terms == Terms { shrink: 99, reach: none }
  expect parse(each("shrink -99\nreach 0\n", "reach 0\n\n# rock\nshrink -99\n") + sample).terms
    == Terms { shrink: -99, reach: 0 }
}

fn with_heading(lines: Str) -> Text { with_line(1, "{lines}\ntemplate lane") }

test "mistakes in shrink and reach" {
  expect with_heading("shrink") == "1: expected 'shrink PERCENT'"
  expect with_heading("reach 1 2") == "1: expected 'reach DISTANCE'"
  expect with_heading("reach -1") == "1: a reach can't be negative"
  expect with_heading("reach 1.5")
    == "1: '1.5' isn't a whole number of millimeters, or is too large"
  for word in ["100", "-100", "1.5", "15%"] {
    expect with_heading("shrink {word}") == "1: '{word}' isn't a whole percentage from -99 to 99"
  }

  for name in ["shrink", "reach"] {
    expect with_heading("shrink 0\nreach 0\n{name} 0") == "3: this job already has a '{name}' line"
    expect with_line(2, "{name} 5") == "2: '{name}' has to come before the first template"
    expect with_line(8, "{name} 5") == "8: '{name}' has to come before the first template"
  }

  expect parse("shrink 5") fails Mistake { line: none, message: "the job has no stations" }
}

test "unfit may be anywhere among a station's lines, and marks only that station" {
  var lines = sample.lines()
  lines.insert(each(7..=10), "unfit")
  lines.push("station 1\nroad 0 lane\nground 0 0\nground 1 0")
  expect parse(lines.join("\n")).stations.map(station => station.is_unfit) == [true, false]
}

test "mistakes in unfit" {
  expect with_heading("unfit") == "1: expected a template or a station to begin before this line"
  expect with_line(6, "unfit") == "6: 'unfit' doesn't belong in a template"
  expect with_line(7, "station 0\nunfit clay") == "8: expected 'unfit'"
  expect with_line(7, "station 0\nunfit\nunfit") == "9: this station is already marked 'unfit'"
}

test "of a bad comment and an unknown word, the earlier is reported" {
  expect with_heading("grund\nreach 0#").starts_with("1: 'grund' isn't one of")
  expect with_heading("reach 0#\ngrund").starts_with("1: a '#' can't be part of a word")
}

test "which mistake is reported if a line is both repeated and wrong" {
  expect with_heading("reach -1\nreach 0") == "1: a reach can't be negative"
  expect with_heading("reach 0\nreach -1") == "2: this job already has a 'reach' line"
  expect with_heading("shrink 0\nreach -1\nshrink 0") == "2: a reach can't be negative"
  expect with_line(4, "cut 2\ncut 1:1") == "5: this template already has a 'cut' line"
  expect with_line(7, "station 0\nunfit clay\nunfit") == "8: expected 'unfit'"
  expect with_line(7, "station 0\nunfit\nunfit clay") == "9: this station is already marked 'unfit'"
}
