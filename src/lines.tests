// Most of these read a whole job, since that's where a lost word or a miscounted line would show.
import random
import ./helpers { pick, point }
import ./job { Mistake, parse, sample, with_line }
import ./random_jobs { Scale, draw_job, job_text }

test "a file from Windows reads the same" {
  expect parse("\u{feff}{sample.replace("\n", "\r\n").replace(" ", "\t")}") == parse(sample)
}

test "a comment that ends in a lone carriage return doesn't hide the next line" {
  station = parse(sample + " # fence\rground 12000 500").stations[0]
  expect station.ground.points == [point(-9000, 1200), point(9000, 800), point(12000, 500)]
}

// Writes the same lines with any mix of spacing, comments and line endings.
fn retyped(lines: [Str], seed: u32) -> Text {
  var rng = random.new(seed), text = ""
  for line in lines {
    text.add(pick(edit rng, ["", "  ", "\t"]))
    text.add(line.replace(" ", pick(edit rng, [" ", "   ", "\t"])))
    text.add(pick(edit rng, ["", " ", " #", " # 5° # fence#2", "\t# ground 0 0"]))

    // A line feed straight after a carriage return would be part of the same ending.
    text.add(pick(edit rng, ["\r", "\r\n", if text.ends_with("\r") { "\r" } else { "\n" }]))
  }

  text
}

test "spacing, comments and line endings never change a job" (seed: u32, scale: Scale) {
  plain = job_text(draw_job(seed, scale))
  lines = plain.replace("\n", each("\n", "\n\n")).lines()
  expect parse(retyped(lines, seed)) == parse(plain)
}

test "spacing, comments and line endings never move a mistake" (seed: u32) {
  var lines = sample.lines()
  at = each(0..=lines.size)
  lines.insert(at, "grund 0 0")
  expect parse(retyped(lines, seed)) fails Mistake { line, .. } and line == at + 1
}

fn words_by_line(input: [u8]) -> List<List<Str>> { split(input).map(line => words(line)) }

test "a # starts a comment between words, and is a mistake anywhere else" (
  seed: u32,
  scale: Scale,
) {
  var rng = random.new(seed)
  plain = job_text(draw_job(seed, scale)).replace(" ", each(" ", "\t", "\u{c}"))
  above = plain[..rng.below(plain.size + 1)]
  input = above + "#2 ditched"
  if input.words().has("#2") {
    expect words_by_line(input) == words_by_line(above)
  } else {
    expect parse(input) fails Mistake { line, message }
      and line == above.count("\n") + 1
      and message.ends_with("put a space before a comment")
  }
}

test "a # is a mistake after any character that doesn't separate words" {
  last = each("0", "é", "\u{a0}", "\u{b}", "\u{85}", "\u{2028}", "\u{2029}")
  expect with_line(9, "ground 0 10{last}#{each("", "fence", " fence # post")}")
    == "9: a '#' can't be part of a word, so put a space before a comment"
}

test "what's shown below a comment is read or refused, and never lost" (noise: List<u8>) {
  // These are all of Unicode's mandatory line breaks.
  ending = each("\n", "\r", "\r\n", "\u{b}", "\u{c}", "\u{85}", "\u{2028}", "\u{2029}")
  comment = noise.filter(byte => byte != '\n' and byte != '\r')
  input = concat([sample, " #", comment, ending, "ground 12000 500"])
  given = parse(input) catch mistake {
    expect mistake.line == 10 and mistake.message.starts_with("a comment can't hold U+")
    return
  }

  expect given.stations[0].ground.points.last() == point(12000, 500)
}

test "a comment may hold any character but five, even beside bytes that aren't UTF-8" {
  start = each(concat(["#"]), concat(["unfit # 5", [0xb0, 0x85, 0xe2]]))
  var refused = List<Int>()
  for code in 0..=0x10ffff {
    character = Char.of(u32(code)) else continue
    input = concat([start, "{character}"])
    _ = words_by_line(input) catch _ {
      expect parse(input) fails Mistake { line: 1, .. }
      refused.push(code)
    }
  }

  expect refused == [0xb, 0xc, 0x85, 0x2028, 0x2029]
}

test "outside a comment, a form feed separates words, and the other four are part of one" {
  expect parse(sample.replace("-300  #", "\u{c}-300\u{c}#")) == parse(sample)
  name = "la{each("\u{b}", "\u{85}", "\u{2028}", "\u{2029}")}ne"
  expect parse(sample.replace("lane", "{name} # odd")) == parse(sample)
}

test "only a comment may hold bytes that aren't UTF-8" {
  expect parse(concat([sample, " # 5", [0xb0]])) == parse(sample)
  expect parse([0xb0]) fails Mistake { line: 1, message: "this isn't UTF-8 text" }
}
