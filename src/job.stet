// Reads a job file. After any `shrink` and `reach` lines, it's a series of blocks, each headed by a
// `template` or a `station` line.
import ./geometry { Millimeters, Point }
import ./ground { Ground }
import ./sections { Station }
import ./soil { Shrink, Terms }
import ./stakes { Slope, Slopes }
import ./templates { HalfRoad, Piece, PieceKind, Template }

pub data Job { terms: Terms, stations: List<Station> }
pub data Mistake { line: Int?, message: Text }

// Returns one station or more, in order along the road.
pub fn parse(input: [u8]) -> Job {
  claim if succeeds {
    found = result.stations
    found.size > 0 and every at in 1..found.size { found[at - 1].distance < found[at].distance }
  }

  lines = read_lines(input)
  var start = lines.find_where(line => line.keyword is not :shrink | :reach) else lines.size
  terms = read_terms(lines[..start])
  var known = Map<Text, Template>(), stations = List<Station>()
  while start < lines.size {
    head = lines[start]
    rest = lines[start + 1..]
    body = rest[..rest.find_where(line => line.keyword is :template | :station) else rest.size]
    match head.keyword {
      :template => add_template(edit known, head, body)
      :station => add_station(edit stations, known, head, body)
      else => fail head.mistake("expected a template or a station to begin before this line")
    }

    start += 1 + body.size
  }

  if stations.is_empty() {
    fail Mistake { line: none, message: "the job has no stations" }
  }

  Job { terms, stations }
}

table Keyword | operands: Str {
  template    | "NAME"
  surface     | "WIDTH RISE"
  ditch       | "WIDTH RISE"
  cut         | "RUN:HEIGHT"
  fill        | "RUN:HEIGHT"
  station     | "DISTANCE"
  road        | "ELEVATION TEMPLATE [RIGHT_TEMPLATE]"
  ground      | "OFFSET ELEVATION"
  unfit       | ""
  shrink      | "PERCENT"
  reach       | "DISTANCE"
}

type Line { number: Int, keyword: Keyword, operands: List<Str> }

// Leaves out comments and blank lines.
fn read_lines(input: [u8]) -> List<Line> {
  byte_order_mark = "\u{feff}"
  var lines = List<Line>()
  for index, raw in split_lines(input.strip_prefix(byte_order_mark) else input) {
    number = index + 1
    var words = without_comment(raw, number).words().list()
    if words.is_empty() { continue }

    first = words.remove(0)
    keyword = Keyword.from_name(first) else {
      choices = Keyword.all.map(choice => choice.name).join(", ")
      fail Mistake { line: number, message: "'{first}' isn't one of {choices}" }
    }

    lines.push(Line { number, keyword, operands: words })
  }

  lines
}

// These don't end a job's line, but some editors show them as if they did.
const other_line_breaks: List<(Text, Text)> = [
  ("\u{b}", "U+000B"),
  ("\u{c}", "U+000C"),
  ("\u{85}", "U+0085"),
  ("\u{2028}", "U+2028"),
  ("\u{2029}", "U+2029"),
]

// A comment may be in any encoding.
fn without_comment(raw: [u8], number: Int) -> Str {
  // Only a comment is dropped, and it never cuts a word short.
  claim if succeeds { raw.starts_with(result) and not result.has('#') }
  claim if succeeds and result.size < raw.size {
    raw[result.size] == '#' and (result.is_empty() or raw[result.size - 1].is_space())
  }

  // What's dropped holds nothing that an editor may show as the start of another line.
  claim if succeeds {
    dropped = raw[result.size..]
    not dropped.contains("\u{b}")
      and not dropped.contains("\u{c}")
      and not dropped.contains("\u{85}")
      and not dropped.contains("\u{2028}")
      and not dropped.contains("\u{2029}")
  }

  (content, rest) = raw.cut('#')
  text = content.utf8() else fail Mistake { line: number, message: "this isn't UTF-8 text" }
  comment = rest else return text
  if content.last() is some(byte) and not byte.is_space() {
    message = "a '#' can't be part of a word, so put a space before a comment"
    fail Mistake { line: number, message }
  }

  for (character, name) in other_line_breaks {
    if comment.contains(character) {
      message = "a comment can't hold {name}, which may be shown as a line break"
      fail Mistake { line: number, message }
    }
  }

  text
}

// A line ends in LF, CR LF or a lone CR, and one file may mix them.
fn split_lines(input: [u8]) -> List<[u8]> {
  var lines = List<[u8]>()
  for part in input.split('\n') {
    for line in (part.strip_suffix("\r") else part).split('\r') { lines.push(line) }
  }

  lines
}

fn read_terms(lines: [Line]) -> Terms {
  var terms = Terms {}
  for at, line in lines {
    if lines[..at].any(earlier => earlier.keyword == line.keyword) {
      fail line.mistake("this job already has a '{line.keyword.name}' line")
    }

    if line.keyword is :shrink { terms.shrink = line.shrink() } else { terms.reach = line.reach() }
  }

  terms
}

fn add_template(edit known: Map<Text, Template>, head: Line, body: [Line]) {
  [name] = head.operands else fail head.wrong_operands()
  if known.has(name) {
    fail head.mistake("there's already a template named '{name}'")
  }

  allow_only([:surface, :ditch, :cut, :fill], head, body)
  if not body.any(line => line.keyword is :surface) { fail head.lacks(:surface) }

  known[name] = Template {
    pieces: body.filter(line => line.keyword is :surface | :ditch).map(line => line.piece()),
    slopes: Slopes {
      cut: only_line(:cut, head, body).slope(),
      fill: only_line(:fill, head, body).slope(),
    },
  }
}

fn add_station(edit stations: List<Station>, known: Map<Text, Template>, head: Line, body: [Line]) {
  [word] = head.operands else fail head.wrong_operands()
  distance = head.millimeters(word)
  if stations.last() is some(previous) and distance <= previous.distance {
    fail head.mistake("stations have to increase, but {distance} follows {previous.distance}")
  }

  allow_only([:road, :ground, :unfit], head, body)
  (left, right) = only_line(:road, head, body).halves(known)
  ground = read_ground(head, body)
  stations.push(Station { distance, left, right, ground, is_unfit: is_marked_unfit(body) })
}

fn is_marked_unfit(body: [Line]) -> Bool {
  marks = body.filter(line => line.keyword is :unfit)
  first = marks.first() else return false
  if not first.operands.is_empty() { fail first.wrong_operands() }
  if marks.get(1) is some(second) {
    fail second.mistake("this station is already marked 'unfit'")
  }

  true
}

fn read_ground(head: Line, body: [Line]) -> Ground {
  var points = List<Point>()
  for line in body {
    if line.keyword is not :ground { continue }
    point = line.point()
    if points.last() is some(previous) and point.offset <= previous.offset {
      fail line.mistake("offsets have to increase, but {point.offset} follows {previous.offset}")
    }

    points.push(point)
  }

  if points.size < 2 {
    fail head.mistake("this station needs at least two 'ground' lines")
  }

  Ground.of(points) else panic("the points' number and order were just checked")
}

fn allow_only(allowed: [Keyword], head: Line, body: [Line]) {
  if body.first_where(line => not allowed.has(line.keyword)) is some(stray) {
    if stray.keyword is :shrink | :reach {
      fail stray.mistake("'{stray.keyword.name}' has to come before the first template")
    }

    fail stray.mistake("'{stray.keyword.name}' doesn't belong in a {head.keyword.name}")
  }
}

fn only_line(keyword: Keyword, head: Line, body: [Line]) -> Line {
  match body.filter(line => line.keyword == keyword) {
    [] => fail head.lacks(keyword)
    [line] => line
    [_, second, ..] =>
      fail second.mistake("this {head.keyword.name} already has a '{keyword.name}' line")
  }
}

fn Line.shrink(self) -> Shrink {
  [word] = @operands else fail @wrong_operands()
  if word.to_int() is some(number) and Shrink.of(number) is some(percent) { return percent }
  fail @mistake("'{word}' isn't a whole percentage from -99 to 99")
}

fn Line.reach(self) -> Millimeters {
  [word] = @operands else fail @wrong_operands()
  distance = @millimeters(word)
  if distance < 0 { fail @mistake("a reach can't be negative") }
  distance
}

fn Line.piece(self) -> Piece {
  [width_word, rise_word] = @operands else fail @wrong_operands()
  width = @millimeters(width_word)
  if width < 0 {
    fail @mistake("a width is measured outward, so it can't be negative")
  }

  kind: PieceKind = if @keyword is :ditch { :ditch } else { :surface }
  Piece { kind, width, rise: @millimeters(rise_word) }
}

type NinePlaces = Decimal(9)
type RatioTerm = NinePlaces where 0 < it < 1_000_000_000

fn Line.slope(self) -> Slope {
  [word] = @operands else fail @wrong_operands()
  (run_word, some(height_word)) = word.cut(':') else fail @wrong_operands()
  Slope { run: @ratio_term(run_word).units, height: @ratio_term(height_word).units }
}

fn Line.ratio_term(self, word: Str) -> RatioTerm {
  if NinePlaces.read(word) is some(number) and RatioTerm.of(number) is some(term) { return term }
  fail @mistake(
    "a slope is two numbers above 0, as in 1.5:1, with up to 9 digits on each side of the point"
  )
}

// Returns the left side and the right.
fn Line.halves(self, known: Map<Text, Template>) -> (HalfRoad, HalfRoad) {
  (word, left, right) = match @operands {
    [first, both] => (first, both, both)
    [first, second, third] => (first, second, third)
    else => fail @wrong_operands()
  }

  elevation = @millimeters(word)
  (@half_road(known, left, elevation), @half_road(known, right, elevation))
}

fn Line.half_road(self, known: Map<Text, Template>, name: Str, elevation: Millimeters) -> HalfRoad {
  template = known.get(name) else fail @mistake("no template named '{name}' comes before this line")
  template.lay(elevation) else fail @mistake("'{name}' reaches too far for 64-bit millimeters")
}

fn Line.point(self) -> Point {
  [offset, elevation] = @operands else fail @wrong_operands()
  Point { offset: @millimeters(offset), elevation: @millimeters(elevation) }
}

fn Line.millimeters(self, word: Str) -> Millimeters {
  if word.to_int() is some(number) and Millimeters.of(number) is some(length) { return length }
  fail @mistake("'{word}' isn't a whole number of millimeters, or is too large")
}

fn Line.mistake(self, message: Str) -> Mistake { Mistake { line: @number, message } }

fn Line.wrong_operands(self) -> Mistake {
  form = "{@keyword.name} {@keyword.operands}"
  @mistake("expected '{form.trim_end()}'")
}

fn Line.lacks(self, keyword: Keyword) -> Mistake {
  @mistake("this {@keyword.name} needs a '{keyword.name}' line")
}
