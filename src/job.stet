// Builds a job from a file's lines of words. After any `shrink` and `reach` statements, a job is a
// series of blocks, each headed by a `template` or a `station`.
import ./geometry { Millimeters, Point }
import ./ground { Ground }
import ./lines
import ./sections { Station }
import ./soil { Shrink, Terms }
import ./stakes { Slope, Slopes }
import ./templates { LaidSide, Piece, PieceKind, Template }

pub data Job { terms: Terms, stations: List<Station> }
pub data Mistake { line: Int?, message: Text }

// Returns one station or more, in order along the road.
pub fn parse(input: [u8]) -> Job {
  claim if succeeds {
    found = result.stations
    found.size > 0 and every at in 1..found.size { found[at - 1].distance < found[at].distance }
  }

  statements = read_statements(input)
  var start =
    statements.find_where(next => next.keyword is not :shrink | :reach) else statements.size
  terms = read_terms(statements[..start])
  var known = Map<Text, Template>(), stations = List<Station>()
  while start < statements.size {
    head = statements[start]
    rest = statements[start + 1..]
    body = rest[..rest.find_where(next => next.keyword is :template | :station) else rest.size]
    match head.keyword {
      :template => add_template(edit known, head, body)
      :station => add_station(edit stations, known, head, body)
      else => fail head.mistake("expected a template or a station to begin before this line")
    }

    start += 1 + body.size
  }

  if stations.is_empty() {
    fail Mistake { line: none, message: "the job has no stations" }
  }

  Job { terms, stations }
}

table Keyword | operands: Str {
  template    | "NAME"
  surface     | "WIDTH RISE"
  ditch       | "WIDTH RISE"
  cut         | "RUN:HEIGHT"
  fill        | "RUN:HEIGHT"
  station     | "DISTANCE"
  road        | "ELEVATION TEMPLATE [RIGHT_TEMPLATE]"
  ground      | "OFFSET ELEVATION"
  unfit       | ""
  shrink      | "PERCENT"
  reach       | "DISTANCE"
}

// A line that isn't blank or just a comment. `line` is its number, counting from 1.
type Statement { line: Int, keyword: Keyword, operands: List<Str> }

// Each line is checked in full before the next, so that the earliest bad one is reported.
fn read_statements(input: [u8]) -> List<Statement> {
  var statements = List<Statement>()
  for index, raw in lines.split(input) {
    line = index + 1
    var words = lines.words(raw) catch e { fail Mistake { line, message: e.message } }
    if words.is_empty() { continue }

    first = words.remove(0)
    keyword = Keyword.from_name(first) else {
      choices = Keyword.all.map(choice => choice.name).join(", ")
      fail Mistake { line, message: "'{first}' isn't one of {choices}" }
    }

    statements.push(Statement { line, keyword, operands: words })
  }

  statements
}

fn read_terms(statements: [Statement]) -> Terms {
  var terms = Terms {}
  for at, statement in statements {
    refuse_repeat(statement.keyword, statements[..at + 1], "job")
    if statement.keyword is :shrink {
      terms.shrink = statement.shrink()
    } else {
      terms.reach = statement.reach()
    }
  }

  terms
}

fn add_template(edit known: Map<Text, Template>, head: Statement, body: [Statement]) {
  [name] = head.operands else fail head.wrong_operands()
  if known.has(name) {
    fail head.mistake("there's already a template named '{name}'")
  }

  allow_only([:surface, :ditch, :cut, :fill], head, body)
  if not body.any(statement => statement.keyword is :surface) { fail head.lacks(:surface) }

  known[name] = Template {
    pieces: body
      .filter(statement => statement.keyword is :surface | :ditch)
      .map(statement => statement.piece()),
    slopes: Slopes {
      cut: exactly_one(:cut, head, body).slope(),
      fill: exactly_one(:fill, head, body).slope(),
    },
  }
}

fn add_station(
  edit stations: List<Station>,
  known: Map<Text, Template>,
  head: Statement,
  body: [Statement],
) {
  [word] = head.operands else fail head.wrong_operands()
  distance = head.millimeters(word)
  if stations.last() is some(previous) and distance <= previous.distance {
    fail head.mistake("stations have to increase, but {distance} follows {previous.distance}")
  }

  allow_only([:road, :ground, :unfit], head, body)
  (left, right) = exactly_one(:road, head, body).sides(known)
  ground = read_ground(head, body)
  stations.push(Station { distance, left, right, ground, is_unfit: is_marked_unfit(body) })
}

fn is_marked_unfit(body: [Statement]) -> Bool {
  mark = body.first_where(statement => statement.keyword is :unfit) else return false
  if not mark.operands.is_empty() { fail mark.wrong_operands() }
  refuse_repeat(:unfit, body, "station")
  true
}

fn read_ground(head: Statement, body: [Statement]) -> Ground {
  var points = List<Point>()
  for statement in body {
    if statement.keyword is not :ground { continue }
    point = statement.point()
    if points.last() is some(previous) and point.offset <= previous.offset {
      fail statement.mistake(
        "offsets have to increase, but {point.offset} follows {previous.offset}"
      )
    }

    points.push(point)
  }

  if points.size < 2 {
    fail head.mistake("this station needs at least two 'ground' lines")
  }

  Ground.of(points) else panic("the points' number and order were just checked")
}

fn allow_only(allowed: [Keyword], head: Statement, body: [Statement]) {
  if body.first_where(statement => not allowed.has(statement.keyword)) is some(stray) {
    if stray.keyword is :shrink | :reach {
      fail stray.mistake("'{stray.keyword.name}' has to come before the first template")
    }

    fail stray.mistake("'{stray.keyword.name}' doesn't belong in a {head.keyword.name}")
  }
}

fn exactly_one(keyword: Keyword, head: Statement, body: [Statement]) -> Statement {
  refuse_repeat(keyword, body, head.keyword.name)
  body.first_where(statement => statement.keyword == keyword) else fail head.lacks(keyword)
}

// Fails at the second statement with this keyword, if there is one. `owner` is what they belong to.
fn refuse_repeat(keyword: Keyword, statements: [Statement], owner: Str) {
  if statements.filter(statement => statement.keyword == keyword) is [_, second, ..] {
    if keyword is :unfit {
      fail second.mistake("this {owner} is already marked 'unfit'")
    }

    fail second.mistake("this {owner} already has a '{keyword.name}' line")
  }
}

fn Statement.shrink(self) -> Shrink {
  [word] = @operands else fail @wrong_operands()
  if word.to_int() is some(number) and Shrink.of(number) is some(percent) { return percent }
  fail @mistake("'{word}' isn't a whole percentage from -99 to 99")
}

fn Statement.reach(self) -> Millimeters {
  [word] = @operands else fail @wrong_operands()
  distance = @millimeters(word)
  if distance < 0 { fail @mistake("a reach can't be negative") }
  distance
}

fn Statement.piece(self) -> Piece {
  [width_word, rise_word] = @operands else fail @wrong_operands()
  width = @millimeters(width_word)
  if width < 0 {
    fail @mistake("a width is measured outward, so it can't be negative")
  }

  kind: PieceKind = if @keyword is :ditch { :ditch } else { :surface }
  Piece { kind, width, rise: @millimeters(rise_word) }
}

type NinePlaces = Decimal(9)
type RatioTerm = NinePlaces where 0 < it < 1_000_000_000

fn Statement.slope(self) -> Slope {
  [word] = @operands else fail @wrong_operands()
  (run_word, some(height_word)) = word.cut(':') else fail @wrong_operands()

  // `units` counts billionths. That scales both numbers alike, and only their ratio matters.
  Slope { run: @ratio_term(run_word).units, height: @ratio_term(height_word).units }
}

fn Statement.ratio_term(self, word: Str) -> RatioTerm {
  if NinePlaces.read(word) is some(number) and RatioTerm.of(number) is some(term) { return term }
  fail @mistake(
    "a slope is two numbers above 0, as in 1.5:1, with up to 9 digits on each side of the point"
  )
}

// Returns the left side and the right.
fn Statement.sides(self, known: Map<Text, Template>) -> (LaidSide, LaidSide) {
  (word, left, right) = match @operands {
    [first, both] => (first, both, both)
    [first, second, third] => (first, second, third)
    else => fail @wrong_operands()
  }

  elevation = @millimeters(word)
  (@laid_side(known, left, elevation), @laid_side(known, right, elevation))
}

fn Statement.laid_side(
  self,
  known: Map<Text, Template>,
  name: Str,
  elevation: Millimeters,
) -> LaidSide {
  template = known.get(name) else fail @mistake("no template named '{name}' comes before this line")
  template.lay(elevation) else fail @mistake("'{name}' reaches too far for 64-bit millimeters")
}

fn Statement.point(self) -> Point {
  [offset, elevation] = @operands else fail @wrong_operands()
  Point { offset: @millimeters(offset), elevation: @millimeters(elevation) }
}

fn Statement.millimeters(self, word: Str) -> Millimeters {
  if word.to_int() is some(number) and Millimeters.of(number) is some(length) { return length }
  fail @mistake("'{word}' isn't a whole number of millimeters, or is too large")
}

fn Statement.mistake(self, message: Str) -> Mistake { Mistake { line: @line, message } }

fn Statement.wrong_operands(self) -> Mistake {
  form = "{@keyword.name} {@keyword.operands}"
  @mistake("expected '{form.trim_end()}'")
}

fn Statement.lacks(self, keyword: Keyword) -> Mistake {
  @mistake("this {@keyword.name} needs a '{keyword.name}' line")
}
