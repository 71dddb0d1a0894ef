// A slow model of the spec, which calls none of the program's code. It has its own fractions, uses
// no mirror, tries a slope against every segment, and takes areas from clipped polygons.
import big { Integer }

pub data Side { pieces: List<(Int, Int)>, cut: (Int, Int), fill: (Int, Int) }
pub data Site { distance: Int, elevation: Int, left: Side, right: Side, ground: List<(Int, Int)> }

// Returns the lines that `--exact` prints, with one space between words.
pub fn report(sites: [Site]) -> List<Text> {
  var lines: List<Text> = ["Stakes (mm)", "station side slope offset elevation"]
  var areas = List<Amounts?>()
  for site in sites {
    ground = site.ground.map(((x, y)) => Spot { x: whole(x), y: whole(y) })
    (left_text, left) = lay(site.left, -1, site.elevation, ground)
    (right_text, right) = lay(site.right, 1, site.elevation, ground)
    lines.push("{site.distance} left {left_text}")
    lines.push("{site.distance} right {right_text}")
    areas.push(
      if left is some(a) and right is some(b) { enclosed(a.reversed() + b, ground) } else { none }
    )
  }

  lines.append(["", "Areas (mm2)", "station cut fill"])
  for at, site in sites { lines.push("{site.distance} {show(areas[at])}") }
  lines + ["", "Volumes (mm3)", "from to cut fill"] + volume_lines(sites, areas)
}

data Spot { x: Ratio, y: Ratio }
data Amounts { cut: Ratio, fill: Ratio }

fn show(amounts: Amounts?) -> Text { amounts.map(known => "{known.cut} {known.fill}") else "- -" }

fn volume_lines(sites: [Site], areas: [Amounts?]) -> List<Text> {
  var lines = List<Text>(), total = Amounts { cut: whole(0), fill: whole(0) }, unknown = 0
  for at in 1..sites.size {
    (from, to) = (sites[at - 1].distance, sites[at].distance)
    if areas[at - 1] is some(a) and areas[at] is some(b) {
      half = whole(to - from).over(whole(2))
      (cut, fill) = (a.cut.plus(b.cut).times(half), a.fill.plus(b.fill).times(half))
      total = Amounts { cut: total.cut.plus(cut), fill: total.fill.plus(fill) }
      lines.push("{from} {to} {cut} {fill}")
    } else {
      unknown += 1
      lines.push("{from} {to} - -")
    }
  }

  var last: Text = if unknown == lines.size { "total - -" } else { "total {show(total)}" }
  if lines.is_empty() { last.add(" a volume needs two stations") }
  out_of = lines.size.with_noun("stretch", "stretches")
  if unknown > 0 { last.add(" INCOMPLETE: leaves out {unknown} of {out_of}") }
  lines + [last]
}

// Returns a side's stake in words, and its outline if it has one. `direction` is -1 on the left.
fn lay(side: Side, direction: Int, elevation: Int, ground: [Spot]) -> (Text, List<Spot>?) {
  var edge = Spot { x: whole(0), y: whole(elevation) }
  var outline: List<Spot> = [edge]
  for (width, rise) in side.pieces {
    edge = Spot { x: edge.x.plus(whole(direction * width)), y: edge.y.plus(whole(rise)) }
    outline.push(edge)
  }

  (a, b) = segments(ground).first_where(((start, end)) => is_within(edge.x, start, end))
    else return ("- - - the edge is outside the surveyed ground", none)
  cover = height(a, b, edge.x).compare(edge.y)
  if cover == 0 { return ("none {edge.x.abs()} {edge.y}", outline) }

  name = if cover > 0 { "cut" } else { "fill" }
  (run, climb) = if cover > 0 { side.cut } else { side.fill }
  ahead = Spot { x: edge.x.plus(whole(direction * run)), y: edge.y.plus(whole(cover * climb)) }
  var nearest: Spot? = none
  for (start, end) in segments(ground) {
    closing = gradient(edge, ahead).minus(gradient(start, end))
    if closing == whole(0) { continue }
    x = height(start, end, whole(0)).minus(height(edge, ahead, whole(0))).over(closing)
    if not is_within(x, start, end) or x.compare(edge.x) != direction { continue }
    if nearest is some(best) and x.compare(best.x) == direction { continue }
    nearest = Spot { x, y: height(start, end, x) }
  }

  stake = nearest else return ("{name} - - the slope misses the surveyed ground", none)
  ("{name} {stake.x.abs()} {stake.y}", outline + [stake])
}

fn enclosed(road: [Spot], ground: [Spot]) -> Amounts {
  var cut = whole(0), fill = whole(0)
  for (a, b) in segments(road) {
    for (c, d) in segments(ground) {
      from = if a.x.compare(c.x) > 0 { a.x } else { c.x }
      to = if b.x.compare(d.x) < 0 { b.x } else { d.x }
      if from.compare(to) >= 0 { continue }
      depths = [from, to].map(x => Spot { x, y: height(c, d, x).minus(height(a, b, x)) })
      cut = cut.plus(clipped_area(depths[0], depths[1], 1))
      fill = fill.plus(clipped_area(depths[0], depths[1], -1))
    }
  }

  Amounts { cut, fill }
}

// The shoelace area of what lies between a segment and the axis, on one side of the axis.
fn clipped_area(a: Spot, b: Spot, side: Int) -> Ratio {
  zero = whole(0)
  var ring: List<Spot> = [Spot { x: a.x, y: zero }, a]
  if a.y.times(b.y).compare(zero) < 0 {
    ring.push(Spot { x: a.x.minus(a.y.over(gradient(a, b))), y: zero })
  }

  ring.append([b, Spot { x: b.x, y: zero }, Spot { x: a.x, y: zero }])
  ring.retain(corner => corner.y.compare(zero) != -side)
  var twice = whole(0)
  for (p, q) in segments(ring) { twice = twice.plus(p.x.times(q.y).minus(q.x.times(p.y))) }
  twice.abs().over(whole(2))
}

fn segments(path: [Spot]) -> List<(Spot, Spot)> {
  List.filled_by(path.size - 1, at => (path[at], path[at + 1]))
}

fn is_within(x: Ratio, a: Spot, b: Spot) -> Bool { a.x.compare(x) <= 0 and x.compare(b.x) <= 0 }
fn gradient(a: Spot, b: Spot) -> Ratio { b.y.minus(a.y).over(b.x.minus(a.x)) }
fn height(a: Spot, b: Spot, x: Ratio) -> Ratio { a.y.plus(gradient(a, b).times(x.minus(a.x))) }

// Always in lowest terms, with a positive `bottom`.
data Ratio { top: Integer, bottom: Integer }

fn whole(number: Int) -> Ratio {
  Ratio { top: Integer.from_int(number), bottom: Integer.from_int(1) }
}

fn ratio(top: Integer, bottom: Integer) -> Ratio {
  common = top.magnitude.gcd(bottom.magnitude).to_integer().mul_int(bottom.sign())
  Ratio {
    top: top.div_rounded(common, :down) else panic("division by 0"),
    bottom: bottom.div_rounded(common, :down) else panic("division by 0"),
  }
}

fn Ratio.plus(self, other: Ratio) -> Ratio {
  ratio(@top.mul(other.bottom).add(other.top.mul(@bottom)), @bottom.mul(other.bottom))
}

fn Ratio.minus(self, other: Ratio) -> Ratio { @plus(Ratio { ..other, top: other.top.neg() }) }
fn Ratio.times(self, by: Ratio) -> Ratio { ratio(@top.mul(by.top), @bottom.mul(by.bottom)) }
fn Ratio.over(self, by: Ratio) -> Ratio { ratio(@top.mul(by.bottom), @bottom.mul(by.top)) }
fn Ratio.abs(self) -> Ratio { Ratio { top: @top.abs(), bottom: @bottom } }
fn Ratio.compare(self, other: Ratio) -> Int { @minus(other).top.sign() }

Ratio is Shown {
  fn text(self) -> Text { "{@top}/{@bottom}".trim_suffix("/1") }
}
