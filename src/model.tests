// A slow model of the spec, which calls none of the program's code. It has its own fractions, uses
// no mirror, tries a slope against every segment, and takes areas from clipped polygons. It plans
// hauls as a minimum-cost flow over every pair of stretches, with a cost for each rule.
import big { Integer }

// A piece is its keyword, its width and its rise.
pub data Side { pieces: List<(Text, Int, Int)>, cut: (Int, Int), fill: (Int, Int) }

pub data Site {
  distance: Int,
  elevation: Int,
  left: Side,
  right: Side,
  ground: List<(Int, Int)>,
  is_unfit: Bool = false,
}

pub data Hauling { shrink: Int, reach: Int? }

pub data Output { stdout: Text, stderr: Text, exit_code: u8 }

// Returns all that the command should print, to the byte, and how it should exit.
pub fn run(sites: [Site], is_exact: Bool, hauling: Hauling? = none) -> Output {
  var stake_rows: List<Row> = [["station", "side", "slope", "offset", "elevation"]]
  var area_rows: List<Row> = [["station", "cut", "fill"]]
  var areas = List<Amounts?>(), stderr = ""
  for site in sites {
    ground = site.ground.map(((x, y)) => Spot { x: whole(x), y: whole(y) })
    left = lay(site.left, -1, site.elevation, ground)
    right = lay(site.right, 1, site.elevation, ground)
    for (name, laid) in [("left", left), ("right", right)] {
      stake_rows.push(["{site.distance}", name] + stake_cells(laid, is_exact))
      if laid is :missed(_, why) {
        stderr.add("cutfill: station {site.distance}, {name}: {why}\n")
      }
    }

    var amounts: Amounts? = none
    if left is :met(_, a, _) and right is :met(_, b, _) {
      amounts = enclosed(a.reversed() + b, ground)
    }

    remarks: Row = if hauling is not none and site.is_unfit { ["unfit"] } else { [] }
    area_rows.push(["{site.distance}"] + amount_cells(amounts, 2, is_exact) + remarks)
    areas.push(amounts)
  }

  unit = if is_exact { "mm" } else { "m" }
  var stdout = "Stakes (mm)\n{table_text(stake_rows, [0, 3, 4], is_exact)}\n"
    + "Areas ({unit}2)\n{table_text(area_rows, [0, 1, 2], is_exact)}\n"
    + "Volumes ({unit}3)\n{table_text(volume_rows(sites, areas, is_exact), [0, 1, 2, 3], is_exact)}"
  if hauling is some(terms) {
    (balances, hauls) = plan_rows(sites, areas, terms, is_exact)
    stdout.add("\nBalance ({unit}3)\n{table_text(balances, [0, 1, 2, 3, 4, 5, 6], is_exact)}")
    stdout.add("\nHauls ({unit}3)\n{table_text(hauls, [0, 1, 2, 3], is_exact)}")
  }

  Output { stdout, stderr, exit_code: if stderr.is_empty() { 0 } else { 1 } }
}

data Spot { x: Ratio, y: Ratio }
data Amounts { cut: Ratio, fill: Ratio }
type Row = List<Text>

// An outline runs from the centerline to the stake.
type Laid = met(slope: Text, outline: List<Spot>, remarks: Row) | missed(slope: Text, why: Text)

fn stake_cells(laid: Laid, is_exact: Bool) -> Row {
  match laid {
    :missed(slope, why) => [slope, "-", "-", why]
    :met(slope, outline, remarks) => {
      stake = outline[outline.size - 1]
      [slope] + [stake.x.abs(), stake.y].map(mm => length_cell(mm, is_exact)) + remarks
    }
  }
}

// `dimensions` is 2 for areas, and 3 for volumes.
fn amount_cells(amounts: Amounts?, dimensions: Int, is_exact: Bool) -> Row {
  known = amounts else return ["-", "-"]
  cells([known.cut, known.fill], dimensions, is_exact)
}

fn length_cell(mm: Ratio, is_exact: Bool) -> Text {
  if is_exact { "{mm}" } else { "{mm.nearest()}" }
}

fn cells(amounts: [Ratio], dimensions: Int, is_exact: Bool) -> Row {
  amounts.map(amount => {
    if is_exact { return "{amount}" }
    var meters = amount
    for _ in 0..dimensions { meters = meters.over(whole(1000)) }
    parts = meters.times(whole(1000)).nearest().div_rem_floor(Integer.from_int(1000))
      else panic("division by 0")
    "{parts.quotient}.{parts.remainder.decimal().pad_start(3, '0')}"
  })
}

fn volume_rows(sites: [Site], areas: [Amounts?], is_exact: Bool) -> List<Row> {
  var rows: List<Row> = [["from", "to", "cut", "fill"]]
  var total: Amounts? = none, unknown = 0
  for at in 1..sites.size {
    (from, to) = (sites[at - 1].distance, sites[at].distance)
    var volumes: Amounts? = none
    if areas[at - 1] is some(a) and areas[at] is some(b) {
      half = whole(to).minus(whole(from)).over(whole(2))
      (cut, fill) = (a.cut.plus(b.cut).times(half), a.fill.plus(b.fill).times(half))
      volumes = Amounts { cut, fill }
      so_far = total else Amounts { cut: whole(0), fill: whole(0) }
      total = Amounts { cut: so_far.cut.plus(cut), fill: so_far.fill.plus(fill) }
    } else {
      unknown += 1
    }

    rows.push(["{from}", "{to}"] + amount_cells(volumes, 3, is_exact))
  }

  var last: Row = ["total", ""] + amount_cells(total, 3, is_exact)
  if sites.size == 1 { last.push("a volume needs two stations") }
  out_of = (sites.size - 1).with_noun("stretch", "stretches")
  if unknown > 0 { last.push("INCOMPLETE: leaves out {unknown} of {out_of}") }
  rows + [last]
}

data Account { cut: Ratio, usable: Ratio, need: Ratio }

// `cost` is what a unit of soil on this route adds under each rule, in the order of their ranks.
data Route { dug: Int, placed: Int, distance: Ratio, cost: List<Ratio>, volume: Ratio }

// Returns the rows of the balance, and of the hauls.
fn plan_rows(
  sites: [Site],
  areas: [Amounts?],
  terms: Hauling,
  is_exact: Bool,
) -> (List<Row>, List<Row>) {
  accounts = List.filled_by(sites.size - 1, at => account(sites, areas, at, terms.shrink))
  var routes = open_routes(sites, accounts, terms.reach)
  while improve(edit routes, accounts) {}
  routes.retain(route => route.volume != whole(0))

  var balances: List<Row> = [["from", "to", "kept", "sent", "received", "waste", "borrow"]]
  var totals = List.filled(5, whole(0))
  dashes: Row = ["-", "-", "-", "-", "-"]
  for at, entry in accounts {
    labels: Row = ["{sites[at].distance}", "{sites[at + 1].distance}"]
    own = entry else {
      balances.push(labels + dashes)
      continue
    }

    kept = own.usable.min(own.need)
    sent = volume_of(routes.filter(route => route.dug == at))
    received = volume_of(routes.filter(route => route.placed == at))
    columns = [
      kept,
      sent,
      received,
      own.cut.minus(kept).minus(sent),
      own.need.minus(kept).minus(received),
    ]
    balances.push(labels + cells(columns, 3, is_exact))
    for column, amount in columns { totals[column] = totals[column].plus(amount) }
  }

  var hauls: List<Row> = [["dug", "placed", "distance", "volume"]], work = whole(0)
  for route in routes {
    labels: Row = ["{sites[route.dug].distance}", "{sites[route.placed].distance}"]
    hauls.push(
      labels + [length_cell(route.distance, is_exact)] + cells([route.volume], 3, is_exact)
    )
    work = work.plus(route.volume.times(route.distance))
  }

  remark = copy volume_rows(sites, areas, is_exact)[sites.size][4..]
  figures = if accounts.all(entry => entry is none) { dashes } else { cells(totals, 3, is_exact) }
  average: Text = if routes.is_empty() {
    "-"
  } else {
    length_cell(work.over(volume_of(routes)), is_exact)
  }

  warning = if figures == dashes { "" } else { "; waste and borrow may be too high or too low" }
  total: Row = ["total", ""]
  balances.push(total + figures + remark.map(text => text + warning))
  hauls.push(total + [average, figures[2]] + remark)
  (balances, hauls)
}

fn account(sites: [Site], areas: [Amounts?], at: Int, shrink: Int) -> Account? {
  var cut = whole(0), usable = whole(0), fill = whole(0)
  half = whole(sites[at + 1].distance).minus(whole(sites[at].distance)).over(whole(2))
  for end in [at, at + 1] {
    area = try areas[end]
    cut = cut.plus(area.cut.times(half))
    fill = fill.plus(area.fill.times(half))
    if not sites[end].is_unfit { usable = usable.plus(area.cut.times(half)) }
  }

  Account { cut, usable, need: fill.times(whole(100)).over(whole(100 - shrink)) }
}

fn surplus(entry: Account?) -> Ratio { entry.map(own => own.usable.minus(own.need)) else whole(0) }

fn open_routes(sites: [Site], accounts: [Account?], reach: Int?) -> List<Route> {
  middles = List.filled_by(
    accounts.size,
    at => whole(sites[at].distance).plus(whole(sites[at + 1].distance)).over(whole(2)),
  )
  var routes = List<Route>()
  for dug, from in accounts {
    for placed, to in accounts {
      if surplus(from).top.sign() <= 0 or surplus(to).top.sign() >= 0 { continue }
      if accounts[min(dug, placed)..max(dug, placed)].has(none) { continue }
      distance = middles[dug].minus(middles[placed]).abs()
      if reach is some(limit) and distance.compare(whole(limit)) > 0 { continue }

      var cost: List<Ratio> = [whole(-1), distance]
      for at in 0..accounts.size {
        cost.push(whole(if at == dug or at == placed { -1 } else { 0 }))
      }

      // Putting two hauls in order always lowers the sum of their distances' squares.
      cost.push(distance.times(distance))
      routes.push(Route { dug, placed, distance, cost, volume: whole(0) })
    }
  }

  routes
}

// A chain has more soil hauled on its first route, less on its second, and so on by turns.
data Chain { routes: List<Int>, cost: List<Ratio>, room: Ratio }

// Hauls more along the cheapest chain from spare soil to a shortage, or returns false if it can't.
fn improve(edit routes: List<Route>, accounts: [Account?]) -> Bool {
  unused = List.filled_by(accounts.size, at => {
    sent = volume_of(routes.filter(route => route.dug == at))
    surplus(accounts[at]).minus(sent).plus(volume_of(routes.filter(route => route.placed == at)))
  })

  var cheapest = List<Chain?>.filled(accounts.size, none)
  for at, room in unused {
    if room.top.sign() <= 0 { continue }
    cheapest[at] = Chain { routes: [], cost: List.filled(accounts.size + 3, whole(0)), room }
  }

  for _ in accounts {
    for index, route in routes {
      for (from, to, sign) in [(route.dug, route.placed, 1), (route.placed, route.dug, -1)] {
        var chain = copy (cheapest[from] else continue)
        if sign < 0 { chain.room = chain.room.min(route.volume) }
        if chain.room == whole(0) { continue }
        chain.routes.push(index)
        for rule, cost in route.cost {
          chain.cost[rule] = chain.cost[rule].plus(cost.times(whole(sign)))
        }

        if chain.beats(cheapest[to]) { cheapest[to] = chain }
      }
    }
  }

  var best: Chain? = none
  for at, found in cheapest {
    if unused[at].top.sign() < 0 and found is some(chain) and chain.beats(best) {
      best = Chain { ..chain, room: chain.room.min(unused[at].abs()) }
    }
  }

  chosen = best else return false
  for step, index in chosen.routes {
    edit volume = routes[index].volume
    volume = if step % 2 == 0 { volume.plus(chosen.room) } else { volume.minus(chosen.room) }
  }

  true
}

fn Chain.beats(self, rival: Chain?) -> Bool {
  other = rival else return true
  for rule, cost in @cost {
    if cost != other.cost[rule] { return cost.compare(other.cost[rule]) < 0 }
  }

  false
}

fn volume_of(routes: [Route]) -> Ratio {
  var total = whole(0)
  for route in routes { total = total.plus(route.volume) }
  total
}

fn table_text(rows: [Row], number_columns: [Int], is_exact: Bool) -> Text {
  var text = ""
  for row in rows {
    padded = List.filled_by(row.size, column => {
      var width = 0
      for other in rows { width = max(width, other.get(column)?.size else 0) }
      cell = row[column]
      if number_columns.has(column) { cell.pad_start(width) } else { cell.pad_end(width) }
    })

    text.add(if is_exact { "{row.join("\t")}\n" } else { "{padded.join("  ").trim_end()}\n" })
  }

  text
}

// `direction` is -1 on the left.
fn lay(side: Side, direction: Int, elevation: Int, ground: [Spot]) -> Laid {
  var reached = Spot { x: whole(0), y: whole(elevation) }
  var outline: List<Spot> = [reached], ditch = List<Spot>()
  for (keyword, width, rise) in side.pieces {
    reached = Spot { x: reached.x.plus(whole(direction * width)), y: reached.y.plus(whole(rise)) }
    outline.push(reached)
    if keyword == "ditch" { ditch.push(reached) } else { ditch.clear() }
  }

  var remarks: Row = []
  if ditch.size > 0 and ditch.all(spot => is_in_the_air(spot, ground)) {
    outline.truncate(outline.size - ditch.size)
    remarks.push("ditch left out")
  }

  edge = outline[outline.size - 1]
  (a, b) = segments(ground).first_where(((start, end)) => is_within(edge.x, start, end))
    else return :missed("-", "the edge is outside the surveyed ground")
  cover = height(a, b, edge.x).compare(edge.y)
  if cover == 0 { return :met("none", outline, remarks) }

  name = if cover > 0 { "cut" } else { "fill" }
  (run, climb) = if cover > 0 { side.cut } else { side.fill }
  ahead = Spot { x: edge.x.plus(whole(direction * run)), y: edge.y.plus(whole(cover * climb)) }
  var nearest: Spot? = none
  for (start, end) in segments(ground) {
    closing = gradient(edge, ahead).minus(gradient(start, end))
    if closing == whole(0) { continue }
    x = height(start, end, whole(0)).minus(height(edge, ahead, whole(0))).over(closing)
    if not is_within(x, start, end) or x.compare(edge.x) != direction { continue }
    if nearest is some(best) and x.compare(best.x) == direction { continue }
    nearest = Spot { x, y: height(start, end, x) }
  }

  stake = nearest else return :missed(name, "the slope misses the surveyed ground")
  :met(name, outline + [stake], remarks)
}

fn is_in_the_air(spot: Spot, ground: [Spot]) -> Bool {
  segments(ground)
    .any(((a, b)) => is_within(spot.x, a, b) and spot.y.compare(height(a, b, spot.x)) > 0)
}

fn enclosed(road: [Spot], ground: [Spot]) -> Amounts {
  var cut = whole(0), fill = whole(0)
  for (a, b) in segments(road) {
    for (c, d) in segments(ground) {
      from = if a.x.compare(c.x) > 0 { a.x } else { c.x }
      to = if b.x.compare(d.x) < 0 { b.x } else { d.x }
      if from.compare(to) >= 0 { continue }
      depths = [from, to].map(x => Spot { x, y: height(c, d, x).minus(height(a, b, x)) })
      cut = cut.plus(clipped_area(depths[0], depths[1], 1))
      fill = fill.plus(clipped_area(depths[0], depths[1], -1))
    }
  }

  Amounts { cut, fill }
}

// The shoelace area of what lies between a segment and the axis, on one side of the axis.
fn clipped_area(a: Spot, b: Spot, side: Int) -> Ratio {
  zero = whole(0)
  var ring: List<Spot> = [Spot { x: a.x, y: zero }, a]
  if a.y.times(b.y).compare(zero) < 0 {
    ring.push(Spot { x: a.x.minus(a.y.over(gradient(a, b))), y: zero })
  }

  ring.append([b, Spot { x: b.x, y: zero }, Spot { x: a.x, y: zero }])
  ring.retain(corner => corner.y.compare(zero) != -side)
  var twice = whole(0)
  for (p, q) in segments(ring) { twice = twice.plus(p.x.times(q.y).minus(q.x.times(p.y))) }
  twice.abs().over(whole(2))
}

fn segments(path: [Spot]) -> List<(Spot, Spot)> {
  List.filled_by(path.size - 1, at => (path[at], path[at + 1]))
}

fn is_within(x: Ratio, a: Spot, b: Spot) -> Bool { a.x.compare(x) <= 0 and x.compare(b.x) <= 0 }
fn gradient(a: Spot, b: Spot) -> Ratio { b.y.minus(a.y).over(b.x.minus(a.x)) }
fn height(a: Spot, b: Spot, x: Ratio) -> Ratio { a.y.plus(gradient(a, b).times(x.minus(a.x))) }

// Always in lowest terms, with a positive `bottom`.
data Ratio { top: Integer, bottom: Integer }

fn whole(number: Int) -> Ratio {
  Ratio { top: Integer.from_int(number), bottom: Integer.from_int(1) }
}

fn ratio(top: Integer, bottom: Integer) -> Ratio {
  common = top.magnitude.gcd(bottom.magnitude).to_integer().mul_int(bottom.sign())
  Ratio {
    top: top.div_rounded(common, :down) else panic("division by 0"),
    bottom: bottom.div_rounded(common, :down) else panic("division by 0"),
  }
}

fn Ratio.plus(self, other: Ratio) -> Ratio {
  ratio(@top.mul(other.bottom).add(other.top.mul(@bottom)), @bottom.mul(other.bottom))
}

fn Ratio.minus(self, other: Ratio) -> Ratio { @plus(Ratio { ..other, top: other.top.neg() }) }
fn Ratio.times(self, by: Ratio) -> Ratio { ratio(@top.mul(by.top), @bottom.mul(by.bottom)) }
fn Ratio.over(self, by: Ratio) -> Ratio { ratio(@top.mul(by.bottom), @bottom.mul(by.top)) }
fn Ratio.abs(self) -> Ratio { Ratio { top: @top.abs(), bottom: @bottom } }
fn Ratio.compare(self, other: Ratio) -> Int { @minus(other).top.sign() }

fn Ratio.min(self, other: Ratio) -> Ratio {
  if @compare(other) < 0 { self } else { other }
}

// Moves half a unit away from zero, and drops the fraction.
fn Ratio.nearest(self) -> Integer {
  moved = @plus(whole(@top.sign()).over(whole(2)))
  moved.top.div_rounded(moved.bottom, :down) else panic("division by 0")
}

Ratio is Shown {
  fn text(self) -> Text { "{@top}/{@bottom}".trim_suffix("/1") }
}
