// Why a plan that earns what the lots are worth can't be beaten. prices.stet has the idea.
part of hauls

spec fn gain(goal: Goal, distance: Int) -> Int {
  if goal is :least_borrow { 1 } else { prices.hauling_bonus - distance }
}

spec fn earnings(goal: Goal, hauls: [Haul], lots: [Lot]) -> Int {
  hauls.sum(haul => haul.volume.value() * gain(goal, distance_of(haul, lots)))
}

spec fn covers_routes(goal: Goal, priced: [i128], lots: [Lot], reach: Millimeters?) -> Bool {
  priced.size == lots.size
    and every price in priced { price >= 0 }
    and every first in 0..lots.size { covers_routes_from(first, goal, priced, lots, reach) }
}

spec fn covers_routes_from(
  first: Int,
  goal: Goal,
  priced: [i128],
  lots: [Lot],
  reach: Millimeters?,
) -> Bool {
  require priced.size == lots.size

  every last in 0..lots.size {
    if routes.can_trade(lots, reach, first, last) {
      covers_pair(goal, priced[first] + priced[last], lots[first], lots[last])
    }
  }
}

spec fn covers_pair(goal: Goal, price: Int, a: Lot, b: Lot) -> Bool {
  is_match = (a.spare() > 0 and b.short() > 0) or (b.spare() > 0 and a.short() > 0)
  not is_match or gain(goal, routes.distance(a, b)) <= price
}

// What the first `count` lots' spare soil and shortages are worth.
spec fn worth(priced: [i128], lots: [Lot], count: Int) -> Int {
  require 0 <= count <= lots.size, priced.size == lots.size

  if count == 0 { return 0 }
  at = count - 1
  worth(priced, lots, at) + priced[at] * (lots[at].spare() + lots[at].short())
}

// What the soil that the first `count` lots trade is worth.
spec fn worth_traded(priced: [i128], hauls: [Haul], count: Int) -> Int {
  require 0 <= count <= priced.size

  if count == 0 { return 0 }
  at = count - 1
  worth_traded(priced, hauls, at) + priced[at] * (sent(hauls, at) + received(hauls, at))
}

proof fn last_haul_adds_its_prices(priced: [i128], hauls: [Haul], count: Int) {
  require 0 <= count <= priced.size
  claim worth_traded(priced, hauls, count)
    == if hauls.last() is some(last) {
      worth_traded(priced, hauls[..hauls.size - 1], count)
        + (if last.dug < count { priced[last.dug] * last.volume.value() } else { 0 })
        + (if last.placed < count { priced[last.placed] * last.volume.value() } else { 0 })
    } else {
      0
    }

  if count > 0 {
    at = count - 1
    last_haul_adds_its_prices(priced, hauls, at)
    if hauls.last() is some(last) {
      rest = hauls[..hauls.size - 1]
      prove sent(hauls, at) == sent(rest, at) + if last.dug == at { last.volume.value() } else { 0 }
      prove received(hauls, at)
        == received(rest, at) + if last.placed == at { last.volume.value() } else { 0 }
    }
  }
}

proof fn trades_cover_earnings(
  goal: Goal,
  priced: [i128],
  hauls: [Haul],
  lots: [Lot],
  reach: Millimeters?,
) {
  require covers_routes(goal, priced, lots, reach)
  require every haul in hauls {
    haul.volume.value() > 0 and is_route(lots, reach, haul.dug, haul.placed)
  }

  claim earnings(goal, hauls, lots) <= worth_traded(priced, hauls, lots.size)

  last_haul_adds_its_prices(priced, hauls, lots.size)
  if hauls.last() is some(last) {
    rest = hauls[..hauls.size - 1]
    trades_cover_earnings(goal, priced, rest, lots, reach)
    (volume, gained) = (last.volume.value(), gain(goal, distance_of(last, lots)))
    prove covers_routes_from(min(last.dug, last.placed), goal, priced, lots, reach)
    prove gained <= priced[last.dug] + priced[last.placed]
  }
}

proof fn worth_covers_trades(priced: [i128], hauls: [Haul], parts: Int, lots: [Lot], count: Int) {
  require 0 <= count <= lots.size, priced.size == lots.size, every price in priced { price >= 0 }
  require every at, lot in lots { is_within_means(hauls, parts, lot, at) }
  claim worth_traded(priced, hauls, count) <= parts * worth(priced, lots, count)

  if count > 0 {
    at = count - 1
    worth_covers_trades(priced, hauls, parts, lots, at)
  }
}

spec fn is_certified(
  goal: Goal,
  priced: [i128],
  hauls: [Haul],
  lots: [Lot],
  reach: Millimeters?,
) -> Bool {
  covers_routes(goal, priced, lots, reach)
    and earnings(goal, hauls, lots) == worth(priced, lots, lots.size)
}

proof fn no_rival_earns_more(
  goal: Goal,
  priced: [i128],
  hauls: [Haul],
  rival: [Haul],
  parts: Int,
  lots: [Lot],
  reach: Millimeters?,
) {
  require is_certified(goal, priced, hauls, lots, reach), is_allowed(rival, parts, lots, reach)
  claim earnings(goal, rival, lots) <= parts * earnings(goal, hauls, lots)

  trades_cover_earnings(goal, priced, rival, lots, reach)
  worth_covers_trades(priced, rival, parts, lots, lots.size)
}

proof fn earnings_measure_the_goals(hauls: [Haul], lots: [Lot]) {
  claim earnings(:least_borrow, hauls, lots) == moved(hauls)
  claim earnings(:least_hauling, hauls, lots)
    == prices.hauling_bonus * moved(hauls) - hauling(hauls, lots)

  if hauls.size > 0 { earnings_measure_the_goals(hauls[..hauls.size - 1], lots) }
}

proof fn no_rival_is_better(
  for_borrow: [i128],
  for_hauling: [i128],
  hauls: [Haul],
  rival: [Haul],
  parts: Int,
  lots: [Lot],
  reach: Millimeters?,
) {
  require is_certified(:least_borrow, for_borrow, hauls, lots, reach)
  require is_certified(:least_hauling, for_hauling, hauls, lots, reach)
  claim not beats(rival, parts, hauls, lots, reach)

  if is_allowed(rival, parts, lots, reach) {
    no_rival_earns_more(:least_borrow, for_borrow, hauls, rival, parts, lots, reach)
    no_rival_earns_more(:least_hauling, for_hauling, hauls, rival, parts, lots, reach)
    earnings_measure_the_goals(hauls, lots)
    earnings_measure_the_goals(rival, lots)
  }
}
