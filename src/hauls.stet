// Decides on a road's hauls. The search that proposes them isn't proved, so they're checked here.
import big { Integer }
import ./geometry { Millimeters }
import ./prices { Goal }
import ./routes
import ./search
import ./soil { Lot }

part hauls/rules, hauls/lemmas

// `dug` and `placed` are the indexes of two lots, and `volume` is in grains.
pub data Haul { dug: Size, placed: Size, volume: Integer }

pub fn best(lots: [Lot], reach: Millimeters?) -> List<Haul> {
  proved require routes.is_in_order(lots)
  claim is_allowed(result, 1, lots, reach)
  claim is_listed_in_order(result)
  claim is_unbeaten(result, lots, reach)

  hauls = search.propose(lots, reach)
  if not obeys_limits(hauls, lots, reach) {
    panic("the search only proposes hauls that are allowed")
  }

  if not keeps_order(hauls) { panic("the search pairs the lots in order") }

  for_borrow = prices.propose(:least_borrow, hauls, lots, reach)
  if not certifies(:least_borrow, for_borrow, hauls, lots, reach) {
    panic("the search finds the least borrow")
  }

  for_hauling = prices.propose(:least_hauling, hauls, lots, reach)
  if not certifies(:least_hauling, for_hauling, hauls, lots, reach) {
    panic("the search finds the least hauling")
  }

  prove every rival: List<Haul> {
    every parts: Integer { not beats(rival, parts.value(), hauls, lots, reach) }
  } by {
    no_rival_is_better(for_borrow, for_hauling, hauls, rival, parts.value(), lots, reach)
  }

  hauls
}

fn obeys_limits(hauls: [Haul], lots: [Lot], reach: Millimeters?) -> Bool {
  claim if result { is_allowed(hauls, 1, lots, reach) }

  if not hauls.all(haul => is_possible(haul, lots, reach)) { return false }
  for at, lot in lots {
    (spare, short) = lot.spare_and_short()
    (taken, brought) = sent_and_received(at, hauls)
    if taken.compare(spare) > 0 or brought.compare(short) > 0 { return false }
  }

  true
}

fn is_possible(haul: Haul, lots: [Lot], reach: Millimeters?) -> Bool {
  claim if result {
    haul.volume.value() > 0 and is_route(lots, reach, haul.dug, haul.placed)
  }

  (first, last) = (min(haul.dug, haul.placed), max(haul.dug, haul.placed))
  haul.volume.sign() > 0
    and last < lots.size
    and first < last < routes.end_of_reach(lots, reach, first)
    and lots[haul.dug].has_spare()
    and lots[haul.placed].is_short()
}

fn keeps_order(hauls: [Haul]) -> Bool {
  claim if result { is_listed_in_order(hauls) }

  for at in 1..hauls.size {
    (earlier, later) = (hauls[at - 1], hauls[at])
    goes_back = later.dug < earlier.dug or later.placed < earlier.placed
    is_repeat = later.dug == earlier.dug and later.placed == earlier.placed
    if goes_back or is_repeat { return false }
  }

  true
}

// Returns true if the prices show that no plan earns more toward the goal than these hauls do.
fn certifies(goal: Goal, priced: [i128], hauls: [Haul], lots: [Lot], reach: Millimeters?) -> Bool {
  require priced.size == lots.size
  claim if result and routes.is_in_order(lots) { is_certified(goal, priced, hauls, lots, reach) }

  for first, a in lots {
    invariant if routes.is_in_order(lots) {
      every done in 0..first { covers_routes_from(done, goal, priced, lots, reach) }
    }

    for last in first + 1..routes.end_of_reach(lots, reach, first) {
      invariant every done in first + 1..last {
        covers_pair(goal, priced[first] + priced[done], a, lots[done])
      }

      b = lots[last]
      is_match = (a.has_spare() and b.is_short()) or (b.has_spare() and a.is_short())
      if is_match and prices.gain(goal, a, b) > priced[first] + priced[last] { return false }
    }
  }

  priced.all(price => price >= 0) and total_earnings(goal, hauls, lots) == total_worth(priced, lots)
}

fn total_earnings(goal: Goal, hauls: [Haul], lots: [Lot]) -> Integer {
  claim result.value() == earnings(goal, hauls, lots)

  var total = Integer.from_int(0)
  for at, haul in hauls {
    invariant total.value() == earnings(goal, hauls[..at], lots)

    gained = prices.gain(goal, lots[haul.dug], lots[haul.placed])
    total = total.add(haul.volume.mul(Integer.from_i128(gained)))
  }

  total
}

fn total_worth(priced: [i128], lots: [Lot]) -> Integer {
  require priced.size == lots.size
  claim result.value() == worth(priced, lots, lots.size)

  var total = Integer.from_int(0)
  for at, lot in lots {
    (spare, short) = lot.spare_and_short()
    total = total.add(Integer.from_i128(priced[at]).mul(spare.add(short)))
  }

  total
}

// Returns how much the hauls take from this lot, and how much they bring to it.
pub fn sent_and_received(lot: Size, hauls: [Haul]) -> (Integer, Integer) {
  claim result.0.value() == sent(hauls, lot) and result.1.value() == received(hauls, lot)

  var taken = Integer.from_int(0), brought = Integer.from_int(0)
  for haul in hauls {
    if haul.dug == lot { taken = taken.add(haul.volume) }
    if haul.placed == lot { brought = brought.add(haul.volume) }
  }

  (taken, brought)
}
