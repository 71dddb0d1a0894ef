// Says how far apart two stretches are, and whether soil may be hauled between them.
import ./geometry { Millimeters }
import ./soil { Lot }

// Midpoints and distances are in half millimeters, which makes them whole numbers.
pub spec fn midpoint(lot: Lot) -> Int { lot.from + lot.to }
pub spec fn distance(a: Lot, b: Lot) -> Int { (midpoint(a) - midpoint(b)).abs() }

pub spec fn is_in_order(lots: [Lot]) -> Bool {
  every last in 0..lots.size {
    every first in 0..last { midpoint(lots[first]) < midpoint(lots[last]) }
  }
}

pub spec fn can_trade(lots: [Lot], reach: Millimeters?, first: Int, last: Int) -> Bool {
  0 <= first < last < lots.size
    and every at in first..=last { lots[at].soil is not none }
    and if reach is some(limit) { distance(lots[first], lots[last]) <= 2 * limit } else { true }
}

pub fn half_mm_between(a: Lot, b: Lot) -> i128 {
  claim result == distance(a, b)

  (i128(a.from) + a.to - b.from - b.to).abs()
}

// Returns the index of the first lot after this one that it can't trade soil with, or the number of
// lots if there's none. It can't trade with any lot past that one either.
pub fn end_of_reach(lots: [Lot], reach: Millimeters?, at: Size) -> Size {
  require at < lots.size
  claim at < result <= lots.size
  claim every other in at + 1..result { can_trade(lots, reach, at, other) }
  claim if is_in_order(lots) {
    every other in result..lots.size { not can_trade(lots, reach, at, other) }
  }

  if lots[at].soil is none { return at + 1 }
  for other in at + 1..lots.size {
    if lots[other].soil is none { return other }
    if reach is some(limit) and half_mm_between(lots[at], lots[other]) > 2 * i128(limit) {
      return other
    }
  }

  lots.size
}
