// Finds the prices that show a plan to be the best, as the dual of a linear program does.
//
// Suppose that each grain that's hauled earns a gain, and that each lot has a price. If no route
// gains more than the prices at its two ends, no plan can earn more than the lots' spare soil and
// shortages are worth at those prices. So a plan that earns that much can't be beaten.
import ./geometry { Millimeters }
import ./hauls { Haul }
import ./routes
import ./soil { Lot }

pub type Goal = least_borrow | least_hauling

// This is longer than any road in half millimeters, so it always pays to haul one more grain.
pub const hauling_bonus: i128 = 1 << 66

pub fn gain(goal: Goal, dug: Lot, placed: Lot) -> i128 {
  match goal {
    :least_borrow => 1
    :least_hauling => hauling_bonus - routes.half_mm_between(dug, placed)
  }
}

// No route gains more than this, which is what a haul of no distance would gain.
table highest_gain(goal: Goal) -> i128 {
  :least_borrow  => 1
  :least_hauling => hauling_bonus
}

// Returns a price for each lot. The prices of spare soil rise until they cover every route, and
// those of shortages fall until each haul's gain is exactly the prices at its ends.
pub fn propose(goal: Goal, chosen: [Haul], lots: [Lot], reach: Millimeters?) -> List<i128> {
  ends = List.filled_by(lots.size, at => routes.end_of_reach(lots, reach, at))
  var prices = List.filled(lots.size, i128(0))

  // The price of a shortage only falls, so it starts as high as any route could call for. But a lot
  // that still borrows has to be priced at 0, or the lots would be worth more than the plan earns.
  for at, lot in lots {
    if not lot.is_short() { continue }
    (_, short) = lot.spare_and_short()
    (_, received) = hauls.sent_and_received(at, chosen)
    if received == short { prices[at] = highest_gain(goal) }
  }

  // The prices of a plan that isn't the best may never settle. Any others do within these rounds,
  // and sweeping both ways usually settles them in a few.
  for round in 0..lots.size {
    before = copy prices
    for step in 0..chosen.size {
      Haul { dug, placed, .. } = chosen[if round % 2 == 0 { step } else { chosen.size - 1 - step }]
      for other in ends.partition_point(end => end <= dug)..ends[dug] {
        if not lots[other].is_short() { continue }
        prices[dug] = max(prices[dug], gain(goal, lots[dug], lots[other]) - prices[other])
      }

      prices[placed] = min(prices[placed], gain(goal, lots[dug], lots[placed]) - prices[dug])
    }

    if prices == before { break }
  }

  prices
}
