import random
import ./helpers { even_lots, haul, lot }

test "hauls that break a limit are refused" {
  lots = even_lots([3, -2, -2, -2, 0, 1, none, -1])
  expect obeys_limits([haul(0, 1, 2), haul(0, 2, 1), haul(5, 3, 1)], lots, 20)
  expect not obeys_limits([haul(0, 1, 2), haul(0, 2, 2)], lots, 20)  // more than can be spared
  expect not obeys_limits([haul(0, 1, 3)], lots, 20)                 // more than is needed
  expect not obeys_limits([haul(0, 3, 1)], lots, 20)                 // out of reach
  expect not obeys_limits([haul(5, each(6, 7, 8), 1)], lots, none)   // into or across the gap
  expect not obeys_limits([haul(0, 1, each(0, -1))], lots, 20)
}

test "hauls that are unsorted, repeated or overtaking are refused" {
  expect keeps_order([haul(0, 2, 1), haul(0, 3, 1), haul(1, 3, 1)])
  expect not keeps_order([haul(1, 2, 1), haul(0, 3, 1)])
  expect not keeps_order([haul(0, 2, 1), haul(0, 2, 1)])
  expect not keeps_order([haul(0, 4, 1), haul(2, 3, 1)])
}

fn is_shown_best(goal: Goal, hauls: [Haul], lots: [Lot], reach: Millimeters?) -> Bool {
  certifies(goal, prices.propose(goal, hauls, lots, reach), hauls, lots, reach)
}

test "hauls that borrow too much are refused" {
  lots = even_lots([-1, 0, 1, -1, 0, 1])
  expect is_shown_best(:least_borrow, [haul(2, 0, 1), haul(5, 3, 1)], lots, 20)
  expect not is_shown_best(:least_borrow, [haul(2, 3, 1)], lots, 20)
  expect not is_shown_best(:least_borrow, [], lots, 20)
}

test "hauls that are longer than they need be are refused" {
  lots = even_lots([1, -1, 1, -1])
  expect is_shown_best(:least_hauling, [haul(0, 1, 1), haul(2, 3, 1)], lots, none)
  expect not is_shown_best(:least_hauling, [haul(0, 3, 1), haul(2, 1, 1)], lots, none)
}

test "the search passes every check on a long road" (seed: u32) {
  var rng = random.new(seed), lots = List<Lot>(), from = 0, trend = 0
  (longest, largest) = (each(1, 30), each(2, 1000))
  for _ in 0..rng.below(120) {
    to = from + 1 + rng.below(longest)
    if rng.below(10) == 0 { trend = rng.below(3) - 1 }
    surplus = rng.below(2 * largest + 1) + (trend - 1) * largest
    lots.push(lot(from, to, if rng.below(100) == 0 { none } else { surplus }))
    from = to
  }

  reach: Millimeters? = if rng.below(4) == 0 { none } else { rng.below(15 * longest) }
  expect best(lots, reach) == search.propose(lots, reach)
}
