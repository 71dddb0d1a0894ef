import ./helpers { even_lots, haul }

test "hauls that break a limit are refused" {
  lots = even_lots([3, -2, -2, -2, 0, 1, none, -1])
  expect obeys_limits([haul(0, 1, 2), haul(0, 2, 1), haul(5, 3, 1)], lots, 20)
  expect not obeys_limits([haul(0, 1, 2), haul(0, 2, 2)], lots, 20)  // more than can be spared
  expect not obeys_limits([haul(0, 1, 3)], lots, 20)                 // more than is needed
  expect not obeys_limits([haul(0, 3, 1)], lots, 20)                 // out of reach
  expect not obeys_limits([haul(5, each(6, 7, 8), 1)], lots, none)   // into or across the gap
  expect not obeys_limits([haul(0, 1, each(0, -1))], lots, 20)
}

test "hauls that are unsorted, repeated or overtaking are refused" {
  expect keeps_order([haul(0, 2, 1), haul(0, 3, 1), haul(1, 3, 1)])
  expect not keeps_order([haul(1, 2, 1), haul(0, 3, 1)])
  expect not keeps_order([haul(0, 2, 1), haul(0, 2, 1)])
  expect not keeps_order([haul(0, 4, 1), haul(2, 3, 1)])
}
