import ./helpers { laid_side, profile }

// The shoulder is at (10, 0), and the ditch's pieces end at (14, -4) and (18, 0).
fn is_left_out_on(earth: [(Int, Int)]) -> Bool {
  is_left_out(laid_side([(10, 0), (4, -4), (4, 4)]), profile(earth))
}

test "a ditch is built if any of its pieces ends on the ground or below it" {
  expect is_left_out_on([(0, -5), (30, -5)])
  depth = each(0, 1)
  expect not is_left_out_on([(0, depth - 4), (30, depth - 4)])
  expect not is_left_out_on([(0, -5), (14, -5), (18, depth)])
}

test "less than a millimeter decides it" {
  expect is_left_out_on([(13, -4), (1_000_000, -5)])
  expect not is_left_out_on([(13, -4), (1_000_000, -3)])
}

test "a ditch is built if any of its pieces ends outside the survey" {
  expect is_left_out_on([(14, -5), (18, -5)])
  expect not is_left_out_on([(15, -5), (18, -5)])
  expect not is_left_out_on([(14, -5), (17, -5)])
}

test "neither the shoulder nor the middle of a piece counts" {
  expect is_left_out_on([(10, 9), (14, -5), (16, 9), (18, -1)])
}

test "a side with no ditch has none to leave out" {
  expect not is_left_out(laid_side([(10, 0)]), profile([(0, -5), (30, -5)]))
}
