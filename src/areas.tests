import ./helpers { point, profile }

fn measure(earth: [(Int, Int)], road: [(Int, Int)]) -> Text {
  areas =
    between(profile(earth), road.map(((offset, elevation)) => point(offset, elevation).exact()))
  "cut {areas.cut}, fill {areas.fill}"
}

test "a road below the ground is all cut, and one above it is all fill" {
  expect measure([(-9, 5), (99, 5)], [(0, 0), (10, 0), (20, 5)]) == "cut 75, fill 0"
  expect measure([(-9, -5), (25, -5)], [(0, 0), (10, 0), (25, -5)]) == "cut 0, fill 175/2"
  expect measure([(0, 0), (4, 2), (10, 5)], [(0, 0), (10, 5)]) == "cut 0, fill 0"
}

test "equal cut and fill don't cancel" {
  expect measure([(0, 4), (10, -4)], [(0, 0), (10, 0)]) == "cut 10, fill 10"
}

test "a strip is split exactly where the road crosses the ground" {
  expect measure([(0, 1), (10, -2)], [(0, 0), (10, 0)]) == "cut 5/3, fill 20/3"
  expect measure([(0, 1), (10, -2), (20, 1)], [(0, 0), (20, 0)]) == "cut 10/3, fill 40/3"
}

test "an upright step may go from cut to fill" {
  expect measure([(0, 1), (20, 1)], [(0, 0), (10, 0), (10, 3), (20, 3)]) == "cut 10, fill 20"
}
