import ./helpers { point, profile }

// Stakes an edge at offset 10 and elevation 0, which digs at 2:1 and fills at 3:1.
fn stake_on(pairs: [(Int, Int)]) -> Text {
  slopes = Slopes { cut: Slope { run: 2, height: 1 }, fill: Slope { run: 3, height: 1 } }
  match find(profile(pairs), point(10, 0), slopes) {
    :staked(Stake { work, position }) => "{work.name} {position.offset} {position.elevation}"
    :slope_misses(work) => "{work.name} misses"
    :edge_not_surveyed => "not surveyed"
  }
}

test "an edge below ground digs, one above it fills, and one on it is its own stake" {
  expect stake_on([(0, 5), (50, 5)]) == "cut 20 5"
  expect stake_on([(0, -5), (50, -5)]) == "fill 25 -5"
  expect stake_on([(0, -10), (50, 40)]) == "on_ground 10 0"
}

test "less than a millimeter of cover is still a cut" {
  expect stake_on([(0, 0), (100, 1)]) == "cut 500/49 5/49"
}

test "the first meeting counts, even if it's only a touch" {
  expect stake_on([(0, 5), (22, 5), (24, 20), (90, 20)]) == "cut 20 5"
  expect stake_on([(0, 9), (14, 2), (16, 20), (90, 20)]) == "cut 14 2"
  expect stake_on([(0, 9), (14, 2), (20, 5)]) == "cut 14 2"
}

test "ground behind the edge is never staked" {
  expect stake_on([(0, -20), (8, 5), (50, 5)]) == "cut 20 5"
}

test "a slope may meet the last surveyed point, but nothing beyond it" {
  expect stake_on([(0, 5), (20, 5)]) == "cut 20 5"
  expect stake_on([(0, 5), (19, 5)]) == "cut misses"
  expect stake_on([(0, -5), (24, -5)]) == "fill misses"
}

test "a slope misses ground that's parallel to it, or steeper" {
  expect stake_on([(10, 1), (50, 21)]) == "cut misses"
  expect stake_on([(0, 9), (50, -41)]) == "fill misses"
}

test "an edge at an end of the survey is surveyed, and one past it isn't" {
  expect stake_on([(0, 0), (10, 0)]) == "on_ground 10 0"
  expect stake_on([(0, 1), (10, 1)]) == "cut misses"
  expect stake_on([(10, 5), (50, 5)]) == "cut 20 5"
  expect stake_on([(0, 0), (9, 0)]) == "not surveyed"
  expect stake_on([(11, 5), (50, 5)]) == "not surveyed"
}
