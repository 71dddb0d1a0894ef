import ./helpers { laid_side, profile, template }

fn describe(outcome: Outcome) -> Text {
  :staked(stake) = outcome else return "no stake"
  "{stake.work.name} at {stake.position.offset}"
}

fn summary(left: [(Int, Int)], right: [(Int, Int)], earth: [(Int, Int)]) -> Text {
  section = measure(Station {
    distance: 0,
    left: laid_side(left),
    right: laid_side(right),
    ground: profile(earth),
  })

  sizes = if section.areas is some(found) { "{found.cut} and {found.fill}" } else { "no areas" }
  "{describe(section.left.outcome)}, {describe(section.right.outcome)}, {sizes}"
}

test "a road on a hillside digs on one side and fills on the other" {
  expect summary([(12, 0)], [(12, 0)], [(-40, 10), (40, -10)]) == "cut at 16, fill at 24, 24 and 36"
  expect summary([(12, 0)], [(12, 0)], [(-40, -10), (40, 10)]) == "fill at 24, cut at 16, 24 and 36"
}

test "a ditch can take the edge below ground, though the surface is above it" {
  expect summary([(10, 0), (3, -3)], [(10, 0)], [(-40, -1), (40, -1)])
    == "cut at 15, fill at 12, 4 and 43/2"
}

test "a side whose ditch is left out is measured as if it had none" {
  expect summary([(10, 0), (3, -3)], [(10, 0)], [(-40, -4), (40, -4)])
    == "fill at 18, fill at 18, 0 and 112"
}

test "without its ditch, a side digs, stops or misses by where its shoulder is" {
  ditched = [(10, 0), (6, -1)]
  expect summary(ditched, ditched, [(-16, -2), (-10, 0), (0, 0), (10, 2), (13, 2), (16, -2)])
    == "on_ground at 10, cut at 12, 12 and 0"
  expect summary(ditched, ditched, [(11, -2), (40, -2)]) == "no stake, no stake, no areas"
}

test "a miss on one side leaves the other's stake, but no areas" {
  expect summary([(10, 0)], [(10, 0)], [(-14, 5), (40, 5)]) == "no stake, cut at 15, no areas"
  expect summary([(10, 0)], [(10, 0)], [(-40, 5), (-2, 5)]) == "cut at 15, no stake, no areas"
}

test "a template that would overflow isn't laid" {
  expect template([(1, 1)]).lay(Int.max_value()) is none
  expect template([(1, -1)]).lay(-Int.max_value()) is none
  expect template([(Int.max_value(), 0), (1, 0)]).lay(0) is none
}
