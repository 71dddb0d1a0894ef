import random
import ./helpers { even_lots, lot }

fn proposed(lots: [Lot], reach: Millimeters? = none) -> List<Text> {
  propose(lots, reach).map(haul => "{haul.volume} from {haul.dug} to {haul.placed}")
}

test "the nearest soil is used, from either direction" {
  expect proposed(even_lots([5, 0, -3, 2])) == ["1 from 0 to 2", "2 from 3 to 2"]
}

test "a haul is made longer if that saves borrow" {
  expect proposed(even_lots([-1, 0, 1, -1, 0, 1]), 20) == ["1 from 2 to 0", "1 from 5 to 3"]
}

test "a haul may be exactly as long as the reach" {
  expect proposed(even_lots([1, 0, -1]), 20) == ["1 from 0 to 2"]
  expect proposed(even_lots([1, 0, -1]), each(0, 19)).is_empty()
  expect proposed([lot(0, 10, 1), lot(10, 21, -1)], 10).is_empty()
}

test "in a tie, the waste or the borrow is left for later" {
  expect proposed(even_lots([1, -1, 1])) == ["1 from 0 to 1"]
  expect proposed(even_lots([-1, 1, -1])) == ["1 from 1 to 0"]
}

test "hauls keep their order" {
  expect proposed(even_lots([2, 1, -1, -2])) == ["1 from 0 to 2", "1 from 0 to 3", "1 from 1 to 3"]
}

test "nothing crosses a stretch with no volumes" {
  expect proposed(even_lots([5, none, -5, 0, 0, 1])) == ["1 from 5 to 2"]
}

// A plan for a tiny road, with the lots that each grain is dug from and placed in.
type Trial { unused: List<Int>, hauling: Int, grains: List<(Int, Int)> }

fn Trial.rank(self) -> (Int, Int, List<Int>, Bool) {
  borrow = @unused.sum(left => max(-left, 0))
  is_out_of_order = @grains.any(a => @grains.any(b => a.0 < b.0 and a.1 > b.1))
  (borrow, @hauling, @unused.map(left => left.abs()), is_out_of_order)
}

// Tries every number of grains on every route, which has two lots and the distance between them.
fn best_by_trying_all(take trial: Trial, open: [(Int, Int, Int)]) -> Trial {
  (dug, placed, distance) = open.first() else return trial
  var best = best_by_trying_all(trial, open[1..])
  while trial.unused[dug] > 0 and trial.unused[placed] < 0 {
    trial.unused[dug] -= 1
    trial.unused[placed] += 1
    trial.hauling += distance
    trial.grains.push((dug, placed))
    other = best_by_trying_all(copy trial, open[1..])
    if other.rank() < best.rank() { best = other }
  }

  best
}

test "the hauls are the best of all the plans for a tiny road" (seed: u32) {
  var rng = random.new(seed)
  for _ in 0..20 {
    var stations: List<Int> = [0], surpluses = List<Int?>()
    for at in 0..rng.below(10) {
      stations.push(stations[at] + 1 + rng.below(2))
      surpluses.push(if rng.below(15) == 0 { none } else { rng.below(7) - 3 })
    }

    reach: Millimeters? = if rng.below(3) == 0 { none } else { rng.below(8) }
    var open = List<(Int, Int, Int)>()
    unused = surpluses.map(surplus => surplus else 0)
    for dug, spare in unused {
      for placed, lack in unused {
        twice = (stations[dug] + stations[dug + 1] - stations[placed] - stations[placed + 1]).abs()
        if reach is some(limit) and twice > 2 * limit { continue }
        if surpluses[min(dug, placed)..max(dug, placed)].has(none) { continue }
        if spare > 0 and lack < 0 { open.push((dug, placed, twice)) }
      }
    }

    best = best_by_trying_all(Trial { unused, hauling: 0, grains: [] }, open)
    lots = List.filled_by(surpluses.size, at => lot(stations[at], stations[at + 1], surpluses[at]))
    expect proposed(lots, reach) == best.grains
      .chunks_by(route => route)
      .map(run => "{run.size} from {run[0].0} to {run[0].1}")
  }
}
