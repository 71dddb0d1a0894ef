import ./coverage { Coverage }
import ./helpers { measured, missed, unfit }

// Returns the kept, sent, received, waste and borrow of each stretch, and then their totals.
fn Plan.rows(self) -> List<Text> {
  total: Balance? = if Coverage.of(@balances).has_total() { @total() } else { none }
  (@balances + [total]).map(row => {
    known = row else return "-"
    [known.kept, known.sent, known.received, known.waste, known.borrow]
      .map(grains => "{@in_mm3(grains)}")
      .join(" ")
  })
}

test "what isn't hauled is wasted or borrowed" {
  road = [measured(0, 9, 0), measured(1, 0, 1), measured(3, 0, 2)]
  expect plan(road, Terms {}).rows() == ["1/2 3 0 1 0", "0 0 3 0 0", "1/2 3 3 1 0"]
  expect plan(road, Terms { reach: 1 }).rows() == ["1/2 0 0 4 0", "0 0 0 0 3", "1/2 0 0 4 3"]
  expect plan(road, Terms { shrink: 50 }).rows()
    == ["1 7/2 0 0 0", "0 0 7/2 0 5/2", "1 7/2 7/2 0 5/2"]
}

test "a stretch may waste its unfit soil, and borrow too" {
  road = [unfit(measured(0, 5, 3)), measured(2, 1, 0)]
  expect plan(road, Terms {}).rows() == ["1 0 0 5 2", "1 0 0 5 2"]
}

test "there's no total if no stretch was measured" {
  expect plan([measured(0, 1, 1)], Terms {}).rows() == ["-"]
  expect plan([measured(0, 1, 1), missed(1)], Terms {}).rows() == ["-", "-"]
}

test "the average distance is weighted by volume" {
  road = [measured(0, 9, 0), measured(2, 0, 0), measured(4, 0, 1), measured(7, 0, 1)]
  found = plan(road, Terms {})
  expect found.hauls.map(haul => "{found.in_mm3(haul.volume)} for {found.distance(haul)}")
    == ["1 for 2", "3 for 9/2"]
  expect found.average_distance().map(average => "{average}") == "31/8"
  expect plan(road, Terms { reach: 0 }).average_distance() is none
}
