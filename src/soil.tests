import ./helpers { measured, missed, unfit }

// Returns each stretch's kept, spare, short and unfit soil, in cubic millimeters.
fn soils(road: [Section], shrink: Shrink = 0) -> List<Text> {
  found = inventory(road, shrink)
  found.lots.map(lot => {
    soil = lot.soil else return "-"
    [soil.kept, soil.spare, soil.short, soil.unfit]
      .map(grains => "{Fraction(grains, found.grains_per_mm3)}")
      .join(" ")
  })
}

test "a stretch keeps as much of its cut as it needs" {
  road = [measured(0, 7, 0), measured(1, 0, 2), measured(3, 1, 3), measured(5, 2, 0)]
  expect soils(road) == ["1 5/2 0 0", "1 0 4 0", "3 0 0 0"]
}

test "shrinking soil raises the need, and swelling rock lowers it" {
  road = [measured(0, 1, 0), measured(2, 0, 1)]
  expect soils(road, 15) == ["1 0 3/17 0"]
  expect soils(road, 99) == ["1 0 99 0"]
  expect soils(road, -99) == ["100/199 99/199 0 0"]
}

test "an unfit station's cut isn't kept, even by a stretch that's short" {
  road = [measured(0, 1, 0), unfit(measured(2, 8, 3)), unfit(measured(4, 2, 0)), measured(6, 5, 0)]
  expect soils(road) == ["1 0 2 8", "0 0 3 10", "0 5 0 2"]
}

test "a stretch with no volumes has no soil" {
  expect soils([measured(0, 1, 1), missed(1), measured(2, 1, 1)]) == ["-", "-"]
  expect soils([measured(0, 1, 1)]).is_empty()
}
