import ./helpers { measured, missed }

fn totals(road: [Section]) -> Text {
  volumes = total(stretches(road))
  "cut {volumes.cut}, fill {volumes.fill}"
}

test "cut and fill are averaged separately" {
  expect totals([measured(0, 7, 0), measured(3, 0, 7)]) == "cut 21/2, fill 21/2"
}

test "stations may be unevenly spaced" {
  expect totals([measured(-10, 2, 1), measured(0, 4, 1), measured(1, 8, 1)]) == "cut 36, fill 11"
}

test "one station has no volume" { expect totals([measured(0, 5, 5)]) == "cut 0, fill 0" }

test "nothing is averaged across a station that has no areas" {
  road = [measured(0, 1, 1), missed(10), measured(20, 2, 3), measured(30, 2, 3)]
  expect stretches(road).map(stretch => stretch.volumes is none) == [true, true, false]
  expect totals(road) == "cut 20, fill 30"
}
