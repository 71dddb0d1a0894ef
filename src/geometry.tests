import ./helpers { point }

test "clearance is positive above a line, and negative below it" {
  line = Line.between(point(0, 0), point(6, 2))
  expect [2, 1, 0].map(elevation => line.clearance(point(3, elevation)).sign()) == [1, 0, -1]
}

test "a crossing between whole millimeters isn't rounded" {
  crossing = Line.between(point(0, 0), point(2, 1)).crossing(point(0, 10), point(10, 0))
  expect "{crossing.offset} {crossing.elevation}" == "20/3 10/3"
}

test "the largest coordinates don't overflow" {
  far = Int.max_value()
  line = Line.between(point(-far, -far), point(far, far))
  crossing = line.crossing(point(-far, far), point(far, -far))
  expect "{crossing.offset} {crossing.elevation}" == "0 0"
}
