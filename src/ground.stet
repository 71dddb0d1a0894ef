// A surveyed ground profile. It's straight between its points, and unknown beyond its ends.
import ./geometry { Point }
import ./paths { Position }

// Segment n joins points n and n + 1.
pub type Ground { pub readonly points: List<Point> }
  claim @points.size >= 2
  claim every right in 0..@points.size {
    every left in 0..right { @points[left].offset < @points[right].offset }
  }

// Returns none unless there are two points or more, each to the right of the one before.
pub fn Ground.of(take points: List<Point>) -> Ground? {
  spec surveyed = old points
  claim if result is some(ground) { ground.points == surveyed }
  claim if result is none {
    surveyed.size < 2
      or any at in 1..surveyed.size { surveyed[at - 1].offset >= surveyed[at].offset }
  }

  if points.size < 2 { return none }
  for next in 1..points.size {
    if points[next - 1].offset >= points[next].offset { return none }
  }

  Ground { points }
}

pub spec fn Ground.path(self) -> [Position] {
  claim paths.runs_rightward(result)

  @points.map(point => point.value())
}

pub spec fn Ground.covers(self, offset: Int) -> Bool {
  @points[0].offset <= offset <= @points[@points.size - 1].offset
}

// Returns the first segment that reaches this offset, or none if the offset wasn't surveyed.
pub fn Ground.segment_at(self, offset: Int) -> Int? {
  claim (result is not none) == @covers(offset)
  claim if result is some(segment) {
    0 <= segment < @points.size - 1
      and @points[segment].offset <= offset <= @points[segment + 1].offset
  }

  if offset < @points[0].offset { return none }
  segment = @points[1..].partition_point(end => end.offset < offset)
  if segment < @points.size - 1 { segment } else { none }
}

// Returns the ground as it's seen from the other direction, with left and right swapped.
pub fn Ground.mirrored(self) -> Ground {
  claim result.points.size == @points.size
  claim every at, image in result.points {
    original = @points[@points.size - 1 - at]
    image.offset == -original.offset and image.elevation == original.elevation
  }

  Ground { points: @points.reversed().map(point => Point { ..point, offset: -point.offset }) }
}
