// Why a slope meets the ground beyond the edge, even on a segment that starts behind the edge.
part of stakes

// How far the segment is above the slope at the edge's offset, times the widths of both.
spec fn clearance_at_edge(slope: Line, left: Point, right: Point) -> Int {
  slope.exact_clearance(left) * (right.offset - slope.through.offset)
    + slope.exact_clearance(right) * (slope.through.offset - left.offset)
}

// The ground starts on the same side of the slope as it is of the edge.
proof fn starts_on_one_side(slope: Line, left: Point, right: Point, side: Int) {
  require side == 1 or side == -1
  require is_needed_between(if side == 1 { :cut } else { :fill }, left, right, slope.through)
  claim side * clearance_at_edge(slope, left, right) > 0

  edge = slope.through
  cover = (left.elevation - edge.elevation) * (right.offset - edge.offset)
    + (right.elevation - edge.elevation) * (edge.offset - left.offset)
  prove clearance_at_edge(slope, left, right) == cover * slope.run
  prove side * cover > 0
}

// A gap that shrinks steadily from `near` at `left` to `far` at `right` closes beyond `edge`.
proof fn meets_beyond_edge(edge: Int, left: Int, near: Int, right: Int, far: Int) {
  require left < right, edge <= right, far <= 0
  require if edge < left { near > 0 } else { near * (right - edge) + far * (edge - left) > 0 }
  claim near > 0 and near * right - far * left > edge * (near - far)

  if edge < left {
    prove near * (right - edge) > 0 and far * (edge - left) >= 0
  } else {
    prove far * (edge - left) <= 0
    prove near * (right - edge) > 0
  }
}
