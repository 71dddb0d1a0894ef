// Why a slope meets the ground beyond the edge, even on a segment that starts behind the edge.
part of stakes

// How far the segment is above the slope at the edge's offset, times the widths of both.
spec fn clearance_at_edge(slope: Line, left: Point, right: Point) -> Int {
  slope.exact_clearance(left) * (right.offset - slope.through.offset)
    + slope.exact_clearance(right) * (slope.through.offset - left.offset)
}

// A gap that shrinks steadily from `near` at `left` to `far` at `right` closes beyond `edge`.
proof fn meets_beyond_edge(edge: Int, left: Int, near: Int, right: Int, far: Int) {
  require left < right, edge <= right, far <= 0
  require if edge < left { near > 0 } else { near * (right - edge) + far * (edge - left) > 0 }
  claim near > 0 and near * right - far * left > edge * (near - far)
}
