// The rules for staking a side, which `find` is proved to follow.
part of stakes

pub spec fn is_correct(outcome: Outcome, ground: Ground, edge: Point, slopes: Slopes) -> Bool {
  match outcome {
    :edge_not_surveyed => not ground.covers(edge.offset)
    :slope_misses(work) => is_needed(work, ground, edge) and never_meets(ground, edge, slopes, work)
    :staked(stake) => is_needed(stake.work, ground, edge)
      and is_on_ground(stake.position, ground)
      and is_on_slope(stake, edge, slopes)
      and is_first_meeting(stake, ground, edge, slopes)
  }
}

// Whether the edge is within the survey, and lies below, above or on the ground as `work` says.
pub spec fn is_needed(work: Work, ground: Ground, edge: Point) -> Bool {
  any at in 0..ground.points.size - 1 {
    is_needed_between(work, ground.points[at], ground.points[at + 1], edge)
  }
}

spec fn is_needed_between(work: Work, left: Point, right: Point, edge: Point) -> Bool {
  // Both elevations are multiplied by the segment's width.
  of_ground =
    left.elevation * (right.offset - edge.offset) + right.elevation * (edge.offset - left.offset)
  of_edge = edge.elevation * (right.offset - left.offset)
  left.offset <= edge.offset <= right.offset and match work {
    :cut => of_edge < of_ground
    :fill => of_edge > of_ground
    :on_ground => of_edge == of_ground
  }
}

spec fn is_on_ground(position: ExactPoint, ground: Ground) -> Bool {
  any at in 0..ground.points.size - 1 {
    position.is_on_segment(ground.points[at], ground.points[at + 1])
  }
}

spec fn is_on_slope(stake: Stake, edge: Point, slopes: Slopes) -> Bool {
  position = stake.position
  outward = position.offset.top() - edge.offset * position.offset.bottom()
  match stake.work {
    :cut => outward > 0 and position.is_on_line(edge, slopes.cut.run, slopes.cut.height)
    :fill => outward > 0 and position.is_on_line(edge, slopes.fill.run, -slopes.fill.height)
    :on_ground => outward == 0 and position.is_on_line(edge, 1, 0)
  }
}

// Whether a point of the ground is strictly above the digging slope, or below the filling slope.
spec fn is_clear(point: Point, edge: Point, slopes: Slopes, work: Work) -> Bool {
  outward = point.offset - edge.offset
  match work {
    :cut => (point.elevation - edge.elevation) * slopes.cut.run > outward * slopes.cut.height
    :fill => (edge.elevation - point.elevation) * slopes.fill.run > outward * slopes.fill.height
    :on_ground => false
  }
}

spec fn never_meets(ground: Ground, edge: Point, slopes: Slopes, work: Work) -> Bool {
  work is not :on_ground and every point in ground.points {
    if point.offset > edge.offset { is_clear(point, edge, slopes, work) }
  }
}

spec fn is_first_meeting(stake: Stake, ground: Ground, edge: Point, slopes: Slopes) -> Bool {
  every point in ground.points {
    if point.offset > edge.offset and stake.position.is_right_of(point) {
      is_clear(point, edge, slopes, stake.work)
    }
  }
}
