// Finds where a side slope meets the ground. This is written for the road's right side, so outward
// means toward larger offsets.
part stakes/rules, stakes/lemmas

import ./geometry { ExactPoint, Line, Point }
import ./ground { Ground }

// A slope goes `run` outward for each `height` that it climbs or falls.
pub data Slope { run: Int, height: Int } where run > 0 and height > 0
pub data Slopes { cut: Slope, fill: Slope }

// What a side needs, by whether its edge is below the ground, above it or exactly on it.
pub type Work = cut | fill | on_ground

pub data Stake { work: Work, position: ExactPoint }
pub type Outcome = staked(Stake) | slope_misses(Work) | edge_not_surveyed

pub fn find(ground: Ground, edge: Point, slopes: Slopes) -> Outcome {
  claim is_correct(result, ground, edge, slopes)

  under_edge = ground.segment_at(edge.offset) else return :edge_not_surveyed
  (left, right) = (ground.points[under_edge], ground.points[under_edge + 1])
  work = work_needed(left, right, edge)
  if work is :on_ground { return :staked(Stake { work, position: edge.exact() }) }

  slope = slope_line(edge, slopes, work)
  ground_side = if work is :cut { 1 } else { -1 }
  position = follow(slope, ground, under_edge, ground_side) else return :slope_misses(work)
  :staked(Stake { work, position })
}

pub fn work_needed(left: Point, right: Point, edge: Point) -> Work {
  require left.offset < right.offset, left.offset <= edge.offset <= right.offset
  claim is_needed_between(result, left, right, edge)

  height = Line.between(left, right).clearance(edge)
  prove height.value()
    == edge.elevation * (right.offset - left.offset)
      - left.elevation * (right.offset - edge.offset)
      - right.elevation * (edge.offset - left.offset)
  if height.sign() < 0 { :cut } else if height.sign() > 0 { :fill } else { :on_ground }
}

fn slope_line(edge: Point, slopes: Slopes, work: Work) -> Line {
  require work is not :on_ground

  if work is :cut {
    Line { through: edge, run: slopes.cut.run, rise: slopes.cut.height }
  } else {
    Line { through: edge, run: slopes.fill.run, rise: -slopes.fill.height }
  }
}

// Follows a slope outward from the edge, which is over segment `first`, until it meets the ground.
// `side` is 1 if the ground starts above the slope, and -1 if it starts below.
fn follow(slope: Line, ground: Ground, first: Int, side: Int) -> ExactPoint? {
  require 0 <= first < ground.points.size - 1, side == 1 or side == -1
  require ground.points[first].offset <= slope.through.offset <= ground.points[first + 1].offset
  proved require side * clearance_at_edge(slope, ground.points[first], ground.points[first + 1]) > 0
  claim if result is some(meeting) {
    is_on_ground(meeting, ground)
      and meeting.is_on_line(slope.through, slope.run, slope.rise)
      and meeting.is_right_of(slope.through)
  }

  claim every point in ground.points {
    is_passed = if result is some(meeting) { meeting.is_right_of(point) } else { true }
    if point.offset > slope.through.offset and is_passed { side * slope.exact_clearance(point) > 0 }
  }

  points = ground.points
  for segment in first..points.size - 1 {
    invariant every at in first + 1..segment + 1 { side * slope.exact_clearance(points[at]) > 0 }

    (left, right) = (points[segment], points[segment + 1])
    if slope.clearance(right).sign() != side {
      spec near = side * slope.exact_clearance(left)
      spec far = side * slope.exact_clearance(right)
      proof meets_beyond_edge(slope.through.offset, left.offset, near, right.offset, far)
      meeting = slope.crossing(left, right)
      prove meeting.is_right_of(slope.through) by { cases side == 1 }
      prove every at in segment + 1..points.size { not meeting.is_right_of(points[at]) }
      return meeting
    }
  }

  none
}
