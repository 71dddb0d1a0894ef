// Decides whether a side's ditch is built. This is written for the road's right side.
import ./geometry { Line, Point }
import ./ground { Ground }
import ./templates { HalfRoad }

pub fn is_left_out(half: HalfRoad, ground: Ground) -> Bool {
  ditch = half.ditch()
  not ditch.is_empty() and ditch.all(end => is_above(end, ground))
}

// A point outside the survey isn't above it.
fn is_above(point: Point, ground: Ground) -> Bool {
  under = ground.segment_at(point.offset) else return false
  Line.between(ground.points[under], ground.points[under + 1]).clearance(point).sign() > 0
}
