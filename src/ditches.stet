// Decides whether a side's ditch is built. This is written for the road's right side.
import ./geometry { Point }
import ./ground { Ground }
import ./stakes
import ./templates { LaidSide }

// Whether there's a ditch, and each of its pieces ends where the ground would need filling.
pub spec fn stands_above(side: LaidSide, ground: Ground) -> Bool {
  side.shoulder_at < side.corners.size - 1 and every at in side.shoulder_at + 1..side.corners.size {
    stakes.is_needed(:fill, ground, side.corners[at])
  }
}

pub spec fn as_built(side: LaidSide, ground: Ground) -> LaidSide {
  // No surface is ever lost or moved, and no ditch is built in part.
  claim result.corners == side.corners or result.corners == side.corners[..side.shoulder_at + 1]

  if stands_above(side, ground) { side.without_ditch() } else { side }
}

pub fn is_left_out(side: LaidSide, ground: Ground) -> Bool {
  claim result == stands_above(side, ground)

  // A ditch is never dropped if one of its ends has to be dug, or on a guess about unknown ground.
  claim every end in side.corners[side.shoulder_at + 1..] {
    if stakes.is_needed(:cut, ground, end) or not ground.covers(end.offset) { not result }
  }

  ditch = side.ditch()
  not ditch.is_empty() and ditch.all(end => is_above(end, ground))
}

// A point outside the survey isn't above it.
fn is_above(point: Point, ground: Ground) -> Bool {
  claim result == stakes.is_needed(:fill, ground, point)
  claim if stakes.is_needed(:cut, ground, point) { not result }

  under = ground.segment_at(point.offset) else return false
  stakes.work_needed(ground.points[under], ground.points[under + 1], point) is :fill
}
