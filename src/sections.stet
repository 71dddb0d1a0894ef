// Lays the road over the ground at one station.
import ./areas
import ./ditches
import ./earthwork { Earthwork, Kind }
import ./geometry { Millimeters }
import ./ground { Ground }
import ./paths { Position }
import ./rational
import ./stakes { Outcome, Stake }
import ./templates { LaidSide }

// `distance` is measured along the road. An unfit station's cut can't be used as fill.
pub data Station {
  distance: Millimeters,
  left: LaidSide,
  right: LaidSide,
  ground: Ground,
  is_unfit: Bool = false,
}

// On both sides, a stake's offset is measured outward from the centerline.
pub data MeasuredSide { outcome: Outcome, is_ditch_left_out: Bool }

pub data Section {
  distance: Millimeters,
  left: MeasuredSide,
  right: MeasuredSide,
  areas: Earthwork?,
  is_unfit: Bool = false,
}

pub fn measure(station: Station) -> Section {
  claim result.distance == station.distance and result.is_unfit == station.is_unfit
  claim result.left.is_ditch_left_out
    == ditches.stands_above(station.left, station.ground.mirrored())
  claim result.right.is_ditch_left_out == ditches.stands_above(station.right, station.ground)

  // Stakes and areas come from what's built, and from nothing else in the template.
  spec left_built = ditches.as_built(station.left, station.ground.mirrored())
  spec right_built = ditches.as_built(station.right, station.ground)
  claim is_correct_for(left_built, station.ground.mirrored(), result.left.outcome)
  claim is_correct_for(right_built, station.ground, result.right.outcome)

  // A section that's open on either side is never given an area.
  claim (result.areas is not none)
    == (result.left.outcome is :staked(_) and result.right.outcome is :staked(_))

  // Its cut and its fill are each those of both sides, from the centerline to the stake.
  claim if result.left.outcome is :staked(left)
      and result.right.outcome is :staked(right)
      and result.areas is some(found) {
    every kind: Kind {
      on_left = areas.enclosed(kind, station.ground.mirrored().path(), road_path(left_built, left))
      on_right = areas.enclosed(kind, station.ground.path(), road_path(right_built, right))
      found.amount(kind) == on_left.plus(on_right)
    }
  }

  // The strips that are added up run exactly from stake to stake, over surveyed ground alone.
  claim if result.left.outcome is :staked(left) and result.right.outcome is :staked(right) {
    is_measured_to_stake(station.ground.mirrored(), left_built, left)
      and is_measured_to_stake(station.ground, right_built, right)
  }

  // In a mirror, the left side is a right side.
  left_ground = station.ground.mirrored()
  (left_road, left) = build_side(left_ground, station.left)
  (right_road, right) = build_side(station.ground, station.right)

  var section = Section {
    distance: station.distance,
    left,
    right,
    areas: none,
    is_unfit: station.is_unfit,
  }

  if left.outcome is :staked(left_stake) and right.outcome is :staked(right_stake) {
    proof staked_side_is_surveyed(left_ground, left_road, left_stake)
    proof staked_side_is_surveyed(station.ground, right_road, right_stake)
    section.areas = earthwork.total([
      side_areas(left_ground, left_road, left_stake),
      side_areas(station.ground, right_road, right_stake),
    ])
  }

  section
}

// Returns what's built of the template, and how that's staked.
fn build_side(ground: Ground, laid: LaidSide) -> (LaidSide, MeasuredSide) {
  claim result.0 == ditches.as_built(laid, ground)
  claim result.1.is_ditch_left_out == ditches.stands_above(laid, ground)
  claim is_correct_for(result.0, ground, result.1.outcome)

  is_ditch_left_out = ditches.is_left_out(laid, ground)
  built = if is_ditch_left_out { laid.without_ditch() } else { laid }
  outcome = stakes.find(ground, built.edge(), built.slopes)
  (built, MeasuredSide { outcome, is_ditch_left_out })
}

fn side_areas(ground: Ground, side: LaidSide, stake: Stake) -> Earthwork {
  proved require areas.is_surveyed(ground.path(), road_path(side, stake))
  claim every kind: Kind {
    result.amount(kind) == areas.enclosed(kind, ground.path(), road_path(side, stake))
  }

  var outline = side.corners.map(corner => corner.exact())
  outline.push(stake.position)
  prove outline.map(corner => corner.value()) == road_path(side, stake)
  areas.between(ground, outline)
}

spec fn is_correct_for(side: LaidSide, ground: Ground, outcome: Outcome) -> Bool {
  stakes.is_correct(outcome, ground, side.edge(), side.slopes)
}

// One side of the finished road, from the centerline out to its stake.
spec fn road_path(side: LaidSide, stake: Stake) -> [Position] {
  side.corners.map(corner => corner.value()) + [stake.position.value()]
}

spec fn is_measured_to_stake(ground: Ground, side: LaidSide, stake: Stake) -> Bool {
  road = road_path(side, stake)
  road[0].offset == rational.whole(0)
    and road[road.size - 1] == stake.position.value()
    and areas.is_surveyed(ground.path(), road)
    and areas.is_tiled(ground.path(), road)
}

// The survey reaches back to the centerline whenever the other side is staked too.
proof fn staked_side_is_surveyed(ground: Ground, side: LaidSide, stake: Stake) {
  require is_correct_for(side, ground, :staked(stake))
  claim ground.points[ground.points.size - 1].offset >= 0
  claim if ground.points[0].offset <= 0 { is_measured_to_stake(ground, side, stake) }

  offset = stake.position.offset
  last = ground.points[ground.points.size - 1]
  prove side.edge().offset * offset.bottom() <= offset.top() <= last.offset * offset.bottom()
  rational.ratios_compare(offset.top(), offset.bottom(), side.edge().offset, 1)
  rational.ratios_compare(last.offset, 1, offset.top(), offset.bottom())
  prove every corner in side.corners {
    corner.value().offset.is_at_most(side.edge().value().offset)
  }

  prove paths.runs_rightward(road_path(side, stake))
  if ground.points[0].offset <= 0 {
    areas.strips_tile_the_road(ground.path(), road_path(side, stake))
  }
}

// Whatever else a section holds, no digging or filling on either side is canceled.
pub proof fn nothing_cancels(station: Station, kind: Kind) {
  require measure(station) returns _

  spec left_built = ditches.as_built(station.left, station.ground.mirrored())
  spec right_built = ditches.as_built(station.right, station.ground)
  spec left_earth = station.ground.mirrored().path()
  spec right_earth = station.ground.path()
  claim if measure(station) returns section
      and section.left.outcome is :staked(left)
      and section.right.outcome is :staked(right)
      and section.areas is some(found) {
    areas.accounts_for(found.amount(kind), kind, left_earth, road_path(left_built, left))
      and areas.accounts_for(found.amount(kind), kind, right_earth, road_path(right_built, right))
  }

  section = measure(station)
  if section.left.outcome is :staked(left) and section.right.outcome is :staked(right) {
    (left_road, right_road) = (road_path(left_built, left), road_path(right_built, right))
    on_left = areas.enclosed(kind, left_earth, left_road)
    on_right = areas.enclosed(kind, right_earth, right_road)

    // Neither side's area is negative, so their sum is at least each of them.
    areas.enclosed_is_never_negative(kind, left_earth, left_road)
    areas.enclosed_is_never_negative(kind, right_earth, right_road)
    rational.plus_covers_both(on_left, on_right)
    areas.no_work_is_lost(on_left.plus(on_right), kind, left_earth, left_road)

    // The same sum covers the right side's strips too.
    areas.no_work_is_lost(on_left.plus(on_right), kind, right_earth, right_road)
  }
}
