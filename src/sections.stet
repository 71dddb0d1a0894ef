// Lays the road over the ground at one station.
//
// Each side is worked out as a right side, where outward means toward larger offsets. In a mirror
// the left side is a right side, so it's measured over mirrored ground.
import ./areas
import ./ditches
import ./earthwork { Earthwork, Kind }
import ./geometry { Millimeters }
import ./ground { Ground }
import ./paths { Position }
import ./rational { Rational }
import ./stakes { Outcome, Stake }
import ./templates { LaidSide }

pub type Side = left | right

// `distance` is measured along the road. An unfit station's cut can't be used as fill.
pub data Station {
  distance: Millimeters,
  left: LaidSide,
  right: LaidSide,
  ground: Ground,
  is_unfit: Bool = false,
}

// On both sides, a stake's offset is measured outward from the centerline.
pub data MeasuredSide { outcome: Outcome, is_ditch_left_out: Bool }

pub data Section {
  distance: Millimeters,
  left: MeasuredSide,
  right: MeasuredSide,
  areas: Earthwork?,
  is_unfit: Bool = false,
}

pub fn Section.on(self, side: Side) -> read MeasuredSide {
  if side is :left { @left } else { @right }
}

pub spec fn Section.is_staked(self) -> Bool {
  @left.outcome is :staked(_) and @right.outcome is :staked(_)
}

pub fn measure(station: Station) -> Section {
  claim result.distance == station.distance and result.is_unfit == station.is_unfit

  // A side is staked from what's built, and from nothing else in its template.
  claim every side: Side {
    (ground, measured) = (station.ground_on(side), result.on(side))
    measured.is_ditch_left_out == ditches.stands_above(station.laid_on(side), ground)
      and is_correct_for(station.built_on(side), ground, measured.outcome)
  }

  // A section that's open on either side is never given an area.
  claim (result.areas is not none) == result.is_staked()

  // Its cut and its fill are each those of both sides, from the centerline to the stake.
  claim if result.areas is some(found) {
    every kind: Kind {
      found.amount(kind)
        == area_on(:left, kind, station, result).plus(area_on(:right, kind, station, result))
    }
  }

  // The strips that are added up run exactly from stake to stake, over surveyed ground alone.
  claim every side: Side {
    if result.is_staked() and result.on(side).outcome is :staked(stake) {
      is_measured_to_stake(station.ground_on(side), station.built_on(side), stake)
    }
  }

  left_ground = station.ground.mirrored()
  (left_built, left) = build_side(left_ground, station.left)
  (right_built, right) = build_side(station.ground, station.right)

  var section = Section {
    distance: station.distance,
    left,
    right,
    areas: none,
    is_unfit: station.is_unfit,
  }

  if left.outcome is :staked(left_stake) and right.outcome is :staked(right_stake) {
    proof staked_side_is_surveyed(left_ground, left_built, left_stake)
    proof staked_side_is_surveyed(station.ground, right_built, right_stake)
    section.areas = earthwork.total([
      side_areas(left_ground, left_built, left_stake),
      side_areas(station.ground, right_built, right_stake),
    ])
  }

  section
}

// Returns what's built of the template, and how that's staked.
fn build_side(ground: Ground, laid: LaidSide) -> (LaidSide, MeasuredSide) {
  claim result.0 == ditches.as_built(laid, ground)
  claim result.1.is_ditch_left_out == ditches.stands_above(laid, ground)
  claim is_correct_for(result.0, ground, result.1.outcome)

  is_ditch_left_out = ditches.is_left_out(laid, ground)
  built = if is_ditch_left_out { laid.without_ditch() } else { laid }
  outcome = stakes.find(ground, built.edge(), built.slopes)
  (built, MeasuredSide { outcome, is_ditch_left_out })
}

fn side_areas(ground: Ground, built: LaidSide, stake: Stake) -> Earthwork {
  proved require areas.is_surveyed(ground.path(), road_path(built, stake))
  claim every kind: Kind {
    result.amount(kind) == areas.enclosed(kind, ground.path(), road_path(built, stake))
  }

  var outline = built.corners.map(corner => corner.exact())
  outline.push(stake.position)
  prove outline.map(corner => corner.value()) == road_path(built, stake)
  areas.between(ground, outline)
}

spec fn Station.ground_on(self, side: Side) -> Ground {
  if side is :left { @ground.mirrored() } else { @ground }
}

spec fn Station.laid_on(self, side: Side) -> LaidSide {
  if side is :left { @left } else { @right }
}

spec fn Station.built_on(self, side: Side) -> LaidSide {
  ditches.as_built(@laid_on(side), @ground_on(side))
}

// The cut or the fill from the centerline to this side's stake, if it has one.
spec fn area_on(side: Side, kind: Kind, station: Station, section: Section) -> Rational {
  :staked(stake) = section.on(side).outcome else return rational.whole(0)
  areas.enclosed(kind, station.ground_on(side).path(), road_path(station.built_on(side), stake))
}

spec fn is_correct_for(built: LaidSide, ground: Ground, outcome: Outcome) -> Bool {
  stakes.is_correct(outcome, ground, built.edge(), built.slopes)
}

// One side of the finished road, from the centerline out to its stake.
spec fn road_path(built: LaidSide, stake: Stake) -> [Position] {
  built.corners.map(corner => corner.value()) + [stake.position.value()]
}

spec fn is_measured_to_stake(ground: Ground, built: LaidSide, stake: Stake) -> Bool {
  road = road_path(built, stake)
  road[0].offset == rational.whole(0)
    and road[road.size - 1] == stake.position.value()
    and areas.is_surveyed(ground.path(), road)
    and areas.is_tiled(ground.path(), road)
}

// The survey reaches back to the centerline whenever the other side is staked too.
proof fn staked_side_is_surveyed(ground: Ground, built: LaidSide, stake: Stake) {
  require is_correct_for(built, ground, :staked(stake))
  claim ground.points[ground.points.size - 1].offset >= 0
  claim if ground.points[0].offset <= 0 { is_measured_to_stake(ground, built, stake) }

  offset = stake.position.offset
  last = ground.points[ground.points.size - 1]
  prove built.edge().offset * offset.bottom() <= offset.top() <= last.offset * offset.bottom()
  rational.ratios_compare(offset.top(), offset.bottom(), built.edge().offset, 1)
  rational.ratios_compare(last.offset, 1, offset.top(), offset.bottom())
  prove every corner in built.corners {
    corner.value().offset.is_at_most(built.edge().value().offset)
  }

  prove paths.runs_rightward(road_path(built, stake))
  if ground.points[0].offset <= 0 {
    areas.strips_tile_the_road(ground.path(), road_path(built, stake))
  }
}

// Whatever else a section holds, no digging or filling on either side is canceled.
pub proof fn nothing_cancels(station: Station, kind: Kind) {
  require measure(station) returns _

  claim every side: Side {
    if measure(station) returns section
        and section.areas is some(found)
        and section.on(side).outcome is :staked(stake) {
      road = road_path(station.built_on(side), stake)
      areas.accounts_for(found.amount(kind), kind, station.ground_on(side).path(), road)
    }
  } by {
    section = measure(station)
    if section.areas is some(found) and section.on(side).outcome is :staked(stake) {
      // Neither side's area is negative, so their sum is at least each of them.
      area_is_never_negative(:left, kind, station, section)
      area_is_never_negative(:right, kind, station, section)
      rational.plus_covers_both(
        area_on(:left, kind, station, section),
        area_on(:right, kind, station, section),
      )
      road = road_path(station.built_on(side), stake)
      areas.no_work_is_lost(found.amount(kind), kind, station.ground_on(side).path(), road)
    }
  }
}

proof fn area_is_never_negative(side: Side, kind: Kind, station: Station, section: Section) {
  claim area_on(side, kind, station, section).top >= 0

  if section.on(side).outcome is :staked(stake) {
    areas.enclosed_is_never_negative(
      kind,
      station.ground_on(side).path(),
      road_path(station.built_on(side), stake),
    )
  }
}
