// Lays the road over the ground at one station.
//
// Each side is worked out as a right side, where outward means toward larger offsets. In a mirror
// the left side is a right side, so it's measured over mirrored ground.
part sections/rules, sections/lemmas

import ./areas
import ./ditches
import ./earthwork { Earthwork, Kind }
import ./geometry { Millimeters }
import ./ground { Ground }
import ./paths { Position }
import ./rational { Rational }
import ./stakes { Outcome, Stake }
import ./templates { LaidSide }

pub type Side = left | right

// `distance` is measured along the road. An unfit station's cut can't be used as fill.
pub data Station {
  distance: Millimeters,
  left: LaidSide,
  right: LaidSide,
  ground: Ground,
  is_unfit: Bool = false,
}

// On both sides, a stake's offset is measured outward from the centerline.
pub data MeasuredSide { outcome: Outcome, is_ditch_left_out: Bool }

pub data Section {
  distance: Millimeters,
  left: MeasuredSide,
  right: MeasuredSide,
  areas: Earthwork?,
  is_unfit: Bool = false,
}

pub fn Section.on(self, side: Side) -> read MeasuredSide {
  if side is :left { @left } else { @right }
}

pub spec fn Section.is_staked(self) -> Bool {
  @left.outcome is :staked(_) and @right.outcome is :staked(_)
}

pub fn measure(station: Station) -> Section {
  claim result.distance == station.distance and result.is_unfit == station.is_unfit

  // A side is staked from what's built, and from nothing else in its template.
  claim every side: Side {
    (ground, measured) = (station.ground_on(side), result.on(side))
    measured.is_ditch_left_out == ditches.stands_above(station.laid_on(side), ground)
      and is_correct_for(station.built_on(side), ground, measured.outcome)
  }

  // A section that's open on either side is never given an area.
  claim (result.areas is not none) == result.is_staked()

  // Its cut and its fill are each those of both sides, from the centerline to the stake.
  claim if result.areas is some(found) {
    every kind: Kind {
      found.amount(kind)
        == area_on(:left, kind, station, result).plus(area_on(:right, kind, station, result))
    }
  }

  // The strips that are added up run exactly from stake to stake, over surveyed ground alone.
  claim every side: Side {
    if result.is_staked() and result.on(side).outcome is :staked(stake) {
      is_measured_to_stake(station.ground_on(side), station.built_on(side), stake)
    }
  }

  left_ground = station.ground.mirrored()
  (left_built, left) = build_side(left_ground, station.left)
  (right_built, right) = build_side(station.ground, station.right)

  var section = Section {
    distance: station.distance,
    left,
    right,
    areas: none,
    is_unfit: station.is_unfit,
  }

  if left.outcome is :staked(left_stake) and right.outcome is :staked(right_stake) {
    proof staked_side_is_surveyed(left_ground, left_built, left_stake)
    proof staked_side_is_surveyed(station.ground, right_built, right_stake)
    section.areas = earthwork.total([
      side_areas(left_ground, left_built, left_stake),
      side_areas(station.ground, right_built, right_stake),
    ])
  }

  section
}

// Returns what's built of the template, and how that's staked.
fn build_side(ground: Ground, laid: LaidSide) -> (LaidSide, MeasuredSide) {
  claim result.0 == ditches.as_built(laid, ground)
  claim result.1.is_ditch_left_out == ditches.stands_above(laid, ground)
  claim is_correct_for(result.0, ground, result.1.outcome)

  is_ditch_left_out = ditches.is_left_out(laid, ground)
  built = if is_ditch_left_out { laid.without_ditch() } else { laid }
  outcome = stakes.find(ground, built.edge(), built.slopes)
  (built, MeasuredSide { outcome, is_ditch_left_out })
}

fn side_areas(ground: Ground, built: LaidSide, stake: Stake) -> Earthwork {
  proved require areas.is_surveyed(ground.path(), road_path(built, stake))
  claim every kind: Kind {
    result.amount(kind) == areas.enclosed(kind, ground.path(), road_path(built, stake))
  }

  var outline = built.corners.map(corner => corner.exact())
  outline.push(stake.position)
  prove outline.map(corner => corner.value()) == road_path(built, stake)
  areas.between(ground, outline)
}
