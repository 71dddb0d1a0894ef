// Lays the road over the ground at one station.
import ./areas
import ./earthwork { Earthwork }
import ./geometry { Millimeters }
import ./ground { Ground }
import ./stakes { Outcome, Stake }
import ./templates { HalfRoad }

// `distance` is measured along the road.
pub data Station { distance: Millimeters, left: HalfRoad, right: HalfRoad, ground: Ground }

// On both sides, a stake's offset is measured outward from the centerline.
pub data Section { distance: Millimeters, left: Outcome, right: Outcome, areas: Earthwork? }

pub fn measure(station: Station) -> Section {
  claim result.distance == station.distance
  claim is_correct_for(station.left, station.ground.mirrored(), result.left)
  claim is_correct_for(station.right, station.ground, result.right)

  // A section that's open on either side is never given an area.
  claim (result.areas is not none) == (result.left is :staked(_) and result.right is :staked(_))

  // In a mirror, the left side is a right side.
  left_ground = station.ground.mirrored()
  left = stakes.find(left_ground, station.left.edge(), station.left.slopes)
  right = stakes.find(station.ground, station.right.edge(), station.right.slopes)

  var section = Section { distance: station.distance, left, right, areas: none }
  if left is :staked(left_stake) and right is :staked(right_stake) {
    section.areas = earthwork.total([
      half_areas(left_ground, station.left, left_stake),
      half_areas(station.ground, station.right, right_stake),
    ])
  }

  section
}

fn half_areas(ground: Ground, half: HalfRoad, stake: Stake) -> Earthwork {
  var outline = half.corners.map(corner => corner.exact())
  outline.push(stake.position)
  areas.between(ground, outline)
}

spec fn is_correct_for(half: HalfRoad, ground: Ground, outcome: Outcome) -> Bool {
  stakes.is_correct(outcome, ground, half.edge(), half.slopes)
}
