// The terms in which a section's claims are stated.
part of sections

spec fn Station.ground_on(self, side: Side) -> Ground {
  if side is :left { @ground.mirrored() } else { @ground }
}

spec fn Station.laid_on(self, side: Side) -> LaidSide {
  if side is :left { @left } else { @right }
}

spec fn Station.built_on(self, side: Side) -> LaidSide {
  ditches.as_built(@laid_on(side), @ground_on(side))
}

// The cut or the fill from the centerline to this side's stake, if it has one.
spec fn area_on(side: Side, kind: Kind, station: Station, section: Section) -> Rational {
  :staked(stake) = section.on(side).outcome else return rational.whole(0)
  areas.enclosed(kind, station.ground_on(side).path(), road_path(station.built_on(side), stake))
}

spec fn is_correct_for(built: LaidSide, ground: Ground, outcome: Outcome) -> Bool {
  stakes.is_correct(outcome, ground, built.edge(), built.slopes)
}

// One side of the finished road, from the centerline out to its stake.
spec fn road_path(built: LaidSide, stake: Stake) -> [Position] {
  built.corners.map(corner => corner.value()) + [stake.position.value()]
}

spec fn is_measured_to_stake(ground: Ground, built: LaidSide, stake: Stake) -> Bool {
  road = road_path(built, stake)
  road[0].offset == rational.whole(0)
    and road[road.size - 1] == stake.position.value()
    and areas.is_surveyed(ground.path(), road)
    and areas.is_tiled(ground.path(), road)
}
