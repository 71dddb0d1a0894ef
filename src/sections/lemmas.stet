// Why a staked section lies within the survey, and why neither side cancels the other's work.
part of sections

// The survey reaches back to the centerline whenever the other side is staked too.
proof fn staked_side_is_surveyed(ground: Ground, built: LaidSide, stake: Stake) {
  require is_correct_for(built, ground, :staked(stake))
  claim ground.points[ground.points.size - 1].offset >= 0
  claim if ground.points[0].offset <= 0 { is_measured_to_stake(ground, built, stake) }

  offset = stake.position.offset
  last = ground.points[ground.points.size - 1]
  prove built.edge().offset * offset.bottom() <= offset.top() <= last.offset * offset.bottom()
  rational.ratios_compare(offset.top(), offset.bottom(), built.edge().offset, 1)
  rational.ratios_compare(last.offset, 1, offset.top(), offset.bottom())
  prove every corner in built.corners {
    corner.value().offset.is_at_most(built.edge().value().offset)
  }

  prove paths.runs_rightward(road_path(built, stake))
  if ground.points[0].offset <= 0 {
    areas.strips_tile_the_road(ground.path(), road_path(built, stake))
  }
}

// Whatever else a section holds, no digging or filling on either side is canceled.
pub proof fn nothing_cancels(station: Station, kind: Kind) {
  require measure(station) returns _

  claim every side: Side {
    if measure(station) returns section
        and section.areas is some(found)
        and section.on(side).outcome is :staked(stake) {
      road = road_path(station.built_on(side), stake)
      areas.accounts_for(found.amount(kind), kind, station.ground_on(side).path(), road)
    }
  } by {
    section = measure(station)
    if section.areas is some(found) and section.on(side).outcome is :staked(stake) {
      // Neither side's area is negative, so their sum is at least each of them.
      area_is_never_negative(:left, kind, station, section)
      area_is_never_negative(:right, kind, station, section)
      rational.plus_covers_both(
        area_on(:left, kind, station, section),
        area_on(:right, kind, station, section),
      )
      road = road_path(station.built_on(side), stake)
      areas.no_work_is_lost(found.amount(kind), kind, station.ground_on(side).path(), road)
    }
  }
}

proof fn area_is_never_negative(side: Side, kind: Kind, station: Station, section: Section) {
  claim area_on(side, kind, station, section).top >= 0

  if section.on(side).outcome is :staked(stake) {
    areas.enclosed_is_never_negative(
      kind,
      station.ground_on(side).path(),
      road_path(station.built_on(side), stake),
    )
  }
}
