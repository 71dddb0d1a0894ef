// What an inventory has to say about a road.
part of soil

pub spec fn describes(found: Inventory, road: [Section], shrink: Shrink) -> Bool {
  grains_per_mm3 = found.grains_per_mm3.value()
  grains_per_mm3 > 0 and found.lots.size == road.size - 1 and every at, lot in found.lots {
    lies_between(lot, road[at], road[at + 1], shrink, grains_per_mm3)
  }
}

spec fn lies_between(
  lot: Lot,
  start: Section,
  end: Section,
  shrink: Shrink,
  grains_per_mm3: Int,
) -> Bool {
  require grains_per_mm3 > 0

  if lot.from != start.distance or lot.to != end.distance { return false }
  own = lot.soil else return start.areas is none or end.areas is none
  cut = rational.ratio(own.cut(), grains_per_mm3)
  usable = rational.ratio(own.usable(), grains_per_mm3)
  need = rational.ratio(own.need(), grains_per_mm3)
  own.kept.value() == min(own.usable(), own.need())
    and are_amounts_between(start, end, shrink, cut, usable, need)
}

spec fn are_amounts_between(
  start: Section,
  end: Section,
  shrink: Shrink,
  cut: Rational,
  usable: Rational,
  need: Rational,
) -> Bool {
  first = start.areas else return false
  second = end.areas else return false
  (from, to) = (start.distance, end.distance)
  first_usable = if start.is_unfit { rational.whole(0) } else { first.cut.value() }
  second_usable = if end.is_unfit { rational.whole(0) } else { second.cut.value() }
  fill = volumes.by_average_end_area(first.fill.value(), second.fill.value(), from, to)
  cut == volumes.by_average_end_area(first.cut.value(), second.cut.value(), from, to)
    and usable == volumes.by_average_end_area(first_usable, second_usable, from, to)
    and need == fill.times(rational.whole(100)).over(rational.whole(100 - shrink))
}
