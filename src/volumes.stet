// Estimates volumes by the average end area method.
import ./earthwork { Earthwork, Kind }
import ./fraction { Fraction }
import ./geometry { Millimeters }
import ./rational { Rational }
import ./sections { Section }

// The road between two neighboring stations.
pub data Stretch { from: Millimeters, to: Millimeters, volumes: Earthwork? }

pub fn stretches(road: [Section]) -> List<Stretch> {
  require road.size > 0, every at in 1..road.size { road[at - 1].distance < road[at].distance }

  // Each stretch is counted once, and none skips a station.
  claim result.size == road.size - 1
  claim every at, stretch in result { joins(stretch, road[at], road[at + 1]) }

  List.filled_by(road.size - 1, at => between(road[at], road[at + 1]))
}

pub fn between(start: Section, end: Section) -> Stretch {
  require start.distance < end.distance
  claim joins(result, start, end)

  var stretch = Stretch { from: start.distance, to: end.distance, volumes: none }
  if start.areas is some(first) and end.areas is some(second) {
    stretch.volumes = Earthwork {
      cut: of_areas(first.cut, second.cut, start.distance, end.distance),
      fill: of_areas(first.fill, second.fill, start.distance, end.distance),
    }
  }

  stretch
}

// Returns the volume of a stretch whose ends have these areas.
pub fn of_areas(first: Fraction, second: Fraction, from: Millimeters, to: Millimeters) -> Fraction {
  claim result.value() == by_average_end_area(first.value(), second.value(), from, to)

  first.add(second).half().mul(Fraction.whole(to).sub(Fraction.whole(from)))
}

// Adds up the stretches that have volumes.
pub fn total(road: [Stretch]) -> Earthwork {
  spec measured = road.filter_map(stretch => stretch.volumes)
  claim result.cut.value() == earthwork.total_of(:cut, measured)
  claim result.fill.value() == earthwork.total_of(:fill, measured)

  // Nothing elsewhere on the road can take away from what one stretch needs.
  claim every stretch in road {
    if stretch.volumes is some(volumes) {
      volumes.cut.value().is_at_most(result.cut.value())
        and volumes.fill.value().is_at_most(result.fill.value())
    }
  }

  proof rational.sum_covers_terms(measured.map(volumes => volumes.amount(:cut)))
  proof rational.sum_covers_terms(measured.map(volumes => volumes.amount(:fill)))
  earthwork.total(road.filter_map(stretch => stretch.volumes))
}

spec fn joins(stretch: Stretch, start: Section, end: Section) -> Bool {
  if stretch.from != start.distance or stretch.to != end.distance { return false }
  first = start.areas else return stretch.volumes is none
  second = end.areas else return stretch.volumes is none
  stretch.volumes is some(volumes) and every kind: Kind {
    volumes.amount(kind)
      == by_average_end_area(first.amount(kind), second.amount(kind), start.distance, end.distance)
  }
}

// The rule for every volume: the average of its ends' areas, times its length.
pub spec fn by_average_end_area(first: Rational, second: Rational, from: Int, to: Int) -> Rational {
  length = rational.whole(to).minus(rational.whole(from))
  first.plus(second).over(rational.whole(2)).times(length)
}
