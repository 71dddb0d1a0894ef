// Why one pass along the ground and the road finds every strip that has a width, and why those
// leave no gap and never overlap.
part of areas

// The area of the strips that come before the one of segments `earth_at` and `road_at`.
spec fn area_before(
  kind: Kind,
  earth: [Span],
  road: [Span],
  earth_at: Int,
  road_at: Int,
) -> Rational {
  opaque

  require 0 <= earth_at <= earth.size, 0 <= road_at <= road.size

  passed = area_of_all(kind, earth, road[..road_at])
  if road_at == road.size { return passed }
  passed.plus(area_along(kind, earth[..earth_at], road[road_at]))
}

// Whether the first `count` segments of the ground all end by this corner of the road.
spec fn are_behind(earth: [Span], count: Int, corner: Position) -> Bool {
  0 <= count <= earth.size
    and every at in 0..count { earth[at].right.offset.is_at_most(corner.offset) }
}

proof fn starts_at_zero(earth: [Span], road: [Span]) {
  claim every kind: Kind { total_of(kind, []) == area_before(kind, earth, road, 0, 0) }
}

proof fn one_more_strip(kind: Kind, earth: [Span], road: Span, at: Int) {
  require 0 <= at < earth.size
  claim area_along(kind, earth[..at + 1], road)
    == area_along(kind, earth[..at], road).plus(Strip { earth: earth[at], road }.area(kind))
}

proof fn empty_strips_add_nothing(kind: Kind, earth: [Span], road: Span, from: Int, to: Int) {
  require 0 <= from <= to <= earth.size
  require every at in from..to { not Strip { earth: earth[at], road }.has_width() }
  decreases to
  claim area_along(kind, earth[..to], road) == area_along(kind, earth[..from], road)

  if from < to {
    empty_strips_add_nothing(kind, earth, road, from, to - 1)
    one_more_strip(kind, earth, road, to - 1)
  }
}

proof fn next_on_ground(kind: Kind, earth: [Span], road: [Span], earth_at: Int, road_at: Int) {
  require 0 <= earth_at < earth.size, 0 <= road_at < road.size
  claim area_before(kind, earth, road, earth_at + 1, road_at)
    == area_before(kind, earth, road, earth_at, road_at)
      .plus(Strip { earth: earth[earth_at], road: road[road_at] }.area(kind))

  one_more_strip(kind, earth, road[road_at], earth_at)
  rational.plus_is_associative(
    area_of_all(kind, earth, road[..road_at]),
    area_along(kind, earth[..earth_at], road[road_at]),
    Strip { earth: earth[earth_at], road: road[road_at] }.area(kind),
  )
}

// Moving on along the road skips only empty strips: the rest of this segment's, and the first of
// the next one's.
proof fn next_on_road(kind: Kind, earth: [Span], road: [Span], earth_at: Int, road_at: Int) {
  require 0 <= earth_at < earth.size, 0 <= road_at < road.size
  require every at in earth_at + 1..earth.size {
    road[road_at].right.offset.is_at_most(earth[at].left.offset)
  }

  require if road_at + 1 < road.size { are_behind(earth, earth_at, road[road_at + 1].left) }
  claim area_before(kind, earth, road, earth_at, road_at + 1)
    == area_before(kind, earth, road, earth_at + 1, road_at)

  empty_strips_add_nothing(kind, earth, road[road_at], earth_at + 1, earth.size)
  prove area_of_all(kind, earth, road[..road_at + 1])
    == area_before(kind, earth, road, earth_at + 1, road_at)
  if road_at + 1 < road.size {
    empty_strips_add_nothing(kind, earth, road[road_at + 1], 0, earth_at)
    rational.zero_adds_nothing(area_of_all(kind, earth, road[..road_at + 1]))
  }
}

pub proof fn strips_tile_the_road(earth: [Position], road: [Position]) {
  require is_surveyed(earth, road)
  claim is_tiled(earth, road)

  prove every offset: Rational {
    count_strips_at(earth, road, offset) == if paths.covers(road, offset) { 1 } else { 0 }
  } by {
    paths.one_span_covers(earth, offset, earth.size - 1)
    paths.one_span_covers(road, offset, road.size - 1)
    strips_are_pairs(spans(earth), spans(road), offset)
  }
}

proof fn strips_are_pairs(earth: [Span], road: [Span], offset: Rational) {
  claim road.sum(over => earth.count(under => Strip { earth: under, road: over }.covers(offset)))
    == road.count(span => span.covers(offset)) * earth.count(span => span.covers(offset))

  if road.last() is some(last) {
    strips_are_pairs(earth, road[..road.size - 1], offset)
    prove every span in earth {
      Strip { earth: span, road: last }.covers(offset)
        == (span.covers(offset) and last.covers(offset))
    }

    prove earth.count(span => Strip { earth: span, road: last }.covers(offset))
      == if last.covers(offset) { earth.count(span => span.covers(offset)) } else { 0 }
  }
}
