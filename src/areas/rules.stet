// What the areas between the ground and the road are, which the code is proved to find.
part of areas

// The cut or the fill between two paths: that of every strip, counted once.
pub spec fn enclosed(kind: Kind, earth: [Position], road: [Position]) -> Rational {
  area_of_all(kind, spans(earth), spans(road))
}

spec fn area_of_all(kind: Kind, earth: [Span], road: [Span]) -> Rational {
  opaque
  rational.sum(road.map(span => area_along(kind, earth, span)))
}

spec fn area_along(kind: Kind, earth: [Span], road: Span) -> Rational {
  opaque
  rational.sum(earth.map(span => Strip { earth: span, road }.area(kind)))
}

// Whether both paths run from left to right, and the ground reaches both ends of the road.
pub spec fn is_surveyed(earth: [Position], road: [Position]) -> Bool {
  paths.runs_rightward(earth)
    and paths.runs_rightward(road)
    and earth[0].offset.is_at_most(road[0].offset)
    and road[road.size - 1].offset.is_at_most(earth[earth.size - 1].offset)
}

// Whether each offset between the road's ends is in exactly one strip, and no other is in any.
pub spec fn is_tiled(earth: [Position], road: [Position]) -> Bool {
  opaque
  every offset: Rational {
    count_strips_at(earth, road, offset) == if paths.covers(road, offset) { 1 } else { 0 }
  }
}

spec fn count_strips_at(earth: [Position], road: [Position], offset: Rational) -> Int {
  spans(road)
    .sum(over => spans(earth).count(under => Strip { earth: under, road: over }.covers(offset)))
}

// Whether `amount` is at least each strip's own, and is above zero if any offset needs such work.
pub spec fn accounts_for(
  amount: Rational,
  kind: Kind,
  earth: [Position],
  road: [Position],
) -> Bool {
  opaque
  every over in spans(road) {
    every under in spans(earth) {
      Strip { earth: under, road: over }.is_counted_in(amount, kind)
    }
  }
}

spec fn Strip.is_counted_in(self, amount: Rational, kind: Kind) -> Bool {
  opaque
  @area(kind).is_at_most(amount) and every offset: Rational {
    if @covers(offset) and @thickness(kind, offset).top > 0 { amount.top > 0 }
  }
}

// The upright strip that a segment of the ground and a segment of the road both span. For most
// pairs it's empty.
pub spec data Strip { earth: Span, road: Span }

spec fn Strip.left(self) -> Rational { @earth.left.offset.max(@road.left.offset) }
spec fn Strip.right(self) -> Rational { @earth.right.offset.min(@road.right.offset) }

spec fn Strip.has_width(self) -> Bool {
  claim if result { @earth.width().top > 0 and @road.width().top > 0 }

  @left().is_less_than(@right())
}

spec fn Strip.covers(self, offset: Rational) -> Bool {
  claim if result { @has_width() }

  @left().is_at_most(offset) and offset.is_less_than(@right())
}

// How much has to be dug, or filled, at this offset. It's negative where the other one is needed.
spec fn Strip.thickness(self, kind: Kind, offset: Rational) -> Rational {
  require @has_width()

  depth = @earth.elevation_at(offset).minus(@road.elevation_at(offset))
  if kind is :cut { depth } else { depth.negated() }
}

spec fn Strip.area(self, kind: Kind) -> Rational {
  opaque

  claim result.top >= 0

  if not @has_width() { return whole(0) }
  positive_area(@right().minus(@left()), @thickness(kind, @left()), @thickness(kind, @right()))
}

// Of a thickness that changes steadily from `left` to `right`, only the part above zero counts.
spec fn positive_area(width: Rational, left: Rational, right: Rational) -> Rational {
  require width.top > 0
  claim result.top >= 0 and (result.top > 0) == (left.top > 0 or right.top > 0)

  if left.top > 0 > right.top { return triangle_area(width, left, right) }
  if right.top > 0 > left.top { return triangle_area(width, right, left) }
  if left.top > 0 or right.top > 0 { return left.plus(right).over(whole(2)).times(width) }
  whole(0)
}

// A thickness that falls from `high` to `low` reaches zero after high / (high - low) of the width.
// That's the triangle's base, and `high` is its height.
spec fn triangle_area(width: Rational, high: Rational, low: Rational) -> Rational {
  require width.top > 0, high.top > 0 > low.top
  claim result.top > 0

  width.times(high).over(high.minus(low)).times(high).over(whole(2))
}
