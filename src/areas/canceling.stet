// Why digging that's needed anywhere shows in the cut, whatever is filled elsewhere, and the other
// way around.
part of areas

pub proof fn no_work_is_lost(amount: Rational, kind: Kind, earth: [Position], road: [Position]) {
  require enclosed(kind, earth, road).is_at_most(amount)
  claim accounts_for(amount, kind, earth, road)

  prove every over in spans(road) {
    every under in spans(earth) {
      Strip { earth: under, road: over }.is_counted_in(amount, kind)
    }
  } by {
    all_covers_each_segment(kind, spans(earth), spans(road))
    segment_covers_each_strip(kind, spans(earth), over)
    strip_is_counted(Strip { earth: under, road: over }, amount, kind)
  }
}

pub proof fn enclosed_is_never_negative(kind: Kind, earth: [Position], road: [Position]) {
  claim enclosed(kind, earth, road).top >= 0

  all_covers_each_segment(kind, spans(earth), spans(road))
}

proof fn all_covers_each_segment(kind: Kind, earth: [Span], road: [Span]) {
  claim area_of_all(kind, earth, road).top >= 0
  claim every span in road {
    area_along(kind, earth, span).is_at_most(area_of_all(kind, earth, road))
  }

  prove every span in road { area_along(kind, earth, span).top >= 0 } by {
    segment_covers_each_strip(kind, earth, span)
  }

  rational.sum_covers_terms(road.map(span => area_along(kind, earth, span)))
}

proof fn segment_covers_each_strip(kind: Kind, earth: [Span], road: Span) {
  claim area_along(kind, earth, road).top >= 0
  claim every span in earth {
    Strip { earth: span, road }.area(kind).is_at_most(area_along(kind, earth, road))
  }

  rational.sum_covers_terms(earth.map(span => Strip { earth: span, road }.area(kind)))
}

proof fn strip_is_counted(shared: Strip, amount: Rational, kind: Kind) {
  require shared.area(kind).is_at_most(amount)
  claim shared.is_counted_in(amount, kind)

  prove every offset: Rational {
    if shared.covers(offset) and shared.thickness(kind, offset).top > 0 {
      shared.area(kind).top > 0
    }
  } by {
    if shared.covers(offset) { work_reaches_an_end(shared, kind, offset) }
  }

  prove if shared.area(kind).top > 0 { amount.top > 0 }
}

proof fn work_reaches_an_end(shared: Strip, kind: Kind, offset: Rational) {
  require shared.covers(offset)
  claim if shared.thickness(kind, offset).top > 0 {
    shared.thickness(kind, shared.left()).top > 0 or shared.thickness(kind, shared.right()).top > 0
  }

  // One line gives the thickness's sign at all three offsets.
  thickness_is_linear(shared, kind, shared.left())
  thickness_is_linear(shared, kind, offset)
  thickness_is_linear(shared, kind, shared.right())  // The work may reach either end.
  (a, b) = shared.coefficients(kind)
  rational.line_is_positive_at_an_end(a, b, shared.left(), offset, shared.right())
}

// Returns whole numbers a and b for which the thickness at any offset x has the sign of a * x + b.
spec fn Strip.coefficients(self, kind: Kind) -> (Int, Int) {
  opaque

  require @has_width()

  (earth, road) = (@earth.coefficients(), @road.coefficients())
  (a, b) = (earth.0 * road.2 - road.0 * earth.2, earth.1 * road.2 - road.1 * earth.2)
  if kind is :cut { (a, b) } else { (-a, -b) }
}

proof fn thickness_is_linear(shared: Strip, kind: Kind, x: Rational) {
  require shared.has_width()

  spec line = shared.coefficients(kind)
  claim (shared.thickness(kind, x).top > 0) == (line.0 * x.top + line.1 * x.bottom > 0)

  paths.elevation_is_linear(shared.earth, x)
  paths.elevation_is_linear(shared.road, x)
  (earth, road) = (shared.earth.coefficients(), shared.road.coefficients())
  (earth_top, road_top) = (earth.0 * x.top + earth.1 * x.bottom, road.0 * x.top + road.1 * x.bottom)
  rational.ratios_subtract(earth_top, earth.2 * x.bottom, road_top, road.2 * x.bottom)
  depth = earth_top * road.2 - road_top * earth.2
  prove line.0 * x.top + line.1 * x.bottom == if kind is :cut { depth } else { -depth }
}
