// The ground and the road as claims see them: paths of straight segments between rational points.
import ./rational { Rational }

pub spec data Position { offset: Rational, elevation: Rational }
pub spec data Span { left: Position, right: Position }

pub spec fn Span.width(self) -> Rational { @right.offset.minus(@left.offset) }

pub spec fn Span.elevation_at(self, offset: Rational) -> Rational {
  require @width().top > 0

  rise = @right.elevation.minus(@left.elevation)
  @left.elevation.plus(rise.times(offset.minus(@left.offset).over(@width())))
}

pub spec fn spans(path: [Position]) -> [Span] {
  opaque

  claim result.size == max(path.size - 1, 0)
  claim every at, span in result { span.left == path[at] and span.right == path[at + 1] }

  range_list(0, max(path.size - 1, 0)).map(at => Span { left: path[at], right: path[at + 1] })
}

// Whether the path never turns back to the left. It may go straight up or down.
pub spec fn runs_rightward(path: [Position]) -> Bool {
  path.size >= 2 and every right in 0..path.size {
    every left in 0..=right { path[left].offset.is_at_most(path[right].offset) }
  }
}

// The right end is left out, so that neighboring segments share no offset.
pub spec fn Span.covers(self, offset: Rational) -> Bool {
  @left.offset.is_at_most(offset) and offset.is_less_than(@right.offset)
}

pub spec fn covers(path: [Position], offset: Rational) -> Bool {
  path.size > 0 and Span { left: path[0], right: path[path.size - 1] }.covers(offset)
}

pub proof fn one_span_covers(path: [Position], offset: Rational, count: Int) {
  require runs_rightward(path), 0 <= count < path.size
  decreases count
  claim spans(path)[..count].count(span => span.covers(offset))
    == if covers(path[..count + 1], offset) { 1 } else { 0 }

  if count > 0 { one_span_covers(path, offset, count - 1) }
}

// Returns whole numbers a, b and c for which the elevation at any offset x is (a * x + b) / c.
pub spec fn Span.coefficients(self) -> (Int, Int, Int) {
  opaque

  require @width().top > 0
  claim result.2 > 0

  Position { offset, elevation } = @left
  rise = @right.elevation.minus(elevation)
  (up, across) = (rise.top * @width().bottom, rise.bottom * @width().top)
  (
    up * offset.bottom * elevation.bottom,
    elevation.top * across * offset.bottom - up * offset.top * elevation.bottom,
    elevation.bottom * across * offset.bottom,
  )
}

pub proof fn elevation_is_linear(span: Span, x: Rational) {
  require span.width().top > 0

  spec line = span.coefficients()
  claim span.elevation_at(x)
    == rational.ratio(line.0 * x.top + line.1 * x.bottom, line.2 * x.bottom)

  (start, base, width) = (span.left.offset, span.left.elevation, span.width())
  rise = span.right.elevation.minus(base)
  (top, bottom) = (x.top * start.bottom - start.top * x.bottom, x.bottom * start.bottom)
  prove rational.ratio(rise.top, rise.bottom) == rise
    and rational.ratio(base.top, base.bottom) == base
  rational.ratios_divide(top, bottom, width.top, width.bottom)
  rational.ratios_multiply(rise.top, rise.bottom, top * width.bottom, bottom * width.top)
  rational.ratios_add(
    base.top,
    base.bottom,
    rise.top * (top * width.bottom),
    rise.bottom * (bottom * width.top),
  )
}
