// The ground and the road as claims see them: paths of straight segments between rational points.
import ./rational { Rational }

pub spec data Position { offset: Rational, elevation: Rational }
pub spec data Span { left: Position, right: Position }

pub spec fn Span.width(self) -> Rational { @right.offset.minus(@left.offset) }

pub spec fn Span.elevation_at(self, offset: Rational) -> Rational {
  require @width().top > 0

  rise = @right.elevation.minus(@left.elevation)
  @left.elevation.plus(rise.times(offset.minus(@left.offset).over(@width())))
}
