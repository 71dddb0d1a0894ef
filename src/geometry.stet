// Points and lines in a cross section. An offset is measured to the right of the centerline.
import big { Integer }
import ./fraction { Fraction }
import ./paths { Position }
import ./rational

// The lowest Int is left out, since it has no mirror image.
pub type Millimeters = Int where it > Int.min_value()

pub data Point { offset: Millimeters, elevation: Millimeters }

// A point that may lie between whole millimeters.
pub data ExactPoint { offset: Fraction, elevation: Fraction }

// A line with no ends, which gains `rise` in elevation for each `run` to the right.
pub data Line { through: Point, run: i128, rise: i128 } where run > 0

pub spec fn Point.value(self) -> Position {
  Position { offset: rational.whole(@offset), elevation: rational.whole(@elevation) }
}

pub spec fn ExactPoint.value(self) -> Position {
  Position { offset: @offset.value(), elevation: @elevation.value() }
}

pub fn Point.exact(self) -> ExactPoint {
  claim result.value() == @value()

  ExactPoint { offset: Fraction.whole(@offset), elevation: Fraction.whole(@elevation) }
}

pub fn Line.between(left: Point, right: Point) -> Line {
  require left.offset < right.offset

  Line {
    through: left,
    run: i128(right.offset) - left.offset,
    rise: i128(right.elevation) - left.elevation,
  }
}

// Returns how far `point` is above the line, times the line's run to keep it whole.
pub fn Line.clearance(self, point: Point) -> Integer {
  claim result.value() == @exact_clearance(point)

  up = Integer.from_i128(i128(point.elevation) - @through.elevation)
  across = Integer.from_i128(i128(point.offset) - @through.offset)
  up.mul(Integer.from_i128(@run)).sub(across.mul(Integer.from_i128(@rise)))
}

pub spec fn Line.exact_clearance(self, point: Point) -> Int {
  (point.elevation - @through.elevation) * @run - (point.offset - @through.offset) * @rise
}

pub spec fn ExactPoint.is_right_of(self, point: Point) -> Bool {
  @offset.top() > point.offset * @offset.bottom()
}

// Whether the point is on the line through `start` that gains `rise` for each `run`.
pub spec fn ExactPoint.is_on_line(self, start: Point, run: Int, rise: Int) -> Bool {
  up = @elevation.top() - start.elevation * @elevation.bottom()
  across = @offset.top() - start.offset * @offset.bottom()
  up * @offset.bottom() * run == across * @elevation.bottom() * rise
}

pub spec fn ExactPoint.is_on_segment(self, left: Point, right: Point) -> Bool {
  left.offset * @offset.bottom() <= @offset.top() <= right.offset * @offset.bottom()
    and @is_on_line(left, right.offset - left.offset, right.elevation - left.elevation)
}

// Returns where the line meets a segment that starts off it, and ends on it or on its other side.
pub fn Line.crossing(self, left: Point, right: Point) -> ExactPoint {
  require left.offset < right.offset
  proved require @exact_clearance(left) > 0 >= @exact_clearance(right)
    or @exact_clearance(left) < 0 <= @exact_clearance(right)
  claim result.is_on_line(@through, @run, @rise) and result.is_on_segment(left, right)
  spec near = @exact_clearance(left).abs()
  spec far = @exact_clearance(right).abs()
  claim result.offset.top() == far * left.offset + near * right.offset
  claim result.offset.bottom() == near + far

  // The crossing is an average of the ends, each weighted by the other's distance from the line.
  left_weight = @clearance(right).abs()
  right_weight = @clearance(left).abs()
  offset = weighted_average(left.offset, left_weight, right.offset, right_weight)
  elevation = weighted_average(left.elevation, left_weight, right.elevation, right_weight)

  // The ends' weighted clearances cancel, which puts the average on the line.
  prove left_weight.value() * @clearance(left).value()
      + right_weight.value() * @clearance(right).value()
    == 0
  prove (elevation.top() - @through.elevation * elevation.bottom()) * @run
    == (offset.top() - @through.offset * offset.bottom()) * @rise
  prove offset.bottom() == elevation.bottom()

  ExactPoint { offset, elevation }
}

fn weighted_average(a: Int, a_weight: Integer, b: Int, b_weight: Integer) -> Fraction {
  Fraction(a_weight.mul_int(a).add(b_weight.mul_int(b)), a_weight.add(b_weight))
}
