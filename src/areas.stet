// Measures the areas to dig and to fill between the ground and the finished road.
part areas/rules, areas/lemmas, areas/canceling

import ./earthwork { Earthwork, Kind, total_of }
import ./fraction { Fraction }
import ./geometry { ExactPoint }
import ./ground { Ground }
import ./paths { Position, Span, spans }
import ./rational { Rational, whole }

// The road's outline has to run from left to right, within the surveyed ground. The space between
// them is cut into upright strips at each corner of either, so that both are straight in a strip.
pub fn between(ground: Ground, outline: [ExactPoint]) -> Earthwork {
  spec road_path = outline.map(corner => corner.value())
  proved require is_surveyed(ground.path(), road_path)
  claim every kind: Kind {
    result.amount(kind) == enclosed(kind, ground.path(), road_path)
  }

  spec earths = spans(ground.path())
  spec roads = spans(road_path)
  proof starts_at_zero(earths, roads)
  var strips = List<Earthwork>(), ground_at = 1, road_at = 1
  while ground_at < ground.points.size and road_at < outline.size {
    invariant 1 <= ground_at < ground.points.size and 1 <= road_at <= outline.size
    invariant if road_at < outline.size {
      are_behind(earths, ground_at - 1, roads[road_at - 1].right)
    }

    invariant every kind: Kind {
      total_of(kind, strips) == area_before(kind, earths, roads, ground_at - 1, road_at - 1)
    }

    earth = Segment {
      left: ground.points[ground_at - 1].exact(),
      right: ground.points[ground_at].exact(),
    }

    road = Segment { left: outline[road_at - 1], right: outline[road_at] }
    prove earth.value() == earths[ground_at - 1] and road.value() == roads[road_at - 1]
    spec before = strips
    if overlap(earth, road) is some(areas) { strips.push(areas) }
    prove every kind: Kind {
      total_of(kind, strips) == area_before(kind, earths, roads, ground_at, road_at - 1)
    } by {
      next_on_ground(kind, earths, roads, ground_at - 1, road_at - 1)
      rational.zero_adds_nothing(total_of(kind, before))
      if strips.size > before.size { earthwork.total_grows(kind, before, strips[before.size]) }
    }

    if earth.right.offset.is_less_than(road.right.offset) {
      ground_at += 1
    } else {
      // This segment of the road ends before the rest of the ground begins.
      prove every at in ground_at..earths.size {
        earths[ground_at - 1].right.offset.is_at_most(earths[at].left.offset)
          and roads[road_at - 1].right.offset.is_at_most(earths[at].left.offset)
      }

      proof next_on_road(:cut, earths, roads, ground_at - 1, road_at - 1)
      proof next_on_road(:fill, earths, roads, ground_at - 1, road_at - 1)
      road_at += 1
    }
  }

  if road_at < outline.size { panic("the outline runs past the surveyed ground") }

  prove every kind: Kind {
    total_of(kind, strips) == enclosed(kind, ground.path(), road_path)
  }

  earthwork.total(strips)
}

type Segment { left: ExactPoint, right: ExactPoint }

spec fn Segment.value(self) -> Span { Span { left: @left.value(), right: @right.value() } }

fn Segment.elevation_at(self, offset: Fraction) -> Fraction {
  // A segment is never extended past its ends.
  proved require @left.offset.value().is_at_most(offset.value())
  proved require offset.value().is_at_most(@right.offset.value())
  proved require @value().width().top > 0
  claim result.value() == @value().elevation_at(offset.value())

  share = offset.sub(@left.offset).div(@right.offset.sub(@left.offset))
  @left.elevation.add(@right.elevation.sub(@left.elevation).mul(share))
}

// Returns the strip that both segments span, or none if it has no width, as under a curb's face.
fn overlap(earth: Segment, road: Segment) -> Earthwork? {
  spec shared = Strip { earth: earth.value(), road: road.value() }
  claim (result is not none) == shared.has_width()
  claim if result is some(areas) {
    areas.amount(:cut) == shared.area(:cut) and areas.amount(:fill) == shared.area(:fill)
  }

  left = earth.left.offset.max(road.left.offset)
  right = earth.right.offset.min(road.right.offset)
  if not left.is_less_than(right) { return none }

  left_depth = earth.elevation_at(left).sub(road.elevation_at(left))
  right_depth = earth.elevation_at(right).sub(road.elevation_at(right))
  strip(right.sub(left), left_depth, right_depth)
}

// A depth is how far the road is below the ground, so it's negative in a fill.
fn strip(width: Fraction, left_depth: Fraction, right_depth: Fraction) -> Earthwork {
  require width.sign() > 0

  // Any digging is counted, however much filling is beside it, and the other way around.
  claim (result.cut.top() > 0) == (left_depth.top() > 0 or right_depth.top() > 0)
  claim (result.fill.top() > 0) == (left_depth.top() < 0 or right_depth.top() < 0)

  claim result.cut.value() == positive_area(width.value(), left_depth.value(), right_depth.value())
  claim result.fill.value()
    == positive_area(width.value(), left_depth.value().negated(), right_depth.value().negated())

  Earthwork {
    cut: area_above_zero(width, left_depth, right_depth),
    fill: area_above_zero(width, left_depth.neg(), right_depth.neg()),
  }
}

// Returns the area where a height that changes steadily from `left` to `right` is above zero.
fn area_above_zero(width: Fraction, left: Fraction, right: Fraction) -> Fraction {
  require width.sign() > 0
  claim (result.top() > 0) == (left.top() > 0 or right.top() > 0)
  claim result.value() == positive_area(width.value(), left.value(), right.value())

  if left.sign() <= 0 and right.sign() <= 0 { return Fraction.whole(0) }
  if right.sign() < 0 { return triangle(width, left, right) }
  if left.sign() < 0 { return triangle(width, right, left) }
  left.add(right).half().mul(width)
}

fn triangle(width: Fraction, high: Fraction, low: Fraction) -> Fraction {
  require width.sign() > 0, high.sign() > 0, low.sign() < 0
  claim result.top() > 0
  claim result.value() == triangle_area(width.value(), high.value(), low.value())

  base = width.mul(high).div(high.sub(low))
  base.mul(high).half()
}
