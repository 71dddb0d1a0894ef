// Short ways to write the values that tests need.
import ./earthwork { Earthwork }
import ./fraction { Fraction }
import ./geometry { Point }
import ./ground { Ground }
import ./sections { Section }

pub fn point(offset: Int, elevation: Int) -> Point { Point { offset, elevation } }

pub fn profile(pairs: [(Int, Int)]) -> Ground {
  Ground.of(pairs.map(((offset, elevation)) => point(offset, elevation)))
    else panic("the test's ground runs from left to right")
}

pub fn missed(distance: Int) -> Section {
  Section { distance, left: :edge_not_surveyed, right: :edge_not_surveyed, areas: none }
}

pub fn measured(distance: Int, cut: Int, fill: Int) -> Section {
  areas = Earthwork { cut: Fraction.whole(cut), fill: Fraction.whole(fill) }
  Section { ..missed(distance), areas }
}
