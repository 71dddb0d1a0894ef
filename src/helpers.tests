// Short ways to write the values that tests need.
import ./geometry { Point }
import ./ground { Ground }

pub fn point(offset: Int, elevation: Int) -> Point { Point { offset, elevation } }

pub fn profile(pairs: [(Int, Int)]) -> Ground {
  Ground.of(pairs.map(((offset, elevation)) => point(offset, elevation)))
    else panic("the test's ground runs from left to right")
}
