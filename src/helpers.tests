// Short ways to write the values that tests need.
import ./geometry { Point }

pub fn point(offset: Int, elevation: Int) -> Point { Point { offset, elevation } }
