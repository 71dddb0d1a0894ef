// Short ways to write the values that tests need.
import big { Integer }
import ./earthwork { Earthwork }
import ./fraction { Fraction }
import ./geometry { Point }
import ./ground { Ground }
import ./hauls { Haul }
import ./sections { Section }
import ./soil { Lot, Soil }

pub fn point(offset: Int, elevation: Int) -> Point { Point { offset, elevation } }

pub fn profile(pairs: [(Int, Int)]) -> Ground {
  Ground.of(pairs.map(((offset, elevation)) => point(offset, elevation)))
    else panic("the test's ground runs from left to right")
}

pub fn missed(distance: Int) -> Section {
  Section { distance, left: :edge_not_surveyed, right: :edge_not_surveyed, areas: none }
}

pub fn measured(distance: Int, cut: Int, fill: Int) -> Section {
  areas = Earthwork { cut: Fraction.whole(cut), fill: Fraction.whole(fill) }
  Section { ..missed(distance), areas }
}

pub fn unfit(section: Section) -> Section { Section { ..section, is_unfit: true } }

// A surplus is negative for a stretch that's short, and none for one that has no volumes.
pub fn lot(from: Int, to: Int, surplus: Int?) -> Lot {
  grains = surplus else return Lot { from, to, soil: none }
  (spare, short) = (Integer.from_int(max(grains, 0)), Integer.from_int(max(-grains, 0)))
  zero = Integer.from_int(0)
  Lot { from, to, soil: Soil { kept: zero, spare, short, unfit: zero } }
}

// Each stretch is 10 mm long.
pub fn even_lots(surpluses: [Int?]) -> List<Lot> {
  List.filled_by(surpluses.size, at => lot(10 * at, 10 * at + 10, surpluses[at]))
}

pub fn haul(dug: Size, placed: Size, grains: Int) -> Haul {
  Haul { dug, placed, volume: Integer.from_int(grains) }
}
