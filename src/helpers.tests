// Short ways to write the values that tests need.
import big { Integer }
import random
import ./earthwork { Earthwork }
import ./fraction { Fraction }
import ./geometry { Point }
import ./ground { Ground }
import ./hauls { Haul }
import ./sections { Section, MeasuredSide }
import ./soil { Lot, Soil }
import ./stakes { Slope, Slopes }
import ./templates { LaidSide, Piece, Template }

pub fn point(offset: Int, elevation: Int) -> Point { Point { offset, elevation } }

pub fn profile(pairs: [(Int, Int)]) -> Ground {
  Ground.of(pairs.map(((offset, elevation)) => point(offset, elevation)))
    else panic("the test's ground runs from left to right")
}

// The first piece is the surface, and the rest are a ditch. It digs at 1:1 and fills at 2:1.
pub fn template(pieces: [(Int, Int)]) -> Template {
  Template {
    pieces: List.filled_by(pieces.size, at => {
      (width, rise) = pieces[at]
      Piece { kind: if at == 0 { :surface } else { :ditch }, width, rise }
    }),
    slopes: Slopes { cut: Slope { run: 1, height: 1 }, fill: Slope { run: 2, height: 1 } },
  }
}

pub fn laid_side(pieces: [(Int, Int)]) -> LaidSide {
  template(pieces).lay(0) else panic("it's small")
}

pub fn missed(distance: Int) -> Section {
  side = MeasuredSide { outcome: :edge_not_surveyed, is_ditch_left_out: false }
  Section { distance, left: side, right: side, areas: none }
}

pub fn measured(distance: Int, cut: Int, fill: Int) -> Section {
  areas = Earthwork { cut: Fraction.whole(cut), fill: Fraction.whole(fill) }
  Section { ..missed(distance), areas }
}

pub fn unfit(section: Section) -> Section { Section { ..section, is_unfit: true } }

// A surplus is negative for a stretch that's short, and none for one that has no volumes.
pub fn lot(from: Int, to: Int, surplus: Int?) -> Lot {
  grains = surplus else return Lot { from, to, soil: none }
  (spare, short) = (Integer.from_int(max(grains, 0)), Integer.from_int(max(-grains, 0)))
  zero = Integer.from_int(0)
  Lot { from, to, soil: Soil { kept: zero, spare, short, unfit: zero } }
}

// Each stretch is 10 mm long.
pub fn even_lots(surpluses: [Int?]) -> List<Lot> {
  List.filled_by(surpluses.size, at => lot(10 * at, 10 * at + 10, surpluses[at]))
}

pub fn haul(dug: Size, placed: Size, grains: Int) -> Haul {
  Haul { dug, placed, volume: Integer.from_int(grains) }
}

pub fn pick(edit rng: random.Rng, choices: [Str]) -> Text { choices[rng.below(choices.size)] }
