// Works out how much soil each stretch has, and how much it needs.
//
// Soil is counted as dug, in grains. A grain is a fraction of a cubic millimeter, chosen for each
// road so that all of its volumes are whole numbers. That keeps a plan exact, without the cost of
// reducing a long fraction at every step.
import big { Integer }
import ./earthwork { Earthwork }
import ./fraction { Fraction }
import ./geometry { Millimeters }
import ./rational { Rational }
import ./routes
import ./sections { Section }
import ./volumes
import ./integers

part soil/rules

// The percentage that dug soil loses when it's packed. It's negative for rock, which swells.
pub type Shrink = Int where -99 <= it <= 99

// `reach` is the longest haul that's allowed, if there's a limit.
pub data Terms { shrink: Shrink = 0, reach: Millimeters? = none }

// What a stretch keeps of its own cut, can spare, is still short of, and can't use.
pub data Soil { kept: Integer, spare: Integer, short: Integer, unfit: Integer }
  where kept.sign() >= 0 and spare.sign() >= 0 and short.sign() >= 0 and unfit.sign() >= 0

pub spec fn Soil.usable(self) -> Int { @kept.value() + @spare.value() }
pub spec fn Soil.cut(self) -> Int { @usable() + @unfit.value() }
pub spec fn Soil.need(self) -> Int { @kept.value() + @short.value() }

// A stretch and its soil, which is unknown if the stretch has no volumes.
pub data Lot { from: Millimeters, to: Millimeters, soil: Soil? }

pub spec fn Lot.spare(self) -> Int {
  if @soil is some(known) { known.spare.value() } else { 0 }
}

pub spec fn Lot.short(self) -> Int {
  if @soil is some(known) { known.short.value() } else { 0 }
}

// A lot with no volumes has nothing to trade.
pub fn Lot.spare_and_short(self) -> (Integer, Integer) {
  claim result.0.value() == @spare() and result.1.value() == @short()

  known = @soil else return (Integer.from_int(0), Integer.from_int(0))
  (known.spare, known.short)
}

pub fn Lot.has_spare(self) -> Bool { @soil is some(known) and known.spare.sign() > 0 }
pub fn Lot.is_short(self) -> Bool { @soil is some(known) and known.short.sign() > 0 }

pub data Inventory { grains_per_mm3: Integer, lots: List<Lot> }

pub fn inventory(road: [Section], shrink: Shrink) -> Inventory {
  require road.size > 0, every at in 1..road.size { road[at - 1].distance < road[at].distance }
  claim describes(result, road, shrink)
  claim routes.is_in_order(result.lots)

  exact = List.filled_by(road.size - 1, at => amounts_between(road[at], road[at + 1], shrink))
  var fractions = List<Fraction>()
  for amounts in exact {
    if amounts is some(known) { fractions.append([known.cut, known.usable, known.need]) }
  }

  grains_per_mm3 = fraction.common_denominator(fractions)
  lots = List.filled_by(exact.size, at => Lot {
    from: road[at].distance,
    to: road[at + 1].distance,
    soil: exact[at].map(amounts => amounts.in_grains(grains_per_mm3)),
  })

  Inventory { grains_per_mm3, lots }
}

// These are in cubic millimeters.
data Amounts { cut: Fraction, usable: Fraction, need: Fraction }

fn amounts_between(start: Section, end: Section, shrink: Shrink) -> Amounts? {
  require start.distance < end.distance
  claim (result is none) == (start.areas is none or end.areas is none)
  claim if result is some(found) {
    are_amounts_between(
      start,
      end,
      shrink,
      found.cut.value(),
      found.usable.value(),
      found.need.value(),
    )
  }

  Earthwork { cut, fill } = try volumes.between(start, end).volumes
  usable =
    volumes.of_areas(try usable_area(start), try usable_area(end), start.distance, end.distance)
  Amounts { cut, usable, need: fill.mul(Fraction.whole(100)).div(Fraction.whole(100 - shrink)) }
}

fn usable_area(section: Section) -> Fraction? {
  areas = try section.areas
  if section.is_unfit { Fraction.whole(0) } else { areas.cut }
}

fn Amounts.in_grains(self, grains_per_mm3: Integer) -> Soil {
  require grains_per_mm3.sign() > 0
  claim rational.ratio(result.cut(), grains_per_mm3.value()) == @cut.value()
  claim rational.ratio(result.usable(), grains_per_mm3.value()) == @usable.value()
  claim rational.ratio(result.need(), grains_per_mm3.value()) == @need.value()
  claim result.kept.value() == min(result.usable(), result.need())

  cut = @cut.numerator_over(grains_per_mm3)
  usable = @usable.numerator_over(grains_per_mm3)
  need = @need.numerator_over(grains_per_mm3)
  kept = integers.lesser(usable, need)
  Soil { kept, spare: usable.sub(kept), short: need.sub(kept), unfit: cut.sub(usable) }
}
