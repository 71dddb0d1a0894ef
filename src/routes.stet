// Says how far apart two stretches are, and whether soil may be hauled between them.
import ./geometry { Millimeters }
import ./soil { Lot }

// Returns the distance between two midpoints, which is always whole in half millimeters.
pub fn half_mm_between(a: Lot, b: Lot) -> i128 { (i128(a.from) + a.to - b.from - b.to).abs() }

// Returns the index of the first lot after this one that it can't trade soil with, or the number of
// lots if there's none. It can't trade with any lot past that one either.
pub fn end_of_reach(lots: [Lot], reach: Millimeters?, at: Size) -> Size {
  require at < lots.size

  if lots[at].soil is none { return at + 1 }
  for other in at + 1..lots.size {
    if lots[other].soil is none { return other }
    if reach is some(limit) and half_mm_between(lots[at], lots[other]) > 2 * i128(limit) {
      return other
    }
  }

  lots.size
}
