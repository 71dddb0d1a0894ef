// What it means for a plan to be allowed, and to be the best.
part of hauls

pub spec fn sent(hauls: [Haul], lot: Int) -> Int {
  hauls.sum(haul => if haul.dug == lot { haul.volume.value() } else { 0 })
}

pub spec fn received(hauls: [Haul], lot: Int) -> Int {
  hauls.sum(haul => if haul.placed == lot { haul.volume.value() } else { 0 })
}

// A plan may split each grain into any number of `parts`, and count its volumes in those.
pub spec fn is_allowed(hauls: [Haul], parts: Int, lots: [Lot], reach: Millimeters?) -> Bool {
  parts > 0
    and every haul in hauls {
      haul.volume.value() > 0 and is_route(lots, reach, haul.dug, haul.placed)
    }
    and every at, lot in lots { is_within_means(hauls, parts, lot, at) }
}

pub spec fn is_route(lots: [Lot], reach: Millimeters?, dug: Int, placed: Int) -> Bool {
  routes.can_trade(lots, reach, min(dug, placed), max(dug, placed))
    and lots[dug].spare() > 0
    and lots[placed].short() > 0
}

pub spec fn is_within_means(hauls: [Haul], parts: Int, lot: Lot, at: Int) -> Bool {
  sent(hauls, at) <= parts * lot.spare() and received(hauls, at) <= parts * lot.short()
}

// This sorts the hauls, lists each pair of lots once, and has no haul overtake another.
pub spec fn is_listed_in_order(hauls: [Haul]) -> Bool {
  every later in 0..hauls.size {
    every earlier in 0..later { comes_before(hauls[earlier], hauls[later]) }
  }
}

spec fn comes_before(a: Haul, b: Haul) -> Bool {
  a.dug <= b.dug and a.placed <= b.placed and (a.dug < b.dug or a.placed < b.placed)
}

pub spec fn moved(hauls: [Haul]) -> Int { hauls.sum(haul => haul.volume.value()) }

pub spec fn borrowed(hauls: [Haul], parts: Int, lots: [Lot]) -> Int {
  parts * lots.sum(lot => lot.short()) - moved(hauls)
}

pub spec fn hauling(hauls: [Haul], lots: [Lot]) -> Int {
  hauls.sum(haul => haul.volume.value() * distance_of(haul, lots))
}

pub spec fn distance_of(haul: Haul, lots: [Lot]) -> Int {
  if max(haul.dug, haul.placed) >= lots.size { return 0 }
  routes.distance(lots[haul.dug], lots[haul.placed])
}

// Whether the rival is allowed, and borrows less, or borrows the same with less hauling.
pub spec fn beats(
  rival: [Haul],
  parts: Int,
  hauls: [Haul],
  lots: [Lot],
  reach: Millimeters?,
) -> Bool {
  opaque
  (theirs, ours) = (borrowed(rival, parts, lots), parts * borrowed(hauls, 1, lots))
  is_allowed(rival, parts, lots, reach)
    and (theirs < ours or (theirs == ours and hauling(rival, lots) < parts * hauling(hauls, lots)))
}

pub spec fn is_unbeaten(hauls: [Haul], lots: [Lot], reach: Millimeters?) -> Bool {
  every rival: List<Haul> {
    every parts: Integer { not beats(rival, parts.value(), hauls, lots, reach) }
  }
}
