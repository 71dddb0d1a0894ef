// Plans where a road's soil goes, and balances each stretch's account. Volumes are in grains.
import big { Integer }
import ./fraction { Fraction }
import ./hauls { Haul }
import ./routes
import ./sections { Section }
import ./soil { Inventory, Lot, Soil, Terms }

pub data Balance {
  kept: Integer,
  sent: Integer,
  received: Integer,
  waste: Integer,
  borrow: Integer,
}

// There's a balance for each of the inventory's lots, which is none if the lot has no volumes.
pub data Plan { inventory: Inventory, balances: List<Balance?>, hauls: List<Haul> }

pub fn plan(road: [Section], terms: Terms) -> Plan {
  claim soil.describes(result.inventory, road, terms.shrink)
  claim hauls.is_allowed(result.hauls, 1, result.inventory.lots, terms.reach)
  claim hauls.is_unbeaten(result.hauls, result.inventory.lots, terms.reach)
  claim hauls.is_listed_in_order(result.hauls)
  claim result.balances.size == result.inventory.lots.size
  claim every at, lot in result.inventory.lots {
    accounts_for(result.balances[at], lot, at, result.hauls)
  }

  inventory = soil.inventory(road, terms.shrink)
  chosen = hauls.best(inventory.lots, terms.reach)
  balances = List.filled_by(
    inventory.lots.size,
    at => inventory.lots[at].soil.map(own => balance(own, at, chosen)),
  )
  Plan { inventory, balances, hauls: chosen }
}

// No soil appears or vanishes, no volume is negative, and unfit soil never becomes fill.
spec fn accounts_for(row: Balance?, lot: Lot, at: Int, chosen: [Haul]) -> Bool {
  own = lot.soil else return row is none
  known = row else return false
  (kept, sent, received) = (known.kept.value(), known.sent.value(), known.received.value())
  (waste, borrow) = (known.waste.value(), known.borrow.value())
  kept == own.kept.value()
    and kept + sent + waste == own.cut()
    and kept + received + borrow == own.need()
    and sent == hauls.sent(chosen, at)
    and received == hauls.received(chosen, at)
    and kept + sent <= own.usable()
    and every volume in [kept, sent, received, waste, borrow] { volume >= 0 }
}

fn balance(own: Soil, at: Size, chosen: [Haul]) -> Balance {
  (sent, received) = hauls.sent_and_received(at, chosen)
  Balance {
    kept: own.kept,
    sent,
    received,
    waste: own.spare.sub(sent).add(own.unfit),
    borrow: own.short.sub(received),
  }
}

// Adds up the stretches that have volumes.
pub fn Plan.total(self) -> Balance {
  zero = Integer.from_int(0)
  var total = Balance { kept: zero, sent: zero, received: zero, waste: zero, borrow: zero }
  for row in @balances {
    if row is some(next) { total = total.add(next) }
  }

  total
}

fn Balance.add(self, other: Balance) -> Balance {
  Balance {
    kept: @kept.add(other.kept),
    sent: @sent.add(other.sent),
    received: @received.add(other.received),
    waste: @waste.add(other.waste),
    borrow: @borrow.add(other.borrow),
  }
}

pub fn Plan.in_mm3(self, grains: Integer) -> Fraction {
  Fraction(grains, @inventory.grains_per_mm3)
}

// Returns millimeters.
pub fn Plan.distance(self, haul: Haul) -> Fraction { Fraction(@half_mm(haul), Integer.from_int(2)) }

// Returns millimeters, weighted by volume, or none if there are no hauls.
pub fn Plan.average_distance(self) -> Fraction? {
  if @hauls.is_empty() { return none }
  var hauling = Integer.from_int(0), volume = Integer.from_int(0)
  for haul in @hauls {
    hauling = hauling.add(haul.volume.mul(@half_mm(haul)))
    volume = volume.add(haul.volume)
  }

  Fraction(hauling, volume).half()
}

fn Plan.half_mm(self, haul: Haul) -> Integer {
  Integer.from_i128(routes.half_mm_between(@inventory.lots[haul.dug], @inventory.lots[haul.placed]))
}
