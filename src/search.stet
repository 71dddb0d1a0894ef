// Searches for the best hauls, in one pass along the road.
//
// The pass holds the best plan for the lots behind it, and the ways in which that plan could change
// to trade soil with the lots ahead. Each new lot takes up the best of those offers. An offer
// that's taken turns into its opposite, so a later lot can still undo the choice.
//
// The reach is a limit on how much soil crosses each station: no more than the lots ahead, within
// reach of the last lot behind, can take or give. That's enough, since the best plan never hauls
// past a lot that still has soil to spare or is still short, and its hauls keep their order.
import big { Integer }
import ./geometry { Millimeters }
import ./hauls { Haul }
import ./routes
import ./soil { Lot }
import ./integers

pub fn propose(lots: [Lot], reach: Millimeters?) -> List<Haul> {
  pair_in_order(lots, traded_volumes(lots, reach))
}

// Returns how much each lot sends or receives.
fn traded_volumes(lots: [Lot], reach: Millimeters?) -> List<Integer> {
  var traded = List.filled(lots.size, Integer.from_int(0))
  var supply = Offers(), demand = Offers()
  var spare_ahead = Integer.from_int(0), short_ahead = Integer.from_int(0), counted: Size = 0
  for at, lot in lots {
    own = lot.soil else continue
    if lot.has_spare() { trade(at, own.spare, edit demand, edit supply) }
    if lot.is_short() { trade(at, own.short, edit supply, edit demand) }

    end = routes.end_of_reach(lots, reach, at)
    for ahead in lots[counted..end] {
      theirs = ahead.soil else continue
      spare_ahead = spare_ahead.add(theirs.spare)
      short_ahead = short_ahead.add(theirs.short)
    }

    counted = end
    spare_ahead = spare_ahead.sub(own.spare)
    short_ahead = short_ahead.sub(own.short)

    // Nothing is in reach past the last lot, or past one with no volumes, so there they all close.
    supply.close_all_but(short_ahead, edit traded)
    demand.close_all_but(spare_ahead, edit traded)
    if lots.get(at + 1) is some(next) {
      supply.move_along(routes.half_mm_between(lot, next))
      demand.move_along(routes.half_mm_between(lot, next))
    }
  }

  traded
}

// Trades all of a lot's volume. Its own offer to undo that competes with the others, and whatever
// it takes of that one is left as waste or borrow.
fn trade(lot: Size, volume: Integer, edit offers: Offers, edit opposites: Offers) {
  offers.add(Offer { lot, volume, is_undoing: true, hauling: 0 })
  var left = copy volume
  while left.sign() > 0 {
    best = offers.take_from(offers.worst_first.size - 1, left)
    left = left.sub(best.volume)
    opposites.add(Offer { ..best, is_undoing: not best.is_undoing, hauling: -best.hauling })
  }
}

// An offer has a lot trade more than the plan says, or less if it's undoing. `hauling` is the half
// millimeters that each grain would add, and is negative if it would shorten other hauls by more.
type Offer { lot: Size, volume: Integer, is_undoing: Bool, hauling: i128 }

// The lowest rank is best: the least borrow, then the least hauling, and then the least waste and
// borrow in the earliest lot.
fn Offer.rank(self) -> (Bool, i128, Int) {
  (@is_undoing, @hauling, if @is_undoing { -@lot } else { @lot })
}

type Offers { worst_first: List<Offer>, volume: Integer }

fn Offers.new() -> Offers { Offers { worst_first: [], volume: Integer.from_int(0) } }

fn Offers.add(edit self, take offer: Offer) {
  @volume = @volume.add(offer.volume)
  at = @worst_first.partition_point(other => other.rank() > offer.rank())
  if edit @worst_first.get(at) is some(same) and same.rank() == offer.rank() {
    same.volume = same.volume.add(offer.volume)
  } else {
    @worst_first.insert(at, offer)
  }
}

// Removes and returns one offer, or just `wanted` of it if it's larger than that.
fn Offers.take_from(edit self, at: Int, wanted: Integer) -> Offer {
  edit offer = @worst_first[at]
  taken = Offer { ..offer, volume: integers.lesser(offer.volume, wanted) }
  offer.volume = offer.volume.sub(taken.volume)
  if offer.volume.is_zero() { @worst_first.remove(at) }
  @volume = @volume.sub(taken.volume)
  taken
}

// Closes the worst offers. A trade is final once the offer to undo it has closed.
fn Offers.close_all_but(edit self, limit: Integer, edit traded: List<Integer>) {
  while @volume.compare(limit) > 0 {
    worst = @take_from(0, @volume.sub(limit))
    if worst.is_undoing { traded[worst.lot] = traded[worst.lot].add(worst.volume) }
  }
}

fn Offers.move_along(edit self, half_mm: i128) {
  for edit offer in @worst_first { offer.hauling += half_mm }
}

// The first soil that's sent goes to the first lot that receives any, and so on along the road.
fn pair_in_order(lots: [Lot], take traded: List<Integer>) -> List<Haul> {
  var pairs = List<Haul>(), placed: Size = 0
  for dug, lot in lots {
    while lot.has_spare() and traded[dug].sign() > 0 {
      while not lots[placed].is_short() or traded[placed].is_zero() { placed += 1 }
      volume = integers.lesser(traded[dug], traded[placed])
      traded[dug] = traded[dug].sub(volume)
      traded[placed] = traded[placed].sub(volume)
      pairs.push(Haul { dug, placed, volume })
    }
  }

  pairs
}
