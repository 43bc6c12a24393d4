part of plant

// Whether a station is a pile whose loose stone is what the order asks for.
spec fn Plant.has_stone_for(self, order: Order, at: Int) -> Bool {
  0 <= at < @stations.size
    and @layout.stations[at] is :pile(_)
    and order.is_met_by(@yard.bins[at].loose(), @sieves)
}

// Whether it has that stone, and no booking is waiting for it.
spec fn Plant.can_fill(self, order: Order, at: Int) -> Bool {
  @has_stone_for(order, at) and not @is_spoken_for(at)
}

// Whether its bins are as they were in `before`, except that `load` has left one pile.
spec fn Plant.is_after_load(self, before: Plant, pile: Int, load: [Int]) -> Bool {
  @yard.bins.size == before.yard.bins.size and every at, bin in @yard.bins {
    was = before.yard.bins[at].stone
    bin.stone.size == was.size and load.size == was.size and every class, kg in bin.stone {
      kg == was[class] - if at == pile { load[class] } else { 0 }
    }
  }
}

// Returns the piles whose loose stone could fill the order now, in the layout's order. A pile isn't
// offered while a booking is waiting on it.
export fn Plant.offers(self, order: Order) -> List<Int> fails Problem {
  claim succeeds == order.is_valid(@sieves)

  // **Nobody is offered the wrong stone,** and no pile that would do is left out.
  claim if succeeds {
    every pile in result { @can_fill(order, pile) }
  }

  claim if succeeds {
    every at in 0..@stations.size {
      if @can_fill(order, at) { result.has(at) }
    }
  }

  checking(:order, () => order.check(@sieves))
  var piles = List<Int>()
  for at in 0..@stations.size {
    if @is_offered(order, at) { piles.push(at) }
  }

  piles
}

// For each station, the stone that an ordinary truck could load from it now, if there's any for
// sale. It's worked out once for a whole queue of trucks.
type ForSale = List<List<Kg>?>

spec fn Plant.sells(self, for_sale: ForSale) -> Bool {
  for_sale.size == @stations.size and every at, slot in for_sale {
    is_open = @layout.stations[at] is :pile(_) and not @is_spoken_for(at)
    if slot is some(stone) { is_open and stone == @yard.bins[at].loose() } else { not is_open }
  }
}

fn Plant.for_sale(self) -> ForSale {
  claim @sells(result)

  ForSale.filled_by(@stations.size, at => {
    if @stations[at].role is :pile and @first_waiting(at) is none {
      @yard.bins[at].loose()
    } else {
      none
    }
  })
}

fn Plant.first_offer(self, order: Order, for_sale: ForSale) -> Size? {
  proved require @sells(for_sale)

  claim if result is some(pile) { @can_fill(order, pile) }
  claim every at in 0..(result else @stations.size) { not @can_fill(order, at) }

  for at, slot in for_sale {
    if slot is some(stone) and order.can_come_from(stone, @sieves) { return at }
  }

  none
}

fn Plant.is_offered(self, order: Order, at: Int) -> Bool {
  claim result == @can_fill(order, at)

  @is_in_stock(order, at) and @first_waiting(at) is none
}

fn Plant.has_in_stock(self, order: Order) -> Bool {
  for at in 0..@stations.size {
    if @is_in_stock(order, at) { return true }
  }

  false
}

// Returns whether a pile's loose stone would do for the order, even if it's spoken for.
fn Plant.is_in_stock(self, order: Order, at: Int) -> Bool {
  claim result == @has_stone_for(order, at)

  0 <= at < @stations.size
    and @stations[at].role is :pile
    and order.can_come_from(@yard.bins[at].loose(), @sieves)
}

// Returns whether a pile has the order's kind of stone, however little and whoever it's for. It
// goes by the loose stone, or if there's none, by all that's set aside. So it's only for explaining
// an answer, and never says that stone can be taken.
fn Plant.has_mixture_for(self, order: Order, at: Int) -> Bool {
  if not (0 <= at < @stations.size and @stations[at].role is :pile) { return false }

  bin = @yard.bins[at]
  loose = bin.loose()
  order.accepts_mixture(if weight_of(loose) > 0 { loose } else { bin.aside }, @sieves)
}

fn Plant.has_mixture_anywhere(self, order: Order) -> Bool {
  for at in 0..@stations.size {
    if @has_mixture_for(order, at) { return true }
  }

  false
}

// Takes a truck's load from a pile that's offered for it, and returns the kilograms of each size
// class on the truck. Call it when loading starts, for the weight that was ordered, as forecasts
// assume. Then set your plan's `loader_free_minute` to when the truck will be full.
export fn Plant.load(edit self, pile: Int, order: Order) -> List<Int> fails Problem {
  claim if fails { identical(self, old self) }
  claim succeeds == (order.is_valid(old @sieves) and (old self).can_fill(order, pile))
  claim if succeeds {
    order.is_filled_by(result, @sieves) and @is_after_load(old self, pile, result)
  }

  claim if succeeds { @yard.trucked.sum() == old @yard.trucked.sum() + order.kg }

  // **Stone that's set aside is safe.**
  claim @bookings == old @bookings
  claim @is_held_back_like(old self)

  checking(:order, () => order.check(@sieves))
  if not @is_offered(order, pile) {
    fault: Fault = if @is_in_stock(order, pile) { :spoken_for } else { :not_offered }
    fail Problem { subject: :station(pile), fault }
  }

  @fill_truck(pile, order)
}

fn Plant.fill_truck(edit self, pile: Size, order: Order) -> List<Int> {
  // **Nobody is offered the wrong stone.** Every ordinary load, real or forecast, is taken here, so
  // none jumps a waiting booking.
  proved require @can_fill(order, pile)

  claim order.is_filled_by(result, @sieves) and @is_after_load(old self, pile, result)
  claim @yard.trucked.sum() == old @yard.trucked.sum() + order.kg
  claim @now == old @now and identical(@sieves, old @sieves) and @is_held_back_like(old self)
  claim @bookings == old @bookings

  stone = @scoop_for(pile, order)
  spec before = @yard.bins
  @yard.truck_away(pile, stone)
  proof loops_after_move(@loops, before, @yard.bins, pile, none, order.kg)
  stone.map(kg => Int(kg))
}

// Returns an order's weight of a pile's loose stone, for a truck or a booking.
fn Plant.scoop_for(self, pile: Size, order: Order) -> List<Kg> {
  proved require @has_stone_for(order, pile)

  claim order.is_filled_by(result, @sieves) and @yard.bins[pile].has_loose(result)

  loose = @yard.bins[pile].loose()
  stone = scoop(loose, order.kg)
  prove every limit in order.limits { limit.allows(stone, @sieves, 500) } by {
    scoop_keeps_limit(limit, loose, stone, @sieves)
  }

  stone
}
