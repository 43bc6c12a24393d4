part of plant

// Whether its bins are as they were in `before`, except that `load` has left one pile.
spec fn Plant.is_after_load(self, before: Plant, pile: Int, load: [Int]) -> Bool {
  @yard.bins.size == before.yard.bins.size and every at, bin in @yard.bins {
    was = before.yard.bins[at].stone
    bin.stone.size == was.size and load.size == was.size and every class, kg in bin.stone {
      kg == was[class] - if at == pile { load[class] } else { 0 }
    }
  }
}

// Returns the piles whose loose stone could fill the order now, in the layout's order. A pile isn't
// offered while a booking is waiting on it.
export fn Plant.offers(self, order: Order) -> List<Int> fails Problem {
  claim succeeds == order.is_valid(@sieves)

  // **Nobody is offered the wrong stone,** and no pile that would do is left out.
  claim if succeeds {
    every pile in result { @can_fill(order, pile) }
  }

  claim if succeeds {
    every at in 0..@stations.size {
      if @can_fill(order, at) { result.has(at) }
    }
  }

  checking(:order, () => order.check(@sieves))
  var piles = List<Int>()
  for at in 0..@stations.size {
    if @stock_at(at) is some(stock) and @is_offered(order, stock) { piles.push(at) }
  }

  piles
}

// Takes a truck's load from a pile that's offered for it, and returns the kilograms of each size
// class on the truck. Call it when loading starts, for the weight that was ordered, as forecasts
// assume. Then set your plan's `loader_free_minute` to when the truck will be full.
export fn Plant.load(edit self, pile: Int, order: Order) -> List<Int> fails Problem {
  claim if fails { identical(self, old self) }
  claim succeeds == (order.is_valid(old @sieves) and (old self).can_fill(order, pile))
  claim if succeeds {
    order.is_filled_by(result, @sieves) and @is_after_load(old self, pile, result)
  }

  claim if succeeds { @yard.trucked.sum() == old @yard.trucked.sum() + order.kg }

  // **Stone that's set aside is safe.**
  claim @bookings == old @bookings
  claim @is_held_back_like(old self)

  checking(:order, () => order.check(@sieves))
  subject = Subject.station(pile)
  stock = @stock_at(pile) else fail Problem { subject, fault: :not_offered }
  match @supply(order, stock) {
    :wrong_mixture | :too_little_loose => fail Problem { subject, fault: :not_offered }
    :spoken_for(_) => fail Problem { subject, fault: :spoken_for }
    :offered => @fill_truck(pile, order)
  }
}

fn Plant.fill_truck(edit self, pile: Size, order: Order) -> List<Int> {
  // **Nobody is offered the wrong stone.** Every ordinary load, real or forecast, is taken here, so
  // none jumps a waiting booking.
  proved require @can_fill(order, pile)

  claim order.is_filled_by(result, @sieves) and @is_after_load(old self, pile, result)
  claim @yard.trucked.sum() == old @yard.trucked.sum() + order.kg
  claim @now == old @now and identical(@sieves, old @sieves) and @is_held_back_like(old self)
  claim @bookings == old @bookings

  stone = @scoop_for(pile, order)
  spec before = @yard.bins
  @yard.truck_away(pile, stone)
  proof loops_after_transfer(@loops, before, @yard.bins, pile, none, order.kg)
  stone.map(kg => Int(kg))
}

// Returns an order's weight of a pile's loose stone, for a truck or a booking.
fn Plant.scoop_for(self, pile: Size, order: Order) -> List<Kg> {
  proved require @has_stone_for(order, pile)

  claim order.is_filled_by(result, @sieves) and @yard.bins[pile].has_loose(result)

  loose = @yard.bins[pile].loose()
  stone = scoop(loose, order.kg)
  prove every limit in order.limits { limit.allows(stone, @sieves, 500) } by {
    scoop_keeps_limit(limit, loose, stone, @sieves)
  }

  stone
}
