part of plant

spec fn Plant.can_move(self, from: Int, into: Int, kg: Int) -> Bool {
  0 <= from < @stations.size
    and 0 <= into < @stations.size
    and from != into
    and @layout.stations[from] is :pile(_)
    and @layout.stations[into] is :pile(spec)
    and 1 <= kg <= @yard.bins[from].loose().sum()
    and @yard.bins[into].stone.sum() + kg <= spec.capacity_kg
    and not @is_spoken_for(from)
}

// Whether its bins hold what they did in `before`, except that `moved` has gone from one to
// another.
spec fn Plant.is_after_move(self, before: Plant, from: Int, into: Int, moved: [Int]) -> Bool {
  @yard.bins.size == before.yard.bins.size and every at, bin in @yard.bins {
    was = before.yard.bins[at].stone
    bin.stone.size == was.size and moved.size == was.size and every class, kg in bin.stone {
      gain = if at == into { moved[class] } else { 0 }
      loss = if at == from { moved[class] } else { 0 }
      kg == was[class] + gain - loss
    }
  }
}

// Records that the crew has carted `kg` of one pile's loose stone to another, where it's loose too.
// Returns the kilograms of each size class, which are mixed as a load would be. It takes no time,
// and doesn't use the loader.
export fn Plant.move(edit self, from: Int, into: Int, kg: Int) -> List<Int> fails Problem {
  // **A refused move changes nothing.**
  claim if fails { identical(self, old self) }
  claim succeeds == (old self).can_move(from, into, kg)

  // **A move adds to one pile exactly what it takes from the other,** class by class.
  claim if succeeds {
    result.sum() == kg and @is_after_move(old self, from, into, result)
  }

  claim if succeeds { result == scoop(old @yard.bins[from].loose(), kg) }

  // It takes no time, isn't fed or trucked, and leaves the machines as they were.
  claim @now == old @now and @yard.fed == old @yard.fed and @yard.trucked == old @yard.trucked
  claim identical(@stations, old @stations) and @is_held_back_like(old self)

  // **Stone that's set aside is safe.**
  claim @bookings.size == old @bookings.size and keeps_bookings(@bookings, old @bookings)

  // **Nobody jumps a waiting booking.** No stone leaves a pile that one is waiting on.
  claim every at, bin in @yard.bins {
    if (old self).is_spoken_for(at) { is_part_of(old @yard.bins[at].stone, bin.stone) }
  }

  // The second pile is served, and no other is.
  claim if succeeds { @is_served(into) }
  claim every place, open in @bookings { open.booking.pile == into or open == old @bookings[place] }

  source = @checked_pile(from)
  target = @checked_pile(into)
  if source == target { fail Problem { subject: :move, fault: :same_pile } }

  weight = checking(:move, () => checked_weight(kg))
  loose = @yard.bins[source].loose()
  if weight > weight_of(loose) { fail Problem { subject: :station(from), fault: :over_loose } }
  if weight > @yard.bins[target].room() {
    fail Problem { subject: :station(into), fault: :no_room }
  }

  // This comes last, so that nobody cancels a booking for a move that can't be made anyway.
  if @first_waiting(source) is not none {
    fail Problem { subject: :station(from), fault: :spoken_for }
  }

  stone = scoop(loose, weight)
  spec before = @yard.bins
  @yard.convey(source, stone, target, stone)
  proof loops_after_transfer(@loops, before, @yard.bins, source, target, weight)
  @serve(target)
  stone.map(each => Int(each))
}
