// The terms that the claims about bookings use.

part of plant

// Whether it's a valid order on a pile, and any stone that's set aside for it fills that order.
spec fn OpenBooking.fits(self, specs: [StationSpec], sieves: Sieves, now: Int) -> Bool {
  Booking { ticket, pile, order, first_minute } = @booking
  ticket >= 1
    and 0 <= pile < specs.size
    and specs[pile] is :pile(_)
    and order.is_valid(sieves)
    and 0 <= first_minute <= last_minute
    and if @set_aside is some(kept) {
      kept.kg_by_class.size == sieves.microns.size
        and order.is_filled_by(kept.kg_by_class, sieves)
        and first_minute <= kept.minute <= now
    }
}

spec fn have_own_tickets(bookings: [OpenBooking]) -> Bool {
  every later in 0..bookings.size {
    every earlier in 0..later {
      bookings[earlier].booking.ticket != bookings[later].booking.ticket
    }
  }
}

// How much of one size class is set aside for it on a station.
spec fn OpenBooking.kg_aside(self, at: Int, class: Int) -> Int {
  claim result >= 0

  if @booking.pile == at and @set_aside is some(kept) {
    kept.kg_by_class.get(class) else 0
  } else {
    0
  }
}

// Whether what each bin has set aside is just its bookings' stone.
spec fn are_kept_in(bookings: [OpenBooking], bins: [Bin]) -> Bool {
  every at, bin in bins {
    every class, kg in bin.aside { kg == bookings.sum(open => open.kg_aside(at, class)) }
  }
}

// Whether `after` starts with the bookings in `before`, and any stone that they had is as it was.
spec fn keeps_bookings(after: [OpenBooking], before: [OpenBooking]) -> Bool {
  after.size >= before.size and every place, was in before {
    after[place].booking == was.booking and if was.set_aside is not none { after[place] == was }
  }
}

// Whether each ticket that's in both has the same booking, and any stone that it had is as it was.
spec fn agree_with(after: [OpenBooking], before: [OpenBooking]) -> Bool {
  every open in after {
    every was in before {
      if was.booking.ticket == open.booking.ticket {
        open.booking == was.booking and if was.set_aside is not none { open == was }
      }
    }
  }
}

spec fn Plant.is_open(self, ticket: Int) -> Bool {
  any open in @bookings { open.booking.ticket == ticket }
}

spec fn Plant.can_book(self, booking: Booking) -> Bool {
  Booking { ticket, pile, order, first_minute } = booking
  ticket >= 1
    and not @is_open(ticket)
    and 0 <= pile < @stations.size
    and @layout.stations[pile] is :pile(spec)
    and order.is_valid(@sieves)
    and order.kg <= spec.capacity_kg
    and 0 <= first_minute <= last_minute
}

spec fn Plant.is_waiting(self, open: OpenBooking) -> Bool {
  Booking { pile, order, first_minute, .. } = open.booking
  if not 0 <= pile < @stations.size { return false }

  bin = @yard.bins[pile]
  first_minute <= @now
    and open.set_aside is none
    and bin.loose().sum() >= 1
    and every limit in order.limits { limit.allows(bin.loose(), @sieves, 0) }
    and order.kg + bin.aside.sum() <= @layout.stations[pile].capacity()
}

spec fn Plant.is_spoken_for(self, pile: Int) -> Bool {
  any open in @bookings { open.booking.pile == pile and @is_waiting(open) }
}

// Whether a booking is waiting, and no other that's waiting on its pile comes ahead of it.
spec fn Plant.is_next(self, place: Size) -> Bool {
  place < @bookings.size and @is_waiting(@bookings[place]) and every other, open in @bookings {
    (own, rival) = (@bookings[place].booking, open.booking)
    if rival.pile == own.pile and @is_waiting(open) {
      own.first_minute < rival.first_minute
        or (own.first_minute == rival.first_minute and place <= other)
    }
  }
}

// Whether the booking that's next on a pile, if any, only waits because there's too little stone.
spec fn Plant.is_served(self, pile: Int) -> Bool {
  every place, open in @bookings {
    if open.booking.pile == pile and @is_next(place) {
      not @has_stone_for(open.booking.order, pile)
    }
  }
}

// Whether every station but `pile` has the bin and the bookings that it had in `before`.
spec fn Plant.differs_only_on(self, before: Plant, pile: Size) -> Bool {
  @bookings.size == before.bookings.size
    and @yard.bins.size == before.yard.bins.size
    and every place, open in @bookings {
      open.booking.pile == pile or open == before.bookings[place]
    }
    and every at, bin in @yard.bins { at == pile or identical(bin, before.yard.bins[at]) }
}

// **A booking never locks a full pile.** If one is waiting there, there's enough for it. So once
// the pile has been served, none is, and ordinary trucks can draw it down.
pub proof fn full_pile_is_not_spoken_for(plant: Plant, pile: Size) {
  require plant.is_full(pile), plant.is_served(pile)

  claim plant.first_waiting(pile) is none
}

// Whether all that differs from `before` is its bookings, and which stone is set aside.
spec fn Plant.differs_only_in_bookings(self, before: Plant) -> Bool {
  @now == before.now
    and identical(@stations, before.stations)
    and @is_feed_held_back == before.is_feed_held_back
    and identical(@sieves, before.sieves)
    and @yard.fed == before.yard.fed
    and @yard.trucked == before.yard.trucked
    and @yard.bins.size == before.yard.bins.size
    and every at, bin in @yard.bins { identical(bin.stone, before.yard.bins[at].stone) }
}

// Whether one of the bookings in `before` has been closed, and `load` is its stone, which has gone
// from its pile to a truck.
spec fn Plant.is_after_collection(self, before: Plant, place: Size, load: [Int]) -> Bool {
  place < before.bookings.size
    and before.bookings[place].set_aside is some(kept)
    and load == kept.kg_by_class
    and before.bookings[place].booking.order.is_filled_by(load, before.sieves)
    and @is_after_load(before, before.bookings[place].booking.pile, load)
    and @yard.trucked.sum() == before.yard.trucked.sum() + load.sum()
    and @bookings == before.bookings.without(place)
}
