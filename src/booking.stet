part of plant

// Asks for an order's stone to be set aside on one pile, until its truck collects it.
pub data Booking {
  // The office's number for it, from 1 up. No two open bookings have the same one.
  ticket: Int,
  pile: Int,
  order: Order,
  // The first minute at which its stone may be set aside. A minute that has passed means now.
  first_minute: Int,
}

// The stone that's kept for one booking, and when it was set aside.
pub data SetAside { minute: Int, kg_by_class: List<Kg> }

// A booking that hasn't been collected or cancelled.
pub data OpenBooking { booking: Booking, set_aside: SetAside? = none }

// Opens a booking. Its stone is set aside once its turn comes and there's enough, which may be now.
export fn Plant.book(edit self, booking: Booking) fails Problem {
  claim if fails { identical(self, old self) }
  claim succeeds == (old self).can_book(booking)
  claim if succeeds {
    @bookings.size == old @bookings.size + 1
      and @bookings[@bookings.size - 1].booking
        == Booking { ..booking, first_minute: max(booking.first_minute, @now) }
  }

  // **Stone that's set aside is safe.**
  claim keeps_bookings(@bookings, old @bookings) and @differs_only_in_bookings(old self)

  // No booking is left waiting for stone that's there.
  claim if succeeds { @is_served(booking.pile) }

  Booking { ticket, pile, order, first_minute } = booking
  subject = Subject.ticket(ticket)
  if ticket < 1 { fail Problem { subject, fault: :bad_ticket } }
  if @find_booking(ticket) is not none { fail Problem { subject, fault: :already_open } }

  _ = @checked_pile(pile)
  checking(:order, () => order.check(@sieves))
  minute = checking(subject, () => checked_minute(first_minute))
  if order.kg > @stations[pile].capacity { fail Problem { subject, fault: :over_capacity } }

  @bookings.push(OpenBooking { booking: Booking { ..booking, first_minute: max(minute, @now) } })
  @serve(pile)
}

// Puts a ticket's set-aside stone on its truck, closes the booking, and returns the kilograms of
// each size class. As with `load`, call it when loading starts, and set your plan's
// `loader_free_minute`.
export fn Plant.collect(edit self, ticket: Int) -> List<Int> fails Problem {
  claim if fails { identical(self, old self) }
  claim succeeds
    == any open in old @bookings { open.booking.ticket == ticket and open.set_aside is not none }

  // **Stone that's set aside is safe.** The truck gets its own, and all other bookings keep theirs.
  claim every place, open in old @bookings {
    if succeeds and open.booking.ticket == ticket { @is_after_collection(old self, place, result) }
  }

  claim @is_held_back_like(old self)

  subject = Subject.ticket(ticket)
  place = @find_booking(ticket) else fail Problem { subject, fault: :not_open }
  if @bookings[place].set_aside is none { fail Problem { subject, fault: :not_set_aside } }

  @hand_over(place)
}

fn Plant.hand_over(edit self, place: Size) -> List<Int> {
  require place < @bookings.size
  proved require @bookings[place].set_aside is not none

  claim @is_after_collection(old self, place, result)
  claim @now == old @now and identical(@sieves, old @sieves) and @is_held_back_like(old self)

  pile = @bookings[place].booking.pile
  kept = @bookings[place].set_aside else never
  @close(place)
  spec before = @yard.bins
  @yard.truck_away(pile, kept.kg_by_class)
  proof loops_after_transfer(@loops, before, @yard.bins, pile, none, kept.kg_by_class.sum())
  kept.kg_by_class.map(kg => Int(kg))
}

// Closes a booking, and makes any stone that was set aside for it loose again.
export fn Plant.cancel(edit self, ticket: Int) fails Problem {
  claim if fails { identical(self, old self) }
  claim succeeds == (old self).is_open(ticket)

  // **Stone that's set aside is safe.** All other bookings keep theirs.
  claim every place, open in old @bookings {
    if open.booking.ticket == ticket {
      @bookings.size == old @bookings.size - 1
        and keeps_bookings(@bookings, (old @bookings).without(place))
    }
  }

  claim @differs_only_in_bookings(old self)

  // No booking is left waiting for stone that's there.
  claim every open in old @bookings {
    if open.booking.ticket == ticket { @is_served(open.booking.pile) }
  }

  place = @find_booking(ticket) else fail Problem { subject: :ticket(ticket), fault: :not_open }
  pile = @bookings[place].booking.pile
  @close(place)
  @serve(pile)
}

fn Plant.close(edit self, place: Size) {
  require place < @bookings.size

  claim @bookings == (old @bookings).without(place) and @differs_only_in_bookings(old self)
  claim if old @bookings[place].set_aside is some(kept) {
    @yard.bins[old @bookings[place].booking.pile].has_loose(kept.kg_by_class)
  }

  closed = @bookings.remove(place)
  if closed.set_aside is some(kept) { @yard.release(closed.booking.pile, kept.kg_by_class) }
}

// Returns a ticket's place among the open bookings.
fn Plant.find_booking(self, ticket: Int) -> Size? {
  claim if result is some(place) {
    place < @bookings.size and @bookings[place].booking.ticket == ticket
  }

  claim every place, open in @bookings {
    if open.booking.ticket == ticket { result == place }
  }

  @bookings.find_where(open => open.booking.ticket == ticket)
}

// Returns the place of each ticket whose stone is set aside.
fn Plant.ready_tickets(self) -> Map<Int, Size> {
  claim every ticket, place in result {
    place < @bookings.size
      and @bookings[place].booking.ticket == ticket
      and @bookings[place].set_aside is not none
  }

  var ready = Map<Int, Size>()
  for place, open in @bookings {
    if open.set_aside is not none { ready[open.booking.ticket] = place }
  }

  ready
}

fn Plant.serve_piles(edit self) {
  claim @bookings.size == old @bookings.size and keeps_bookings(@bookings, old @bookings)
  claim @differs_only_in_bookings(old self)
  claim every pile in 0..@stations.size { @is_served(pile) }

  if @bookings.is_empty() { return }

  for at in 0..@stations.size {
    invariant every pile in 0..at { @is_served(pile) }

    if @stations[at].role is :pile { @serve(at) }
  }
}

// Sets stone aside for a pile's waiting bookings in turn, until there's too little for one.
fn Plant.serve(edit self, pile: Size) {
  require pile < @stations.size

  claim @bookings.size == old @bookings.size and keeps_bookings(@bookings, old @bookings)
  claim @differs_only_in_bookings(old self)
  claim @is_served(pile) and @differs_only_on(old self, pile)

  // Each pass starts from the head of the line, since rounding the last booking's stone can bring
  // what's left within the limits of one that was passed over.
  loop {
    place = @first_waiting(pile) else return
    if @bookings[place].booking.order.kg > weight_of(@yard.bins[pile].loose()) { return }

    @set_aside(place)
  }
}

// Returns the place of the waiting booking that a pile serves first.
fn Plant.first_waiting(self, pile: Size) -> Size? {
  require pile < @stations.size

  claim if result is some(place) { @is_next(place) and @bookings[place].booking.pile == pile }
  claim (result is not none) == @is_spoken_for(pile)

  if @bookings.is_empty() { return none }

  bin = @yard.bins[pile]
  loose = bin.loose()
  if weight_of(loose) == 0 { return none }

  most_kg = bin.capacity - weight_of(bin.aside)
  var first: Size? = none, earliest_minute = Int.max_value()
  for place, open in @bookings {
    invariant if first is some(found) {
      found < place
        and @bookings[found].booking.pile == pile
        and @is_waiting(@bookings[found])
        and earliest_minute == @bookings[found].booking.first_minute
    } else {
      earliest_minute == Int.max_value()
    }

    invariant every seen in 0..place {
      if @bookings[seen].booking.pile == pile and @is_waiting(@bookings[seen]) {
        minute = @bookings[seen].booking.first_minute
        first is some(found)
          and (minute > earliest_minute or (minute == earliest_minute and found <= seen))
      }
    }

    // One that was booked later only comes ahead if its first minute is earlier.
    Booking { order, first_minute, .. } = open.booking
    if first_minute > @now or open.booking.pile != pile { continue }
    if first_minute >= earliest_minute or open.set_aside is not none { continue }
    if order.kg > most_kg or not order.accepts_mixture(loose, @sieves) { continue }

    first = place
    earliest_minute = first_minute
  }

  first
}

fn Plant.set_aside(edit self, place: Size) {
  require place < @bookings.size

  // **Nobody jumps a waiting booking.** All stone that's set aside is set aside here.
  proved require @is_next(place)
  proved require @has_stone_for(@bookings[place].booking.order, @bookings[place].booking.pile)

  claim @bookings.size == old @bookings.size and keeps_bookings(@bookings, old @bookings)
  claim @differs_only_in_bookings(old self)
  claim @differs_only_on(old self, old @bookings[place].booking.pile)
  claim @bookings[place].set_aside is some(kept) and kept.minute == @now

  Booking { pile, order, .. } = @bookings[place].booking
  stone = @scoop_for(pile, order)
  @yard.set_aside(pile, stone)
  @bookings[place].set_aside = SetAside { minute: @now, kg_by_class: stone }
}
