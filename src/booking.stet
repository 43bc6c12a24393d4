part of plant

// Asks for an order's stone to be set aside on one pile, until its truck collects it.
pub data Booking {
  // The office's number for it, from 1 up. No two open bookings have the same one.
  ticket: Int,
  pile: Int,
  order: Order,
  // The first minute at which its stone may be set aside. A minute that has passed means now.
  first_minute: Int,
}

// A booking that hasn't been collected or cancelled.
pub data OpenBooking { booking: Booking }

// Opens a booking.
export fn Plant.book(edit self, booking: Booking) fails Problem {
  Booking { ticket, pile, order, first_minute } = booking
  subject = Subject.ticket(ticket)
  if ticket < 1 { fail Problem { subject, fault: :bad_ticket } }
  if @find_booking(ticket) is not none { fail Problem { subject, fault: :already_open } }
  if not (0 <= pile < @stations.size and @stations[pile].role is :pile) {
    fail Problem { subject: :station(pile), fault: :not_a_pile }
  }

  checking(:order, () => order.check(@sieves))
  minute = checking(subject, () => checked_minute(first_minute))
  if order.kg > @stations[pile].capacity { fail Problem { subject, fault: :over_capacity } }

  @bookings.push(OpenBooking { booking: Booking { ..booking, first_minute: max(minute, @now) } })
}

// Closes a booking.
export fn Plant.cancel(edit self, ticket: Int) fails Problem {
  place = @find_booking(ticket) else fail Problem { subject: :ticket(ticket), fault: :not_open }
  @bookings.remove(place)
}

// Returns a ticket's place among the open bookings.
fn Plant.find_booking(self, ticket: Int) -> Size? {
  @bookings.find_where(open => open.booking.ticket == ticket)
}
