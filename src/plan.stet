// What the office expects, and which plans are accepted.

part of plant

// A truck that the office expects.
pub data Collection {
  // This also sets its place in the queue. A minute that has passed means that it's waiting now,
  // ahead of every truck that came after that minute. So an enquiry should give the current minute.
  arrives_minute: Int,
  order: Order,
  // The open booking that it collects, which has to be for the same order. An ordinary truck has
  // none.
  ticket: Int? = none,
}

// What the office expects from now on.
pub data Plan {
  // These can be in any order. Leave out the trucks that have been loaded.
  collections: List<Collection>,
  // There's one loader, which fills one truck at a time.
  loader_tonnes_per_hour: Int,
  // The last minute at which a truck can start loading.
  until_minute: Int,
  // When the loader finishes the truck that it's filling, if `load` has already taken that stone. A
  // minute that has passed, such as 0, means that it's free now.
  loader_free_minute: Int = 0,
}

spec fn Collection.is_valid(self, sieves: Sieves) -> Bool {
  0 <= @arrives_minute <= last_minute and @order.is_valid(sieves)
}

// Whether any ticket that a truck names is open, for the same order.
spec fn Plant.is_booked_for(self, truck: Collection) -> Bool {
  if truck.ticket is some(ticket) {
    any open in @bookings {
      open.booking.ticket == ticket and open.booking.order.is_like(truck.order)
    }
  }
}

// Whether a truck can join the `others` in a plan.
spec fn Plant.can_expect(self, truck: Collection, others: [Collection]) -> Bool {
  truck.is_valid(@sieves)
    and @is_booked_for(truck)
    and every other in others { truck.ticket is none or other.ticket != truck.ticket }
}

// Whether no two trucks name the same ticket.
spec fn have_own_bookings(trucks: [Collection]) -> Bool {
  every later in 0..trucks.size {
    every earlier in 0..later {
      trucks[later].ticket is none or trucks[earlier].ticket != trucks[later].ticket
    }
  }
}

spec fn Plant.can_play(self, plan: Plan) -> Bool {
  @now <= plan.until_minute <= last_minute
    and 0 <= plan.loader_free_minute <= last_minute
    and TonnesPerHour.of(plan.loader_tonnes_per_hour) is some(rate)
    and rate >= 1
    and have_own_bookings(plan.collections)
    and every truck in plan.collections { truck.is_valid(@sieves) and @is_booked_for(truck) }
}

fn Plant.check_truck(self, truck: Collection, others: [Collection]) fails Fault {
  claim succeeds == @can_expect(truck, others)

  _ = checked_minute(truck.arrives_minute)
  truck.order.check(@sieves)
  ticket = truck.ticket else return
  place = @find_booking(ticket) else fail :not_open
  if others.any(other => other.ticket == ticket) { fail :named_twice }
  if not @bookings[place].booking.order.is_same_as(truck.order) { fail :other_order }
}
