import ./problem { Fault, Problem, Subject }
import ./samples { any_stone, booking, cone, dust, fine_stone, pile, plant_of, small_yard }

fn open_tickets(plant: Plant) -> List<Int> {
  plant.report().bookings.map(open => open.booking.ticket)
}

test "a report lists the open bookings in the order booked, and a minute that has passed is now" {
  var plant = small_yard([0, 0])
  plant.run_until(5)
  plant.book(booking(7, any_stone(10), 30))
  plant.book(booking(3, any_stone(20), 0))
  expect plant.report().bookings.map(open => open.booking)
    == [booking(7, any_stone(10), 30), booking(3, any_stone(20), 5)]
}

test "cancelling frees a ticket's number, and leaves the others in order" {
  var plant = small_yard([10_000, 0])
  for ticket in 1..=3 { plant.book(booking(ticket, any_stone(8000), 30)) }
  plant.cancel(1)
  expect open_tickets(plant) == [2, 3]

  plant.book(booking(1, any_stone(100_000), 30))
  expect open_tickets(plant) == [2, 3, 1]
}

test "a bad booking is refused, and changes nothing" {
  var plant = small_yard([10_000, 0])
  plant.book(booking(1, any_stone(8000), 30))
  before = plant.report()
  good = booking(2, any_stone(1), 0)
  (bad, subject, fault) = each<(Booking, Subject, Fault)>(
    (Booking { ..good, ticket: 1 }, :ticket(1), :already_open),
    (Booking { ..good, ticket: 0 }, :ticket(0), :bad_ticket),
    (Booking { ..good, ticket: -1 }, :ticket(-1), :bad_ticket),
    (Booking { ..good, pile: -1 }, :station(-1), :not_a_pile),
    (Booking { ..good, pile: 2 }, :station(2), :not_a_pile),
    (Booking { ..good, order: any_stone(0) }, :order, :bad_weight),
    (Booking { ..good, order: any_stone(100_001) }, :ticket(2), :over_capacity),
    (Booking { ..good, first_minute: -1 }, :ticket(2), :bad_minute),
    (Booking { ..good, first_minute: 1_000_000_001 }, :ticket(2), :bad_minute),
  )

  expect plant.book(bad) fails Problem { subject, fault }
  expect plant.report() == before
}

test "a machine can't be booked" {
  var plant = plant_of([:crusher(cone(1)), pile(100)], [])
  expect plant.book(booking(1, any_stone(1), 0)) fails Problem {
    subject: :station(0),
    fault: :not_a_pile,
  }
}

test "a ticket that isn't open can't be cancelled" {
  var plant = small_yard([10_000, 0])
  plant.book(booking(1, any_stone(8000), 30))
  expect plant.cancel(2) fails Problem { subject: :ticket(2), fault: :not_open }
  expect open_tickets(plant) == [1]
}

// Returns when each open booking's stone was set aside, or -1 if it hasn't been.
fn set_aside_minutes(plant: Plant) -> List<Int> {
  plant.report().bookings.map(open => open.set_aside?.minute else -1)
}

// At minute 8, it has 8 t of fine stone set aside as ticket 1, and has been buried in coarse.
fn buried_booking() -> Plant {
  var plant = small_yard([10_000, 0], grading: [0, 1])
  plant.book(booking(1, fine_stone(8000), 0))
  expect set_aside_minutes(plant) == [0]

  plant.run_until(8)
  plant
}

test "stone that's set aside is part of the pile, and only the rest is offered or loaded" {
  var plant = buried_booking()
  now = plant.report()
  expect now.stations[0].kg == 18_000 and now.stations[0].kg_by_class == [10_000, 8000]
  expect now.stations[0].loose_kg_by_class == [2000, 8000]
  expect now.bookings[0].set_aside == SetAside { minute: 0, kg_by_class: [8000, 0] }

  expect plant.offers(any_stone(10_000)) == [0] and plant.offers(any_stone(10_001)) == []
  expect plant.offers(fine_stone(1000, percent: 50)) == []
  expect plant.load(0, any_stone(10_001)) fails Problem { fault: :not_offered, .. }
  expect plant.load(0, any_stone(5000)) == [1000, 4000]
}

test "cancelling makes the stone loose again" {
  var plant = buried_booking()
  plant.cancel(1)
  expect plant.report().stations[0].loose_kg_by_class == [10_000, 8000]
  expect plant.offers(fine_stone(1000, percent: 50)) == [0]
}

// At minute 5, it has 15 t of fine stone, and three bookings that are waiting.
fn three_in_line() -> Plant {
  var plant = small_yard([10_000, 0], grading: [1, 0])
  plant.book(booking(1, any_stone(20_000), 0))
  plant.book(booking(2, any_stone(12_000), 2))
  plant.run_until(5)
  plant.book(booking(3, any_stone(5000), 0))
  plant
}

test "a booking that there's too little for holds up those behind it, and every ordinary load" {
  var plant = three_in_line()
  before = plant.report()
  expect plant.offers(any_stone(1)) == []
  expect plant.load(0, any_stone(1)) fails Problem { subject: :station(0), fault: :spoken_for }
  expect plant.report() == before

  plant.run_until(40)
  expect set_aside_minutes(plant) == [10, 22, 27]
}

test "cancelling a booking serves those behind it at once" {
  var plant = three_in_line()
  plant.cancel(1)
  expect set_aside_minutes(plant) == [5, -1]

  plant.run_until(40)
  expect set_aside_minutes(plant) == [5, 7]
}

test "a pile serves by first minute, and then in the order booked" {
  var plant = small_yard([0, 0], grading: [1, 0])
  for (ticket, minute) in [(9, 3), (8, 2), (7, 3), (6, 2)] {
    plant.book(booking(ticket, any_stone(5000), minute))
  }

  plant.run_until(20)
  expect set_aside_minutes(plant) == [15, 5, 20, 10]
}

test "a booking whose limits aren't met is passed over" {
  var plant = small_yard([5000, 5000])
  plant.book(booking(1, fine_stone(8000), 0))
  plant.book(booking(2, any_stone(4000), 0))
  expect plant.report().bookings.map(open => open.set_aside)
    == [none, SetAside { minute: 0, kg_by_class: [2000, 2000] }]
  expect plant.offers(any_stone(6000)) == [0]
}

test "a booking is only waiting if the pile could hold it beside what's set aside" {
  var plant = small_yard([70_000, 0])
  plant.book(booking(1, any_stone(60_000), 0))
  kg = each(40_000, 40_001)
  plant.book(booking(2, any_stone(kg), 0))
  expect plant.offers(any_stone(10_000)).is_empty() == (kg == 40_000)
}

test "a booking that's passed over keeps its place, even if rounding is what ends its wait" {
  var plant = small_yard([2, 1])
  kg = each(1, 2)
  plant.book(booking(1, fine_stone(kg), 1))
  plant.book(booking(2, any_stone(2), 1))
  plant.book(booking(3, any_stone(1), 1))

  // Ticket 2 takes the only coarse kilogram, so the last one is for ticket 1, and not for ticket 3.
  plant.run_until(1)
  expect set_aside_minutes(plant) == [if kg == 1 { 1 } else { -1 }, 1, -1]
}

test "a load doesn't serve its pile, and nor does a booking on another" {
  var plant = plant_of([pile(9, [2, 1, 0]), pile(9)], [])
  plant.book(booking(1, dust(1), 0))
  expect plant.load(0, any_stone(2)) == [1, 1, 0]
  plant.book(Booking { ..booking(2, dust(1), 0), pile: 1 })
  plant.cancel(2)
  plant.run_until(0)
  expect set_aside_minutes(plant) == [-1] and plant.offers(any_stone(1)) == []

  plant.run_until(1)
  expect set_aside_minutes(plant) == [1]
}

test "collecting gives the stone that was set aside, whatever the loose stone is like by then" {
  var plant = buried_booking()
  expect plant.collect(1) == [8000, 0]

  now = plant.report()
  expect now.trucked_kg == 8000 and now.bookings == []
  expect now.stations[0].kg_by_class == [2000, 8000]
  expect now.stations[0].loose_kg_by_class == [2000, 8000]
  expect plant.collect(1) fails Problem { subject: :ticket(1), fault: :not_open }
  expect plant.report() == now
}

test "a ticket can't be collected until its stone is set aside" {
  var plant = small_yard([10_000, 0])
  plant.book(booking(1, any_stone(8000), 30))
  before = plant.report()
  expect plant.collect(1) fails Problem { subject: :ticket(1), fault: :not_set_aside }
  expect plant.report() == before

  plant.run_until(30)
  expect plant.collect(1) == [8000, 0]
}

test "a ticket can be collected while another booking is waiting on its pile" {
  var plant = three_in_line()
  plant.run_until(12)
  expect plant.collect(1) == [20_000, 0] and open_tickets(plant) == [2, 3]
}

test "stone that's set aside fills its pile, and the feed starts again once it's collected" {
  var plant = small_yard([99_000, 0], grading: [0, 1])
  plant.book(booking(1, any_stone(100_000), 0))
  plant.run_until(10)
  expect plant.report().fed_kg == 100_000 and plant.report().stations[0].is_full

  expect plant.collect(1) == [99_000, 1000]
  plant.run_until(12)
  expect plant.report().stations[0].kg_by_class == [0, 2000]
}
