import ./problem { Fault, Problem, Subject }
import ./samples { any_stone, booking, cone, lone_pile, pile, plant_of }

fn open_tickets(plant: Plant) -> List<Int> {
  plant.report().bookings.map(open => open.booking.ticket)
}

test "a report lists the open bookings in the order booked, and a minute that has passed is now" {
  var plant = lone_pile([0, 0])
  plant.run_until(5)
  plant.book(booking(7, any_stone(10), 30))
  plant.book(booking(3, any_stone(20), 0))
  expect plant.report().bookings.map(open => open.booking)
    == [booking(7, any_stone(10), 30), booking(3, any_stone(20), 5)]
}

test "cancelling frees a ticket's number, and leaves the others in order" {
  var plant = lone_pile([10_000, 0])
  for ticket in 1..=3 { plant.book(booking(ticket, any_stone(8000), 30)) }
  plant.cancel(1)
  expect open_tickets(plant) == [2, 3]

  plant.book(booking(1, any_stone(100_000), 30))
  expect open_tickets(plant) == [2, 3, 1]
}

test "a bad booking is refused, and changes nothing" {
  var plant = lone_pile([10_000, 0])
  plant.book(booking(1, any_stone(8000), 30))
  before = plant.report()
  good = booking(2, any_stone(1), 0)
  (bad, subject, fault) = each<(Booking, Subject, Fault)>(
    (Booking { ..good, ticket: 1 }, :ticket(1), :already_open),
    (Booking { ..good, ticket: 0 }, :ticket(0), :bad_ticket),
    (Booking { ..good, ticket: -1 }, :ticket(-1), :bad_ticket),
    (Booking { ..good, pile: -1 }, :station(-1), :not_a_pile),
    (Booking { ..good, pile: 1 }, :station(1), :not_a_pile),
    (Booking { ..good, order: any_stone(0) }, :order, :bad_weight),
    (Booking { ..good, order: any_stone(100_001) }, :ticket(2), :over_capacity),
    (Booking { ..good, first_minute: -1 }, :ticket(2), :bad_minute),
    (Booking { ..good, first_minute: 1_000_000_001 }, :ticket(2), :bad_minute),
  )

  expect plant.book(bad) fails Problem { subject, fault }
  expect plant.report() == before
}

test "a machine can't be booked" {
  var plant = plant_of([:crusher(cone(1)), pile(100)], [])
  expect plant.book(booking(1, any_stone(1), 0)) fails Problem {
    subject: :station(0),
    fault: :not_a_pile,
  }
}

test "a ticket that isn't open can't be cancelled" {
  var plant = lone_pile([10_000, 0])
  plant.book(booking(1, any_stone(8000), 30))
  expect plant.cancel(2) fails Problem { subject: :ticket(2), fault: :not_open }
  expect open_tickets(plant) == [1]
}
