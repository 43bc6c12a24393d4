import ./problem { Fault, Problem, Subject }
import ./samples {
  any_stone, booked_truck, booking, cone, fine_stone, pile, plan_of, plant_of, small_yard,
}

// The small yard's piles.
const a = 0
const b = 1

fn loose_stone(plant: Plant) -> List<List<Int>> {
  plant.report().stations.map(station => station.loose_kg_by_class)
}

fn booking_on_b(ticket: Int, order: Order) -> Booking {
  Booking { ..booking(ticket, order, 0), pile: b }
}

test "a move takes the first pile's own mixture, and mixes it into the second" {
  var plant = small_yard([6000, 2000], [0, 2000])
  expect plant.move(a, b, 4000) == [3000, 1000]
  expect loose_stone(plant) == [[3000, 1000], [3000, 3000]]
  expect plant.offers(fine_stone(6000, percent: 50)) == [b]

  now = plant.report()
  expect now.minute == 0 and now.fed_kg == 10_000 and now.trucked_kg == 0
}

test "stone that's set aside can't be moved" {
  var plant = small_yard([10_000, 0])
  plant.book(booking(1, any_stone(8000), 0))
  expect plant.move(a, b, 2001) fails Problem { subject: :station(a), fault: :over_loose }
  expect plant.move(a, b, 2000) == [2000, 0]
  expect plant.collect(1) == [8000, 0]
}

test "the second pile serves its bookings at once" {
  var plant = small_yard([10_000, 0], [3000, 0])
  plant.book(booking_on_b(1, any_stone(5000)))
  expect plant.report().bookings[0].set_aside is none

  expect plant.move(a, b, 4000) == [4000, 0]
  expect plant.report().bookings[0].set_aside == SetAside { minute: 0, kg_by_class: [5000, 0] }
  expect loose_stone(plant)[b] == [2000, 0]
}

test "the first pile isn't served until the next minute" {
  var plant = small_yard([2, 1])
  plant.book(booking(1, fine_stone(1), 0))

  // Rounding takes the only coarse kilogram, which leaves just what the booking wants.
  expect plant.move(a, b, 2) == [1, 1]
  expect plant.report().bookings[0].set_aside is none
  expect plant.move(a, b, 1) fails Problem { subject: :station(a), fault: :spoken_for }

  plant.run_until(1)
  expect plant.report().bookings[0].set_aside == SetAside { minute: 1, kg_by_class: [1, 0] }
}

test "a bad move is refused, and changes nothing" {
  var plant = small_yard([20_000, 0], [3000, 0])
  before = plant.report()
  (from, into, kg, subject, fault) = each<(Int, Int, Int, Subject, Fault)>(
    (a, b, 7001, :station(b), :no_room),
    (b, a, 3001, :station(b), :over_loose),
    (a, b, 0, :move, :bad_weight),
    (a, b, -1, :move, :bad_weight),
    (a, b, 3_000_000_001, :move, :bad_weight),
    (a, a, 1, :move, :same_pile),
    (a, 2, 1, :station(2), :not_a_pile),
    (-1, b, 1, :station(-1), :not_a_pile),
  )

  expect plant.move(from, into, kg) fails Problem { subject, fault }
  expect plant.report() == before

  expect plant.move(a, b, 7000) == [7000, 0]
  expect plant.report().stations[b].is_full
}

test "stone can't be moved to or from a machine" {
  var plant = plant_of([:crusher(cone(1)), pile(100, [50, 0, 0])], [])
  (from, into) = each((0, 1), (1, 0))
  expect plant.move(from, into, 1) fails Problem { subject: :station(0), fault: :not_a_pile }
}

test "stone that's set aside on the second pile takes up room, and nothing mixes with it" {
  var plant = small_yard([0, 20_000], [8000, 0])
  plant.book(booking_on_b(1, fine_stone(8000)))
  expect plant.move(a, b, 2001) fails Problem { subject: :station(b), fault: :no_room }
  expect plant.move(a, b, 2000) == [0, 2000]
  expect plant.collect(1) == [8000, 0]
}

test "a move doesn't jump a booking that's waiting on the first pile" {
  var plant = small_yard([5000, 0])
  plant.book(booking(1, any_stone(8000), 0))
  before = plant.report()
  expect plant.move(a, b, 1) fails Problem { subject: :station(a), fault: :spoken_for }
  expect plant.report() == before

  plant.cancel(1)
  expect plant.move(a, b, 5000) == [5000, 0]
}

test "a booking that isn't waiting doesn't keep stone from being moved" {
  var plant = small_yard([5000, 5000])
  (not_due, spoiled) = (booking(1, any_stone(8000), 1), booking(1, fine_stone(8000), 0))
  plant.book(each(not_due, spoiled))
  expect plant.move(a, b, 10_000) == [5000, 5000]
}

test "a move may spoil a booking's pile, and others can then have its stone" {
  var plant = small_yard([5000, 0], [0, 1000])
  booked = booking(1, fine_stone(8000), 0)
  plant.book(booked)
  expect plant.offers(any_stone(5000)) == []

  expect plant.move(b, a, 1000) == [0, 1000]
  expect plant.offers(any_stone(5000)) == [a]
  expect plant.report().bookings == [OpenBooking { booking: booked }]
  expect plant.forecast(plan_of([booked_truck(0, booked)], 10)).trucks == [Outlook.no_such_stone]
}

test "a move that's wrong in several ways is refused for the first" {
  var plant = small_yard([5000, 0], [8000, 0])
  plant.book(booking(1, any_stone(8000), 0))
  expect plant.move(a, a, 0) fails Problem { subject: :move, fault: :same_pile }
  expect plant.move(a, b, 0) fails Problem { subject: :move, fault: :bad_weight }
  expect plant.move(a, b, 5001) fails Problem { subject: :station(a), fault: :over_loose }
  expect plant.move(a, b, 2001) fails Problem { subject: :station(b), fault: :no_room }
  expect plant.move(a, b, 2000) fails Problem { subject: :station(a), fault: :spoken_for }
}
