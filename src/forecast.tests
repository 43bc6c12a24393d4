import ./order { Order }
import ./plant { Booking, BookingOutlook, Collection, FullPile, Loading, Outlook, Plan, Plant }
import ./problem { Fault, Problem }
import ./samples {
  any_stone, booked_truck, booking, chip_plant, chips, dust, fine_stone, pile, plan_of, plant_of,
  small_yard, starts, truck,
}

test "a truck waits until there's enough of its stone" {
  forecast = chip_plant(1_000_000).forecast(plan_of([truck(5, chips(15_000))], 60))
  loading = Loading { pile: 2, starts_minute: 20, ends_minute: 23, kg_by_class: [0, 15_000, 0] }
  expect forecast.trucks == [Outlook.loads(loading)]
  expect forecast.at_end.minute == 60 and forecast.at_end.trucked_kg == 15_000
}

test "trucks share the loader in order of arrival, and a tie goes by the plan's order" {
  plant = plant_of([pile(99_999, [0, 99_999, 0])], [])
  trucks = [
    truck(1, chips(10_000)),
    truck(0, chips(10_001)),
    truck(1, chips(1)),
    truck(30, chips(1)),
  ]
  expect starts(plant.forecast(plan_of(trucks, 60))) == [3, 0, 5, 30]
}

test "a truck waits for the loader to finish the one that it's filling now" {
  var plant = plant_of([pile(99_999, [0, 99_999, 0])], [])
  next = truck(0, chips(20_000))
  expect starts(plant.forecast(plan_of([truck(0, chips(30_000)), next], 60))) == [0, 6]

  _ = plant.load(0, chips(30_000))
  plant.run_until(1)
  expect starts(plant.forecast(Plan { ..plan_of([next], 60), loader_free_minute: 6 })) == [6]
}

test "a truck whose stone isn't ready doesn't hold up the next" {
  trucks = [truck(0, chips(15_000)), truck(4, chips(1500))]
  expect starts(chip_plant(1_000_000).forecast(plan_of(trucks, 60))) == [22, 4]
}

test "a truck that isn't loaded is told why" {
  var plant = plant_of([pile(99_999, [0, 30_000, 0])], [])
  plant.run_until(10)
  trucks = [
    truck(0, chips(20_000)),
    truck(11, dust(1)),
    truck(1, chips(10_000)),
    truck(1, chips(10_001)),
    truck(1, dust(1)),
  ]

  forecast = plant.forecast(plan_of(trucks, 10))
  expect starts(forecast)[0] == 10
  expect forecast.trucks[1..] == [Outlook.not_due, :queued, :too_little_stone, :no_such_stone]
}

test "a full dust pile holds up the chips until the dust is collected" {
  plant = chip_plant(2500)
  stuck = plant.forecast(plan_of([truck(0, chips(9000))], 200))
  expect stuck.trucks == [Outlook.too_little_stone]
  expect stuck.full_piles == [FullPile { pile: 3, minute: 10 }]

  freed = plant.forecast(plan_of([truck(0, chips(9000)), truck(100, dust(2500))], 200))
  expect starts(freed) == [101, 100]
}

test "a pile counts as full even if a truck draws from it in that same minute" {
  filling = chip_plant(2500).forecast(plan_of([truck(0, dust(2500))], 15))
  expect starts(filling) == [10] and filling.full_piles == [FullPile { pile: 3, minute: 10 }]

  var plant = plant_of([pile(100, [100, 0, 0])], [])
  plant.run_until(7)
  already = plant.forecast(plan_of([truck(0, dust(40))], each(7, 15)))
  expect starts(already) == [7] and already.full_piles == [FullPile { pile: 0, minute: 7 }]
}

test "rain puts dust in the chips, so a later truck can't have them" {
  plan = plan_of([truck(240, chips(15_000))], 240)
  expect starts(chip_plant(1_000_000).forecast(plan)) == [240]
  expect chip_plant(1_000_000, moisture_percent: 8).forecast(plan).trucks == [Outlook.no_such_stone]
}

test "a bad plan is refused" {
  var plant = chip_plant(10)
  plant.run_until(5)
  expect plant.forecast(plan_of([], 4)) fails Problem { subject: :plan, fault: :in_the_past }
  expect plant.forecast(Plan { ..plan_of([], 5), loader_tonnes_per_hour: 0 }) fails Problem {
    subject: :plan,
    fault: :bad_rate,
  }

  expect plant.forecast(Plan { ..plan_of([], 5), loader_free_minute: -1 }) fails Problem {
    subject: :plan,
    fault: :bad_minute,
  }

  expect plant.forecast(plan_of([truck(0, chips(1)), truck(-1, chips(1))], 5)) fails Problem {
    subject: :collection(1),
    fault: :bad_minute,
  }

  expect plant.forecast(plan_of([truck(0, chips(0))], 5)) fails Problem {
    subject: :collection(0),
    fault: :bad_weight,
  }
}

test "a booked truck takes only its own stone, and queues for the loader as any other does" {
  var plant = small_yard([10_000, 0], grading: [0, 1])
  booked = booking(1, fine_stone(8000), 0)
  plant.book(booked)

  forecast = plant.forecast(plan_of([booked_truck(8, booked), truck(7, any_stone(9000))], 20))
  loading = Loading { pile: 0, starts_minute: 9, ends_minute: 11, kg_by_class: [8000, 0] }
  expect forecast.trucks[0] == Outlook.loads(loading) and forecast.at_end.bookings == []
  expect plant.report().bookings.size == 1
}

test "a booking that no truck names stays open, and keeps its stone from an ordinary truck" {
  var plant = small_yard([10_000, 0])
  plant.book(booking(1, any_stone(8000), 0))
  forecast = plant.forecast(plan_of([truck(0, any_stone(8000))], 20))
  expect forecast.trucks == [Outlook.too_little_stone]
  expect forecast.at_end.bookings == plant.report().bookings
}

fn loading_of_4_tonnes(pile: Int, minute: Int) -> Outlook {
  :loads(Loading { pile, starts_minute: minute, ends_minute: minute + 1, kg_by_class: [4000, 0] })
}

test "a truck loads from the first pile that would do, unless a booking is waiting there" {
  var plant = small_yard([5000, 0], [6000, 0])
  plan = plan_of([truck(0, any_stone(4000)), truck(0, any_stone(4000))], 10)
  expect plant.forecast(plan).trucks
    == [loading_of_4_tonnes(pile: 0, minute: 0), loading_of_4_tonnes(pile: 1, minute: 1)]

  plant.book(booking(1, any_stone(8000), 0))
  expect plant.forecast(plan).trucks == [loading_of_4_tonnes(pile: 1, minute: 0), :spoken_for]
}

test "a booked truck isn't due until its booking's first minute, which comes before any load" {
  var plant = small_yard([10_000, 0])
  booked = booking(1, any_stone(8000), 30)
  plant.book(booked)
  expect plant.forecast(plan_of([booked_truck(0, booked)], 29)).trucks == [Outlook.not_due]
  expect starts(plant.forecast(plan_of([booked_truck(0, booked)], 40))) == [30]

  trucks = [truck(30, any_stone(5000)), booked_truck(31, booked)]
  expect starts(plant.forecast(plan_of(trucks, 40))) == [-1, 31]
}

test "a booked truck whose limits aren't met is told that there's no such stone" {
  var plant = small_yard([5000, 5000])
  booked = booking(1, fine_stone(8000), 0)
  plant.book(booked)
  plant.book(booking(2, any_stone(4000), 0))
  expect plant.forecast(plan_of([booked_truck(0, booked)], 10)).trucks == [Outlook.no_such_stone]
}

test "a booked truck's reason looks only at its own pile" {
  var plant = plant_of([pile(99_999, [0, 30_000, 0]), pile(99_999, [40_000, 40_000, 0])], [])
  bookings = [
    booking(1, chips(20_000), 0),
    booking(2, any_stone(10_001), 0),
    booking(3, any_stone(10_000), 0),
    booking(4, dust(1), 0),
  ]

  for booked in bookings { plant.book(booked) }
  trucks = bookings.map(booked => booked_truck(0, booked))
    + [truck(0, any_stone(10_000)), truck(0, chips(10_000)), truck(0, chips(10_001))]
  reasons = plant.forecast(Plan { ..plan_of(trucks, 5), loader_free_minute: 6 }).trucks
  expect reasons[..4] == [Outlook.queued, :too_little_stone, :spoken_for, :no_such_stone]
  expect reasons[4..] == [Outlook.queued, :spoken_for, :too_little_stone]
}

test "a pile with no loose stone is judged by all that's set aside there, together" {
  // Ticket 1 gets fine stone, and ticket 2 coarse.
  var plant = small_yard([1000, 0], grading: [0, 1])
  plant.book(booking(1, any_stone(1000), 0))
  plant.book(booking(2, any_stone(1000), 0))
  plan = plan_of([truck(0, fine_stone(1, percent: 50)), truck(0, fine_stone(1, percent: 51))], 1)
  expect plant.forecast(plan).trucks == [Outlook.too_little_stone, :no_such_stone]
}

test "a kilogram of loose stone decides a pile's mixture, and an empty pile has none" {
  var plant = small_yard([1000, 0], grading: [0, 1])
  expect small_yard([]).forecast(plan_of([truck(0, any_stone(1))], 0)).trucks
    == [Outlook.no_such_stone]

  plant.book(booking(1, any_stone(1000), 0))
  plant.book(booking(2, any_stone(999), 0))
  plan = plan_of([truck(0, fine_stone(1, percent: 50))], 1)
  expect plant.forecast(plan).trucks == [Outlook.no_such_stone]
}

test "a booked truck is only judged by what's set aside on its own pile" {
  var plant = plant_of([pile(99_999, [1000, 0, 0]), pile(99_999, [0, 1000, 0])], [])
  plant.book(booking(1, dust(1000), 0))
  plant.book(Booking { ..booking(2, chips(1000), 0), pile: 1 })
  late = [booking(3, dust(1), 0), booking(4, chips(1), 0)]
  for booked in late { plant.book(booked) }

  trucks = late.map(booked => booked_truck(0, booked)) + [truck(0, chips(1))]
  expect plant.forecast(plan_of(trucks, 5)).trucks
    == [Outlook.too_little_stone, :no_such_stone, :too_little_stone]
}

test "a booking that a load has just brought within its limits is next for the loader" {
  var plant = small_yard([2, 1])
  booked = booking(1, fine_stone(1), 0)
  plant.book(booked)
  trucks = [truck(0, any_stone(2)), truck(0, any_stone(1)), booked_truck(0, booked)]
  expect plant.forecast(plan_of(trucks, 0)).trucks[1..] == [Outlook.spoken_for, :queued]
  expect starts(plant.forecast(plan_of(trucks, 5))) == [0, -1, 1]
}

test "a truck has to name an open ticket for its own order, that no other truck names" {
  var plant = small_yard([10_000, 0])
  booked = booking(1, any_stone(8000), 30)
  plant.book(booked)
  good = booked_truck(0, booked)
  (first, second, fault) = each<(Collection, Collection, Fault)>(
    (good, Collection { ..good, ticket: 2 }, :not_open),
    (good, Collection { ..good, ticket: 0 }, :not_open),
    (good, good, :named_twice),
    (truck(0, any_stone(1)), Collection { ..good, order: any_stone(7000) }, :other_order),
    (truck(0, any_stone(1)), Collection { ..good, order: fine_stone(8000) }, :other_order),
  )

  expect plant.forecast(plan_of([first, second], 40)) fails Problem {
    subject: :collection(1),
    fault,
  }

  expect plant.quote(plan_of([first], 40), second) fails Problem { subject: :order, fault }
}

test "a truck has to have all of its booking's limits, but may list them in any order" {
  var plant = plant_of([pile(99_999, [0, 30_000, 0])], [])
  order = chips(100)
  plant.book(booking(1, order, 0))
  reordered = booking(1, Order { ..order, limits: order.limits.reversed() }, 0)
  expect starts(plant.forecast(plan_of([booked_truck(0, reordered)], 0))) == [0]

  looser = booking(1, Order { ..order, limits: order.limits[..1] }, 0)
  expect plant.forecast(plan_of([booked_truck(0, looser)], 0)) fails Problem {
    fault: :other_order,
    ..,
  }
}

test "a forecast says when each open booking's stone is set aside, in the order booked" {
  var plant = small_yard([10_000, 0], grading: [1, 0])
  second = booking(2, any_stone(12_000), 2)
  plant.book(booking(1, any_stone(20_000), 0))
  plant.book(second)
  plant.run_until(5)
  plant.book(booking(3, any_stone(5000), 0))

  // A booking is still listed if its truck collects it meanwhile.
  trucks = each(List<Collection>(), [booked_truck(25, second)])
  expect plant.forecast(plan_of(trucks, 40)).bookings
    == [set_aside(1, 10), set_aside(2, 22), set_aside(3, 27)]
  expect plant.forecast(plan_of(trucks, 26)).bookings[2] == set_aside(3, none)

  plant.cancel(1)
  plant.run_until(6)
  expect plant.forecast(plan_of(trucks, 40)).bookings == [set_aside(2, 5), set_aside(3, 7)]
}

fn set_aside(ticket: Int, minute: Int?) -> BookingOutlook {
  BookingOutlook { ticket, set_aside_minute: minute }
}
