import ./feed { FeedSpec }
import ./plant { Booking, Buildup, Outlook, Plan, Quote }
import ./problem { Fault, Problem, Subject }
import ./samples {
  any_stone, booked_truck, booking, chip_plant, chips, dry_feed, dust, fine_stone, pile, plan_of,
  plant_of, small_yard, truck,
}

fn start_of(quote: Quote) -> Int? {
  if quote.outlook is :loads(loading) { loading.starts_minute } else { none }
}

fn dust_gain(kg: Int, is_full: Bool) -> Buildup {
  Buildup { pile: 3, gained_kg: kg, gained_kg_by_class: [kg, 0, 0], is_full }
}

test "a quote says when the stone is ready, and what piles up meanwhile" {
  var plant = chip_plant(1_000_000)
  plant.run_until(4)
  quote = plant.quote(plan_of([], 600), truck(4, chips(15_000)))
  expect start_of(quote) == 20 and quote.delayed == []
  expect quote.alongside == [dust_gain(4000, is_full: false)]
}

test "stone that's ready now has nothing alongside it" {
  var plant = chip_plant(1_000_000)
  plant.run_until(20)
  quote = plant.quote(plan_of([], 600), truck(20, chips(15_000)))
  expect start_of(quote) == 20 and quote.alongside == []
}

test "stone that an expected truck takes is neither promised again nor counted as unwanted" {
  plan = plan_of([truck(0, chips(7500)), truck(0, dust(4000))], 600)
  quote = chip_plant(1_000_000).quote(plan, truck(0, chips(15_000)))
  expect start_of(quote) == 30 and quote.delayed == []
  expect quote.alongside == [dust_gain(3500, is_full: false)]
}

test "what a truck leaves on its own pile isn't unwanted, even if it's outside the limits" {
  plant = plant_of([pile(99_999)], [FeedSpec { ..dry_feed(0, 60), grading: [1, 9, 0] }])
  plan = plan_of([], 1)
  enquiry = truck(0, chips(994))

  // The pile was just on the limit for dust, and rounding leaves its last six kilograms over it.
  expect plant.forecast(plan_of([enquiry], 1)).at_end.stations[0].kg_by_class == [1, 5, 0]
  quote = plant.quote(plan, enquiry)
  expect start_of(quote) == 1 and quote.alongside == []
}

test "a size that expected trucks take faster than it's made shows as a loss" {
  plant = plant_of([pile(99_999, [1000, 0, 0]), pile(99_999, [0, 500, 0])], [dry_feed(0, 60)])
  quote = plant.quote(plan_of([truck(0, dust(800))], 60), truck(5, chips(500)))
  expect quote.alongside
    == [Buildup { pile: 0, gained_kg: 4200, gained_kg_by_class: [-800, 0, 5000], is_full: false }]
}

test "a quote names the expected trucks that it would hold up" {
  plant = chip_plant(1_000_000)
  plan = plan_of([truck(5, dust(100)), truck(25, chips(15_000))], each(39, 600))
  expect plant.quote(plan, truck(0, chips(15_000))).delayed == [1]
  expect plant.quote(plan, truck(26, chips(15_000))).delayed == []
}

test "a quote that can't be met shows the full pile that's in its way" {
  quote = chip_plant(2500).quote(plan_of([], 600), truck(0, chips(15_000)))
  expect quote.outlook == Outlook.too_little_stone
  expect quote.alongside == [dust_gain(2500, is_full: true)]
}

test "a bad enquiry is refused" {
  expect chip_plant(10).quote(plan_of([], 5), truck(0, chips(-1))) fails Problem {
    subject: :order,
    fault: :bad_weight,
  }
}

test "a quote checks its own truck before the plan" {
  plan = Plan { ..plan_of([], 10), loader_tonnes_per_hour: 0 }
  (kg, subject, fault) =
    each<(Int, Subject, Fault)>((0, :order, :bad_weight), (1, :plan, :bad_rate))
  expect small_yard([]).quote(plan, truck(0, any_stone(kg))) fails Problem { subject, fault }
}

test "a quote says that it would hold up a booked truck whose first minute hasn't come" {
  var plant = small_yard([10_000, 0])
  booked = booking(1, any_stone(8000), 30)
  plant.book(booked)
  quote = plant.quote(plan_of([booked_truck(0, booked)], 40), truck(0, any_stone(5000)))
  expect start_of(quote) == 0 and quote.delayed == [0]
}

test "a quote's truck may name a ticket" {
  var plant = chip_plant(1_000_000)
  booked = Booking { ..booking(1, chips(15_000), 0), pile: 2 }
  plant.book(booked)
  quote = plant.quote(plan_of([truck(0, chips(750))], 600), booked_truck(0, booked))
  expect start_of(quote) == 20 and quote.delayed == [0]
  expect quote.alongside == [dust_gain(5000, is_full: false)]
}

test "an order's own stone isn't unwanted when it's spoken for, but other stone is" {
  var plant = chip_plant(1_000_000)
  plant.book(Booking { ..booking(1, chips(15_000), 0), pile: 2 })
  plant.book(Booking { ..booking(2, dust(2000), 0), pile: 3 })
  quote = plant.quote(plan_of([], 10), truck(0, chips(1000)))
  expect quote.outlook == Outlook.spoken_for
  expect quote.alongside == [dust_gain(2500, is_full: false)]
}

test "a booked truck's own pile isn't unwanted, whatever its loose stone is like" {
  var plant = small_yard([10_000, 0], grading: [0, 1])
  booked = booking(1, fine_stone(8000), 0)
  plant.book(booked)
  quote = plant.quote(Plan { ..plan_of([], 10), loader_free_minute: 11 }, booked_truck(0, booked))
  expect quote.outlook == Outlook.queued and quote.alongside == []
}

test "a quote lists the bookings that it delays in the order booked, and no others" {
  var plant = small_yard([10_000, 0], grading: [1, 0])
  plant.book(booking(5, any_stone(1000), 0))
  plant.book(booking(9, any_stone(10_000), 12))
  plant.book(booking(3, any_stone(12_000), 5))
  plant.book(booking(4, any_stone(1000), 30))
  plant.book(booking(1, any_stone(90_000), 31))

  // Tickets 3 and 9 are put back from minutes 5 and 13 to minutes 8 and 18.
  (until, tickets) =
    each<(Int, List<Int>)>((4, []), (5, [3]), (12, [3]), (13, [9, 3]), (40, [9, 3]))
  quote = plant.quote(plan_of([], until), truck(0, any_stone(5000)))
  expect start_of(quote) == 0 and quote.delayed == [] and quote.delayed_tickets == tickets
}

test "a booking whose stone would come sooner isn't listed" {
  // The truck clears away the coarse stone that spoils the pile.
  var plant = small_yard([0, 1000], grading: [1, 0])
  plant.book(booking(1, fine_stone(2000), 0))
  enquiry = truck(0, any_stone(1000))
  expect plant.forecast(plan_of([], 20)).bookings[0].set_aside_minute == 9
  expect plant.forecast(plan_of([enquiry], 20)).bookings[0].set_aside_minute == 2
  expect plant.quote(plan_of([], each(5, 20)), enquiry).delayed_tickets == []
}
