import ./order { Limit, Order }
import ./problem { Fault, Problem }
import ./samples { chips, cone, dry_feed, pile, plant_of, small_yard, weights }

test "a pile is offered up to the very edge of each limit" {
  plant = plant_of(
    [
      pile(99_999, [1000, 8500, 500]),  // It's on both limits.
      pile(99_999, [1001, 8499, 500]),  // It has a kilogram too much dust.
      pile(99_999, [1000, 8499, 501]),  // It has a kilogram too much oversize.
      pile(99_999, [0, 9999, 0]),       // It's a kilogram short.
      pile(99_999),
      pile(99_999, [0, 50_000, 0]),
    ],
    [],
  )

  expect plant.offers(chips(10_000)) == [0, 5]
  expect plant.offers(Order { kg: 1, limits: [] }) == [0, 1, 2, 3, 5]
}

test "stone in a machine is never offered" {
  var plant = plant_of([:crusher(cone(1)), pile(1)], [dry_feed(0, 60)])
  plant.run_until(10)
  expect weights(plant)[0] == 4000 and plant.offers(Order { kg: 10, limits: [] }) == []
}

test "a truck takes the pile's own mixture" {
  var plant = plant_of([pile(99_999, [1000, 8500, 500])], [])
  expect plant.load(0, chips(2000)) == [200, 1700, 100]

  now = plant.report()
  expect now.stations[0].kg_by_class == [800, 6800, 400] and now.trucked_kg == 2000
}

test "rounding a load can tip a pile that's exactly on a limit, but not in whole hundreds" {
  limits = [Limit { sieve_microns: 10_000, min_percent_passing: 0, max_percent_passing: 15 }]
  (kg, taken, offered) =
    each<(Int, List<Int>, List<Int>)>((19_643, [2946, 16_697], []), (19_600, [2940, 16_660], [0]))
  var plant = small_yard([15_000, 85_000])
  expect plant.load(0, Order { kg, limits }) == taken
  expect plant.offers(Order { kg: 20_000, limits }) == offered
}

test "a load that isn't offered is refused" {
  var plant = plant_of([pile(99_999, [5000, 5000, 0])], [])
  at = each(-1, 0, 1)
  expect plant.load(at, chips(10)) fails Problem { subject: :station(at), fault: :not_offered }
  expect weights(plant) == [10_000]
}

fn order_with(sieve_microns: Int, least: Int, most: Int) -> Order {
  Order {
    kg: 1,
    limits: [Limit { sieve_microns, min_percent_passing: least, max_percent_passing: most }],
  }
}

test "a bad order is refused" {
  var plant = plant_of([pile(10, [1, 1, 1])], [])
  (order, fault) = each(
    (chips(0), Fault.bad_weight),
    (chips(Int.max_value()), Fault.bad_weight),
    (order_with(5000, 0, 100), Fault.unknown_sieve),
    (order_with(4000, -1, 100), Fault.bad_percent),
    (order_with(4000, 0, 101), Fault.bad_percent),
    (order_with(4000, 51, 50), Fault.crossed_limit),
  )

  expect plant.offers(order) fails Problem { subject: :order, fault }
  expect plant.load(0, order) fails Problem { subject: :order, fault }
}
