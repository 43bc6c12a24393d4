import ./samples { cone, deck, dry_feed, pile, plant_of, sieve_microns, weights }

// A crusher, and then a screen that sends dust to station 3 and the rest to station 2.
fn crush_and_screen(dust_capacity: Int, feeds: [FeedSpec]) -> Plant {
  plant_of(
    [
      :crusher(cone(1)),
      :screen(deck(4000, over: 2, under: 3)),
      pile(1_000_000),
      pile(dust_capacity),
    ],
    feeds,
  )
}

test "rock is crushed and sieved onto the piles" {
  var plant = crush_and_screen(1_000_000, [dry_feed(0, 60)])
  plant.run_until(10)

  now = plant.report()
  expect now.minute == 10 and now.fed_kg == 10_000 and weights(plant) == [0, 0, 8000, 2000]
  expect now.stations[2].kg_by_class == [0, 6000, 2000]
  expect now.stations[3].kg_by_class == [2000, 0, 0]
}

test "a machine works no faster than its rate" {
  var plant = crush_and_screen(1_000_000, [dry_feed(0, 600)])
  plant.run_until(10)
  expect weights(plant) == [2000, 0, 16_000, 4000]
}

test "a full pile stops the screen, then the crusher, then the feed" {
  var plant = crush_and_screen(1100, [dry_feed(0, 60)])
  plant.run_until(60)

  now = plant.report()
  expect weights(plant) == [4000, 4000, 4400, 1100] and now.fed_kg == 13_500
  expect now.stations.map(station => station.is_full) == [true, true, false, true]
  expect now.stations.map(station => station.is_stopped) == [true, true, false, false]
}

test "wet feed clogs a working screen, and dust ends up in the product until it's cleaned" {
  wet = FeedSpec { ..dry_feed(0, 60), moisture_percent: 8 }
  var plant =
    crush_and_screen(1_000_000, [wet, FeedSpec { ..wet, from_minute: 60, tonnes_per_hour: 0 }])
  plant.run_until(300)
  expect plant.report().stations[1].clogged_percent == 50

  // Of 12 tonnes of dust, about a quarter met a blocked hole.
  dust = plant.report().stations[2].kg_by_class[0]
  expect dust == 2950

  plant.clean_screen(1)
  plant.set_feeds([dry_feed(300, 60)])
  plant.run_until(360)
  expect plant.report().stations[2].kg_by_class[0] == dust
}

test "opening stock counts as fed in" {
  plant = plant_of([pile(100, [1, 2, 3]), pile(100)], [])
  expect plant.report().fed_kg == 6 and weights(plant) == [6, 0]
}

test "a refusal says what it's about" {
  expect Plant.new(Layout { sieve_microns, stations: [], feed_into: 0 }, 0) fails Problem {
    subject: :plant,
    fault: :bad_feed_point,
  }

  expect plant_of([pile(1), :crusher(cone(7))], []) fails Problem {
    subject: :station(1),
    fault: :bad_outlet,
  }

  var plant = crush_and_screen(10, [])
  plant.run_until(5)
  expect plant.run_until(4) fails Problem { subject: :plant, fault: :in_the_past }
  expect plant.run_until(Int.max_value()) fails Problem { subject: :plant, fault: :bad_minute }
  expect plant.clean_screen(each(-1, 0, 2, 4)) fails Problem { fault: :not_a_screen, .. }
}
