import ./layout { CrusherSpec, ScreenSpec, StationSpec }
import ./samples { cone, deck, dry_feed, dust, pile, plant_of, sieve_microns, weights }

// A crusher, and then a screen that sends dust to station 3 and the rest to station 2.
fn crush_and_screen(dust_capacity: Int, feeds: [FeedSpec]) -> Plant {
  plant_of(
    [
      :crusher(cone(1)),
      :screen(deck(4000, over: 2, under: 3)),
      pile(1_000_000),
      pile(dust_capacity),
    ],
    feeds,
  )
}

test "rock is crushed and sieved onto the piles" {
  var plant = crush_and_screen(1_000_000, [dry_feed(0, 60)])
  plant.run_until(10)

  now = plant.report()
  expect now.minute == 10 and now.fed_kg == 10_000 and weights(plant) == [0, 0, 8000, 2000]
  expect now.stations[2].kg_by_class == [0, 6000, 2000]
  expect now.stations[3].kg_by_class == [2000, 0, 0]
}

test "a machine works no faster than its rate" {
  var plant = crush_and_screen(1_000_000, [dry_feed(0, 600)])
  plant.run_until(10)
  expect weights(plant) == [2000, 0, 16_000, 4000]
}

test "a full pile stops the screen, then the crusher, then the feed" {
  var plant = crush_and_screen(1100, [dry_feed(0, 60)])
  plant.run_until(60)

  now = plant.report()
  expect weights(plant) == [4000, 4000, 4400, 1100] and now.fed_kg == 13_500
  expect now.stations.map(station => station.is_full) == [true, true, false, true]
  expect now.stations.map(station => station.is_stopped) == [true, true, false, false]
}

test "a machine whose own bin is full isn't stopped once its outlets have room" {
  var plant = crush_and_screen(1100, [dry_feed(0, 60)])
  plant.run_until(60)
  _ = plant.load(3, dust(1100))

  now = plant.report()
  expect now.stations.map(station => station.is_full) == [true, true, false, false]
  expect now.stations.map(station => station.is_stopped) == [true, false, false, false]
}

test "wet feed clogs a working screen, and dust ends up in the product until it's cleaned" {
  wet = FeedSpec { ..dry_feed(0, 60), moisture_percent: 8 }
  var plant =
    crush_and_screen(1_000_000, [wet, FeedSpec { ..wet, from_minute: 60, tonnes_per_hour: 0 }])
  plant.run_until(300)
  expect plant.report().stations[1].clogged_percent == 50

  // Of 12 tonnes of dust, about a quarter met a blocked hole.
  strays = plant.report().stations[2].kg_by_class[0]
  expect strays == 2950

  plant.clean_screen(1)
  plant.set_feeds([dry_feed(300, 60)])
  plant.run_until(360)
  expect plant.report().stations[2].kg_by_class[0] == strays
}

test "a plant with no feed in force is dry" {
  touchy = ScreenSpec { ..deck(4000, over: 1, under: 2), bin_kg: 50_000, wet_above_percent: 0 }
  wet = FeedSpec { ..dry_feed(0, 600), moisture_percent: 6 }
  var plant = plant_of([:screen(touchy), pile(1_000_000), pile(1_000_000)], [wet])
  plant.run_until(30)
  expect plant.report().stations[0].clogged_percent == 30

  // The stone that's left in its bin scours the mesh.
  plant.set_feeds([])
  plant.set_feeds(each(List<FeedSpec>(), [FeedSpec { ..wet, from_minute: 100 }]))
  plant.run_until(50)
  expect plant.report().stations[0].clogged_percent == 20
}

test "the feed that's in force goes on as it is, however often the next is put off" {
  wet = FeedSpec { ..dry_feed(0, 60), moisture_percent: 8, grading: [1, 0, 1] }
  var told_once = crush_and_screen(1_000_000, [wet, dry_feed(40, 30)])
  var plant = crush_and_screen(1_000_000, [wet, dry_feed(11, 0)])
  plant.run_until(each(0, 10))
  plant.set_feeds([dry_feed(20, 90)])
  plant.run_until(19)
  plant.set_feeds([dry_feed(40, 30)])

  plant.run_until(60)
  told_once.run_until(60)
  expect plant.report() == told_once.report() and plant.report().fed_kg == 50_000
}

test "a break goes on until a later schedule starts" {
  var plant = crush_and_screen(1_000_000, [dry_feed(0, 60), dry_feed(10, 0)])
  plant.run_until(10)
  plant.set_feeds([dry_feed(20, 60)])
  plant.run_until(21)
  expect plant.report().fed_kg == 11_000
}

test "a schedule that starts now or earlier takes over at once" {
  var plant = crush_and_screen(1_000_000, [dry_feed(5, 60)])
  plant.run_until(10)
  plant.set_feeds([dry_feed(each(0, 5, 9, 10), 30)])
  plant.run_until(12)
  expect plant.report().fed_kg == 6000
}

test "opening stock counts as fed in" {
  plant = plant_of([pile(100, [1, 2, 3]), pile(100)], [])
  expect plant.report().fed_kg == 6 and weights(plant) == [6, 0]
}

test "a refusal says what it's about" {
  expect Plant.new(Layout { sieve_microns, stations: [], feed_into: 0 }, 0) fails Problem {
    subject: :plant,
    fault: :bad_feed_point,
  }

  expect plant_of([pile(1), :crusher(cone(7))], []) fails Problem {
    subject: :station(1),
    fault: :bad_outlet,
  }

  var plant = crush_and_screen(10, [])
  plant.run_until(5)
  expect plant.run_until(4) fails Problem { subject: :plant, fault: :in_the_past }
  expect plant.run_until(Int.max_value()) fails Problem { subject: :plant, fault: :bad_minute }
  expect plant.clean_screen(each(-1, 0, 2, 4)) fails Problem { fault: :not_a_screen, .. }
}

// A crusher whose lumps come back to it from a screen. The rest goes to station 2.
fn closed_circuit(pile_capacity: Int, feeds: [FeedSpec]) -> Plant {
  plant_of(
    [:crusher(cone(1)), :screen(deck(20_000, over: 0, under: 2)), pile(pile_capacity)],
    feeds,
  )
}

test "oversize goes round until it's small enough" {
  var plant = closed_circuit(1_000_000, [dry_feed(0, 60), dry_feed(60, 0)])
  plant.run_until(120)

  // A fifth comes back each time, so the crusher does a quarter more work than it's fed.
  now = plant.report()
  expect weights(plant) == [0, 0, 60_000] and now.stations[2].kg_by_class[2] == 0
  expect (now.stations[0].handled_kg - 75_000).abs() < 75
  expect (now.stations[2].kg_by_class[0] - 15_000).abs() < 75
}

test "an overfed loop works at its crusher's full rate, whichever is listed first" {
  var forward = closed_circuit(1_000_000, [dry_feed(0, 600)])
  forward.run_until(60)
  expect weights(forward)[2] == 60 * 1600

  stations = [
    StationSpec.screen(deck(20_000, over: 1, under: 2)),
    :crusher(cone(0)),
    pile(1_000_000),
  ]
  var backward = Plant.new(Layout { sieve_microns, stations, feed_into: 1 }, 0)
  backward.set_feeds([dry_feed(0, 600)])
  backward.run_until(61)
  expect weights(backward)[2] == 60 * 1600
}

test "a thin stream out of a loop isn't rounded away" {
  // The crusher takes 16 or 17 kg a minute, so about 0.9 kg is due to fall through the screen.
  poor = ScreenSpec { ..deck(20_000, over: 1, under: 2), efficiency_percent: 5 }
  slow = CrusherSpec { ..cone(0), tonnes_per_hour: 1, bin_kg: 34 }
  var plant = plant_of(
    [:screen(poor), :crusher(slow), pile(1_000_000)],
    [FeedSpec { ..dry_feed(0, 60), grading: [0, 1, 0] }],
  )

  plant.run_until(10)
  before = weights(plant)[2]
  plant.run_until(610)
  expect weights(plant)[2] - before == 600
}

test "a loop runs empty after a wet shift, so its mesh clogs no further overnight" {
  // The first leaves the mesh over half clogged, and the second's crusher leaves most lumps whole.
  (shift, product) = each<(Int, List<Int>)>((330, [1, 3, 1]), (60, [1, 1, 3]))
  wet = FeedSpec { ..dry_feed(0, 30), moisture_percent: 4 }
  var plant = plant_of(
    [
      :crusher(CrusherSpec { ..cone(1), product }),
      :screen(deck(20_000, over: 0, under: 2)),
      pile(1_000_000),
    ],
    [wet, FeedSpec { ..wet, from_minute: shift, tonnes_per_hour: 0 }],
  )

  plant.run_until(shift + 30)
  evening = plant.report()
  plant.run_until(24 * 60)
  expect plant.report().stations[1].clogged_percent == evening.stations[1].clogged_percent
  expect weights(plant) == [0, 0, evening.fed_kg]
}

test "a loop behind a full pile stops half full" {
  var plant = closed_circuit(8000, [dry_feed(0, 600)])
  plant.run_until(60)
  expect weights(plant) == [0, 4000, 8000]
}

test "a screen that feeds one loop twice over still only half fills it" {
  fast = ScreenSpec { ..deck(4000, over: 1, under: 2), tonnes_per_hour: 600, bin_kg: 20_000 }
  var plant = plant_of(
    [
      :screen(fast),
      :crusher(cone(2)),
      :screen(deck(20_000, over: 1, under: 3)),
      pile(1, [1, 0, 0]),
    ],
    [FeedSpec { ..dry_feed(0, 600), grading: [1, 0, 1] }],
  )

  plant.run_until(1)
  expect weights(plant)[1] + weights(plant)[2] == 4000
}
