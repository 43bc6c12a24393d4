// Tests what the clerk is told when a loop holds the plant back. hosts/c/tests.c does the same for
// the sample quarry.

import ./feed { FeedSpec }
import ./layout { CrusherSpec, ScreenSpec, StationSpec }
import ./order { Order }
import ./plant { HeldBack, Plant }
import ./samples { cone, deck, dry_feed, pile, plan_of, plant_of, weights }

// It's set too wide to break anything, so its loop has no way out.
fn open_crusher(outlet: Int) -> StationSpec {
  :crusher(CrusherSpec { ..cone(outlet), bin_kg: 6000, setting_microns: 200_000 })
}

fn screen_with(bin_kg: Int, over: Int, under: Int) -> StationSpec {
  :screen(ScreenSpec { ..deck(20_000, over, under), bin_kg, clogs_percent_per_hour: 0 })
}

// The loop holds 5 t, and is fed a tonne a minute for ten minutes.
fn fed_loop() -> Plant {
  plant_of(
    [open_crusher(1), screen_with(4000, over: 0, under: 2), pile(1_000_000)],
    [dry_feed(0, 60), dry_feed(10, 0)],
  )
}

// A screen in front of that loop sends it 500 kg a minute, and as much to the pile.
fn screened_loop(pile_kg: Int = 1_000_000, grading: [Int] = [1, 0, 1]) -> Plant {
  plant_of(
    [
      screen_with(10_000, over: 1, under: 3),
      open_crusher(2),
      screen_with(4000, over: 1, under: 3),
      pile(pile_kg),
    ],
    [FeedSpec { ..dry_feed(0, 60), grading }],
  )
}

fn Plant.held_machines(self) -> List<Int> {
  var held = List<Int>()
  for at, station in @report().stations {
    if station.is_held_back { held.push(at) }
  }

  held
}

test "a loop that's half full holds back the feed, for as long as there is one" {
  var plant = fed_loop()
  for minute in 0..=12 {
    plant.run_until(minute)
    expect plant.report().is_feed_held_back == (6 <= minute <= 10) and plant.held_machines() == []
  }
}

test "a screen that feeds a choked loop is held back, and the feed behind it isn't" {
  var plant = screened_loop()
  plant.run_until(40)

  now = plant.report()
  expect plant.held_machines() == [0] and not now.is_feed_held_back
  expect now.stations[0].is_full and not now.stations[0].is_stopped
}

test "a screen isn't held back by a loop if its other outlet fills first" {
  // In minute 6 the loop has room for 500 kg. With 166 kg for the pile it's sent 498, but 167 would
  // take 501.
  (room, held) = each<(Int, List<Int>)>((0, []), (166, []), (167, [0]))
  var plant = screened_loop(pile_kg: 1500 + room, grading: [1, 0, 3])
  plant.run_until(7)
  expect plant.held_machines() == held
}

test "a choked loop holds back a screen that has nothing to send it" {
  var plant = screened_loop()
  plant.run_until(10)
  plant.set_feeds([FeedSpec { ..dry_feed(0, 60), grading: [1, 0, 0] }])
  plant.run_until(11)
  expect plant.held_machines() == [0] and weights(plant)[0] == 1000
}

test "only running another minute changes what's held back" {
  var plant = each(fed_loop(), screened_loop())
  plant.set_feeds([FeedSpec { ..dry_feed(0, 60), grading: [1, 0, 1] }])
  plant.run_until(20)
  before = (plant.report().is_feed_held_back, plant.held_machines())
  expect before.0 or before.1 == [0]

  last = weights(plant).size - 1
  plant.set_feeds([])
  plant.clean_screen(last - 1)
  _ = plant.load(last, Order { kg: 1000, limits: [] })
  plant.run_until(20)
  expect (plant.report().is_feed_held_back, plant.held_machines()) == before
}

fn Plant.held_until(self, minute: Int) -> List<HeldBack> {
  @forecast(plan_of([], minute)).held_back
}

test "a forecast lists what's held back once, at its first minute" {
  expect fed_loop().held_until(12) == [HeldBack { mover: :feed, minute: 5 }]
  expect screened_loop().held_until(40) == [HeldBack { mover: :machine(0), minute: 10 }]
}

test "a forecast lists only the minutes that it runs" {
  var plant = fed_loop()
  expect plant.held_until(5) == []

  plant.run_until(9)
  expect plant.held_until(9) == []
  expect plant.held_until(10) == [HeldBack { mover: :feed, minute: 9 }]

  plant.run_until(10)
  expect plant.report().is_feed_held_back and plant.held_until(12) == []
}

test "a forecast lists the earliest first, and a tie goes to the feed and then by the layout" {
  // Three loops in a row. Each passes its fines to the next, and the last never lets them out.
  var plant = plant_of(
    [
      open_crusher(1),
      screen_with(4000, over: 0, under: 2),
      open_crusher(3),
      screen_with(4000, over: 2, under: 4),
      open_crusher(5),
      screen_with(4000, over: 6, under: 4),
      pile(1_000_000),
    ],
    [FeedSpec { ..dry_feed(0, 60), grading: [1, 0, 0] }],
  )

  expect plant.held_until(30) == [
    HeldBack { mover: :machine(3), minute: 5 },
    HeldBack { mover: :machine(1), minute: 10 },
    HeldBack { mover: :feed, minute: 15 },
  ]

  plant.run_until(20)
  expect plant.held_until(30) == [
    HeldBack { mover: :feed, minute: 20 },
    HeldBack { mover: :machine(1), minute: 20 },
    HeldBack { mover: :machine(3), minute: 20 },
  ]
}
