// Small plants and their parts, for the other tests. They have three size classes, dust, chips and
// lumps, except in the small yard at the end of this file.

import ./feed { FeedSpec }
import ./layout { CrusherSpec, Layout, PileSpec, ScreenSpec, StationSpec }
import ./order { Limit, Order }
import ./plant { Booking, Collection, Forecast, Plan, Plant }

pub const sieve_microns: List<Int> = [4000, 20_000, 200_000]

// It works 2,000 kg a minute, and leaves a fifth of the lumps as lumps.
pub fn cone(outlet: Int) -> CrusherSpec {
  CrusherSpec {
    bin_kg: 4000,
    tonnes_per_hour: 120,
    setting_microns: 20_000,
    product: [20, 60, 20],
    outlet,
  }
}

// It works 2,000 kg a minute, and is perfect until it's clogged.
pub fn deck(mesh_microns: Int, over: Int, under: Int) -> ScreenSpec {
  ScreenSpec {
    bin_kg: 4000,
    tonnes_per_hour: 120,
    mesh_microns,
    efficiency_percent: 100,
    wet_above_percent: 3,
    clogs_percent_per_hour: 10,
    clears_percent_per_hour: 30,
    oversize_outlet: over,
    undersize_outlet: under,
  }
}

pub fn pile(capacity_kg: Int, stock_kg: [Int] = []) -> StationSpec {
  :pile(PileSpec { capacity_kg, stock_kg })
}

// It's all lumps.
pub fn dry_feed(from_minute: Int, tonnes_per_hour: Int) -> FeedSpec {
  FeedSpec { from_minute, tonnes_per_hour, moisture_percent: 0, grading: [0, 0, 1] }
}

// Returns a plant at minute 0, which is fed at its first station.
pub fn plant_of(
  stations: [StationSpec],
  feeds: [FeedSpec],
  sieves: [Int] = sieve_microns,
) -> Plant {
  var plant = Plant.new(Layout { sieve_microns: sieves, stations, feed_into: 0 }, 0)
  plant.set_feeds(feeds)
  plant
}

pub fn weights(plant: Plant) -> List<Int> { plant.report().stations.map(station => station.kg) }

pub fn any_stone(kg: Int) -> Order { Order { kg, limits: [] } }

// An order for chips, with at most 10% dust and 5% lumps.
pub fn chips(kg: Int) -> Order {
  Order {
    kg,
    limits: [
      Limit { sieve_microns: 4000, min_percent_passing: 0, max_percent_passing: 10 },
      Limit { sieve_microns: 20_000, min_percent_passing: 95, max_percent_passing: 100 },
    ],
  }
}

// An order for stone that's all dust.
pub fn dust(kg: Int) -> Order {
  Order {
    kg,
    limits: [Limit { sieve_microns: 4000, min_percent_passing: 100, max_percent_passing: 100 }],
  }
}

// Each minute it sends 750 kg of chips to station 2, and 250 kg of dust to station 3.
pub fn chip_plant(dust_capacity: Int, moisture_percent: Int = 0) -> Plant {
  plant_of(
    [
      :crusher(CrusherSpec { ..cone(1), product: [1, 3, 0] }),
      :screen(deck(4000, over: 2, under: 3)),
      pile(1_000_000),
      pile(dust_capacity),
    ],
    [FeedSpec { ..dry_feed(0, 60), moisture_percent }],
  )
}

// It's for station 0.
pub fn booking(ticket: Int, order: Order, first_minute: Int) -> Booking {
  Booking { ticket, pile: 0, order, first_minute }
}

pub fn truck(arrives_minute: Int, order: Order) -> Collection {
  Collection { arrives_minute, order }
}

pub fn booked_truck(arrives_minute: Int, booked: Booking) -> Collection {
  Collection { arrives_minute, order: booked.order, ticket: booked.ticket }
}

// Its loader does 5,000 kg a minute.
pub fn plan_of(collections: [Collection], until_minute: Int) -> Plan {
  Plan { collections, loader_tonnes_per_hour: 300, until_minute }
}

// Returns when each truck starts loading, or -1 if it doesn't.
pub fn starts(forecast: Forecast) -> List<Int> {
  forecast.trucks.map(outlook => if outlook is :loads(loading) {
    loading.starts_minute
  } else {
    -1
  })
}

// The small yard has two size classes, fine and coarse. Pile A, at station 0, holds 100 t, and pile
// B, at station 1, holds 10 t. If it's given a grading, A is fed 1,000 kg of that a minute.
pub fn small_yard(in_a: [Int], in_b: [Int] = [], grading: [Int] = []) -> Plant {
  var feeds = List<FeedSpec>()
  if not grading.is_empty() { feeds.push(FeedSpec { ..dry_feed(0, 60), grading }) }
  plant_of([pile(100_000, in_a), pile(10_000, in_b)], feeds, sieves: [10_000, 20_000])
}

// An order in the small yard. At least `percent` of it has to be fine.
pub fn fine_stone(kg: Int, percent: Int = 90) -> Order {
  Order {
    kg,
    limits: [
      Limit { sieve_microns: 10_000, min_percent_passing: percent, max_percent_passing: 100 },
    ],
  }
}
