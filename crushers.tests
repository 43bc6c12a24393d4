// Tries the rules on plants that are wired at random, using only what C can call.

import random
import ./src/feed { FeedSpec }
import ./src/layout { CrusherSpec, Layout, PileSpec, ScreenSpec, StationSpec }
import ./src/order { Limit, Order }
import ./src/plant { Collection, Loading, Outlook, Plan, Plant, Report }

const sieve_microns: List<Int> = [4000, 10_000, 20_000, 200_000]
const pile_count = 3

fn random_parts(edit rng: random.Rng) -> List<Int> {
  var parts = List<Int>()
  for _ in sieve_microns { parts.push(rng.below(4) * rng.below(30)) }
  parts[rng.below(parts.size)] += 1
  parts
}

// Any machine may feed any other, so there are loops within loops. The piles come last.
fn random_layout(edit rng: random.Rng) -> Layout {
  machine_count = 1 + rng.below(5)
  count = machine_count + pile_count
  var stations = List<StationSpec>()
  for at in 0..machine_count {
    var outlets = List.filled_by(count, other => Int(other)).filter(other => other != at)
    rng.shuffle(edit outlets)
    if at + 1 < machine_count and rng.below(2) == 0 {
      outlets = [at + 1] + outlets.filter(other => other != at + 1)
    }

    tonnes_per_hour = 1 + rng.below(200)
    bin_kg = (tonnes_per_hour * 1000).ceil_div(30) * (1 + rng.below(3))
    if rng.below(3) == 0 {
      setting_microns = 1 + rng.below(25_000)
      product = random_parts(edit rng)
      stations.push(:crusher(CrusherSpec {
        bin_kg,
        tonnes_per_hour,
        setting_microns,
        product,
        outlet: outlets[0],
      }))
    } else {
      stations.push(:screen(ScreenSpec {
        bin_kg,
        tonnes_per_hour,
        mesh_microns: sieve_microns[rng.below(3)],
        efficiency_percent: 60 + rng.below(41),
        wet_above_percent: rng.below(6),
        clogs_percent_per_hour: rng.below(101),
        clears_percent_per_hour: rng.below(101),
        oversize_outlet: outlets[0],
        undersize_outlet: outlets[1],
      }))
    }
  }

  for _ in 0..pile_count {
    stock_kg = random_parts(edit rng)
    stations.push(:pile(PileSpec { capacity_kg: stock_kg.sum() + rng.below(30_000), stock_kg }))
  }

  Layout { sieve_microns, stations, feed_into: 0 }
}

fn random_plant(edit rng: random.Rng, layout: Layout) -> Plant {
  var feeds = List<FeedSpec>()
  for from_minute in [0, 20, 45] {
    feeds.push(FeedSpec {
      from_minute,
      tonnes_per_hour: rng.below(300),
      moisture_percent: rng.below(8),
      grading: random_parts(edit rng),
    })
  }

  var plant = Plant.new(layout, 0)
  plant.set_feeds(feeds)
  plant
}

fn random_truck(edit rng: random.Rng) -> Collection {
  least = rng.below(3) * rng.below(40)
  limit = Limit {
    sieve_microns: sieve_microns[rng.below(3)],
    min_percent_passing: least,
    max_percent_passing: 100 - rng.below(100 - least),
  }

  Collection {
    arrives_minute: rng.below(70),
    order: Order { kg: 1 + rng.below(9000), limits: [limit] },
  }
}

fn random_plan(edit rng: random.Rng) -> Plan {
  var collections = List<Collection>()
  for _ in 0..rng.below(12) { collections.push(random_truck(edit rng)) }
  Plan { collections, loader_tonnes_per_hour: 30 + rng.below(300), until_minute: 60 }
}

fn outlets_of(spec: StationSpec) -> List<Int> {
  match spec {
    :crusher(crusher) => [crusher.outlet]
    :screen(screen) => [screen.oversize_outlet, screen.undersize_outlet]
    :pile(_) => []
  }
}

fn loading_of(outlook: Outlook) -> Loading? {
  if outlook is :loads(loading) { loading } else { none }
}

fn total_handled(report: Report) -> Int { report.stations.sum(station => station.handled_kg) }

test "a day that goes as planned loads each truck just as the forecast said" (seed: u32) {
  var rng = random.new(seed)
  var plant = random_plant(edit rng, random_layout(edit rng))
  plant.run_until(rng.below(30))
  plan = random_plan(edit rng)
  forecast = plant.forecast(plan)

  // This is a foreman who knows nothing of the forecast, and looks round the yard once a minute.
  var loadings = List<Loading?>.filled(plan.collections.size, none), busy_until = 0
  for minute in plant.report().minute..=plan.until_minute {
    plant.run_until(minute)
    var ready = List<Int>()
    for truck, collection in plan.collections {
      is_waiting = collection.arrives_minute <= minute and loadings[truck] is none
      if is_waiting and not plant.offers(collection.order).is_empty() { ready.push(truck) }
    }

    if minute < busy_until { continue }
    next = ready.min_by(truck => (plan.collections[truck].arrives_minute, truck)) else continue
    order = plan.collections[next].order
    pile = plant.offers(order)[0]
    busy_until = minute
    while (busy_until - minute) * plan.loader_tonnes_per_hour * 1000 < order.kg * 60 {
      busy_until += 1
    }

    loadings[next] = Loading {
      pile,
      starts_minute: minute,
      ends_minute: busy_until,
      kg_by_class: plant.load(pile, order),
    }
  }

  expect forecast.trucks.map(outlook => loading_of(outlook)) == loadings
  expect forecast.at_end == plant.report()
}

test "a quote is what the forecast says once its truck is booked" (seed: u32) {
  var rng = random.new(seed)
  plant = random_plant(edit rng, random_layout(edit rng))
  plan = random_plan(edit rng)
  enquiry = random_truck(edit rng)

  quote = plant.quote(plan, enquiry)
  before = plant.forecast(plan).trucks
  after = plant.forecast(Plan { ..plan, collections: plan.collections + [enquiry] }).trucks
  expect quote.outlook == after[before.size]
  for truck, outlook in before {
    was = loading_of(outlook)?.starts_minute else 999
    expect quote.delayed.has(truck) == ((loading_of(after[truck])?.starts_minute else 999) > was)
  }
}

test "a machine does nothing in a minute that a pile it feeds began full" (seed: u32) {
  var rng = random.new(seed)
  layout = random_layout(edit rng)
  var plant = random_plant(edit rng, layout)
  for minute in 1..60 {
    before = plant.report().stations
    plant.run_until(minute)
    for at, station in plant.report().stations {
      if outlets_of(layout.stations[at])
          .any(to => layout.stations[to] is :pile(_) and before[to].is_full) {
        expect before[at].is_stopped and station.handled_kg == before[at].handled_kg
      }
    }
  }
}

test "a plant that has backed up always moves again once its piles are cleared" (seed: u32) {
  var rng = random.new(seed)
  layout = random_layout(edit rng)
  var plant = random_plant(edit rng, layout)
  for minute in [40, 80, 120] {
    plant.run_until(minute)
    machine_count = layout.stations.size - pile_count
    for pile in machine_count..layout.stations.size {
      kg = plant.report().stations[pile].kg
      if kg > 0 { _ = plant.load(pile, Order { kg, limits: [] }) }
    }

    // Following full bins downstream has to reach an end, or they'd be waiting on each other.
    before = plant.report()
    var stuck = List.filled_by(layout.stations.size, at => before.stations[at].is_full)
    for _ in layout.stations {
      stuck = List.filled_by(
        stuck.size,
        at => stuck[at] and outlets_of(layout.stations[at]).any(to => stuck[to]),
      )
    }

    expect not stuck.has(true)

    plant.run_until(minute + 1)
    if before.stations.any(station => station.kg > 0) {
      expect total_handled(plant.report()) > total_handled(before)
    }
  }
}

test "a message names its subject" {
  expect describe(Problem { subject: :plant, fault: :in_the_past })
    == "the plant has already run past that minute"
  expect describe(Problem { subject: :collection(2), fault: :bad_percent })
    == "collection 2: a percentage has to be from 0 to 100"
}
