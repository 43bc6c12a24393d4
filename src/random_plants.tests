// Plants, feeds and trucks that are made up at random, for the other tests.

import random
import ./feed { FeedSpec }
import ./layout { CrusherSpec, Layout, PileSpec, ScreenSpec, StationSpec }
import ./order { Limit, Order }
import ./plant { Booking, Collection, Plan, Plant }
import ./samples { any_stone, booked_truck }

const sieve_microns: List<Int> = [4000, 10_000, 20_000, 200_000]
const pile_count = 3

pub fn random_parts(edit rng: random.Rng) -> List<Int> {
  var parts = List<Int>()
  for _ in sieve_microns { parts.push(rng.below(4) * rng.below(30)) }
  parts[rng.below(parts.size)] += 1
  parts
}

// Any machine may feed any other, so there are loops within loops. Half of the layouts list their
// stations out of order.
pub fn random_layout(edit rng: random.Rng) -> Layout {
  machine_count = 1 + rng.below(5)
  var places = List.filled_by(machine_count + pile_count, at => Int(at))
  if rng.below(2) == 0 { rng.shuffle(edit places) }

  var stations = List<StationSpec>()
  for at in 0..places.size {
    rank = places.find(at) else panic("every station has a place")
    if rank >= machine_count {
      stock_kg = random_parts(edit rng)
      stations.push(:pile(PileSpec { capacity_kg: stock_kg.sum() + rng.below(30_000), stock_kg }))
      continue
    }

    var outlets = places.filter(other => other != at)
    rng.shuffle(edit outlets)
    if rank + 1 < machine_count and rng.below(2) == 0 {
      next = places[rank + 1]
      outlets = [next] + outlets.filter(other => other != next)
    }

    stations.push(random_machine(edit rng, outlets))
  }

  Layout { sieve_microns, stations, feed_into: places[0] }
}

fn random_machine(edit rng: random.Rng, outlets: [Int]) -> StationSpec {
  tonnes_per_hour = 1 + rng.below(200)
  bin_kg = (tonnes_per_hour * 1000).ceil_div(30) * (1 + rng.below(3))
  if rng.below(3) == 0 {
    is_at_a_sieve = rng.below(3) == 0
    return :crusher(CrusherSpec {
      bin_kg,
      tonnes_per_hour,
      setting_microns: if is_at_a_sieve {
        sieve_microns[rng.below(3)]
      } else {
        1 + rng.below(25_000)
      },
      product: random_parts(edit rng),
      outlet: outlets[0],
    })
  }

  over = rng.below(2)
  :screen(ScreenSpec {
    bin_kg,
    tonnes_per_hour,
    mesh_microns: sieve_microns[rng.below(3)],
    efficiency_percent: if rng.below(4) == 0 { rng.below(101) } else { 60 + rng.below(41) },
    wet_above_percent: rng.below(6),
    clogs_percent_per_hour: rng.below(101),
    clears_percent_per_hour: rng.below(101),
    oversize_outlet: outlets[over],
    undersize_outlet: outlets[1 - over],
  })
}

// The first may start late, and any of them may be a break, or wet enough to blind a mesh.
pub fn random_feeds(edit rng: random.Rng) -> List<FeedSpec> {
  var feeds = List<FeedSpec>()
  for from_minute in [rng.below(2) * rng.below(20), 20, 45] {
    feeds.push(FeedSpec {
      from_minute,
      tonnes_per_hour: if rng.below(8) == 0 { 0 } else { rng.below(300) },
      moisture_percent: rng.below(if rng.below(4) == 0 { 101 } else { 8 }),
      grading: random_parts(edit rng),
    })
  }

  feeds
}

pub fn random_plant(edit rng: random.Rng, layout: Layout) -> Plant {
  var plant = Plant.new(layout, 0)
  plant.set_feeds(random_feeds(edit rng))
  plant
}

pub fn random_truck(edit rng: random.Rng) -> Collection {
  least = rng.below(3) * rng.below(40)
  limit = Limit {
    sieve_microns: sieve_microns[rng.below(3)],
    min_percent_passing: least,
    max_percent_passing: 100 - rng.below(100 - least),
  }

  Collection {
    arrives_minute: rng.below(70),
    order: Order { kg: 1 + rng.below(9000), limits: [limit] },
  }
}

// Once in a while, it's a machine.
fn random_pile(edit rng: random.Rng, layout: Layout) -> Int {
  var pile = rng.below(layout.stations.size)
  for _ in 0..8 {
    if layout.stations[pile] is not :pile(_) { pile = rng.below(layout.stations.size) }
  }

  pile
}

// It's usually for a pile, and its ticket is often one that's been used. A small one is there for
// what rounding does to a pile that's nearly empty.
pub fn random_booking(edit rng: random.Rng, layout: Layout) -> Booking {
  pile = random_pile(edit rng, layout)
  var order = random_truck(edit rng).order
  if rng.below(3) == 0 { order.limits = [] }
  if rng.below(3) == 0 { order.kg = 1 + rng.below(60) }
  Booking { ticket: rng.below(9), pile, order, first_minute: rng.below(3) * rng.below(35) }
}

// Returns where a move is from, where it goes, and its weight. That's often within a kilogram of
// all the loose stone, or of all the room.
pub fn random_move(edit rng: random.Rng, plant: Plant, layout: Layout) -> (Int, Int, Int) {
  (from, into) = (random_pile(edit rng, layout), random_pile(edit rng, layout))
  stations = plant.report().stations
  loose_kg = stations[from].loose_kg_by_class.sum()
  room = if layout.stations[into] is :pile(spec) { spec.capacity_kg - stations[into].kg } else { 1 }
  kg = match rng.below(4) {
    0 => loose_kg + rng.below(3) - 1
    1 => room + rng.below(3) - 1
    else => rng.below(min(loose_kg, room) + 1)
  }

  (from, into, kg)
}

pub fn random_plan(edit rng: random.Rng) -> Plan {
  var collections = List<Collection>()
  for _ in 0..rng.below(12) { collections.push(random_truck(edit rng)) }
  Plan {
    collections,
    loader_tonnes_per_hour: 30 + rng.below(300),
    until_minute: 60,
    loader_free_minute: if rng.below(3) == 0 { rng.below(70) } else { 0 },
  }
}

// A plant, and the layout that it was made from.
pub data Day { layout: Layout, plant: Plant }

// Returns a random plant at minute 0, with its feeds and any bookings.
pub fn random_day(edit rng: random.Rng) -> Day {
  layout = random_layout(edit rng)
  var plant = random_plant(edit rng, layout)
  book_at_random(edit rng, edit plant, layout)
  Day { layout, plant }
}

// Runs the plant for up to half an hour, and tries some moves. It may then book most piles out.
pub fn Day.get_under_way(edit self, edit rng: random.Rng, books_out: Bool) {
  @plant.run_until(rng.below(30))
  move_at_random(edit rng, edit @plant, @layout)
  if books_out { book_out_at_random(edit rng, edit @plant, @layout) }
}

// Tries some bookings on a plant, of which a few may be refused. Half of the time, it tries none.
fn book_at_random(edit rng: random.Rng, edit plant: Plant, layout: Layout) {
  for _ in 0..rng.below(2) * rng.below(12) {
    plant.book(random_booking(edit rng, layout)) catch _ {}
  }
}

// The same, for moves.
fn move_at_random(edit rng: random.Rng, edit plant: Plant, layout: Layout) {
  for _ in 0..rng.below(2) * rng.below(12) {
    (from, into, kg) = random_move(edit rng, plant, layout)
    _ = plant.move(from, into, kg) catch _ {}
  }
}

// On most piles, it books all of the loose stone, or all that could ever be loose, in two lots. So
// those piles tend to have nothing but stone that's set aside.
fn book_out_at_random(edit rng: random.Rng, edit plant: Plant, layout: Layout) {
  for pile, station in plant.report().stations {
    :pile(spec) = layout.stations[pile] else continue
    if rng.below(4) == 0 { continue }

    kg = station.loose_kg_by_class.sum() + rng.below(2) * (spec.capacity_kg - station.kg)
    first_kg = rng.below(kg + 1)
    for lot, lot_kg in [first_kg, kg - first_kg] {
      if lot_kg == 0 { continue }
      plant.book(Booking {
        ticket: 100 + 2 * pile + lot,
        pile,
        order: any_stone(lot_kg),
        first_minute: 0,
      })
    }
  }
}

// Returns a random plan that also has a truck for most of the plant's bookings.
pub fn random_plan_for(edit rng: random.Rng, plant: Plant) -> Plan {
  var plan = random_plan(edit rng)
  for open in plant.report().bookings {
    if rng.below(4) == 0 { continue }

    place = rng.below(plan.collections.size + 1)
    plan.collections.insert(place, booked_truck(rng.below(70), open.booking))
  }

  plan
}

// Returns one more truck for a plan. It often names a ticket, if the plan has left one.
pub fn random_enquiry(edit rng: random.Rng, plant: Plant, plan: Plan) -> Collection {
  unnamed = plant.report().bookings
    .filter(open => plan.collections.all(truck => truck.ticket != open.booking.ticket))
  if rng.below(2) == 0 and rng.choice(unnamed) is some(open) {
    return booked_truck(rng.below(70), open.booking)
  }

  random_truck(edit rng)
}

pub fn outlets_of(spec: StationSpec) -> List<Int> {
  match spec {
    :crusher(crusher) => [crusher.outlet]
    :screen(screen) => [screen.oversize_outlet, screen.undersize_outlet]
    :pile(_) => []
  }
}
