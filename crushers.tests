// Tries the rules on plants that are wired at random, using only what C can call.

import random
import ./src/feed { FeedSpec }
import ./src/layout { Layout, PileSpec }
import ./src/model { Model }
import ./src/order { Order }
import ./src/plant {
  Booking, BookingOutlook, Buildup, Collection, Forecast, FullPile, HeldBack, Loading, Mover,
  OpenBooking, Outlook, Plan, Plant, Report,
}
import ./src/problem { Subject }
import ./src/random_plants {
  book_at_random, book_out_at_random, move_at_random, outlets_of, random_booking, random_enquiry,
  random_feeds, random_layout, random_move, random_plan_for, random_plant, random_truck,
}
import ./src/samples { any_stone, plan_of }

fn loading_of(outlook: Outlook) -> Loading? {
  if outlook is :loads(loading) { loading } else { none }
}

fn total_handled(report: Report) -> Int { report.stations.sum(station => station.handled_kg) }

// Books, collects or cancels a ticket on both, and expects the same answer.
fn deal_with_ticket(edit rng: random.Rng, edit plant: Plant, edit model: Model) {
  booking = random_booking(edit rng, model.layout)
  ticket = booking.ticket
  match rng.below(6) {
    0 => {
      model.cancel(ticket) catch fault {
        expect plant.cancel(ticket) fails Problem { subject: :ticket(ticket), fault }
        return
      }

      plant.cancel(ticket)
    }
    1..=2 => {
      stone = model.collect(ticket) catch fault {
        expect plant.collect(ticket) fails Problem { subject: :ticket(ticket), fault }
        return
      }

      expect plant.collect(ticket) == stone
    }
    else => {
      model.book(booking) catch fault {
        expect plant.book(booking) fails Problem { fault, .. }
        return
      }

      plant.book(booking)
    }
  }

  expect plant.report() == model.report()
}

// Tries a move on both, and expects the same answer.
fn try_move(edit rng: random.Rng, edit plant: Plant, edit model: Model) {
  (from, into, kg) = random_move(edit rng, plant, model.layout)
  stone = model.move(from, into, kg) catch fault {
    expect plant.move(from, into, kg) fails Problem { fault, .. }
    return
  }

  expect plant.move(from, into, kg) == stone
}

test "a plant agrees with the plain model, to the kilogram, whatever the office does" (seed: u32) {
  var rng = random.new(seed)
  layout = random_layout(edit rng)
  start = rng.below(30)
  var plant = Plant.new(layout, start), model = Model.new(layout, start)
  first_feeds = random_feeds(edit rng)
  model.set_feeds(first_feeds)
  plant.set_feeds(first_feeds)

  has_bookings = each(false, true)
  has_moves = each(false, true)
  for _ in 0..60 {
    if has_bookings { deal_with_ticket(edit rng, edit plant, edit model) }
    if has_moves {
      try_move(edit rng, edit plant, edit model)
      expect plant.report() == model.report()
    }

    at = rng.below(layout.stations.size)
    match rng.below(12) {
      0 => {
        // These may all be in the past, or none may have started yet.
        delay = rng.below(2) * model.minute
        drawn = random_feeds(edit rng)
        feeds = drawn.first_items(rng.below(4))
          .map(feed => FeedSpec { ..feed, from_minute: feed.from_minute + delay })
        model.set_feeds(feeds)
        plant.set_feeds(feeds)
      }
      1 => if layout.stations[at] is :screen(_) {
        model.clean_screen(at)
        plant.clean_screen(at)
      }
      2..=5 => {
        order = random_truck(edit rng).order
        expect plant.offers(order) == model.offers(order)
        if model.load_fault(at, order) is some(fault) {
          expect plant.load(at, order) fails Problem { subject: :station(at), fault }
        } else {
          expect plant.load(at, order) == model.load(at, order.kg)
        }
      }
      else => {
        for _ in 0..rng.below(6) { model.run_minute() }
        plant.run_until(model.minute)
      }
    }

    expect plant.report() == model.report()
  }
}

// Works through a plan on the real plant, and returns what happened. This is a foreman who knows
// nothing of forecasts, and looks round the yard once a minute.
fn work_day(edit plant: Plant, layout: Layout, plan: Plan) -> Forecast {
  var loadings = List<Loading?>.filled(plan.collections.size, none)
  var busy_until = plan.loader_free_minute, full_piles = List<FullPile>()
  var held_back = List<HeldBack>()
  var bookings = plant.report().bookings
  start = plant.report().minute
  for minute in start..=plan.until_minute {
    plant.run_until(minute)
    for open in plant.report().bookings {
      for edit seen in bookings {
        if seen.booking == open.booking { seen.set_aside = open.set_aside }
      }
    }

    for mover in held_in_report(plant.report()) {
      if minute > start and held_back.all(held => held.mover != mover) {
        held_back.push(HeldBack { mover, minute: minute - 1 })
      }
    }

    for pile, station in plant.report().stations {
      is_full = layout.stations[pile] is :pile(spec) and station.kg == spec.capacity_kg
      if is_full and full_piles.all(full => full.pile != pile) {
        full_piles.push(FullPile { pile, minute })
      }
    }

    var ready = List<Int>()
    for truck, collection in plan.collections {
      is_waiting = collection.arrives_minute <= minute and loadings[truck] is none
      if is_waiting and pile_for(plant, collection) is not none { ready.push(truck) }
    }

    if minute < busy_until { continue }
    next = ready.min_by(truck => (plan.collections[truck].arrives_minute, truck)) else continue
    Collection { order, ticket, .. } = plan.collections[next]
    pile = pile_for(plant, plan.collections[next]) else panic("it's ready")
    busy_until = minute
    while (busy_until - minute) * plan.loader_tonnes_per_hour * 1000 < order.kg * 60 {
      busy_until += 1
    }

    loadings[next] = Loading {
      pile,
      starts_minute: minute,
      ends_minute: busy_until,
      kg_by_class: if ticket is some(number) {
        plant.collect(number)
      } else {
        plant.load(pile, order)
      },
    }
  }

  var trucks = List<Outlook>()
  for truck, collection in plan.collections {
    trucks.push(
      if loadings[truck] is some(loading) {
        :loads(loading)
      } else {
        reason_for(plant, layout, collection)
      }
    )
  }

  Forecast {
    trucks,
    full_piles,
    at_end: plant.report(),
    held_back,
    bookings: bookings.map(seen => BookingOutlook {
      ticket: seen.booking.ticket,
      set_aside_minute: seen.set_aside?.minute,
    }),
  }
}

fn booking_of(plant: Plant, truck: Collection) -> OpenBooking? {
  plant.report().bookings.first_where(open => open.booking.ticket == truck.ticket)
}

// Returns where a truck could load now.
fn pile_for(plant: Plant, truck: Collection) -> Int? {
  open = booking_of(plant, truck) else return plant.offers(truck.order).first()
  if open.set_aside is none { none } else { open.booking.pile }
}

// Returns why a truck isn't loaded.
fn reason_for(plant: Plant, layout: Layout, truck: Collection) -> Outlook {
  now = plant.report()
  booked = booking_of(plant, truck)?.booking
  if max(truck.arrives_minute, booked?.first_minute else 0) > now.minute { return :not_due }
  if pile_for(plant, truck) is not none { return :queued }

  piles = piles_like(plant, layout, truck.order).filter(pile => pile == (booked?.pile else pile))
  if piles.is_empty() { return :no_such_stone }
  if piles.all(pile => now.stations[pile].loose_kg_by_class.sum() < truck.order.kg) {
    return :too_little_stone
  }

  own = booked else return :spoken_for
  if first_waiting(plant, layout, own.pile) == own { :queued } else { :spoken_for }
}

fn first_waiting(plant: Plant, layout: Layout, pile: Int) -> Booking? {
  :pile(spec) = layout.stations[pile] else return none
  now = plant.report()
  aside_kg = now.stations[pile].kg - now.stations[pile].loose_kg_by_class.sum()
  due = now.bookings
    .filter(open => open.set_aside is none and open.booking.first_minute <= now.minute)
    .map(open => open.booking)
  waiting = due.filter(booking => {
    booking.pile == pile
      and now.stations[pile].kg > aside_kg
      and piles_like(plant, layout, booking.order).has(pile)
      and booking.order.kg + aside_kg <= spec.capacity_kg
  })

  waiting.min_by(booking => booking.first_minute)
}

fn held_in_report(report: Report) -> List<Mover> {
  var movers = List<Mover>()
  if report.is_feed_held_back { movers.push(:feed) }
  for at, station in report.stations {
    if station.is_held_back { movers.push(:machine(at)) }
  }

  movers
}

// Returns the piles that have the order's mixture, however little there is and whoever it's for.
// That goes by a pile's loose stone, or if there's none, by the stone of all of its bookings.
fn piles_like(plant: Plant, layout: Layout, order: Order) -> List<Int> {
  var stations = copy layout.stations
  for at, station in plant.report().stations {
    var stone = copy station.loose_kg_by_class
    if stone.sum() == 0 {
      for open in plant.report().bookings.filter(each => each.booking.pile == at) {
        kept = open.set_aside else continue
        for class, kg in kept.kg_by_class { stone[class] += kg }
      }
    }

    if edit stations[at] is :pile(spec) { spec.stock_kg = stone }
  }

  Plant.new(Layout { ..layout, stations }, 0).offers(Order { ..order, kg: 1 })
}

test "a day that goes as planned is just as the forecast said" (seed: u32) {
  var rng = random.new(seed)
  layout = random_layout(edit rng)
  var plant = random_plant(edit rng, layout)
  book_at_random(edit rng, edit plant, layout)
  plant.run_until(rng.below(30))
  move_at_random(edit rng, edit plant, layout)
  if each(false, true) { book_out_at_random(edit rng, edit plant, layout) }
  plan = random_plan_for(edit rng, plant)

  forecast = plant.forecast(plan)
  expect forecast == work_day(edit plant, layout, plan)
}

test "asking again, on a day that goes as planned, gives each truck the same answer" (seed: u32) {
  var rng = random.new(seed)
  layout = random_layout(edit rng)
  var plant = random_plant(edit rng, layout)
  book_at_random(edit rng, edit plant, layout)
  plan = random_plan_for(edit rng, plant)
  promised = plant.forecast(plan).trucks

  so_far = work_day(edit plant, layout, Plan { ..plan, until_minute: rng.below(61) })
  var rest = Plan { ..plan, collections: [] }, still_promised = List<Outlook>()
  for truck, outlook in so_far.trucks {
    if outlook is :loads(loading) {
      rest.loader_free_minute = max(rest.loader_free_minute, loading.ends_minute)
    } else {
      rest.collections.push(plan.collections[truck])
      still_promised.push(promised[truck])
    }
  }

  expect plant.forecast(rest).trucks == still_promised
}

test "what a quote lists alongside is what has piled up when its truck loads" (seed: u32) {
  var rng = random.new(seed)
  layout = random_layout(edit rng)
  var plant = random_plant(edit rng, layout)
  book_at_random(edit rng, edit plant, layout)
  plant.run_until(rng.below(30))
  move_at_random(edit rng, edit plant, layout)
  if each(false, true) { book_out_at_random(edit rng, edit plant, layout) }
  plan = random_plan_for(edit rng, plant)
  enquiry = random_enquiry(edit rng, plant, plan)
  own_pile = booking_of(plant, enquiry)?.booking.pile

  quote = plant.quote(plan, enquiry)
  loading = loading_of(quote.outlook)
  before = plant.report().stations
  extended = Plan {
    ..plan,
    collections: plan.collections + [enquiry],
    until_minute: loading?.starts_minute else plan.until_minute,
  }

  var unwanted = List<Buildup>()
  for pile, after in work_day(edit plant, layout, extended).at_end.stations {
    is_wanted = loading?.pile == pile
      or own_pile == pile
      or piles_like(plant, layout, enquiry.order).has(pile)
    if is_wanted or layout.stations[pile] is not :pile(_) or after.kg <= before[pile].kg {
      continue
    }

    var gains = copy after.kg_by_class
    for class, kg in before[pile].kg_by_class { gains[class] -= kg }
    unwanted.push(Buildup {
      pile,
      gained_kg: gains.sum(),
      gained_kg_by_class: gains,
      is_full: after.is_full,
    })
  }

  expect quote.alongside == unwanted
}

test "a quote is what the forecast says once its truck is in the plan" (seed: u32) {
  var rng = random.new(seed)
  layout = random_layout(edit rng)
  var plant = random_plant(edit rng, layout)
  book_at_random(edit rng, edit plant, layout)
  plan = random_plan_for(edit rng, plant)
  enquiry = random_enquiry(edit rng, plant, plan)

  quote = plant.quote(plan, enquiry)
  before = plant.forecast(plan).trucks
  after = plant.forecast(Plan { ..plan, collections: plan.collections + [enquiry] }).trucks
  expect quote.outlook == after[before.size]
  for truck, outlook in before {
    was = loading_of(outlook)?.starts_minute else 999
    expect quote.delayed.has(truck) == ((loading_of(after[truck])?.starts_minute else 999) > was)
  }
}

test "a quote lists just the bookings whose stone comes later if its sale is made" (seed: u32) {
  var rng = random.new(seed)
  layout = random_layout(edit rng)
  var plant = random_plant(edit rng, layout)
  book_at_random(edit rng, edit plant, layout)

  // Orders only compete if they're sized to the stone that the plant will make.
  made = plant.forecast(plan_of([], 60)).at_end.stations
  var most_kg = 1
  for pile, spec in layout.stations {
    if spec is not :pile(_) { continue }

    most_kg = max(most_kg, made[pile].kg)
    for _ in 0..3 {
      order = any_stone(1 + rng.below(made[pile].kg) / 2)
      booking = Booking { ticket: rng.below(99), pile, order, first_minute: rng.below(65) }
      plant.book(booking) catch _ {}
    }
  }

  plant.run_until(rng.below(10))
  plan = random_plan_for(edit rng, plant)
  enquiry = each(random_enquiry(edit rng, plant, plan), Collection {
    arrives_minute: rng.below(30),
    order: any_stone(1 + rng.below(most_kg) / 3),
  })

  quote = plant.quote(plan, enquiry)
  var sold = copy plant
  after = work_day(edit sold, layout, Plan { ..plan, collections: plan.collections + [enquiry] })
  var later = List<Int>()
  for place, before in work_day(edit plant, layout, plan).bookings {
    if (after.bookings[place].set_aside_minute else 999) > (before.set_aside_minute else 999) {
      later.push(before.ticket)
    }
  }

  expect quote.delayed_tickets == later
}

test "a machine does nothing while a bin that it feeds stays full" (seed: u32) {
  var rng = random.new(seed)
  layout = random_layout(edit rng)
  var plant = random_plant(edit rng, layout)
  for minute in 1..60 {
    before = plant.report().stations
    plant.run_until(minute)
    after = plant.report().stations
    for at, spec in layout.stations {
      full = outlets_of(spec).filter(to => before[to].is_full)
      expect before[at].is_stopped == not full.is_empty()

      // A machine that has its turn first may make room in the same minute.
      if full.any(to => to > at or after[to].handled_kg == before[to].handled_kg) {
        expect after[at].handled_kg == before[at].handled_kg
      }
    }
  }
}

test "a plant that has backed up always moves again once its piles are cleared" (seed: u32) {
  var rng = random.new(seed)
  layout = random_layout(edit rng)
  var plant = random_plant(edit rng, layout)
  for minute in [40, 80, 120] {
    plant.run_until(minute)
    for pile, spec in layout.stations {
      kg = plant.report().stations[pile].kg
      if spec is :pile(_) and kg > 0 { _ = plant.load(pile, Order { kg, limits: [] }) }
    }

    // Following full bins downstream has to reach an end, or they'd be waiting on each other.
    before = plant.report()
    var stuck = List.filled_by(layout.stations.size, at => before.stations[at].is_full)
    for _ in layout.stations {
      stuck = List.filled_by(
        stuck.size,
        at => stuck[at] and outlets_of(layout.stations[at]).any(to => stuck[to]),
      )
    }

    expect not stuck.has(true)

    plant.run_until(minute + 1)
    if before.stations.any(station => station.kg > 0) {
      expect total_handled(plant.report()) > total_handled(before)
    }
  }
}

// Returns 100 parts of stone, shared among the classes in any way.
fn random_percents(edit rng: random.Rng, class_count: Size) -> List<Int> {
  var percents = List<Int>()
  for _ in 1..class_count {
    percents.push(rng.below(2) * rng.below(101 - percents.sum()))
  }

  percents.push(100 - percents.sum())
  rng.shuffle(edit percents)
  percents
}

test "a mixture is accepted by class, and never misread if it's percent passing" (seed: u32) {
  var rng = random.new(seed)
  layout = random_layout(edit rng)
  by_class = random_percents(edit rng, layout.sieve_microns.size)
  passing = List.filled_by(by_class.size, class => by_class[..=class].sum())
  parts = each(by_class, passing, passing.map(percent => 2 * percent))

  // Stone that's all in the largest class reads the same both ways.
  would_mislead = parts == passing and passing != by_class

  for at in 0..layout.stations.size {
    var changed = copy layout
    if edit changed.stations[at] is :crusher(crusher) { crusher.product = parts }
    if edit changed.stations[at] is :pile(pile) {
      pile = PileSpec { capacity_kg: 999, stock_kg: parts }
    }

    if would_mislead and layout.stations[at] is :crusher(_) {
      expect Plant.new(changed, 0) fails Problem { subject: :station(at), fault: :not_by_class }
    } else {
      expect Plant.new(changed, 0) succeeds
    }
  }

  var plant = Plant.new(layout, 0), feeds = random_feeds(edit rng)
  place = rng.below(feeds.size)
  feeds[place].grading = parts
  if would_mislead {
    expect plant.set_feeds(feeds) fails Problem { subject: :feed(place), fault: :not_by_class }
  } else {
    expect plant.set_feeds(feeds) succeeds
  }
}

test "a message names its subject" {
  expect describe(Problem { subject: :plant, fault: :in_the_past })
    == "the plant has already run past that minute"
  expect describe(Problem { subject: :collection(2), fault: :bad_percent })
    == "collection 2: a percentage has to be from 0 to 100"
  expect describe(Problem { subject: :station(2), fault: :not_by_class })
    == "station 2: this looks like percent passing, but each class's own part is wanted"
  for (subject, name) in [
    (Subject.station(3), "station 3"),
    (:feed(1), "feed 1"),
    (:order, "the order"),
    (:plan, "the plan"),
    (:ticket(106), "ticket 106"),
    (:move, "the move"),
  ] {
    expect describe(Problem { subject, fault: :bad_minute })
      == "{name}: a minute has to be from 0 to a billion"
  }
}
