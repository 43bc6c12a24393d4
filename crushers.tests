// Tries the rules on plants that are wired at random, using only what C can call.

import random
import ./src/feed { FeedSpec }
import ./src/foreman { booking_of, piles_like, work_day }
import ./src/layout { PileSpec }
import ./src/model { Model }
import ./src/order { Order }
import ./src/plant { Booking, Buildup, Collection, Loading, Outlook, Plan, Plant, Report }
import ./src/problem { Subject }
import ./src/random_plants {
  outlets_of, random_booking, random_day, random_enquiry, random_feeds, random_layout, random_move,
  random_plan_for, random_plant, random_truck,
}
import ./src/samples { any_stone, plan_of }

// Books, collects or cancels a ticket on both, and expects the same answer.
fn deal_with_ticket(edit rng: random.Rng, edit plant: Plant, edit model: Model) {
  booking = random_booking(edit rng, model.layout)
  ticket = booking.ticket
  match rng.below(6) {
    0 => {
      model.cancel(ticket) catch fault {
        expect plant.cancel(ticket) fails Problem { subject: :ticket(ticket), fault }
        return
      }

      plant.cancel(ticket)
    }
    1..=2 => {
      stone = model.collect(ticket) catch fault {
        expect plant.collect(ticket) fails Problem { subject: :ticket(ticket), fault }
        return
      }

      expect plant.collect(ticket) == stone
    }
    else => {
      model.book(booking) catch fault {
        expect plant.book(booking) fails Problem { fault, .. }
        return
      }

      plant.book(booking)
    }
  }

  expect plant.report() == model.report()
}

// Tries a move on both, and expects the same answer.
fn try_move(edit rng: random.Rng, edit plant: Plant, edit model: Model) {
  (from, into, kg) = random_move(edit rng, plant, model.layout)
  stone = model.move(from, into, kg) catch fault {
    expect plant.move(from, into, kg) fails Problem { fault, .. }
    return
  }

  expect plant.move(from, into, kg) == stone
}

test "a plant agrees with the plain model, to the kilogram, whatever the office does" (seed: u32) {
  var rng = random.new(seed)
  layout = random_layout(edit rng)
  start = rng.below(30)
  var plant = Plant.new(layout, start), model = Model.new(layout, start)
  first_feeds = random_feeds(edit rng)
  model.set_feeds(first_feeds)
  plant.set_feeds(first_feeds)

  has_bookings = each(false, true)
  has_moves = each(false, true)
  for _ in 0..60 {
    if has_bookings { deal_with_ticket(edit rng, edit plant, edit model) }
    if has_moves {
      try_move(edit rng, edit plant, edit model)
      expect plant.report() == model.report()
    }

    at = rng.below(layout.stations.size)
    match rng.below(12) {
      0 => {
        // These may all be in the past, or none may have started yet.
        delay = rng.below(2) * model.minute
        drawn = random_feeds(edit rng)
        feeds = drawn.first_items(rng.below(4))
          .map(feed => FeedSpec { ..feed, from_minute: feed.from_minute + delay })
        model.set_feeds(feeds)
        plant.set_feeds(feeds)
      }
      1 => if layout.stations[at] is :screen(_) {
        model.clean_screen(at)
        plant.clean_screen(at)
      }
      2..=5 => {
        order = random_truck(edit rng).order
        expect plant.offers(order) == model.offers(order)
        if model.load_fault(at, order) is some(fault) {
          expect plant.load(at, order) fails Problem { subject: :station(at), fault }
        } else {
          expect plant.load(at, order) == model.load(at, order.kg)
        }
      }
      else => {
        for _ in 0..rng.below(6) { model.run_minute() }
        plant.run_until(model.minute)
      }
    }

    expect plant.report() == model.report()
  }
}

fn loading_of(outlook: Outlook) -> Loading? {
  if outlook is :loads(loading) { loading } else { none }
}

// A minute of none means never.
fn is_put_back(before: Int?, after: Int?) -> Bool {
  match (before, after) {
    (none, _) => false
    (some(_), none) => true
    (some(earlier), some(later)) => later > earlier
  }
}

test "a day that goes as planned is just as the forecast said" (seed: u32) {
  var rng = random.new(seed)
  var day = random_day(edit rng)
  day.get_under_way(edit rng, books_out: each(false, true))
  plan = random_plan_for(edit rng, day.plant)

  forecast = day.plant.forecast(plan)
  expect forecast == work_day(edit day.plant, day.layout, plan)
}

test "asking again, on a day that goes as planned, gives each truck the same answer" (seed: u32) {
  var rng = random.new(seed)
  var day = random_day(edit rng)
  plan = random_plan_for(edit rng, day.plant)
  promised = day.plant.forecast(plan).trucks

  so_far = work_day(edit day.plant, day.layout, Plan { ..plan, until_minute: rng.below(61) })
  var rest = Plan { ..plan, collections: [] }, still_promised = List<Outlook>()
  for truck, outlook in so_far.trucks {
    if outlook is :loads(loading) {
      rest.loader_free_minute = max(rest.loader_free_minute, loading.ends_minute)
    } else {
      rest.collections.push(plan.collections[truck])
      still_promised.push(promised[truck])
    }
  }

  expect day.plant.forecast(rest).trucks == still_promised
}

test "what a quote lists alongside is what has piled up when its truck loads" (seed: u32) {
  var rng = random.new(seed)
  var day = random_day(edit rng)
  day.get_under_way(edit rng, books_out: each(false, true))
  plan = random_plan_for(edit rng, day.plant)
  enquiry = random_enquiry(edit rng, day.plant, plan)
  own_pile = booking_of(day.plant, enquiry)?.booking.pile

  quote = day.plant.quote(plan, enquiry)
  loading = loading_of(quote.outlook)
  before = day.plant.report().stations
  extended = Plan {
    ..plan,
    collections: plan.collections + [enquiry],
    until_minute: loading?.starts_minute else plan.until_minute,
  }

  var unwanted = List<Buildup>()
  for pile, after in work_day(edit day.plant, day.layout, extended).at_end.stations {
    is_wanted = loading?.pile == pile
      or own_pile == pile
      or piles_like(day.plant, day.layout, enquiry.order).has(pile)
    if is_wanted or day.layout.stations[pile] is not :pile(_) or after.kg <= before[pile].kg {
      continue
    }

    var gains = copy after.kg_by_class
    for class, kg in before[pile].kg_by_class { gains[class] -= kg }
    unwanted.push(Buildup {
      pile,
      gained_kg: gains.sum(),
      gained_kg_by_class: gains,
      is_full: after.is_full,
    })
  }

  expect quote.alongside == unwanted
}

test "a quote is what the forecast says once its truck is in the plan" (seed: u32) {
  var rng = random.new(seed)
  var day = random_day(edit rng)
  plan = random_plan_for(edit rng, day.plant)
  enquiry = random_enquiry(edit rng, day.plant, plan)

  quote = day.plant.quote(plan, enquiry)
  before = day.plant.forecast(plan).trucks
  after = day.plant.forecast(Plan { ..plan, collections: plan.collections + [enquiry] }).trucks
  expect quote.outlook == after[before.size]
  for truck, outlook in before {
    expect quote.delayed.has(truck)
      == is_put_back(loading_of(outlook)?.starts_minute, loading_of(after[truck])?.starts_minute)
  }
}

test "a quote lists just the bookings whose stone comes later if its sale is made" (seed: u32) {
  var rng = random.new(seed)
  var day = random_day(edit rng)

  // Orders only compete if they're sized to the stone that the plant will make.
  made = day.plant.forecast(plan_of([], 60)).at_end.stations
  var most_kg = 1
  for pile, spec in day.layout.stations {
    if spec is not :pile(_) { continue }

    most_kg = max(most_kg, made[pile].kg)
    for _ in 0..3 {
      order = any_stone(1 + rng.below(made[pile].kg) / 2)
      booking = Booking { ticket: rng.below(99), pile, order, first_minute: rng.below(65) }
      day.plant.book(booking) catch _ {}
    }
  }

  day.plant.run_until(rng.below(10))
  plan = random_plan_for(edit rng, day.plant)
  enquiry = each(random_enquiry(edit rng, day.plant, plan), Collection {
    arrives_minute: rng.below(30),
    order: any_stone(1 + rng.below(most_kg) / 3),
  })

  quote = day.plant.quote(plan, enquiry)
  var sold = copy day.plant
  after =
    work_day(edit sold, day.layout, Plan { ..plan, collections: plan.collections + [enquiry] })
  var later = List<Int>()
  for place, before in work_day(edit day.plant, day.layout, plan).bookings {
    if is_put_back(before.set_aside_minute, after.bookings[place].set_aside_minute) {
      later.push(before.ticket)
    }
  }

  expect quote.delayed_tickets == later
}

test "a machine does nothing while a bin that it feeds stays full" (seed: u32) {
  var rng = random.new(seed)
  layout = random_layout(edit rng)
  var plant = random_plant(edit rng, layout)
  for minute in 1..60 {
    before = plant.report().stations
    plant.run_until(minute)
    after = plant.report().stations
    for at, spec in layout.stations {
      full = outlets_of(spec).filter(to => before[to].is_full)
      expect before[at].is_stopped == not full.is_empty()

      // A machine that has its turn first may make room in the same minute.
      if full.any(to => to > at or after[to].handled_kg == before[to].handled_kg) {
        expect after[at].handled_kg == before[at].handled_kg
      }
    }
  }
}

fn total_handled(report: Report) -> Int { report.stations.sum(station => station.handled_kg) }

test "a plant that has backed up always works again once its piles are cleared" (seed: u32) {
  var rng = random.new(seed)
  layout = random_layout(edit rng)
  var plant = random_plant(edit rng, layout)
  for minute in [40, 80, 120] {
    plant.run_until(minute)
    for pile, spec in layout.stations {
      kg = plant.report().stations[pile].kg
      if spec is :pile(_) and kg > 0 { _ = plant.load(pile, Order { kg, limits: [] }) }
    }

    // Following full bins downstream has to reach an end, or they'd be waiting on each other.
    before = plant.report()
    var stuck = List.filled_by(layout.stations.size, at => before.stations[at].is_full)
    for _ in layout.stations {
      stuck = List.filled_by(
        stuck.size,
        at => stuck[at] and outlets_of(layout.stations[at]).any(to => stuck[to]),
      )
    }

    expect not stuck.has(true)

    plant.run_until(minute + 1)
    if before.stations.any(station => station.kg > 0) {
      expect total_handled(plant.report()) > total_handled(before)
    }
  }
}

// Returns 100 parts of stone, shared among the classes in any way.
fn random_percents(edit rng: random.Rng, class_count: Size) -> List<Int> {
  var percents = List<Int>()
  for _ in 1..class_count {
    percents.push(rng.below(2) * rng.below(101 - percents.sum()))
  }

  percents.push(100 - percents.sum())
  rng.shuffle(edit percents)
  percents
}

test "a mixture is accepted by class, and never misread if it's percent passing" (seed: u32) {
  var rng = random.new(seed)
  layout = random_layout(edit rng)
  by_class = random_percents(edit rng, layout.sieve_microns.size)
  passing = List.filled_by(by_class.size, class => by_class[..=class].sum())
  parts = each(by_class, passing, passing.map(percent => 2 * percent))

  // Stone that's all in the largest class reads the same both ways.
  would_mislead = parts == passing and passing != by_class

  for at in 0..layout.stations.size {
    var changed = copy layout
    if edit changed.stations[at] is :crusher(crusher) { crusher.product = parts }
    if edit changed.stations[at] is :pile(pile) {
      pile = PileSpec { capacity_kg: 999, stock_kg: parts }
    }

    if would_mislead and layout.stations[at] is :crusher(_) {
      expect Plant.new(changed, 0) fails Problem { subject: :station(at), fault: :not_by_class }
    } else {
      expect Plant.new(changed, 0) succeeds
    }
  }

  var plant = Plant.new(layout, 0), feeds = random_feeds(edit rng)
  place = rng.below(feeds.size)
  feeds[place].grading = parts
  if would_mislead {
    expect plant.set_feeds(feeds) fails Problem { subject: :feed(place), fault: :not_by_class }
  } else {
    expect plant.set_feeds(feeds) succeeds
  }
}

test "a message names its subject" {
  expect describe(Problem { subject: :plant, fault: :in_the_past })
    == "the plant has already run past that minute"
  expect describe(Problem { subject: :collection(2), fault: :bad_percent })
    == "collection 2: a percentage has to be from 0 to 100"
  expect describe(Problem { subject: :station(2), fault: :not_by_class })
    == "station 2: this looks like percent passing, but each class's own part is wanted"
  for (subject, name) in [
    (Subject.station(3), "station 3"),
    (:feed(1), "feed 1"),
    (:order, "the order"),
    (:plan, "the plan"),
    (:ticket(106), "ticket 106"),
    (:move, "the move"),
  ] {
    expect describe(Problem { subject, fault: :bad_minute })
      == "{name}: a minute has to be from 0 to a billion"
  }
}
