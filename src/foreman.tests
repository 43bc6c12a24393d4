// A foreman who knows nothing of forecasts, and looks round the yard once a minute. He uses only
// what C can call, and never asks for a forecast or a quote, so that he can check them.

import ./layout { Layout }
import ./order { Order }
import ./plant {
  Booking, BookingOutlook, Collection, Forecast, FullPile, HeldBack, Loading, Mover, OpenBooking,
  Outlook, Plan, Plant, Report,
}

// Works through a plan on the real plant, and returns what happened.
pub fn work_day(edit plant: Plant, layout: Layout, plan: Plan) -> Forecast {
  var loadings = List<Loading?>.filled(plan.collections.size, none)
  var busy_until = plan.loader_free_minute, full_piles = List<FullPile>()
  var held_back = List<HeldBack>()
  var bookings = plant.report().bookings
  start = plant.report().minute
  for minute in start..=plan.until_minute {
    plant.run_until(minute)
    for open in plant.report().bookings {
      for edit seen in bookings {
        if seen.booking == open.booking { seen.set_aside = open.set_aside }
      }
    }

    for mover in held_in_report(plant.report()) {
      if minute > start and held_back.all(held => held.mover != mover) {
        held_back.push(HeldBack { mover, minute: minute - 1 })
      }
    }

    for pile, station in plant.report().stations {
      is_full = layout.stations[pile] is :pile(spec) and station.kg == spec.capacity_kg
      if is_full and full_piles.all(full => full.pile != pile) {
        full_piles.push(FullPile { pile, minute })
      }
    }

    var ready = List<Int>()
    for truck, collection in plan.collections {
      is_waiting = collection.arrives_minute <= minute and loadings[truck] is none
      if is_waiting and pile_for(plant, collection) is not none { ready.push(truck) }
    }

    if minute < busy_until { continue }
    next = ready.min_by(truck => (plan.collections[truck].arrives_minute, truck)) else continue
    Collection { order, ticket, .. } = plan.collections[next]
    pile = pile_for(plant, plan.collections[next]) else panic("it's ready")
    busy_until = minute
    while (busy_until - minute) * plan.loader_tonnes_per_hour * 1000 < order.kg * 60 {
      busy_until += 1
    }

    loadings[next] = Loading {
      pile,
      starts_minute: minute,
      ends_minute: busy_until,
      kg_by_class: if ticket is some(number) {
        plant.collect(number)
      } else {
        plant.load(pile, order)
      },
    }
  }

  var trucks = List<Outlook>()
  for truck, collection in plan.collections {
    trucks.push(
      if loadings[truck] is some(loading) {
        :loads(loading)
      } else {
        reason_for(plant, layout, collection)
      }
    )
  }

  Forecast {
    trucks,
    full_piles,
    at_end: plant.report(),
    held_back,
    bookings: bookings.map(seen => BookingOutlook {
      ticket: seen.booking.ticket,
      set_aside_minute: seen.set_aside?.minute,
    }),
  }
}

pub fn booking_of(plant: Plant, truck: Collection) -> OpenBooking? {
  plant.report().bookings.first_where(open => open.booking.ticket == truck.ticket)
}

// Returns where a truck could load now.
fn pile_for(plant: Plant, truck: Collection) -> Int? {
  open = booking_of(plant, truck) else return plant.offers(truck.order).first()
  if open.set_aside is none { none } else { open.booking.pile }
}

// Returns why a truck isn't loaded.
fn reason_for(plant: Plant, layout: Layout, truck: Collection) -> Outlook {
  now = plant.report()
  booked = booking_of(plant, truck)?.booking
  if max(truck.arrives_minute, booked?.first_minute else 0) > now.minute { return :not_due }
  if pile_for(plant, truck) is not none { return :queued }

  piles = piles_like(plant, layout, truck.order).filter(pile => pile == (booked?.pile else pile))
  if piles.is_empty() { return :no_such_stone }
  if piles.all(pile => now.stations[pile].loose_kg_by_class.sum() < truck.order.kg) {
    return :too_little_stone
  }

  own = booked else return :spoken_for
  if first_waiting(plant, layout, own.pile) == own { :queued } else { :spoken_for }
}

fn first_waiting(plant: Plant, layout: Layout, pile: Int) -> Booking? {
  :pile(spec) = layout.stations[pile] else return none
  now = plant.report()
  aside_kg = now.stations[pile].kg - now.stations[pile].loose_kg_by_class.sum()
  due = now.bookings
    .filter(open => open.set_aside is none and open.booking.first_minute <= now.minute)
    .map(open => open.booking)
  waiting = due.filter(booking => {
    booking.pile == pile
      and now.stations[pile].kg > aside_kg
      and piles_like(plant, layout, booking.order).has(pile)
      and booking.order.kg + aside_kg <= spec.capacity_kg
  })

  waiting.min_by(booking => booking.first_minute)
}

fn held_in_report(report: Report) -> List<Mover> {
  var movers = List<Mover>()
  if report.is_feed_held_back { movers.push(:feed) }
  for at, station in report.stations {
    if station.is_held_back { movers.push(:machine(at)) }
  }

  movers
}

// Returns the piles that have the order's mixture, however little there is and whoever it's for.
// That goes by a pile's loose stone, or if there's none, by the stone of all of its bookings.
pub fn piles_like(plant: Plant, layout: Layout, order: Order) -> List<Int> {
  var stations = copy layout.stations
  for at, station in plant.report().stations {
    var stone = copy station.loose_kg_by_class
    if stone.sum() == 0 {
      for open in plant.report().bookings.filter(each => each.booking.pile == at) {
        kept = open.set_aside else continue
        for class, kg in kept.kg_by_class { stone[class] += kg }
      }
    }

    if edit stations[at] is :pile(spec) { spec.stock_kg = stone }
  }

  Plant.new(Layout { ..layout, stations }, 0).offers(Order { ..order, kg: 1 })
}
