// Plays a plan out on a copy of the plant, for a forecast or a quote.

part of plant

// A plan that's being played out. The loader has had its turn in the plant's current minute.
type Trial {
  plant: Plant,
  collections: List<Collection>,
  loader_rate: TonnesPerHour,
  until: Minute,
  // The trucks that haven't been loaded, in order of arrival.
  queue: List<Size>,
  loadings: List<Loading?>,
  loader_free_at: Int,
  // When the loader was first free for these trucks.
  first_free_at: ProofOnly<Int>,
  // The plant's minute when the trial began.
  began_at: ProofOnly<Int>,
  // The bookings that were open then.
  first_bookings: ProofOnly<List<OpenBooking>>,
  full_piles: List<FullPile> = [],
  held_back: List<HeldBack> = [],
  // The bookings that these trucks have closed, as they were just before.
  collected: List<OpenBooking> = [],
}
  claim @loadings.size == @collections.size and @loader_rate >= 1 and @plant.now <= @until
  claim @first_free_at <= max(@plant.now, @loader_free_at)
  claim @began_at <= @plant.now and is_in_order(@held_back)
  claim every held in @held_back { @began_at <= held.minute < @plant.now }
  claim has_no_repeats(@queue)
  claim every truck in @queue { truck < @collections.size and @loadings[truck] is none }
  // A truck's ticket is its own, and stays open for its order until it's loaded.
  claim have_own_bookings(@collections) and agree_with(@plant.bookings, @first_bookings)
  claim every truck, collection in @collections {
    if @loadings[truck] is none { @plant.is_booked_for(collection) }
  }
  claim every method {
    identical(@plant.layout, old @plant.layout)
      and identical(@collections, old @collections)
      and @until == old @until
      and identical(@first_free_at, old @first_free_at)
      and identical(@began_at, old @began_at)
      and identical(@first_bookings, old @first_bookings)
  }
  claim every truck, slot in @loadings {
    if slot is some(loading) {
      loading.suits(@collections[truck], @plant.sieves)
        and loading.honors(@collections[truck], @first_bookings)
        and @first_free_at <= loading.starts_minute
        and loading.ends_minute <= @loader_free_at
    }
  }
  claim every first, a in @loadings {
    every second, b in @loadings {
      if first != second and a is some(one) and b is some(other) { one.is_apart_from(other) }
    }
  }

fn Trial.new(plant: Plant, plan: Plan) -> Trial fails Problem {
  claim succeeds == plant.can_play(plan)
  claim if succeeds {
    result.until == plan.until_minute
      and result.began_at == plant.now
      and identical(result.first_bookings, plant.bookings)
  }

  claim if succeeds {
    result.first_free_at == max(plant.now, plan.loader_free_minute)
  }

  claim if succeeds {
    identical(result.collections, plan.collections) and identical(result.plant.layout, plant.layout)
  }

  for truck, collection in plan.collections {
    checking(:collection(truck), () => plant.check_truck(collection, plan.collections[..truck]))
  }

  var trial = Trial {
    plant,
    collections: plan.collections,
    loader_rate: checking(:plan, () => checked_rate(plan.loader_tonnes_per_hour)),
    until: checking(:plan, () => plant.checked_future(plan.until_minute)),
    queue: List.filled_by(plan.collections.size, truck => truck),
    loadings: List.filled(plan.collections.size, none),
    loader_free_at: checking(:plan, () => checked_minute(plan.loader_free_minute)),
    first_free_at: proof_only(max(plant.now, plan.loader_free_minute)),
    began_at: proof_only(plant.now),
    first_bookings: proof_only(plant.bookings),
  }

  trial.queue.sort_by(truck => plan.collections[truck].arrives_minute)
  trial.note_full_piles()
  trial.load_next()
  trial
}

fn Trial.is_over(self) -> Bool { @plant.now >= @until }

fn Trial.run_to_end(edit self) {
  claim @plant.now == @until

  while not @is_over() { @advance() }
}

// Stops once the truck has started loading, or else at the end.
fn Trial.run_until_loaded(edit self, truck: Size) {
  require truck < @collections.size

  while @loadings[truck] is none and not @is_over() { @advance() }
}

fn Trial.advance(edit self) {
  require not @is_over()

  minute = @plant.now
  @plant.run_minute()
  note_held_back(edit @held_back, @plant, minute)
  @note_full_piles()
  @load_next()
}

fn Trial.note_full_piles(edit self) {
  for at, station in @plant.stations {
    is_full = station.role is :pile and @plant.yard.bins[at].is_full()
    if is_full and not @full_piles.any(full => full.pile == at) {
      @full_piles.push(FullPile { pile: at, minute: @plant.now })
    }
  }
}

// If the loader is free, it takes the truck that has waited longest of those whose stone is ready.
fn Trial.load_next(edit self) {
  now = @plant.now
  first = @queue.first() else return
  if now < @loader_free_at or now < @collections[first].arrives_minute { return }

  shortlist = @plant.shortlist()
  ready = @plant.ready_tickets()
  for place in 0..@queue.size {
    truck = @queue[place]
    if @collections[truck].arrives_minute > now { return }

    order = @collections[truck].order
    (pile, kg_by_class) = if @collections[truck].ticket is some(ticket) {
      booked = ready.get(ticket) else continue
      @collected.push(@plant.bookings[booked])
      (@plant.bookings[booked].booking.pile, @plant.hand_over(booked))
    } else {
      offered = @plant.first_offer(order, shortlist) else continue
      (offered, @plant.fill_truck(offered, order))
    }

    @loader_free_at = now + (order.kg * 60).ceil_div(@loader_rate * 1000)
    @loadings[truck] = Loading {
      pile,
      starts_minute: now,
      ends_minute: @loader_free_at,
      kg_by_class,
    }

    @queue.remove(place)
    return
  }
}

fn Trial.outlook(self, truck: Size) -> Outlook {
  require truck < @collections.size

  if @loadings[truck] is some(loading) { return :loads(loading) }

  Collection { arrives_minute, order, ticket } = @collections[truck]
  if arrives_minute > @plant.now { return :not_due }

  number = ticket else return reason_from(@plant.best_supply(order))
  @plant.booked_reason(@plant.find_booking(number) else never)
}

// Returns why a booking's truck, which has arrived, hasn't been loaded.
fn Plant.booked_reason(self, place: Size) -> Outlook {
  require place < @bookings.size

  claim result is not :loads(_)

  Booking { pile, order, first_minute, .. } = @bookings[place].booking
  if first_minute > @now { return :not_due }
  if @bookings[place].set_aside is not none { return :queued }

  // It can be first in line itself, if this minute's load brought the pile within its limits.
  supply = @supply(order, @stock_at(pile) else never)
  if supply == :spoken_for(place) { :queued } else { reason_from(supply) }
}

table reason_from(supply: Supply) -> Outlook {
  :wrong_mixture    => :no_such_stone
  :too_little_loose => :too_little_stone
  :spoken_for(_)    => :spoken_for
  :offered          => :queued
}

fn Trial.booking_outlook(self, ticket: Int) -> BookingOutlook {
  found = @collected.first_where(closed => closed.booking.ticket == ticket)
    else @plant.bookings.first_where(open => open.booking.ticket == ticket)
  BookingOutlook { ticket, set_aside_minute: found?.set_aside?.minute }
}
