part of plant

// A truck that the office expects.
pub data Collection {
  // A minute that has passed means that it's waiting now.
  arrives_minute: Int,
  order: Order,
  // The open booking that it collects, which has to be for the same order. An ordinary truck has
  // none.
  ticket: Int? = none,
}

// What the office expects from now on.
pub data Plan {
  // These can be in any order. Leave out the trucks that have been loaded.
  collections: List<Collection>,
  // There's one loader, which fills one truck at a time.
  loader_tonnes_per_hour: Int,
  // The last minute at which a truck can start loading.
  until_minute: Int,
  // When the loader finishes the truck that it's filling, if `load` has already taken that stone. A
  // minute that has passed, such as 0, means that it's free now.
  loader_free_minute: Int = 0,
}

spec fn Collection.is_valid(self, sieves: Sieves) -> Bool {
  0 <= @arrives_minute <= last_minute and @order.is_valid(sieves)
}

// Whether any ticket that a truck names is open, for the same order.
spec fn Plant.is_booked_for(self, truck: Collection) -> Bool {
  if truck.ticket is some(ticket) {
    any open in @bookings {
      open.booking.ticket == ticket and open.booking.order.is_like(truck.order)
    }
  }
}

// Whether a truck can join the `others` in a plan.
spec fn Plant.can_expect(self, truck: Collection, others: [Collection]) -> Bool {
  truck.is_valid(@sieves)
    and @is_booked_for(truck)
    and every other in others { truck.ticket is none or other.ticket != truck.ticket }
}

// Whether no two trucks name the same ticket.
spec fn have_own_bookings(trucks: [Collection]) -> Bool {
  every later in 0..trucks.size {
    every earlier in 0..later {
      trucks[later].ticket is none or trucks[earlier].ticket != trucks[later].ticket
    }
  }
}

spec fn Plant.can_play(self, plan: Plan) -> Bool {
  @now <= plan.until_minute <= last_minute
    and 0 <= plan.loader_free_minute <= last_minute
    and TonnesPerHour.of(plan.loader_tonnes_per_hour) is some(rate)
    and rate >= 1
    and have_own_bookings(plan.collections)
    and every truck in plan.collections { truck.is_valid(@sieves) and @is_booked_for(truck) }
}

pub data Loading { pile: Int, starts_minute: Int, ends_minute: Int, kg_by_class: List<Int> }

spec fn Loading.suits(self, collection: Collection, sieves: Sieves) -> Bool {
  collection.arrives_minute <= @starts_minute < @ends_minute
    and collection.order.is_filled_by(@kg_by_class, sieves)
}

// Whether it's from the pile that was booked for any ticket that the truck names, isn't before that
// booking's first minute, and is the very stone that's set aside for it, if any is yet.
spec fn Loading.honors(self, truck: Collection, bookings: [OpenBooking]) -> Bool {
  every open in bookings {
    if truck.ticket == open.booking.ticket {
      @pile == open.booking.pile
        and @starts_minute >= open.booking.first_minute
        and if open.set_aside is some(kept) { @kg_by_class == kept.kg_by_class }
    }
  }
}

spec fn Loading.is_apart_from(self, other: Loading) -> Bool {
  @ends_minute <= other.starts_minute or other.ends_minute <= @starts_minute
}

// When a truck will be loaded, or else why it still isn't at the plan's last minute.
pub type Outlook =
  | loads(Loading)
  // It hasn't arrived, or its booking's first minute hasn't come.
  | not_due
  // Its stone is there, but the loader is busy.
  | queued
  // A pile has the right mixture, but too little loose stone. Its mixture is that of its loose
  // stone, or if it has none, of all that's set aside there. Here and below, a booked truck only
  // counts its own pile.
  | too_little_stone
  // No pile has the right mixture.
  | no_such_stone
  // There's enough good loose stone, but a waiting booking comes first.
  | spoken_for

pub data FullPile { pile: Int, minute: Int }

// The feed, or the machine at a position in the layout.
pub type Mover = feed | machine(Int)

// The minute from 07:13 to 07:14 counts as 07:13, and the report at 07:14 shows it.
pub data HeldBack { mover: Mover, minute: Int }

// Where it comes in a tie.
spec fn Mover.rank(self) -> Int {
  if self is :machine(at) { at } else { -1 }
}

spec fn Plant.holds_back(self, mover: Mover) -> Bool {
  match mover {
    :feed => @is_feed_held_back
    :machine(at) => 0 <= at < @stations.size and @stations[at].is_held_back
  }
}

// Whether each comes once, earliest first, with ties in order.
spec fn is_in_order(listed: [HeldBack]) -> Bool {
  every later in 0..listed.size {
    every earlier in 0..later {
      (a, b) = (listed[earlier], listed[later])
      a.mover != b.mover
        and (a.minute < b.minute or (a.minute == b.minute and a.mover.rank() < b.mover.rank()))
    }
  }
}

pub data BookingOutlook {
  ticket: Int,
  // When its stone was or will be set aside, or none if it isn't by the plan's last minute.
  set_aside_minute: Int?,
}

pub data Forecast {
  // These are in the order of the plan's collections.
  trucks: List<Outlook>,
  // When each pile that fills is first full, earliest first.
  full_piles: List<FullPile>,
  // The plant at the plan's last minute.
  at_end: Report,
  // What a loop holds back in the minutes that the forecast runs, each with the first such minute,
  // earliest first. A tie goes to the feed, and then by the layout's order.
  held_back: List<HeldBack>,
  // Each booking that's open now, in the order booked.
  bookings: List<BookingOutlook>,
}

// Plays the plan out on a copy of the plant.
export fn Plant.forecast(self, plan: Plan) -> Forecast fails Problem {
  claim succeeds == @can_play(plan)
  claim if succeeds {
    result.trucks.size == plan.collections.size and result.at_end.minute == plan.until_minute
  }

  // A truck gets the stone that it came for, and not before it's there.
  claim if succeeds {
    every truck, outlook in result.trucks {
      if outlook is :loads(loading) { loading.suits(plan.collections[truck], @sieves) }
    }
  }

  // **Stone that's set aside is safe.** A booked truck gets its own.
  claim if succeeds {
    every truck, outlook in result.trucks {
      if outlook is :loads(loading) { loading.honors(plan.collections[truck], @bookings) }
    }
  }

  claim if succeeds {
    result.bookings.size == @bookings.size
      and every place, open in @bookings { result.bookings[place].ticket == open.booking.ticket }
  }

  // The loader is never promised for a minute that has passed, or before it's free.
  claim if succeeds {
    every outlook in result.trucks {
      if outlook is :loads(loading) { loading.starts_minute >= max(@now, plan.loader_free_minute) }
    }
  }

  // Nor is it promised to two trucks at once.
  claim if succeeds {
    every first, a in result.trucks {
      every second, b in result.trucks {
        if first != second and a is :loads(one) and b is :loads(other) { one.is_apart_from(other) }
      }
    }
  }

  // What's held back comes once and in order, and only at a minute that the forecast runs.
  claim if succeeds {
    is_in_order(result.held_back)
      and every held in result.held_back { @now <= held.minute < plan.until_minute }
  }

  var trial = Trial.new(self, plan)
  while not trial.is_over() { trial.advance() }

  Forecast {
    trucks: List.filled_by(plan.collections.size, truck => trial.outlook(truck)),
    full_piles: trial.full_piles,
    at_end: trial.plant.report(),
    bookings: @bookings.map(open => trial.booking_outlook(open.booking.ticket)),
    held_back: trial.held_back,
  }
}

// A plan that's being played out. The loader has had its turn in the plant's current minute.
type Trial {
  plant: Plant,
  collections: List<Collection>,
  loader_rate: TonnesPerHour,
  until: Minute,
  // The trucks that haven't been loaded, in order of arrival.
  queue: List<Size>,
  loadings: List<Loading?>,
  loader_free_at: Int,
  // When the loader was first free for these trucks.
  first_free_at: ProofOnly<Int>,
  // The plant's minute when the trial began.
  began_at: ProofOnly<Int>,
  // The bookings that were open then.
  first_bookings: ProofOnly<List<OpenBooking>>,
  full_piles: List<FullPile> = [],
  held_back: List<HeldBack> = [],
  // The bookings that these trucks have closed, as they were just before.
  collected: List<OpenBooking> = [],
}
  claim @loadings.size == @collections.size and @loader_rate >= 1 and @plant.now <= @until
  claim @first_free_at <= max(@plant.now, @loader_free_at)
  claim @began_at <= @plant.now and is_in_order(@held_back)
  claim every held in @held_back { @began_at <= held.minute < @plant.now }
  claim has_no_repeats(@queue)
  claim every truck in @queue { truck < @collections.size and @loadings[truck] is none }
  // A truck's ticket is its own, and stays open for its order until it's loaded.
  claim have_own_bookings(@collections) and agree_with(@plant.bookings, @first_bookings)
  claim every truck, collection in @collections {
    if @loadings[truck] is none { @plant.is_booked_for(collection) }
  }
  claim every method {
    identical(@plant.layout, old @plant.layout)
      and identical(@collections, old @collections)
      and @until == old @until
      and identical(@first_free_at, old @first_free_at)
      and identical(@began_at, old @began_at)
      and identical(@first_bookings, old @first_bookings)
  }
  claim every truck, slot in @loadings {
    if slot is some(loading) {
      loading.suits(@collections[truck], @plant.sieves)
        and loading.honors(@collections[truck], @first_bookings)
        and @first_free_at <= loading.starts_minute
        and loading.ends_minute <= @loader_free_at
    }
  }
  claim every first, a in @loadings {
    every second, b in @loadings {
      if first != second and a is some(one) and b is some(other) { one.is_apart_from(other) }
    }
  }

fn Trial.new(plant: Plant, plan: Plan) -> Trial fails Problem {
  claim succeeds == plant.can_play(plan)
  claim if succeeds {
    result.until == plan.until_minute
      and result.began_at == plant.now
      and identical(result.first_bookings, plant.bookings)
  }

  claim if succeeds {
    result.first_free_at == max(plant.now, plan.loader_free_minute)
  }

  claim if succeeds {
    identical(result.collections, plan.collections) and identical(result.plant.layout, plant.layout)
  }

  for truck, collection in plan.collections {
    checking(:collection(truck), () => plant.check_truck(collection, plan.collections[..truck]))
  }

  var trial = Trial {
    plant,
    collections: plan.collections,
    loader_rate: checking(:plan, () => checked_rate(plan.loader_tonnes_per_hour)),
    until: checking(:plan, () => plant.checked_future(plan.until_minute)),
    queue: List.filled_by(plan.collections.size, truck => truck),
    loadings: List.filled(plan.collections.size, none),
    loader_free_at: checking(:plan, () => checked_minute(plan.loader_free_minute)),
    first_free_at: proof_only(max(plant.now, plan.loader_free_minute)),
    began_at: proof_only(plant.now),
    first_bookings: proof_only(plant.bookings),
  }

  trial.queue.sort_by(truck => plan.collections[truck].arrives_minute)
  trial.note_full_piles()
  trial.load_next()
  trial
}

fn Plant.check_truck(self, truck: Collection, others: [Collection]) fails Fault {
  claim succeeds == @can_expect(truck, others)

  _ = checked_minute(truck.arrives_minute)
  truck.order.check(@sieves)
  ticket = truck.ticket else return
  place = @find_booking(ticket) else fail :not_open
  if others.any(other => other.ticket == ticket) { fail :named_twice }
  if not @bookings[place].booking.order.is_same_as(truck.order) { fail :other_order }
}

fn Trial.is_over(self) -> Bool { @plant.now >= @until }

fn Trial.advance(edit self) {
  require not @is_over()

  minute = @plant.now
  @plant.run_minute()
  note_held_back(edit @held_back, @plant, minute)
  @note_full_piles()
  @load_next()
}

// Lists what was held back in the minute that the plant has just run, unless it's listed already.
fn note_held_back(edit listed: List<HeldBack>, plant: Plant, minute: Minute) {
  proved require is_in_order(listed) and every held in listed { held.minute < minute }

  claim is_in_order(listed) and is_extended(listed, old listed, plant, minute)

  // Nothing that's held back is left out.
  claim if plant.is_feed_held_back { listed.any(held => held.mover == :feed) }
  claim every at, station in plant.stations {
    if station.is_held_back { listed.any(held => held.mover == :machine(at)) }
  }

  if plant.is_feed_held_back { list_once(edit listed, :feed, minute) }
  for at, station in plant.stations {
    invariant is_in_order(listed) and is_extended(listed, old listed, plant, minute)
    invariant every held in listed { held.minute < minute or held.mover.rank() < at }

    if station.is_held_back { list_once(edit listed, :machine(at), minute) }
  }
}

// Whether `listed` is `before`, and then only things that the plant held back, at `minute`.
spec fn is_extended(listed: [HeldBack], before: [HeldBack], plant: Plant, minute: Int) -> Bool {
  listed.size >= before.size and every place, held in listed {
    if place < before.size {
      held == before[place]
    } else {
      held.minute == minute and plant.holds_back(held.mover)
    }
  }
}

fn list_once(edit listed: List<HeldBack>, mover: Mover, minute: Minute) {
  if not listed.any(held => held.mover == mover) { listed.push(HeldBack { mover, minute }) }
}

fn Trial.note_full_piles(edit self) {
  for at, station in @plant.stations {
    is_full = station.role is :pile and @plant.yard.bins[at].is_full()
    if is_full and not @full_piles.any(full => full.pile == at) {
      @full_piles.push(FullPile { pile: at, minute: @plant.now })
    }
  }
}

// If the loader is free, it takes the truck that has waited longest of those whose stone is ready.
fn Trial.load_next(edit self) {
  now = @plant.now
  first = @queue.first() else return
  if now < @loader_free_at or now < @collections[first].arrives_minute { return }

  shortlist = @plant.shortlist()
  ready = @plant.ready_tickets()
  for place in 0..@queue.size {
    truck = @queue[place]
    if @collections[truck].arrives_minute > now { return }

    order = @collections[truck].order
    (pile, kg_by_class) = if @collections[truck].ticket is some(ticket) {
      booked = ready.get(ticket) else continue
      @collected.push(@plant.bookings[booked])
      (@plant.bookings[booked].booking.pile, @plant.hand_over(booked))
    } else {
      offered = @plant.first_offer(order, shortlist) else continue
      (offered, @plant.fill_truck(offered, order))
    }

    @loader_free_at = now + (order.kg * 60).ceil_div(@loader_rate * 1000)
    @loadings[truck] = Loading {
      pile,
      starts_minute: now,
      ends_minute: @loader_free_at,
      kg_by_class,
    }

    @queue.remove(place)
    return
  }
}

fn Trial.outlook(self, truck: Size) -> Outlook {
  require truck < @collections.size

  if @loadings[truck] is some(loading) { return :loads(loading) }

  Collection { arrives_minute, order, ticket } = @collections[truck]
  if arrives_minute > @plant.now { return :not_due }

  number = ticket else return reason_from(@plant.best_supply(order))
  @plant.booked_reason(@plant.find_booking(number) else never)
}

// Returns why a booking's truck, which has arrived, hasn't been loaded.
fn Plant.booked_reason(self, place: Size) -> Outlook {
  require place < @bookings.size

  claim result is not :loads(_)

  Booking { pile, order, first_minute, .. } = @bookings[place].booking
  if first_minute > @now { return :not_due }
  if @bookings[place].set_aside is not none { return :queued }

  // It can be first in line itself, if this minute's load brought the pile within its limits.
  supply = @supply(order, @stock_at(pile) else never)
  if supply == :spoken_for(place) { :queued } else { reason_from(supply) }
}

table reason_from(supply: Supply) -> Outlook {
  :wrong_mixture    => :no_such_stone
  :too_little_loose => :too_little_stone
  :spoken_for(_)    => :spoken_for
  :offered          => :queued
}

fn Trial.booking_outlook(self, ticket: Int) -> BookingOutlook {
  found = @collected.first_where(closed => closed.booking.ticket == ticket)
    else @plant.bookings.first_where(open => open.booking.ticket == ticket)
  BookingOutlook { ticket, set_aside_minute: found?.set_aside?.minute }
}
