// What a forecast tells the office. trial.stet works it out.

part of plant

pub data Loading { pile: Int, starts_minute: Int, ends_minute: Int, kg_by_class: List<Int> }

spec fn Loading.suits(self, collection: Collection, sieves: Sieves) -> Bool {
  collection.arrives_minute <= @starts_minute < @ends_minute
    and collection.order.is_filled_by(@kg_by_class, sieves)
}

// Whether it's from the pile that was booked for any ticket that the truck names, isn't before that
// booking's first minute, and is the very stone that's set aside for it, if any is yet.
spec fn Loading.honors(self, truck: Collection, bookings: [OpenBooking]) -> Bool {
  every open in bookings {
    if truck.ticket == open.booking.ticket {
      @pile == open.booking.pile
        and @starts_minute >= open.booking.first_minute
        and if open.set_aside is some(kept) { @kg_by_class == kept.kg_by_class }
    }
  }
}

spec fn Loading.is_apart_from(self, other: Loading) -> Bool {
  @ends_minute <= other.starts_minute or other.ends_minute <= @starts_minute
}

// When a truck will be loaded, or else why it still isn't at the plan's last minute.
pub type Outlook =
  | loads(Loading)
  // It hasn't arrived, or its booking's first minute hasn't come.
  | not_due
  // Its stone is there, but the loader is busy.
  | queued
  // A pile has the right mixture, but too little loose stone. Its mixture is that of its loose
  // stone, or if it has none, of all that's set aside there. Here and below, a booked truck only
  // counts its own pile.
  | too_little_stone
  // No pile has the right mixture.
  | no_such_stone
  // There's enough good loose stone, but a waiting booking comes first.
  | spoken_for

pub data FullPile { pile: Int, minute: Int }

pub data BookingOutlook {
  ticket: Int,
  // When its stone was or will be set aside, or none if it isn't by the plan's last minute.
  set_aside_minute: Int?,
}

pub data Forecast {
  // These are in the order of the plan's collections.
  trucks: List<Outlook>,
  // When each pile that fills is first full, earliest first.
  full_piles: List<FullPile>,
  // The plant at the plan's last minute.
  at_end: Report,
  // What a loop holds back in the minutes that the forecast runs, each with the first such minute,
  // earliest first. A tie goes to the feed, and then by the layout's order.
  held_back: List<HeldBack>,
  // Each booking that's open now, in the order booked.
  bookings: List<BookingOutlook>,
}

// Plays the plan out on a copy of the plant.
export fn Plant.forecast(self, plan: Plan) -> Forecast fails Problem {
  claim succeeds == @can_play(plan)
  claim if succeeds {
    result.trucks.size == plan.collections.size and result.at_end.minute == plan.until_minute
  }

  // A truck gets the stone that it came for, and not before it's there.
  claim if succeeds {
    every truck, outlook in result.trucks {
      if outlook is :loads(loading) { loading.suits(plan.collections[truck], @sieves) }
    }
  }

  // **Stone that's set aside is safe.** A booked truck gets its own.
  claim if succeeds {
    every truck, outlook in result.trucks {
      if outlook is :loads(loading) { loading.honors(plan.collections[truck], @bookings) }
    }
  }

  claim if succeeds {
    result.bookings.size == @bookings.size
      and every place, open in @bookings { result.bookings[place].ticket == open.booking.ticket }
  }

  // The loader is never promised for a minute that has passed, or before it's free.
  claim if succeeds {
    every outlook in result.trucks {
      if outlook is :loads(loading) { loading.starts_minute >= max(@now, plan.loader_free_minute) }
    }
  }

  // Nor is it promised to two trucks at once.
  claim if succeeds {
    every first, a in result.trucks {
      every second, b in result.trucks {
        if first != second and a is :loads(one) and b is :loads(other) { one.is_apart_from(other) }
      }
    }
  }

  // What's held back comes once and in order, and only at a minute that the forecast runs.
  claim if succeeds {
    is_in_order(result.held_back)
      and every held in result.held_back { @now <= held.minute < plan.until_minute }
  }

  var trial = Trial.new(self, plan)
  trial.run_to_end()

  Forecast {
    trucks: List.filled_by(plan.collections.size, truck => trial.outlook(truck)),
    full_piles: trial.full_piles,
    at_end: trial.plant.report(),
    bookings: @bookings.map(open => trial.booking_outlook(open.booking.ticket)),
    held_back: trial.held_back,
  }
}
