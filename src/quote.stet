part of plant

// Stone that collects on another pile while an order waits.
pub data Buildup {
  pile: Int,
  // How much heavier it gets, after what the expected trucks take from it. Stone that's set aside
  // there counts.
  gained_kg: Int,
  // The same for each size class, finest first. A class that's taken faster than it's made is
  // negative.
  gained_kg_by_class: List<Int>,
  is_full: Bool,
}

spec fn Buildup.adds_up(self) -> Bool { @gained_kg > 0 and @gained_kg == @gained_kg_by_class.sum() }

// The answer to "when will there be enough?".
pub data Quote {
  outlook: Outlook,
  // The piles of other stone that grow between now and the loading, or the plan's end if there
  // isn't one.
  alongside: List<Buildup>,
  // The plan's collections that would then load later, or not at all.
  delayed: List<Int>,
  // The ticket of each open booking whose stone would then be set aside later, or no longer by the
  // plan's end. They're in the order booked, whether or not their trucks are in the plan.
  delayed_tickets: List<Int>,
}

// Says what would happen if one more truck were added to the end of the plan. To ask how soon the
// stone could be ready, have it arrive at the plant's current minute.
export fn Plant.quote(self, plan: Plan, enquiry: Collection) -> Quote fails Problem {
  claim succeeds == (@can_play(plan) and @can_expect(enquiry, plan.collections))

  // The truck gets the stone that it asks about, and its own pile is never called unwanted.
  claim if succeeds and result.outlook is :loads(loading) {
    loading.suits(enquiry, @sieves)
      and loading.honors(enquiry, @bookings)
      and every grown in result.alongside { grown.pile != loading.pile }
  }

  claim if succeeds and result.outlook is :loads(loading) {
    loading.starts_minute >= max(@now, plan.loader_free_minute)
  }

  claim if succeeds {
    every grown in result.alongside { grown.adds_up() }
  }

  checking(:order, () => @check_truck(enquiry, plan.collections))
  without = @forecast(plan)

  extra = plan.collections.size
  var trial = Trial.new(self, Plan { ..plan, collections: plan.collections + [enquiry] })
  trial.run_until_loaded(extra)
  outlook = trial.outlook(extra)
  alongside = @unwanted_buildups(trial.plant, enquiry.order, @own_pile(enquiry, outlook))

  trial.run_to_end()
  Quote {
    outlook,
    alongside,
    delayed: trial.delayed_trucks(without),
    delayed_tickets: trial.delayed_tickets(without),
  }
}

// Returns the pile that a truck loads from, or else any that it's booked on.
fn Plant.own_pile(self, truck: Collection, outlook: Outlook) -> Int? {
  proved require @is_booked_for(truck)

  if outlook is :loads(loading) { return loading.pile }

  ticket = try truck.ticket
  @bookings[@find_booking(ticket) else never].booking.pile
}

// Returns the piles of other stone that are heavier in the later plant. The order's own stone isn't
// unwanted, whether or not there's enough of it yet, and even if it's spoken for, or all set aside.
fn Plant.unwanted_buildups(self, later: Plant, order: Order, own_pile: Int?) -> List<Buildup> {
  proved require identical(@layout, later.layout)

  claim every grown in result { grown.adds_up() and grown.pile != own_pile }

  var unwanted = List<Buildup>()
  for pile in 0..@stations.size {
    stock = later.stock_at(pile) else continue
    grown = buildup_on(pile, @yard.bins[pile], later.yard.bins[pile]) else continue
    if pile != own_pile and later.supply(order, stock) is :wrong_mixture { unwanted.push(grown) }
  }

  unwanted
}

// Returns none unless the pile has grown heavier.
fn buildup_on(pile: Size, before: Bin, after: Bin) -> Buildup? {
  proved require before.stone.size == after.stone.size

  claim if result is some(grown) { grown.pile == pile and grown.adds_up() }

  if after.kg() <= before.kg() { return none }

  Buildup {
    pile,
    gained_kg: after.kg() - before.kg(),
    gained_kg_by_class: List.filled_by(
      after.stone.size,
      class => after.stone[class] - before.stone[class],
    ),
    is_full: after.is_full(),
  }
}

// Returns the trucks that load later in this trial than in the forecast.
fn Trial.delayed_trucks(self, without: Forecast) -> List<Int> {
  proved require without.trucks.size <= @loadings.size

  List.filled_by(without.trucks.size, truck => Int(truck)).filter(truck => {
    without.trucks[truck] is :loads(was)
      and is_late(@loadings[truck]?.starts_minute, due: was.starts_minute)
  })
}

// Returns the bookings whose stone is set aside later in this trial than in the forecast.
fn Trial.delayed_tickets(self, without: Forecast) -> List<Int> {
  without.bookings
    .filter(was => {
      was.set_aside_minute is some(due)
        and is_late(@booking_outlook(was.ticket).set_aside_minute, due)
    })
    .map(was => was.ticket)
}

// Whether something happens after it was due, or never.
fn is_late(minute: Int?, due: Int) -> Bool { not (minute is some(actual) and actual <= due) }
