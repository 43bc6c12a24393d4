part of plant

// Stone that collects on another pile while an order waits.
pub data Buildup {
  pile: Int,
  // How much heavier it gets, after what the expected trucks take from it. Stone that's set aside
  // there counts.
  gained_kg: Int,
  // The same for each size class, finest first. A class that's taken faster than it's made is
  // negative.
  gained_kg_by_class: List<Int>,
  is_full: Bool,
}

spec fn Buildup.adds_up(self) -> Bool { @gained_kg > 0 and @gained_kg == @gained_kg_by_class.sum() }

// The answer to "when will there be enough?".
pub data Quote {
  outlook: Outlook,
  // The piles of other stone that grow between now and the loading, or the plan's end if there
  // isn't one.
  alongside: List<Buildup>,
  // The plan's collections that would then load later, or not at all.
  delayed: List<Int>,
  // The ticket of each open booking whose stone would then be set aside later, or no longer by the
  // plan's end. They're in the order booked, whether or not their trucks are in the plan.
  delayed_tickets: List<Int>,
}

// Says what would happen if one more truck were added to the end of the plan. To ask how soon the
// stone could be ready, have it arrive now.
export fn Plant.quote(self, plan: Plan, enquiry: Collection) -> Quote fails Problem {
  claim succeeds == (@can_play(plan) and @can_expect(enquiry, plan.collections))

  // The truck gets the stone that it asks about, and its own pile is never called unwanted.
  claim if succeeds and result.outlook is :loads(loading) {
    loading.suits(enquiry, @sieves)
      and loading.honors(enquiry, @bookings)
      and every grown in result.alongside { grown.pile != loading.pile }
  }

  claim if succeeds and result.outlook is :loads(loading) {
    loading.starts_minute >= max(@now, plan.loader_free_minute)
  }

  claim if succeeds {
    every grown in result.alongside { grown.adds_up() }
  }

  checking(:order, () => @check_truck(enquiry, plan.collections))
  without = @forecast(plan)

  extra = plan.collections.size
  var trial = Trial.new(self, Plan { ..plan, collections: plan.collections + [enquiry] })
  while trial.loadings[extra] is none and not trial.is_over() { trial.advance() }

  outlook = trial.outlook(extra)

  // The order's own stone isn't unwanted, whether or not there's enough of it yet, and even if it's
  // spoken for, or all set aside.
  var alongside = buildups(self, trial.plant)
  alongside.retain(grown => {
    trial.plant.stock_at(grown.pile) is some(stock)
      and trial.plant.supply(enquiry.order, stock) is :wrong_mixture
  })

  if outlook is :loads(loading) { alongside.retain(grown => grown.pile != loading.pile) }
  if enquiry.ticket is some(ticket) {
    own_pile = @bookings[@find_booking(ticket) else never].booking.pile
    alongside.retain(grown => grown.pile != own_pile)
  }

  prove every grown in alongside { grown.adds_up() }

  while not trial.is_over() { trial.advance() }
  var delayed = List<Int>()
  for truck, expected in without.trucks {
    :loads(before) = expected else continue
    is_on_time =
      trial.loadings[truck] is some(after) and after.starts_minute <= before.starts_minute
    if not is_on_time { delayed.push(truck) }
  }

  var delayed_tickets = List<Int>()
  for expected in without.bookings {
    before = expected.set_aside_minute else continue
    is_on_time =
      trial.booking_outlook(expected.ticket).set_aside_minute is some(after) and after <= before
    if not is_on_time { delayed_tickets.push(expected.ticket) }
  }

  Quote { outlook, alongside, delayed, delayed_tickets }
}

// Returns the piles that are heavier in the later plant.
fn buildups(earlier: Plant, later: Plant) -> List<Buildup> {
  proved require identical(earlier.layout, later.layout)

  claim every grown in result { grown.adds_up() }

  var grown = List<Buildup>()
  for pile, station in earlier.stations {
    (before, after) = (earlier.yard.bins[pile], later.yard.bins[pile])
    if station.role is not :pile or after.kg() <= before.kg() { continue }

    grown.push(Buildup {
      pile,
      gained_kg: after.kg() - before.kg(),
      gained_kg_by_class: List.filled_by(
        after.stone.size,
        class => after.stone[class] - before.stone[class],
      ),
      is_full: after.is_full(),
    })
  }

  grown
}
