import ./plant { Collection, FullPile, Loading, Outlook, Plan, Plant }
import ./problem { Problem }
import ./samples { chip_plant, chips, dust, pile, plan_of, plant_of, starts, truck }

test "a truck waits until there's enough of its stone" {
  forecast = chip_plant(1_000_000).forecast(plan_of([truck(5, chips(15_000))], 60))
  loading = Loading { pile: 2, starts_minute: 20, ends_minute: 23, kg_by_class: [0, 15_000, 0] }
  expect forecast.trucks == [Outlook.loads(loading)]
  expect forecast.at_end.minute == 60 and forecast.at_end.trucked_kg == 15_000
}

test "trucks share the loader in order of arrival, and a tie goes by the plan's order" {
  plant = plant_of([pile(99_999, [0, 99_999, 0])], [])
  trucks = [
    truck(1, chips(10_000)),
    truck(0, chips(10_001)),
    truck(1, chips(1)),
    truck(30, chips(1)),
  ]
  expect starts(plant.forecast(plan_of(trucks, 60))) == [3, 0, 5, 30]
}

test "a truck waits for the loader to finish the one that it's filling now" {
  var plant = plant_of([pile(99_999, [0, 99_999, 0])], [])
  next = truck(0, chips(20_000))
  expect starts(plant.forecast(plan_of([truck(0, chips(30_000)), next], 60))) == [0, 6]

  _ = plant.load(0, chips(30_000))
  plant.run_until(1)
  expect starts(plant.forecast(Plan { ..plan_of([next], 60), loader_free_minute: 6 })) == [6]
}

test "a truck whose stone isn't ready doesn't hold up the next" {
  trucks = [truck(0, chips(15_000)), truck(4, chips(1500))]
  expect starts(chip_plant(1_000_000).forecast(plan_of(trucks, 60))) == [22, 4]
}

test "a truck that isn't loaded is told why" {
  var plant = plant_of([pile(99_999, [0, 30_000, 0])], [])
  plant.run_until(10)
  trucks = [
    truck(0, chips(20_000)),
    truck(11, dust(1)),
    truck(1, chips(10_000)),
    truck(1, chips(10_001)),
    truck(1, dust(1)),
  ]

  forecast = plant.forecast(plan_of(trucks, 10))
  expect starts(forecast)[0] == 10
  expect forecast.trucks[1..] == [Outlook.not_due, :queued, :too_little_stone, :no_such_stone]
}

test "a full dust pile holds up the chips until the dust is collected" {
  plant = chip_plant(2500)
  stuck = plant.forecast(plan_of([truck(0, chips(9000))], 200))
  expect stuck.trucks == [Outlook.too_little_stone]
  expect stuck.full_piles == [FullPile { pile: 3, minute: 10 }]

  freed = plant.forecast(plan_of([truck(0, chips(9000)), truck(100, dust(2500))], 200))
  expect starts(freed) == [101, 100]
}

test "a pile counts as full even if a truck draws from it in that same minute" {
  filling = chip_plant(2500).forecast(plan_of([truck(0, dust(2500))], 15))
  expect starts(filling) == [10] and filling.full_piles == [FullPile { pile: 3, minute: 10 }]

  var plant = plant_of([pile(100, [100, 0, 0])], [])
  plant.run_until(7)
  already = plant.forecast(plan_of([truck(0, dust(40))], each(7, 15)))
  expect starts(already) == [7] and already.full_piles == [FullPile { pile: 0, minute: 7 }]
}

test "rain puts dust in the chips, so a later truck can't have them" {
  plan = plan_of([truck(240, chips(15_000))], 240)
  expect starts(chip_plant(1_000_000).forecast(plan)) == [240]
  expect chip_plant(1_000_000, moisture_percent: 8).forecast(plan).trucks == [Outlook.no_such_stone]
}

test "a bad plan is refused" {
  var plant = chip_plant(10)
  plant.run_until(5)
  expect plant.forecast(plan_of([], 4)) fails Problem { subject: :plan, fault: :in_the_past }
  expect plant.forecast(Plan { ..plan_of([], 5), loader_tonnes_per_hour: 0 }) fails Problem {
    subject: :plan,
    fault: :bad_rate,
  }

  expect plant.forecast(Plan { ..plan_of([], 5), loader_free_minute: -1 }) fails Problem {
    subject: :plan,
    fault: :bad_minute,
  }

  expect plant.forecast(plan_of([truck(0, chips(1)), truck(-1, chips(1))], 5)) fails Problem {
    subject: :collection(1),
    fault: :bad_minute,
  }

  expect plant.forecast(plan_of([truck(0, chips(0))], 5)) fails Problem {
    subject: :collection(0),
    fault: :bad_weight,
  }
}
