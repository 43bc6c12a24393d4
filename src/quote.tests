import ./plant { Buildup, Outlook, Quote }
import ./problem { Problem }
import ./samples { chip_plant, chips, dust, plan_of, truck }

fn start_of(quote: Quote) -> Int? {
  if quote.outlook is :loads(loading) { loading.starts_minute } else { none }
}

fn dust_gain(kg: Int, is_full: Bool) -> Buildup {
  Buildup { pile: 3, gained_kg: kg, gained_kg_by_class: [kg, 0, 0], is_full }
}

test "a quote says when the stone is ready, and what piles up meanwhile" {
  var plant = chip_plant(1_000_000)
  plant.run_until(4)
  quote = plant.quote(plan_of([], 600), truck(4, chips(15_000)))
  expect start_of(quote) == 20 and quote.delayed == []
  expect quote.alongside == [dust_gain(4000, is_full: false)]
}

test "stone that's ready now has nothing alongside it" {
  var plant = chip_plant(1_000_000)
  plant.run_until(20)
  quote = plant.quote(plan_of([], 600), truck(20, chips(15_000)))
  expect start_of(quote) == 20 and quote.alongside == []
}

test "stone that a booked truck takes is neither promised again nor counted as unwanted" {
  plan = plan_of([truck(0, chips(7500)), truck(0, dust(4000))], 600)
  quote = chip_plant(1_000_000).quote(plan, truck(0, chips(15_000)))
  expect start_of(quote) == 30 and quote.delayed == []
  expect quote.alongside == [dust_gain(3500, is_full: false)]
}

test "a quote names the booked trucks that it would hold up" {
  plant = chip_plant(1_000_000)
  plan = plan_of([truck(5, dust(100)), truck(25, chips(15_000))], each(39, 600))
  expect plant.quote(plan, truck(0, chips(15_000))).delayed == [1]
  expect plant.quote(plan, truck(26, chips(15_000))).delayed == []
}

test "a quote that can't be met shows the full pile that's in its way" {
  quote = chip_plant(2500).quote(plan_of([], 600), truck(0, chips(15_000)))
  expect quote.outlook == Outlook.too_little_stone
  expect quote.alongside == [dust_gain(2500, is_full: true)]
}

test "a bad enquiry is refused" {
  expect chip_plant(10).quote(plan_of([], 5), truck(0, chips(-1))) fails Problem {
    subject: :order,
    fault: :bad_weight,
  }
}
