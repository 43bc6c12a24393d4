import ./samples { cone, deck, pile, sieve_microns }

// Checks `spec` as the first of three stations, and returns what's wrong with it.
fn fault_of(take spec: StationSpec) -> Fault? {
  specs = [spec, pile(10), pile(10)]
  sieves = Sieves.new(sieve_microns)
  _ = Station.new(specs, 0, sieves).opening_stock(specs[0], sieves) catch fault { return fault }
  none
}

test "a crusher is checked" {
  good = cone(1)
  expect fault_of(:crusher(good)) is none
  expect fault_of(:crusher(cone(each(-1, 0, 3)))) == :bad_outlet
  expect fault_of(:crusher(CrusherSpec { ..good, bin_kg: 3999 })) == :bin_too_small
  expect fault_of(:crusher(CrusherSpec { ..good, bin_kg: -1 })) == :bad_weight
  expect fault_of(:crusher(CrusherSpec { ..good, tonnes_per_hour: 0 })) == :bad_rate
  expect fault_of(:crusher(CrusherSpec { ..good, setting_microns: 0 })) == :bad_setting
  expect fault_of(:crusher(CrusherSpec { ..good, product: [1, 2] })) == :bad_grading
}

test "a screen is checked" {
  good = deck(4000, over: 1, under: 2)
  expect fault_of(:screen(good)) is none
  expect fault_of(:screen(deck(5000, over: 1, under: 2))) == :unknown_sieve
  expect fault_of(:screen(deck(4000, over: 1, under: each(-1, 0, 1, 3)))) == :bad_outlet
  expect fault_of(:screen(deck(4000, over: -1, under: 2))) == :bad_outlet
  expect fault_of(:screen(ScreenSpec { ..good, efficiency_percent: 101 })) == :bad_percent
  expect fault_of(:screen(ScreenSpec { ..good, clogs_percent_per_hour: -1 })) == :bad_percent
}

test "a pile is checked" {
  expect fault_of(pile(6, [1, 2, 3])) is none
  expect fault_of(pile(5, [1, 2, 3])) == :bad_stock
  expect fault_of(pile(6, [1, 2])) == :bad_stock
  expect fault_of(pile(each(0, 3_000_000_001))) == :bad_weight
}
