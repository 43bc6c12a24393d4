// The plant as the office describes it.

// A crusher, which breaks whatever is larger than its setting.
pub data CrusherSpec {
  // What its bin holds, which is at least two minutes of its work.
  bin_kg: Int,
  tonnes_per_hour: Int,
  // A size class whose sieve is no larger than this falls through unbroken.
  setting_microns: Int,
  // The maker's product curve, as parts by weight of each size class, and not as percent passing.
  product: List<Int>,
  outlet: Int,
}

// One deck of a screen. For two decks, send one screen's undersize to another.
pub data ScreenSpec {
  // What its feed box and belt hold, which is at least two minutes of its work.
  bin_kg: Int,
  tonnes_per_hour: Int,
  // This has to be one of the sieves.
  mesh_microns: Int,
  // How much of the stone that could fall through a clean mesh does so in one pass.
  efficiency_percent: Int,
  // The most moisture that doesn't clog it.
  wet_above_percent: Int,
  // How much of the mesh clogs in an hour's work, for each percent of moisture above that.
  clogs_percent_per_hour: Int,
  // How much of the mesh an hour's work on dry stone clears.
  clears_percent_per_hour: Int,
  oversize_outlet: Int,
  undersize_outlet: Int,
}

// A stockpile or a product bin, which only trucks and moves draw from.
pub data PileSpec {
  capacity_kg: Int,
  // What it starts with, in kilograms of each size class. Leave it empty for an empty pile.
  stock_kg: List<Int>,
}

pub type StationSpec = crusher(CrusherSpec) | screen(ScreenSpec) | pile(PileSpec)

// The most that a station may hold.
pub spec fn StationSpec.capacity(self) -> Int {
  match self {
    :crusher(crusher) => crusher.bin_kg
    :screen(screen) => screen.bin_kg
    :pile(pile) => pile.capacity_kg
  }
}

// Whether one of a station's outlets leads to `other`.
pub spec fn StationSpec.feeds(self, other: Int) -> Bool {
  match self {
    :crusher(crusher) => other == crusher.outlet
    :screen(screen) => other == screen.oversize_outlet or other == screen.undersize_outlet
    :pile(_) => false
  }
}

pub data Layout {
  // The top size of each size class, finest first. The last is the largest rock that's fed in.
  sieve_microns: List<Int>,
  // A station is known by its position here. Each minute they work in this order, so list them in
  // the order that stone reaches them.
  stations: List<StationSpec>,
  // The station that the quarry's rock is tipped into.
  feed_into: Int,
}
