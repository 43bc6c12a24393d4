import ./problem { Fault, checked_percent, checked_weight }
import ./sieves { Sieves }
import ./stone { Kg, is_fair_share, max_kg }

// How much of the stone, by weight, may pass one of the plant's sieves. Both ends are allowed.
pub data Limit { sieve_microns: Int, min_percent_passing: Int, max_percent_passing: Int }

// One truckload. With no limits, any stone will do.
pub data Order { kg: Int, limits: List<Limit> }

// Whether the share of `stone` that passes the limit's sieve is within the limit, give or take
// `grams`.
pub spec fn Limit.allows(self, stone: [Int], sieves: Sieves, grams: Int) -> Bool {
  classes = min(sieves.microns.count(sieve => sieve <= @sieve_microns), stone.size)
  passing_grams = 1000 * stone[..classes].sum()
  10 * @min_percent_passing * stone.sum() - grams <= passing_grams
    and passing_grams <= 10 * @max_percent_passing * stone.sum() + grams
}

// Whether `stone` is enough for the order, and its mixture meets every limit exactly.
pub spec fn Order.is_met_by(self, stone: [Kg], sieves: Sieves) -> Bool {
  1 <= @kg <= stone.sum() and every limit in @limits { limit.allows(stone, sieves, 0) }
}

// Whether a truck's load has the order's weight, and meets its limits apart from rounding to whole
// kilograms.
pub spec fn Order.is_filled_by(self, load: [Int], sieves: Sieves) -> Bool {
  load.sum() == @kg and every limit in @limits { limit.allows(load, sieves, 500) }
}

// A scoop from a pile that's within a limit is within it too, to half a kilogram.
pub proof fn scoop_keeps_limit(limit: Limit, pile: [Kg], load: [Kg], sieves: Sieves) {
  require limit.allows(pile, sieves, 0), load.size == pile.size, pile.sum() >= 1, load.sum() >= 0
  require is_fair_share(load, pile)

  claim limit.allows(load, sieves, 500)

  classes = min(sieves.microns.count(sieve => sieve <= limit.sieve_microns), pile.size)
  share_keeps_bounds(
    pile.sum(),
    pile[..classes].sum(),
    load.sum(),
    load[..classes].sum(),
    limit.min_percent_passing,
    limit.max_percent_passing,
  )
}

proof fn share_keeps_bounds(
  pile: Int,
  in_pile: Int,
  load: Int,
  in_load: Int,
  least: Int,
  most: Int,
) {
  require pile >= 1, load >= 0, least * pile <= 100 * in_pile <= most * pile
  require 2 * (in_load * pile - load * in_pile).abs() <= pile

  claim least * load - 50 <= 100 * in_load <= most * load + 50
}

// Whether it has a weight that a bin could hold, and each limit is a range of percents at a sieve.
pub spec fn Order.is_valid(self, sieves: Sieves) -> Bool {
  1 <= @kg <= max_kg and every limit in @limits {
    sieves.microns.has(limit.sieve_microns)
      and 0 <= limit.min_percent_passing <= limit.max_percent_passing <= 100
  }
}

pub fn Order.check(self, sieves: Sieves) fails Fault {
  claim succeeds == @is_valid(sieves)

  _ = checked_weight(@kg)
  for limit in @limits {
    _ = sieves.classes_passing(limit.sieve_microns)
    least = checked_percent(limit.min_percent_passing)
    if least > checked_percent(limit.max_percent_passing) { fail :crossed_limit }
  }
}

// Whether both have the same weight and the same limits, however those are listed.
pub spec fn Order.is_like(self, other: Order) -> Bool {
  @kg == other.kg
    and every limit in @limits { other.limits.has(limit) }
    and every limit in other.limits { @limits.has(limit) }
}

pub fn Order.is_same_as(self, other: Order) -> Bool {
  claim result == @is_like(other)

  @kg == other.kg
    and @limits.all(limit => other.limits.has(limit))
    and other.limits.all(limit => @limits.has(limit))
}

// Returns whether there's some stone, and it's within the limits, however little of it there is.
pub fn Order.accepts_mixture(self, stone: [Kg], sieves: Sieves) -> Bool {
  require stone.size == sieves.class_count(), stone.sum() <= max_kg

  claim result == (stone.sum() >= 1 and every limit in @limits { limit.allows(stone, sieves, 0) })

  stone.sum() >= 1 and @limits.all(limit => limit.is_kept_by(stone, sieves))
}

fn Limit.is_kept_by(self, stone: [Kg], sieves: Sieves) -> Bool {
  require stone.size == sieves.class_count(), 1 <= stone.sum() <= max_kg

  claim result == @allows(stone, sieves, 0)

  // Each side is rounded against the stone, so that 10.01% doesn't pass for 10%.
  total = stone.sum()
  scaled = 100 * stone[..sieves.classes_within(@sieve_microns)].sum()
  scaled / total >= @min_percent_passing and scaled.ceil_div(total) <= @max_percent_passing
}
