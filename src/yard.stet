// Keeps all of the stone. Its fields can only be changed here, so the claims on Bin and Yard hold
// whatever the machines and the trucks do.

import ./stone {
  Kg, is_part_of, is_same_or_finer, left_after, mixed, no_stone, part_weighs_less, weight_of,
}

// What a machine or a pile holds.
pub type Bin {
  pub readonly capacity: Kg,
  pub readonly stone: List<Kg>,
  // The part of `stone` that's set aside. The rest is loose, and only that can leave the bin.
  pub readonly aside: List<Kg>,
}
  // Nothing holds more than it can.
  claim @stone.sum() <= @capacity
  // **Stone that's set aside is safe,** since it's always still in the bin.
  claim is_part_of(@aside, @stone)

pub fn Bin.loose(self) -> List<Kg> {
  claim result.size == @stone.size and result.sum() == @stone.sum() - @aside.sum()
  claim every class, kg in result { kg == @stone[class] - @aside[class] }

  left_after(@stone, @aside)
}

// Whether all of `stone` is loose in the bin.
pub spec fn Bin.has_loose(self, stone: [Kg]) -> Bool {
  stone.size == @stone.size and every class, kg in stone { kg <= @stone[class] - @aside[class] }
}

pub spec fn Bin.is_all_loose(self) -> Bool {
  every kg in @aside { kg == 0 }
}

pub fn Bin.kg(self) -> Kg {
  claim result == @stone.sum()

  weight_of(@stone)
}

pub fn Bin.room(self) -> Kg {
  claim result == @capacity - @stone.sum()

  @capacity - @kg()
}

pub fn Bin.is_full(self) -> Bool {
  claim result == (@stone.sum() >= @capacity)

  @kg() == @capacity
}

pub spec fn Bin.has_room_for(self, stone: [Kg]) -> Bool {
  stone.size == @stone.size and @stone.sum() + stone.sum() <= @capacity
}

fn Bin.add(edit self, stone: [Kg]) {
  proved require @has_room_for(stone)

  @stone = mixed(@stone, stone)
}

fn Bin.remove(edit self, stone: [Kg]) {
  proved require @has_loose(stone)

  @stone = left_after(@stone, stone)
}

// `fed` and `trucked` are all that has come in and gone out, by size class.
pub type Yard {
  pub readonly bins: List<Bin>,
  pub readonly fed: List<Int>,
  pub readonly trucked: List<Int>,
}
  claim @trucked.size == @fed.size and every bin in @bins { bin.stone.size == @fed.size }
  claim every kg in @fed { kg >= 0 } and every kg in @trucked { kg >= 0 }
  claim @fed.sum() <= Int.max_value()
  // **No stone goes missing.**
  claim @fed.sum() == @bins.sum(bin => bin.stone.sum()) + @trucked.sum()
  // **Stone never gets larger.** Whatever passed a sieve when it was fed in still would.
  claim every n in 0..=@fed.size {
    @fed[..n].sum() <= @bins.sum(bin => bin.stone[..n].sum()) + @trucked[..n].sum()
  }

// Whether the bins' weights differ only by `kg` having gone from one to another. None is the world
// outside, so this covers stone that's tipped, conveyed, trucked or moved by the crew.
pub spec fn is_transfer(before: [Bin], after: [Bin], from: Size?, into: Size?, kg: Int) -> Bool {
  after.size == before.size
    and (from else -1) < before.size
    and (into else -1) < before.size
    and every at, bin in after {
      gain = if into == at { kg } else { 0 }
      loss = if from == at { kg } else { 0 }
      bin.stone.sum() == before[at].stone.sum() + gain - loss
    }
}

// Whether each bin has the same stone set aside.
pub spec fn have_same_aside(after: [Bin], before: [Bin]) -> Bool {
  after.size == before.size and every at, bin in after { identical(bin.aside, before[at].aside) }
}

// Whether the bins differ only in that one has set `stone` aside, which is loose in `looser`.
pub spec fn is_set_aside(bins: [Bin], looser: [Bin], pile: Size, stone: [Kg]) -> Bool {
  bins.size == looser.size and every at, bin in bins {
    was = looser[at]
    bin.capacity == was.capacity
      and identical(bin.stone, was.stone)
      and if at == pile {
        bin.aside.size == stone.size
          and was.aside.size == stone.size
          and every class, kg in bin.aside { kg == was.aside[class] + stone[class] }
      } else {
        identical(bin.aside, was.aside)
      }
  }
}

// Returns a yard whose bins are empty.
pub fn Yard.new(class_count: Size, capacities: [Kg]) -> Yard {
  claim result.bins.size == capacities.size and result.fed.size == class_count
  claim every at, bin in result.bins { bin.capacity == capacities[at] and bin.stone.sum() == 0 }
  claim every bin in result.bins { bin.is_all_loose() }

  Yard {
    bins: capacities.map(capacity => Bin {
      capacity,
      stone: no_stone(class_count),
      aside: no_stone(class_count),
    }),
    fed: List.filled(class_count, 0),
    trucked: List.filled(class_count, 0),
  }
}

pub fn Yard.fed_kg(self) -> Int { total_of(@fed) }

pub fn Yard.trucked_kg(self) -> Int { total_of(@trucked) }

// Brings stone in from outside.
pub fn Yard.tip(edit self, into: Size, stone: [Kg]) {
  require into < @bins.size
  proved require @bins[into].has_room_for(stone)

  claim is_transfer(old @bins, @bins, none, into, stone.sum()) and have_same_aside(@bins, old @bins)
  claim @fed.sum() == old @fed.sum() + stone.sum() and @trucked == old @trucked

  if @fed_kg() > Int.max_value() - weight_of(stone) { panic("2^63 kg has been fed in") }
  @bins[into].add(stone)
  add_to_tally(edit @fed, stone)
}

// Takes loose stone from one bin, and delivers it to another, either as it was or broken.
pub fn Yard.convey(edit self, from: Size, taken: [Kg], into: Size, delivered: [Kg]) {
  require from < @bins.size, into < @bins.size
  proved require @bins[from].has_loose(taken) and is_same_or_finer(delivered, taken)
  proved require @bins[into].has_room_for(delivered)

  claim is_transfer(old @bins, @bins, from, into, taken.sum()) and have_same_aside(@bins, old @bins)
  claim @fed == old @fed and @trucked == old @trucked
  claim every at, bin in @bins {
    bin.capacity == old @bins[at].capacity
      and if at != from and at != into { identical(bin, old @bins[at]) }
  }

  claim every class, kg in taken {
    if from != into {
      @bins[from].stone[class] == old @bins[from].stone[class] - kg
    }
  }

  @bins[from].remove(taken)
  @bins[into].add(delivered)
}

// Sends stone away on a truck.
pub fn Yard.truck_away(edit self, from: Size, stone: [Kg]) {
  require from < @bins.size
  proved require @bins[from].has_loose(stone)

  claim is_transfer(old @bins, @bins, from, none, stone.sum()) and have_same_aside(@bins, old @bins)
  claim @trucked.sum() == old @trucked.sum() + stone.sum() and @fed == old @fed

  @bins[from].remove(stone)
  add_to_tally(edit @trucked, stone)
}

// Sets some of a bin's loose stone aside. It still takes up room there.
pub fn Yard.set_aside(edit self, at: Size, stone: [Kg]) {
  require at < @bins.size
  proved require @bins[at].has_loose(stone)

  claim is_set_aside(@bins, old @bins, at, stone)
  claim @fed == old @fed and @trucked == old @trucked

  proof part_weighs_less(stone, @bins[at].loose())
  @bins[at].aside = mixed(@bins[at].aside, stone)
}

// Makes stone that was set aside loose again.
pub fn Yard.release(edit self, at: Size, stone: [Kg]) {
  require at < @bins.size
  proved require is_part_of(stone, @bins[at].aside)

  claim is_set_aside(old @bins, @bins, at, stone)
  claim @fed == old @fed and @trucked == old @trucked

  @bins[at].aside = left_after(@bins[at].aside, stone)
}

fn total_of(tally: [Int]) -> Int {
  proved require every kg in tally { kg >= 0 } and tally.sum() <= Int.max_value()

  claim result == tally.sum()

  var total = 0
  for kg in tally { total += kg }

  total
}

fn add_to_tally(edit tally: [Int], stone: [Kg]) {
  require tally.size == stone.size
  proved require every kg in tally { kg >= 0 } and tally.sum() + stone.sum() <= Int.max_value()

  claim every class, kg in stone { tally[class] == (old tally)[class] + kg }
  claim every n in 0..=stone.size {
    tally[..n].sum() == (old tally)[..n].sum() + stone[..n].sum()
  }

  claim tally.sum() == (old tally).sum() + stone.sum()

  for class, kg in stone { tally[class] += kg }
}
