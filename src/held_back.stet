// Keeps a forecast's list of what a loop holds back.

part of plant

// The feed, or the machine at a position in the layout.
pub type Mover = feed | machine(Int)

// The minute from 07:13 to 07:14 counts as 07:13, and the report at 07:14 shows it.
pub data HeldBack { mover: Mover, minute: Int }

// Where it comes in a tie.
spec fn Mover.rank(self) -> Int {
  if self is :machine(at) { at } else { -1 }
}

spec fn Plant.holds_back(self, mover: Mover) -> Bool {
  match mover {
    :feed => @is_feed_held_back
    :machine(at) => 0 <= at < @stations.size and @stations[at].is_held_back
  }
}

// Whether each comes once, earliest first, with ties in order.
spec fn is_in_order(listed: [HeldBack]) -> Bool {
  every later in 0..listed.size {
    every earlier in 0..later {
      (a, b) = (listed[earlier], listed[later])
      a.mover != b.mover
        and (a.minute < b.minute or (a.minute == b.minute and a.mover.rank() < b.mover.rank()))
    }
  }
}

// Lists what was held back in the minute that the plant has just run, unless it's listed already.
fn note_held_back(edit listed: List<HeldBack>, plant: Plant, minute: Minute) {
  proved require is_in_order(listed) and every held in listed { held.minute < minute }

  claim is_in_order(listed) and is_extended(listed, old listed, plant, minute)

  // Nothing that's held back is left out.
  claim if plant.is_feed_held_back { listed.any(held => held.mover == :feed) }
  claim every at, station in plant.stations {
    if station.is_held_back { listed.any(held => held.mover == :machine(at)) }
  }

  if plant.is_feed_held_back { list_once(edit listed, :feed, minute) }
  for at, station in plant.stations {
    invariant is_in_order(listed) and is_extended(listed, old listed, plant, minute)
    invariant every held in listed { held.minute < minute or held.mover.rank() < at }

    if station.is_held_back { list_once(edit listed, :machine(at), minute) }
  }
}

// Whether `listed` is `before`, and then only things that the plant held back, at `minute`.
spec fn is_extended(listed: [HeldBack], before: [HeldBack], plant: Plant, minute: Int) -> Bool {
  listed.size >= before.size and every place, held in listed {
    if place < before.size {
      held == before[place]
    } else {
      held.minute == minute and plant.holds_back(held.mover)
    }
  }
}

fn list_once(edit listed: List<HeldBack>, mover: Mover, minute: Minute) {
  if not listed.any(held => held.mover == mover) { listed.push(HeldBack { mover, minute }) }
}
