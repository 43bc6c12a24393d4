import ./stone { Kg, Percent, left_after, max_kg, no_stone, scoop, weight_of }

// Clogging is kept in 60ths of a percent, so that a rate in percent per hour is also its change in
// one minute.
const fully_clogged = 6000

type Clogging = Int where 0 <= it <= fully_clogged

pub data Screen {
  // This many of the finest classes fit through the mesh.
  fine_classes: Size,
  efficiency: Percent,
  wet_above: Percent,
  clogs_per_hour: Percent,
  clears_per_hour: Percent,
  oversize_outlet: Size,
  undersize_outlet: Size,
  clogging: Clogging = 0,
}

// Whether a class fits the mesh, and has any chance of finding an open hole.
spec fn Screen.can_pass(self, class: Int) -> Bool {
  class < @fine_classes and @efficiency > 0 and @clogging < fully_clogged
}

// What rides over a screen, and what falls through it.
pub data Cut { over: List<Kg>, under: List<Kg> }

pub fn Cut.kg(self) -> Kg {
  proved require @over.sum() + @under.sum() <= max_kg

  claim result == @over.sum() + @under.sum()

  weight_of(@over) + weight_of(@under)
}

// Sieves up to `most` of `stone`, and stops as soon as either outlet has no more room.
pub fn Screen.sieve(self, stone: [Kg], most: Kg, over_room: Kg, under_room: Kg) -> Cut {
  require stone.sum() <= max_kg

  claim result.over.size == stone.size and result.under.size == stone.size
  claim every class, kg in stone { result.over[class] + result.under[class] <= kg }
  claim result.over.sum() <= over_room and result.under.sum() <= under_room
  claim result.over.sum() + result.under.sum() <= most

  // Nothing that's too large for the mesh gets through it.
  claim every class in @fine_classes..stone.size { result.under[class] == 0 }

  // One full outlet stops the whole screen.
  claim if over_room == 0 or under_room == 0 { result.over.sum() + result.under.sum() == 0 }

  // It works all that it was asked to, unless it fills an outlet first.
  claim result.over.sum() + result.under.sum() == min(most, stone.sum())
    or result.over.sum() == over_room
    or result.under.sum() == under_room

  // If it works at all, some of the stone that can fall through does, however little there is.
  claim every class, kg in stone {
    if kg > 0 and @can_pass(class) and most > 0 and over_room > 0 and under_room > 0 {
      result.under.sum() > 0
    }
  }

  batch = min(most, stone.sum())
  if batch == 0 or over_room == 0 or under_room == 0 {
    return Cut { over: no_stone(stone.size), under: no_stone(stone.size) }
  }

  falls = List.filled_by(stone.size, class => @falls_through(class, stone[class]))
  rides = left_after(stone, falls)

  (over_kg, under_kg) = streams(weight_of(rides), weight_of(falls), batch, over_room, under_room)
  Cut { over: scoop(rides, over_kg), under: scoop(falls, under_kg) }
}

// Returns how much goes over and under, from a bin in which `rides` would go over and `falls`
// under. The two streams are cut back together, so that the bin's mixture doesn't change.
fn streams(rides: Kg, falls: Kg, batch: Kg, over_room: Kg, under_room: Kg) -> (Kg, Kg) {
  require 1 <= batch <= rides + falls <= max_kg, under_room >= 1

  claim result.0 <= min(rides, over_room) and result.1 <= min(falls, under_room)
  claim result.0 + result.1 <= batch
  claim result.0 + result.1 == batch or result.0 == over_room or result.1 == under_room

  // Each is within half a kilogram of its share, unless the undersize's was made up to a kilogram.
  claim if falls > 0 and over_room > 0 { result.1 > 0 }
  claim 2 * (result.0 * falls - result.1 * rides).abs() <= rides + falls
    or (result.1 == 1 and result.0 * falls < rides)

  under = undersize_kg(falls * batch, rides + falls)
  (over_kg, under_kg) = if under <= under_room {
    (batch - under, under)
  } else {
    (nearest_kg(rides * under_room, falls), under_room)
  }

  if over_kg <= over_room { return (over_kg, under_kg) }
  (over_room, undersize_kg(falls * over_room, rides))
}

// Returns how much of `kg` of one class finds an open hole.
fn Screen.falls_through(self, class: Size, kg: Kg) -> Kg {
  claim result <= kg
  claim (result > 0) == (kg > 0 and @can_pass(class))

  if class >= @fine_classes { return 0 }

  undersize_kg(kg * (@efficiency * (fully_clogged - @clogging)), 100 * fully_clogged)
}

// Rounds to the nearest kilogram, but never down to nothing. The undersize may be a loop's only way
// out, and then the last of its stone would go round for ever.
fn undersize_kg(amount: Int, divisor: Int) -> Int {
  require 0 <= amount <= max_kg * max_kg, 1 <= divisor <= max_kg

  if amount == 0 { 0 } else { max(nearest_kg(amount, divisor), 1) }
}

fn nearest_kg(amount: Int, divisor: Int) -> Int {
  require 0 <= amount <= max_kg * max_kg, 1 <= divisor <= max_kg

  claim -divisor < 2 * (result * divisor - amount) <= divisor

  (amount + divisor / 2) / divisor
}

// Call this for each minute in which the screen had stone on it. Wet stone clogs the mesh, faster
// the wetter it is, and dry stone scours it.
pub fn Screen.wear(edit self, moisture: Percent) {
  claim if moisture > @wet_above { @clogging >= old @clogging } else { @clogging <= old @clogging }

  @clogging = if moisture > @wet_above {
    min(@clogging + (moisture - @wet_above) * @clogs_per_hour, fully_clogged)
  } else {
    max(@clogging - @clears_per_hour, 0)
  }
}

pub fn Screen.clogged_percent(self) -> Percent { @clogging * 100 / fully_clogged }
