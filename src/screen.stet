import ./stone { Kg, Percent, left_after, max_kg, no_stone, scoop }

// Clogging is kept in 60ths of a percent, so that a rate in percent per hour is also its change in
// one minute.
const fully_clogged = 6000

type Clogging = Int where 0 <= it <= fully_clogged

pub data Screen {
  // This many of the finest classes fit through the mesh.
  fine_classes: Size,
  efficiency: Percent,
  wet_above: Percent,
  clogs_per_hour: Percent,
  clears_per_hour: Percent,
  oversize_outlet: Size,
  undersize_outlet: Size,
  clogging: Clogging = 0,
}

// What rides over a screen, and what falls through it.
pub data Cut { over: List<Kg>, under: List<Kg> }

// Sieves up to `most` of `stone`, and stops as soon as either outlet has no more room.
pub fn Screen.sieve(self, stone: [Kg], most: Kg, over_room: Kg, under_room: Kg) -> Cut {
  require stone.sum() <= max_kg

  claim result.over.size == stone.size and result.under.size == stone.size
  claim every class, kg in stone { result.over[class] + result.under[class] <= kg }
  claim result.over.sum() <= over_room and result.under.sum() <= under_room
  claim result.over.sum() + result.under.sum() <= most

  // Nothing that's too large for the mesh gets through it.
  claim every class in @fine_classes..stone.size { result.under[class] == 0 }

  // One full outlet stops the whole screen.
  claim if over_room == 0 or under_room == 0 { result.over.sum() + result.under.sum() == 0 }

  batch = min(most, stone.sum())
  if batch == 0 or over_room == 0 or under_room == 0 {
    return Cut { over: no_stone(stone.size), under: no_stone(stone.size) }
  }

  falls = List.filled_by(stone.size, class => @falls_through(class, stone[class]))
  rides = left_after(stone, falls)

  // The two streams are cut back together, so that the bin's mixture doesn't change.
  var under_kg = falls.sum() * batch / stone.sum()
  var over_kg = batch - under_kg
  if under_kg > under_room {
    (under_kg, over_kg) = (under_room, over_kg * under_room / under_kg)
  }

  if over_kg > over_room {
    (over_kg, under_kg) = (over_room, under_kg * over_room / over_kg)
  }

  Cut { over: scoop(rides, over_kg), under: scoop(falls, under_kg) }
}

// Returns how much of `kg` of one class finds an open hole, to the nearest kilogram.
fn Screen.falls_through(self, class: Size, kg: Kg) -> Kg {
  claim result <= kg

  if class >= @fine_classes { return 0 }

  whole = 100 * fully_clogged
  (kg * (@efficiency * (fully_clogged - @clogging)) + whole / 2) / whole
}

// Call this for each minute in which the screen had stone on it. Wet stone clogs the mesh, faster
// the wetter it is, and dry stone scours it.
pub fn Screen.wear(edit self, moisture: Percent) {
  claim if moisture > @wet_above { @clogging >= old @clogging } else { @clogging <= old @clogging }

  @clogging = if moisture > @wet_above {
    min(@clogging + (moisture - @wet_above) * @clogs_per_hour, fully_clogged)
  } else {
    max(@clogging - @clears_per_hour, 0)
  }
}

pub fn Screen.clogged_percent(self) -> Percent { @clogging * 100 / fully_clogged }
