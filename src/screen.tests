const deck = Screen {
  fine_classes: 2,
  efficiency: 90,
  wet_above: 3,
  clogs_per_hour: 10,
  clears_per_hour: 30,
  oversize_outlet: 1,
  undersize_outlet: 2,
}

const lot: List<Kg> = [1000, 2000, 3000]

fn Screen.wear_for(edit self, minutes: Int, moisture: Percent) {
  for _ in 0..minutes { @wear(moisture) }
}

test "a clean screen passes its share of the fine stone, and none of the rest" {
  expect deck.sieve(lot, 9000, 9000, 9000) == Cut { over: [100, 200, 3000], under: [900, 1800, 0] }
  expect deck.sieve(lot, 600, 9000, 9000) == Cut { over: [10, 20, 300], under: [90, 180, 0] }
}

test "an outlet that's nearly full is topped up, and slows the other stream too" {
  tenth = Cut { over: [10, 20, 300], under: [90, 180, 0] }
  expect deck.sieve(lot, 9000, 330, 9000) == tenth
  expect deck.sieve(lot, 9000, 9000, 270) == tenth
  expect deck.sieve(lot, 9000, 330, 540) == tenth
}

test "a thin stream is rounded to the nearest kilogram, whichever limit holds the screen back" {
  // 0.81 kg is due to fall through.
  expect deck.sieve([30, 0, 3000], 91, 9000, 9000) == Cut { over: [0, 0, 90], under: [1, 0, 0] }
  expect deck.sieve([30, 0, 3000], 9000, 90, 9000) == Cut { over: [0, 0, 90], under: [1, 0, 0] }

  // 0.56 kg is due to ride over, and then 0.44 kg.
  expect deck.sieve([3000, 0, 0], 9000, 9000, 5) == Cut { over: [1, 0, 0], under: [5, 0, 0] }
  expect deck.sieve([3000, 0, 0], 9000, 9000, 4) == Cut { over: [0, 0, 0], under: [4, 0, 0] }
}

test "stone that can fall through is never rounded away, whichever limit holds the screen back" {
  // 0.09 kg is due to fall through.
  expect deck.sieve([30, 0, 3000], 10, 9000, 9000) == Cut { over: [0, 0, 9], under: [1, 0, 0] }
  expect deck.sieve([30, 0, 3000], 9000, 10, 9000) == Cut { over: [0, 0, 10], under: [1, 0, 0] }

  nearly_blind = Screen { ..deck, clogging: fully_clogged - 1 }
  expect nearly_blind.sieve([1, 2, 3], 9, 9, 9) == Cut { over: [0, 1, 3], under: [1, 1, 0] }
}

test "a full outlet stops the screen, even if nothing would go that way" {
  expect deck.sieve([0, 0, 3000], 9000, 9000, 0) == Cut { over: [0, 0, 0], under: [0, 0, 0] }
}

test "wet stone clogs the mesh, and fine stone then rides over it" {
  var screen = deck
  screen.wear_for(60, moisture: 3)
  expect screen.clogged_percent() == 0

  screen.wear_for(60, moisture: 8)
  expect screen.clogged_percent() == 50
  expect screen.sieve(lot, 9000, 9000, 9000).under == [450, 900, 0]

  screen.wear_for(600, moisture: 8)
  expect screen.clogged_percent() == 100
  expect screen.sieve(lot, 9000, 9000, 9000) == Cut { over: lot, under: [0, 0, 0] }

  screen.wear_for(60, moisture: 3)
  expect screen.clogged_percent() == 70
}

test "a screen with stone and room always sieves some" (
  screen: Screen,
  kg: [u16; 3],
  room: [u16; 3],
) {
  cut = screen.sieve(kg.map(each => Kg(each)), room[0], room[1], room[2])
  expect (cut.over.sum() + cut.under.sum() > 0) == (kg.any(each => each > 0) and not room.has(0))
}
