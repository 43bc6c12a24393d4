// Tests that a stopped plant starts again, by what the quarry would notice: rock is taken in, and
// stone reaches the piles. Stone that only goes round a loop doesn't count.

import random
import ./feed { FeedSpec }
import ./layout { CrusherSpec, Layout, ScreenSpec }
import ./order { Order }
import ./plant { Plant }
import ./random_plants { random_layout, random_parts, random_plant }
import ./samples { cone, deck, dry_feed, pile, plant_of, weights }

// Stone of one size class, at one station.
data Spot { at: Int, class: Int }

// Returns where more than `percent` of the stone at a spot goes next, if the meshes are clean.
fn moves_from(layout: Layout, spot: Spot, percent: Int) -> List<Spot> {
  size = layout.sieve_microns[spot.class]
  var moves = List<Spot>()
  match layout.stations[spot.at] {
    :crusher(crusher) => {
      pieces = crusher.product[..=spot.class]
      if size <= crusher.setting_microns or pieces.sum() == 0 {
        return [Spot { ..spot, at: crusher.outlet }]
      }

      for class, part in pieces {
        if 100 * part > percent * pieces.sum() { moves.push(Spot { at: crusher.outlet, class }) }
      }
    }
    :screen(screen) => {
      falls = if size <= screen.mesh_microns { screen.efficiency_percent } else { 0 }
      if falls > percent { moves.push(Spot { ..spot, at: screen.undersize_outlet }) }

      // Any stone at all may have ridden over while the mesh was clogged.
      if percent == 0 or 100 - falls > percent {
        moves.push(Spot { ..spot, at: screen.oversize_outlet })
      }
    }
    :pile(_) => {}
  }

  moves
}

// Returns `starts`, and everywhere that such moves lead from them.
fn reach_of(layout: Layout, starts: [Spot], percent: Int) -> List<Spot> {
  var reached = copy starts, done = 0
  while done < reached.size {
    for move in moves_from(layout, reached[done], percent) { reached.push_unique(move) }
    done += 1
  }

  reached
}

// Whether some stone goes round a loop, and all of it has a way to a pile. NOTES.md says that a
// loop fills for good if it has no way out, or one so thin that it's rounded away, so this only
// counts a way that takes over a fifth of the stone at each move.
fn has_loop_with_way_out(layout: Layout) -> Bool {
  fed = List.filled_by(layout.sieve_microns.size, class => Spot { at: layout.feed_into, class })
  spots = reach_of(layout, fed, 0)
  spots.any(spot => reach_of(layout, moves_from(layout, spot, 0), 0).any(to => to.at == spot.at))
    and spots.all(
      spot => reach_of(layout, [spot], 20).any(to => layout.stations[to.at] is :pile(_))
    )
}

fn Plant.clear_piles(edit self) {
  stations = @report().stations
  for at in @offers(Order { kg: 1, limits: [] }) {
    _ = @load(at, Order { kg: stations[at].kg, limits: [] })
  }
}

// Keeps the piles clear, and returns whether rock is taken in and stone reaches one. It waits for a
// week, since 100 tonnes may be queued for a machine that works one an hour.
fn Plant.produces(edit self) -> Bool {
  @clear_piles()
  before = @report()
  for minute in 1..=7 * 24 * 60 {
    @run_until(before.minute + minute)
    @clear_piles()
    now = @report()
    if now.fed_kg > before.fed_kg and now.trucked_kg > before.trucked_kg { return true }
  }

  false
}

test "a plant that has backed up and clogged goes on producing once it's cleared" (seed: u32) {
  var rng = random.new(seed)
  var layout = random_layout(edit rng)
  while not has_loop_with_way_out(layout) { layout = random_layout(edit rng) }

  var plant = random_plant(edit rng, layout)
  plant.run_until(120)
  for at, spec in layout.stations {
    if spec is :screen(_) { plant.clean_screen(at) }
  }

  plant.set_feeds([FeedSpec { ..dry_feed(0, 1 + rng.below(300)), grading: random_parts(edit rng) }])
  for _ in 0..3 {
    expect plant.produces()

    // This lets it back up again.
    plant.run_until(plant.report().minute + 60)
  }
}

test "a loop whose mesh is blind goes round in the wet, and produces again in the dry" {
  blinding = ScreenSpec { ..deck(20_000, over: 0, under: 2), clogs_percent_per_hour: 100 }
  wet = FeedSpec { ..dry_feed(0, 600), moisture_percent: 9 }
  var plant = plant_of([:crusher(cone(1)), :screen(blinding), pile(1_000_000)], [wet])
  plant.run_until(60)
  expect plant.report().stations[1].clogged_percent == 100 and not plant.produces()

  plant.set_feeds([dry_feed(0, 600)])
  expect plant.produces()
}

test "a loop with no way out, or one that's rounded away, keeps out the feed" {
  product = each<List<Int>>([0, 0, 1], [0, 1, 9999])
  useless = CrusherSpec { ..cone(1), product }
  var plant = plant_of(
    [:crusher(useless), :screen(deck(20_000, over: 0, under: 2)), pile(1_000_000)],
    [dry_feed(0, 600)],
  )

  expect not plant.produces() and weights(plant).sum() == 4000
}
