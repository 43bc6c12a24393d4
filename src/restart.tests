// Tests that a stopped plant starts again, by what the quarry would notice: rock is taken in, and
// stone reaches the piles. Stone that only goes round a loop doesn't count.

import random
import ./feed { FeedSpec }
import ./layout { CrusherSpec, Layout, ScreenSpec }
import ./order { Order }
import ./plant { Plant }
import ./random_plants { random_layout, random_parts, random_plant }
import ./samples { cone, deck, dry_feed, pile, plant_of, weights }

// Stone of one size class, at one station.
data Spot { at: Int, class: Int }

// Returns where more than `percent` of the stone at a spot goes next, if the meshes are clean.
fn steps_from(layout: Layout, spot: Spot, percent: Int) -> List<Spot> {
  size = layout.sieve_microns[spot.class]
  var steps = List<Spot>()
  match layout.stations[spot.at] {
    :crusher(crusher) => {
      pieces = crusher.product[..=spot.class]
      if size <= crusher.setting_microns or pieces.sum() == 0 {
        return [Spot { ..spot, at: crusher.outlet }]
      }

      for class, part in pieces {
        if 100 * part > percent * pieces.sum() { steps.push(Spot { at: crusher.outlet, class }) }
      }
    }
    :screen(screen) => {
      falls = if size <= screen.mesh_microns { screen.efficiency_percent } else { 0 }
      if falls > percent { steps.push(Spot { ..spot, at: screen.undersize_outlet }) }

      // Any stone at all may have ridden over while the mesh was clogged.
      if percent == 0 or 100 - falls > percent {
        steps.push(Spot { ..spot, at: screen.oversize_outlet })
      }
    }
    :pile(_) => {}
  }

  steps
}

// Returns `starts`, and everywhere that such steps lead from them.
fn reach_of(layout: Layout, starts: [Spot], percent: Int) -> List<Spot> {
  var reached = copy starts, done = 0
  while done < reached.size {
    for step in steps_from(layout, reached[done], percent) { reached.push_unique(step) }
    done += 1
  }

  reached
}

// Returns where the stone at a spot is meant to go next: through a mesh that it fits, or out of a
// crusher in smaller pieces.
fn intended_steps(layout: Layout, spot: Spot) -> List<Spot> {
  steps = steps_from(layout, spot, 0)
  forward = steps.filter(to => match layout.stations[spot.at] {
    :screen(screen) => to.at == screen.undersize_outlet
    else => to.class < spot.class
  })

  if forward.is_empty() { steps } else { forward }
}

// Returns everywhere that rock from the quarry can get to.
fn spots_in(layout: Layout) -> List<Spot> {
  fed = List.filled_by(layout.sieve_microns.size, class => Spot { at: layout.feed_into, class })
  reach_of(layout, fed, 0)
}

fn has_loop(layout: Layout) -> Bool {
  spots_in(layout)
    .any(spot => reach_of(layout, steps_from(layout, spot, 0), 0).any(to => to.at == spot.at))
}

// Whether all stone ends up on a pile if it goes where it's meant to, however small a share does.
fn is_meant_to_empty(layout: Layout) -> Bool {
  var spots = spots_in(layout)
  for _ in 0..spots.size {
    spots = Set.of(spots.flat_map(spot => intended_steps(layout, spot))).keys()
  }

  spots.is_empty()
}

// Whether all stone has a way to a pile that takes over a fifth of it at each step, even if that's
// by riding over a mesh that it fits.
fn has_wide_way_out(layout: Layout) -> Bool {
  spots_in(layout)
    .all(spot => reach_of(layout, [spot], 20).any(to => layout.stations[to.at] is :pile(_)))
}

fn Plant.clear_piles(edit self) {
  stations = @report().stations
  for at in @offers(Order { kg: 1, limits: [] }) {
    _ = @load(at, Order { kg: stations[at].kg, limits: [] })
  }
}

fn Plant.clean_screens(edit self, layout: Layout) {
  for at, spec in layout.stations {
    if spec is :screen(_) { @clean_screen(at) }
  }
}

// Keeps the piles clear, and returns whether rock is taken in and stone reaches one. It waits for a
// week, since 100 tonnes may be queued for a machine that works one an hour.
fn Plant.produces(edit self) -> Bool {
  @clear_piles()
  before = @report()
  for minute in 1..=7 * 24 * 60 {
    @run_until(before.minute + minute)
    @clear_piles()
    now = @report()
    if now.fed_kg > before.fed_kg and now.trucked_kg > before.trucked_kg { return true }
  }

  false
}

// Returns whether any stone reaches a pile within a week, and clears it away.
fn Plant.delivers(edit self) -> Bool {
  before = @report()
  for hour in 1..=7 * 24 {
    @run_until(before.minute + 60 * hour)
    @clear_piles()
    if @report().trucked_kg > before.trucked_kg { return true }
  }

  false
}

test "a plant that has backed up and clogged goes on producing once it's cleared" (seed: u32) {
  var rng = random.new(seed)
  var layout = random_layout(edit rng)
  while not (has_loop(layout) and (is_meant_to_empty(layout) or has_wide_way_out(layout))) {
    layout = random_layout(edit rng)
  }

  var plant = random_plant(edit rng, layout)
  plant.run_until(120)
  plant.clean_screens(layout)
  plant.set_feeds([FeedSpec { ..dry_feed(0, 1 + rng.below(300)), grading: random_parts(edit rng) }])
  for _ in 0..3 {
    expect plant.produces()

    // This lets it back up again.
    plant.run_until(plant.report().minute + 60)
  }
}

test "a plant runs empty once its feed stops, however thin a loop's way out is" (seed: u32) {
  var rng = random.new(seed)
  var layout = random_layout(edit rng)
  while not (has_loop(layout) and is_meant_to_empty(layout)) { layout = random_layout(edit rng) }

  var plant = random_plant(edit rng, layout)
  plant.run_until(rng.below(60))
  plant.clean_screens(layout)
  plant.set_feeds([])
  plant.clear_piles()
  while plant.report().trucked_kg < plant.report().fed_kg { expect plant.delivers() }
}

test "a loop whose mesh is blind goes round in the wet, and produces again in the dry" {
  blinding = ScreenSpec { ..deck(20_000, over: 0, under: 2), clogs_percent_per_hour: 100 }
  wet = FeedSpec { ..dry_feed(0, 600), moisture_percent: 9 }
  var plant = plant_of([:crusher(cone(1)), :screen(blinding), pile(1_000_000)], [wet])
  plant.run_until(60)
  expect plant.report().stations[1].clogged_percent == 100 and not plant.produces()

  plant.set_feeds([dry_feed(0, 600)])
  expect plant.produces()
}

fn loop_with_product(product: [Int]) -> Plant {
  crusher = CrusherSpec { ..cone(1), product }
  plant_of(
    [:crusher(crusher), :screen(deck(20_000, over: 0, under: 2)), pile(1_000_000)],
    [dry_feed(0, 600)],
  )
}

test "a loop with no way out keeps out the feed" {
  var plant = loop_with_product([0, 0, 1])
  expect not plant.produces() and weights(plant).sum() == 4000
}

test "a loop whose way out is due a fifth of a kilogram a minute gets one" {
  var plant = loop_with_product([0, 1, 9999])
  plant.run_until(60)
  expect weights(plant)[2] == 60 and plant.produces()
}
