import ./layout { CrusherSpec, StationSpec }
import ./samples { cone, deck, pile, sieve_microns }
import ./sieves { Sieves }

fn loops_of(specs: [StationSpec]) -> List<Loop> {
  find_loops(List.filled_by(specs.size, at => Station.new(specs, at, Sieves.new(sieve_microns))))
}

fn cone_with_bin(bin_kg: Int, outlet: Int) -> StationSpec {
  :crusher(CrusherSpec { ..cone(outlet), bin_kg })
}

test "a straight line has no loop" {
  expect loops_of([:crusher(cone(1)), :screen(deck(4000, over: 2, under: 3)), pile(1), pile(1)])
    == []
}

test "a loop that feeds another is separate from it" {
  loops = loops_of([
    cone_with_bin(10_000, 1),
    :screen(deck(20_000, over: 0, under: 2)),
    :screen(deck(4000, over: 3, under: 4)),
    cone_with_bin(6000, 2),
    pile(1),
  ])

  expect loops == [Loop { members: [0, 1], limit: 7000 }, Loop { members: [2, 3], limit: 5000 }]
}

test "circuits that share a machine are one loop, limited by the smaller" {
  loops = loops_of([
    cone_with_bin(90_000, 1),
    :screen(deck(20_000, over: 0, under: 2)),
    :screen(deck(4000, over: 3, under: 4)),
    cone_with_bin(6000, 1),
    pile(1),
  ])

  expect loops == [Loop { members: [0, 1, 2, 3], limit: 7000 }]
}
