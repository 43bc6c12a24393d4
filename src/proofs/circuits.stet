// Shows that the loops that are found cover every circuit in the office's layout.

part of loops

// Whether each of the first `count` stations is in a loop, if it has a route back to itself.
spec fn has_each_circuit(loops: [Loop], routes: Routes, count: Int) -> Bool {
  every at in 0..count {
    if route(routes, at, at) is not none {
      any found in loops { found.members.has(at) }
    }
  }
}

spec fn are_routes_of(routes: Routes, specs: [StationSpec]) -> Bool {
  is_square(routes, specs.size)
    and has_no_shortcut(routes, specs.size)
    and every from, spec in specs {
      every to, next in specs {
        if spec.feeds(to) { has_route(routes, from, to, next.capacity()) }
      }
    }
}

proof fn circuits_are_found(
  loops: [Loop],
  routes: Routes,
  stations: [Station],
  specs: [StationSpec],
) {
  require all_follow(stations, specs), has_each_outlet(routes, stations)
  require is_square(routes, specs.size), has_no_shortcut(routes, specs.size)
  require has_each_circuit(loops, routes, specs.size),
    every found in loops { found.is_loop_in(routes) }

  claim limit_each_circuit(loops, specs)

  prove every circuit: List<Size> {
    if is_circuit(circuit, specs) {
      any found in loops { found.limits(circuit, specs) }
    }
  } by {
    circuit_is_found(loops, routes, specs, circuit)
  }
}

proof fn circuit_is_found(loops: [Loop], routes: Routes, specs: [StationSpec], circuit: [Size]) {
  require are_routes_of(routes, specs), is_circuit(circuit, specs)
  require has_each_circuit(loops, routes, specs.size),
    every found in loops { found.is_loop_in(routes) }

  claim any found in loops { found.limits(circuit, specs) }

  // The last station has a route to each of them and back, so they're all in its loop. Its route
  // once round then bounds that loop's limit.
  last = circuit[circuit.size - 1]
  prove every step in 0..circuit.size { route(routes, last, circuit[step]) is not none } by {
    path_has_route(routes, specs, last, circuit[..=step])
  }

  prove every step in 0..circuit.size - 1 { route(routes, circuit[step], last) is not none } by {
    path_has_route(routes, specs, circuit[step], circuit[step + 1..])
  }

  path_has_route(routes, specs, last, circuit)
}

proof fn path_has_route(routes: Routes, specs: [StationSpec], from: Size, path: [Size]) {
  require are_routes_of(routes, specs), from < specs.size
  require path.size >= 1, is_path(path, specs), specs[from].feeds(path[0])

  claim has_route(routes, from, path[path.size - 1], capacity_of(path, specs))

  if path.size > 1 { path_has_route(routes, specs, from, path[..path.size - 1]) }
}

// Some of a loop's stations hold no more than all of them.
pub proof fn part_holds_less(some_of: [Size], all: [Size], bins: [Bin]) {
  require has_no_repeats(some_of), every at in some_of { all.has(at) }

  claim held_in(some_of, bins) <= held_in(all, bins)

  last = some_of.last() else return
  place = all.find(last) else return
  part_holds_less(some_of[..some_of.size - 1], all.without(place), bins)
}
