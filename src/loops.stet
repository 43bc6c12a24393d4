// Keeps a loop from locking itself up. Machines that feed each other would stop each other for good
// if all of their bins were ever full at once, so a loop takes in fresh stone only until it's half
// full. Stone that's already going round waits only for room in a bin.

part proofs/circuits, proofs/loops

import ./layout { StationSpec }
import ./station { Station }
import ./yard { Bin, is_transfer }

// Stations that can all send stone round to each other.
pub data Loop {
  members: List<Size>,
  // Half of what would fill the bins on its smallest circuit.
  limit: Int,
}

// What some stations hold between them.
pub spec fn held_in(stations: [Size], bins: [Bin]) -> Int {
  claim result >= 0

  stations.sum(at => if at < bins.size { bins[at].stone.sum() } else { 0 })
}

pub spec fn has_no_repeats(stations: [Size]) -> Bool {
  every later in 0..stations.size {
    every earlier in 0..later { stations[earlier] != stations[later] }
  }
}

// Whether no station is listed twice, in one loop or in two.
pub spec fn are_separate(loops: [Loop]) -> Bool {
  every found in loops { has_no_repeats(found.members) } and every later in 0..loops.size {
    every earlier in 0..later {
      every member in loops[later].members { not loops[earlier].members.has(member) }
    }
  }
}

pub spec fn are_within_limits(loops: [Loop], bins: [Bin]) -> Bool {
  every found in loops { held_in(found.members, bins) <= found.limit }
}

// Whether stone would join the loop by this transfer. A `from` of none is the quarry.
pub spec fn Loop.is_entered(self, into: Size, from: Size?) -> Bool {
  @members.has(into) and not (from is some(source) and @members.has(source))
}

// Whether each station feeds the next, and the last feeds the first.
pub spec fn is_circuit(circuit: [Size], specs: [StationSpec]) -> Bool {
  circuit.size >= 1
    and has_no_repeats(circuit)
    and is_path(circuit, specs)
    and specs[circuit[circuit.size - 1]].feeds(circuit[0])
}

spec fn is_path(path: [Size], specs: [StationSpec]) -> Bool {
  every at in path { at < specs.size }
    and every step in 1..path.size { specs[path[step - 1]].feeds(path[step]) }
}

// What some stations could hold between them.
pub spec fn capacity_of(stations: [Size], specs: [StationSpec]) -> Int {
  stations.sum(at => if at < specs.size { specs[at].capacity() } else { 0 })
}

// Whether every circuit lies within a loop whose limit is at most half of what the circuit could
// hold.
pub spec fn limit_each_circuit(loops: [Loop], specs: [StationSpec]) -> Bool {
  every circuit: List<Size> {
    if is_circuit(circuit, specs) {
      any found in loops { found.limits(circuit, specs) }
    }
  }
}

pub spec fn Loop.limits(self, circuit: [Size], specs: [StationSpec]) -> Bool {
  2 * @limit <= capacity_of(circuit, specs) and every at in circuit { @members.has(at) }
}

spec fn all_follow(stations: [Station], specs: [StationSpec]) -> Bool {
  stations.size == specs.size and every at, station in stations { station.follows(specs[at]) }
}

// Returns how much more fresh stone the loop will take.
pub fn Loop.room(self, bins: [Bin]) -> Int {
  proved require every member in @members { member < bins.size }
  proved require held_in(@members, bins) <= @limit

  claim result == @limit - held_in(@members, bins)

  var room = @limit
  for member in @members { room -= bins[member].kg() }
  room
}

pub fn find_loops(stations: [Station]) -> List<Loop> {
  claim are_separate(result)
  claim every specs: List<StationSpec> {
    if all_follow(stations, specs) { limit_each_circuit(result, specs) }
  }

  claim every found in result {
    found.limit >= 0 and every member in found.members {
      member < stations.size and stations[member].role is not :pile
    }
  }

  routes = smallest_routes(stations)
  var loops = List<Loop>()
  for at in 0..stations.size {
    if routes[at][at] is none or loops.any(found => found.members.has(at)) { continue }

    loops.push(loop_through(at, routes))
  }

  prove every specs: List<StationSpec> {
    if all_follow(stations, specs) { limit_each_circuit(loops, specs) }
  } by {
    circuits_are_found(loops, routes, stations, specs)
  }

  loops
}

fn loop_through(at: Size, routes: Routes) -> Loop {
  proved require is_square(routes, routes.size) and has_no_shortcut(routes, routes.size)
  proved require at < routes.size and routes[at][at] is not none

  claim result.members.has(at) and has_no_repeats(result.members) and result.is_loop_in(routes)

  var members = List<Size>(), smallest = routes[at][at] else never
  for other in 0..routes.size {
    invariant has_no_repeats(members) and smallest >= 0
    invariant every member in members { member < other }
    invariant every each in 0..other { members.has(each) == are_linked(routes, at, each) }
    invariant every member in members { is_within(smallest, routes[member][member]) }

    if routes[at][other] is none or routes[other][at] is none { continue }
    members.push(other)
    if routes[other][other] is some(circuit) { smallest = min(smallest, circuit) }
  }

  Loop { members, limit: smallest / 2 }
}

// For each pair of stations, the least that the bins hold on any route from one to the other, not
// counting the first. It's none if there's no route.
type Routes = List<List<RouteKg?>>
type RouteKg = Int where it >= 0

// This is Floyd and Warshall's method.
fn smallest_routes(stations: [Station]) -> Routes {
  claim is_square(result, stations.size) and has_no_shortcut(result, stations.size)
  claim has_each_outlet(result, stations)

  count = stations.size
  var routes = List.filled_by(count, from => {
    outlets = stations[from].outlets()
    List<RouteKg?>.filled_by(count, to => if outlets.has(to) {
      stations[to].capacity
    } else {
      none
    })
  })

  for via in 0..count {
    // The method rests on this: no stop that has been tried can shorten any route.
    invariant has_no_shortcut(routes, via)

    spec before = routes
    add_routes_via(edit routes, via)
    proof one_more_stop(before, routes, via)
  }

  routes
}

// Lets each route stop at `via`, if that makes it smaller.
fn add_routes_via(edit routes: Routes, via: Size) {
  require via < routes.size
  proved require is_square(routes, routes.size)

  claim is_square(routes, (old routes).size) and every from in 0..routes.size {
    every to in 0..routes.size { is_best_via(routes[from][to], old routes, from, via, to) }
  }

  onward = copy routes[via]
  for from in 0..routes.size {
    first = routes[from][via] else continue
    routes[from] = List<RouteKg?>.filled_by(onward.size, to => {
      rest = onward[to] else return routes[from][to]
      whole = first.checked_add(rest) else panic("the bins on a route hold 2^63 kg")
      min(whole, routes[from][to] else whole)
    })
  }
}
