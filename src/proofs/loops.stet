// Shows that the routes have no shortcuts, and how a transfer changes what a loop holds.

part of loops

spec fn is_square(routes: Routes, count: Int) -> Bool {
  routes.size == count and every row in routes { row.size == count }
}

spec fn route(routes: Routes, from: Int, to: Int) -> Int? {
  if 0 <= from < routes.size and 0 <= to < routes[from].size { routes[from][to] } else { none }
}

spec fn is_within(kg: Int, route: RouteKg?) -> Bool {
  if route is some(most) { kg <= most }
}

spec fn are_linked(routes: Routes, one: Int, other: Int) -> Bool {
  route(routes, one, other) is not none and route(routes, other, one) is not none
}

// Whether there's a route that's no larger than `kg`.
spec fn has_route(routes: Routes, from: Int, to: Int, kg: Int) -> Bool {
  route(routes, from, to) is some(least) and least <= kg
}

// Whether each outlet is a route, and no route starts at a pile.
spec fn has_each_outlet(routes: Routes, stations: [Station]) -> Bool {
  every from, station in stations {
    every to, next in stations {
      (if station.outlets().has(to) { has_route(routes, from, to, next.capacity) })
        and (if station.role is :pile { route(routes, from, to) is none })
    }
  }
}

// Whether no route could be made smaller by stopping at one of the first `stops` stations.
spec fn has_no_shortcut(routes: Routes, stops: Int) -> Bool {
  every via in 0..stops {
    every from in 0..routes.size {
      every to in 0..routes.size {
        if route(routes, from, via) is some(first) and route(routes, via, to) is some(rest) {
          has_route(routes, from, to, first + rest)
        }
      }
    }
  }
}

spec fn is_best_via(best: RouteKg?, routes: Routes, from: Int, via: Int, to: Int) -> Bool {
  if route(routes, from, via) is some(first) and route(routes, via, to) is some(rest) {
    best is some(kg) and kg == min(first + rest, route(routes, from, to) else first + rest)
  } else {
    best == route(routes, from, to)
  }
}

// Whether it has just the stations that are linked to each of its members, and its limit is at most
// half of any circuit through them.
spec fn Loop.is_loop_in(self, routes: Routes) -> Bool {
  @limit >= 0 and every member in @members {
    member < routes.size
      and route(routes, member, member) is some(circuit)
      and 2 * @limit <= circuit
      and every other in 0..routes.size { @members.has(other) == are_linked(routes, member, other) }
  }
}

proof fn one_more_stop(before: Routes, after: Routes, via: Size) {
  require via < before.size, is_square(before, before.size), is_square(after, before.size)
  require has_no_shortcut(before, via)
  require every from in 0..before.size {
    every to in 0..before.size { is_best_via(after[from][to], before, from, via, to) }
  }

  claim has_no_shortcut(after, via + 1)
}

// A transfer changes what some stations hold only by the stone that joins or leaves them.
proof fn held_after_transfer(
  stations: [Size],
  before: [Bin],
  after: [Bin],
  from: Size?,
  into: Size?,
  kg: Int,
) {
  require has_no_repeats(stations), is_transfer(before, after, from, into, kg)

  claim held_in(stations, after) == held_in(stations, before) + gain_of(stations, from, into, kg)

  if stations.size > 0 {
    held_after_transfer(stations[..stations.size - 1], before, after, from, into, kg)
  }
}

// The same, for each loop.
pub proof fn loops_after_transfer(
  loops: [Loop],
  before: [Bin],
  after: [Bin],
  from: Size?,
  into: Size?,
  kg: Int,
) {
  require are_separate(loops), is_transfer(before, after, from, into, kg)

  claim every found in loops {
    held_in(found.members, after)
      == held_in(found.members, before) + gain_of(found.members, from, into, kg)
  } by {
    held_after_transfer(found.members, before, after, from, into, kg)
  }
}

pub spec fn gain_of(stations: [Size], from: Size?, into: Size?, kg: Int) -> Int {
  gain = if into is some(at) and stations.has(at) { kg } else { 0 }
  loss = if from is some(at) and stations.has(at) { kg } else { 0 }
  gain - loss
}
