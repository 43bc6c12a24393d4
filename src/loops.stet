// Keeps a loop from locking itself up. Machines that feed each other would stop each other for good
// if all of their bins were ever full at once, so a loop takes in fresh stone only until it's half
// full. Stone that's already going round is held back only by a full bin.

import ./station { Station }
import ./yard { Bin }

// Stations that can all send stone round to each other.
pub data Loop {
  members: Set<Size>,
  // Half of what would fill the bins on its smallest circuit.
  limit: Int,
}

// Returns how much more fresh stone the loop will take.
pub fn Loop.room(self, bins: [Bin]) -> Int {
  var held = 0
  for member in @members { held += bins[member].kg() }
  @limit - held
}

pub fn find_loops(stations: [Station]) -> List<Loop> {
  routes = smallest_routes(stations)
  var loops = List<Loop>()
  for at in 0..stations.size {
    var smallest = routes[at][at] else continue
    if loops.any(found => found.members.has(at)) { continue }

    var members = Set<Size>()
    for other in 0..stations.size {
      if routes[at][other] is none or routes[other][at] is none { continue }
      members.add(other)
      if routes[other][other] is some(circuit) { smallest = min(smallest, circuit) }
    }

    loops.push(Loop { members, limit: smallest / 2 })
  }

  loops
}

// For each pair of stations, returns the least that the bins hold on any route from one to the
// other, not counting the first. It's none if there's no route. This is Floyd and Warshall's
// method.
fn smallest_routes(stations: [Station]) -> List<List<Int?>> {
  count = stations.size
  var routes = List.filled(count, List<Int?>.filled(count, none))
  for from, station in stations {
    for to in station.outlets() { routes[from][to] = stations[to].capacity }
  }

  for via in 0..count {
    for from in 0..count {
      first = routes[from][via] else continue
      for to in 0..count {
        whole = first + (routes[via][to] else continue)
        routes[from][to] = min(whole, routes[from][to] else whole)
      }
    }
  }

  routes
}
