// Works out how much stone may go in one turn, and whether a loop's limit holds any back. It
// changes nothing. turns.stet then shifts the stone.

part of plant

// Whether the office's layout leads from a station into a loop that it isn't part of.
spec fn Plant.feeds_other_loop(self, at: Size) -> Bool {
  at < @stations.size and any found in @loops {
    any to in found.members { @layout.stations[at].feeds(to) and found.is_entered(to, at) }
  }
}

// How much rock would be tipped now, if loops had no limit.
spec fn Plant.tip_without_limits(self) -> Int {
  feed = feed_at(@feeds, @now) else return 0
  min(kg_in_minute(feed.tonnes_per_hour, @now), @yard.bins[@feed_into].room())
}

// How much a station would work now, from these same bins, if loops had no limit.
spec fn Plant.work_without_limits(self, at: Int) -> Int {
  if not 0 <= at < @stations.size { return 0 }

  bins = @yard.bins
  most = min(kg_in_minute(@stations[at].tonnes_per_hour, @now), bins[at].kg())
  match @stations[at].role {
    :crusher(crusher) => min(most, bins[crusher.outlet].room())
    :screen(screen) => {
      (over, under) = (bins[screen.oversize_outlet], bins[screen.undersize_outlet])
      cut = screen.sieve(bins[at].stone, most, over.room(), under.room())
      cut.over.sum() + cut.under.sum()
    }
    :pile => 0
  }
}

// Returns the most that a station could work now, for its rate and what's in its bin.
fn Plant.most_work(self, at: Size) -> Kg {
  require at < @stations.size

  min(kg_in_minute(@stations[at].tonnes_per_hour, @now), @yard.bins[at].kg())
}

// How much a station will take now. `allowed` is less than its bin has room for only if the stone
// would be joining a loop.
data Room { in_bin: Kg, allowed: Kg }

// Returns how much a station will take from another, or from the quarry.
fn Plant.room_in(self, into: Size, from: Size?) -> Room {
  require into < @stations.size

  claim result.in_bin == @yard.bins[into].room()
  claim result.allowed <= @yard.bins[into].capacity - @yard.bins[into].stone.sum()
  claim every found in @loops {
    if found.is_entered(into, from) {
      result.allowed <= found.limit - held_in(found.members, @yard.bins)
    }
  }

  claim result.allowed == result.in_bin or any found in @loops { found.is_entered(into, from) }

  in_bin = @yard.bins[into].room()
  entered = @loop_entered(into, from) else return Room { in_bin, allowed: in_bin }
  Room { in_bin, allowed: min(in_bin, entered.room(@yard.bins)) }
}

// Returns the loop that stone would join on its way into a station, if it isn't in that loop
// already.
fn Plant.loop_entered(self, into: Size, from: Size?) -> read Loop? {
  claim if result is some(found) { @loops.has(found) and found.is_entered(into, from) }
  claim every found in @loops {
    if found.is_entered(into, from) { result == found }
  }

  found = try @loops.first_where(each => each.members.has(into))
  if from is some(source) and found.members.has(source) { none } else { found }
}

// What the feed or a crusher may send to its one outlet.
data Flow { kg: Kg, is_held_back: Bool }

fn Room.flow(self, most: Kg) -> Flow {
  kg = min(most, @allowed)
  Flow { kg, is_held_back: kg < min(most, @in_bin) }
}

// What a screen may send to its two outlets.
data ScreenFlow { cut: Cut, is_held_back: Bool }

fn Plant.screen_flow(self, at: Size, screen: Screen, most: Kg) -> ScreenFlow {
  proved require at < @stations.size and @stations[at].role == :screen(screen)
  proved require most == @most_work(at)

  claim result.is_held_back
    == (result.cut.over.sum() + result.cut.under.sum() < @work_without_limits(at))
  claim if result.is_held_back { @feeds_other_loop(at) }

  stone = @yard.bins[at].stone
  over = @room_in(screen.oversize_outlet, from: at)
  under = @room_in(screen.undersize_outlet, from: at)
  batch = @screen_batch(at, screen, most)
  cut = screen.sieve(stone, batch, over.allowed, under.allowed)

  // A loop's limit costs nothing if the other outlet fills first. So if one applied, the screen is
  // compared with what it would do with just the bins' own room.
  is_limited = batch < most or over.allowed < over.in_bin or under.allowed < under.in_bin
  is_held_back = is_limited
    and cut.kg() < most
    and cut.kg() < screen.sieve(stone, most, over.in_bin, under.in_bin).kg()
  ScreenFlow { cut, is_held_back }
}

// Returns how much of `most` a screen may work. If both of its outlets lead into one loop, they
// share that loop's room.
fn Plant.screen_batch(self, at: Size, screen: Screen, most: Kg) -> Kg {
  entered = @loop_entered(screen.oversize_outlet, from: at) else return most
  if entered.members.has(screen.undersize_outlet) {
    min(most, entered.room(@yard.bins))
  } else {
    most
  }
}
