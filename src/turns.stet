// The turns that the feed and each machine take in a minute. flow.stet says how much each may send.

part of plant

// Rock that there's no room for stays in the quarry, and isn't made up later. Returns whether a
// loop held any back.
fn Plant.tip_feed(edit self) -> Bool {
  // **A full bin stops whatever feeds it.**
  claim if (old self).is_full(@layout.feed_into) { identical(self, old self) }

  claim result == (@yard.fed.sum() - old @yard.fed.sum() < (old self).tip_without_limits())

  // The clerk isn't sent to look at a loop unless the rock goes into one.
  claim if result {
    any found in @loops { found.is_entered(@layout.feed_into, none) }
  }

  claim @now == old @now and identical(@stations, old @stations)

  claim every at in 0..@stations.size {
    if (old self).is_full(at) { @is_full(at) }
  }

  // Rock only comes in where the office said.
  claim every at, bin in @yard.bins {
    if at != @layout.feed_into { identical(bin, old @yard.bins[at]) }
  }

  feed = feed_at(@feeds, @now) else return false
  flow = @room_in(@feed_into, from: none).flow(kg_in_minute(feed.tonnes_per_hour, @now))
  if flow.kg > 0 {
    spec before = @yard.bins
    @yard.tip(@feed_into, share_out(flow.kg, feed.grading))
    proof loops_after_transfer(@loops, before, @yard.bins, none, @feed_into, flow.kg)
  }

  flow.is_held_back
}

// Whether it keeps every rule of one station's turn, which began with the plant as in `before`.
spec fn Plant.is_after_turn(self, before: Plant, at: Size, is_held_back: Bool) -> Bool {
  at < @stations.size
    and @stations.size == before.stations.size
    // **A full bin stops whatever feeds it.**
    and (if before.feeds_full_bin(at) { identical(self, before) and not is_held_back })
    // **A loop never slows the plant in silence,** and is never blamed for what it didn't cost.
    and is_held_back
      == (before.yard.bins[at].kg() - @yard.bins[at].kg() < before.work_without_limits(at))
    // The clerk isn't sent to a machine unless it has stone for a loop that it isn't part of.
    and (if is_held_back { @yard.bins[at].kg() > 0 and @feeds_other_loop(at) })
    and @now == before.now
    and @is_feed_held_back == before.is_feed_held_back
    // Stone only goes where the office's layout leads.
    and every other, bin in @yard.bins {
      if other != at and not @layout.stations[at].feeds(other) {
        identical(bin, before.yard.bins[other])
      }
    }
    // It draws on no bin but its own, and a pile does nothing.
    and every other, bin in @yard.bins {
      if other != at or @layout.stations[at] is :pile(_) {
        bin.stone.sum() >= before.yard.bins[other].stone.sum()
      }
    }
    and every other, station in @stations {
      if other != at { identical(station, before.stations[other]) }
    }
    // **No stone goes missing.** A machine can't book any as fed in or trucked away.
    and @yard.fed == before.yard.fed
    and @yard.trucked == before.yard.trucked
}

// Does one minute's work at a station, and returns whether a loop held it back.
fn Plant.work(edit self, at: Size, moisture: Percent) -> Bool {
  require at < @stations.size

  claim @is_after_turn(old self, at, is_held_back: result)

  most = @most_work(at)
  if most == 0 { return false }

  match @stations[at].role {
    :crusher(_) => @crusher_turn(at, most)
    :screen(_) => @screen_turn(at, most, moisture)
    :pile => false
  }
}

// Crushes up to `most` of a crusher's bin, and returns whether a loop held it back.
fn Plant.crusher_turn(edit self, at: Size, most: Kg) -> Bool {
  proved require at < @stations.size and @stations[at].role is :crusher(_)
  proved require most == @most_work(at)

  claim @is_after_turn(old self, at, is_held_back: result)

  :crusher(crusher) = @stations[at].role else never
  flow = @room_in(crusher.outlet, from: at).flow(most)
  if flow.kg > 0 {
    taken = scoop(@yard.bins[at].stone, flow.kg)
    @send(at, taken, crusher.outlet, crusher.crush(taken))
    @stations[at].count_handled(flow.kg)
  }

  flow.is_held_back
}

// Sieves up to `most` of a screen's bin, and returns whether a loop held it back.
fn Plant.screen_turn(edit self, at: Size, most: Kg, moisture: Percent) -> Bool {
  proved require at < @stations.size and @stations[at].role is :screen(_)
  proved require most == @most_work(at)

  claim @is_after_turn(old self, at, is_held_back: result)

  :screen(screen) = @stations[at].role else never
  ScreenFlow { cut, is_held_back } = @screen_flow(at, screen, most)
  kg = cut.kg()
  if kg > 0 {
    @send(at, cut.over, screen.oversize_outlet, cut.over)
    prove is_part_of(cut.under, @yard.bins[at].stone)
    @send(at, cut.under, screen.undersize_outlet, cut.under)
    @stations[at].count_handled(kg)
    if edit @stations[at].role is :screen(worn) { worn.wear(moisture) }
  }

  is_held_back
}

// Takes stone from a machine's bin, and delivers it to an outlet, either as it was or broken.
fn Plant.send(edit self, from: Size, taken: [Kg], into: Size, delivered: [Kg]) {
  proved require from < @stations.size and into < @stations.size
  proved require @yard.bins[from].has_loose(taken) and is_same_or_finer(delivered, taken)
  proved require @yard.bins[into].has_room_for(delivered)
  proved require every found in @loops {
    if found.is_entered(into, from) {
      held_in(found.members, @yard.bins) + taken.sum() <= found.limit
    }
  }

  claim is_transfer(old @yard.bins, @yard.bins, from, into, taken.sum())
  claim every at, bin in @yard.bins {
    if at != from and at != into { identical(bin, old @yard.bins[at]) }
  }

  spec before = @yard.bins
  @yard.convey(from, taken, into, delivered)
  proof loops_after_transfer(@loops, before, @yard.bins, from, into, taken.sum())
}
