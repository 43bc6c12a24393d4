// Runs the plant a minute at a time.

part booking, flow, forecast, held_back, loading, moving, plan, proofs/bookings, quote, report
part supply, trial, turns

import ./feed { Feed, FeedSpec, checked_feeds, feed_at, kg_in_minute }
import ./layout { Layout, StationSpec }
import ./loops {
  Loop, are_separate, are_within_limits, capacity_of, find_loops, has_no_repeats, held_in,
  is_circuit, limit_each_circuit, loops_after_transfer, part_holds_less,
}
import ./order { Order, scoop_keeps_limit }
import ./problem {
  Fault, Minute, Problem, Subject, TonnesPerHour, checked_minute, checked_rate, checked_weight,
  checking, last_minute,
}
import ./screen { Cut, Screen }
import ./sieves { Sieves }
import ./station { Station }
import ./stone {
  Kg, Percent, is_grading, is_part_of, is_same_or_finer, scoop, share_out, weight_of,
}
import ./yard { Bin, Yard, have_same_aside, is_transfer }

// A plant, and the stone in it at the start of one minute.
pub type Plant {
  sieves: Sieves,
  stations: List<Station>,
  loops: List<Loop>,
  yard: Yard,
  now: Minute,
  feed_into: Size,
  feeds: List<Feed> = [],
  // Whether a loop's limit kept any rock out in the last minute.
  is_feed_held_back: Bool = false,
  // These are in the order booked.
  bookings: List<OpenBooking> = [],
  // What the office gave, so that the rules can be claimed in its terms.
  layout: ProofOnly<Layout>,
}
  claim @yard.bins.size == @stations.size and @feed_into < @stations.size
  claim @layout.stations.size == @stations.size and @layout.feed_into == @feed_into
  claim @layout.sieve_microns == @sieves.microns and @yard.fed.size == @sieves.microns.size
  claim every feed in @feeds { is_grading(feed.grading, @sieves.microns.size) }
  claim every at, station in @stations {
    station.follows(@layout.stations[at]) and station.fits(at, @stations.size, @sieves)
  }
  // **Nothing holds more than it can,** since each Bin keeps within its capacity.
  claim every at, bin in @yard.bins { bin.capacity == @layout.stations[at].capacity() }
  // A loop is never more than half full, and has no pile in it.
  claim are_separate(@loops) and are_within_limits(@loops, @yard.bins)
  claim every found in @loops {
    every member in found.members {
      member < @stations.size and @layout.stations[member] is not :pile(_)
    }
  }
  claim limit_each_circuit(@loops, @layout.stations)
  // A pile is never held back.
  claim every station in @stations {
    if station.is_held_back { station.role is not :pile }
  }
  claim have_own_tickets(@bookings)
  claim every open in @bookings { open.fits(@layout.stations, @sieves, @now) }
  // **Stone that's set aside is safe.** Each booking's is in its pile, and none of that is loose.
  claim are_kept_in(@bookings, @yard.bins)
  claim every at, bin in @yard.bins {
    if @layout.stations[at] is not :pile(_) { bin.is_all_loose() }
  }
  claim every method { identical(@layout, old @layout) }

// Whether a station holds all that the office said it could.
spec fn Plant.is_full(self, at: Int) -> Bool {
  0 <= at < @stations.size and @yard.bins[at].stone.sum() >= @layout.stations[at].capacity()
}

// Whether the office's layout leads from a station to a bin that's full.
spec fn Plant.feeds_full_bin(self, at: Int) -> Bool {
  0 <= at < @stations.size
    and any to in 0..@stations.size { @layout.stations[at].feeds(to) and @is_full(to) }
}

// Whether a station feeds a full pile, or a full machine whose turn comes after its own.
spec fn Plant.is_stopped_for_minute(self, at: Int) -> Bool {
  0 <= at < @stations.size and any to in 0..@stations.size {
    @layout.stations[at].feeds(to)
      and @is_full(to)
      and (to > at or @layout.stations[to] is :pile(_))
  }
}

// Whether the same things are held back as in `other`.
spec fn Plant.is_held_back_like(self, other: Plant) -> Bool {
  @is_feed_held_back == other.is_feed_held_back
    and @stations.size == other.stations.size
    and every at, station in @stations { station.is_held_back == other.stations[at].is_held_back }
}

// **A loop never locks itself up.** Machines that feed each other are at most half full between
// them, so they can never all be waiting for each other's bins.
pub proof fn no_circuit_fills(plant: Plant, circuit: List<Size>) {
  require is_circuit(circuit, plant.layout.stations)

  claim 2 * held_in(circuit, plant.yard.bins) <= capacity_of(circuit, plant.layout.stations)
  claim any at in circuit { not plant.is_full(at) }

  prove every found in plant.loops {
    if found.limits(circuit, plant.layout.stations) {
      held_in(circuit, plant.yard.bins) <= found.limit
    }
  } by {
    part_holds_less(circuit, found.members, plant.yard.bins)
  }
}

// Makes a plant whose machines are empty and clean. It has no feed until you set one.
export fn Plant.new(layout: Layout, minute: Int) -> Plant fails Problem {
  claim if succeeds {
    identical(result.layout, layout) and result.now == minute and result.bookings.is_empty()
  }

  claim if succeeds {
    not result.is_feed_held_back and every station in result.stations { not station.is_held_back }
  }

  now = checking(:plant, () => checked_minute(minute))
  sieves = checking(:plant, () => Sieves.new(layout.sieve_microns))
  if not 0 <= layout.feed_into < layout.stations.size {
    fail Problem { subject: :plant, fault: :bad_feed_point }
  }

  var stations = List<Station>()
  for at in 0..layout.stations.size {
    invariant stations.size == at
    invariant every done, station in stations {
      station.follows(layout.stations[done]) and station.fits(done, layout.stations.size, sieves)
    }

    stations.push(checking(:station(at), () => Station.new(layout.stations, at, sieves)))
  }

  var yard = Yard.new(sieves.class_count(), stations.map(station => station.capacity))
  for at, spec in layout.stations {
    invariant yard.bins.size == stations.size
    invariant every each, bin in yard.bins {
      if each >= at or stations[each].role is not :pile { bin.stone.sum() == 0 }
    }

    yard.tip(at, checking(:station(at), () => stations[at].opening_stock(spec, sieves)))
  }

  loops = find_loops(stations)
  Plant {
    sieves,
    stations,
    loops,
    yard,
    now,
    feed_into: layout.feed_into,
    layout: proof_only(layout),
  }
}

// Replaces the schedule of feeds, which have to be in order of time. The last goes on for ever. If
// the first starts after the plant's current minute, the feed that's in force goes on until then.
// An empty schedule stops the feed.
export fn Plant.set_feeds(edit self, feeds: [FeedSpec]) fails Problem {
  claim if fails { identical(self, old self) }
  claim identical(@yard, old @yard) and @is_held_back_like(old self)
  claim @bookings == old @bookings

  // **A schedule that starts later changes nothing before its first minute,** except to drop feeds
  // that hadn't started.
  claim @now == old @now and identical(@stations, old @stations)
  claim if succeeds and feeds.first() is some(first) {
    every minute in @now..first.from_minute { feed_at(@feeds, minute) == feed_at(old @feeds, @now) }
  }

  var schedule = checked_feeds(feeds, @sieves)
  starts_later = schedule.first() is some(first) and first.from > @now
  if starts_later and feed_at(@feeds, @now) is some(in_force) { schedule.insert(0, in_force) }
  @feeds = schedule
}

// Runs the plant up to the start of `minute`.
export fn Plant.run_until(edit self, minute: Int) fails Problem {
  claim succeeds == (old @now <= minute <= last_minute)
  claim if fails { identical(self, old self) } else { @now == minute }
  claim @yard.trucked == old @yard.trucked
  claim if minute == old @now { @is_held_back_like(old self) }

  // **Stone that's set aside is safe.**
  claim @bookings.size == old @bookings.size and keeps_bookings(@bookings, old @bookings)

  // No booking is left waiting for stone that's there.
  claim if @now > old @now {
    every pile in 0..@stations.size { @is_served(pile) }
  }

  end = checking(:plant, () => @checked_future(minute))
  while @now < end { @run_minute() }
}

fn Plant.checked_future(self, minute: Int) -> Minute fails Fault {
  checked = checked_minute(minute)
  if checked < @now { fail :in_the_past }
  checked
}

fn Plant.checked_pile(self, at: Int) -> Size fails Problem {
  if not (0 <= at < @stations.size and @stations[at].role is :pile) {
    fail Problem { subject: :station(at), fault: :not_a_pile }
  }

  at
}

fn Plant.run_minute(edit self) {
  require @now < last_minute

  claim @now == old @now + 1
  claim @bookings.size == old @bookings.size and keeps_bookings(@bookings, old @bookings)
  claim every pile in 0..@stations.size { @is_served(pile) }

  // **A full bin stops whatever feeds it,** all through a minute in which it can't make room first.
  claim every at, station in @stations {
    if (old self).is_stopped_for_minute(at) { station.is_idle_since(old @stations[at]) }
  }

  // **A loop never slows the plant in silence.** `work` says the same of each machine's turn.
  claim @is_feed_held_back
    == (@yard.fed.sum() - old @yard.fed.sum() < (old self).tip_without_limits())

  @is_feed_held_back = @tip_feed()

  // The whole plant is as wet as the feed is now.
  @work_in_turn(feed_at(@feeds, @now)?.moisture else 0)
  @now += 1
  @serve_piles()
}

fn Plant.work_in_turn(edit self, moisture: Percent) {
  claim @now == old @now and @yard.fed == old @yard.fed
  claim @is_feed_held_back == old @is_feed_held_back
  claim every at, station in @stations {
    if (old self).is_stopped_for_minute(at) { station.is_idle_since(old @stations[at]) }
  }

  for at in 0..@stations.size {
    invariant every other in 0..@stations.size {
      if (other >= at or @layout.stations[other] is :pile(_)) and (old self).is_full(other) {
        @is_full(other)
      }
    }

    @stations[at].is_held_back = @work(at, moisture)
  }
}

// Returns whether a station feeds a bin that's full.
fn Plant.is_stopped(self, at: Size) -> Bool {
  require at < @stations.size

  claim result == @feeds_full_bin(at)

  @stations[at].outlets().any(outlet => @yard.bins[outlet].is_full())
}

// Clears a screen's mesh, as the crew would by hand.
export fn Plant.clean_screen(edit self, station: Int) fails Problem {
  // **No stone goes missing.** Only `load` and `collect` put any on a truck.
  claim identical(@yard, old @yard) and @bookings == old @bookings
  claim @is_held_back_like(old self)

  if 0 <= station < @stations.size and edit @stations[station].role is :screen(screen) {
    screen.clogging = 0
  } else {
    fail Problem { subject: :station(station), fault: :not_a_screen }
  }
}
