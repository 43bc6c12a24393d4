// Runs the plant a minute at a time.

part booking, forecast, loading, moving, proofs/bookings, quote, report, supply

import ./feed { Feed, FeedSpec, checked_feeds, feed_at, kg_in_minute }
import ./layout { Layout, StationSpec }
import ./loops {
  Loop, are_separate, are_within_limits, capacity_of, find_loops, has_no_repeats, held_in,
  is_circuit, limit_each_circuit, loops_after_move, part_holds_less,
}
import ./order { Order, scoop_keeps_limit }
import ./problem {
  Fault, Minute, Problem, Subject, TonnesPerHour, checked_minute, checked_rate, checked_weight,
  checking, last_minute,
}
import ./sieves { Sieves }
import ./station { Station }
import ./stone { Kg, Percent, is_grading, is_part_of, scoop, share_out, weight_of }
import ./yard { Bin, Yard, have_same_aside }

// A plant, and the stone in it at the start of one minute.
pub type Plant {
  sieves: Sieves,
  stations: List<Station>,
  loops: List<Loop>,
  yard: Yard,
  now: Minute,
  feed_into: Size,
  feeds: List<Feed> = [],
  // Whether a loop's limit kept any rock out in the last minute.
  is_feed_held_back: Bool = false,
  // These are in the order booked.
  bookings: List<OpenBooking> = [],
  // What the office gave, so that the rules can be claimed in its terms.
  layout: ProofOnly<Layout>,
}
  claim @yard.bins.size == @stations.size and @feed_into < @stations.size
  claim @layout.stations.size == @stations.size and @layout.feed_into == @feed_into
  claim @layout.sieve_microns == @sieves.microns and @yard.fed.size == @sieves.microns.size
  claim every feed in @feeds { is_grading(feed.grading, @sieves.microns.size) }
  claim every at, station in @stations {
    station.follows(@layout.stations[at]) and station.fits(at, @stations.size, @sieves)
  }
  // **Nothing holds more than it can,** since each Bin keeps within its capacity.
  claim every at, bin in @yard.bins { bin.capacity == @layout.stations[at].capacity() }
  // A loop is never more than half full, and has no pile in it.
  claim are_separate(@loops) and are_within_limits(@loops, @yard.bins)
  claim every found in @loops {
    every member in found.members {
      member < @stations.size and @layout.stations[member] is not :pile(_)
    }
  }
  claim limit_each_circuit(@loops, @layout.stations)
  // A pile is never held back.
  claim every station in @stations {
    if station.is_held_back { station.role is not :pile }
  }
  claim have_own_tickets(@bookings)
  claim every open in @bookings { open.fits(@layout.stations, @sieves, @now) }
  // **Stone that's set aside is safe.** Each booking's is in its pile, and none of that is loose.
  claim are_kept_in(@bookings, @yard.bins)
  claim every at, bin in @yard.bins {
    if @layout.stations[at] is not :pile(_) { bin.is_all_loose() }
  }
  claim every method { identical(@layout, old @layout) }

// Whether a station holds all that the office said it could.
spec fn Plant.is_full(self, at: Int) -> Bool {
  0 <= at < @stations.size and @yard.bins[at].stone.sum() >= @layout.stations[at].capacity()
}

// Whether the office's layout leads from a station to a bin that's full.
spec fn Plant.feeds_full_bin(self, at: Int) -> Bool {
  0 <= at < @stations.size
    and any to in 0..@stations.size { @layout.stations[at].feeds(to) and @is_full(to) }
}

// Whether a station feeds a full pile, or a full machine whose turn comes after its own.
spec fn Plant.is_stopped_for_minute(self, at: Int) -> Bool {
  0 <= at < @stations.size and any to in 0..@stations.size {
    @layout.stations[at].feeds(to)
      and @is_full(to)
      and (to > at or @layout.stations[to] is :pile(_))
  }
}

// Whether the office's layout leads from a station into a loop that it isn't part of.
spec fn Plant.feeds_other_loop(self, at: Size) -> Bool {
  at < @stations.size and any found in @loops {
    any to in found.members { @layout.stations[at].feeds(to) and found.is_entered(to, at) }
  }
}

// How much rock would be tipped now, if loops had no limit.
spec fn Plant.tip_without_limits(self) -> Int {
  feed = feed_at(@feeds, @now) else return 0
  min(kg_in_minute(feed.tonnes_per_hour, @now), @yard.bins[@feed_into].room())
}

// How much a station would work now, from these same bins, if loops had no limit.
spec fn Plant.work_without_limits(self, at: Int) -> Int {
  if not 0 <= at < @stations.size { return 0 }

  bins = @yard.bins
  most = min(kg_in_minute(@stations[at].tonnes_per_hour, @now), bins[at].kg())
  match @stations[at].role {
    :crusher(crusher) => min(most, bins[crusher.outlet].room())
    :screen(screen) => {
      (over, under) = (bins[screen.oversize_outlet], bins[screen.undersize_outlet])
      cut = screen.sieve(bins[at].stone, most, over.room(), under.room())
      cut.over.sum() + cut.under.sum()
    }
    :pile => 0
  }
}

// Whether the same things are held back as in `other`.
spec fn Plant.is_held_back_like(self, other: Plant) -> Bool {
  @is_feed_held_back == other.is_feed_held_back
    and @stations.size == other.stations.size
    and every at, station in @stations { station.is_held_back == other.stations[at].is_held_back }
}

// **A loop never locks itself up.** Machines that feed each other are at most half full between
// them, so they can never all be waiting for each other's bins.
pub proof fn no_circuit_fills(plant: Plant, circuit: List<Size>) {
  require is_circuit(circuit, plant.layout.stations)

  claim 2 * held_in(circuit, plant.yard.bins) <= capacity_of(circuit, plant.layout.stations)
  claim any at in circuit { not plant.is_full(at) }

  prove every found in plant.loops {
    if found.limits(circuit, plant.layout.stations) {
      held_in(circuit, plant.yard.bins) <= found.limit
    }
  } by {
    part_holds_less(circuit, found.members, plant.yard.bins)
  }
}

// Makes a plant whose machines are empty and clean. It has no feed until you set one.
export fn Plant.new(layout: Layout, minute: Int) -> Plant fails Problem {
  claim if succeeds {
    identical(result.layout, layout) and result.now == minute and result.bookings.is_empty()
  }

  claim if succeeds {
    not result.is_feed_held_back and every station in result.stations { not station.is_held_back }
  }

  now = checking(:plant, () => checked_minute(minute))
  sieves = checking(:plant, () => Sieves.new(layout.sieve_microns))
  if not 0 <= layout.feed_into < layout.stations.size {
    fail Problem { subject: :plant, fault: :bad_feed_point }
  }

  var stations = List<Station>()
  for at in 0..layout.stations.size {
    invariant stations.size == at
    invariant every done, station in stations {
      station.follows(layout.stations[done]) and station.fits(done, layout.stations.size, sieves)
    }

    stations.push(checking(:station(at), () => Station.new(layout.stations, at, sieves)))
  }

  var yard = Yard.new(sieves.class_count(), stations.map(station => station.capacity))
  for at, spec in layout.stations {
    invariant yard.bins.size == stations.size
    invariant every each, bin in yard.bins {
      if each >= at or stations[each].role is not :pile { bin.stone.sum() == 0 }
    }

    yard.tip(at, checking(:station(at), () => stations[at].opening_stock(spec, sieves)))
  }

  loops = find_loops(stations)
  Plant {
    sieves,
    stations,
    loops,
    yard,
    now,
    feed_into: layout.feed_into,
    layout: proof_only(layout),
  }
}

// Replaces the schedule of feeds, which have to be in order of time. The last goes on for ever. If
// the first starts after the plant's current minute, the feed that's in force goes on until then.
// An empty schedule stops the feed.
export fn Plant.set_feeds(edit self, feeds: [FeedSpec]) fails Problem {
  claim if fails { identical(self, old self) }
  claim identical(@yard, old @yard) and @is_held_back_like(old self)
  claim @bookings == old @bookings

  // **A schedule that starts later changes nothing before its first minute,** except to drop feeds
  // that hadn't started.
  claim @now == old @now and identical(@stations, old @stations)
  claim if succeeds and feeds.first() is some(first) {
    every minute in @now..first.from_minute { feed_at(@feeds, minute) == feed_at(old @feeds, @now) }
  }

  var schedule = checked_feeds(feeds, @sieves)
  starts_later = schedule.first() is some(first) and first.from > @now
  if starts_later and feed_at(@feeds, @now) is some(in_force) { schedule.insert(0, in_force) }
  @feeds = schedule
}

// Runs the plant up to the start of `minute`.
export fn Plant.run_until(edit self, minute: Int) fails Problem {
  claim succeeds == (old @now <= minute <= last_minute)
  claim if fails { identical(self, old self) } else { @now == minute }
  claim @yard.trucked == old @yard.trucked
  claim if minute == old @now { @is_held_back_like(old self) }

  // **Stone that's set aside is safe.**
  claim @bookings.size == old @bookings.size and keeps_bookings(@bookings, old @bookings)

  // No booking is left waiting for stone that's there.
  claim if @now > old @now {
    every pile in 0..@stations.size { @is_served(pile) }
  }

  end = checking(:plant, () => @checked_future(minute))
  while @now < end { @run_minute() }
}

fn Plant.checked_future(self, minute: Int) -> Minute fails Fault {
  checked = checked_minute(minute)
  if checked < @now { fail :in_the_past }
  checked
}

fn Plant.checked_pile(self, at: Int) -> Size fails Problem {
  if not (0 <= at < @stations.size and @stations[at].role is :pile) {
    fail Problem { subject: :station(at), fault: :not_a_pile }
  }

  at
}

fn Plant.run_minute(edit self) {
  require @now < last_minute

  claim @now == old @now + 1
  claim @bookings.size == old @bookings.size and keeps_bookings(@bookings, old @bookings)
  claim every pile in 0..@stations.size { @is_served(pile) }

  // **A full bin stops whatever feeds it,** all through a minute in which it can't make room first.
  claim every at, station in @stations {
    if (old self).is_stopped_for_minute(at) { station.is_idle_since(old @stations[at]) }
  }

  // **A loop never slows the plant in silence.** `work` says the same of each machine's turn.
  claim @is_feed_held_back
    == (@yard.fed.sum() - old @yard.fed.sum() < (old self).tip_without_limits())

  @is_feed_held_back = @tip_feed()

  // The whole plant is as wet as the feed is now.
  @work_in_turn(feed_at(@feeds, @now)?.moisture else 0)
  @now += 1
  @serve_piles()
}

fn Plant.work_in_turn(edit self, moisture: Percent) {
  claim @now == old @now and @yard.fed == old @yard.fed
  claim @is_feed_held_back == old @is_feed_held_back
  claim every at, station in @stations {
    if (old self).is_stopped_for_minute(at) { station.is_idle_since(old @stations[at]) }
  }

  for at in 0..@stations.size {
    invariant every other in 0..@stations.size {
      if (other >= at or @layout.stations[other] is :pile(_)) and (old self).is_full(other) {
        @is_full(other)
      }
    }

    @stations[at].is_held_back = @work(at, moisture)
  }
}

// Rock that there's no room for stays in the quarry, and isn't made up later. Returns whether a
// loop held any back.
fn Plant.tip_feed(edit self) -> Bool {
  // **A full bin stops whatever feeds it.**
  claim if (old self).is_full(@layout.feed_into) { identical(self, old self) }

  claim result == (@yard.fed.sum() - old @yard.fed.sum() < (old self).tip_without_limits())

  // The clerk isn't sent to look at a loop unless the rock goes into one.
  claim if result {
    any found in @loops { found.is_entered(@layout.feed_into, none) }
  }

  claim @now == old @now and identical(@stations, old @stations)

  claim every at in 0..@stations.size {
    if (old self).is_full(at) { @is_full(at) }
  }

  // Rock only comes in where the office said.
  claim every at, bin in @yard.bins {
    if at != @layout.feed_into { identical(bin, old @yard.bins[at]) }
  }

  feed = feed_at(@feeds, @now) else return false
  most = kg_in_minute(feed.tonnes_per_hour, @now)
  kg = min(most, @room_in(@feed_into, from: none))
  is_held_back = kg < min(most, @yard.bins[@feed_into].room())
  if kg == 0 { return is_held_back }

  spec before = @yard.bins
  @yard.tip(@feed_into, share_out(kg, feed.grading))
  proof loops_after_move(@loops, before, @yard.bins, none, @feed_into, kg)
  is_held_back
}

// Does one minute's work at a station, and returns whether a loop held it back.
fn Plant.work(edit self, at: Size, moisture: Percent) -> Bool {
  require at < @stations.size

  // **A full bin stops whatever feeds it.**
  claim if (old self).feeds_full_bin(at) { identical(self, old self) and not result }

  // **A loop never slows the plant in silence,** and is never blamed for what it didn't cost.
  claim result
    == (old @yard.bins[at].kg() - @yard.bins[at].kg() < (old self).work_without_limits(at))

  // The clerk isn't sent to a machine unless it has stone for a loop that it isn't part of.
  claim if result { @yard.bins[at].kg() > 0 and @feeds_other_loop(at) }

  claim @now == old @now and @is_feed_held_back == old @is_feed_held_back

  // Stone only goes where the office's layout leads.
  claim every other, bin in @yard.bins {
    if other != at and not @layout.stations[at].feeds(other) {
      identical(bin, old @yard.bins[other])
    }
  }

  // It draws on no bin but its own, and a pile does nothing.
  claim every other, bin in @yard.bins {
    if other != at or @layout.stations[at] is :pile(_) {
      bin.stone.sum() >= old @yard.bins[other].stone.sum()
    }
  }

  claim every other, station in @stations {
    if other != at { identical(station, old @stations[other]) }
  }

  // **No stone goes missing.** A machine can't book any as fed in or trucked away.
  claim @yard.fed == old @yard.fed and @yard.trucked == old @yard.trucked

  stone = @yard.bins[at].stone
  most: Kg = min(kg_in_minute(@stations[at].tonnes_per_hour, @now), weight_of(stone))
  if most == 0 { return false }

  spec before = @yard.bins
  match @stations[at].role {
    :crusher(crusher) => {
      kg = min(most, @room_in(crusher.outlet, from: at))
      is_held_back = kg < min(most, @yard.bins[crusher.outlet].room())
      if kg == 0 { return is_held_back }

      taken = scoop(stone, kg)
      @yard.convey(at, taken, crusher.outlet, crusher.crush(taken))
      proof loops_after_move(@loops, before, @yard.bins, at, crusher.outlet, kg)
      @stations[at].count_handled(kg)
      is_held_back
    }
    :screen(screen) => {
      (over, under) = (screen.oversize_outlet, screen.undersize_outlet)

      // If both outlets lead into one loop, they share its room.
      batch: Kg = if @loop_entered(over, from: at) is some(entered) and entered.members.has(under) {
        min(most, entered.room(@yard.bins))
      } else {
        most
      }

      (over_room, under_room) = (@room_in(over, from: at), @room_in(under, from: at))
      cut = screen.sieve(stone, batch, over_room, under_room)
      kg = cut.kg()

      // A loop's limit costs nothing if the other outlet fills first. So if one may have slowed the
      // screen, this sieves again with just the bins' own room.
      (over_bin_room, under_bin_room) = (@yard.bins[over].room(), @yard.bins[under].room())

      // That second cut is the same as the first if no limit applied.
      spec free = screen.sieve(stone, most, over_bin_room, under_bin_room)
      prove @work_without_limits(at) == free.over.sum() + free.under.sum()
      prove if batch == most and over_room == over_bin_room and under_room == under_bin_room {
        kg == free.over.sum() + free.under.sum()
      }

      is_held_back = kg < most
        and (batch < most or over_room < over_bin_room or under_room < under_bin_room)
        and kg < screen.sieve(stone, most, over_bin_room, under_bin_room).kg()
      prove is_held_back == (kg < @work_without_limits(at))
      prove if is_held_back { @feeds_other_loop(at) }
      if kg == 0 { return is_held_back }

      @yard.convey(at, cut.over, over, cut.over)
      proof loops_after_move(@loops, before, @yard.bins, at, over, cut.over.sum())
      spec between = @yard.bins
      prove is_part_of(cut.under, between[at].stone)
      @yard.convey(at, cut.under, under, cut.under)
      proof loops_after_move(@loops, between, @yard.bins, at, under, cut.under.sum())
      @stations[at].count_handled(kg)
      if edit @stations[at].role is :screen(worn) { worn.wear(moisture) }
      is_held_back
    }
    :pile => false
  }
}

// Returns how much a station will take from another, or from the quarry.
fn Plant.room_in(self, into: Size, from: Size?) -> Kg {
  require into < @stations.size

  claim result <= @yard.bins[into].capacity - @yard.bins[into].stone.sum()
  claim every found in @loops {
    if found.is_entered(into, from) { result <= found.limit - held_in(found.members, @yard.bins) }
  }

  claim result == @yard.bins[into].room() or any found in @loops { found.is_entered(into, from) }

  room = @yard.bins[into].room()
  if @loop_entered(into, from) is some(entered) {
    min(room, entered.room(@yard.bins))
  } else {
    room
  }
}

// Returns the loop that stone would join by this move, if it isn't in that loop already.
fn Plant.loop_entered(self, into: Size, from: Size?) -> read Loop? {
  claim if result is some(found) { @loops.has(found) and found.is_entered(into, from) }
  claim every found in @loops {
    if found.is_entered(into, from) { result == found }
  }

  found = try @loops.first_where(each => each.members.has(into))
  if from is some(source) and found.members.has(source) { none } else { found }
}

// Returns whether a station feeds a bin that's full.
fn Plant.is_stopped(self, at: Size) -> Bool {
  require at < @stations.size

  claim result == @feeds_full_bin(at)

  @stations[at].outlets().any(outlet => @yard.bins[outlet].is_full())
}

// Clears a screen's mesh, as the crew would by hand.
export fn Plant.clean_screen(edit self, station: Int) fails Problem {
  // **No stone goes missing.** Only `load` and `collect` put any on a truck.
  claim identical(@yard, old @yard) and @bookings == old @bookings
  claim @is_held_back_like(old self)

  if 0 <= station < @stations.size and edit @stations[station].role is :screen(screen) {
    screen.clogging = 0
  } else {
    fail Problem { subject: :station(station), fault: :not_a_screen }
  }
}
