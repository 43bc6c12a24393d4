// A slow, plain model of the plant, written from README.md and NOTES.md. It reads the office's own
// layout and calls none of the library, so that one slip can't change both.

import ./feed { FeedSpec }
import ./layout { CrusherSpec, Layout, ScreenSpec }
import ./order { Order }
import ./plant { Booking, OpenBooking, Report, SetAside, StationReport }
import ./problem { Fault }
import ./random_plants { outlets_of }
import ./stone { Kg }

// `stone` is just what's loose, and `clogged` is in 60ths of a percent.
data Place { stone: List<Int>, handled_kg: Int = 0, clogged: Int = 0, is_held_back: Bool = false }

// A booking holds its own stone, which is empty until it's set aside.
data Ticket { booking: Booking, stone: List<Int> = [], set_aside_at: Int = 0 }

pub type Model {
  pub readonly layout: Layout,
  pub readonly minute: Int,
  // The feed that's in force, and those that haven't started.
  feed: FeedSpec? = none,
  coming: List<FeedSpec> = [],
  circuits: List<List<Int>>,
  places: List<Place>,
  fed_kg: Int,
  trucked_kg: Int = 0,
  is_feed_held_back: Bool = false,
  tickets: List<Ticket> = [],
}

pub fn Model.new(layout: Layout, minute: Int) -> Model {
  var places = List<Place>(), circuits = List<List<Int>>()
  for at, spec in layout.stations {
    stock = if spec is :pile(pile) { copy pile.stock_kg } else { List<Int>() }
    places.push(Place {
      stone: List.filled_by(layout.sieve_microns.size, class => stock.get(class) else 0),
    })

    circuits.append(circuits_along(layout, [at]))
  }

  Model { layout, minute, circuits, fed_kg: places.sum(place => place.stone.sum()), places }
}

// Returns each way to go on from `path` and get back to its start, with no station passed twice.
fn circuits_along(layout: Layout, path: [Int]) -> List<List<Int>> {
  var found = List<List<Int>>()
  for next in outlets_of(layout.stations[path[path.size - 1]]) {
    if next == path[0] { found.push(copy path) }
    if not path.has(next) { found.append(circuits_along(layout, path + [next])) }
  }

  found
}

fn rounded(amount: Int, divisor: Int) -> Int {
  amount / divisor + if 2 * (amount % divisor) >= divisor { 1 } else { 0 }
}

// Stone that's due to fall through a mesh is never rounded away.
fn rounded_fall(amount: Int, divisor: Int) -> Int { max(rounded(amount, divisor), amount.sign()) }

// Divides `kg` so that what passes each sieve is right to the nearest kilogram.
fn divided(kg: Int, parts: [Int]) -> List<Int> {
  if kg == 0 { return parts.map(_ => 0) }
  List.filled_by(parts.size, class => {
    rounded(kg * parts[..=class].sum(), parts.sum())
      - rounded(kg * parts[..class].sum(), parts.sum())
  })
}

// Returns this minute's part of an hourly rate.
fn Model.allowance(self, tonnes_per_hour: Int) -> Int {
  tonnes_per_hour * 1000 * (@minute + 1) / 60 - tonnes_per_hour * 1000 * @minute / 60
}

// Returns a station's loose stone, and what's set aside there, together.
fn Model.all_stone(self, at: Int) -> List<Int> {
  var stone = copy @places[at].stone
  for ticket in @tickets.filter(each => each.booking.pile == at) {
    for class, kg in ticket.stone { stone[class] += kg }
  }

  stone
}

fn Model.kg(self, at: Int) -> Int { @all_stone(at).sum() }

fn Model.loose_kg(self, at: Int) -> Int { @places[at].stone.sum() }

fn Model.capacity(self, at: Int) -> Int {
  match @layout.stations[at] {
    :crusher(crusher) => crusher.bin_kg
    :screen(screen) => screen.bin_kg
    :pile(pile) => pile.capacity_kg
  }
}

fn Model.is_full(self, at: Int) -> Bool { @kg(at) == @capacity(at) }

// Circuits that share a machine are one loop. It's empty for a station that's on none.
fn Model.loop_of(self, at: Int) -> List<Int> {
  var members = List<Int>()
  for _ in @layout.stations {
    for circuit in @circuits {
      if not circuit.any(other => other == at or members.has(other)) { continue }
      for other in circuit { members.push_unique(other) }
    }
  }

  members
}

// Returns what the loop that stone would be joining still takes, or none if it isn't joining one.
fn Model.loop_room(self, from: Int, into: Int) -> Int? {
  members = @loop_of(into)
  if members.has(from) { return none }

  own = @circuits.filter(circuit => members.has(circuit[0]))
  smallest = try own.map(circuit => circuit.sum(at => @capacity(at))).min()
  smallest / 2 - members.sum(at => @kg(at))
}

const quarry = -1

fn Model.room(self, from: Int, into: Int) -> Int {
  in_bin = @capacity(into) - @kg(into)
  min(in_bin, @loop_room(from, into) else in_bin)
}

fn Model.add(edit self, at: Int, stone: [Int]) {
  for class, kg in stone { @places[at].stone[class] += kg }
}

fn Model.remove(edit self, at: Int, stone: [Int]) { @add(at, stone.map(kg => -kg)) }

// Each turn is also taken by a twin, which has the same bins and knows of no loops.
pub fn Model.run_minute(edit self) {
  var twin = Model { ..self, circuits: [] }
  twin.tip()
  @tip()
  @is_feed_held_back = @fed_kg < twin.fed_kg

  for at in 0..@places.size {
    twin.places = @places
    twin.work(at)
    @work(at)
    @places[at].is_held_back = @places[at].handled_kg < twin.places[at].handled_kg
  }

  @minute += 1
  @start_feeds()
  for at in 0..@places.size { @serve(at) }
}

// A feed goes on until another starts, or the office gives an empty schedule.
pub fn Model.set_feeds(edit self, feeds: [FeedSpec]) {
  if feeds.is_empty() { @feed = none }
  @coming = feeds
  @start_feeds()
}

fn Model.start_feeds(edit self) {
  while @coming.first() is some(next) and next.from_minute <= @minute { @feed = @coming.remove(0) }
}

fn Model.tip(edit self) {
  feed = @feed else return
  kg = min(@allowance(feed.tonnes_per_hour), @room(quarry, @layout.feed_into))
  @add(@layout.feed_into, divided(kg, feed.grading))
  @fed_kg += kg
}

fn Model.work(edit self, at: Int) {
  match @layout.stations[at] {
    :crusher(crusher) => @crush(at, crusher)
    :screen(screen) => @sieve(at, screen, @feed?.moisture_percent else 0)
    :pile(_) => {}
  }
}

fn Model.crush(edit self, at: Int, crusher: CrusherSpec) {
  kg = min(min(@allowance(crusher.tonnes_per_hour), @kg(at)), @room(at, crusher.outlet))
  taken = divided(kg, @places[at].stone)
  @remove(at, taken)
  @places[at].handled_kg += kg
  for class, class_kg in taken {
    pieces = crusher.product[..=class]
    if @layout.sieve_microns[class] > crusher.setting_microns and pieces.sum() > 0 {
      var made = divided(class_kg, pieces)

      // If rounding would leave it all whole, a kilogram breaks.
      if class_kg > 0 and made[class] == class_kg and pieces[..class].sum() > 0 {
        made[class] -= 1
        @add(crusher.outlet, divided(1, pieces[..class]))
      }

      @add(crusher.outlet, made)
    } else {
      @places[crusher.outlet].stone[class] += class_kg
    }
  }
}

fn Model.sieve(edit self, at: Int, screen: ScreenSpec, moisture: Int) {
  (over, under) = (screen.oversize_outlet, screen.undersize_outlet)
  var batch = min(@allowance(screen.tonnes_per_hour), @kg(at))
  if @loop_of(over).has(under) { batch = min(batch, @loop_room(at, over) else batch) }
  (over_room, under_room) = (@room(at, over), @room(at, under))
  if batch == 0 or over_room == 0 or under_room == 0 { return }

  var falls = List<Int>(), rides = List<Int>()
  for class, kg in @places[at].stone {
    fits = @layout.sieve_microns[class] <= screen.mesh_microns
    open = 6000 - @places[at].clogged
    share = if fits { screen.efficiency_percent * open } else { 0 }
    falls.push(rounded_fall(kg * share, 100 * 6000))
    rides.push(kg - falls[class])
  }

  // An outlet that would overflow is just filled, and the other gets its share of that much.
  var under_kg = rounded_fall(batch * falls.sum(), @kg(at))
  var over_kg = batch - under_kg
  if under_kg > under_room {
    (under_kg, over_kg) = (under_room, rounded(under_room * rides.sum(), falls.sum()))
  }

  if over_kg > over_room {
    (over_kg, under_kg) = (over_room, rounded_fall(over_room * falls.sum(), rides.sum()))
  }

  for (outlet, stone) in [(over, divided(over_kg, rides)), (under, divided(under_kg, falls))] {
    @remove(at, stone)
    @add(outlet, stone)
    @places[at].handled_kg += stone.sum()
  }

  excess = moisture - screen.wet_above_percent
  change = if excess > 0 {
    excess * screen.clogs_percent_per_hour
  } else {
    -screen.clears_percent_per_hour
  }

  @places[at].clogged = (@places[at].clogged + change).clamp(0, 6000)
}

pub fn Model.clean_screen(edit self, at: Int) { @places[at].clogged = 0 }

fn Model.is_within_limits(self, at: Int, order: Order) -> Bool {
  kg = @loose_kg(at)
  kg > 0 and order.limits.all(limit => {
    last = @layout.sieve_microns.find(limit.sieve_microns) else panic("it's one of the sieves")
    passing = @places[at].stone[..=last].sum()
    limit.min_percent_passing * kg <= 100 * passing <= limit.max_percent_passing * kg
  })
}

// Returns why an ordinary truck can't load from a station, if it can't.
pub fn Model.load_fault(self, at: Int, order: Order) -> Fault? {
  has_stone = @loose_kg(at) >= order.kg and @is_within_limits(at, order)
  if @layout.stations[at] is not :pile(_) or not has_stone { return :not_offered }
  if @waiting_on(at).is_empty() { none } else { :spoken_for }
}

pub fn Model.offers(self, order: Order) -> List<Int> {
  List.filled_by(@places.size, at => Int(at)).filter(at => @load_fault(at, order) is none)
}

pub fn Model.load(edit self, pile: Int, kg: Int) -> List<Int> {
  stone = divided(kg, @places[pile].stone)
  @remove(pile, stone)
  @trucked_kg += kg
  stone
}

// Returns the places of a pile's waiting bookings, in the order that it serves them.
fn Model.waiting_on(self, pile: Int) -> List<Int> {
  var waiting = List<Int>()
  for place, ticket in @tickets {
    booking = ticket.booking
    is_waiting = booking.pile == pile
      and booking.first_minute <= @minute
      and ticket.stone.is_empty()
      and @is_within_limits(pile, booking.order)
      and booking.order.kg + @kg(pile) - @loose_kg(pile) <= @capacity(pile)
    if is_waiting { waiting.push(place) }
  }

  waiting.sorted_by(place => (@tickets[place].booking.first_minute, place))
}

fn Model.serve(edit self, pile: Int) {
  for _ in 0..@tickets.size {
    next = @waiting_on(pile).first() else return
    kg = @tickets[next].booking.order.kg
    if kg > @loose_kg(pile) { return }

    stone = divided(kg, @places[pile].stone)
    @remove(pile, stone)
    @tickets[next].stone = stone
    @tickets[next].set_aside_at = @minute
  }
}

// The booking's order and minute have to be good ones.
pub fn Model.book(edit self, booking: Booking) fails Fault {
  if booking.ticket < 1 { fail :bad_ticket }
  if @tickets.any(open => open.booking.ticket == booking.ticket) { fail :already_open }
  :pile(pile) = @layout.stations[booking.pile] else fail :not_a_pile
  if booking.order.kg > pile.capacity_kg { fail :over_capacity }

  first_minute = if booking.first_minute < @minute { @minute } else { booking.first_minute }
  @tickets.push(Ticket { booking: Booking { ..booking, first_minute } })
  @serve(booking.pile)
}

fn Model.place_of(self, ticket: Int) -> Int fails Fault {
  @tickets.find_where(open => open.booking.ticket == ticket) else fail :not_open
}

pub fn Model.collect(edit self, ticket: Int) -> List<Int> fails Fault {
  place = @place_of(ticket)
  if @tickets[place].stone.is_empty() { fail :not_set_aside }

  stone = @tickets.remove(place).stone
  @trucked_kg += stone.sum()
  stone
}

pub fn Model.cancel(edit self, ticket: Int) fails Fault {
  cancelled = @tickets.remove(@place_of(ticket))
  @add(cancelled.booking.pile, cancelled.stone)
  @serve(cancelled.booking.pile)
}

fn Model.is_pile(self, at: Int) -> Bool { @layout.stations.get(at) is some(:pile(_)) }

pub fn Model.move(edit self, from: Int, into: Int, kg: Int) -> List<Int> fails Fault {
  if not @is_pile(from) or not @is_pile(into) { fail :not_a_pile }
  if from == into { fail :same_pile }
  if kg < 1 or kg > 3_000_000_000 { fail :bad_weight }
  if kg > @loose_kg(from) { fail :over_loose }
  if @kg(into) + kg > @capacity(into) { fail :no_room }
  if not @waiting_on(from).is_empty() { fail :spoken_for }

  stone = divided(kg, @places[from].stone)
  @remove(from, stone)
  @add(into, stone)
  @serve(into)
  stone
}

fn Ticket.report(self) -> OpenBooking {
  if @stone.is_empty() { return OpenBooking { booking: @booking } }

  set_aside = SetAside { minute: @set_aside_at, kg_by_class: @stone.map(kg => Kg(kg)) }
  OpenBooking { booking: @booking, set_aside }
}

pub fn Model.report(self) -> Report {
  stations = List.filled_by(@places.size, at => StationReport {
    kg: @kg(at),
    kg_by_class: @all_stone(at),
    is_full: @is_full(at),
    is_stopped: outlets_of(@layout.stations[at]).any(outlet => @is_full(outlet)),
    handled_kg: @places[at].handled_kg,
    clogged_percent: @places[at].clogged / 60,
    is_held_back: @places[at].is_held_back,
    loose_kg_by_class: @places[at].stone,
  })

  Report {
    minute: @minute,
    fed_kg: @fed_kg,
    trucked_kg: @trucked_kg,
    stations,
    is_feed_held_back: @is_feed_held_back,
    bookings: @tickets.map(ticket => ticket.report()),
  }
}
