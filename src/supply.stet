// Decides whether a pile can supply an order. Offers, loads, a truck's reason and a quote's
// unwanted piles all go by `Plant.supply`.

part of plant

// Whether a station is a pile whose loose stone is what the order asks for.
spec fn Plant.has_stone_for(self, order: Order, at: Int) -> Bool {
  0 <= at < @stations.size
    and @layout.stations[at] is :pile(_)
    and order.is_met_by(@yard.bins[at].loose(), @sieves)
}

// Whether it has that stone, and no booking is waiting for it.
spec fn Plant.can_fill(self, order: Order, at: Int) -> Bool {
  @has_stone_for(order, at) and not @is_spoken_for(at)
}

// The first step that a pile fails for an order, or `offered` if it passes all three.
type Supply =
  | wrong_mixture
  | too_little_loose
  // This has the place of the waiting booking that comes first.
  | spoken_for(Size)
  | offered

table steps_passed(supply: Supply) -> Int {
  :wrong_mixture    => 0
  :too_little_loose => 1
  :spoken_for(_)    => 2
  :offered          => 3
}

fn Plant.supply(self, order: Order, stock: Stock) -> Supply {
  proved require @has_stock(stock)

  claim (result is :offered) == @can_fill(order, stock.pile)
  claim (result is :offered | :spoken_for(_)) == @has_stone_for(order, stock.pile)

  if not order.accepts_mixture(stock.mixture, @sieves) { return :wrong_mixture }
  if not 1 <= order.kg <= stock.loose_kg { return :too_little_loose }
  if @first_waiting(stock.pile) is some(place) { return :spoken_for(place) }
  :offered
}

fn Plant.is_offered(self, order: Order, stock: Stock) -> Bool {
  proved require @has_stock(stock)

  claim result == @can_fill(order, stock.pile)

  // Weighing first only saves time, since a mixture is slow to check.
  order.kg <= stock.loose_kg and @supply(order, stock) is :offered
}

// Returns the answer of the pile that comes nearest to supplying the order.
fn Plant.best_supply(self, order: Order) -> Supply {
  var best = Supply.wrong_mixture
  for at in 0..@stations.size {
    supply = @supply(order, @stock_at(at) else continue)
    if steps_passed(supply) > steps_passed(best) { best = supply }
  }

  best
}

// What's on one pile, as an order sees it.
type Stock {
  pile: Size,
  loose_kg: Kg,
  // The loose stone, or if there's none, all that's set aside. In that case no order gets past the
  // second step, so set-aside stone can explain an answer, but is never offered.
  mixture: List<Kg>,
}

// Whether `stock` is what's on one of its piles now.
spec fn Plant.has_stock(self, stock: Stock) -> Bool {
  stock.pile < @stations.size
    and @layout.stations[stock.pile] is :pile(_)
    and stock.loose_kg == @yard.bins[stock.pile].loose().sum()
    and stock.mixture
      == if stock.loose_kg > 0 {
        @yard.bins[stock.pile].loose()
      } else {
        @yard.bins[stock.pile].aside
      }
}

// Returns none unless the station is a pile.
fn Plant.stock_at(self, at: Int) -> Stock? {
  claim (result is not none) == (0 <= at < @stations.size and @layout.stations[at] is :pile(_))
  claim if result is some(stock) { stock.pile == at and @has_stock(stock) }

  if not (0 <= at < @stations.size and @stations[at].role is :pile) { return none }

  bin = @yard.bins[at]
  loose = bin.loose()
  loose_kg = weight_of(loose)
  Stock { pile: at, loose_kg, mixture: if loose_kg > 0 { loose } else { bin.aside } }
}

// Whether `stocks` is in the layout's order, and has every pile that isn't spoken for.
spec fn Plant.is_shortlist(self, stocks: [Stock]) -> Bool {
  every stock in stocks { @has_stock(stock) }
    and every later in 0..stocks.size {
      every earlier in 0..later { stocks[earlier].pile < stocks[later].pile }
    }
    and every at in 0..@stations.size {
      if @layout.stations[at] is :pile(_) and not @is_spoken_for(at) {
        any stock in stocks { stock.pile == at }
      }
    }
}

// Returns the piles that are worth trying for an ordinary truck. It's worked out once for a whole
// queue of them.
fn Plant.shortlist(self) -> List<Stock> {
  claim @is_shortlist(result)

  var stocks = List<Stock>()
  for at in 0..@stations.size {
    stock = @stock_at(at) else continue
    if @first_waiting(at) is none { stocks.push(stock) }
  }

  stocks
}

// Returns the first pile in the layout that's offered for the order.
fn Plant.first_offer(self, order: Order, shortlist: [Stock]) -> Size? {
  proved require @is_shortlist(shortlist)

  claim if result is some(pile) { @can_fill(order, pile) }
  claim every at in 0..(result else @stations.size) { not @can_fill(order, at) }

  for stock in shortlist {
    if @is_offered(order, stock) { return stock.pile }
  }

  none
}
