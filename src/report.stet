part of plant

// A machine or a pile at one moment.
pub data StationReport {
  kg: Int,
  // Its mixture, finest class first.
  kg_by_class: List<Int>,
  is_full: Bool,
  // Whether it feeds a bin that's full.
  is_stopped: Bool,
  // All that a machine has worked so far. Stone that came round again counts again.
  handled_kg: Int,
  // How much of a screen's mesh is blocked.
  clogged_percent: Int,
  // Whether it worked less in the last minute that the plant ran than it would have if loops had no
  // limit. A pile never does.
  is_held_back: Bool,
  // The part of `kg_by_class` that isn't set aside for a booking.
  loose_kg_by_class: List<Int>,
}

pub data Report {
  minute: Int,
  // All that has come in, including the piles' opening stock.
  fed_kg: Int,
  trucked_kg: Int,
  // These are in the layout's order.
  stations: List<StationReport>,
  // Whether less rock was tipped in the last minute that the plant ran than if loops had no limit.
  is_feed_held_back: Bool,
  // These are in the order booked.
  bookings: List<OpenBooking>,
}

// Says where all of the stone is now.
export fn Plant.report(self) -> Report {
  // **No stone goes missing.**
  claim result.fed_kg == result.stations.sum(station => station.kg) + result.trucked_kg
  claim result.fed_kg == @yard.fed.sum() and result.trucked_kg == @yard.trucked.sum()
  claim every station in result.stations { station.kg == station.kg_by_class.sum() }

  // Each station is shown as it is, and is full or stopped just when the office's layout says so.
  claim result.minute == @now and result.stations.size == @stations.size
  claim every at, station in result.stations {
    station.kg_by_class == @yard.bins[at].stone
      and station.is_full == @is_full(at)
      and station.is_stopped == @feeds_full_bin(at)
  }

  // It shows each open booking, and the stone that's set aside for none of them.
  claim result.bookings == @bookings
  claim every at, station in result.stations { station.loose_kg_by_class == @yard.bins[at].loose() }

  // What's held back is what the last minute found.
  claim result.is_feed_held_back == @is_feed_held_back
  claim every at, station in result.stations { station.is_held_back == @stations[at].is_held_back }

  var stations = List<StationReport>()
  for at, bin in @yard.bins {
    invariant stations.sum(each => each.kg) == @yard.bins[..at].sum(each => each.stone.sum())

    station = @stations[at]
    stations.push(StationReport {
      kg: bin.kg(),
      kg_by_class: bin.stone.map(kg => Int(kg)),
      is_full: bin.is_full(),
      is_stopped: @is_stopped(at),
      handled_kg: station.handled_kg,
      clogged_percent: if station.role is :screen(screen) { screen.clogged_percent() } else { 0 },
      is_held_back: station.is_held_back,
      loose_kg_by_class: bin.loose().map(kg => Int(kg)),
    })
  }

  Report {
    minute: @now,
    fed_kg: @yard.fed_kg(),
    trucked_kg: @yard.trucked_kg(),
    stations,
    is_feed_held_back: @is_feed_held_back,
    bookings: @bookings,
  }
}
