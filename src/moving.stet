part of plant

// Records that the crew has carted `kg` of one pile's loose stone to another, where it's loose too.
// Returns the kilograms of each size class, which are mixed as a load would be. It takes no time,
// and doesn't use the loader.
export fn Plant.move(edit self, from: Int, into: Int, kg: Int) -> List<Int> fails Problem {
  source = @checked_pile(from)
  target = @checked_pile(into)
  if source == target { fail Problem { subject: :move, fault: :same_pile } }

  weight = checking(:move, () => checked_weight(kg))
  loose = @yard.bins[source].loose()
  if weight > weight_of(loose) { fail Problem { subject: :station(from), fault: :over_loose } }
  if weight > @yard.bins[target].room() {
    fail Problem { subject: :station(into), fault: :no_room }
  }

  // This comes last, so that nobody cancels a booking for a move that can't be made anyway.
  if @first_waiting(source) is not none {
    fail Problem { subject: :station(from), fault: :spoken_for }
  }

  stone = scoop(loose, weight)
  @yard.convey(source, stone, target, stone)
  @serve(target)
  stone.map(each => Int(each))
}
