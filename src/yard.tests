test "stone is followed from the tip to the truck" {
  var yard = Yard.new(2, [100, 50])
  yard.tip(0, [10, 70])
  yard.convey(0, [5, 35], 1, [25, 15])
  yard.truck_away(1, [20, 0])

  expect yard.bins.map(bin => bin.stone) == [[5, 35], [5, 15]]
  expect yard.bins.map(bin => bin.room()) == [60, 30]
  expect yard.fed == [10, 70] and yard.trucked == [20, 0]
}

test "stone that's set aside takes up room, and new stone is loose" {
  var yard = Yard.new(2, [100])
  yard.tip(0, [10, 70])
  yard.set_aside(0, [4, 30])
  yard.tip(0, [5, 0])
  expect yard.bins[0].loose() == [11, 40] and yard.bins[0].room() == 15

  yard.release(0, [4, 10])
  expect yard.bins[0].loose() == [15, 50] and yard.bins[0].stone == [15, 70]
}
