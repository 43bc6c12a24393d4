const cone = Crusher { unbroken_classes: 2, product: [20, 30, 30, 20], outlet: 1 }

test "stone that's within the setting falls through" {
  expect cone.crush([40, 60, 0, 0]) == [40, 60, 0, 0]
}

test "the largest stone breaks into the product, some of which is still oversize" {
  expect cone.crush([0, 0, 0, 1000]) == [200, 300, 300, 200]
}

test "middling stone breaks only into the part of the product that's no larger" {
  expect cone.crush([0, 0, 800, 0]) == [200, 300, 300, 0]
  expect cone.crush([1, 2, 800, 1000]) == [401, 602, 600, 200]
}

test "a kilogram breaks where rounding would leave it all whole" {
  gentle = Crusher { ..cone, product: [1, 5, 1, 93] }
  expect gentle.crush([0, 0, 0, 1]) == [0, 1, 0, 0] and gentle.crush([0, 0, 0, 7]) == [0, 1, 0, 6]
}

test "stone that's finer than all of the product is left as it is" {
  jaw = Crusher { unbroken_classes: 0, product: [0, 0, 1], outlet: 1 }
  expect jaw.crush([5, 6, 7]) == [5, 6, 7]
}
