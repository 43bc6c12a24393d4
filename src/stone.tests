test share_out {
  100, [1, 1, 2]             => [25, 25, 50]
  10, [1, 1, 1]              => [3, 4, 3]
  0, [5, 5]                  => [0, 0]
  1, [1, 0, 8, 1]            => [0, 0, 1, 0]
  max_kg, [max_kg - 1, 0, 1] => [max_kg - 1, 0, 1]
}

test scoop {
  [600, 300, 100], 50 => [30, 15, 5]
  [7, 0, 2], 9        => [7, 0, 2]
  [0, 0], 0           => [0, 0]
}
