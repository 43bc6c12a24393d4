test "a rate is checked at both ends" {
  expect checked_rate(1) == 1 and checked_rate(3_000_000) == 3_000_000
  expect checked_rate(each(-1, 0, 3_000_001)) fails :bad_rate
}
