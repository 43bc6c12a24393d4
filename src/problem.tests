test "a message names its subject" {
  expect Problem { subject: :plant, fault: :in_the_past }.describe()
    == "the plant has already run past that minute"
  expect Problem { subject: :collection(2), fault: :bad_percent }.describe()
    == "collection 2: a percentage has to be from 0 to 100"
}

test "a rate is checked at both ends" {
  expect checked_rate(1) == 1 and checked_rate(3_000_000) == 3_000_000
  expect checked_rate(each(-1, 0, 3_000_001)) fails :bad_rate
}
