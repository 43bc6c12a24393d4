test "sieves have to rise from above 0" {
  expect Sieves.new([1]) succeeds
  for microns in [List<Int>(), [0, 5], [-1], [5, 5], [1, 9, 8]] {
    expect Sieves.new(microns) fails :bad_sieves
  }
}

test "a size is turned into a count of classes" {
  sieves = Sieves.new([4, 20, 200])
  expect [3, 4, 199, 999].map(size => sieves.classes_within(size)) == [0, 1, 2, 3]
  expect sieves.classes_passing(4) == 1 and sieves.classes_passing(200) == 3
  expect sieves.classes_passing(10) fails :unknown_sieve
}

test "a grading needs a part for each class, and some stone" {
  sieves = Sieves.new([4, 20])
  expect sieves.checked_grading([0, max_kg]) == [0, max_kg]
  for parts in [List<Int>(), [1], [1, 1, 1], [0, 0], [-1, 2], [1, max_kg], [Int.max_value(), 1]] {
    expect sieves.checked_grading(parts) fails :bad_grading
  }
}

test "a grading is refused just if it never falls, ends at 100 and totals more" {
  sieves = Sieves.new([4, 20, 200])
  expect sieves.checked_grading(each([0, 1, 100], [100, 100, 100])) fails :not_by_class
  for parts in [
    [0, 0, 100],
    [1, 0, 100],
    [0, 101, 100],
    [1, 50, 99],
    [1, 100, 101],
    [100, 40, 18],
  ] {
    expect sieves.checked_grading(parts) succeeds
  }

  expect sieves.checked_grading([40, 100]) fails :bad_grading
}
