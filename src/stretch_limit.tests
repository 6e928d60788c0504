test is_allowed {
  1, 10, 9          => true  // exactly at the limit
  1, 10, 8.999      => false
  0.9, 12, 6        => false
  0.9, 12, 12       => true
  5, 100, 0.001     => true
  0.001, 0.1, 0.998 => false
}

test stretch_percent {
  1, 9     => 10
  1, 8.999 => 10.1
  0.9, 6   => 13.1
}

test "the smallest pipe within the limit is suggested, even from an unsorted list" {
  expect smallest_allowed(1, 10, [30, 4, 12, 8, 20]) == 12
  expect smallest_allowed(1, 10, [8.999, 9]) == 9
}

test "with no pipe within the limit, the least diameter is given, rounded up to 0.1 mm" {
  expect smallest_allowed(1, 10, [4, 8]) is none and least_diameter(1, 10) == 9
  expect smallest_allowed(0.9, 7, []) is none and least_diameter(0.9, 7) == 12
  expect smallest_allowed(100_000, 0.1, [100_000]) is none
    and least_diameter(100_000, 0.1) == 99_900_000
}
