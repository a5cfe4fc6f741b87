// These digits were worked out by hand.
test compute {
  [0, 0, 0, 0, 0, 0, 0, 0, 0] => 0
  [0, 0, 0, 0, 0, 0, 0, 0, 1] => 8
  [1, 2, 3, 4, 5, 6, 7, 8, 9] => 7
  [2, 3, 2, 0, 0, 1, 2, 3, 0] => 1
  [9, 9, 9, 9, 9, 9, 9, 9, 9] => 9
}

test "only the computed digit is accepted" {
  stored = Digit(each(0..=9))
  expect accepts([1, 2, 3, 4, 5, 6, 7, 8, 9], stored) == (stored == 7)
}
