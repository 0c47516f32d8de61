fn ends_of(depth: Int, lowest: Code, layers: Int) -> (Int, Int) {
  codes = Group { depth, lowest, stretch: Stretch { from: 0, to: 0 } }.codes(layers)
  (codes.first, codes.last)
}

test "a group's codes are all those that start with its bits" {
  expect ends_of(0, 0, 4) == (0, 15)
  expect ends_of(2, 8, 4) == (8, 11)
  expect ends_of(4, 9, 4) == (9, 9)
}

test "a group's codes may reach the highest code" {
  most = Int.max_value()
  expect ends_of(0, 0, 63) == (0, most)
  expect ends_of(1, 1 << 62, 63) == (1 << 62, most)
  expect ends_of(63, most, 63) == (most, most)
}
