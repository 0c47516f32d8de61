const most = Int.max_value()

fn ends_of(code: Code, width: Width) -> (Int, Int) {
  theme = theme_of(code, width)
  (theme.first, theme.last)
}

test "a theme starts at a multiple of its width" {
  expect ends_of(each(100, 150, 199), 100) == (100, 199)
  expect ends_of(99, 100) == (0, 99)
  expect ends_of(305, 1) == (305, 305)
}

test "the last theme ends at the highest code" {
  expect ends_of(most, 1000) == (9_223_372_036_854_775_000, most)
  expect ends_of(most, 1) == (most, most)
  expect ends_of(most, 1 << 62) == (1 << 62, most)
  expect ends_of(most - 1, most) == (0, most - 1)
  expect ends_of(most, most) == (most, most)
}
