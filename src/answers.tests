test "a stretch's pieces have each of its positions once, in order" {
  (from, to, size) = (each(0, 3), each(3..12), each(1..6))
  var next = from
  for piece in pieces_of(Stretch { from, to }, size) {
    expect piece.from == next and 0 < piece.size() <= size
    next = piece.to
  }

  expect next == to
}
