fn link(number: PageNumber, size: Int, ones: Int) -> Link {
  Link { page: Pointer { number, digest: u64(number) * 11 }, tally: Tally { size, ones } }
}

fn sample() -> Branch { Branch.of([link(7, 4, 0), link(3, 2, 2), link(9, 3, 1)]) }

test "a position leads to the child that holds it" {
  expect List.filled_by(10, at => sample().child_at(at)) == [0, 0, 0, 0, 1, 1, 2, 2, 2, 2]
}

test "a search for a bit passes over children that have none" {
  expect List.filled_by(3, skipped => sample().child_with(true, skipped)) == [1, 1, 2]
  expect List.filled_by(6, skipped => sample().child_with(false, skipped)) == [0, 0, 0, 0, 2, 2]
}

test "a change to one child leaves the others as they were" {
  var branch = sample()
  branch.set_tally(1, Tally { size: 5, ones: 3 })
  expect branch.links() == [link(7, 4, 0), link(3, 5, 3), link(9, 3, 1)]
  expect branch.tally() == Tally { size: 12, ones: 4 }

  branch.replace(0, 2, [link(8, 9, 3)])
  expect branch.links() == [link(8, 9, 3), link(9, 3, 1)]
}
