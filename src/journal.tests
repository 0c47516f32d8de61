fn sample() -> Entry {
  var pages = Map<PageNumber, Page>()
  pages[9] = :free(Pointer { number: 4, digest: 44 })
  pages[4] = :free(none)
  Entry { kept_pages: 7, pages }
}

test "an entry reads back" { expect decode(sample().encode()) == sample() }

test "part of an entry is never taken for a whole one" {
  bytes = sample().encode()
  for size in [0, 3, 8, 12, 8 + page_bytes, 12 + page_bytes, bytes.size - 1] {
    expect decode(bytes[..size]) is none
  }
}

test "a changed byte is noticed" (place: u16) {
  var bytes = sample().encode()
  bytes[Int(place) % bytes.size] ^= 1
  expect decode(bytes) is none
}
