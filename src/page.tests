fn links(count: Size) -> List<Link> {
  List.filled_by(count, index => Link {
    page: index + 1,
    tally: Tally { size: 1 << 40, ones: index },
  })
}

// The fullest and the emptiest page of each kind.
fn samples() -> List<Page> {
  [
    :header(Header {
      capacity: Capacity {},
      page_count: 99,
      first_free: 5,
      roots: links(max_layers),
    }),
    :header(Header { capacity: Capacity { leaf_bits: 8, children: 4 } }),
    :node(:branch(Branch.of(links(max_children)))),
    :node(:branch(Branch.of(links(2)))),
    :node(:leaf(Leaf.of(max_leaf_bits, at => at % 3 != 0))),
    :node(:leaf(Leaf.of(0, _ => true))),
    :free(12),
    :free(none),
  ]
}

test "every kind of page fits its image and reads back" (number: PageNumber) {
  for page in samples() {
    image = encode(number, page)
    expect image.size == page_bytes
    expect decode(image) == (number, page)
  }
}

test "a changed bit is noticed wherever it is" {
  var image = encode(3, :node(:leaf(Leaf.of(700, at => at % 5 == 0))))
  for at in 0..page_bytes {
    image[at] ^= u8(1) << (at % 8)
    expect decode(image) is none
    image[at] ^= u8(1) << (at % 8)
  }
}

test "nonsense with a good checksum doesn't panic" (at: u8, byte: u8) {
  for page in samples() {
    var image = encode(1, page)
    image[4 + Int(at) % 80] = byte
    image.store_le32(0, crc.crc32c(0, image[4..]))
    if decode(image) is some((number, found)) {
      expect decode(encode(number, found)) == (number, found)
    }
  }
}

// If this fails, the format has changed, and stores that already exist may no longer be readable.
test "the images are the ones that existing stores have" {
  expect samples().map(page => encode(1, page).load_le32(0)) == [
    1522929916, 4237908409, 2043696363, 3078966642, 2175690493, 3495870699, 3210120348, 2749333888,
  ]
}
