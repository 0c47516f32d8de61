fn pointer(number: PageNumber) -> Pointer { Pointer { number, digest: ~u64(number) } }

fn links(count: Size) -> List<Link> {
  List.filled_by(count, index => Link {
    page: pointer(index + 1),
    tally: Tally { size: 1 << 40, ones: index },
  })
}

// The fullest and the emptiest page of each kind.
fn samples() -> List<Page> {
  [
    :header(Header {
      capacity: Capacity {},
      page_count: 99,
      first_free: pointer(5),
      roots: links(max_layers),
    }),
    :header(Header { capacity: Capacity { leaf_bits: 8, children: 4 } }),
    :node(:branch(Branch.of(links(max_children)))),
    :node(:branch(Branch.of(links(2)))),
    :node(:leaf(Leaf.of(max_leaf_bits, at => at % 3 != 0))),
    :node(:leaf(Leaf.of(0, _ => true))),
    :free(pointer(12)),
    :free(none),
  ]
}

test "every kind of page fits its image and reads back" (number: PageNumber) {
  for page in samples() {
    image = encode(number, page)
    expect image.size == page_bytes
    expect decode(image) == (number, page)
  }
}

test "a changed bit is noticed wherever it is" {
  var image = encode(3, :node(:leaf(Leaf.of(700, at => at % 5 == 0))))
  for at in 0..page_bytes {
    image[at] ^= u8(1) << (at % 8)
    expect decode(image) is none
    image[at] ^= u8(1) << (at % 8)
  }
}

test "nonsense with a good checksum doesn't panic" (at: u8, byte: u8) {
  for page in samples() {
    var image = encode(1, page)
    image[4 + Int(at) % 112] = byte
    image.store_le32(0, crc.crc32c(0, image[4..]))
    if decode(image) is some((number, found)) {
      expect decode(encode(number, found)) == (number, found)
    }
  }
}

// If this fails, the format has changed, and stores that already exist may no longer be readable.
test "the images are the ones that existing stores have" {
  expect samples().map(page => encode(1, page).load_le32(0)) == [
    1579904539, 1958936431, 3541551324, 1806499728, 2175690493, 3495870699, 1873020943, 2749333888,
  ]
  expect pointer_to(1, :free(none)).digest == 12613901730231457304
}

// Returns a page's image with one byte changed, and a checksum to match.
fn forged(page: Page, at: Int, byte: u8) -> List<u8> {
  var image = encode(1, page)
  image[at] = byte
  image.store_le32(0, crc.crc32c(0, image[4..]))
  image
}

test "counts that can't be true are refused, even with a good checksum" {
  // Its size is at 13, its word at 15, and its running count at 23.
  three_ones: Page = :node(:leaf(Leaf.of(3, _ => true)))
  expect decode(forged(three_ones, 15, 0b101)) is not none
  expect decode(forged(three_ones, 15, 0b1111)) is none
  expect decode(forged(three_ones, 23, 1)) is none

  // Its number of children is at 13. The second one's running size is at 63, and its ones at 71.
  half = Link { page: pointer(2), tally: Tally { size: 4, ones: 2 } }
  two_children: Page = :node(:branch(Branch.of([half, half])))
  expect decode(forged(two_children, 71, 6)) is not none
  for (at, byte) in [(13, 1), (63, 4), (71, 1), (71, 7)] {
    expect decode(forged(two_children, at, u8(byte))) is none
  }

  expect decode(forged(:free(none), 12, 'X')) is none
}
