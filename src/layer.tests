import random
import system { FakeDisk }
import ./page { Capacity }

with Fs, Disk, FileInfo, FileControl = FakeDisk.new()

// With so little in a page, a few hundred bits make a tree of four levels.
fn small_pager() -> Pager { Pager.create("s", Capacity { leaf_bits: 8, children: 4 }) }

fn expect_answers_of(edit pager: Pager, root: Link, plain: [Bool]) {
  expect bits(edit pager, root, 0, plain.size) == plain
  var ones = 0
  for at, bit in plain {
    expect tally_before(edit pager, root, at) == Tally { size: at, ones }
    expect find(edit pager, root, bit, if bit { ones } else { at - ones }) == at
    ones += Int(bit)
  }

  expect root.tally == Tally { size: plain.size, ones }
  expect tally_before(edit pager, root, plain.size) == root.tally
}

test "a new layer answers as a plain list of bits does" (size: u8, seed: u64) {
  var pager = small_pager(), rng = random.new(seed)
  density = rng.below(9)
  plain = List.filled_by(size, _ => rng.below(8) < density)
  root = build(edit pager, plain.size, at => plain[at])
  expect_answers_of(edit pager, root, plain)

  from = rng.below(plain.size + 1)
  to = from + rng.below(plain.size - from + 1)
  expect bits(edit pager, root, from, to) == plain[from..to]
}

test "a page that disagrees with its link is reported" {
  var pager = small_pager()
  root = build(edit pager, 21, _ => true)
  pager.put(2, :node(:leaf(Leaf.of(7, at => at > 0))))
  expect tally_before(edit pager, root, 10) fails Damage.in_page(2)
  pager.free(1)
  expect find(edit pager, root, true, 0) fails Damage.in_page(1)
}
