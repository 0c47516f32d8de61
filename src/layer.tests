import random
import system { FakeDisk }
import ./page { Capacity }

with Fs, Disk, FileInfo, FileControl = FakeDisk.new()

// With so little in a page, a few hundred bits make a tree of four levels.
fn small_pager() -> Pager { Pager.create("s", Capacity { leaf_bits: 8, children: 4 }) }

fn expect_answers_of(edit pager: Pager, root: Link, plain: [Bool]) {
  expect bits(edit pager, root, 0, plain.size) == plain
  var ones = 0
  for at, bit in plain {
    expect tally_before(edit pager, root, at) == Tally { size: at, ones }
    expect find(edit pager, root, bit, if bit { ones } else { at - ones }) == at
    ones += Int(bit)
  }

  expect root.tally == Tally { size: plain.size, ones }
  expect tally_before(edit pager, root, plain.size) == root.tally
}

test "a new layer answers as a plain list of bits does" (size: u8, seed: u64) {
  var pager = small_pager(), rng = random.new(seed)
  density = rng.below(9)
  plain = List.filled_by(size, _ => rng.below(8) < density)
  root = build(edit pager, plain.size, at => plain[at])
  expect_answers_of(edit pager, root, plain)

  from = rng.below(plain.size + 1)
  to = from + rng.below(plain.size - from + 1)
  expect bits(edit pager, root, from, to) == plain[from..to]
}

test "finding many bits at once gives each one's position" (size: u8, seed: u64, bit: Bool) {
  var pager = small_pager(), rng = random.new(seed)
  density = rng.below(9)
  plain = List.filled_by(size, _ => rng.below(8) < density)
  root = build(edit pager, plain.size, at => plain[at])
  positions = List.filled_by(size, at => at).filter(at => plain[at] == bit)
  for one_in in [1, 3, 30] {
    ranks = List.filled_by(positions.size, rank => rank).filter(_ => rng.below(one_in) == 0)
    expect find_each(edit pager, root, bit, ranks) == ranks.map(rank => positions[rank])
  }
}

test "a page that disagrees with its link is reported" {
  var pager = small_pager()
  root = build(edit pager, 21, _ => true)
  pager.put(2, :node(:leaf(Leaf.of(7, at => at > 0))))
  expect tally_before(edit pager, root, 10) fails Damage.in_page(2)
  pager.free(1)
  expect find(edit pager, root, true, 0) fails Damage.in_page(1)
}

type Place = front | back | middle | anywhere

fn Place.among(self, count: Int, edit rng: random.Rng) -> Int {
  match self {
    :front => 0
    :back => count - 1
    :middle => count / 2
    :anywhere => rng.below(count)
  }
}

test "a layer grows and shrinks to nothing, and stays balanced" (
  inserts: Place,
  removals: Place,
  seed: u64,
) {
  var pager = small_pager(), rng = random.new(seed), plain = List<Bool>()
  var root = build(edit pager, 0, _ => false)
  for _ in 0..200 {
    at = inserts.among(plain.size + 1, edit rng)
    bit = rng.below(3) == 0
    expect insert(edit pager, edit root, at, bit).ones == plain[..at].count(each => each)
    plain.insert(at, bit)
    _ = check(edit pager, root)
  }

  expect_answers_of(edit pager, root, plain)
  while not plain.is_empty() {
    at = removals.among(plain.size, edit rng)
    (bit, before) = remove(edit pager, edit root, at)
    expect before.ones == plain[..at].count(each => each)
    expect bit == plain.remove(at)
    _ = check(edit pager, root)
    if plain.size % 50 == 0 { expect_answers_of(edit pager, root, plain) }
  }

  expect check(edit pager, root).size == 1
}

test "a new layer of any size is balanced" {
  var pager = small_pager()
  for size in 0..300 {
    root = build(edit pager, size, at => at % 2 == 0)
    expect check(edit pager, root) succeeds
  }
}

test "a check reports leaves at different depths" {
  var pager = small_pager()
  deep = build(edit pager, 14, _ => true)
  shallow = build(edit pager, 7, _ => true)
  root = add(edit pager, :branch(Branch.of([deep, shallow])))
  expect check(edit pager, root) fails Damage.in_page(_)
}

test "a check reports a page that's too full or too empty" {
  var pager = small_pager()
  fine = build(edit pager, 7, _ => true)
  for size in [1, 9] {
    odd = add(edit pager, :leaf(Leaf.of(size, _ => true)))
    root = add(edit pager, :branch(Branch.of([fine, odd])))
    expect check(edit pager, root) fails Damage.in_page(odd.page.number)
  }
}
