import random

fn leaf_of(bits: [Bool]) -> Leaf { Leaf.of(bits.size, at => bits[at]) }

fn random_bits(size: Size, seed: u64) -> List<Bool> {
  var rng = random.new(seed)
  density = rng.below(5)  // All zeros and all ones come up too.
  List.filled_by(size, _ => rng.below(4) < density)
}

fn expect_answers_of(leaf: Leaf, bits: [Bool]) {
  expect leaf.size == bits.size
  var ones = 0
  for at, bit in bits {
    expect leaf.bit(at) == bit and leaf.ones_before(at) == ones
    expect leaf.find(bit, if bit { ones } else { at - ones }) == at
    ones += Int(bit)
  }

  expect leaf.ones() == ones
}

// Sizes around the ends of words and of blocks.
const edge_sizes = [0, 1, 63, 64, 65, 511, 512, 513, 1023, 1024, 1100]

test "counts and positions match a plain list of bits" (seed: u64) {
  for size in edge_sizes {
    bits = random_bits(size, seed)
    expect_answers_of(leaf_of(bits), bits)
  }
}

test "finding many bits at once gives each one's position" (seed: u64, bit: Bool) {
  var rng = random.new(seed)
  for size in edge_sizes {
    bits = random_bits(size, seed)
    positions = List.filled_by(size, at => at).filter(at => bits[at] == bit)
    for one_in in [1, 3, 200] {
      ranks = List.filled_by(positions.size, rank => rank).filter(_ => rng.below(one_in) == 0)
      expect leaf_of(bits).find_each(bit, ranks) == ranks.map(rank => positions[rank])
    }
  }
}

test "an edit leaves the leaf that building afresh would give" (seed: u64, place: u16, bit: Bool) {
  for size in edge_sizes {
    bits = random_bits(size, seed)
    for at in [0, Int(place) % (size + 1), size / 64 * 64, max(size - 1, 0), size] {
      var leaf = leaf_of(bits)
      leaf.insert(at, bit)
      expect leaf == leaf_of(bits[..at] + [bit] + bits[at..])
      expect leaf.remove(at) == bit
      expect leaf == leaf_of(bits)
    }
  }
}

test "halves join up again" (seed: u64, size: u8) {
  whole = leaf_of(random_bits(Int(size) * 5, seed))
  (first, second) = whole.halves()
  expect 0 <= second.size - first.size <= 1
  expect first.joined(second) == whole
}

test "words with a one beyond the end are refused" {
  expect Leaf.from_words(3, [0b101]) == leaf_of([true, false, true])
  expect Leaf.from_words(2, [0b101]) is none
  expect Leaf.from_words(64, [0]) is none
}
