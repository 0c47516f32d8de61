// The bits of one page of a layer, with running counts of their ones.
part proofs/leaf

import ./plain { are_appearances, are_ranks, is_appearance }

// A running count is kept for every block of this many bits, so a count reads at most one block.
const block_bits = 512
const block_words = block_bits / 64

// Both lists always reach position `size`, so that counting up to the end is no special case.
pub type Leaf {
  pub readonly size: Size,
  pub readonly words: List<u64>,    // lowest bit first, and all zeros from `size` on
  pub readonly running: List<Int>,  // the number of ones before each block
}
  claim @words.size == word_count(@size) and @running.size == block_count(@size)
  claim is_clear_from(@words, @size)
  claim every block, ones in @running { ones == ones_below(@words, block * block_bits) }

// The plain list that a leaf stands for.
pub spec fn Leaf.bits(self) -> [Bool] {
  claim result.size == @size

  bits_in(@words, @size)
}

pub fn word_count(size: Size) -> Size { size / 64 + 1 }
pub fn block_count(size: Size) -> Size { size / block_bits + 1 }

// Returns a leaf whose bit at each position is `bit_at(position)`.
pub fn Leaf.of(size: Size, bit_at: fn(Int) -> Bool) -> Leaf {
  claim result.size == size
  claim every at in 0..size { result.bits()[at] == bit_at(at) }

  var words = List.filled(word_count(size), u64(0))
  for index, edit word in words {
    invariant every at in 0..words.size * 64 {
      bit_in(words, at) == (at < index * 64 and at < size and bit_at(at))
    }

    invariant every later in index..words.size { words[later] == 0 }

    first = index * 64
    for offset in 0..min(size - first, 64) {
      invariant every k in 0..64 { is_set(word, k) == (k < offset and bit_at(first + k)) }

      bit = bit_at(first + offset)
      proof bit_added(word, offset, bit)
      word |= u64(Int(bit)) << offset
    }
  }

  Leaf { size, running: running_counts(words), words }
}

// Returns none unless there are just enough words for `size` bits, and no ones beyond those.
pub fn Leaf.from_words(size: Size, take words: List<u64>) -> Leaf? {
  claim if result is some(leaf) { leaf.size == size and leaf.words == words }

  if words.size != word_count(size) or words[size / 64] >> (size % 64) != 0 { return none }
  Leaf { size, running: running_counts(words), words }
}

pub fn Leaf.bit(self, at: Int) -> Bool {
  require 0 <= at < @size
  claim result == @bits()[at]

  has_bit(@words[at / 64], at % 64)
}

pub fn Leaf.ones(self) -> Int {
  claim result == @bits().count_of(true)

  @ones_before(@size)
}

pub fn Leaf.ones_before(self, at: Int) -> Int {
  require 0 <= at <= @size
  claim result == @bits()[..at].count_of(true)

  block = at / block_bits
  last = at / 64
  proof {
    ones_of_bits(@words, @size, at)
    ones_of_words(@words, block * block_words, last)
    ones_of_part(@words, last, at % 64)
  }

  @running[block]
    + ones_in(@words[block * block_words..last])
    + (@words[last] & low_bits(at % 64)).count_ones()
}

// Returns the position of the `bit` that has `skipped` others like it before it. It has to exist.
pub fn Leaf.find(self, bit: Bool, skipped: Int) -> Int {
  claim if 0 <= skipped < @bits().count_of(bit) { is_appearance(@bits(), bit, skipped, result) }

  block = @block_with(bit, skipped)
  var left = skipped - @before_block(bit, block)
  for index in block * block_words..@words.size {
    invariant left == skipped - count_below(@words, bit, index * 64)
    invariant skipped < 0 or left >= 0

    matches = @matches(bit, index)
    proof count_of_part(@words, bit, index, 64)
    if left < matches.count_ones() {
      offset = find_one(matches, left)
      proof if left >= 0 {
        count_of_part(@words, bit, index, offset)
        found_inside(@words, @size, bit, index * 64 + offset)
      }

      return index * 64 + offset
    }

    left -= matches.count_ones()
  }

  panic("a leaf was asked for a bit that it doesn't have")
}

// Like `find`, for each of some rising ranks. Each search goes on from where the last one ended.
pub fn Leaf.find_each(self, bit: Bool, ranks: [Int]) -> List<Int> {
  claim result.size == ranks.size
  claim if are_ranks(ranks, @bits().count_of(bit)) { are_appearances(@bits(), bit, ranks, result) }

  block = @block_with(bit, ranks.first() else return [])
  var found = List<Int>(), index = block * block_words
  found.reserve(ranks.size)

  // `rest` has those of the word's matches that aren't yet among the `passed`.
  var rest = @matches(bit, index), passed = @before_block(bit, block)
  spec is_valid = are_ranks(ranks, @bits().count_of(bit))
  proof cursor_at_word(@words, bit, index)
  for done, rank in ranks {
    invariant is_cursor(@words, bit, index, rest, passed) and found.size == done
    invariant if is_valid {
      passed <= ranks[max(done - 1, 0)] and are_appearances(@bits(), bit, ranks[..done], found)
    }

    while passed + rest.count_ones() <= rank {
      invariant is_cursor(@words, bit, index, rest, passed) and (not is_valid or passed <= rank)

      proof cursor_after_word(@words, bit, index, rest, passed)
      passed += rest.count_ones()
      index += 1
      rest = @matches(bit, index)
      proof cursor_at_word(@words, bit, index)
    }

    while passed < rank {
      invariant rank < passed + rest.count_ones()

      proof cursor_at_match(@words, @size, bit, index, rest, passed)
      rest &= rest - 1
      passed += 1
    }

    proof if is_valid { cursor_at_match(@words, @size, bit, index, rest, passed) }
    found.push(index * 64 + rest.trailing_zeros())
  }

  found
}

pub fn Leaf.insert(edit self, at: Int, bit: Bool) {
  require 0 <= at <= @size
  claim @bits() == (old self).bits()[..at] + [bit] + (old self).bits()[at..]

  // Each later block gets the new bit before it, and loses the one that moves across its start.
  for block in at / block_bits + 1..@running.size {
    @running[block] += Int(bit) - Int(has_bit(@words[block * block_words - 1], 63))
  }

  @size += 1
  @words.grow_to(word_count(@size), 0)
  first = at / 64
  spec grown = @words
  prove every k in 0..grown.size * 64 { bit_in(grown, k) == bit_in(old @words, k) }
  for index in reverse first + 1..@words.size {
    @words[index] = (@words[index] <<% 1) | (@words[index - 1] >> 63)
  }

  @words[first] = with_bit_inserted(@words[first], at % 64, bit)
  prove every k in 0..@words.size * 64 {
    bit_in(@words, k)
      == if k == at {
        bit
      } else {
        bit_in(grown, if k < at { k } else { k - 1 })
      }
  }

  prove is_inserted(old @words, @words, at, bit)
  prove every block in 0..@running.size {
    @running[block] == ones_below(@words, block * block_bits)
  } by {
    ones_after_insert(old @words, @words, at, bit, block * block_bits)
  }

  if @running.size < block_count(@size) { @running = running_counts(@words) }
}

// Returns the bit that was removed.
pub fn Leaf.remove(edit self, at: Int) -> Bool {
  require 0 <= at < @size
  claim result == (old self).bits()[at]
  claim @bits() == (old self).bits()[..at] + (old self).bits()[at + 1..]

  bit = @bit(at)
  for block in at / block_bits + 1..@running.size {
    invariant every each, ones in @running {
      ones
        == (old @running)[each]
          + if at / block_bits < each < block {
            Int(bit_in(@words, each * block_bits)) - Int(bit)
          } else {
            0
          }
    }

    @running[block] += Int(has_bit(@words[block * block_words], 0)) - Int(bit)
  }

  @size -= 1
  first = at / 64
  @words[first] = with_bit_removed(@words[first], at % 64)
  for index in first + 1..@words.size {
    invariant every each, word in @words {
      word
        == if each < first or each >= index {
          (old @words)[each]
        } else if each == index - 1 {
          moved_down(old @words, at, each)
        } else {
          moved_down(old @words, at, each) | ((old @words)[each + 1] <<% 63)
        }
    }

    @words[index - 1] |= @words[index] <<% 63
    @words[index] >>= 1
  }

  spec moved = @words
  prove every k in 0..moved.size * 64 {
    bit_in(moved, k) == bit_in(old @words, if k < at { k } else { k + 1 })
  } by {
    bit_after_remove(old @words, moved, at, k)
  }

  @words.truncate(word_count(@size))
  @running.truncate(block_count(@size))
  prove every k in 0..moved.size * 64 { bit_in(@words, k) == bit_in(moved, k) }
  prove is_inserted(@words, old @words, at, bit)
  prove every block, ones in @running { ones == ones_below(@words, block * block_bits) } by {
    ones_after_insert(@words, old @words, at, bit, block * block_bits)
  }

  bit
}

pub fn Leaf.joined(self, next: Leaf) -> Leaf {
  claim result.bits() == @bits() + next.bits()

  Leaf.of(@size + next.size, at => if at < @size { @bit(at) } else { next.bit(at - @size) })
}

pub fn Leaf.halves(self) -> (Leaf, Leaf) {
  claim result.0.bits() + result.1.bits() == @bits()

  middle = @size / 2
  (Leaf.of(middle, at => @bit(at)), Leaf.of(@size - middle, at => @bit(middle + at)))
}

// Returns the block that holds the `bit` with `skipped` others like it before it.
fn Leaf.block_with(self, bit: Bool, skipped: Int) -> Int {
  var block = 0
  while block + 1 < @running.size and @before_block(bit, block + 1) <= skipped {
    invariant skipped < 0 or count_below(@words, bit, block * block_bits) <= skipped

    block += 1
  }

  block
}

// Returns a word with ones wherever this one of the leaf's has `bit`.
fn Leaf.matches(self, bit: Bool, index: Int) -> u64 {
  if bit { @words[index] } else { ~@words[index] }
}

fn Leaf.before_block(self, bit: Bool, block: Int) -> Int {
  if bit { @running[block] } else { block * block_bits - @running[block] }
}

fn running_counts(words: [u64]) -> List<Int> {
  claim result.size == (words.size + block_words - 1) / block_words
  claim every block, ones in result { ones == ones_below(words, block * block_bits) }

  var running = List<Int>(), ones = 0
  for block in 0..words.size.ceil_div(block_words) {
    invariant ones == ones_below(words, min(block * block_words, words.size) * 64)

    first = block * block_words
    end = min(first + block_words, words.size)
    proof ones_of_words(words, first, end)
    running.push(ones)
    ones += ones_in(words[first..end])
  }

  running
}

fn ones_in(words: [u64]) -> Int { words.sum(word => word.count_ones()) }

type Offset = Int where 0 <= it < 64

fn has_bit(word: u64, at: Offset) -> Bool { (word >> at) & 1 == 1 }
fn low_bits(count: Offset) -> u64 { (u64(1) << count) - 1 }

// The word's top bit falls off.
fn with_bit_inserted(word: u64, at: Offset, bit: Bool) -> u64 {
  (word & low_bits(at)) | (u64(Int(bit)) << at) | ((word & ~low_bits(at)) <<% 1)
}

// The word's top bit becomes zero.
fn with_bit_removed(word: u64, at: Offset) -> u64 {
  (word & low_bits(at)) | ((word >> 1) & ~low_bits(at))
}

fn find_one(word: u64, skipped: Int) -> Int {
  claim if 0 <= skipped < word.count_ones() {
    0 <= result < 64 and is_set(word, result) and lowest(word, result).count_ones() == skipped
  }

  var rest = word
  for cleared in 0..skipped {
    invariant if skipped < word.count_ones() { is_left_after(word, cleared, rest) }

    proof if skipped < word.count_ones() { lowest_one_cleared(word, cleared, rest) }
    rest &= rest - 1
  }

  proof if 0 <= skipped < word.count_ones() { lowest_one_cleared(word, skipped, rest) }
  rest.trailing_zeros()
}
