// The bits of one page of a layer, with running counts of their ones.

// A running count is kept for every block of this many bits, so a count reads at most one block.
const block_bits = 512
const block_words = block_bits / 64

// Both lists always reach position `size`, so that counting up to the end is no special case.
pub type Leaf {
  pub readonly size: Size,
  pub readonly words: List<u64>,    // lowest bit first, and all zeros from `size` on
  pub readonly running: List<Int>,  // the number of ones before each block
}
  claim @words.size == word_count(@size) and @running.size == block_count(@size)

pub fn word_count(size: Size) -> Size { size / 64 + 1 }
pub fn block_count(size: Size) -> Size { size / block_bits + 1 }

// Returns a leaf whose bit at each position is `bit_at(position)`.
pub fn Leaf.of(size: Size, bit_at: fn(Int) -> Bool) -> Leaf {
  var words = List.filled(word_count(size), u64(0))
  for index, edit word in words {
    first = index * 64
    for offset in 0..min(size - first, 64) { word |= u64(Int(bit_at(first + offset))) << offset }
  }

  Leaf { size, running: running_counts(words), words }
}

// Returns none unless there are just enough words for `size` bits, and no ones beyond those.
pub fn Leaf.from_words(size: Size, take words: List<u64>) -> Leaf? {
  if words.size != word_count(size) or words[size / 64] >> (size % 64) != 0 { return none }
  Leaf { size, running: running_counts(words), words }
}

pub fn Leaf.bit(self, at: Int) -> Bool {
  require 0 <= at < @size

  has_bit(@words[at / 64], at % 64)
}

pub fn Leaf.ones(self) -> Int { @ones_before(@size) }

pub fn Leaf.ones_before(self, at: Int) -> Int {
  require 0 <= at <= @size

  block = at / block_bits
  last = at / 64
  @running[block]
    + ones_in(@words[block * block_words..last])
    + (@words[last] & low_bits(at % 64)).count_ones()
}

// Returns the position of the `bit` that has `skipped` others like it before it. It has to exist.
pub fn Leaf.find(self, bit: Bool, skipped: Int) -> Int {
  var block = 0
  while block + 1 < @running.size and @before_block(bit, block + 1) <= skipped { block += 1 }

  var left = skipped - @before_block(bit, block)
  for index in block * block_words..@words.size {
    matches = if bit { @words[index] } else { ~@words[index] }
    if left < matches.count_ones() { return index * 64 + find_one(matches, left) }
    left -= matches.count_ones()
  }

  panic("a leaf was asked for a bit that it doesn't have")
}

pub fn Leaf.insert(edit self, at: Int, bit: Bool) {
  require 0 <= at <= @size

  // Each later block gets the new bit before it, and loses the one that moves across its start.
  for block in at / block_bits + 1..@running.size {
    @running[block] += Int(bit) - Int(has_bit(@words[block * block_words - 1], 63))
  }

  @size += 1
  @words.grow_to(word_count(@size), 0)
  first = at / 64
  for index in reverse first + 1..@words.size {
    @words[index] = (@words[index] <<% 1) | (@words[index - 1] >> 63)
  }

  @words[first] = with_bit_inserted(@words[first], at % 64, bit)
  if @running.size < block_count(@size) { @running = running_counts(@words) }
}

// Returns the bit that was removed.
pub fn Leaf.remove(edit self, at: Int) -> Bool {
  require 0 <= at < @size

  bit = @bit(at)
  for block in at / block_bits + 1..@running.size {
    @running[block] += Int(has_bit(@words[block * block_words], 0)) - Int(bit)
  }

  @size -= 1
  first = at / 64
  @words[first] = with_bit_removed(@words[first], at % 64)
  for index in first + 1..@words.size {
    @words[index - 1] |= @words[index] <<% 63
    @words[index] >>= 1
  }

  @words.truncate(word_count(@size))
  @running.truncate(block_count(@size))
  bit
}

pub fn Leaf.joined(self, next: Leaf) -> Leaf {
  Leaf.of(@size + next.size, at => if at < @size { @bit(at) } else { next.bit(at - @size) })
}

pub fn Leaf.halves(self) -> (Leaf, Leaf) {
  middle = @size / 2
  (Leaf.of(middle, at => @bit(at)), Leaf.of(@size - middle, at => @bit(middle + at)))
}

fn Leaf.before_block(self, bit: Bool, block: Int) -> Int {
  if bit { @running[block] } else { block * block_bits - @running[block] }
}

fn running_counts(words: [u64]) -> List<Int> {
  var running = List<Int>(), ones = 0
  for block in words.chunks(block_words) {
    running.push(ones)
    ones += ones_in(block)
  }

  running
}

fn ones_in(words: [u64]) -> Int { words.sum(word => word.count_ones()) }

type Offset = Int where 0 <= it < 64

fn has_bit(word: u64, at: Offset) -> Bool { (word >> at) & 1 == 1 }
fn low_bits(count: Offset) -> u64 { (u64(1) << count) - 1 }

// The word's top bit falls off.
fn with_bit_inserted(word: u64, at: Offset, bit: Bool) -> u64 {
  (word & low_bits(at)) | (u64(Int(bit)) << at) | ((word & ~low_bits(at)) <<% 1)
}

// The word's top bit becomes zero.
fn with_bit_removed(word: u64, at: Offset) -> u64 {
  (word & low_bits(at)) | ((word >> 1) & ~low_bits(at))
}

fn find_one(word: u64, skipped: Int) -> Int {
  var rest = word
  for _ in 0..skipped { rest &= rest - 1 }
  rest.trailing_zeros()
}
