// How a leaf's words stand for its bits, and how their counts add up.
part of leaf

spec fn is_set(word: u64, at: Int) -> Bool { 0 <= at < 64 and (word >> at) & 1 == 1 }

// The words are taken to have zeros beyond their ends.
spec fn bit_in(words: [u64], at: Int) -> Bool {
  0 <= at < words.size * 64 and is_set(words[at / 64], at % 64)
}

spec fn bits_in(words: [u64], size: Int) -> [Bool] {
  range_list(0, size).map(at => bit_in(words, at))
}

spec fn is_clear_from(words: [u64], size: Int) -> Bool {
  every at in size..words.size * 64 { not bit_in(words, at) }
}

spec fn ones_below(words: [u64], at: Int) -> Int {
  decreases at

  if at <= 0 { 0 } else { ones_below(words, at - 1) + Int(bit_in(words, at - 1)) }
}

spec fn count_below(words: [u64], bit: Bool, at: Int) -> Int {
  if bit { ones_below(words, at) } else { at - ones_below(words, at) }
}

// The word with only its lowest `count` bits kept.
spec fn lowest(word: u64, count: Int) -> u64 {
  if count <= 0 { 0 } else if count >= 64 { word } else { word & ((u64(1) << count) - 1) }
}

proof fn bit_added(word: u64, at: Int, bit: Bool) {
  require 0 <= at < 64
  claim every k in 0..64 {
    is_set(word | (u64(Int(bit)) << at), k) == (is_set(word, k) or (bit and k == at))
  }
}

proof fn one_more_bit(word: u64, at: Int) {
  require 0 <= at < 64
  claim lowest(word, at + 1).count_ones()
      == lowest(word, at).count_ones() + Int(is_set(word, at)) by {
    cases at
  }
}

proof fn ones_of_part(words: [u64], index: Int, count: Int) {
  require 0 <= index < words.size, 0 <= count <= 64
  decreases count
  claim ones_below(words, index * 64 + count)
    == ones_below(words, index * 64) + lowest(words[index], count).count_ones()

  if count > 0 {
    ones_of_part(words, index, count - 1)
    one_more_bit(words[index], count - 1)
  }
}

proof fn zeros_of_part(word: u64, count: Int) {
  require 0 <= count <= 64
  claim lowest(~word, count).count_ones() == count - lowest(word, count).count_ones()

  claim count == 64 or is_set(~word, count) != is_set(word, count)
}

proof fn count_of_part(words: [u64], bit: Bool, index: Int, count: Int) {
  require 0 <= index < words.size, 0 <= count <= 64

  spec matches = if bit { words[index] } else { ~words[index] }
  claim count_below(words, bit, index * 64 + count)
    == count_below(words, bit, index * 64) + lowest(matches, count).count_ones()
  claim count == 64 or is_set(matches, count) == (bit_in(words, index * 64 + count) == bit)

  ones_of_part(words, index, count)
  zeros_of_part(words[index], count)
}

proof fn ones_of_words(words: [u64], from: Int, to: Int) {
  require 0 <= from <= to <= words.size
  decreases to
  claim ones_below(words, to * 64)
    == ones_below(words, from * 64) + words[from..to].sum(word => word.count_ones())

  if from < to {
    ones_of_words(words, from, to - 1)
    ones_of_part(words, to - 1, 64)
  }
}

proof fn ones_of_bits(words: [u64], size: Int, at: Int) {
  require 0 <= at <= size
  decreases at
  claim bits_in(words, size)[..at].count_of(true) == ones_below(words, at)
  claim bits_in(words, size)[..at].count_of(false) == at - ones_below(words, at)

  if at > 0 { ones_of_bits(words, size, at - 1) }
}

proof fn counts_grow(words: [u64], bit: Bool, from: Int, to: Int) {
  require 0 <= from <= to
  decreases to
  claim count_below(words, bit, from) <= count_below(words, bit, to)

  if from < to { counts_grow(words, bit, from, to - 1) }
}

// A search of the words can't end among the zeros that follow the leaf's last bit.
proof fn found_inside(words: [u64], size: Int, bit: Bool, at: Int) {
  require size >= 0, at >= 0, bit_in(words, at) == bit
  claim if count_below(words, bit, at) < bits_in(words, size).count_of(bit) {
    is_appearance(bits_in(words, size), bit, count_below(words, bit, at), at)
  }

  ones_of_bits(words, size, size)
  if at < size { ones_of_bits(words, size, at) } else { counts_grow(words, bit, size, at) }
}

// Whether `rest` is the word without its lowest `cleared` ones.
spec fn is_left_after(word: u64, cleared: Int, rest: u64) -> Bool {
  word ^ rest == lowest(word, rest.trailing_zeros()) and (word ^ rest).count_ones() == cleared
}

proof fn lowest_one_cleared(word: u64, cleared: Int, rest: u64) {
  require is_left_after(word, cleared, rest), cleared < word.count_ones()

  spec at = rest.trailing_zeros()
  claim rest != 0 and at < 64 and is_set(word, at)
  claim is_left_after(word, cleared + 1, rest & (rest - 1))

  prove rest != 0 and at < 64 and is_set(word, at)
  prove word ^ (rest & (rest - 1)) == lowest(word, at + 1) by bits
  prove word ^ (rest & (rest - 1)) == lowest(word, (rest & (rest - 1)).trailing_zeros()) by bits
  one_more_bit(word, at)
}

// Whether `rest` has the matches of one word that follow the first `passed` of the whole leaf.
spec fn is_cursor(words: [u64], bit: Bool, index: Int, rest: u64, passed: Int) -> Bool {
  0 <= index < words.size
    and is_left_after(
      matches_in(words[index], bit),
      passed - count_below(words, bit, index * 64),
      rest,
    )
}

spec fn matches_in(word: u64, bit: Bool) -> u64 {
  if bit { word } else { ~word }
}

proof fn ones_left(word: u64, cleared: Int, rest: u64) {
  require is_left_after(word, cleared, rest)
  claim cleared + rest.count_ones() == word.count_ones()
}

proof fn cursor_at_word(words: [u64], bit: Bool, index: Int) {
  require 0 <= index < words.size
  claim is_cursor(
    words,
    bit,
    index,
    matches_in(words[index], bit),
    count_below(words, bit, index * 64),
  )
}

proof fn cursor_after_word(words: [u64], bit: Bool, index: Int, rest: u64, passed: Int) {
  require is_cursor(words, bit, index, rest, passed)
  claim passed + rest.count_ones() == count_below(words, bit, (index + 1) * 64)

  ones_left(matches_in(words[index], bit), passed - count_below(words, bit, index * 64), rest)
  count_of_part(words, bit, index, 64)
}

proof fn cursor_at_match(words: [u64], size: Int, bit: Bool, index: Int, rest: u64, passed: Int) {
  require is_cursor(words, bit, index, rest, passed), size >= 0, rest.count_ones() > 0
  claim rest != 0 and is_cursor(words, bit, index, rest & (rest - 1), passed + 1)
  claim (rest & (rest - 1)).count_ones() == rest.count_ones() - 1
  claim if passed < bits_in(words, size).count_of(bit) {
    is_appearance(bits_in(words, size), bit, passed, index * 64 + rest.trailing_zeros())
  }

  (word, cleared) = (matches_in(words[index], bit), passed - count_below(words, bit, index * 64))
  ones_left(word, cleared, rest)
  lowest_one_cleared(word, cleared, rest)
  count_of_part(words, bit, index, rest.trailing_zeros())
  found_inside(words, size, bit, index * 64 + rest.trailing_zeros())
}

// A word after a removal at `at`, before it gets its top bit from the next one.
spec fn moved_down(words: [u64], at: Int, index: Int) -> u64 {
  require 0 <= index < words.size, at >= 0

  if index == at / 64 { with_bit_removed(words[index], at % 64) } else { words[index] >> 1 }
}

proof fn word_after_remove(word: u64, at: Offset, k: Int) {
  require 0 <= k < 64
  claim is_set(with_bit_removed(word, at), k) == is_set(word, if k < at { k } else { k + 1 })
  claim is_set(word >> 1, k) == is_set(word, k + 1)
}

proof fn word_carried_down(word: u64, above: u64, k: Int) {
  require 0 <= k < 64
  claim is_set(word | (above <<% 63), k) == (is_set(word, k) or (k == 63 and is_set(above, 0)))
}

proof fn bit_after_remove(was: [u64], now: [u64], at: Int, k: Int) {
  require was.size == now.size, 0 <= at < was.size * 64, 0 <= k < was.size * 64
  require every index in 0..at / 64 { now[index] == was[index] }
  require every index in at / 64..now.size - 1 {
    now[index] == moved_down(was, at, index) | (was[index + 1] <<% 63)
  }

  require now[now.size - 1] == moved_down(was, at, now.size - 1)
  claim bit_in(now, k) == bit_in(was, if k < at { k } else { k + 1 })

  word_after_remove(was[k / 64], at % 64, k % 64)
  if k / 64 + 1 < was.size {
    word_carried_down(moved_down(was, at, k / 64), was[k / 64 + 1], k % 64)
  }
}

// Whether `longer` has the bits of `shorter`, with `bit` put in at `at`.
spec fn is_inserted(shorter: [u64], longer: [u64], at: Int, bit: Bool) -> Bool {
  every k in 0..shorter.size * 64 {
    bit_in(longer, k)
      == if k == at {
        bit
      } else {
        bit_in(shorter, if k < at { k } else { k - 1 })
      }
  }
}

proof fn ones_after_insert(shorter: [u64], longer: [u64], at: Int, bit: Bool, end: Int) {
  require is_inserted(shorter, longer, at, bit), at >= 0, 0 <= end <= shorter.size * 64
  decreases end
  claim ones_below(longer, end)
    == ones_below(shorter, end)
      + if end <= at { 0 } else { Int(bit) - Int(bit_in(shorter, end - 1)) }
  claim if at < end < shorter.size * 64 { bit_in(shorter, end - 1) == bit_in(longer, end) }

  if end > 0 { ones_after_insert(shorter, longer, at, bit, end - 1) }
}
