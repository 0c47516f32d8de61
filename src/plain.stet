// What the claims say about plain lists. None of this is built, and it shares nothing with the
// engine.
import ./family { Family }

// Whether `at` is the position of the `item` that has `skipped` others like it before it.
pub spec fn is_appearance<T: Exact>(items: [T], item: T, skipped: Int, at: Int) -> Bool {
  0 <= at < items.size and identical(items[at], item) and items[..at].count_of(item) == skipped
}

pub spec fn are_appearances(bits: [Bool], bit: Bool, ranks: [Int], found: [Int]) -> Bool {
  found.size == ranks.size
    and every index, at in found { is_appearance(bits, bit, ranks[index], at) }
}

pub spec fn are_ranks(ranks: [Int], count: Int) -> Bool {
  is_rising(ranks) and every rank in ranks { 0 <= rank < count }
}

pub spec fn is_rising(numbers: [Int]) -> Bool {
  every later in 0..numbers.size {
    every earlier in 0..later { numbers[earlier] < numbers[later] }
  }
}

// Whether `at` is the position of the family's paragraph that has `skipped` others before it.
pub spec fn is_member_at(codes: [Int], family: Family, skipped: Int, at: Int) -> Bool {
  0 <= at < codes.size and family.has(codes[at]) and member_count(codes[..at], family) == skipped
}

pub spec fn members_of(codes: [Int], family: Family) -> [Int] {
  codes.filter(code => family.has(code))
}

pub spec fn member_count(codes: [Int], family: Family) -> Int {
  codes.count(code => family.has(code))
}

pub spec fn theme_start(code: Int, width: Int) -> Int {
  require width >= 1

  code / width * width
}

pub spec fn with_inserted<T: Exact>(items: [T], at: Int, item: T) -> [T] {
  require 0 <= at <= items.size

  items[..at] + [item] + items[at..]
}

// Whether `longer` is `shorter` with an item put in at `at`.
pub spec fn is_one_more<T: Exact>(shorter: [T], at: Int, item: T, longer: [T]) -> Bool {
  0 <= at <= shorter.size and identical(longer, with_inserted(shorter, at, item))
}

pub proof fn zeros_are_the_rest(bits: [Bool]) {
  claim bits.count_of(false) == bits.size - bits.count_of(true)
}

pub proof fn count_of_run(codes: [Int], code: Int) {
  require every each in codes { each == code }
  claim codes.count_of(code) == codes.size
}

pub proof fn appearance_in_stretch(
  codes: [Int],
  code: Int,
  skipped: Int,
  from: Int,
  to: Int,
  at: Int,
) {
  require 0 <= from <= to <= codes.size, 0 <= skipped < codes[from..to].count_of(code)
  require is_appearance(codes, code, codes[..from].count_of(code) + skipped, at)
  claim is_appearance(codes[from..to], code, skipped, at - from)
}
