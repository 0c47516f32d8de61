// Why each end of a range is in just one of a group's halves.
part of family

pub proof fn ends_in_halves(family: Family, prefix: Int, shift: Int) {
  require 0 <= shift < 63
  claim family.ends_with_prefix(prefix, shift + 1)
    == family.ends_with_prefix(2 * prefix, shift) + family.ends_with_prefix(2 * prefix + 1, shift)

  ends_of_ranges(family.ranges, prefix, shift)
}

proof fn ends_of_ranges(ranges: [Range], prefix: Int, shift: Int) {
  require 0 <= shift < 63
  decreases ranges.size
  claim ends_in(ranges, prefix, shift + 1)
    == ends_in(ranges, 2 * prefix, shift) + ends_in(ranges, 2 * prefix + 1, shift)

  if ranges.last() is some(range) {
    ends_of_ranges(ranges[..ranges.size - 1], prefix, shift)
    matrix.one_more_bit(range.first, shift)
    matrix.one_more_bit(range.last, shift)
  }
}

spec fn ends_in(ranges: [Range], prefix: Int, shift: Int) -> Int {
  require 0 <= shift <= 63

  ranges.count(range => range.first >> shift == prefix)
    + ranges.count(range => range.last >> shift == prefix)
}
