// Why a group's range of codes, and those of its halves, go with the bits that their codes share.
part of groups

pub proof fn halves_of_range(lowest: Int, shift: Int) {
  require lowest >= 0, 0 <= shift < 63, is_lowest(lowest, shift + 1)

  spec middle = lowest + (1 << shift)
  claim is_lowest(lowest, shift) and lowest >> shift == 2 * (lowest >> (shift + 1))

  claim is_lowest(middle, shift) and middle >> shift == 2 * (lowest >> (shift + 1)) + 1
}

pub proof fn covers_by_bits(group: Group, layers: Int, code: Int) {
  spec shift = layers - group.depth

  require 0 <= shift <= 63, is_lowest(group.lowest, shift)

  claim covers(group, layers, code) == (code >> shift == group.lowest >> shift)
}
