// Why a family's members are those of a group's two halves.
part of members

// Whether a group's count follows from its being empty, or from the codes that it could have.
pub spec fn is_evident(family: Family, group: Group, layers: Int, known: Int) -> Bool {
  size = group.stretch.to - group.stretch.from
  (known == 0 or known == size)
    and (size == 0 or every code: Code {
      if covers(group, layers, code) { family.has(code) == (known > 0) }
    })
}

pub proof fn evident_is_right(codes: [Int], layers: Int, family: Family, group: Group, known: Int) {
  require is_in_layer(codes, layers, group), is_evident(family, group, layers, known)
  claim known == members_in(codes, layers, family, group)

  // The codes that start with the group's bits are just those in its range.
  run = order_at(codes, layers, group.depth)[group.stretch.from..group.stretch.to]
  prove every code in run { covers(group, layers, code) } by {
    groups.covers_by_bits(group, layers, code)
  }
}

spec fn are_members_shared(
  codes: [Int],
  layers: Int,
  family: Family,
  group: Group,
  low: Group,
  high: Group,
) -> Bool {
  group.stretch.to <= codes.size
    and is_in_layer(codes, layers, low)
    and is_in_layer(codes, layers, high)
    and members_in(codes, layers, family, group)
      == members_in(codes, layers, family, low) + members_in(codes, layers, family, high)
}

proof fn halves_share_members(
  codes: [Int],
  layers: Int,
  family: Family,
  group: Group,
  low: Group,
  high: Group,
) {
  require is_in_layer(codes, layers, group), are_halves(codes, layers, group, low, high)
  claim are_members_shared(codes, layers, family, group, low, high)

  prefix = group.lowest >> (layers - group.depth)
  groups.halves_of_range(group.lowest, layers - low.depth)
  prove is_half_of_run(codes, layers, group.depth, prefix, group.stretch, false, low.stretch)
  prove is_half_of_run(codes, layers, group.depth, prefix, group.stretch, true, high.stretch)
}

spec fn is_moved_up(bits: [Bool], bit: Bool, found: [Member], moved: [Member]) -> Bool {
  moved.size == found.size
    and (every index, member in moved { member.code == found[index].code })
    and are_above(bits, bit, found.map(member => member.at), moved.map(member => member.at))
}

spec fn are_members_having(
  found: [Member],
  codes: [Int],
  family: Family,
  stretch: Stretch,
  shift: Int,
  bit: Bool,
) -> Bool {
  are_some_members(found, codes, family, stretch)
    and every member in found { bit_at(member.code, shift) == bit }
}

proof fn counts_rise(bits: [Bool], bit: Bool, at: Int, later: Int) {
  require 0 <= at <= later <= bits.size
  claim bits[..at].count_of(bit) <= bits[..later].count_of(bit)
  claim if at < later and bits[at] == bit { bits[..at].count_of(bit) < bits[..later].count_of(bit) }
}

proof fn one_moved_up(
  codes: [Int],
  shift: Int,
  stretch: Stretch,
  bit: Bool,
  half: Stretch,
  next: Int,
  at: Int,
) {
  spec bits = bits_at(codes, shift)

  require is_below(bits, bit, stretch, half), half.from <= next < half.to
  require plain.is_appearance(bits, bit, next - below(bits, bit, 0), at)

  claim stretch.from <= at < stretch.to and bit_at(codes[at], shift) == bit
  claim ones_last(codes, shift).get(next) == codes[at]

  if at < stretch.from { counts_rise(bits, bit, at, stretch.from) }
  if stretch.to <= at { counts_rise(bits, bit, stretch.to, at) }
  matrix.stretch_below(codes, shift, bit, at, at + 1)
}

proof fn moved_up(
  codes: [Int],
  shift: Int,
  family: Family,
  stretch: Stretch,
  bit: Bool,
  half: Stretch,
  found: [Member],
  moved: [Member],
) {
  spec bits = bits_at(codes, shift)

  require is_below(bits, bit, stretch, half), is_moved_up(bits, bit, found, moved)
  require are_some_members(found, ones_last(codes, shift), family, half)

  claim are_members_having(moved, codes, family, stretch, shift, bit)

  counts_rise(bits, bit, stretch.to, bits.size)
  prove plain.is_rising(found.map(member => member.at))
  prove every index, member in moved {
    plain.is_appearance(bits, bit, found[index].at - below(bits, bit, 0), member.at)
  }

  prove every index, member in moved {
    stretch.from <= member.at < stretch.to
      and codes[member.at] == member.code
      and bit_at(member.code, shift) == bit
  } by {
    one_moved_up(codes, shift, stretch, bit, half, found[index].at, member.at)
  }

  prove every later in 0..moved.size {
    every earlier in 0..later { moved[earlier].at < moved[later].at }
  } by {
    if moved[later].at <= moved[earlier].at {
      counts_rise(bits, bit, moved[later].at, moved[earlier].at)
    }
  }
}

spec fn are_apart(low: [Member], high: [Member]) -> Bool {
  are_in_order(low) and are_in_order(high) and every one in low {
    every other in high { one.at != other.at }
  }
}

spec fn is_joined(low: [Member], high: [Member], joined: [Member]) -> Bool {
  joined.size == low.size + high.size
    and (every member in joined { low.has(member) or high.has(member) })
    and (not are_apart(low, high) or are_in_order(joined))
}

proof fn halves_joined(
  codes: [Int],
  shift: Int,
  family: Family,
  stretch: Stretch,
  low: [Member],
  high: [Member],
  joined: [Member],
) {
  require are_members_having(low, codes, family, stretch, shift, false)
  require are_members_having(high, codes, family, stretch, shift, true),
    is_joined(low, high, joined)
  claim are_some_members(joined, codes, family, stretch)
}

// Two counts divide a group, and leave enough of its allowance for its halves.
proof fn work_of_halves(shift: Int, low: Int, high: Int, whole: Int) {
  require shift > 0, low >= 0, high >= 0, whole == low + high, whole > 0
  claim 2 * (shift - 1) * low >= 0 and 2 * (shift - 1) * high >= 0
  claim 2 + 2 * (shift - 1) * low + 2 * (shift - 1) * high <= 2 * shift * whole
}
