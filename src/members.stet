// Counts, locates and merges a family's paragraphs, its members. Positions here count from 0.
//
// A group is the paragraphs at `stretch` in the layer at `depth`, whose codes all start with the
// bits of `prefix`. So its codes lie in one range, and a family may have all of that or none. In
// each layer, only the groups that hold an end of one of the family's ranges are in doubt.
part proofs/members

import ./family { Family, Range, ends_in_halves }
import ./layer
import ./matrix { below, bit_at, bits_at, having, ones_last, order_at }
import ./page { max_layers }
import ./plain { is_member_at, member_count }
import ./sequence { Code, Contents, Sequence, Stretch, are_above, is_below, is_half_of_run, is_run }

pub data Member { at: Int, code: Code }

// Whether these are all of a stretch's members, each with its code, in order of position.
pub spec fn are_members(found: [Member], codes: [Int], family: Family, stretch: Stretch) -> Bool {
  stretch.to <= codes.size
    and found.size == member_count(codes[stretch.from..stretch.to], family)
    and are_some_members(found, codes, family, stretch)
}

spec fn are_some_members(found: [Member], codes: [Int], family: Family, stretch: Stretch) -> Bool {
  are_in_order(found) and every member in found {
    stretch.from <= member.at < stretch.to
      and codes.get(member.at) == member.code
      and family.has(member.code)
  }
}

spec fn are_in_order(found: [Member]) -> Bool {
  every later in 0..found.size {
    every earlier in 0..later { found[earlier].at < found[later].at }
  }
}

pub fn count(edit sequence: Sequence, family: Family, stretch: Stretch) -> Int {
  require not sequence.is_torn, stretch.to <= sequence.size()
  claim if succeeds { sequence.is_same_as(old sequence) }
  claim every store: Contents {
    if succeeds and (old sequence).holds(store) {
      result == member_count(store.codes[stretch.from..stretch.to], family)
    }
  }

  // Its work is limited by the number of ranges, whatever their width, the stretch or the answer.
  claim layer.tally_before.calls.size <= 4 * (old sequence).layer_count() * family.range_count()
  claim if family.is_lone() {
    layer.tally_before.calls.size <= 2 * (old sequence).layer_count()
  }

  if family.lone_code() is some(code) { return sequence.count(code, stretch) }
  count_in_group(edit sequence, family, 0, 0, stretch)
}

// Returns the position of the member that has `skipped` others before it in the stretch.
pub fn find(edit sequence: Sequence, family: Family, skipped: Int, stretch: Stretch) -> Int? {
  require not sequence.is_torn, skipped >= 0, stretch.to <= sequence.size()
  claim if succeeds { sequence.is_same_as(old sequence) }
  claim every store: Contents {
    if succeeds and (old sequence).holds(store) {
      codes = store.codes[stretch.from..stretch.to]
      match result {
        some(at) => is_member_at(codes, family, skipped, at - stretch.from)
        none => member_count(codes, family) <= skipped
      }
    }
  }

  claim if family.is_lone() {
    layer.tally_before.calls.size <= 2 * (old sequence).layer_count()
      and layer.find.calls.size <= (old sequence).layer_count()
  }

  if family.lone_code() is some(code) { return sequence.find(code, skipped, stretch) }
  if count(edit sequence, family, stretch) <= skipped { return none }

  // No layer keeps the members of different groups in order, so it halves the stretch instead.
  var from = stretch.from, to = stretch.to, left = skipped
  while to - from > 1 {
    invariant sequence.is_same_as(old sequence) and stretch.from <= from <= to <= stretch.to
    invariant every store: Contents {
      if (old sequence).holds(store) {
        0 <= left < member_count(store.codes[from..to], family)
          and member_count(store.codes[stretch.from..from], family) + left == skipped
      }
    }

    middle = from + (to - from) / 2
    earlier = count(edit sequence, family, Stretch { from, to: middle })
    if left < earlier {
      to = middle
    } else {
      from = middle
      left -= earlier
    }
  }

  from
}

// Returns the members in a stretch, in order of position.
pub fn locate(edit sequence: Sequence, family: Family, stretch: Stretch) -> List<Member> {
  require not sequence.is_torn, stretch.to <= sequence.size()
  claim if succeeds { sequence.is_same_as(old sequence) }
  claim every store: Contents {
    if succeeds and (old sequence).holds(store) {
      are_members(result, store.codes, family, stretch)
    }
  }

  locate_in_group(edit sequence, family, 0, 0, stretch)
}

// Gives a code to each member in a stretch, and returns how many had another.
pub fn merge(edit sequence: Sequence, family: Family, code: Code, stretch: Stretch) -> Int {
  require not sequence.is_torn, stretch.to <= sequence.size()
  claim if succeeds { not sequence.is_torn }

  // It only recodes members of the stretch that had another code, and each of them just once.
  claim before Sequence.recode(_, at, given) {
    given == code and every store: Contents {
      if (old sequence).holds(store) {
        stretch.from <= at < stretch.to and family.has(store.codes[at]) and store.codes[at] != code
      }
    }
  }

  claim before Sequence.recode(_, at, _) {
    every store: Contents {
      if (old sequence).holds(store) {
        every Sequence.recode(_, earlier, _) returned _ { earlier < at }
      }
    }
  }

  // It leaves none of them out, and says how many there were.
  claim if succeeds { result == Sequence.recode.calls.size }
  claim every store: Contents {
    if succeeds and (old sequence).holds(store) {
      result == store.codes[stretch.from..stretch.to].count(had => family.has(had) and had != code)
    }
  }

  claim if succeeds and result == 0 { sequence.is_same_as(old sequence) }

  // Those that have the code are never visited. The others are all found before the first change,
  // so a failure leaves the sequence either as it was or torn.
  others = locate(edit sequence, family.without(code), stretch)
  for member in others { sequence.recode(member.at, code) }
  others.size
}

// How many of the paragraphs at `stretch` in the layer at `depth` are members.
pub spec fn members_in(
  codes: [Int],
  layers: Int,
  family: Family,
  depth: Int,
  stretch: Stretch,
) -> Int {
  require stretch.to <= codes.size

  member_count(order_at(codes, layers, depth)[stretch.from..stretch.to], family)
}

pub fn count_in_group(
  edit sequence: Sequence,
  family: Family,
  depth: Int,
  prefix: Code,
  stretch: Stretch,
) -> Int {
  require 0 <= depth <= sequence.layer_count() <= max_layers

  spec shift = (old sequence).layer_count() - depth
  claim layer.tally_before.calls.size <= 2 * shift * family.ends_with_prefix(prefix, shift)
  claim if family.is_everything() { Sequence.divide never called }
  claim if succeeds { sequence.is_same_as(old sequence) }
  claim every store: Contents {
    if succeeds
        and (old sequence).holds(store)
        and is_run(store.codes, sequence.layer_count(), depth, prefix, stretch) {
      result == members_in(store.codes, sequence.layer_count(), family, depth, stretch)
    }
  }

  spec layers = sequence.layer_count()
  if evident_count(family, prefix, sequence.layer_count() - depth, stretch) is some(known) {
    return known
  }

  proof if shift > 0 { ends_in_halves(family, prefix, shift - 1) }
  (zeros, ones) = sequence.divide(depth, stretch)
  prove every store: Contents {
    if (old sequence).holds(store) and is_run(store.codes, layers, depth, prefix, stretch) {
      are_halves(store.codes, layers, family, depth, prefix, stretch, zeros, ones)
    }
  } by {
    divided(store.codes, layers, family, depth, prefix, stretch, zeros, ones)
  }

  low = count_in_group(edit sequence, family, depth + 1, prefix * 2, zeros)
  high = count_in_group(edit sequence, family, depth + 1, prefix * 2 + 1, ones)
  low + high
}

// Returns how many members a group has, if that's clear without dividing it. Its codes have `shift`
// more bits after the prefix.
pub fn evident_count(family: Family, prefix: Code, shift: Int, stretch: Stretch) -> Int? {
  claim if family.is_everything() { result is not none }
  claim if result is none {
    0 <= shift <= 63 and family.ends_with_prefix(prefix, shift) > 0
  }

  claim if result is some(known) { is_evident(family, prefix, shift, stretch, known) }

  if stretch.size() == 0 { return 0 }
  match family.overlap(range_of(prefix, shift)) {
    :nothing => 0
    :partial => none
    :whole => stretch.size()
  }
}

// Returns a group's members, with their positions in its layer. It goes down to each of their
// topics, and carries just the members back up.
fn locate_in_group(
  edit sequence: Sequence,
  family: Family,
  depth: Int,
  prefix: Code,
  stretch: Stretch,
) -> List<Member> {
  require 0 <= depth <= sequence.layer_count()

  // It never divides an empty group.
  spec shift = (old sequence).layer_count() - depth
  claim layer.tally_before.calls.size <= 2 * shift * stretch.size()
  claim if succeeds { sequence.is_same_as(old sequence) }
  claim every store: Contents {
    if succeeds
        and (old sequence).holds(store)
        and is_run(store.codes, sequence.layer_count(), depth, prefix, stretch) {
      are_members(result, order_at(store.codes, sequence.layer_count(), depth), family, stretch)
    }
  }

  spec layers = sequence.layer_count()
  if evident_count(family, prefix, sequence.layer_count() - depth, stretch) == 0 {
    prove every store: Contents {
      if is_run(store.codes, layers, depth, prefix, stretch) {
        members_in(store.codes, layers, family, depth, stretch) == 0
      }
    } by {
      evident_is_right(store.codes, layers, family, depth, prefix, stretch, 0)
    }

    return []
  }

  if depth == sequence.layer_count() {
    return List.filled_by(stretch.size(), offset => Member {
      at: stretch.from + offset,
      code: prefix,
    })
  }

  (zeros, ones) = sequence.divide(depth, stretch)
  prove every store: Contents {
    if (old sequence).holds(store) and is_run(store.codes, layers, depth, prefix, stretch) {
      are_halves(store.codes, layers, family, depth, prefix, stretch, zeros, ones)
    }
  } by {
    divided(store.codes, layers, family, depth, prefix, stretch, zeros, ones)
  }

  proof work_of_halves(shift, zeros.size(), ones.size(), stretch.size())
  var low = locate_in_group(edit sequence, family, depth + 1, prefix * 2, zeros)
  var high = locate_in_group(edit sequence, family, depth + 1, prefix * 2 + 1, ones)
  spec (low_below, high_below) = (low, high)
  move_up(edit sequence, depth, false, edit low)
  move_up(edit sequence, depth, true, edit high)
  spec (lows, highs) = (low, high)
  found = in_order(low, high)
  prove every store: Contents {
    if (old sequence).holds(store) and is_run(store.codes, layers, depth, prefix, stretch) {
      are_members(found, order_at(store.codes, layers, depth), family, stretch)
    }
  } by {
    order = order_at(store.codes, layers, depth)
    moved_up(order, layers - 1 - depth, family, stretch, false, zeros, low_below, lows)
    moved_up(order, layers - 1 - depth, family, stretch, true, ones, high_below, highs)
    halves_joined(order, layers - 1 - depth, family, stretch, lows, highs, found)
  }

  found
}

fn move_up(edit sequence: Sequence, depth: Int, bit: Bool, edit found: List<Member>) {
  claim if succeeds { sequence.is_same_as(old sequence) }
  claim every store: Contents {
    if succeeds and (old sequence).holds(store) {
      is_moved_up(
        matrix.layer_at(store.codes, sequence.layer_count(), depth),
        bit,
        old found,
        found,
      )
    }
  }

  above = sequence.positions_above(depth, bit, found.map(member => member.at))
  for index, edit member in found { member.at = above[index] }
}

// Joins two lists that are each in order of position.
fn in_order(take low: List<Member>, take high: List<Member>) -> List<Member> {
  claim is_joined(old low, old high, result)

  if low.is_empty() { return high }
  if high.is_empty() { return low }

  var joined = List<Member>(), lows = 0, highs = 0
  joined.reserve(low.size + high.size)
  while lows < low.size and highs < high.size {
    invariant if are_apart(low, high) {
      are_in_order(joined) and every member in joined {
        (lows == low.size or member.at < low[lows].at)
          and (highs == high.size or member.at < high[highs].at)
      }
    }

    is_low = low[lows].at < high[highs].at
    joined.push(if is_low { low[lows] } else { high[highs] })
    lows += Int(is_low)
    highs += Int(not is_low)
  }

  joined.extend(low[lows..])
  joined.extend(high[highs..])
  joined
}

fn range_of(prefix: Code, shift: Int) -> Range {
  claim every code: Code {
    (result.first <= code <= result.last) == (code >> shift == prefix)
  }

  first = prefix << shift
  Range { first, last: first + (Int.max_value() >> (max_layers - shift)) }
}
