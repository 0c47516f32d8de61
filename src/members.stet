// Counts, locates and merges a family's paragraphs, its members. Positions here count from 0.
//
// A group's codes lie in one range, and a family may have all of that or none. So in each layer,
// only the groups that hold an end of one of the family's ranges are in doubt.
part proofs/members

import ./family { Family, ends_in_halves }
import ./groups { Group, are_halves, covers, end_of, is_in_layer }
import ./layer
import ./matrix { below, bit_at, bits_at, having, ones_last, order_at }
import ./page { max_layers }
import ./plain { is_member_at, member_count }
import ./sequence { Code, Contents, Sequence, Stretch, are_above, is_below, is_half_of_run }

pub data Member { at: Int, code: Code }

// Whether these are all of a stretch's members, each with its code, in order of position.
pub spec fn are_members(found: [Member], codes: [Int], family: Family, stretch: Stretch) -> Bool {
  stretch.to <= codes.size
    and found.size == member_count(codes[stretch.from..stretch.to], family)
    and are_some_members(found, codes, family, stretch)
}

spec fn are_some_members(found: [Member], codes: [Int], family: Family, stretch: Stretch) -> Bool {
  are_in_order(found) and every member in found {
    stretch.from <= member.at < stretch.to
      and codes.get(member.at) == member.code
      and family.has(member.code)
  }
}

spec fn are_in_order(found: [Member]) -> Bool {
  every later in 0..found.size {
    every earlier in 0..later { found[earlier].at < found[later].at }
  }
}

pub fn count(edit sequence: Sequence, family: Family, stretch: Stretch) -> Int {
  require not sequence.is_torn, stretch.to <= sequence.size()
  claim if succeeds { sequence.is_same_as(old sequence) }
  claim every store: Contents {
    if succeeds and (old sequence).holds(store) {
      result == member_count(store.codes[stretch.from..stretch.to], family)
    }
  }

  // Its work is limited by the number of ranges, whatever their width, the stretch or the answer.
  claim layer.tally_before.calls.size <= 4 * (old sequence).layer_count() * family.range_count()
  claim if family.is_lone() {
    layer.tally_before.calls.size <= 2 * (old sequence).layer_count()
  }

  if family.lone_code() is some(code) { return sequence.count(code, stretch) }
  count_in_group(edit sequence, family, Group.whole(stretch))
}

// Returns the position of the member that has `skipped` others before it in the stretch.
pub fn find(edit sequence: Sequence, family: Family, skipped: Int, stretch: Stretch) -> Int? {
  require not sequence.is_torn, skipped >= 0, stretch.to <= sequence.size()
  claim if succeeds { sequence.is_same_as(old sequence) }
  claim every store: Contents {
    if succeeds and (old sequence).holds(store) {
      codes = store.codes[stretch.from..stretch.to]
      match result {
        some(at) => is_member_at(codes, family, skipped, at - stretch.from)
        none => member_count(codes, family) <= skipped
      }
    }
  }

  claim if family.is_lone() {
    layer.tally_before.calls.size <= 2 * (old sequence).layer_count()
      and layer.find.calls.size <= (old sequence).layer_count()
  }

  if family.lone_code() is some(code) { return sequence.find(code, skipped, stretch) }
  if count(edit sequence, family, stretch) <= skipped { return none }

  // No layer keeps the members of different groups in order, so it halves the stretch instead.
  var from = stretch.from, to = stretch.to, left = skipped
  while to - from > 1 {
    invariant sequence.is_same_as(old sequence) and stretch.from <= from <= to <= stretch.to
    invariant every store: Contents {
      if (old sequence).holds(store) {
        0 <= left < member_count(store.codes[from..to], family)
          and member_count(store.codes[stretch.from..from], family) + left == skipped
      }
    }

    middle = from + (to - from) / 2
    earlier = count(edit sequence, family, Stretch { from, to: middle })
    if left < earlier {
      to = middle
    } else {
      from = middle
      left -= earlier
    }
  }

  from
}

// Returns the members in a stretch, in order of position.
pub fn locate(edit sequence: Sequence, family: Family, stretch: Stretch) -> List<Member> {
  require not sequence.is_torn, stretch.to <= sequence.size()
  claim if succeeds { sequence.is_same_as(old sequence) }
  claim every store: Contents {
    if succeeds and (old sequence).holds(store) {
      are_members(result, store.codes, family, stretch)
    }
  }

  locate_in_group(edit sequence, family, Group.whole(stretch))
}

// Gives a code to each member in a stretch, and returns how many had another.
pub fn merge(edit sequence: Sequence, family: Family, code: Code, stretch: Stretch) -> Int {
  require not sequence.is_torn, stretch.to <= sequence.size()
  claim if succeeds { not sequence.is_torn }

  // It only recodes members of the stretch that had another code, and each of them just once.
  claim before Sequence.recode(_, at, given) {
    given == code and every store: Contents {
      if (old sequence).holds(store) {
        stretch.from <= at < stretch.to and family.has(store.codes[at]) and store.codes[at] != code
      }
    }
  }

  claim before Sequence.recode(_, at, _) {
    every store: Contents {
      if (old sequence).holds(store) {
        every Sequence.recode(_, earlier, _) returned _ { earlier < at }
      }
    }
  }

  // It leaves none of them out, and says how many there were.
  claim if succeeds { result == Sequence.recode.calls.size }
  claim every store: Contents {
    if succeeds and (old sequence).holds(store) {
      result == store.codes[stretch.from..stretch.to].count(had => family.has(had) and had != code)
    }
  }

  claim if succeeds and result == 0 { sequence.is_same_as(old sequence) }

  // Those that have the code are never visited. The others are all found before the first change,
  // so a failure leaves the sequence either as it was or torn.
  others = locate(edit sequence, family.without(code), stretch)
  for member in others { sequence.recode(member.at, code) }
  others.size
}

// How many of the paragraphs at a group's place in its layer are members.
pub spec fn members_in(codes: [Int], layers: Int, family: Family, group: Group) -> Int {
  require group.stretch.to <= codes.size

  member_count(order_at(codes, layers, group.depth)[group.stretch.from..group.stretch.to], family)
}

pub fn count_in_group(edit sequence: Sequence, family: Family, group: Group) -> Int {
  require 0 <= group.depth <= sequence.layer_count() <= max_layers

  spec layers = (old sequence).layer_count()
  claim layer.tally_before.calls.size
    <= 2 * (layers - group.depth) * family.ends_between(group.lowest, end_of(group, layers))
  claim if family.is_everything() { Sequence.divide never called }
  claim if succeeds { sequence.is_same_as(old sequence) }
  claim every store: Contents {
    if succeeds and (old sequence).holds(store) and is_in_layer(store.codes, layers, group) {
      result == members_in(store.codes, layers, family, group)
    }
  }

  if evident_count(family, group, sequence.layer_count()) is some(known) { return known }

  (low, high) = groups.halves(edit sequence, group)
  proof ends_in_halves(family, low.lowest, high.lowest, end_of(high, layers))
  prove every store: Contents {
    if (old sequence).holds(store) and is_in_layer(store.codes, layers, group) {
      are_members_shared(store.codes, layers, family, group, low, high)
    }
  } by {
    halves_share_members(store.codes, layers, family, group, low, high)
  }

  lows = count_in_group(edit sequence, family, low)
  highs = count_in_group(edit sequence, family, high)
  lows + highs
}

// Returns how many members a group has, if that's clear without dividing it.
pub fn evident_count(family: Family, group: Group, layers: Int) -> Int? {
  claim if family.is_everything() { result is not none }
  claim if result is none {
    0 <= layers - group.depth <= 63 and family.ends_between(group.lowest, end_of(group, layers)) > 0
  }

  claim if result is some(known) { is_evident(family, group, layers, known) }

  if group.stretch.size() == 0 { return 0 }
  match family.overlap(group.codes(layers)) {
    :nothing => 0
    :partial => none
    :whole => group.stretch.size()
  }
}

// Returns a group's members, with their positions in its layer. It goes down to each of their
// topics, and carries just the members back up.
fn locate_in_group(edit sequence: Sequence, family: Family, group: Group) -> List<Member> {
  require 0 <= group.depth <= sequence.layer_count()

  // It never divides an empty group.
  spec layers = (old sequence).layer_count()
  spec shift = layers - group.depth
  claim layer.tally_before.calls.size <= 2 * shift * group.stretch.size()
  claim if succeeds { sequence.is_same_as(old sequence) }
  claim every store: Contents {
    if succeeds and (old sequence).holds(store) and is_in_layer(store.codes, layers, group) {
      are_members(result, order_at(store.codes, layers, group.depth), family, group.stretch)
    }
  }

  if evident_count(family, group, sequence.layer_count()) == 0 {
    prove every store: Contents {
      if is_in_layer(store.codes, layers, group) {
        members_in(store.codes, layers, family, group) == 0
      }
    } by {
      evident_is_right(store.codes, layers, family, group, 0)
    }

    return []
  }

  if group.depth == sequence.layer_count() {
    return List.filled_by(group.stretch.size(), offset => Member {
      at: group.stretch.from + offset,
      code: group.lowest,
    })
  }

  (low, high) = groups.halves(edit sequence, group)
  prove every store: Contents {
    if (old sequence).holds(store) and is_in_layer(store.codes, layers, group) {
      are_members_shared(store.codes, layers, family, group, low, high)
    }
  } by {
    halves_share_members(store.codes, layers, family, group, low, high)
  }

  proof work_of_halves(shift, low.stretch.size(), high.stretch.size(), group.stretch.size())
  var lows = locate_in_group(edit sequence, family, low)
  var highs = locate_in_group(edit sequence, family, high)
  spec (lows_below, highs_below) = (lows, highs)
  move_up(edit sequence, group.depth, false, edit lows)
  move_up(edit sequence, group.depth, true, edit highs)
  spec (lows_above, highs_above) = (lows, highs)
  found = in_order(lows, highs)
  prove every store: Contents {
    if (old sequence).holds(store) and is_in_layer(store.codes, layers, group) {
      are_members(found, order_at(store.codes, layers, group.depth), family, group.stretch)
    }
  } by {
    order = order_at(store.codes, layers, group.depth)
    moved_up(order, shift - 1, family, group.stretch, false, low.stretch, lows_below, lows_above)
    moved_up(order, shift - 1, family, group.stretch, true, high.stretch, highs_below, highs_above)
    halves_joined(order, shift - 1, family, group.stretch, lows_above, highs_above, found)
  }

  found
}

fn move_up(edit sequence: Sequence, depth: Int, bit: Bool, edit found: List<Member>) {
  claim if succeeds { sequence.is_same_as(old sequence) }
  claim every store: Contents {
    if succeeds and (old sequence).holds(store) {
      is_moved_up(
        matrix.layer_at(store.codes, sequence.layer_count(), depth),
        bit,
        old found,
        found,
      )
    }
  }

  above = sequence.positions_above(depth, bit, found.map(member => member.at))
  for index, edit member in found { member.at = above[index] }
}

// Joins two lists that are each in order of position.
fn in_order(take low: List<Member>, take high: List<Member>) -> List<Member> {
  claim is_joined(old low, old high, result)

  if low.is_empty() { return high }
  if high.is_empty() { return low }

  var joined = List<Member>(), lows = 0, highs = 0
  joined.reserve(low.size + high.size)
  while lows < low.size and highs < high.size {
    invariant if are_apart(low, high) {
      are_in_order(joined) and every member in joined {
        (lows == low.size or member.at < low[lows].at)
          and (highs == high.size or member.at < high[highs].at)
      }
    }

    is_low = low[lows].at < high[highs].at
    joined.push(if is_low { low[lows] } else { high[highs] })
    lows += Int(is_low)
    highs += Int(not is_low)
  }

  joined.extend(low[lows..])
  joined.extend(high[highs..])
  joined
}
