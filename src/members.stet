// Counts, locates and merges a family's paragraphs, its members. Positions here count from 0.
//
// A group is the paragraphs at `stretch` in the layer at `depth`, whose codes all start with the
// bits of `prefix`. So its codes lie in one range, and a family may have all of that or none. In
// each layer, only the groups that hold an end of one of the family's ranges are in doubt.
import ./family { Family, Overlap, Range }
import ./page { max_layers }
import ./sequence { Code, Sequence, Stretch }

pub data Member { at: Int, code: Code }

pub fn count(edit sequence: Sequence, family: Family, stretch: Stretch) -> Int {
  require not sequence.is_torn, stretch.to <= sequence.size()

  if family.lone_code() is some(code) { return sequence.count(code, stretch) }
  count_in_group(edit sequence, family, 0, 0, stretch)
}

// Returns the position of the member that has `skipped` others before it in the stretch.
pub fn find(edit sequence: Sequence, family: Family, skipped: Int, stretch: Stretch) -> Int? {
  require not sequence.is_torn, skipped >= 0, stretch.to <= sequence.size()

  if family.lone_code() is some(code) { return sequence.find(code, skipped, stretch) }
  if count(edit sequence, family, stretch) <= skipped { return none }

  // No layer keeps the members of different groups in order, so it halves the stretch instead.
  var from = stretch.from, to = stretch.to, left = skipped
  while to - from > 1 {
    middle = from + (to - from) / 2
    earlier = count(edit sequence, family, Stretch { from, to: middle })
    if left < earlier {
      to = middle
    } else {
      from = middle
      left -= earlier
    }
  }

  from
}

// Returns the members in a stretch, in order of position.
pub fn locate(edit sequence: Sequence, family: Family, stretch: Stretch) -> List<Member> {
  require not sequence.is_torn, stretch.to <= sequence.size()

  locate_in_group(edit sequence, family, 0, 0, stretch)
}

// Gives a code to each member in a stretch, and returns how many had another.
pub fn merge(edit sequence: Sequence, family: Family, code: Code, stretch: Stretch) -> Int {
  require not sequence.is_torn, stretch.to <= sequence.size()

  // Those that have the code are never visited. The others are all found before the first change,
  // so a failure leaves the sequence either as it was or torn.
  others = locate(edit sequence, family.without(code), stretch)
  for member in others { sequence.recode(member.at, code) }
  others.size
}

pub fn count_in_group(
  edit sequence: Sequence,
  family: Family,
  depth: Int,
  prefix: Code,
  stretch: Stretch,
) -> Int {
  if evident_count(family, prefix, sequence.layer_count() - depth, stretch) is some(known) {
    return known
  }

  (zeros, ones) = sequence.divide(depth, stretch)
  low = count_in_group(edit sequence, family, depth + 1, prefix * 2, zeros)
  high = count_in_group(edit sequence, family, depth + 1, prefix * 2 + 1, ones)
  low + high
}

// Returns how many members a group has, if that's clear without dividing it. Its codes have `shift`
// more bits after the prefix.
pub fn evident_count(family: Family, prefix: Code, shift: Int, stretch: Stretch) -> Int? {
  if stretch.size() == 0 { return 0 }
  match family.overlap(range_of(prefix, shift)) {
    :nothing => 0
    :partial => none
    :whole => stretch.size()
  }
}

// Returns a group's members, with their positions in its layer. It goes down to each of their
// topics, and carries just the members back up.
fn locate_in_group(
  edit sequence: Sequence,
  family: Family,
  depth: Int,
  prefix: Code,
  stretch: Stretch,
) -> List<Member> {
  if evident_count(family, prefix, sequence.layer_count() - depth, stretch) == 0 { return [] }
  if depth == sequence.layer_count() {
    return List.filled_by(stretch.size(), offset => Member {
      at: stretch.from + offset,
      code: prefix,
    })
  }

  (zeros, ones) = sequence.divide(depth, stretch)
  var low = locate_in_group(edit sequence, family, depth + 1, prefix * 2, zeros)
  var high = locate_in_group(edit sequence, family, depth + 1, prefix * 2 + 1, ones)
  move_up(edit sequence, depth, false, edit low)
  move_up(edit sequence, depth, true, edit high)
  in_order(low, high)
}

fn move_up(edit sequence: Sequence, depth: Int, bit: Bool, edit found: List<Member>) {
  above = sequence.positions_above(depth, bit, found.map(member => member.at))
  for index, edit member in found { member.at = above[index] }
}

// Joins two lists that are each in order of position.
fn in_order(take low: List<Member>, take high: List<Member>) -> List<Member> {
  if low.is_empty() { return high }
  if high.is_empty() { return low }

  var joined = List<Member>(), lows = 0, highs = 0
  joined.reserve(low.size + high.size)
  while lows < low.size and highs < high.size {
    is_low = low[lows].at < high[highs].at
    joined.push(if is_low { low[lows] } else { high[highs] })
    lows += Int(is_low)
    highs += Int(not is_low)
  }

  joined.extend(low[lows..])
  joined.extend(high[highs..])
  joined
}

fn range_of(prefix: Code, shift: Int) -> Range {
  first = prefix << shift
  Range { first, last: first + (Int.max_value() >> (max_layers - shift)) }
}
