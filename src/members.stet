// Queries about a family's paragraphs, which are its members. Positions here count from 0.
//
// A group is the paragraphs at `stretch` in the layer at `depth`, whose codes all start with the
// bits of `prefix`. So its codes lie in one range, and a family may have all of that or none. In
// each layer, only the groups that hold an end of one of the family's ranges are in doubt.
import ./family { Family, Overlap, Range }
import ./page { max_layers }
import ./sequence { Code, Sequence, Stretch }

pub fn count(edit sequence: Sequence, family: Family, stretch: Stretch) -> Int {
  require not sequence.is_torn, stretch.to <= sequence.size()

  if family.lone_code() is some(code) { return sequence.count(code, stretch) }
  count_in_group(edit sequence, family, 0, 0, stretch)
}

// Returns the position of the member that has `skipped` others before it in the stretch.
pub fn find(edit sequence: Sequence, family: Family, skipped: Int, stretch: Stretch) -> Int? {
  require not sequence.is_torn, skipped >= 0, stretch.to <= sequence.size()

  if family.lone_code() is some(code) { return sequence.find(code, skipped, stretch) }
  if count(edit sequence, family, stretch) <= skipped { return none }

  // No layer keeps the members of different groups in order, so it halves the stretch instead.
  var from = stretch.from, to = stretch.to, left = skipped
  while to - from > 1 {
    middle = from + (to - from) / 2
    earlier = count(edit sequence, family, Stretch { from, to: middle })
    if left < earlier {
      to = middle
    } else {
      from = middle
      left -= earlier
    }
  }

  from
}

pub fn count_in_group(
  edit sequence: Sequence,
  family: Family,
  depth: Int,
  prefix: Code,
  stretch: Stretch,
) -> Int {
  if evident_count(family, prefix, sequence.layer_count() - depth, stretch) is some(known) {
    return known
  }

  (zeros, ones) = sequence.divide(depth, stretch)
  low = count_in_group(edit sequence, family, depth + 1, prefix * 2, zeros)
  high = count_in_group(edit sequence, family, depth + 1, prefix * 2 + 1, ones)
  low + high
}

// Returns how many members a group has, if that's clear without dividing it. Its codes have `shift`
// more bits after the prefix.
pub fn evident_count(family: Family, prefix: Code, shift: Int, stretch: Stretch) -> Int? {
  if stretch.size() == 0 { return 0 }
  match family.overlap(range_of(prefix, shift)) {
    :nothing => 0
    :partial => none
    :whole => stretch.size()
  }
}

fn range_of(prefix: Code, shift: Int) -> Range {
  first = prefix << shift
  Range { first, last: first + (Int.max_value() >> (max_layers - shift)) }
}
