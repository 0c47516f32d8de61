// The groups that the layers divide a stretch into. A family's queries and the search for leaders
// both start with the whole stretch, and divide it a layer at a time.
part proofs/groups

import ./family { Range }
import ./matrix
import ./page { max_layers }
import ./sequence { Code, Contents, Sequence, Stretch, is_below, is_run }

// The paragraphs whose codes share their first `depth` bits. They're side by side, at `stretch` in
// the layer at that depth. `lowest` is the lowest code that has those bits.
pub data Group { depth: Int, lowest: Code, stretch: Stretch }

pub fn Group.whole(stretch: Stretch) -> Group { Group { depth: 0, lowest: 0, stretch } }

// Returns the codes that start with the group's bits, in a store that has this many layers.
pub fn Group.codes(self, layers: Int) -> Range {
  claim 0 <= layers - @depth <= 63
  claim result.first == @lowest and result.last == end_of(self, layers) - 1

  // The highest has a one in each bit that's left. Those ones are cut from the 63 of the largest
  // Int, since `(1 << bits_left) - 1` would overflow if all 63 were left.
  bits_left = layers - @depth
  Range { first: @lowest, last: @lowest + (Int.max_value() >> (max_layers - bits_left)) }
}

// Divides a group by its codes' next bit, and returns the half with the lower codes first.
pub fn halves(edit sequence: Sequence, group: Group) -> (Group, Group) {
  spec layers = (old sequence).layer_count()
  claim if succeeds {
    sequence.is_same_as(old sequence)
      and result.0.stretch.size() + result.1.stretch.size() == group.stretch.size()
      and are_ranges_of_halves(layers, group, result.0, result.1)
  }

  claim every store: Contents {
    if succeeds and (old sequence).holds(store) {
      are_halves(store.codes, layers, group, result.0, result.1)
    }
  }

  (zeros, ones) = sequence.divide(group.depth, group.stretch)
  depth = group.depth + 1
  middle = group.lowest + (1 << (sequence.layer_count() - depth))
  (
    Group { depth, lowest: group.lowest, stretch: zeros },
    Group { depth, lowest: middle, stretch: ones },
  )
}

// The first code after those that start with a group's bits.
pub spec fn end_of(group: Group, layers: Int) -> Int {
  shift = layers - group.depth
  group.lowest + if 0 <= shift <= 63 { 1 << shift } else { 0 }
}

pub spec fn covers(group: Group, layers: Int, code: Int) -> Bool {
  group.lowest <= code < end_of(group, layers)
}

// Whether the codes at a group's place in its layer all start with its bits.
pub spec fn is_in_layer(codes: [Int], layers: Int, group: Group) -> Bool {
  shift = layers - group.depth
  0 <= shift <= 63
    and is_lowest(group.lowest, shift)
    and is_run(codes, layers, group.depth, group.lowest >> shift, group.stretch)
}

// Whether a code's last `shift` bits are zeros.
pub spec fn is_lowest(code: Int, shift: Int) -> Bool {
  shift >= 0 and (code >> shift) << shift == code
}

pub spec fn are_ranges_of_halves(layers: Int, group: Group, low: Group, high: Group) -> Bool {
  low.depth == group.depth + 1
    and high.depth == low.depth
    and low.lowest == group.lowest
    and high.lowest == end_of(low, layers)
    and end_of(high, layers) == end_of(group, layers)
    and high.lowest - low.lowest == end_of(high, layers) - high.lowest
}

pub spec fn are_halves(codes: [Int], layers: Int, group: Group, low: Group, high: Group) -> Bool {
  bits = matrix.layer_at(codes, layers, group.depth)
  group.depth < layers
    and high.lowest == group.lowest + (1 << (layers - group.depth - 1))
    and are_ranges_of_halves(layers, group, low, high)
    and is_below(bits, false, group.stretch, low.stretch)
    and is_below(bits, true, group.stretch, high.stretch)
}
