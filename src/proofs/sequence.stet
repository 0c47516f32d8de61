// Why following a code's bits through the layers counts it and finds it.
part of sequence

pub spec fn are_codes(codes: [Int], layers: Int) -> Bool {
  1 <= layers <= max_layers and every code in codes { code >= 0 and code >> layers == 0 }
}

// Whether `position_below` gives the right answers for this root and the bits that `before` counts.
spec fn leads_below(bits: [Bool], root: Link, before: Tally) -> Bool {
  0 <= before.size <= bits.size
    and below(bits, false, before.size) == before.size - before.ones
    and below(bits, true, before.size) == root.tally.size - root.tally.ones + before.ones
}

proof fn tallies_lead_below(bits: [Bool], root: Link, before: Tally) {
  about leads_below(bits, root, before)
  claim if is_tally_of(root.tally, bits)
      and 0 <= before.size <= bits.size
      and is_tally_of(before, bits[..before.size]) {
    leads_below(bits, root, before)
  }

  plain.zeros_are_the_rest(bits)
}

proof fn ranks_lead_above(
  bits: [Bool],
  root: Link,
  bit: Bool,
  positions: [Int],
  ranks: [Int],
  above: [Int],
) {
  spec start = if bit { root.tally.size - root.tally.ones } else { 0 }
  claim if is_tally_of(root.tally, bits)
      and ranks.size == positions.size
      and (every index, rank in ranks { rank == positions[index] - start })
      and (not plain.are_ranks(ranks, bits.count_of(bit))
        or plain.are_appearances(bits, bit, ranks, above)) {
    are_above(bits, bit, positions, above)
  }

  plain.zeros_are_the_rest(bits)
}

pub proof fn first_group(codes: [Int], layers: Int, stretch: Stretch) {
  claim if are_codes(codes, layers) and stretch.to <= codes.size {
    is_group(codes, layers, stretch, 0, 0, stretch)
  }
}

pub proof fn next_group(
  codes: [Int],
  layers: Int,
  stretch: Stretch,
  depth: Int,
  prefix: Int,
  place: Stretch,
  bit: Bool,
  next: Stretch,
) {
  spec is_step = is_group(codes, layers, stretch, depth, prefix, place)
    and depth < layers
    and is_below(layer_at(codes, layers, depth), bit, place, next)
  claim if is_step {
    is_group(codes, layers, stretch, depth + 1, 2 * prefix + Int(bit), next)
  }

  if is_step {
    shift = layers - 1 - depth
    matrix.stretch_below(order_at(codes, layers, depth), shift, bit, place.from, place.to)
    matrix.longer_prefix(codes[stretch.from..stretch.to], prefix, shift, bit)
  }
}

// Whether `rest` is the group at `depth` that has the code's appearances in a stretch, and comes
// after all of its earlier ones.
spec fn is_narrowed(
  codes: [Int],
  layers: Int,
  depth: Int,
  code: Int,
  stretch: Stretch,
  rest: Stretch,
) -> Bool {
  0 <= depth <= layers
    and is_group(codes, layers, stretch, depth, code >> (layers - depth), rest)
    and order_at(codes, layers, depth)[..rest.from].count_of(code)
      == codes[..stretch.from].count_of(code)
}

proof fn too_long(codes: [Int], layers: Int, code: Int, stretch: Stretch) {
  claim if are_codes(codes, layers) and code >> layers != 0 and stretch.to <= codes.size {
    codes[stretch.from..stretch.to].count_of(code) == 0
  }
}

proof fn narrowed_at_top(codes: [Int], layers: Int, code: Int, stretch: Stretch) {
  claim if are_codes(codes, layers) and code >> layers == 0 and stretch.to <= codes.size {
    is_narrowed(codes, layers, 0, code, stretch, stretch)
  }
}

proof fn narrowed_further(
  codes: [Int],
  layers: Int,
  depth: Int,
  code: Code,
  stretch: Stretch,
  wider: Stretch,
  rest: Stretch,
) {
  spec shift = layers - 1 - depth
  spec is_step = is_narrowed(codes, layers, depth, code, stretch, wider)
    and depth < layers
    and is_below(layer_at(codes, layers, depth), bit_at(code, shift), wider, rest)
  claim if is_step { is_narrowed(codes, layers, depth + 1, code, stretch, rest) }

  if is_step {
    next_group(codes, layers, stretch, depth, code >> (shift + 1), wider, bit_at(code, shift), rest)
    matrix.one_more_bit(code, shift)
    matrix.count_below(order_at(codes, layers, depth), shift, code, wider.from)
  }
}

proof fn narrowed_size(
  codes: [Int],
  layers: Int,
  depth: Int,
  code: Int,
  stretch: Stretch,
  rest: Stretch,
) {
  about is_narrowed(codes, layers, depth, code, stretch, rest)
  claim if is_narrowed(codes, layers, depth, code, stretch, rest)
      and (depth == layers or rest.from == rest.to) {
    rest.to - rest.from == codes[stretch.from..stretch.to].count_of(code)
  }
}

// Whether `at` is where the layer at `depth` has the appearance that a find is after.
spec fn is_sought(
  codes: [Int],
  layers: Int,
  depth: Int,
  code: Int,
  skipped: Int,
  stretch: Stretch,
  at: Int,
) -> Bool {
  stretch.to <= codes.size
    and is_appearance(
      order_at(codes, layers, depth),
      code,
      codes[..stretch.from].count_of(code) + skipped,
      at,
    )
}

proof fn sought_at_bottom(
  codes: [Int],
  layers: Int,
  code: Int,
  skipped: Int,
  stretch: Stretch,
  rest: Stretch,
) {
  spec is_found =
    is_narrowed(codes, layers, layers, code, stretch, rest) and 0 <= skipped < rest.to - rest.from
  claim if is_found {
    is_sought(codes, layers, layers, code, skipped, stretch, rest.from + skipped)
  }

  if is_found {
    order = order_at(codes, layers, layers)
    run = order[rest.from..rest.to]
    plain.count_of_run(run[..skipped], code)
  }
}

proof fn sought_above(
  codes: [Int],
  layers: Int,
  depth: Int,
  code: Int,
  skipped: Int,
  stretch: Stretch,
  root: Link,
  next: Int,
  at: Int,
) {
  spec bits = layer_at(codes, layers, depth)
  spec bit = bit_at(code, layers - 1 - depth)
  spec is_step = depth >= 0
    and is_sought(codes, layers, depth + 1, code, skipped, stretch, next)
    and is_tally_of(root.tally, bits)
    and is_appearance(bits, bit, next - if bit { root.tally.size - root.tally.ones } else { 0 }, at)
  claim if is_step { is_sought(codes, layers, depth, code, skipped, stretch, at) }

  if is_step {
    plain.zeros_are_the_rest(bits)
    matrix.appearance_above(
      order_at(codes, layers, depth),
      layers - 1 - depth,
      code,
      codes[..stretch.from].count_of(code) + skipped,
      next,
      at,
    )
  }
}

proof fn sought_at_top(
  codes: [Int],
  layers: Int,
  code: Int,
  skipped: Int,
  stretch: Stretch,
  at: Int,
) {
  spec is_found = is_sought(codes, layers, 0, code, skipped, stretch, at)
    and 0 <= skipped < codes[stretch.from..stretch.to].count_of(code)
  claim if is_found {
    is_appearance(codes[stretch.from..stretch.to], code, skipped, at - stretch.from)
  }

  if is_found {
    plain.appearance_in_stretch(codes, code, skipped, stretch.from, stretch.to, at)
  }
}

// Whether all the codes in a stretch of the layer at `depth` start with `prefix`.
pub spec fn is_run(codes: [Int], layers: Int, depth: Int, prefix: Int, stretch: Stretch) -> Bool {
  0 <= depth <= layers <= max_layers
    and stretch.to <= codes.size
    and every code in order_at(codes, layers, depth)[stretch.from..stretch.to] {
      code >= 0 and code >> (layers - depth) == prefix
    }
}

pub spec fn is_half_of_run(
  codes: [Int],
  layers: Int,
  depth: Int,
  prefix: Int,
  stretch: Stretch,
  bit: Bool,
  half: Stretch,
) -> Bool {
  stretch.to <= codes.size
    and is_run(codes, layers, depth + 1, 2 * prefix + Int(bit), half)
    and order_at(codes, layers, depth + 1)[half.from..half.to]
      == having(order_at(codes, layers, depth)[stretch.from..stretch.to], layers - 1 - depth, bit)
}

pub proof fn half_of_run(
  codes: [Int],
  layers: Int,
  depth: Int,
  prefix: Int,
  stretch: Stretch,
  bit: Bool,
  half: Stretch,
) {
  about is_half_of_run(codes, layers, depth, prefix, stretch, bit, half)
  spec is_step = is_run(codes, layers, depth, prefix, stretch)
    and depth < layers
    and is_below(layer_at(codes, layers, depth), bit, stretch, half)
  claim if is_step {
    is_half_of_run(codes, layers, depth, prefix, stretch, bit, half)
  }

  if is_step {
    shift = layers - 1 - depth
    order = order_at(codes, layers, depth)
    matrix.stretch_below(order, shift, bit, stretch.from, stretch.to)
    prove every code in having(order[stretch.from..stretch.to], shift, bit) {
      code >= 0 and code >> shift == 2 * prefix + Int(bit)
    } by {
      matrix.one_more_bit(code, shift)
    }
  }
}

spec fn is_divided(codes: [Int], shift: Int, bits: [Bool], low: [Int], high: [Int]) -> Bool {
  bits == matrix.bits_at(codes, shift)
    and low == having(codes, shift, false)
    and high == having(codes, shift, true)
}

proof fn divided_codes_interleave(codes: [Int], shift: Int, bits: [Bool], low: [Int], high: [Int]) {
  about is_divided(codes, shift, bits, low, high)
  claim if is_divided(codes, shift, bits, low, high) {
    matrix.interleaved(bits, low, high) == codes
  }

  matrix.halves_interleave(codes, shift)
}

// Whether two lists differ by just one code, which is at `at` in the order of the layer at `depth`.
spec fn is_edited_at(
  shorter: [Int],
  longer: [Int],
  layers: Int,
  depth: Int,
  code: Int,
  at: Int,
) -> Bool {
  is_one_more(order_at(shorter, layers, depth), at, code, order_at(longer, layers, depth))
}

proof fn edited_bits(shorter: [Int], longer: [Int], layers: Int, depth: Int, code: Int, at: Int) {
  about is_edited_at(shorter, longer, layers, depth, code, at)
  spec (few, more) = (layer_at(shorter, layers, depth), layer_at(longer, layers, depth))
  spec bit = bit_at(code, layers - 1 - depth)
  claim if is_edited_at(shorter, longer, layers, depth, code, at) {
    is_one_more(few, at, bit, more)
      and more.without(at) == few
      and more[..at] == few[..at]
      and more[at] == bit
  }
}

// The root may be that of either list, since a one is only placed after the zeros, which are the
// same.
proof fn edited_below(
  shorter: [Int],
  longer: [Int],
  layers: Int,
  depth: Int,
  code: Int,
  at: Int,
  root: Link,
  before: Tally,
  next: Int,
) {
  spec (few, more) = (layer_at(shorter, layers, depth), layer_at(longer, layers, depth))
  spec is_step = depth >= 0
    and is_edited_at(shorter, longer, layers, depth, code, at)
    and is_tally_of(before, few[..at])
    and (is_tally_of(root.tally, few) or is_tally_of(root.tally, more))
    and next
      == if bit_at(code, layers - 1 - depth) {
        root.tally.size - root.tally.ones + before.ones
      } else {
        before.size - before.ones
      }

  claim if is_step { is_edited_at(shorter, longer, layers, depth + 1, code, next) }

  if is_step {
    matrix.insert_below(
      order_at(shorter, layers, depth),
      at,
      code,
      order_at(longer, layers, depth),
      layers - 1 - depth,
    )
    plain.zeros_are_the_rest(few)
  }
}

proof fn filtered_by_bit(codes: [Code], shift: Int) {
  require 0 <= shift < max_layers
  decreases codes.size
  claim codes.filter(code => has_bit(code, shift)) == having(codes, shift, true)
  claim codes.filter(code => not has_bit(code, shift)) == having(codes, shift, false)

  if codes.size > 0 { filtered_by_bit(codes[..codes.size - 1], shift) }
}
