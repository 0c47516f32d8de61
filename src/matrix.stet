// The layers of a plain list of codes, and why counts in one layer lead to the right place in the
// next. This is only for proofs, and knows nothing of pages.
import ./plain { is_appearance, is_one_more }

pub spec fn bit_at(code: Int, shift: Int) -> Bool { shift >= 0 and (code >> shift) % 2 == 1 }

pub spec fn bits_at(codes: [Int], shift: Int) -> [Bool] {
  claim result.size == codes.size

  codes.map(code => bit_at(code, shift))
}

pub spec fn having(codes: [Int], shift: Int, bit: Bool) -> [Int] {
  codes.filter(code => bit_at(code, shift) == bit)
}

// One layer's codes in the order of the next.
pub spec fn ones_last(codes: [Int], shift: Int) -> [Int] {
  opaque

  claim result.size == codes.size by { sizes_of_halves(codes, shift) }

  having(codes, shift, false) + having(codes, shift, true)
}

// The codes in the order of the layer at `depth`, of `layers` in all.
pub spec fn order_at(codes: [Int], layers: Int, depth: Int) -> [Int] {
  decreases depth
  claim result.size == codes.size

  if depth <= 0 {
    codes
  } else {
    ones_last(order_at(codes, layers, depth - 1), layers - depth)
  }
}

pub spec fn layer_at(codes: [Int], layers: Int, depth: Int) -> [Bool] {
  claim result.size == codes.size

  bits_at(order_at(codes, layers, depth), layers - 1 - depth)
}

// Where position `at` of a layer leads in the next, for the codes that have `bit`.
pub spec fn below(bits: [Bool], bit: Bool, at: Int) -> Int {
  require 0 <= at <= bits.size

  (if bit { bits.count_of(false) } else { 0 }) + bits[..at].count_of(bit)
}

// The codes that are `prefix` once their lowest `shift` bits are dropped.
pub spec fn starting_with(codes: [Int], prefix: Int, shift: Int) -> [Int] {
  require shift >= 0

  codes.filter(code => code >> shift == prefix)
}

proof fn sizes_of_halves(codes: [Int], shift: Int) {
  claim having(codes, shift, true).size == bits_at(codes, shift).count_of(true)
  claim having(codes, shift, false).size == bits_at(codes, shift).count_of(false)
  claim having(codes, shift, true).size + having(codes, shift, false).size == codes.size
}

// The step from one layer to the next: two counts lead to just those codes of a stretch that have a
// bit, in the order that they had.
pub proof fn stretch_below(codes: [Int], shift: Int, bit: Bool, from: Int, to: Int) {
  require 0 <= from <= to <= codes.size

  spec bits = bits_at(codes, shift)
  claim 0 <= below(bits, bit, from) <= below(bits, bit, to) <= codes.size
  claim ones_last(codes, shift)[below(bits, bit, from)..below(bits, bit, to)]
    == having(codes[from..to], shift, bit)

  prove codes == codes[..from] + codes[from..to] + codes[to..]
  prove codes[..to] == codes[..from] + codes[from..to]
  prove bits[..from] == bits_at(codes[..from], shift) and bits[..to] == bits_at(codes[..to], shift)
  sizes_of_halves(codes, shift)
  sizes_of_halves(codes[..from], shift)
  sizes_of_halves(codes[..to], shift)
}

// The appearances of one code stay in their order.
pub proof fn count_below(codes: [Int], shift: Int, code: Int, at: Int) {
  require 0 <= at <= codes.size

  spec next = below(bits_at(codes, shift), bit_at(code, shift), at)
  claim 0 <= next <= codes.size
  claim ones_last(codes, shift)[..next].count_of(code) == codes[..at].count_of(code)

  bit = bit_at(code, shift)
  stretch_below(codes, shift, bit, 0, at)
  sizes_of_halves(codes, shift)
}

// The step back up: an appearance of a code in the next layer comes from the bit that's found.
pub proof fn appearance_above(
  codes: [Int],
  shift: Int,
  code: Int,
  skipped: Int,
  next: Int,
  at: Int,
) {
  spec bits = bits_at(codes, shift)
  spec bit = bit_at(code, shift)

  require is_appearance(ones_last(codes, shift), code, skipped, next)
  require is_appearance(bits, bit, next - below(bits, bit, 0), at)

  claim is_appearance(codes, code, skipped, at)

  count_below(codes, shift, code, at)
  stretch_below(codes, shift, bit, at, at + 1)
}

pub proof fn one_more_bit(code: Int, shift: Int) {
  require code >= 0, 0 <= shift < 63
  claim code >> shift == 2 * (code >> (shift + 1)) + Int(bit_at(code, shift))
}

// Dividing a group by its next bit gives the group that has a longer prefix.
pub proof fn longer_prefix(codes: [Int], prefix: Int, shift: Int, bit: Bool) {
  require 0 <= shift < 63, every code in codes { code >= 0 }
  decreases codes.size
  claim having(starting_with(codes, prefix, shift + 1), shift, bit)
    == starting_with(codes, 2 * prefix + Int(bit), shift)

  if codes.size > 0 {
    longer_prefix(codes[..codes.size - 1], prefix, shift, bit)
    one_more_bit(codes[codes.size - 1], shift)
  }
}

pub proof fn size_of_group(codes: [Int], code: Int, shift: Int) {
  require shift >= 0
  claim codes.count_of(code) <= starting_with(codes, code >> shift, shift).size
  claim codes.count_of(code) == starting_with(codes, code, 0).size
}

pub spec fn interleaved(bits: [Bool], low: [Int], high: [Int]) -> [Int] {
  claim result.size == bits.size

  range_list(0, bits.size).map(at => {
    highs = bits[..at].count_of(true)
    (if bits[at] { high.get(highs) } else { low.get(at - highs) }) else 0
  })
}

// A code's bit and the count before it lead to that code in the next layer.
pub proof fn item_below(codes: [Int], shift: Int, at: Int) {
  require 0 <= at < codes.size

  spec bit = bit_at(codes[at], shift)
  claim having(codes, shift, bit).get(bits_at(codes, shift)[..at].count_of(bit)) == codes[at]

  prove codes == codes[..at] + [codes[at]] + codes[at + 1..]
  prove bits_at(codes, shift)[..at] == bits_at(codes[..at], shift)
}

pub proof fn halves_interleave(codes: [Int], shift: Int) {
  spec joined =
    interleaved(bits_at(codes, shift), having(codes, shift, false), having(codes, shift, true))
  claim joined == codes

  prove every at in 0..codes.size { joined[at] == codes[at] } by {
    item_below(codes, shift, at)
    plain.zeros_are_the_rest(bits_at(codes, shift)[..at])
  }
}

// The step of an edit: a code that's put in one layer's order goes where its count leads in the
// next.
pub proof fn insert_below(shorter: [Int], at: Int, code: Int, longer: [Int], shift: Int) {
  require is_one_more(shorter, at, code, longer)

  spec bit = bit_at(code, shift)
  claim is_one_more(bits_at(shorter, shift), at, bit, bits_at(longer, shift))
  claim is_one_more(
    ones_last(shorter, shift),
    below(bits_at(shorter, shift), bit, at),
    code,
    ones_last(longer, shift),
  )

  (front, back) = (having(shorter[..at], shift, bit), having(shorter[at..], shift, bit))
  prove shorter == shorter[..at] + shorter[at..]
  prove having(shorter, shift, bit) == front + back
  prove having(longer, shift, bit) == front + [code] + back
  prove having(longer, shift, not bit) == having(shorter, shift, not bit)
  prove bits_at(shorter, shift)[..at] == bits_at(shorter[..at], shift)
  sizes_of_halves(shorter, shift)
  sizes_of_halves(shorter[..at], shift)
  unfold ones_last(shorter, shift)
  unfold ones_last(longer, shift)
}

// A layer of zeros on top of the layers of some codes gives the layers that one more bit would.
pub proof fn zeros_on_top(codes: [Int], layers: Int, depth: Int) {
  require 0 <= depth < layers, every code in codes { code >> layers == 0 }
  decreases depth
  claim every bit in layer_at(codes, layers + 1, 0) { not bit }
  claim order_at(codes, layers + 1, depth + 1) == order_at(codes, layers, depth)
  claim layer_at(codes, layers + 1, depth + 1) == layer_at(codes, layers, depth)

  if depth > 0 { zeros_on_top(codes, layers, depth - 1) }
}
