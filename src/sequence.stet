// The sequence of topic codes, as a wavelet tree. Positions here count from 0.
//
// The first layer has the highest bit of every code, which divides the topics in half. Each later
// layer has the next bit, with the paragraphs reordered: those with a zero in the layer above come
// first, then those with a one, each in the order that they had. (This layout of the tree is known
// as a wavelet matrix.) So the paragraphs of a stretch whose codes begin with the same bits are
// next to each other in the layer below those bits, and two counts in each layer lead to them.
part proofs/sequence

import ./branch { Link, Tally }
import ./layer { is_layer, is_tally_of }
import ./matrix { below, bit_at, having, layer_at, order_at, starting_with }
import ./page { Capacity, Damage, Page, max_layers }
import ./pager { Access, Committed, Pager, has_only_read, reads_from, usual_cache_size }
import ./plain { is_appearance, is_one_more, is_rising, with_inserted }

pub type Code = Int where it >= 0

// The positions `from..to`.
pub data Stretch { from: Int, to: Int } where 0 <= from <= to

pub fn Stretch.size(self) -> Int { @to - @from }

// An edit that fails partway, as when a page can't be read, leaves the sequence torn: in memory,
// some layers have the edit and others don't. Then it can only be dropped, and opened again.
pub type Sequence { pager: Pager, pub readonly is_torn: Bool = false }

// The claims about a query cover any pages that agree with those that it reads, and any plain list
// of codes whose layers those pages hold.
pub data Contents { pages: List<Page>, codes: List<Int> }

pub spec fn Sequence.holds(self, store: Contents) -> Bool {
  reads_from(@pager, store.pages) and is_store(store.pages, @pager.header.roots, store.codes)
}

pub spec fn is_store(pages: [Page], roots: [Link], codes: [Int]) -> Bool {
  1 <= roots.size <= max_layers
    and (every code in codes { code >= 0 and code >> roots.size == 0 })
    and every depth, root in roots { is_layer(pages, root, layer_at(codes, roots.size, depth)) }
}

pub spec fn Sequence.is_same_as(self, start: Sequence) -> Bool {
  has_only_read(start.pager, @pager) and @is_torn == start.is_torn
}

// Whether `next` is where the paragraphs of a stretch that have `bit` go in the next layer.
pub spec fn is_below(bits: [Bool], bit: Bool, stretch: Stretch, next: Stretch) -> Bool {
  stretch.to <= bits.size
    and next.from == below(bits, bit, stretch.from)
    and next.to == below(bits, bit, stretch.to)
}

// Whether each of `above` has `bit`, and leads to its own one of `positions` in the next layer.
// That only holds if those rise, and lie where such bits go.
pub spec fn are_above(bits: [Bool], bit: Bool, positions: [Int], above: [Int]) -> Bool {
  (start, end) = (below(bits, bit, 0), below(bits, bit, bits.size))
  not (is_rising(positions) and every next in positions { start <= next < end })
    or (above.size == positions.size
      and every index, at in above { is_appearance(bits, bit, positions[index] - start, at) })
}

// Whether `place`, in the layer at `depth`, has just those codes of a stretch that start with
// `prefix`.
pub spec fn is_group(
  codes: [Int],
  layers: Int,
  stretch: Stretch,
  depth: Int,
  prefix: Int,
  place: Stretch,
) -> Bool {
  0 <= depth <= layers <= max_layers
    and stretch.to <= codes.size
    and place.to <= codes.size
    and (every code in codes { code >= 0 })
    and order_at(codes, layers, depth)[place.from..place.to]
      == starting_with(codes[stretch.from..stretch.to], prefix, layers - depth)
}

// Begins a store with these codes. It exists from the first commit.
pub fn Sequence.create(
  folder: Path,
  take codes: List<Code>,
  capacity: Capacity = Capacity {},
) -> Sequence {
  // There are enough layers for every code, and each is built from the right bits in the right
  // order.
  spec layers = layers_for((old codes).max() else 0)
  claim if succeeds { result.layer_count() == layers and are_codes(codes, layers) }
  claim before build_layer(_, ordered, shift) {
    matrix.bits_at(ordered, shift) == layer_at(old codes, layers, build_layer.calls.size)
  }

  var pager = Pager.create(folder, capacity)
  for shift in reverse 0..layers_for(codes.max() else 0) {
    invariant build_layer.calls.size == layers - shift and pager.header.roots.size == layers - shift
    invariant shift == 0 or codes == order_at(old codes, layers, layers - shift)

    root = build_layer(edit pager, codes, shift)
    pager.header.roots.push(root)
    if shift > 0 { move_ones_last(edit codes, shift) }
  }

  Sequence { pager }
}

pub fn Sequence.open(folder: Path, access: Access, cache_size: Int = usual_cache_size) -> Sequence {
  pager = Pager.open(folder, access, cache_size)
  roots = pager.header.roots
  if roots.is_empty() or roots.any(root => root.tally.size != roots[0].tally.size) {
    fail Damage.in_page(0)
  }

  Sequence { pager }
}

// Saves all the edits since the last commit, in every layer, under one journal entry.
pub fn Sequence.commit(edit self) -> Committed {
  proved require not @is_torn
  claim if succeeds { Pager.commit returned _ }

  @pager.commit()
}

// Reads every page, and fails if one is damaged, or isn't in exactly one layer or the free list.
pub fn Sequence.check(edit self) {
  require not @is_torn

  var pages = @pager.free_pages()
  for depth in 0..@layer_count() {
    root = @root(depth)
    pages.append(layer.check(edit @pager, root))
  }

  var seen = Set<Int>()
  for number in pages {
    if seen.has(number) { fail Damage.in_page(number) }
    seen.add(number)
  }

  for number in 1..@pager.header.page_count {
    if not seen.has(number) { fail Damage.in_page(number) }
  }
}

pub fn Sequence.size(self) -> Int { @root(0).tally.size }
pub fn Sequence.layer_count(self) -> Int { @pager.header.roots.size }

pub fn Sequence.count(edit self, code: Code, stretch: Stretch) -> Int {
  require not @is_torn, stretch.to <= @size()
  claim if succeeds { @is_same_as(old self) }
  claim every store: Contents {
    if succeeds and (old self).holds(store) {
      result == store.codes[stretch.from..stretch.to].count_of(code)
    }
  }

  @narrow(code, stretch).size()
}

// Returns the position of the appearance that has `skipped` others before it in the stretch.
pub fn Sequence.find(edit self, code: Code, skipped: Int, stretch: Stretch) -> Int? {
  require not @is_torn, skipped >= 0, stretch.to <= @size()
  claim if succeeds { @is_same_as(old self) }
  claim every store: Contents {
    if succeeds and (old self).holds(store) {
      codes = store.codes[stretch.from..stretch.to]
      match result {
        some(at) => is_appearance(codes, code, skipped, at - stretch.from)
        none => codes.count_of(code) <= skipped
      }
    }
  }

  appearances = @narrow(code, stretch)
  if skipped >= appearances.size() { return none }

  var at = appearances.from + skipped
  spec layers = @layer_count()
  prove every store: Contents {
    if (old self).holds(store) {
      is_sought(store.codes, layers, layers, code, skipped, stretch, at)
    }
  } by {
    sought_at_bottom(store.codes, layers, code, skipped, stretch, appearances)
  }

  for depth in reverse 0..@layer_count() {
    invariant @is_same_as(old self)
    invariant every store: Contents {
      if (old self).holds(store) {
        is_sought(store.codes, layers, depth, code, skipped, stretch, at)
      }
    }

    root = @root(depth)
    bit = @bit_of(code, depth)
    spec next = at
    at = layer.find(edit @pager, root, bit, at - start_below(root, bit))
    prove every store: Contents {
      if (old self).holds(store) {
        is_appearance(layer_at(store.codes, layers, depth), bit, next - start_below(root, bit), at)
          and is_sought(store.codes, layers, depth, code, skipped, stretch, at)
      }
    } by {
      sought_above(store.codes, layers, depth, code, skipped, stretch, root, next, at)
    }
  }

  prove every store: Contents {
    if (old self).holds(store) {
      is_appearance(store.codes[stretch.from..stretch.to], code, skipped, at - stretch.from)
    }
  } by {
    sought_at_top(store.codes, layers, code, skipped, stretch, at)
  }

  at
}

pub fn Sequence.codes(edit self, stretch: Stretch) -> List<Code> {
  require not @is_torn, stretch.to <= @size()
  claim if succeeds { @is_same_as(old self) }
  claim every store: Contents {
    if succeeds and (old self).holds(store) { result == store.codes[stretch.from..stretch.to] }
  }

  @codes_from(0, 0, stretch)
}

pub fn Sequence.insert(edit self, at: Int, code: Code) {
  require not @is_torn, 0 <= at <= @size()
  claim @is_torn == fails
  claim Sequence.insert_bits.calls.size <= 1 and Sequence.remove_bits never called
  claim if succeeds { Sequence.insert_bits(position: at, code: code) returned _ }

  @is_torn = true
  @insert_bits(at, code)
  @is_torn = false
}

pub fn Sequence.delete(edit self, at: Int) {
  require not @is_torn, 0 <= at < @size()
  claim @is_torn == fails
  claim Sequence.remove_bits.calls.size <= 1 and Sequence.insert_bits never called
  claim if succeeds { Sequence.remove_bits(position: at) returned _ }

  @is_torn = true
  @remove_bits(at)
  @is_torn = false
}

pub fn Sequence.recode(edit self, at: Int, code: Code) {
  require not @is_torn, 0 <= at < @size()
  claim @is_torn == fails
  claim Sequence.remove_bits.calls.size <= 1 and Sequence.insert_bits.calls.size <= 1
  claim before Sequence.insert_bits(_, _, _) { Sequence.remove_bits(position: at) returned _ }
  claim if succeeds { Sequence.insert_bits(position: at, code: code) returned _ }

  @is_torn = true
  @remove_bits(at)
  @insert_bits(at, code)
  @is_torn = false
}

// Returns where a stretch of one layer goes in the next: the part with zeros, and that with ones.
pub fn Sequence.divide(edit self, depth: Int, stretch: Stretch) -> (Stretch, Stretch) {
  require not @is_torn
  claim if succeeds {
    @is_same_as(old self) and result.0.size() + result.1.size() == stretch.size()
  }

  claim every store: Contents {
    if succeeds and (old self).holds(store) {
      bits = layer_at(store.codes, @layer_count(), depth)
      0 <= depth < @layer_count()
        and is_below(bits, false, stretch, result.0)
        and is_below(bits, true, stretch, result.1)
    }
  }

  root = @root(depth)
  from = layer.tally_before(edit @pager, root, stretch.from)
  to = layer.tally_before(edit @pager, root, stretch.to)
  prove every store: Contents {
    if (old self).holds(store) {
      bits = layer_at(store.codes, @layer_count(), depth)
      is_layer(store.pages, root, bits)
        and leads_below(bits, root, from)
        and leads_below(bits, root, to)
    }
  }

  (
    Stretch { from: position_below(root, false, from), to: position_below(root, false, to) },
    Stretch { from: position_below(root, true, from), to: position_below(root, true, to) },
  )
}

// The way back from `divide`: given some rising positions in the next layer, whose paragraphs have
// `bit` in the layer at `depth`, returns their positions in that one.
pub fn Sequence.positions_above(edit self, depth: Int, bit: Bool, positions: [Int]) -> List<Int> {
  require not @is_torn
  claim if succeeds { @is_same_as(old self) and result.size == positions.size }
  claim every store: Contents {
    if succeeds and (old self).holds(store) {
      0 <= depth < @layer_count()
        and are_above(layer_at(store.codes, @layer_count(), depth), bit, positions, result)
    }
  }

  root = @root(depth)
  ranks = positions.map(at => at - start_below(root, bit))
  above = layer.find_each(edit @pager, root, bit, ranks)
  prove every store: Contents {
    if (old self).holds(store) {
      bits = layer_at(store.codes, @layer_count(), depth)
      is_layer(store.pages, root, bits) and are_above(bits, bit, positions, above)
    }
  } by {
    ranks_lead_above(
      layer_at(store.codes, @layer_count(), depth),
      root,
      bit,
      positions,
      ranks,
      above,
    )
  }

  above
}

fn Sequence.insert_bits(edit self, position: Int, code: Code) {
  spec layers = max((old self).layer_count(), layers_for(code))
  claim if succeeds {
    @layer_count() == layers and Sequence.insert_bit.calls.size == layers
  }

  // Each layer in turn gets the bit that makes it the layer of the longer list.
  claim before Sequence.insert_bit(_, depth, at, bit) {
    depth == Sequence.insert_bit.calls.size and every codes: List<Int> {
      if 0 <= position <= codes.size and inserts_agree_with(codes, layers) {
        is_one_more(
          layer_at(codes, layers, depth),
          at,
          bit,
          layer_at(with_inserted(codes, position, code), layers, depth),
        )
      }
    }
  }

  // A layer of zeros reorders nothing, so a longer code only needs such layers put on top.
  while @layer_count() < layers_for(code) {
    invariant (old self).layer_count() <= @layer_count() <= layers

    size = @size()
    root = layer.build(edit @pager, size, _ => false)
    @pager.header.roots.insert(0, root)
  }

  var at = position
  for depth in 0..@layer_count() {
    invariant @layer_count() == layers and Sequence.insert_bit.calls.size == depth
    invariant every codes: List<Int> {
      if 0 <= position <= codes.size and inserts_agree_with(codes, layers) {
        is_edited_at(codes, with_inserted(codes, position, code), layers, depth, code, at)
      }
    }

    bit = @bit_of(code, depth)
    before = @insert_bit(depth, at, bit)
    spec above = at
    at = position_below(@root(depth), bit, before)
    prove every codes: List<Int> {
      if 0 <= position <= codes.size and inserts_agree_with(codes, layers) {
        is_edited_at(codes, with_inserted(codes, position, code), layers, depth + 1, code, at)
      }
    } by {
      edited_below(
        codes,
        with_inserted(codes, position, code),
        layers,
        depth,
        code,
        above,
        @root(depth),
        before,
        at,
      )
    }
  }
}

fn Sequence.remove_bits(edit self, position: Int) {
  spec layers = (old self).layer_count()
  claim if succeeds {
    @layer_count() == layers and Sequence.remove_bit.calls.size == layers
  }

  // Each layer in turn loses the bit that makes it the layer of the shorter list.
  claim before Sequence.remove_bit(_, depth, at) {
    depth == Sequence.remove_bit.calls.size and every codes: List<Int> {
      if 0 <= position < codes.size and removals_agree_with(codes, layers) {
        0 <= at < codes.size
          and layer_at(codes, layers, depth).without(at)
            == layer_at(codes.without(position), layers, depth)
      }
    }
  }

  var at = position
  for depth in 0..@layer_count() {
    // In this layer's order, `at` is the paragraph that's being deleted.
    invariant every codes: List<Int> {
      if 0 <= position < codes.size and removals_agree_with(codes, layers) {
        is_edited_at(codes.without(position), codes, layers, depth, codes[position], at)
      }
    }

    (bit, before) = @remove_bit(depth, at)
    spec above = at
    at = position_below(@root(depth), bit, before)
    prove every codes: List<Int> {
      if 0 <= position < codes.size and removals_agree_with(codes, layers) {
        is_edited_at(codes.without(position), codes, layers, depth + 1, codes[position], at)
      }
    } by {
      edited_below(
        codes.without(position),
        codes,
        layers,
        depth,
        codes[position],
        above,
        @root(depth),
        before,
        at,
      )
    }
  }
}

// What the two claims above take for granted, since a layer's own edits are only tested: each one
// so far has given the counts that the layers of these codes would.
spec fn inserts_agree_with(codes: [Int], layers: Int) -> Bool {
  every Sequence.insert_bit(after, depth, at, bit) returned before {
    bits = layer_at(codes, layers, depth)
    at < 0
      or at > bits.size
      or (is_tally_of(before, bits[..at]) and after.has_total(depth, with_inserted(bits, at, bit)))
  }
}

spec fn removals_agree_with(codes: [Int], layers: Int) -> Bool {
  every Sequence.remove_bit(after, depth, at) returned removed {
    bits = layer_at(codes, layers, depth)
    at < 0
      or at >= bits.size
      or (removed.0 == bits[at]
        and is_tally_of(removed.1, bits[..at])
        and after.has_total(depth, bits.without(at)))
  }
}

spec fn Sequence.has_total(self, depth: Int, bits: [Bool]) -> Bool {
  @pager.header.roots.get(depth) is some(root) and is_tally_of(root.tally, bits)
}

spec fn is_replaced(roots: [Link], depth: Int, root: Link, later: [Link]) -> Bool {
  0 <= depth < roots.size and later == roots.with_item_at(depth, root)
}

// Returns the total of the bits before the new one.
fn Sequence.insert_bit(edit self, depth: Int, at: Int, bit: Bool) -> Tally {
  claim @layer_count() == (old self).layer_count()

  // Just that layer is asked for just that change, and its new root and its counts are kept.
  spec roots = old @pager.header.roots
  claim before layer.insert(_, root, asked_at, asked_bit) {
    layer.insert never called and roots.get(depth) == root and asked_at == at and asked_bit == bit
  }

  claim if succeeds {
    any layer.insert(_, root, _, _) returned before {
      before == result and is_replaced(roots, depth, root, @pager.header.roots)
    }
  }

  var root = @root(depth)
  before = layer.insert(edit @pager, edit root, at, bit)
  @pager.header.roots[depth] = root
  before
}

// Returns the bit that was removed, and the total of those before it.
fn Sequence.remove_bit(edit self, depth: Int, at: Int) -> (Bool, Tally) {
  claim @layer_count() == (old self).layer_count()

  spec roots = old @pager.header.roots
  claim before layer.remove(_, root, asked_at) {
    layer.remove never called and roots.get(depth) == root and asked_at == at
  }

  claim if succeeds {
    any layer.remove(_, root, _) returned removed {
      removed == result and is_replaced(roots, depth, root, @pager.header.roots)
    }
  }

  var root = @root(depth)
  removed = layer.remove(edit @pager, edit root, at)
  @pager.header.roots[depth] = root
  removed
}

// Returns where a code's appearances in a stretch end up, below the last layer.
fn Sequence.narrow(edit self, code: Code, stretch: Stretch) -> Stretch {
  proved require stretch.to <= @size()
  claim if succeeds { @is_same_as(old self) }
  claim every store: Contents {
    if succeeds and (old self).holds(store) {
      result.size() == store.codes[stretch.from..stretch.to].count_of(code)
        and (result.size() == 0
          or is_narrowed(store.codes, @layer_count(), @layer_count(), code, stretch, result))
    }
  }

  spec layers = @layer_count()
  if layers_for(code) > @layer_count() {
    prove every store: Contents {
      if (old self).holds(store) { store.codes[stretch.from..stretch.to].count_of(code) == 0 }
    } by {
      too_long(store.codes, layers, code, stretch)
    }

    return Stretch { from: 0, to: 0 }
  }

  var rest = stretch
  prove every store: Contents {
    if (old self).holds(store) { is_narrowed(store.codes, layers, 0, code, stretch, rest) }
  } by {
    narrowed_at_top(store.codes, layers, code, stretch)
  }

  for depth in 0..@layer_count() {
    invariant @is_same_as(old self)
    invariant every store: Contents {
      if (old self).holds(store) { is_narrowed(store.codes, layers, depth, code, stretch, rest) }
    }

    if rest.size() == 0 { break }
    (zeros, ones) = @divide(depth, rest)
    spec wider = rest
    rest = if @bit_of(code, depth) { ones } else { zeros }
    prove every store: Contents {
      if (old self).holds(store) {
        is_narrowed(store.codes, layers, depth + 1, code, stretch, rest)
      }
    } by {
      narrowed_further(store.codes, layers, depth, code, stretch, wider, rest)
    }
  }

  rest
}

// Returns the codes in a stretch of the layer at `depth`, whose higher bits are all `prefix`.
fn Sequence.codes_from(edit self, depth: Int, prefix: Code, stretch: Stretch) -> List<Code> {
  claim if succeeds { @is_same_as(old self) }
  claim every store: Contents {
    if succeeds
        and (old self).holds(store)
        and is_run(store.codes, @layer_count(), depth, prefix, stretch) {
      result == order_at(store.codes, @layer_count(), depth)[stretch.from..stretch.to]
    }
  }

  if depth == @layer_count() or stretch.size() == 0 { return List.filled(stretch.size(), prefix) }

  spec layers = @layer_count()
  (zeros, ones) = @divide(depth, stretch)
  prove every store: Contents {
    if (old self).holds(store) and is_run(store.codes, layers, depth, prefix, stretch) {
      is_half_of_run(store.codes, layers, depth, prefix, stretch, false, zeros)
        and is_half_of_run(store.codes, layers, depth, prefix, stretch, true, ones)
    }
  }

  low = @codes_from(depth + 1, prefix * 2, zeros)
  high = @codes_from(depth + 1, prefix * 2 + 1, ones)

  // This layer's bits say how the two halves are interleaved.
  root = @root(depth)
  bits = layer.bits(edit @pager, root, stretch.from, stretch.to)
  prove every store: Contents {
    if (old self).holds(store) and is_run(store.codes, layers, depth, prefix, stretch) {
      is_divided(
        order_at(store.codes, layers, depth)[stretch.from..stretch.to],
        layers - 1 - depth,
        bits,
        low,
        high,
      )
    }
  }

  interleaved(bits, low, high)
}

// Takes the next of `high` for each one in `bits`, and the next of `low` for each zero.
fn interleaved(bits: [Bool], low: [Code], high: [Code]) -> List<Code> {
  claim result == matrix.interleaved(bits, low, high)

  var codes = List<Code>(), highs_taken = 0
  for at, bit in bits {
    invariant highs_taken == bits[..at].count_of(true)

    codes.push(if bit { high[highs_taken] } else { low[at - highs_taken] })
    highs_taken += Int(bit)
  }

  codes
}

fn Sequence.root(self, depth: Int) -> Link { @pager.header.roots[depth] }

fn Sequence.bit_of(self, code: Code, depth: Int) -> Bool {
  has_bit(code, @layer_count() - 1 - depth)
}

// Returns where the paragraphs that have `bit` in a layer start in the next one.
fn start_below(root: Link, bit: Bool) -> Int {
  if bit { root.tally.count(false) } else { 0 }
}

// Returns where a paragraph goes in the next layer, given its bit and those before it in this one.
fn position_below(root: Link, bit: Bool, before: Tally) -> Int {
  start_below(root, bit) + before.count(bit)
}

fn layers_for(code: Code) -> Int {
  claim 1 <= result <= max_layers
  claim every layers in 1..=63 { (result <= layers) == (code >> layers == 0) }

  max(u64(code).bit_width(), 1)
}

fn has_bit(code: Code, shift: Int) -> Bool {
  claim result == bit_at(code, shift)

  (code >> shift) & 1 == 1
}

fn build_layer(edit pager: Pager, codes: [Code], shift: Int) -> Link {
  claim pager.header.roots == old pager.header.roots

  layer.build(edit pager, codes.size, at => has_bit(codes[at], shift))
}

// Puts one layer's codes in the order of the next.
fn move_ones_last(edit codes: List<Code>, shift: Int) {
  proved require 0 <= shift < max_layers
  claim codes == matrix.ones_last(old codes, shift)

  ones = codes.filter(code => has_bit(code, shift))
  codes.retain(code => not has_bit(code, shift))
  prove ones == having(old codes, shift, true) by { filtered_by_bit(old codes, shift) }
  codes.extend(ones)
}
