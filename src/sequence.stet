// The sequence of topic codes, as a wavelet tree. Positions here count from 0.
//
// The first layer has the highest bit of every code, which divides the topics in half. Each later
// layer has the next bit, with the paragraphs reordered: those with a zero in the layer above come
// first, then those with a one, each in the order that they had. (This layout of the tree is known
// as a wavelet matrix.) So the paragraphs of a stretch whose codes begin with the same bits are
// next to each other in the layer below those bits, and two counts in each layer lead to them.
import ./branch { Link, Tally }
import ./layer
import ./page { Capacity, Damage }
import ./pager { Access, Committed, Pager, usual_cache_size }

pub type Code = Int where it >= 0

// The positions `from..to`.
pub data Stretch { from: Int, to: Int } where 0 <= from <= to

pub fn Stretch.size(self) -> Int { @to - @from }

// An edit that fails partway, as when a page can't be read, leaves the sequence torn: in memory,
// some layers have the edit and others don't. Then it can only be dropped, and opened again.
pub type Sequence { pager: Pager, pub readonly is_torn: Bool = false }

// Begins a store with these codes. It exists from the first commit.
pub fn Sequence.create(
  folder: Path,
  take codes: List<Code>,
  capacity: Capacity = Capacity {},
) -> Sequence {
  var pager = Pager.create(folder, capacity)
  for shift in reverse 0..layers_for(codes.max() else 0) {
    root = layer.build(edit pager, codes.size, at => has_bit(codes[at], shift))
    pager.header.roots.push(root)
    if shift > 0 { move_ones_last(edit codes, shift) }
  }

  Sequence { pager }
}

pub fn Sequence.open(folder: Path, access: Access, cache_size: Int = usual_cache_size) -> Sequence {
  pager = Pager.open(folder, access, cache_size)
  roots = pager.header.roots
  if roots.is_empty() or roots.any(root => root.tally.size != roots[0].tally.size) {
    fail Damage.in_page(0)
  }

  Sequence { pager }
}

// Saves all the edits since the last commit, in every layer, under one journal entry.
pub fn Sequence.commit(edit self) -> Committed {
  proved require not @is_torn
  claim if succeeds { Pager.commit returned _ }

  @pager.commit()
}

// Reads every page, and fails if one is damaged, or isn't in exactly one layer or the free list.
pub fn Sequence.check(edit self) {
  require not @is_torn

  var pages = @pager.free_pages()
  for depth in 0..@layer_count() {
    root = @root(depth)
    pages.append(layer.check(edit @pager, root))
  }

  var seen = Set<Int>()
  for number in pages {
    if seen.has(number) { fail Damage.in_page(number) }
    seen.add(number)
  }

  for number in 1..@pager.header.page_count {
    if not seen.has(number) { fail Damage.in_page(number) }
  }
}

pub fn Sequence.size(self) -> Int { @root(0).tally.size }
pub fn Sequence.layer_count(self) -> Int { @pager.header.roots.size }

pub fn Sequence.count(edit self, code: Code, stretch: Stretch) -> Int {
  require not @is_torn, stretch.to <= @size()

  @narrow(code, stretch).size()
}

// Returns the position of the appearance that has `skipped` others before it in the stretch.
pub fn Sequence.find(edit self, code: Code, skipped: Int, stretch: Stretch) -> Int? {
  require not @is_torn, skipped >= 0, stretch.to <= @size()

  appearances = @narrow(code, stretch)
  if skipped >= appearances.size() { return none }

  var at = appearances.from + skipped
  for depth in reverse 0..@layer_count() {
    root = @root(depth)
    bit = @bit_of(code, depth)
    at = layer.find(edit @pager, root, bit, at - start_below(root, bit))
  }

  at
}

pub fn Sequence.codes(edit self, stretch: Stretch) -> List<Code> {
  require not @is_torn, stretch.to <= @size()

  @codes_from(0, 0, stretch)
}

pub fn Sequence.insert(edit self, at: Int, code: Code) {
  require not @is_torn, 0 <= at <= @size()
  claim @is_torn == fails

  @is_torn = true
  @insert_bits(at, code)
  @is_torn = false
}

pub fn Sequence.delete(edit self, at: Int) {
  require not @is_torn, 0 <= at < @size()
  claim @is_torn == fails

  @is_torn = true
  @remove_bits(at)
  @is_torn = false
}

pub fn Sequence.recode(edit self, at: Int, code: Code) {
  require not @is_torn, 0 <= at < @size()
  claim @is_torn == fails

  @is_torn = true
  @remove_bits(at)
  @insert_bits(at, code)
  @is_torn = false
}

// Returns where a stretch of one layer goes in the next: the part with zeros, and that with ones.
pub fn Sequence.divide(edit self, depth: Int, stretch: Stretch) -> (Stretch, Stretch) {
  require not @is_torn

  root = @root(depth)
  from = layer.tally_before(edit @pager, root, stretch.from)
  to = layer.tally_before(edit @pager, root, stretch.to)
  (
    Stretch { from: position_below(root, false, from), to: position_below(root, false, to) },
    Stretch { from: position_below(root, true, from), to: position_below(root, true, to) },
  )
}

fn Sequence.insert_bits(edit self, position: Int, code: Code) {
  // A layer of zeros reorders nothing, so a longer code only needs such layers put on top.
  while @layer_count() < layers_for(code) {
    size = @size()
    root = layer.build(edit @pager, size, _ => false)
    @pager.header.roots.insert(0, root)
  }

  var at = position
  for depth in 0..@layer_count() {
    var root = @root(depth)
    bit = @bit_of(code, depth)
    before = layer.insert(edit @pager, edit root, at, bit)
    @pager.header.roots[depth] = root
    at = position_below(root, bit, before)
  }
}

fn Sequence.remove_bits(edit self, position: Int) {
  var at = position
  for depth in 0..@layer_count() {
    var root = @root(depth)
    (bit, before) = layer.remove(edit @pager, edit root, at)
    @pager.header.roots[depth] = root
    at = position_below(root, bit, before)
  }
}

// Returns where a code's appearances in a stretch end up, below the last layer.
fn Sequence.narrow(edit self, code: Code, stretch: Stretch) -> Stretch {
  if layers_for(code) > @layer_count() { return Stretch { from: 0, to: 0 } }

  var rest = stretch
  for depth in 0..@layer_count() {
    if rest.size() == 0 { break }
    (zeros, ones) = @divide(depth, rest)
    rest = if @bit_of(code, depth) { ones } else { zeros }
  }

  rest
}

// Returns the codes in a stretch of the layer at `depth`, whose higher bits are all `prefix`.
fn Sequence.codes_from(edit self, depth: Int, prefix: Code, stretch: Stretch) -> List<Code> {
  if depth == @layer_count() or stretch.size() == 0 { return List.filled(stretch.size(), prefix) }

  (zeros, ones) = @divide(depth, stretch)
  low = @codes_from(depth + 1, prefix * 2, zeros)
  high = @codes_from(depth + 1, prefix * 2 + 1, ones)

  // This layer's bits say how the two halves are interleaved.
  root = @root(depth)
  var codes = List<Code>(), highs_taken = 0
  for at, bit in layer.bits(edit @pager, root, stretch.from, stretch.to) {
    codes.push(if bit { high[highs_taken] } else { low[at - highs_taken] })
    highs_taken += Int(bit)
  }

  codes
}

fn Sequence.root(self, depth: Int) -> Link { @pager.header.roots[depth] }

fn Sequence.bit_of(self, code: Code, depth: Int) -> Bool {
  has_bit(code, @layer_count() - 1 - depth)
}

// Returns where the paragraphs that have `bit` in a layer start in the next one.
fn start_below(root: Link, bit: Bool) -> Int {
  if bit { root.tally.count(false) } else { 0 }
}

// Returns where a paragraph goes in the next layer, given its bit and those before it in this one.
fn position_below(root: Link, bit: Bool, before: Tally) -> Int {
  start_below(root, bit) + before.count(bit)
}

fn layers_for(code: Code) -> Int { max(u64(code).bit_width(), 1) }
fn has_bit(code: Code, shift: Int) -> Bool { (code >> shift) & 1 == 1 }

// Puts one layer's codes in the order of the next.
fn move_ones_last(edit codes: List<Code>, shift: Int) {
  ones = codes.filter(code => has_bit(code, shift))
  codes.retain(code => not has_bit(code, shift))
  codes.extend(ones)
}
