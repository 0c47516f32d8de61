// One layer: a sequence of bits, kept as a B+ tree of pages and known by the link to its root.
// Each operation follows one path from the root, guided by the pages' running counts.
part proofs/layer

import io
import ./branch { Branch, Link, PageNumber, Pointer, Tally }
import ./leaf { Leaf }
import ./page { Capacity, Damage, Node, Page }
import ./pager { Pager, has_only_read, reads_from }
import ./plain { are_appearances, are_ranks, is_appearance, zeros_are_the_rest }

// Whether these pages hold a layer that has this root and these bits.
pub spec fn is_layer(pages: [Page], root: Link, bits: [Bool]) -> Bool {
  is_tally_of(root.tally, bits) and is_tree(pages, root.page.number, bits)
}

pub spec fn is_tally_of(tally: Tally, bits: [Bool]) -> Bool {
  tally.size == bits.size and tally.ones == bits.count_of(true)
}

// Whether a page is a leaf with these bits, or a branch whose children have them between them, and
// whose running counts are right.
spec fn is_tree(pages: [Page], number: Int, bits: [Bool]) -> Bool {
  opaque

  decreases bits.size

  some(:node(node)) = pages.get(number) else return false
  match node {
    :leaf(leaf) => leaf.bits() == bits
    :branch(branch) => branch.children.size > 0
      and branch.size_before(branch.children.size) == bits.size
      and every index, child in branch.children {
        from = branch.size_before(index)
        to = child.through.size
        0 <= from < to <= bits.size
          and to - from < bits.size
          and child.through.ones == bits[..to].count_of(true)
          and is_tree(pages, child.page.number, bits[from..to])
      }
  }
}

// Stores a new layer whose bit at each position is `bit_at(position)`.
pub fn build(edit pager: Pager, size: Size, bit_at: fn(Int) -> Bool) -> Link {
  capacity = pager.header.capacity
  var links = List<Link>()
  for (from, to) in shares(size, capacity.leaf_bits) {
    links.push(add(edit pager, :leaf(Leaf.of(to - from, at => bit_at(from + at)))))
  }

  while links.size > 1 {
    var parents = List<Link>()
    for (from, to) in shares(links.size, capacity.children) {
      parents.push(add(edit pager, :branch(Branch.of(links[from..to]))))
    }

    links = parents
  }

  links[0]
}

// Divides `0..total` evenly among pages, and leaves an eighth of each free for later edits.
fn shares(total: Size, capacity: Int) -> List<(Int, Int)> {
  count = max(total.ceil_div(capacity - capacity / 8), 1)
  start_of = List.filled_by(count + 1, index => index * (total / count) + min(index, total % count))
  List.filled_by(count, index => (start_of[index], start_of[index + 1]))
}

// Counts the bits before a position, which may be the layer's end.
pub fn tally_before(edit pager: Pager, root: Link, at: Int) -> Tally {
  claim if succeeds { has_only_read(old pager, pager) and result.size == at }
  claim every pages: List<Page> {
    every plain: List<Bool> {
      if succeeds and reads_from(old pager, pages) and is_layer(pages, root, plain) {
        0 <= at <= plain.size and is_tally_of(result, plain[..at])
      }
    }
  }

  with_leaf(edit pager, root, at, (leaf, before) => {
    Tally { size: at, ones: before.ones + leaf.ones_before(at - before.size) }
  })
}

// Returns the bits in `from..to`.
pub fn bits(edit pager: Pager, root: Link, from: Int, to: Int) -> List<Bool> {
  claim if succeeds { has_only_read(old pager, pager) }
  claim every pages: List<Page> {
    every plain: List<Bool> {
      if succeeds and reads_from(old pager, pages) and is_layer(pages, root, plain) {
        if 0 <= from <= to <= plain.size { result == plain[from..to] }
      }
    }
  }

  var found = List<Bool>()
  while from + found.size < to {
    invariant every pages: List<Page> {
      every plain: List<Bool> {
        if reads_from(old pager, pages)
            and is_layer(pages, root, plain)
            and 0 <= from <= to <= plain.size {
          found == plain[from..from + found.size]
        }
      }
    }

    next = from + found.size
    with_leaf(edit pager, root, next, (leaf, before) => {
      for at in next - before.size..min(to - before.size, leaf.size) { found.push(leaf.bit(at)) }
    })
  }

  found
}

// Returns the position of the `bit` that has `skipped` others like it before it.
pub fn find(edit pager: Pager, root: Link, bit: Bool, skipped: Int) -> Int {
  require 0 <= skipped < root.tally.count(bit)
  claim if succeeds { has_only_read(old pager, pager) }
  claim every pages: List<Page> {
    every plain: List<Bool> {
      if succeeds and reads_from(old pager, pages) and is_layer(pages, root, plain) {
        is_appearance(plain, bit, skipped, result)
      }
    }
  }

  with_leaf_having(edit pager, root, bit, skipped, (leaf, before) => {
    before.size + leaf.find(bit, skipped - before.count(bit))
  })
}

// Like `find`, for each of some rising ranks. It takes one path for all those in the same leaf.
pub fn find_each(edit pager: Pager, root: Link, bit: Bool, ranks: [Int]) -> List<Int> {
  claim if succeeds {
    has_only_read(old pager, pager) and result.size == ranks.size
  }

  claim every pages: List<Page> {
    every plain: List<Bool> {
      if succeeds and reads_from(old pager, pages) and is_layer(pages, root, plain) {
        if are_ranks(ranks, plain.count_of(bit)) { are_appearances(plain, bit, ranks, result) }
      }
    }
  }

  var found = List<Int>()
  found.reserve(ranks.size)
  while found.size < ranks.size {
    invariant has_only_read(old pager, pager) and found.size <= ranks.size
    invariant every pages: List<Page> {
      every plain: List<Bool> {
        if reads_from(old pager, pages)
            and is_layer(pages, root, plain)
            and are_ranks(ranks, plain.count_of(bit)) {
          are_appearances(plain, bit, ranks[..found.size], found)
        }
      }
    }

    rest = ranks[found.size..]
    with_leaf_having(edit pager, root, bit, rest[0], (leaf, before) => {
      earlier = before.count(bit)
      end = earlier + Tally { size: leaf.size, ones: leaf.ones() }.count(bit)
      here = rest[..rest.partition_point(rank => rank < end)]
      for at in leaf.find_each(bit, here.map(rank => rank - earlier)) {
        found.push(before.size + at)
      }
    })
  }

  found
}

// Returns the total of the bits before the new one.
pub fn insert(edit pager: Pager, edit root: Link, at: Int, bit: Bool) -> Tally {
  change_leaf(edit pager, edit root, at, (edit leaf, before) => {
    leaf.insert(at - before.size, bit)
    Tally { size: at, ones: before.ones + leaf.ones_before(at - before.size) }
  })
}

// Returns the bit that was removed, and the total of those before it.
pub fn remove(edit pager: Pager, edit root: Link, at: Int) -> (Bool, Tally) {
  change_leaf(edit pager, edit root, at, (edit leaf, before) => {
    bit = leaf.remove(at - before.size)
    (bit, Tally { size: at, ones: before.ones + leaf.ones_before(at - before.size) })
  })
}

// Reads every page of a layer, and returns their numbers. It fails unless the counts agree, no
// page is too full or too empty, and all the leaves are at the same depth.
pub fn check(edit pager: Pager, root: Link) -> List<PageNumber> {
  capacity = pager.header.capacity
  var pages = List<PageNumber>(), level: List<Link> = [root]
  while not level.is_empty() {
    is_last_level = follow(edit pager, level[0]) is :leaf(_)
    var below = List<Link>()
    for link in level {
      node = follow(edit pager, link)
      is_filled_right = match fill_of(node, capacity) {
        :fine => true
        :sparse => link == root
        :overfull => false
      }

      if not is_filled_right or (node is :leaf(_)) != is_last_level {
        fail Damage.in_page(link.page.number)
      }

      pages.push(link.page.number)
      if node is :branch(branch) { below.append(branch.links()) }
    }

    level = below
  }

  pages
}

// Calls `visit` with the leaf that holds a position, and the total of the leaves before it.
fn with_leaf<T: Owned>(edit pager: Pager, root: Link, at: Int, visit: fn(Leaf, Tally) -> T) -> T {
  require 0 <= at <= root.tally.size
  claim if succeeds { has_only_read(old pager, pager) }

  var link = root, before = Tally {}
  loop {
    invariant has_only_read(old pager, pager) and is_on_path(old pager, root, link, before)

    match follow(edit pager, link) {
      :leaf(leaf) => {
        prove has_reached_leaf(old pager, root, link, before, leaf, at - before.size)
        return visit(leaf, before)
      }
      :branch(branch) => {
        prove has_reached_branch(old pager, root, link, before, branch)
        index = branch.child_at(at - before.size)
        before = before.plus(branch.before(index))
        link = branch.link(index)
      }
    }
  }
}

// Like `with_leaf`, for the leaf that holds the `bit` with `skipped` others like it before it.
fn with_leaf_having<T: Owned>(
  edit pager: Pager,
  root: Link,
  bit: Bool,
  skipped: Int,
  visit: fn(Leaf, Tally) -> T,
) -> T {
  require 0 <= skipped < root.tally.count(bit)
  claim if succeeds { has_only_read(old pager, pager) }

  var link = root, before = Tally {}
  loop {
    invariant has_only_read(old pager, pager) and is_on_path(old pager, root, link, before)
    invariant every pages: List<Page> {
      every plain: List<Bool> {
        if reads_from(old pager, pages) and is_layer(pages, root, plain) {
          0 <= skipped - before.count(bit) < link.tally.count(bit)
        }
      }
    }

    match follow(edit pager, link) {
      :leaf(leaf) => {
        prove has_found_leaf(old pager, root, before, leaf, bit, skipped)
        return visit(leaf, before)
      }
      :branch(branch) => {
        prove has_reached_branch(old pager, root, link, before, branch)
        index = branch.child_with(bit, skipped - before.count(bit))
        before = before.plus(branch.before(index))
        link = branch.link(index)
      }
    }
  }
}

// Like `with_leaf`, but `change` adds or removes a bit. The pages above are brought up to date.
fn change_leaf<T: Owned>(
  edit pager: Pager,
  edit root: Link,
  at: Int,
  change: fn(edit Leaf, Tally) -> T,
) -> T {
  require 0 <= at <= root.tally.size

  var path = List<(Pointer, Int)>(), link = root, before = Tally {}
  while follow(edit pager, link) is :branch(branch) {
    index = branch.child_at(at - before.size)
    path.push((link.page, index))
    before = before.plus(branch.before(index))
    link = branch.link(index)
  }

  outcome = change(edit leaf_to_change(edit pager, link.page), before)
  var (tally, fill) = measure(edit pager, link.page)
  for (parent, index) in reverse path {
    branch_to_change(edit pager, parent).set_tally(index, tally)
    if fill is not :fine { rebalance(edit pager, parent, index, fill) }
    (tally, fill) = measure(edit pager, parent)
  }

  root.tally = tally
  if fill is not :fine { root = rebalanced_root(edit pager, root, fill) }
  outcome
}

type Fill = sparse | fine | overfull

// A split leaves pages half full, and they only count as sparse below a quarter. So edits that go
// back and forth in one place don't keep splitting and joining them.
fn fill_of(node: Node, capacity: Capacity) -> Fill {
  (held, most) = match node {
    :leaf(leaf) => (leaf.size, capacity.leaf_bits)
    :branch(branch) => (branch.children.size, capacity.children)
  }

  if held > most { :overfull } else if held < max(most / 4, 2) { :sparse } else { :fine }
}

fn measure(edit pager: Pager, pointer: Pointer) -> (Tally, Fill) {
  capacity = pager.header.capacity
  :node(node) = pager.page(pointer) else panic("a page on the path isn't a node")
  (node.tally(), fill_of(node, capacity))
}

// Splits a child that's overfull, or joins a sparse one to a neighbor.
fn rebalance(edit pager: Pager, parent: Pointer, index: Int, fill: Fill) {
  links = branch_to_change(edit pager, parent).links()
  from = if fill is :sparse { min(index, links.size - 2) } else { index }
  var node = take_out(edit pager, links[from]), to = from + 1
  if fill is :sparse {
    node = node.joined(take_out(edit pager, links[to])) else fail Damage.in_page(parent.number)
    to += 1
  }

  pieces = add_in_pieces(edit pager, node)
  branch_to_change(edit pager, parent).replace(from, to, pieces)
}

// The tree gets taller when its root splits, and shorter when its root has one child left.
fn rebalanced_root(edit pager: Pager, root: Link, fill: Fill) -> Link {
  if fill is :overfull {
    node = take_out(edit pager, root)
    halves = add_in_pieces(edit pager, node)
    return add(edit pager, :branch(Branch.of(halves)))
  }

  if follow(edit pager, root) is :branch(branch) and branch.children.size == 1 {
    child = branch.link(0)
    pager.free(root.page.number)
    return child
  }

  root
}

// Stores a node in one page, or in two if it's overfull.
fn add_in_pieces(edit pager: Pager, take node: Node) -> List<Link> {
  if fill_of(node, pager.header.capacity) is not :overfull { return [add(edit pager, node)] }
  (first, second) = node.halves()
  [add(edit pager, first), add(edit pager, second)]
}

fn take_out(edit pager: Pager, link: Link) -> Node {
  node = copy follow(edit pager, link)
  pager.free(link.page.number)
  node
}

fn leaf_to_change(edit pager: Pager, pointer: Pointer) -> edit Leaf fails Damage | io.Error {
  if edit pager.change(pointer) is :node(:leaf(leaf)) { return leaf }
  panic("the page at the end of the path isn't a leaf")
}

fn branch_to_change(edit pager: Pager, pointer: Pointer) -> edit Branch fails Damage | io.Error {
  if edit pager.change(pointer) is :node(:branch(branch)) { return branch }
  panic("a page on the path isn't a branch")
}

// Returns a page for reading. One that disagrees with its link is damaged, whatever its checksum.
fn follow(edit pager: Pager, link: Link) -> edit Node fails Damage | io.Error {
  if edit pager.page(link.page) is :node(node) and node.tally() == link.tally { return node }
  fail Damage.in_page(link.page.number)
}

fn add(edit pager: Pager, take node: Node) -> Link {
  tally = node.tally()
  Link { page: pager.add(:node(node)), tally }
}
