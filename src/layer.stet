// One layer: a sequence of bits, kept as a B+ tree of pages and known by the link to its root.
// Each operation follows one path from the root, guided by the pages' running counts.
import io
import ./branch { Branch, Link, Tally }
import ./leaf { Leaf }
import ./page { Damage, Node }
import ./pager { Pager }

// Stores a new layer whose bit at each position is `bit_at(position)`.
pub fn build(edit pager: Pager, size: Size, bit_at: fn(Int) -> Bool) -> Link {
  capacity = pager.header.capacity
  var links = List<Link>()
  for (from, to) in shares(size, capacity.leaf_bits) {
    links.push(add(edit pager, :leaf(Leaf.of(to - from, at => bit_at(from + at)))))
  }

  while links.size > 1 {
    var parents = List<Link>()
    for (from, to) in shares(links.size, capacity.children) {
      parents.push(add(edit pager, :branch(Branch.of(links[from..to]))))
    }

    links = parents
  }

  links[0]
}

// Divides `0..total` evenly among pages, and leaves an eighth of each free for later edits.
fn shares(total: Size, capacity: Int) -> List<(Int, Int)> {
  count = max(total.ceil_div(capacity - capacity / 8), 1)
  start_of = List.filled_by(count + 1, index => index * (total / count) + min(index, total % count))
  List.filled_by(count, index => (start_of[index], start_of[index + 1]))
}

// Counts the bits before a position, which may be the layer's end.
pub fn tally_before(edit pager: Pager, root: Link, at: Int) -> Tally {
  with_leaf(edit pager, root, at, (leaf, before) => {
    Tally { size: at, ones: before.ones + leaf.ones_before(at - before.size) }
  })
}

// Returns the bits in `from..to`.
pub fn bits(edit pager: Pager, root: Link, from: Int, to: Int) -> List<Bool> {
  var found = List<Bool>()
  while from + found.size < to {
    next = from + found.size
    with_leaf(edit pager, root, next, (leaf, before) => {
      for at in next - before.size..min(to - before.size, leaf.size) { found.push(leaf.bit(at)) }
    })
  }

  found
}

// Returns the position of the `bit` that has `skipped` others like it before it.
pub fn find(edit pager: Pager, root: Link, bit: Bool, skipped: Int) -> Int {
  require 0 <= skipped < root.tally.count(bit)

  var link = root, before = Tally {}
  loop {
    left = skipped - before.count(bit)
    match follow(edit pager, link) {
      :leaf(leaf) => return before.size + leaf.find(bit, left)
      :branch(branch) => {
        index = branch.child_with(bit, left)
        before = before.plus(branch.before(index))
        link = branch.link(index)
      }
    }
  }
}

// Calls `visit` with the leaf that holds a position, and the total of the leaves before it.
fn with_leaf<T: Owned>(edit pager: Pager, root: Link, at: Int, visit: fn(Leaf, Tally) -> T) -> T {
  require 0 <= at <= root.tally.size

  var link = root, before = Tally {}
  loop {
    match follow(edit pager, link) {
      :leaf(leaf) => return visit(leaf, before)
      :branch(branch) => {
        index = branch.child_at(at - before.size)
        before = before.plus(branch.before(index))
        link = branch.link(index)
      }
    }
  }
}

// Returns a page for reading. One that disagrees with its link is damaged, whatever its checksum.
fn follow(edit pager: Pager, link: Link) -> edit Node fails Damage | io.Error {
  if edit pager.page(link.page) is :node(node) and node.tally() == link.tally { return node }
  fail Damage.in_page(link.page)
}

fn add(edit pager: Pager, take node: Node) -> Link {
  tally = node.tally()
  Link { page: pager.add(:node(node)), tally }
}
