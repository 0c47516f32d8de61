// Why one path from a layer's root leads to the right bits.
part of layer

// Whether `link` leads to the part of a layer's bits that follows those that `before` counts.
spec fn is_part(pages: [Page], link: Link, before: Tally, bits: [Bool]) -> Bool {
  end = before.size + link.tally.size
  0 <= before.size <= end <= bits.size
    and is_tally_of(before, bits[..before.size])
    and is_layer(pages, link, bits[before.size..end])
}

spec fn is_leaf_at(pages: [Page], number: Int, leaf: Leaf) -> Bool {
  pages.get(number) is some(:node(:leaf(found))) and found == leaf
}

spec fn is_branch_at(pages: [Page], number: Int, branch: Branch) -> Bool {
  pages.get(number) is some(:node(:branch(found))) and found == branch
}

proof fn counts_add(bits: [Bool], from: Int, end: Int, at: Int) {
  require 0 <= from <= end <= bits.size, 0 <= at <= end - from
  claim bits[..from + at].count_of(true)
    == bits[..from].count_of(true) + bits[from..end][..at].count_of(true)
}

// Whether a leaf is the part of a layer that its link says, so that the counts up to `at` in the
// leaf add to those before it.
spec fn is_leaf_part(link: Link, before: Tally, bits: [Bool], leaf: Leaf, at: Int) -> Bool {
  before.size >= 0
    and before.size + leaf.size <= bits.size
    and leaf.bits() == bits[before.size..before.size + leaf.size]
    and leaf.bits().count_of(true) == link.tally.ones
    and leaf.bits().count_of(false) == link.tally.size - link.tally.ones
    and (at < 0
      or at > leaf.size
      or are_counts_added(before, bits[..before.size + at], leaf.bits()[..at]))
}

spec fn are_counts_added(before: Tally, whole: [Bool], rest: [Bool]) -> Bool {
  whole.count_of(true) == before.ones + rest.count_of(true)
    and whole.count_of(false) == before.size - before.ones + rest.count_of(false)
}

proof fn end_of_path(pages: [Page], link: Link, before: Tally, bits: [Bool], leaf: Leaf, at: Int) {
  about is_part(pages, link, before, bits), is_leaf_part(link, before, bits, leaf, at)
  claim if is_part(pages, link, before, bits) and is_leaf_at(pages, link.page.number, leaf) {
    is_leaf_part(link, before, bits, leaf, at)
  }

  if is_part(pages, link, before, bits) and is_leaf_at(pages, link.page.number, leaf) {
    end = before.size + link.tally.size
    if 0 <= at <= leaf.size {
      counts_add(bits, before.size, end, at)
      zeros_are_the_rest(leaf.bits()[..at])
    }
  }
}

// Whether a branch has the counts of its link, and each of its children leads to its own part.
spec fn is_step_down(
  pages: [Page],
  link: Link,
  before: Tally,
  bits: [Bool],
  branch: Branch,
) -> Bool {
  branch.has_possible_counts()
    and branch.size_before(branch.children.size) == link.tally.size
    and branch.ones_before(branch.children.size) == link.tally.ones
    and every index in 0..branch.children.size { is_child_part(pages, before, bits, branch, index) }
}

spec fn is_child_part(
  pages: [Page],
  before: Tally,
  bits: [Bool],
  branch: Branch,
  index: Int,
) -> Bool {
  require 0 <= index < branch.children.size

  from = before.size + branch.size_before(index)
  to = before.size + branch.size_before(index + 1)
  0 <= from <= to <= bits.size
    and bits[..from].count_of(true) == before.ones + branch.ones_before(index)
    and bits[from..to].count_of(true) == branch.ones_before(index + 1) - branch.ones_before(index)
    and is_tree(pages, branch.children[index].page.number, bits[from..to])
}

proof fn step_down(pages: [Page], link: Link, before: Tally, bits: [Bool], branch: Branch) {
  about is_step_down(pages, link, before, bits, branch)
  claim if is_part(pages, link, before, bits) and is_branch_at(pages, link.page.number, branch) {
    is_step_down(pages, link, before, bits, branch)
  }
}

// These three say the same of any layer that agrees with the pages that a descent has read.
spec fn is_on_path(start: Pager, root: Link, link: Link, before: Tally) -> Bool {
  every pages: List<Page> {
    every bits: List<Bool> {
      if reads_from(start, pages) and is_layer(pages, root, bits) {
        is_part(pages, link, before, bits)
      }
    }
  }
}

spec fn has_reached_leaf(
  start: Pager,
  root: Link,
  link: Link,
  before: Tally,
  leaf: Leaf,
  at: Int,
) -> Bool {
  every pages: List<Page> {
    every bits: List<Bool> {
      if reads_from(start, pages) and is_layer(pages, root, bits) {
        is_part(pages, link, before, bits)
          and is_leaf_at(pages, link.page.number, leaf)
          and is_leaf_part(link, before, bits, leaf, at)
      }
    }
  }
}

spec fn has_reached_branch(
  start: Pager,
  root: Link,
  link: Link,
  before: Tally,
  branch: Branch,
) -> Bool {
  every pages: List<Page> {
    every bits: List<Bool> {
      if reads_from(start, pages) and is_layer(pages, root, bits) {
        is_branch_at(pages, link.page.number, branch)
          and is_step_down(pages, link, before, bits, branch)
      }
    }
  }
}

// Whether a leaf holds the `bit` that's sought, and whatever is found in it is found in the layer.
spec fn has_found_leaf(
  start: Pager,
  root: Link,
  before: Tally,
  leaf: Leaf,
  bit: Bool,
  skipped: Int,
) -> Bool {
  every pages: List<Page> {
    every bits: List<Bool> {
      if reads_from(start, pages) and is_layer(pages, root, bits) {
        0 <= skipped - count_in(before, bit) < leaf.bits().count_of(bit)
          and is_leaf_after(before, bits, leaf)
      }
    }
  }
}

spec fn count_in(tally: Tally, bit: Bool) -> Int {
  if bit { tally.ones } else { tally.size - tally.ones }
}

spec fn is_leaf_after(before: Tally, bits: [Bool], leaf: Leaf) -> Bool {
  0 <= before.size <= bits.size - leaf.size
    and is_tally_of(before, bits[..before.size])
    and leaf.bits() == bits[before.size..before.size + leaf.size]
}

proof fn found_in_leaf(before: Tally, bits: [Bool], leaf: Leaf, bit: Bool, skipped: Int, at: Int) {
  about is_leaf_after(before, bits, leaf), is_appearance(leaf.bits(), bit, skipped, at)
  claim if is_leaf_after(before, bits, leaf) and is_appearance(leaf.bits(), bit, skipped, at) {
    is_appearance(bits, bit, count_in(before, bit) + skipped, before.size + at)
  }

  if is_leaf_after(before, bits, leaf) and is_appearance(leaf.bits(), bit, skipped, at) {
    prove bits[..before.size + at] == bits[..before.size] + leaf.bits()[..at]
    zeros_are_the_rest(bits[..before.size])
  }
}
