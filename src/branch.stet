// An inner page of a layer. It lists its children with running counts of their bits and ones.

// The limit keeps a page's offset in its file within an Int.
pub type PageNumber = Int where 0 <= it <= 1 << 48

// Names one version of a page, by the digest of its image. That image has the pointers to the pages
// below it, so a pointer fixes the version of all those too. While a page has changes that aren't
// committed, the digest means nothing. The commit fills it in.
pub data Pointer { number: PageNumber, digest: u64 = 0 }

// How many bits something holds, and how many of them are ones.
pub data Tally { size: Int = 0, ones: Int = 0 }

pub fn Tally.count(self, bit: Bool) -> Int {
  if bit { @ones } else { @size - @ones }
}

pub fn Tally.plus(self, other: Tally) -> Tally {
  Tally { size: @size + other.size, ones: @ones + other.ones }
}

pub fn Tally.minus(self, other: Tally) -> Tally {
  Tally { size: @size - other.size, ones: @ones - other.ones }
}

// A page, and all that's stored in or below it.
pub data Link { page: Pointer, tally: Tally }

// `through` covers this child and all those before it.
pub data Child { page: Pointer, through: Tally }

pub type Branch { pub readonly children: List<Child> }

// A child with its own counts, and not running ones. The claims below say that a branch behaves as
// a plain list of these.
pub spec data Share { page: Pointer, size: Int, ones: Int }

pub spec fn Link.share(self) -> Share {
  Share { page: @page, size: @tally.size, ones: @tally.ones }
}

pub spec fn Branch.shares(self) -> [Share] {
  claim result.size == @children.size

  range_list(0, @children.size).map(index => Share {
    page: @children[index].page,
    size: @size_before(index + 1) - @size_before(index),
    ones: @ones_before(index + 1) - @ones_before(index),
  })
}

pub spec fn Branch.size_before(self, index: Int) -> Int { size_through(@children, index - 1) }
pub spec fn Branch.ones_before(self, index: Int) -> Int { ones_through(@children, index - 1) }

spec fn size_through(children: [Child], index: Int) -> Int {
  if 0 <= index < children.size { children[index].through.size } else { 0 }
}

spec fn ones_through(children: [Child], index: Int) -> Int {
  if 0 <= index < children.size { children[index].through.ones } else { 0 }
}

pub spec fn Branch.count_before(self, bit: Bool, index: Int) -> Int {
  if bit { @ones_before(index) } else { @size_before(index) - @ones_before(index) }
}

pub spec fn Branch.has_possible_counts(self) -> Bool {
  every child in @children { 0 <= child.through.ones <= child.through.size }
}

// A running count is the total of the children before it.
pub proof fn running_counts_add_up(branch: Branch, index: Int) {
  require 0 <= index <= branch.children.size
  decreases index
  claim branch.size_before(index) == branch.shares()[..index].sum(share => share.size)
  claim branch.ones_before(index) == branch.shares()[..index].sum(share => share.ones)

  if index > 0 { running_counts_add_up(branch, index - 1) }
}

pub fn Branch.of(links: [Link]) -> Branch {
  claim result.shares() == links.map(link => link.share())

  var children = List<Child>(), through = Tally {}
  for index, link in links {
    invariant through == if index == 0 { Tally {} } else { children[index - 1].through }

    through = through.plus(link.tally)
    children.push(Child { page: link.page, through })
  }

  Branch { children }
}

pub fn Branch.tally(self) -> Tally {
  claim result.size == @size_before(@children.size) and result.ones == @ones_before(@children.size)

  @before(@children.size)
}

// Returns the total of the children before this one.
pub fn Branch.before(self, index: Int) -> Tally {
  claim result.size == @size_before(index) and result.ones == @ones_before(index)

  if index == 0 { Tally {} } else { @children[index - 1].through }
}

pub fn Branch.link(self, index: Int) -> Link {
  claim 0 <= index < @children.size and result.share() == @shares()[index]

  Link { page: @children[index].page, tally: @children[index].through.minus(@before(index)) }
}

pub fn Branch.links(self) -> List<Link> {
  claim result.map(link => link.share()) == @shares()

  List.filled_by(@children.size, index => @link(index))
}

// Returns the index of the child that holds this position. The end belongs to the last child.
pub fn Branch.child_at(self, at: Int) -> Int {
  claim 0 <= result < @children.size
  claim at < 0 or @size_before(result) <= at
  claim at < @size_before(result + 1) or result == @children.size - 1

  @children[..@children.size - 1].partition_point(child => child.through.size <= at)
}

// Returns the index of the child that holds the `bit` with `skipped` others like it before it.
pub fn Branch.child_with(self, bit: Bool, skipped: Int) -> Int {
  claim if @has_possible_counts() and 0 <= skipped < @count_before(bit, @children.size) {
    0 <= result < @children.size
      and @count_before(bit, result) <= skipped < @count_before(bit, result + 1)
  }

  @children.partition_point(child => child.through.count(bit) <= skipped)
}

pub fn Branch.set_tally(edit self, index: Int, tally: Tally) {
  claim 0 <= index < old @children.size
  claim @shares() == (old self).shares()
    .with_item_at(index, Link { page: (old @children)[index].page, tally }.share())

  change = tally.minus(@link(index).tally)
  for edit child in @children[index..] { child.through = child.through.plus(change) }
}

// Puts `links` in the place of the children in `from..to`.
pub fn Branch.replace(edit self, from: Int, to: Int, links: [Link]) {
  claim 0 <= from <= old @children.size and 0 <= to <= old @children.size
  claim @shares()
    == (old self).shares()[..from] + links.map(link => link.share()) + (old self).shares()[to..]

  current = @links()
  self = Branch.of(current[..from] + links + current[to..])
}
