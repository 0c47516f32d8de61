// An inner page of a layer. It lists its children with running counts of their bits and ones.

// The limit keeps a page's offset in its file within an Int.
pub type PageNumber = Int where 0 <= it <= 1 << 48

// How many bits something holds, and how many of them are ones.
pub data Tally { size: Int = 0, ones: Int = 0 }

pub fn Tally.count(self, bit: Bool) -> Int {
  if bit { @ones } else { @size - @ones }
}

pub fn Tally.plus(self, other: Tally) -> Tally {
  Tally { size: @size + other.size, ones: @ones + other.ones }
}

pub fn Tally.minus(self, other: Tally) -> Tally {
  Tally { size: @size - other.size, ones: @ones - other.ones }
}

// A page, and all that's stored in or below it.
pub data Link { page: PageNumber, tally: Tally }

// `through` covers this child and all those before it.
pub data Child { page: PageNumber, through: Tally }

pub type Branch { pub readonly children: List<Child> }

pub fn Branch.of(links: [Link]) -> Branch {
  var children = List<Child>(), through = Tally {}
  for link in links {
    through = through.plus(link.tally)
    children.push(Child { page: link.page, through })
  }

  Branch { children }
}

pub fn Branch.tally(self) -> Tally { @before(@children.size) }

// Returns the total of the children before this one.
pub fn Branch.before(self, index: Int) -> Tally {
  if index == 0 { Tally {} } else { @children[index - 1].through }
}

pub fn Branch.link(self, index: Int) -> Link {
  Link { page: @children[index].page, tally: @children[index].through.minus(@before(index)) }
}

pub fn Branch.links(self) -> List<Link> { List.filled_by(@children.size, index => @link(index)) }

// Returns the index of the child that holds this position. The end belongs to the last child.
pub fn Branch.child_at(self, at: Int) -> Int {
  @children[..@children.size - 1].partition_point(child => child.through.size <= at)
}

// Returns the index of the child that holds the `bit` with `skipped` others like it before it.
pub fn Branch.child_with(self, bit: Bool, skipped: Int) -> Int {
  @children.partition_point(child => child.through.count(bit) <= skipped)
}

pub fn Branch.set_tally(edit self, index: Int, tally: Tally) {
  change = tally.minus(@link(index).tally)
  for edit child in @children[index..] { child.through = child.through.plus(change) }
}

// Puts `links` in the place of the children in `from..to`.
pub fn Branch.replace(edit self, from: Int, to: Int, links: [Link]) {
  current = @links()
  self = Branch.of(current[..from] + links + current[to..])
}
