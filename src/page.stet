// The kinds of page, and their images on disk.
//
// An image has a CRC-32C of the rest of it, the page's number, its kind, its fields, and zeros to
// fill it. Numbers are little-endian. The page's number shows up an image that's in the wrong
// place.
import crc
import cursor { Cursor }
import xxh
import ./branch { Branch, Link, PageNumber, Pointer, Tally }
import ./leaf { Leaf }

pub const page_bytes = 4096
const magic = "wavelet2"
const older_magic = "wavelet1"
const max_leaf_bits = 30_720
const max_children = 127

// A code is an Int that isn't negative, so it has this many bits.
pub const max_layers = 63

// How much a page may hold. The defaults fill it, and tests use less to get deep trees cheaply.
pub data Capacity { leaf_bits: Int = max_leaf_bits, children: Int = max_children }
  where 8 <= leaf_bits <= max_leaf_bits and 4 <= children <= max_children

// Page 0.
pub data Header {
  capacity: Capacity,
  page_count: PageNumber = 1,
  first_free: Pointer? = none,
  roots: List<Link> = [],  // one for each layer, starting with that of the codes' highest bit
}

pub type Page = header(Header) | node(Node) | free(next: Pointer?)

// A page that's part of a layer.
pub type Node = branch(Branch) | leaf(Leaf)

pub fn Node.tally(self) -> Tally {
  match self {
    :branch(branch) => branch.tally()
    :leaf(leaf) => Tally { size: leaf.size, ones: leaf.ones() }
  }
}

// Whether two nodes have just the bits or the children of a third, in the same order.
pub spec fn is_split_into(whole: Node, first: Node, second: Node) -> Bool {
  match whole {
    :leaf(all) => first is :leaf(a) and second is :leaf(b) and all.bits() == a.bits() + b.bits()
    :branch(all) =>
      first is :branch(a) and second is :branch(b) and all.shares() == a.shares() + b.shares()
  }
}

// Returns none if the two are of different kinds.
pub fn Node.joined(self, next: Node) -> Node? {
  claim (result is none) == ((self is :leaf(_)) != (next is :leaf(_)))
  claim if result is some(whole) { is_split_into(whole, self, next) }

  if self is :leaf(first) and next is :leaf(second) { return :leaf(first.joined(second)) }
  if self is :branch(first) and next is :branch(second) {
    return :branch(Branch.of(first.links() + second.links()))
  }

  none
}

pub fn Node.halves(self) -> (Node, Node) {
  claim is_split_into(self, result.0, result.1)

  match self {
    :leaf(leaf) => {
      (first, second) = leaf.halves()
      (:leaf(first), :leaf(second))
    }
    :branch(branch) => {
      links = branch.links()
      (:branch(Branch.of(links[..links.size / 2])), :branch(Branch.of(links[links.size / 2..])))
    }
  }
}

pub type Damage = in_page(Int) | mixed_versions(page: Int) | in_journal | wrong_file_size

pub Damage is Shown {
  fn text(self) -> LogLine {
    match self {
      :in_page(number) => "page {number} is damaged"
      :mixed_versions(number) => "the store is damaged: page {number} is from another version of it"
      :in_journal => "the journal is damaged"
      :wrong_file_size => "the file of pages has the wrong size"
    }
  }
}

pub fn encode(number: PageNumber, page: Page) -> List<u8> {
  var image = List.filled(4, u8(0))
  image.reserve(page_bytes)
  image.put_le64(u64(number))
  match page {
    :header(header) => put_header(edit image, header)
    :node(:branch(branch)) => put_branch(edit image, branch)
    :node(:leaf(leaf)) => put_leaf(edit image, leaf)
    :free(next) => {
      image.push('F')
      put_pointer(edit image, next else no_page)
    }
  }

  image.grow_by(page_bytes - image.size, 0)
  image.store_le32(0, crc.crc32c(0, image[4..]))
  image
}

// Returns the page and its number, or none if the image is damaged.
pub fn decode(image: [u8]) -> (PageNumber, Page)? {
  if not is_intact(image) { return none }
  var fields = cursor.new(image[4..])
  read_page(edit fields) catch cursor.Error(_) { none }
}

// Whether this is a header in the format whose pointers had no digests.
pub fn is_older_header(image: [u8]) -> Bool {
  is_intact(image) and image[12..].starts_with("H{older_magic}")
}

// What a pointer holds of its page's image. The image's own CRC wouldn't do: CRCs are linear, so
// equal changes to two leaves could cancel out in a page above them.
pub fn digest_of(image: [u8]) -> u64 { xxh.xxh64(image) }

pub fn pointer_to(number: PageNumber, page: Page) -> Pointer {
  Pointer { number, digest: digest_of(encode(number, page)) }
}

// Returns the number of the page that `encode` made this image for.
pub fn number_of(image: [u8]) -> PageNumber { PageNumber(image.load_le64(4)) }

fn is_intact(image: [u8]) -> Bool {
  image.size == page_bytes and image.load_le32(0) == crc.crc32c(0, image[4..])
}

fn put_header(edit image: List<u8>, header: Header) {
  image.push('H')
  image.extend(magic)
  image.put_le16(u16(header.capacity.leaf_bits))
  image.put_le16(u16(header.capacity.children))
  image.put_le64(u64(header.page_count))
  put_pointer(edit image, header.first_free else no_page)
  image.put_le16(u16(header.roots.size))
  for root in header.roots { put_counts(edit image, root.page, root.tally) }
}

fn put_branch(edit image: List<u8>, branch: Branch) {
  image.push('B')
  image.put_le16(u16(branch.children.size))
  for child in branch.children { put_counts(edit image, child.page, child.through) }
}

fn put_leaf(edit image: List<u8>, leaf: Leaf) {
  image.push('L')
  image.put_le16(u16(leaf.size))
  for word in leaf.words { image.put_le64(word) }
  for ones in leaf.running { image.put_le16(u16(ones)) }
}

fn put_counts(edit image: List<u8>, page: Pointer, tally: Tally) {
  put_pointer(edit image, page)
  for number in [tally.size, tally.ones] { image.put_le64(u64(number)) }
}

fn put_pointer(edit image: List<u8>, pointer: Pointer) {
  image.put_le64(u64(pointer.number))
  image.put_le64(pointer.digest)
}

fn read_page(edit fields: Cursor) -> (PageNumber, Page)? {
  number = try PageNumber.of(fields.le64())
  page: Page = match fields.u8() {
    'H' => :header(try read_header(edit fields))
    'B' => :node(:branch(try read_branch(edit fields)))
    'L' => :node(:leaf(try read_leaf(edit fields)))
    'F' => :free(unless_zero(try read_pointer(edit fields)))
    else => return none
  }

  (number, page)
}

fn read_header(edit fields: Cursor) -> Header? {
  if fields.bytes(magic.size) != magic.bytes { return none }
  leaf_bits = Int(fields.le16())
  children = Int(fields.le16())
  if not (8 <= leaf_bits <= max_leaf_bits and 4 <= children <= max_children) { return none }
  page_count = try PageNumber.of(fields.le64())
  first_free = unless_zero(try read_pointer(edit fields))

  var roots = List<Link>()
  for _ in 0..Int(fields.le16()) {
    (page, tally) = try read_counts(edit fields)
    roots.push(Link { page, tally })
  }

  if roots.size > max_layers { return none }
  Header { capacity: Capacity { leaf_bits, children }, page_count, first_free, roots }
}

fn read_branch(edit fields: Cursor) -> Branch? {
  var links = List<Link>(), before = Tally {}
  for _ in 0..Int(fields.le16()) {
    (page, through) = try read_counts(edit fields)
    tally = through.minus(before)
    if tally.size < 1 or not (0 <= tally.ones <= tally.size) { return none }
    links.push(Link { page, tally })
    before = through
  }

  // With two children or more, each step down leads to fewer bits, so no descent can go in circles.
  if links.size < 2 { return none }
  Branch.of(links)
}

fn read_leaf(edit fields: Cursor) -> Leaf? {
  size = Int(fields.le16())
  if size > max_leaf_bits { return none }
  words = List.filled_by(leaf.word_count(size), _ => fields.le64())
  found = try Leaf.from_words(size, words)
  for ones in found.running {
    if fields.le16() != ones { return none }
  }

  found
}

fn read_counts(edit fields: Cursor) -> (Pointer, Tally)? {
  page = try read_pointer(edit fields)
  size = try Size.of(fields.le64())
  ones = try Size.of(fields.le64())
  if ones > size { return none }
  (page, Tally { size, ones })
}

fn read_pointer(edit fields: Cursor) -> Pointer? {
  number = try PageNumber.of(fields.le64())
  Pointer { number, digest: fields.le64() }
}

// Page 0 is never free, so 0 stands for none.
const no_page = Pointer { number: 0 }

fn unless_zero(pointer: Pointer) -> Pointer? {
  if pointer.number == 0 { none } else { pointer }
}
