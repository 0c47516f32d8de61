// A journal entry: the new image of every page that a change touches, under one checksum.
import crc
import ./branch { Branch, PageNumber, Pointer }
import ./page { Page, page_bytes }

// The store's state is the first `kept_pages` pages of its file, with `pages` laid over them.
pub data Entry { kept_pages: PageNumber, pages: Map<PageNumber, Page> }

const head_bytes = 8
const checksum_bytes = 4

// Brings the digests up to date in this page and below it, and returns the pointer with its own.
// An edit changes every page above those that it changes, so the others needn't be read.
pub fn Entry.seal(edit self, pointer: Pointer) -> Pointer {
  claim @kept_pages == old @kept_pages and result.number == pointer.number
  claim every number: PageNumber { @pages.has(number) == (old @pages).has(number) }

  number = pointer.number
  var contents = @pages.swap_remove(number) else return pointer
  if contents is :node(:branch(branch)) {
    var links = branch.links()
    for edit link in links { link.page = @seal(link.page) }
    contents = :node(:branch(Branch.of(links)))
  }

  sealed = page.pointer_to(number, contents)
  @pages[number] = contents
  sealed
}

// Returns `kept_pages`, then the images in the order of their numbers, and then a CRC-32C.
pub fn Entry.encode(self) -> List<u8> {
  var bytes = List<u8>()
  bytes.reserve(head_bytes + @pages.size * page_bytes + checksum_bytes)
  bytes.put_le64(u64(@kept_pages))
  for number in @pages.keys().sorted() {
    bytes.extend(page.encode(number, @pages.get(number) else panic("a listed key is missing")))
  }

  bytes.put_le32(crc.crc32c(0, bytes))
  bytes
}

// Returns none if the bytes are damaged.
pub fn decode(bytes: [u8]) -> Entry? {
  end = bytes.size - checksum_bytes
  if end < head_bytes or bytes.load_le32(end) != crc.crc32c(0, bytes[..end]) { return none }

  var entry = Entry { kept_pages: try PageNumber.of(bytes.load_le64(0)), pages: Map() }
  for image in images(bytes).chunks(page_bytes) {
    (number, found) = try page.decode(image)
    entry.pages[number] = found
  }

  entry
}

// Returns what would be the header's image in these bytes, which needn't be a good entry.
pub fn first_image(bytes: [u8]) -> [u8]? { bytes.slice(head_bytes, head_bytes + page_bytes) }

// Returns the part of an encoded entry that has its pages' images, one after another.
pub fn images(bytes: [u8]) -> [u8] { bytes[head_bytes..bytes.size - checksum_bytes] }
