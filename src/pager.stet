// A store's pages, and the only code that touches its files.
//
// Changed pages stay in memory until a commit. That saves them all as one journal entry, which
// appears whole or not at all, and only then writes them in place and removes the entry. There's no
// separate recovery: the pages of an entry that a crash left behind are simply still changed, so
// readers see them, and the next commit's entry includes them.
//
// The header says which version of the store this is. Every other page is reached from it by
// pointers, and is only read if it has its pointer's digest, so none can be from another version.
//
// This file has the cache, the free pages and the commit. The rest is in parts, and not in modules
// of their own, so that no open folder or file is ever handed to other code.
part pager/turns, pager/opening, pager/protection

import file_details
import io
import lru { Lru }
import ./branch { PageNumber, Pointer }
import ./journal { Entry }
import ./page { Capacity, Damage, Header, Page, page_bytes }

const pages_name = "codes.pages"
const journal_name = "codes.journal"

// This is 64 MiB. It doesn't limit the size of a store.
pub const usual_cache_size = 16_384

pub table FolderError | message: LogLine {
  no_store            | "there's no store in this folder"
  has_store           | "there's already a store in this folder"
  hard_linked         | "the file of pages has another hard link. A plain copy of the folder can be edited"
  write_protected     | "the store is write-protected"
}

pub FolderError is Shown {
  fn text(self) -> LogLine { @message }
}

// It holds the folder's lock until it's dropped. Readers share the lock, and an editor is alone.
pub type Pager {
  pub header: Header,
  folder: io.Folder,
  access: Access,
  lock: io.Lock,
  file: io.File?,  // none if the file has no pages that count yet
  changed: Entry,
  cache: Lru<PageNumber, Page> = cache_of(usual_cache_size),
}
  claim lru.is_well_formed(@cache)

  // The cache never has a changed page, whose old contents would come back after the commit.
  claim every entry in @cache.entries { not @changed.pages.has(entry.key) }

// A proof can't know what a disk holds. So the claims about queries are about any list of pages
// that agrees with those in memory when the query starts, and with each that it then reads.
pub spec fn Pager.agrees_with(self, pages: [Page]) -> Bool {
  (every number, held in @changed.pages { number < pages.size and pages[number] == held })
    and every entry in @cache.entries { entry.key < pages.size and pages[entry.key] == entry.value }
}

pub spec fn reads_from(start: Pager, pages: [Page]) -> Bool {
  start.agrees_with(pages)
    and every Pager.load(_, pointer) returned found {
      pointer.number < pages.size and pages[pointer.number] == found
    }
}

// Whether nothing has been changed, and the cache has only gained pages that were read.
pub spec fn has_only_read(start: Pager, now: Pager) -> Bool {
  now.header == start.header and every pages: List<Page> {
    if reads_from(start, pages) { now.agrees_with(pages) }
  }
}

// Returns the page for reading only. An edit has to go through `change`, or it won't be saved.
pub fn Pager.page(edit self, pointer: Pointer) -> edit Page fails Damage | io.Error {
  if edit @changed.pages.get(pointer.number) is some(found) { return found }
  index = @cached_index(pointer)
  @cache.value(index)
}

// Returns the page for editing, and makes it part of the next commit.
pub fn Pager.change(edit self, pointer: Pointer) -> edit Page fails Damage | io.Error {
  number = pointer.number
  if not @changed.pages.has(number) { @put(number, copy @page(pointer)) }
  @changed.pages.get(number) else panic("a changed page is missing")
}

pub fn Pager.put(edit self, number: PageNumber, take contents: Page) {
  @cache.remove(number)
  @changed.pages[number] = contents
}

// Stores a new page, in the place of a freed one if there is any.
pub fn Pager.add(edit self, take contents: Page) -> Pointer {
  number = @header.first_free?.number else @header.page_count
  if @header.first_free is some(freed) {
    :free(next) = @page(freed) else fail Damage.in_page(number)
    @header.first_free = next
  } else {
    @header.page_count += 1
  }

  @put(number, contents)
  Pointer { number }
}

// A free page doesn't change until it's used again, so it needn't wait for a commit for its digest.
pub fn Pager.free(edit self, number: PageNumber) {
  contents: Page = :free(@header.first_free)
  @header.first_free = page.pointer_to(number, contents)
  @put(number, contents)
}

pub fn Pager.free_pages(edit self) -> List<PageNumber> {
  var pages = List<PageNumber>(), next = @header.first_free
  while next is some(pointer) {
    number = pointer.number

    // A list that's longer than the file goes in a circle.
    if pages.size >= @header.page_count { fail Damage.in_page(number) }
    :free(after) = @page(pointer) else fail Damage.in_page(number)
    pages.push(number)
    next = after
  }

  pages
}

// Where a commit has left its pages. They're durable in either case.
pub type Committed = in_place | in_journal(why: LogLine)

// If this fails, the store on disk has either all of the changes or none.
pub fn Pager.commit(edit self) -> Committed {
  require @access is :editing
  claim before Pager.save_changes(_) {
    refuse_new_hard_link returned _ and Pager.save_changes never called
  }

  claim if succeeds { Pager.save_changes returned _ }

  refuse_new_hard_link(@folder)
  @save_changes()
}

// The part of a commit that changes the disk. From here on, the edit can't be refused.
fn Pager.save_changes(edit self) -> Committed {
  // Changes are saved as one entry, and the file of pages isn't touched until that's durable.
  claim io.Folder.save.calls.size <= 1
  claim before io.Folder.save(_, name, _, _, is_durable) { name == journal_name and is_durable }
  claim if succeeds and not (old @changed.pages).is_empty() { io.Folder.save returned _ }
  claim before io.Folder.open_to_write(_, name, _, _, is_durable) {
    io.Folder.save returned _ and name == pages_name and is_durable
  }

  claim before io.File.resize(_, _) { io.Folder.save returned _ and io.File.sync never called }
  claim before io.File.write_at(_, _, _) { io.Folder.save returned _ and io.File.sync never called }

  // A file with another name may be another folder's too, so it's never written.
  claim before io.File.resize(file, _) { has_one_name(file) }
  claim before io.File.write_at(file, _, _) { has_one_name(file) }

  // Only the entry is removed, once the pages have been written without a failure, and then synced.
  claim before io.Folder.remove(_, name, _) {
    name == journal_name and io.File.sync returned _ and io.File.write_at never failed
  }

  claim never uses files except [
    io.Folder.save,
    io.Folder.open_to_write,
    file_details.metadata_of,
    io.File.resize,
    io.File.write_at,
    io.File.sync,
    io.Folder.remove,
  ]

  if @changed.pages.is_empty() { return :in_place }
  for edit root in @header.roots { root.page = @changed.seal(root.page) }
  @put(0, :header(@header))
  entry = @changed.encode()
  @folder.save(journal_name, entry)

  // The change is made now. A caller who was told of a failure would make it a second time.
  @write_in_place(entry) catch why { return :in_journal("{why}") }
  :in_place
}

fn Pager.write_in_place(edit self, entry: [u8]) {
  file = @folder.open_to_write(pages_name, create: @changed.kept_pages == 0)
  refuse_hard_link(file)  // The last of the three looks in pager/protection.stet.

  // Blocks that an earlier attempt added and failed to sync can't be trusted until they're cut off.
  file.resize(@changed.kept_pages * page_bytes)
  for image in journal.images(entry).chunks(page_bytes) {
    file.write_at(page.number_of(image) * page_bytes, image)
  }

  file.sync()
  @file = file
  @changed = Entry { kept_pages: @header.page_count, pages: Map() }

  // If a power cut brings the entry back, it only repeats what the file has.
  @folder.remove(journal_name, durable: false)
}

// Returns where the cache has an unchanged page, which is read first if it isn't there.
fn Pager.cached_index(edit self, pointer: Pointer) -> Int {
  proved require not @changed.pages.has(pointer.number)
  claim before Pager.load(_, asked) { asked == pointer }
  claim identical(@changed, old @changed) and @header == old @header
  claim if succeeds {
    0 <= result < @cache.entries.size and @cache.entries[result].key == pointer.number
  }

  claim if succeeds { has_only_read(old self, self) }

  if @cache.find_index(pointer.number) is some(index) { return index }
  _ = @cache.put(pointer.number, @load(pointer), 1)
  @cache.find_index(pointer.number) else panic("the cache dropped its newest page")
}

fn Pager.load(self, pointer: Pointer) -> Page {
  // The page comes from an image that has the pointer's digest.
  claim if succeeds {
    any page.decode(image) returned some((_, decoded)) {
      decoded == result and page.digest_of(image) == pointer.digest
    }
  }

  number = pointer.number
  if number >= @changed.kept_pages { fail Damage.in_page(number) }
  image = read_image(@file, number)
  found = page_in(image, number)
  if page.digest_of(image) != pointer.digest { fail Damage.mixed_versions(number) }
  found
}

fn cache_of(size: Int) -> Lru<PageNumber, Page> { Lru.new(size, size) }

fn read_image(file: read io.File?, number: PageNumber) -> List<u8> {
  opened = file else fail Damage.in_page(number)
  opened.read_exact(number * page_bytes, page_bytes) else fail Damage.wrong_file_size
}

fn page_in(image: [u8], number: PageNumber) -> Page {
  (stated_number, found) = page.decode(image) else fail Damage.in_page(number)
  if stated_number != number { fail Damage.in_page(number) }
  found
}
