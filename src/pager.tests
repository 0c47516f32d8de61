import system { FakeDisk }
import ./branch { Link, Tally }
import ./leaf { Leaf }

with Fs, Disk, FileInfo, FileControl = FakeDisk.new()

// A page that can be told from others by its size.
fn marked(mark: Size) -> Page { :node(:leaf(Leaf.of(mark, _ => true))) }

// Every page here is a root, so that the header has its pointer.
fn Pager.add_root(edit self, mark: Size) {
  root = Link { page: @add(marked(mark)), tally: Tally {} }
  @header.roots.push(root)
}

fn Pager.pointer(self, number: Int) -> Pointer { @header.roots[number - 1].page }

fn create_with(marks: [Size]) {
  var pager = Pager.create("s", Capacity {})
  for mark in marks { pager.add_root(mark) }
  expect pager.commit() is :in_place
}

fn stored_marks() -> List<Int> {
  var pager = Pager.open("s", :reading), marks = List<Int>()
  for number in 1..pager.header.page_count {
    if pager.page(pager.pointer(number)) is :node(:leaf(leaf)) { marks.push(leaf.size) }
  }

  marks
}

// Changes both pages of a store and adds a third.
fn change_everything() -> Committed {
  var pager = Pager.open("s", :editing)
  pager.put(1, marked(11))
  if edit pager.change(pager.pointer(2)) is :node(:leaf(leaf)) { leaf.insert(0, true) }
  pager.add_root(31)
  pager.commit()
}

test "only committed changes are stored" {
  create_with([10, 20])
  var pager = Pager.open("s", :editing)
  pager.put(1, marked(99))
  _ = take pager
  expect stored_marks() == [10, 20]

  expect change_everything() is :in_place
  expect stored_marks() == [11, 21, 31]
  expect Fs.files.keys() == ["s/codes.pages"]
}

test "a page that was dropped from the cache is read again, and no other is" {
  create_with([10, 20, 30])
  var pager = Pager.open("s", :reading, cache_size: 2)
  for (number, reads) in [(1, 1), (2, 1), (1, 0), (3, 1), (1, 0), (2, 1), (3, 1), (1, 1)] {
    earlier = Disk.read_at.calls.size
    expect pager.page(pager.pointer(number)) == marked(number * 10)
    expect Disk.read_at.calls.size - earlier == reads
  }
}

test "a changed page outlasts the cache, and its old contents never come back" {
  create_with([10, 20, 30])
  var pager = Pager.open("s", :editing, cache_size: each(1, 2, 9))
  for mark in [11, 12] {
    if edit pager.change(pager.pointer(1)) is :node(:leaf(leaf)) { leaf.insert(0, true) }
    for number in [2, 3, 2] {
      expect pager.page(pager.pointer(number)) == marked(number * 10)
    }

    expect pager.page(pager.pointer(1)) == marked(mark)
    expect pager.commit() is :in_place
    expect pager.page(pager.pointer(1)) == marked(mark)
  }
}

test "a page that's damaged after it left the cache is reported when it's read again" {
  create_with([10, 20])
  var pager = Pager.open("s", :reading, cache_size: 1)
  for number in [1, 2] {
    expect pager.page(pager.pointer(number)) == marked(number * 10)
  }

  io.open_to_write("s/codes.pages").write_at(4096 + 20, "x")
  expect pager.page(pager.pointer(1)) fails Damage.in_page(1)
}

test "freed pages are used again before the file grows" {
  create_with([10, 20, 30])
  var pager = Pager.open("s", :editing)
  pager.free(1)
  pager.free(3)
  _ = pager.commit()
  expect [1, 2, 3].map(mark => pager.add(marked(mark)).number) == [3, 1, 4]
}

test "a store is neither made twice nor made by opening it" {
  expect Pager.open("s", :editing) fails FolderError.no_store
  create_with([10])
  expect Pager.create("s", Capacity {}) fails FolderError.has_store
}

test "a commit goes to the store that was opened, even if another has taken its name" {
  create_with([70, 80, 90])
  io.rename("s", "other")
  create_with([10, 20])
  var pager = Pager.open("s", :editing)
  pager.put(1, marked(11))

  io.rename("s", "moved")
  io.rename("other", "s")
  expect pager.commit() is :in_place
  _ = take pager
  expect stored_marks() == [70, 80, 90]

  io.remove_tree("s")
  io.rename("moved", "s")
  expect stored_marks() == [11, 20]
}

test "an editor that can't lock the gate still has the store to itself" {
  create_with([10])
  FileControl.flock.answer_next(:failed(:unsupported))
  _editor = Pager.open("s", :editing)
  expect io.lock("s/", 0s, shared: true) fails io.Error { reason: :busy, .. }
}

test "a store whose first commit only reached the journal isn't made again" {
  var pager = Pager.create("s", Capacity {})
  pager.add_root(10)
  Disk.resize.answer_next(:failed(:full))
  expect pager.commit() is :in_journal(_)
  _ = take pager

  // A kill just after the entry was saved leaves no file of pages at all.
  io.remove("s/codes.pages")
  expect Fs.files.keys() == ["s/codes.journal"]
  expect Pager.create("s", Capacity {}) fails FolderError.has_store
  expect stored_marks() == [10]
}

test "a power cut leaves all of a commit or none, and all if it had returned" {
  create_with([10, 20])
  Disk.power_loss_after = each(0..20)
  is_acknowledged = {
    _ = change_everything()
    true
  } catch _ {
    false
  }

  Disk.restart(each(0..8))
  marks = stored_marks()
  expect marks == [11, 21, 31] or (marks == [10, 20] and not is_acknowledged)
}

test "a commit that only reached the journal is read, and the next one finishes it" {
  create_with([10, 20])
  Disk.resize.answer_next(:failed(:full))
  expect change_everything() is :in_journal(_)
  expect stored_marks() == [11, 21, 31]

  expect Pager.open("s", :editing).commit() is :in_place
  expect Fs.files.keys() == ["s/codes.pages"]
  expect stored_marks() == [11, 21, 31]
}

test "a commit looks for a new hard link by itself, even if it has nothing to save" {
  create_with([10])
  var pager = Pager.open("s", :editing)
  if each(false, true) { pager.put(1, marked(11)) }
  file_details.make_hard_link("s/codes.pages", "backup")
  expect pager.commit() fails FolderError.hard_linked
  _ = take pager

  expect io.list_names("s") == ["codes.pages"] and stored_marks() == [10]
}

test "a commit whose pages were protected after its turn came stays in the journal" {
  create_with([10])
  var pager = Pager.open("s", :editing)
  pager.put(1, marked(11))
  file_details.chmod("s/codes.pages", 0o444)
  expect pager.commit() is :in_journal(_)
  _ = take pager

  expect stored_marks() == [11]
  expect Pager.open("s", :editing) fails FolderError.write_protected
}

test "damaged, misplaced and missing pages are reported" {
  create_with([10, 20])
  good = io.read("s/codes.pages")
  (header, first, second) = (good[..4096], good[4096..8192], good[8192..])

  io.save("s/codes.pages", concat([header, second, first]))
  expect stored_marks() fails Damage.in_page(1)
  io.save("s/codes.pages", concat([header, first, second[1..], "x"]))
  expect stored_marks() fails Damage.in_page(2)
  io.save("s/codes.pages", concat([header, first]))
  expect stored_marks() fails Damage.wrong_file_size

  io.save("s/codes.pages", good)
  io.save("s/codes.journal", "not an entry")
  expect stored_marks() fails Damage.in_journal
}

test "a file that was cut short or has grown is reported, with or without a journal" {
  create_with([10, 20])
  good = io.read("s/codes.pages")
  for bytes in [good + [0], good + good[4096..8192], copy good[..good.size - 1], []] {
    io.save("s/codes.pages", bytes)
    expect Pager.open("s", :reading) fails Damage.wrong_file_size
  }

  io.save("s/codes.pages", good)
  Disk.resize.answer_next(:failed(:full))
  expect change_everything() is :in_journal(_)
  io.save("s/codes.pages", good[..8192])
  expect Pager.open("s", :editing) fails Damage.wrong_file_size
}

test "pages that an unfinished commit added to the file aren't trusted" {
  create_with([10])
  var pager = Pager.open("s", :editing)
  pager.put(1, marked(11))
  Disk.resize.answer_next(:failed(:full))
  expect pager.commit() is :in_journal(_)
  _ = take pager

  io.open_to_write("s/codes.pages").add(page.encode(2, marked(20)))
  pager = Pager.open("s", :reading)
  expect pager.page(page.pointer_to(2, marked(20))) fails Damage.in_page(2)
}

test "a first page that isn't a header is reported" {
  create_with([10])
  io.open_to_write("s/codes.pages").write_at(0, page.encode(0, marked(10)))
  expect Pager.open("s", :reading) fails Damage.in_page(0)
}

test "a damaged list of free pages is reported, and never hands out a page that's in use" {
  create_with([10, 20])
  var pager = Pager.open("s", :editing)
  pager.header.first_free = pager.pointer(1)
  expect pager.add(marked(99)) fails Damage.in_page(1)
  expect pager.free_pages() fails Damage.in_page(1)
  expect pager.page(pager.pointer(1)) == marked(10)

  pager.put(1, :free(pager.pointer(2)))
  pager.put(2, :free(pager.pointer(1)))
  expect pager.free_pages() fails Damage.in_page(_)
}

test "a free page from another version is reported, and isn't followed to a page that's in use" {
  create_with([10, 20])
  var pager = Pager.open("s", :editing)
  for number in [1, 2] { pager.free(number) }
  _ = pager.commit()
  earlier = io.read("s/codes.pages")

  for mark in [21, 11] { _ = pager.add(marked(mark)) }
  pager.free(2)
  _ = pager.commit()
  io.open_to_write("s/codes.pages").write_at(8192, earlier[8192..])
  expect pager.add(marked(99)) fails Damage.mixed_versions(2)
  expect pager.free_pages() fails Damage.mixed_versions(2)
}
