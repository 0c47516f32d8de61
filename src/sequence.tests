import io
import random
import system { FakeDisk }
import ./model { Codebook }

with Fs, Disk, FileInfo, FileControl = FakeDisk.new()

// With so little in a page, a hundred paragraphs make layers that are three pages deep.
const small = Capacity { leaf_bits: 8, children: 4 }

// Begins a store s with these codes. The tests of the modules above this one use it too.
pub fn created(codes: [Int], capacity: Capacity = small) -> Sequence {
  Sequence.create("s", codes.map(code => Code(code)), capacity)
}

fn Sequence.all_codes(edit self) -> List<Int> {
  @codes(Stretch { from: 0, to: @size() }).map(code => Int(code))
}

fn Sequence.expect_answers_of(edit self, plain: [Int], code: Int, from: Int, to: Int) {
  stretch = Stretch { from, to }
  expect @size() == plain.size
  expect @codes(stretch).map(each => Int(each)) == plain[from..to]
  expect @count(code, stretch) == model.count(plain, code, from, to)
  positions = model.positions(plain, code, from, to)
  for skipped in 0..=positions.size {
    expect @find(code, skipped, stretch) == positions.get(skipped)
  }
}

// Returns the layers' pages by their numbers, with free ones in the other places.
fn Sequence.all_pages(edit self) -> List<Page> {
  var pages = List.filled(@pager.header.page_count, Page.free(none))
  var links = copy @pager.header.roots
  while links.pop() is some(link) {
    found = copy @pager.page(link.page)
    if found is :node(:branch(branch)) { links.append(branch.links()) }
    pages[link.page.number] = found
  }

  pages
}

test "every query on every stretch of a short sequence" {
  plain: List<Int> = [3, 1, 4, 1, 5, 0, 2, 6, 5, 3, 5, 7, 1, 1, 0, 4, 5]
  var sequence = created(plain)
  for to in 0..=plain.size {
    for from in 0..=to {
      for code in 0..10 { sequence.expect_answers_of(plain, code, from, to) }
    }
  }
}

test "a stored sequence answers as a plain list does" (book: Codebook, size: u8, seed: u64) {
  var rng = random.new(seed)
  plain = book.draw_list(Int(size) / 2, edit rng)
  _ = created(plain).commit()

  var sequence = Sequence.open("s", :reading)
  expect sequence.all_codes() == plain
  for _ in 0..4 {
    (from, to) = model.draw_stretch(plain.size, edit rng)
    sequence.expect_answers_of(plain, book.draw(edit rng), from, to)
  }
}

test "a query reads a few pages of each layer, however long its stretch" {
  // Each of the 4 layers has 358 leaves, below two levels of branches.
  plain = List.filled_by(20_000, at => at * 7 % 16)
  _ = created(plain, Capacity { leaf_bits: 64, children: 32 }).commit()
  var sequence = Sequence.open("s", :reading)
  stretch = Stretch { from: 100, to: 19_900 }

  at_start = Disk.read_at.calls.size
  expect sequence.count(5, stretch) == model.count(plain, 5, 100, 19_900)
  after_count = Disk.read_at.calls.size
  expect 0 < after_count - at_start <= 4 * 5

  expect sequence.find(5, 600, stretch) == model.positions(plain, 5, 100, 19_900)[600]
  expect Disk.read_at.calls.size - after_count <= 4 * 2
}

type Step = insert(Codebook) | insert_run | delete | delete_run | recode(Codebook) | save | abandon
type Steps = List<Step> where it.size <= 24

// With the small ones, pages are dropped from the cache in the middle of an edit or a query.
table Cache | size: Int {
  usual     | usual_cache_size
  one_page  | 1
  few_pages | 5
}

test "edits, commits and restarts agree with a plain list" (
  steps: Steps,
  size: u8,
  seed: u64,
  cache: Cache,
) {
  var rng = random.new(seed)
  var plain = Codebook.few.draw_list(Int(size) / 4, edit rng)
  _ = created(plain).commit()
  var saved = copy plain, sequence = Sequence.open("s", :editing, cache.size)

  for step in steps {
    at = rng.below(plain.size + 1)
    match step {
      :insert(book) => {
        plain.insert(at, book.draw(edit rng))
        sequence.insert(at, plain[at])
      }
      :insert_run => for _ in 0..20 {
        plain.insert(at, Codebook.dozens.draw(edit rng))
        sequence.insert(at, plain[at])
      }
      :delete | :delete_run => for _ in 0..min(
        if step is :delete { 1 } else { 20 },
        plain.size - at,
      ) {
        _ = plain.remove(at)
        sequence.delete(at)
      }
      :recode(book) => if at < plain.size {
        plain[at] = book.draw(edit rng)
        sequence.recode(at, plain[at])
      }
      :save => {
        expect sequence.commit() is :in_place
        saved = copy plain
      }
      :abandon => {
        _ = take sequence
        sequence = Sequence.open("s", :editing, cache.size)
        plain = copy saved
      }
    }

    (from, to) = model.draw_stretch(plain.size, edit rng)
    sequence.expect_answers_of(plain, plain.get(from) else 0, from, to)
  }

  expect sequence.all_codes() == plain
  sequence.check()

  // The proofs of the queries are about stores like this, and no proof shows that edits leave one.
  pages = sequence.all_pages()
  claim is_store(pages, sequence.pager.header.roots, plain)
}

test "an edit writes one path of pages in each layer, under one journal entry" {
  _ = created(List.filled_by(20_000, at => at % 16), Capacity { leaf_bits: 64, children: 32 })
    .commit()
  var sequence = Sequence.open("s", :editing)
  sequence.insert(9000, 5)

  // This keeps the entry in the journal, to be measured.
  Disk.resize.answer_next(:failed(:full))
  _ = sequence.commit()
  expect io.read("s/codes.journal").size / 4096 == 4 * 3 + 1
}

// Commits, and returns the number of pages that were written in place.
fn Sequence.pages_committed(edit self) -> Int {
  writes = Disk.write_at.calls.size
  expect @commit() is :in_place
  Disk.write_at.calls[writes..].count(call => call.args.data.size == 4096)
}

test "an edit that splits or joins pages still writes only a few in each layer" {
  // Each of the 2 layers has 358 leaves, and is 5 pages deep.
  var sequence = created(List.filled_by(2500, at => at % 4), Capacity { leaf_bits: 8, children: 8 })
  _ = sequence.commit()
  var written = List<Int>()
  for step in 0..200 {
    if step < 60 { sequence.insert(1000, 3) } else { sequence.delete(500) }
    written.push(sequence.pages_committed())
  }

  // At each level an edit changes the page on its path, and at most one beside it.
  expect written.min() == 1 + 2 * 5
  expect written.any(pages => pages > 1 + 2 * 6)
  expect written.all(pages => pages <= 1 + 2 * 5 * 2)
}

// These split some pages, join others and add a layer.
fn make_edits() {
  var sequence = Sequence.open("s", :editing)
  for _ in 0..3 { sequence.insert(0, 1) }
  for _ in 0..6 { sequence.delete(17) }
  sequence.recode(0, 4)
  _ = sequence.commit()
}

test "a power cut never leaves an edit in only some layers" {
  earlier = List.filled_by(28, at => at % 4)
  later = [4, 1, 1] + earlier[..14] + earlier[20..]
  _ = created(earlier).commit()

  Disk.power_loss_after = each(0..40)
  is_acknowledged = {
    make_edits()
    true
  } catch _ {
    false
  }

  Disk.restart(each(0..4))

  var sequence = Sequence.open("s", :editing)
  sequence.check()
  found = sequence.all_codes()
  expect found == later or (found == earlier and not is_acknowledged)

  // The store goes on working, and what it showed after the cut stays.
  sequence.insert(0, 2)
  expect sequence.commit() is :in_place
  _ = take sequence
  Disk.restart(0)
  expect Sequence.open("s", :reading).all_codes() == [2] + found
}

test "an edit that meets a damaged page leaves the sequence torn" {
  _ = created([0, 1, 2, 3]).commit()
  Fs.files["s/codes.pages"] = concat([io.read("s/codes.pages")[..8192], List.filled(4096, u8(0))])
  var sequence = Sequence.open("s", :editing)
  expect sequence.insert(0, 3) fails Damage.in_page(2)
  expect sequence.is_torn
}

test "a check reports a page that nothing leads to" {
  var sequence = created([0, 1])
  stray = sequence.pager.add(:free(none))
  expect sequence.check() fails Damage.in_page(2)
  sequence.pager.free(stray.number)
  expect sequence.check() succeeds
}

test "a check reports a page that's in two layers" {
  var sequence = created([0, 3])
  sequence.pager.free(sequence.root(1).page.number)
  sequence.pager.header.roots[1] = sequence.root(0)
  expect sequence.check() fails Damage.in_page(1)
}

test "a store whose layers have different sizes isn't opened" {
  var sequence = created([0, 3])
  _ = sequence.insert_bit(0, 0, true)
  _ = sequence.commit()
  _ = take sequence
  expect Sequence.open("s", :reading) fails Damage.in_page(0)
}

type Harm = flipped_bit | zeroed | copy_of_neighbor

test "with any one page damaged, each answer is right or else the damage is reported" {
  plain = List.filled_by(60, at => at * at % 7)
  _ = created(plain).commit()
  good = io.read("s/codes.pages")
  (page_count, harm) = (good.size / 4096, each(Harm.all))
  stretch = Stretch { from: 9, to: 50 }

  for number in 1..page_count {
    start = number * 4096
    var image = copy good[start..start + 4096]
    match harm {
      :flipped_bit => image[15] ^= 1
      :zeroed => image = List.filled(4096, u8(0))
      :copy_of_neighbor => image = copy good[start - 4096..start]
    }

    Fs.files["s/codes.pages"] = concat([good[..start], image, good[start + 4096..]])
    var sequence = Sequence.open("s", :reading)
    expect sequence.check() fails Damage.in_page(number)
    expect sequence.all_codes() fails Damage.in_page(number)
    for code in [0, 2, 4] {
      found = (
        sequence.count(code, stretch),
        sequence.find(code, 3, stretch),
      ) catch Damage(damage) {
        expect damage == :in_page(number)
        continue
      }

      expect found == (model.count(plain, code, 9, 50), model.positions(plain, code, 9, 50).get(3))
    }
  }
}

// A store's files at some time, and the codes that it held then.
data Version { codes: List<Int>, pages: List<u8>, journal: List<u8>? }

fn current_version(codes: [Int]) -> Version {
  Version { codes, pages: io.read("s/codes.pages"), journal: Fs.files.get("s/codes.journal") }
}

fn restore(pages: [u8], journal: List<u8>?) {
  io.save("s/codes.pages", pages)
  if journal is some(entry) {
    io.save("s/codes.journal", entry)
  } else {
    io.remove("s/codes.journal")
  }
}

// Most of these edits leave the pages' counts as they were. The runs free pages and use them again.
fn Sequence.make_drawn_edit(edit self, edit plain: List<Int>, edit rng: random.Rng) {
  at = rng.below(plain.size - 1)
  match rng.below(4) {
    0 => for _ in 0..8 {
      plain.insert(at, rng.below(4))
      @insert(at, plain[at])
    }
    1 => for _ in 0..min(8, plain.size - at - 2) {
      _ = plain.remove(at)
      @delete(at)
    }
    else => {
      plain.swap(at, at + 1)
      for changed in [at, at + 1] { @recode(changed, plain[changed]) }
    }
  }
}

// Some of the commits only reach the journal. The history may also fork, as it does when a backup
// is restored and then edited.
fn drawn_history(edit rng: random.Rng) -> List<Version> {
  first = List.filled_by(2 + rng.below(40), _ => rng.below(4))
  _ = created(first).commit()
  var history: List<Version> = [current_version(first)]
  for _ in 0..5 {
    start = history[if rng.below(3) == 0 { rng.below(history.size) } else { history.size - 1 }]
    restore(start.pages, start.journal)
    var plain = copy start.codes, sequence = Sequence.open("s", :editing)
    for _ in 0..=rng.below(3) { sequence.make_drawn_edit(edit plain, edit rng) }
    if rng.below(3) == 0 { Disk.resize.answer_next(:failed(:full)) }
    _ = sequence.commit()
    history.push(current_version(plain))
  }

  history
}

// Returns a file with each 4 KiB block, at the given odds, from one of the others that has it.
fn mixed(take file: List<u8>, others: [List<u8>], one_in: Int, edit rng: random.Rng) -> List<u8> {
  var blocks = List<List<u8>>()
  for at in 0..file.size by 4096 {
    end = min(at + 4096, file.size)
    other = others[rng.below(others.size)]
    blocks.push(
      copy if rng.below(one_in) == 0 and end <= other.size { other[at..end] } else { file[at..end] }
    )
  }

  blocks.join([])
}

// Asks the store all that it will answer, and returns those of the lists that give every answer.
fn Sequence.lists_that_fit(edit self, lists: [List<Int>]) -> List<List<Int>> {
  size = @size()
  var fitting = lists.filter(plain => plain.size == size)
  for at in 0..size {
    codes = @codes(Stretch { from: at, to: at + 1 }) catch Damage(_) { continue }
    fitting.retain(plain => plain[at] == codes[0])
  }

  for to in 1..=size {
    (code, stretch) = (to % 4, Stretch { from: to / 3, to })
    (count, first) = (@count(code, stretch), @find(code, 0, stretch)) catch Damage(_) { continue }
    fitting.retain(plain => {
      positions = model.positions(plain, code, stretch.from, to)
      positions.size == count and positions.first() == first
    })
  }

  // After a check has passed, nothing may turn out to be damaged.
  @check() catch Damage(_) { return fitting }
  all = @all_codes()
  fitting.filter(plain => plain == all)
}

fn expect_one_version_or_damage(history: [Version], edit rng: random.Rng) {
  var sequence = Sequence.open("s", :editing) catch Damage(_) { return }
  fitting = sequence.lists_that_fit(history.map(version => version.codes))
  expect not fitting.is_empty()

  // An edit that goes through is made to that same version. This one splits some pages.
  at = rng.below(sequence.size() + 1)
  for _ in 0..8 {
    sequence.insert(at, 1) catch Damage(_) { return }
  }

  _ = sequence.commit()
  _ = take sequence
  edited = fitting.map(plain => plain[..at] + List.filled(8, 1) + plain[at..])
  expect not Sequence.open("s", :reading).lists_that_fit(edited).is_empty()
}

test "with any one write lost, a store acts on one of its versions, or reports damage" (seed: u64) {
  var rng = random.new(seed)
  history = drawn_history(edit rng)
  for index in 1..history.size {
    (earlier, later) = (history[index - 1].pages, history[index].pages)
    for at in 0..min(earlier.size, later.size) by 4096 {
      stale = earlier[at..at + 4096]
      if stale == later[at..at + 4096] { continue }
      restore(concat([later[..at], stale, later[at + 4096..]]), history[index].journal)
      expect_one_version_or_damage(history, edit rng)
    }
  }
}

test "however versions are mixed, a store acts on one of them, or reports damage" (seed: u64) {
  var rng = random.new(seed)
  history = drawn_history(edit rng)
  files = history.map(version => version.pages)
  journals = history.filter_map(version => version.journal)
  for version in history {
    // Unmixed, it's a good store.
    restore(version.pages, version.journal)
    var sequence = Sequence.open("s", :reading)
    sequence.check()
    expect sequence.all_codes() == version.codes
    _ = take sequence

    for journal in journals {
      restore(version.pages, journal)
      expect_one_version_or_damage(history, edit rng)
    }

    one_in = 1 << rng.below(4)
    restore(
      mixed(version.pages, files, one_in, edit rng),
      version.journal.map(entry => mixed(entry, journals, 2 * one_in, edit rng)),
    )
    expect_one_version_or_damage(history, edit rng)
  }
}
