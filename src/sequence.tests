import random
import system { FakeDisk }
import ./model { Codebook }

with Fs, Disk, FileInfo, FileControl = FakeDisk.new()

// With so little in a page, a hundred paragraphs make layers that are three pages deep.
const small = Capacity { leaf_bits: 8, children: 4 }

fn created(codes: [Int], capacity: Capacity = small) -> Sequence {
  Sequence.create("s", codes.map(code => Code(code)), capacity)
}

fn Sequence.all_codes(edit self) -> List<Int> {
  @codes(Stretch { from: 0, to: @size() }).map(code => Int(code))
}

fn Sequence.expect_answers_of(edit self, plain: [Int], code: Int, from: Int, to: Int) {
  stretch = Stretch { from, to }
  expect @size() == plain.size
  expect @codes(stretch).map(each => Int(each)) == plain[from..to]
  expect @count(code, stretch) == model.count(plain, code, from, to)
  positions = model.positions(plain, code, from, to)
  for skipped in 0..=positions.size {
    expect @find(code, skipped, stretch) == positions.get(skipped)
  }
}

test "every query on every stretch of a short sequence" {
  plain: List<Int> = [3, 1, 4, 1, 5, 0, 2, 6, 5, 3, 5, 7, 1, 1, 0, 4, 5]
  var sequence = created(plain)
  for to in 0..=plain.size {
    for from in 0..=to {
      for code in 0..10 { sequence.expect_answers_of(plain, code, from, to) }
    }
  }
}

test "a stored sequence answers as a plain list does" (book: Codebook, size: u8, seed: u64) {
  var rng = random.new(seed)
  plain = book.draw_list(Int(size) / 2, edit rng)
  _ = created(plain).commit()

  var sequence = Sequence.open("s", :reading)
  expect sequence.all_codes() == plain
  for _ in 0..4 {
    (from, to) = model.draw_stretch(plain.size, edit rng)
    sequence.expect_answers_of(plain, book.draw(edit rng), from, to)
  }
}

test "a query reads a few pages of each layer, however long its stretch" {
  // Each of the 4 layers has 358 leaves, below two levels of branches.
  plain = List.filled_by(20_000, at => at * 7 % 16)
  _ = created(plain, Capacity { leaf_bits: 64, children: 32 }).commit()
  var sequence = Sequence.open("s", :reading)
  stretch = Stretch { from: 100, to: 19_900 }

  at_start = Disk.read_at.calls.size
  expect sequence.count(5, stretch) == model.count(plain, 5, 100, 19_900)
  after_count = Disk.read_at.calls.size
  expect 0 < after_count - at_start <= 4 * 5

  expect sequence.find(5, 600, stretch) == model.positions(plain, 5, 100, 19_900)[600]
  expect Disk.read_at.calls.size - after_count <= 4 * 2
}
