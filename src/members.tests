import io
import random
import system { FakeDisk }
import ./model { Codebook, PlainFamily }
import ./page { Damage }
import ./sequence { created }

with Fs, Disk, FileInfo, FileControl = FakeDisk.new()

fn expect_answers_of(
  edit sequence: Sequence,
  plain: [Int],
  family: PlainFamily,
  from: Int,
  to: Int,
) {
  (asked, stretch) = (family.for_engine(), Stretch { from, to })
  expected = family.members(plain, from, to)
  expect count(edit sequence, asked, stretch) == expected.size
  expect locate(edit sequence, asked, stretch).map(member => (member.at, Int(member.code)))
    == expected
  for skipped in 0..=expected.size {
    expect find(edit sequence, asked, skipped, stretch) == expected.get(skipped)?.0
  }
}

test "every range of codes on every stretch of a short sequence" {
  plain: List<Int> = [3, 1, 4, 1, 5, 0, 2, 6, 5, 3, 7]
  var sequence = created(plain)
  for to in 0..=plain.size {
    for from in 0..=to {
      for last in 0..10 {
        for first in 0..=last {
          expect_answers_of(edit sequence, plain, PlainFamily { parts: [(first, last)] }, from, to)
        }
      }
    }
  }
}

test "a family's answers are those of a plain list" (book: Codebook, size: u8, seed: u64) {
  var rng = random.new(seed)
  plain = book.draw_list(Int(size) / 2, edit rng)
  var sequence = created(plain)
  for drawn_from in [book, book, Codebook.dozens, Codebook.far_apart] {
    (from, to) = model.draw_stretch(plain.size, edit rng)
    expect_answers_of(edit sequence, plain, drawn_from.draw_family(edit rng), from, to)
  }
}

test "merges leave the codes that a plain list would have" (
  book: Codebook,
  targets: Codebook,
  size: u8,
  seed: u64,
) {
  var rng = random.new(seed)
  var plain = book.draw_list(Int(size) / 4, edit rng)
  var sequence = created(plain)
  for _ in 0..3 {
    (from, to) = model.draw_stretch(plain.size, edit rng)
    (family, code) = (book.draw_family(edit rng), targets.draw(edit rng))
    layers = sequence.layer_count()
    changed = merge(edit sequence, family.for_engine(), code, Stretch { from, to })
    expect changed == family.merge(edit plain, code, from, to)
    expect changed > 0 or sequence.layer_count() == layers
    expect sequence.codes(Stretch { from: 0, to: sequence.size() }).map(each => Int(each)) == plain
  }

  sequence.check()
  expect_answers_of(edit sequence, plain, book.draw_family(edit rng), 0, plain.size)
}

test "with any one page damaged, a merge is made whole, or can't be committed in part" {
  plain = List.filled_by(60, at => at * at % 7)
  _ = created(plain).commit()
  good = io.read("s/codes.pages")
  family = PlainFamily { parts: [(1, 2)] }
  var merged = copy plain, outcomes = Set<Text>()
  changed = family.merge(edit merged, 4, 9, 30)

  for start in 4096..good.size by 4096 {
    Fs.files["s/codes.pages"] =
      concat([good[..start], List.filled(4096, u8(0)), good[start + 4096..]])
    var sequence = Sequence.open("s", :editing)
    outcome = {
      answer = merge(edit sequence, family.for_engine(), 4, Stretch { from: 9, to: 30 })
      expect answer == changed
      "merged"
    } catch Damage(_) {
      if sequence.is_torn { "torn" } else { "unchanged" }
    }

    outcomes.add(outcome)
    if sequence.is_torn { continue }
    Fs.files["s/codes.pages"] = copy good
    expect sequence.codes(Stretch { from: 0, to: 60 }).map(each => Int(each))
      == if outcome == "merged" { merged } else { plain }
  }

  expect outcomes.size == 3
}
