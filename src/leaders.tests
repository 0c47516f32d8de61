import random
import system { FakeDisk }
import ./model { Codebook, PlainFamily }
import ./sequence { created }

with Fs, Disk, FileInfo, FileControl = FakeDisk.new()

fn pairs(leaders: [Leader]) -> List<(Int, Int)> {
  leaders.map(leader => (Int(leader.first), leader.count))
}

// Returns the groups that a search opens until none remain.
fn opened_groups(
  edit sequence: Sequence,
  family: Family,
  width: Width,
  stretch: Stretch,
) -> List<Candidate> {
  var remaining = start(edit sequence, family, stretch), opened = List<Candidate>()
  while open_next(edit sequence, family, width, edit remaining) is some(taken) {
    opened.push(taken)
  }

  opened
}

test "the leading topics are those of a plain list" (book: Codebook, size: u8, seed: u64) {
  var rng = random.new(seed)
  plain = book.draw_list(Int(size) / 2, edit rng)
  var sequence = created(plain)
  for limit in [0, 1, 3, 1000] {
    (from, to) = model.draw_stretch(plain.size, edit rng)
    expect pairs(leading(edit sequence, limit, Family.everything(), 1, Stretch { from, to }))
      == model.ranking(plain, from, to).first_items(limit)
  }
}

test "a family's leading topics are those of a plain list" (book: Codebook, size: u8, seed: u64) {
  var rng = random.new(seed)
  plain = book.draw_list(Int(size) / 2, edit rng)
  var sequence = created(plain)
  for limit in [1, 3, 1000] {
    (from, to) = model.draw_stretch(plain.size, edit rng)
    family = book.draw_family(edit rng)
    expect pairs(leading(edit sequence, limit, family.for_engine(), 1, Stretch { from, to }))
      == model.ranking(plain, from, to).filter(row => family.has(row.0)).first_items(limit)
  }
}

test "the leading themes are those of a plain list" (book: Codebook, size: u8, seed: u64) {
  var rng = random.new(seed)
  plain = book.draw_list(Int(size) / 2, edit rng)
  var sequence = created(plain)
  for limit in [1, 3, 1000] {
    (from, to) = model.draw_stretch(plain.size, edit rng)
    width = book.draw_width(edit rng)
    for among in [PlainFamily { parts: [(0, Int.max_value())] }, book.draw_family(edit rng)] {
      codes = plain[from..to].filter(code => among.has(code))
      expect pairs(leading(edit sequence, limit, among.for_engine(), width, Stretch { from, to }))
        == model.theme_ranking(codes, width).first_items(limit).map(row => (row.0, row.2))
    }
  }
}

test "every width ranks the lowest and the highest codes as a plain list does" {
  base = each(0, (1 << 62) - 15, Int.max_value() - 31)
  plain = List.filled_by(60, at => base + 31 - at * at % 61 % 32)
  var sequence = created(plain)
  for step in 0..34 {
    for width in [1 + step, (1 << 62) - 17 + step, Int.max_value() - step] {
      expect pairs(leading(edit sequence, 99, Family.everything(), width, Stretch {
        from: 0,
        to: 60,
      })) == model.theme_ranking(plain, width).map(row => (row.0, row.2))
    }
  }
}

test "a theme that straddles two halves may lead, though it leads in neither" {
  var sequence = created([0, 0, 0, 6, 7, 8, 8, 15, 15, 15])
  expect pairs(leading(edit sequence, 2, Family.everything(), 3, Stretch { from: 0, to: 10 }))
    == [(6, 4), (0, 3)]
}

test "the leader may be in the smaller half, and ties go to the lower code" {
  var sequence = created([0, 1, 2, 3, 7, 7, 7, 3, 1])
  expect pairs(leading(edit sequence, 4, Family.everything(), 1, Stretch { from: 0, to: 9 }))
    == [(7, 3), (1, 2), (3, 2), (0, 1)]
}

test "each group is opened once, with its true population, and never before a larger one" (
  book: Codebook,
  size: u8,
  seed: u64,
) {
  var rng = random.new(seed)
  plain = book.draw_list(Int(size) / 2, edit rng)
  (from, to) = model.draw_stretch(plain.size, edit rng)
  family = if each(false, true) {
    book.draw_family(edit rng)
  } else {
    PlainFamily { parts: [(0, Int.max_value())] }
  }

  var sequence = created(plain), populations = Map<(Int, Int), Int>()
  layers = sequence.layer_count()
  for (_, code) in family.members(plain, from, to) {
    for depth in 0..=layers {
      populations.increment((depth, code >> (layers - depth) << (layers - depth)))
    }
  }

  opened = opened_groups(edit sequence, family.for_engine(), 1, Stretch { from, to })
  expect opened.size == populations.size
  expect Map.of(
    opened,
    taken => ((taken.group.depth, Int(taken.group.lowest)), Int(taken.population)),
  ) == populations
  expect opened.map(taken => -taken.population).is_sorted()
}

test "a group holds whole themes, and is never opened before a larger one" (
  book: Codebook,
  size: u8,
  seed: u64,
) {
  var rng = random.new(seed)
  plain = book.draw_list(Int(size) / 2, edit rng)
  (from, to) = model.draw_stretch(plain.size, edit rng)
  (among, width) = (book.draw_family(edit rng), book.draw_width(edit rng))
  rows = model.theme_ranking(plain[from..to].filter(code => among.has(code)), width)

  var sequence = created(plain)
  opened = opened_groups(edit sequence, among.for_engine(), width, Stretch { from, to })
  for taken in opened {
    shift = sequence.layer_count() - taken.group.depth
    expect taken.population
      == rows.filter(row => row.0 >> shift == taken.group.lowest >> shift).sum(row => row.2)
  }

  expect opened.map(taken => -taken.population).is_sorted()
}

test "the search stops at the last leader that was asked for" {
  // Topic 0 has most of the paragraphs, so only the groups on the way to it are opened.
  _ = created(List.filled_by(1000, at => if at % 4 == 0 { at % 64 } else { 0 })).commit()
  var sequence = Sequence.open("s", :reading)
  stretch = Stretch { from: 0, to: 1000 }
  _ = sequence.count(0, stretch)
  reads = Disk.read_at.calls.size
  expect pairs(leading(edit sequence, 1, Family.everything(), 1, stretch)) == [(0, 766)]
  expect Disk.read_at.calls.size == reads
}
