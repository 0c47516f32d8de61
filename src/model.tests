// The spec's "plain list of the codes", which the engine's answers are compared with. It shares no
// code with the engine. Positions count from 0, and a stretch is `from..to`.
import random
import ./family { Family, Range }

pub fn count(codes: [Int], code: Int, from: Int, to: Int) -> Int {
  codes[from..to].count(each => each == code)
}

// Returns every position of the code in the stretch.
pub fn positions(codes: [Int], code: Int, from: Int, to: Int) -> List<Int> {
  var found = List<Int>()
  for at in from..to {
    if codes[at] == code { found.push(at) }
  }

  found
}

// Returns each topic of the stretch with its count, the most frequent first, and then by code.
pub fn ranking(codes: [Int], from: Int, to: Int) -> List<(Int, Int)> {
  Set.of(codes[from..to])
    .keys()
    .map(code => (code, count(codes, code, from, to)))
    .sorted_by(((code, times)) => (-times, code))
}

// Returns the two ends of each theme of these codes, with its count, the most populous first, and
// then the lower.
pub fn theme_ranking(codes: [Int], width: Int) -> List<(Int, Int, Int)> {
  Set.of(codes.map(code => code / width * width))
    .keys()
    .map(low => {
      high = low.checked_add(width - 1) else Int.max_value()
      (low, high, codes.count(code => low <= code <= high))
    })
    .sorted_by(((low, _, times)) => (-times, low))
}

// A family, as the user wrote it: the two ends of each of its parts.
pub data PlainFamily { parts: List<(Int, Int)> }

pub fn PlainFamily.has(self, code: Int) -> Bool {
  @parts.any(((first, last)) => first <= code <= last)
}

pub fn PlainFamily.word(self) -> Text {
  @parts.map(((first, last)) => if first == last { "{first}" } else { "{first}-{last}" }).join(",")
}

// The same family, to hand to the engine.
pub fn PlainFamily.for_engine(self) -> Family {
  Family.of(@parts.map(((first, last)) => Range { first, last }))
}

// Returns the position and the code of each of the family's paragraphs in the stretch.
pub fn PlainFamily.members(self, codes: [Int], from: Int, to: Int) -> List<(Int, Int)> {
  var found = List<(Int, Int)>()
  for at in from..to {
    if @has(codes[at]) { found.push((at, codes[at])) }
  }

  found
}

// Gives a code to the family's paragraphs in the stretch, and returns how many changed.
pub fn PlainFamily.merge(self, edit codes: List<Int>, code: Int, from: Int, to: Int) -> Int {
  var changed = 0
  for at in from..to {
    if @has(codes[at]) and codes[at] != code {
      codes[at] = code
      changed += 1
    }
  }

  changed
}

// The codes that a test draws from.
pub type Codebook = one_topic | few | dozens | far_apart

pub fn Codebook.draw(self, edit rng: random.Rng) -> Int {
  match self {
    :one_topic => 0
    :few => rng.below(3)
    :dozens => rng.below(1 + rng.below(40))
    :far_apart => [0, 1, 5, 1 << 32, (1 << 62) - 1, Int.max_value()][rng.below(6)]
  }
}

pub fn Codebook.draw_list(self, size: Size, edit rng: random.Rng) -> List<Int> {
  List.filled_by(size, _ => @draw(edit rng))
}

// Its parts end at the book's codes or just beside them, and may overlap.
pub fn Codebook.draw_family(self, edit rng: random.Rng) -> PlainFamily {
  var parts = List<(Int, Int)>()
  for _ in 0..=rng.below(4) {
    one = @draw_near(edit rng)
    other = if rng.below(2) == 0 { one } else { @draw_near(edit rng) }
    parts.push((min(one, other), max(one, other)))
  }

  PlainFamily { parts }
}

// Its themes are small, or else the first one ends at one of the book's codes or just beside it.
pub fn Codebook.draw_width(self, edit rng: random.Rng) -> Int {
  if rng.below(2) == 0 { 1 + rng.below(12) } else { max(@draw_near(edit rng), 1) }
}

fn Codebook.draw_near(self, edit rng: random.Rng) -> Int {
  code = @draw(edit rng)
  match rng.below(4) {
    0 if code > 0 => code - 1
    1 if code < Int.max_value() => code + 1
    else => code
  }
}

pub fn draw_stretch(size: Size, edit rng: random.Rng) -> (Int, Int) {
  a = rng.below(size + 1)
  b = rng.below(size + 1)
  (min(a, b), max(a, b))
}
