// The spec's "plain list of the codes", which the engine's answers are compared with. It shares no
// code with the engine. Positions count from 0, and a stretch is `from..to`.
import random

pub fn count(codes: [Int], code: Int, from: Int, to: Int) -> Int {
  codes[from..to].count(each => each == code)
}

// Returns every position of the code in the stretch.
pub fn positions(codes: [Int], code: Int, from: Int, to: Int) -> List<Int> {
  var found = List<Int>()
  for at in from..to {
    if codes[at] == code { found.push(at) }
  }

  found
}

// Returns each topic of the stretch with its count, the most frequent first, and then by code.
pub fn ranking(codes: [Int], from: Int, to: Int) -> List<(Int, Int)> {
  Set.of(codes[from..to])
    .keys()
    .map(code => (code, count(codes, code, from, to)))
    .sorted_by(((code, times)) => (-times, code))
}

// The codes that a test draws from.
pub type Codebook = one_topic | few | dozens | far_apart

pub fn Codebook.draw(self, edit rng: random.Rng) -> Int {
  match self {
    :one_topic => 0
    :few => rng.below(3)
    :dozens => rng.below(1 + rng.below(40))
    :far_apart => [0, 1, 5, 1 << 32, (1 << 62) - 1, Int.max_value()][rng.below(6)]
  }
}

pub fn Codebook.draw_list(self, size: Size, edit rng: random.Rng) -> List<Int> {
  List.filled_by(size, _ => @draw(edit rng))
}

pub fn draw_stretch(size: Size, edit rng: random.Rng) -> (Int, Int) {
  a = rng.below(size + 1)
  b = rng.below(size + 1)
  (min(a, b), max(a, b))
}
