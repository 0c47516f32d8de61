// A theme is a block of `width` consecutive codes that starts at a multiple of `width`. So each
// topic is a theme of width 1.
import ./family { Range }
import ./plain
import ./sequence { Code }

pub type Width = Int where it >= 1

// The last theme ends at the highest code, even if that leaves it short.
pub fn theme_of(code: Code, width: Width) -> Range {
  claim result.first == plain.theme_start(code, width)
  claim every other: Code {
    (result.first <= other <= result.last) == (other / width == code / width)
  }

  first = code - code % width
  Range { first, last: first + min(width - 1, Int.max_value() - first) }
}
