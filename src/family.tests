fn ends_of(word: Str) -> List<(Int, Int)> {
  Family.of(read_parts(word)).ranges.map(range => (Int(range.first), Int(range.last)))
}

test "parts may come in any order, and are joined where they overlap or touch" {
  expect ends_of("305,100-199") == [(100, 199), (305, 305)]
  expect ends_of("305,150-199,100-160,110") == [(100, 199), (305, 305)]
  expect ends_of("4,0-2,3,6,6-6") == [(0, 4), (6, 6)]
  expect ends_of("9223372036854775807,0-9223372036854775807,0") == [(0, Int.max_value())]
}

test "a lone code is read as any other code is" {
  expect ends_of(each("5", "05", "+5")) == [(5, 5)]
  expect ends_of("-0") == [(0, 0)]
}

test "leaving out a code cuts or splits its range" {
  for (word, code, left) in [
    ("1-5", 1, "2-5"),
    ("1-5", 5, "1-4"),
    ("1-5,9", 3, "1-2,4-5,9"),
    ("1-5,9", 7, "1-5,9"),
    ("0,9223372036854775807", 0, "9223372036854775807"),
    ("0,9223372036854775807", Int.max_value(), "0"),
  ] {
    expect Family.of(read_parts(word)).without(code) == Family.of(read_parts(left))
  }

  expect Family.of(read_parts("4")).without(4).overlap(Range { first: 0, last: 9 }) is :nothing
}

test "the part of a family within a range has just the codes that are in both" {
  family = Family.of(read_parts("1-5,7,9-12"))
  for last in 0..15 {
    for first in 0..=last {
      both = [1, 2, 3, 4, 5, 7, 9, 10, 11, 12].filter(code => first <= code <= last)
      expect family.within(Range { first, last })
        == Family.of(both.map(code => Range { first: code, last: code }))
    }
  }

  highest = Range { first: Int.max_value(), last: Int.max_value() }
  expect Family.everything().within(highest) == Family.of([highest])
}

test "each way to miswrite a family has its own flaw" {
  for word in ["", ",", "1,,2", "1,", ",1"] { expect flaw_in(word) == :empty_part }
  for word in ["100-", "-", "1,2-", "-1-2"] { expect flaw_in(word) == :missing_end }
  for word in ["199-100", "1,1-0"] { expect flaw_in(word) == :backward }
  for word in ["x", "-5", "1--5", "1-2-3", "1, 2", "1.5", "0-9223372036854775808", "1–5"] {
    expect flaw_in(word) == :not_a_code
  }
}

test "a family has just the codes of its parts" (drawn: List<(u8, u8)>) {
  base = each(0, Int.max_value() - 23)
  parts = drawn.first_items(6).map(((start, width)) => {
    first = base + Int(start) % 20
    Range { first, last: first + Int(width) % 5 }
  })

  family = Family.of(parts)
  for first in base..=base + 23 {
    var members = 0
    for last in first..=base + 23 {
      members += Int(parts.any(part => part.first <= last <= part.last))
      expect family.overlap(Range { first, last })
        == if members == 0 { :nothing } else if members > last - first { :whole } else { :partial }
    }
  }

  if not parts.is_empty() { expect Family.from_stand_in(family.stand_in()) == family }
}
