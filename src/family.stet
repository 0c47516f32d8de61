// A family of topics, which a user writes as codes and ranges joined by commas: `100-199,305`.
part proofs/family

import ./sequence { Code }

// The codes from `first` to `last`, including both.
pub data Range { first: Code, last: Code } where first <= last

// The ranges are in order, with a gap between any two.
pub type Family { ranges: List<Range> }
  claim are_apart(@ranges)

spec fn are_apart(ranges: [Range]) -> Bool {
  every later in 0..ranges.size {
    every earlier in 0..later { ranges[earlier].last + 1 < ranges[later].first }
  }
}

pub spec fn Family.has(self, code: Int) -> Bool { is_in_any(@ranges, code) }

pub spec fn Family.is_everything(self) -> Bool {
  @ranges is [only] and only.first == 0 and only.last == Int.max_value()
}

pub spec fn Family.is_lone(self) -> Bool { @ranges is [only] and only.first == only.last }

pub spec fn Family.range_count(self) -> Int { @ranges.size }

// How many ends of the family's ranges are among the codes `from..to`.
pub spec fn Family.ends_between(self, from: Int, to: Int) -> Int {
  claim 0 <= result <= 2 * @range_count()

  @ranges.count(range => from <= range.first < to) + @ranges.count(range => from <= range.last < to)
}

pub spec fn Family.has_end_in(self, range: Range) -> Bool {
  any each in @ranges {
    range.first <= each.first <= range.last or range.first <= each.last <= range.last
  }
}

pub spec fn is_in_any(ranges: [Range], code: Int) -> Bool {
  any range in ranges { range.first <= code <= range.last }
}

// The parts may come in any order, and may overlap.
pub fn Family.of(parts: [Range]) -> Family {
  claim every code: Int { result.has(code) == is_in_any(parts, code) }
  claim if parts is [only] and only.first == only.last { result.is_lone() }

  var ranges = List<Range>()
  sorted = parts.sorted_by(part => part.first)
  for at, part in sorted {
    // The parts are sorted, so each can only touch the last of the ranges so far.
    invariant are_apart(ranges)
    invariant ranges.is_empty()
      or (at > 0 and ranges[ranges.size - 1].first <= sorted[at - 1].first)
    invariant every code: Int { is_in_any(ranges, code) == is_in_any(sorted[..at], code) }

    if ranges.last() is some(previous) and part.first - 1 <= previous.last {
      ranges[ranges.size - 1] = Range { first: previous.first, last: max(previous.last, part.last) }
    } else {
      ranges.push(part)
    }
  }

  Family { ranges }
}

pub fn Family.everything() -> Family {
  claim result.is_everything() and every code: Code { result.has(code) }

  Family { ranges: [Range { first: 0, last: Int.max_value() }] }
}

pub fn Family.without(self, code: Code) -> Family {
  claim every other: Int { result.has(other) == (@has(other) and other != code) }

  var parts = List<Range>()
  for at, range in @ranges {
    invariant every other: Int {
      is_in_any(parts, other) == (is_in_any(@ranges[..at], other) and other != code)
    }

    if range.first < code {
      parts.push(Range { first: range.first, last: min(range.last, code - 1) })
    }

    if code < range.last {
      parts.push(Range { first: max(range.first, code + 1), last: range.last })
    }
  }

  Family.of(parts)
}

// Returns the family's codes that lie in a range. It only visits the ranges that reach into it.
pub fn Family.within(self, bounds: Range) -> Family {
  claim every code: Int {
    result.has(code) == (@has(code) and bounds.first <= code <= bounds.last)
  }

  from = @ranges.partition_point(each => each.last < bounds.first)
  to = @ranges.partition_point(each => each.first <= bounds.last)
  Family {
    ranges: @ranges[from..to].map(each => Range {
      first: max(each.first, bounds.first),
      last: min(each.last, bounds.last),
    }),
  }
}

// Returns the family's code, if it has just one.
pub fn Family.lone_code(self) -> Code? {
  claim (result is not none) == @is_lone()
  claim if result is some(lone) {
    every code: Int { @has(code) == (code == lone) }
  }

  if @ranges is [only] and only.first == only.last { only.first } else { none }
}

// How many of a range's codes a family has.
pub type Overlap = nothing | partial | whole

pub fn Family.overlap(self, range: Range) -> Overlap {
  claim if @is_everything() { result is :whole }
  claim if result is :partial { @has_end_in(range) }
  claim if result is :nothing {
    every code in range.first..=range.last { not @has(code) }
  }

  claim if result is :whole {
    every code in range.first..=range.last { @has(code) }
  }

  next = @ranges.get(@ranges.partition_point(each => each.last < range.first)) else return :nothing
  if next.first > range.last { return :nothing }
  if next.first <= range.first and range.last <= next.last { :whole } else { :partial }
}

type Flaw = empty_part | missing_end | not_a_code | backward

// Each flaw has its own clause, since that's what gives it its own message on a command line.
type Written = Text
  where flaw_in(it) != :empty_part, "a part is empty. Join codes and ranges as in 100-199,305",
    flaw_in(it) != :missing_end, "a range is missing an end. Give both, as in 100-199",
    flaw_in(it) != :not_a_code, "a code is a whole number from 0 to 2^63 - 1",
    flaw_in(it) != :backward, "a range is backward. Put its lower end first, as in 100-199"

pub Family is StandIn {
  fn stand_in(self) -> Written { @ranges.map(range => "{range.first}-{range.last}").join(",") }

  fn from_stand_in(take word: Written) -> Family? {
    parts = read_parts(word) catch _ { return none }
    Family.of(parts)
  }
}

fn flaw_in(word: Str) -> Flaw? {
  _ = read_parts(word) catch flaw { return flaw }
  none
}

fn read_parts(word: Str) -> List<Range> { word.split(',').map(part => read_part(part)) }

fn read_part(part: Str) -> Range {
  if part.is_empty() { fail Flaw.empty_part }

  // A lone number may start with a minus sign.
  (low, high) = if part.to_int() is none and part.cut('-') is (before, some(after)) {
    (before, after)
  } else {
    (part, part)
  }

  if low.is_empty() or high.is_empty() { fail Flaw.missing_end }
  (first, last) = (read_code(low), read_code(high))
  if first > last { fail Flaw.backward }
  Range { first, last }
}

fn read_code(text: Str) -> Code {
  number = text.to_int() else fail Flaw.not_a_code
  Code.of(number) else fail Flaw.not_a_code
}
