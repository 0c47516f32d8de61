// The search for the leading themes of a stretch, counting just a family's paragraphs. With a width
// of 1, they're the leading topics.
//
// It starts with the whole stretch as one group, and keeps opening the most populous group that
// remains, which the next layer divides in two. A theme that straddles the halves goes whole to the
// one that it starts in. So no theme has more paragraphs than its group, and a single theme that
// comes up ahead of all the remaining groups is the next in rank.
part proofs/leaders

import ./family { Family, Range }
import ./frontier { Candidate, Frontier }
import ./groups { Group, are_halves, are_ranges_of_halves, covers, end_of, is_in_layer, is_lowest }
import ./members { members_in }
import ./plain { members_of, theme_start }
import ./sequence { Code, Contents, Sequence, Stretch, is_group }
import ./themes { Width, theme_of }

// A theme, by its first code, and how many paragraphs it has.
pub data Leader { first: Code, count: Int }

// Whether these are the `limit` leading topics of a plain list, or all its topics if it has fewer.
pub spec fn is_ranking(leaders: [Leader], codes: [Int], limit: Int) -> Bool {
  leaders.size <= max(limit, 0) and are_in_order(leaders, codes) and every code in codes {
    leaders.any(leader => leader.first == code)
      or (leaders.size >= limit and every leader in leaders { outranks(codes, leader.first, code) })
  }
}

spec fn are_in_order(leaders: [Leader], codes: [Int]) -> Bool {
  (every leader in leaders {
    leader.count == codes.count_of(leader.first) and leader.count > 0
  })
    and every later in 0..leaders.size {
      every earlier in 0..later {
        outranks(codes, leaders[earlier].first, leaders[later].first)
      }
    }
}

spec fn outranks(codes: [Int], code: Int, other: Int) -> Bool {
  codes.count_of(code) > codes.count_of(other)
    or (codes.count_of(code) == codes.count_of(other) and code < other)
}

spec fn is_count_of_theme(leader: Leader, codes: [Int], family: Family, width: Width) -> Bool {
  leader.first % width == 0
    and leader.count
      == codes.count(code => family.has(code) and leader.first <= code < leader.first + width)
}

// For each of the family's paragraphs in a stretch, the first code of its theme.
spec fn starts_in(codes: [Int], family: Family, width: Width, stretch: Stretch) -> [Int] {
  require stretch.to <= codes.size

  members_of(codes[stretch.from..stretch.to], family).map(code => theme_start(code, width))
}

// Returns up to `limit` themes, the most populous first, and the lower one first among equals.
pub fn leading(
  edit sequence: Sequence,
  limit: Int,
  family: Family,
  width: Width,
  stretch: Stretch,
) -> List<Leader> {
  require stretch.to <= sequence.size()
  claim if succeeds { sequence.is_same_as(old sequence) }
  claim every store: Contents {
    if succeeds and (old sequence).holds(store) {
      is_ranking(result, starts_in(store.codes, family, width, stretch), limit)
    }
  }

  // Each number is what a count of the theme's range would give, and a width of 1 ranks topics.
  claim every store: Contents {
    if succeeds and (old sequence).holds(store) {
      codes = store.codes[stretch.from..stretch.to]
      (every leader in result { is_count_of_theme(leader, codes, family, width) })
        and (width > 1 or is_ranking(result, members_of(codes, family), limit))
    }
  }

  // It only opens the group that the queue has just given out as its most populous,
  claim before open(_, _, _, opened) {
    last Frontier.take_most_populous returned some(taken) and taken == opened
  }

  // so no group is opened after a smaller one.
  claim before open(_, _, _, opened) {
    every open(_, _, _, earlier) returned _ { earlier.population >= opened.population }
  }

  // To rank all topics, there's nothing to count, so it divides no other group.
  claim before Sequence.divide(_, depth, divided) {
    not (family.is_everything() and width == 1)
      or (last Frontier.take_most_populous returned some(taken)
        and taken.group.depth == depth
        and taken.group.stretch == divided)
  }

  spec layers = sequence.layer_count()
  var remaining = start(edit sequence, family, stretch), leaders = List<Leader>()
  while leaders.size < limit {
    invariant sequence.is_same_as(old sequence) and leaders.size <= max(limit, 0)
    invariant every open(_, _, _, earlier) returned _ {
      every other in remaining.remaining() { other.population <= earlier.population }
    }

    invariant every store: Contents {
      if (old sequence).holds(store) {
        is_under_way(store.codes, layers, family, width, stretch, remaining.remaining(), leaders)
      }
    }

    spec (had, ranked) = (remaining.remaining(), leaders)
    taken = open_next(edit sequence, family, width, edit remaining) else break
    if lone_theme(taken.group, sequence.layer_count(), width) is some(first) {
      leaders.push(Leader { first, count: taken.population })
    }

    prove every store: Contents {
      if (old sequence).holds(store) {
        is_under_way(store.codes, layers, family, width, stretch, remaining.remaining(), leaders)
      }
    } by {
      went_on(
        store.codes,
        layers,
        family,
        width,
        stretch,
        had,
        ranked,
        taken,
        remaining.remaining(),
        leaders,
      )
    }
  }

  prove every store: Contents {
    if (old sequence).holds(store) {
      codes = store.codes[stretch.from..stretch.to]
      (every leader in leaders { is_count_of_theme(leader, codes, family, width) })
        and (width > 1
          or starts_in(store.codes, family, width, stretch) == members_of(codes, family))
    }
  } by {
    finished(store.codes, family, width, stretch, leaders)
  }

  leaders
}

fn start(edit sequence: Sequence, family: Family, stretch: Stretch) -> Frontier {
  spec layers = (old sequence).layer_count()
  claim if succeeds { sequence.is_same_as(old sequence) }
  claim every store: Contents {
    every width: Width {
      if succeeds and (old sequence).holds(store) and stretch.to <= store.codes.size {
        is_under_way(store.codes, layers, family, width, stretch, result.remaining(), [])
      }
    }
  }

  group = Group.whole(stretch)
  whole = Candidate { group, population: members.count_in_group(edit sequence, family, group) }
  var remaining = Frontier.new()
  add_unless_empty(edit remaining, whole)
  prove every store: Contents {
    every width: Width {
      if (old sequence).holds(store) and stretch.to <= store.codes.size {
        is_under_way(store.codes, layers, family, width, stretch, remaining.remaining(), [])
      }
    }
  } by {
    started(store.codes, layers, family, width, stretch, whole)
  }

  remaining
}

// Takes out the most populous group, and puts in its halves unless it's a single theme.
fn open_next(
  edit sequence: Sequence,
  family: Family,
  width: Width,
  edit remaining: Frontier,
) -> Candidate? {
  spec had = (old remaining).remaining()
  claim if succeeds { sequence.is_same_as(old sequence) }
  claim if succeeds and result is none { had.is_empty() and remaining.remaining().is_empty() }
  claim if succeeds and result is some(taken) {
    had.has(taken) and is_ahead_of_all(taken, had) and is_ahead_of_all(taken, remaining.remaining())
  }

  // No theme of the stretch is lost from the groups, and none is in two of them.
  claim every store: Contents {
    every stretch: Stretch {
      if succeeds and result is some(taken) and (old sequence).holds(store) {
        is_opened(
          store.codes,
          sequence.layer_count(),
          family,
          width,
          stretch,
          had,
          taken,
          remaining.remaining(),
        )
      }
    }
  }

  spec layers = sequence.layer_count()
  taken = try remaining.take_most_populous()
  spec rest = remaining.remaining()
  if lone_theme(taken.group, sequence.layer_count(), width) is none {
    (low, high) = open(edit sequence, family, width, taken)
    add_unless_empty(edit remaining, low)
    add_unless_empty(edit remaining, high)
    prove is_permutation(remaining.remaining(), rest + unless_empty(low) + unless_empty(high))
    prove every store: Contents {
      every stretch: Stretch {
        if (old sequence).holds(store) {
          is_opened(store.codes, layers, family, width, stretch, had, taken, remaining.remaining())
        }
      }
    } by {
      replaced_by_halves(
        store.codes,
        layers,
        family,
        width,
        stretch,
        had,
        taken,
        rest,
        low,
        high,
        remaining.remaining(),
      )
    }
  } else {
    prove every store: Contents {
      every stretch: Stretch {
        is_opened(store.codes, layers, family, width, stretch, had, taken, rest)
      }
    } by {
      taken_out(store.codes, layers, family, width, stretch, had, taken, rest)
    }
  }

  taken
}

// Returns the first code of a group's theme, if it has just one.
fn lone_theme(group: Group, layers: Int, width: Width) -> Code? {
  claim (result is not none) == is_lone(group, layers, width)
  claim if result is some(first) { first == last_start_in(group, layers, width) }

  last_start = theme_of(group.codes(layers).last, width).first
  if last_start - width < group.lowest { last_start } else { none }
}

// Returns the two halves of a group that has several themes.
fn open(
  edit sequence: Sequence,
  family: Family,
  width: Width,
  opened: Candidate,
) -> (Candidate, Candidate) {
  spec layers = (old sequence).layer_count()
  claim if succeeds {
    sequence.is_same_as(old sequence) and is_ahead_of_all(opened, [result.0, result.1])
  }

  claim every store: Contents {
    if succeeds and (old sequence).holds(store) {
      are_halves(store.codes, layers, opened.group, result.0.group, result.1.group)
    }
  }

  claim every store: Contents {
    every stretch: Stretch {
      if succeeds and (old sequence).holds(store) {
        are_counted(store.codes, layers, family, width, stretch, opened, result.0, result.1)
      }
    }
  }

  (low, high) = groups.halves(edit sequence, opened.group)
  lows = lower_population(edit sequence, family, width, opened, low, high)
  lower = Candidate { group: low, population: lows }
  higher = Candidate { group: high, population: opened.population - lows }
  prove every store: Contents {
    every stretch: Stretch {
      if (old sequence).holds(store)
          and can_open(store.codes, layers, family, width, stretch, opened) {
        is_counted(store.codes, layers, family, width, stretch, lower)
          and is_counted(store.codes, layers, family, width, stretch, higher)
      }
    }
  } by {
    halves_add_up(starts_in(store.codes, family, width, stretch), layers, opened.group, low, high)
  }

  (lower, higher)
}

// Returns the population of a group's lower half, which leaves the rest for the higher one.
fn lower_population(
  edit sequence: Sequence,
  family: Family,
  width: Width,
  opened: Candidate,
  low: Group,
  high: Group,
) -> Int {
  spec layers = (old sequence).layer_count()
  claim if succeeds { sequence.is_same_as(old sequence) }
  claim every store: Contents {
    every stretch: Stretch {
      if succeeds and (old sequence).holds(store) {
        is_lower_population(store.codes, layers, family, width, stretch, opened, low, high, result)
      }
    }
  }

  // Unless the width divides a half's codes evenly, a theme may straddle the halves.
  if (high.lowest - low.lowest) % width != 0 {
    return straddling_population(edit sequence, family, width, low, high)
  }

  // Each half has whole themes, so its population is its own members. The higher one's may be clear
  // without reading a page.
  if members.evident_count(family, high, sequence.layer_count()) is some(highs) {
    return opened.population - highs
  }

  members.count_in_group(edit sequence, family, low)
}

// Returns the population of a lower half whose themes may start some way into it, and end some way
// into the higher one.
fn straddling_population(
  edit sequence: Sequence,
  family: Family,
  width: Width,
  low: Group,
  high: Group,
) -> Int {
  spec layers = (old sequence).layer_count()
  claim if succeeds { sequence.is_same_as(old sequence) }
  claim every store: Contents {
    every stretch: Stretch {
      if succeeds
          and (old sequence).holds(store)
          and can_straddle(store.codes, layers, width, stretch, low, high) {
        result == population_in(starts_in(store.codes, family, width, stretch), layers, low)
      }
    }
  }

  bounds = Range { first: low.lowest.round_up(width), last: high.lowest.round_up(width) - 1 }
  counted = family.within(bounds)
  inside = members.count_in_group(edit sequence, counted, low)
  beyond = members.count_in_group(edit sequence, counted, high)
  prove every store: Contents {
    every stretch: Stretch {
      if (old sequence).holds(store)
          and can_straddle(store.codes, layers, width, stretch, low, high) {
        inside + beyond
          == population_in(starts_in(store.codes, family, width, stretch), layers, low)
      }
    }
  } by {
    straddled(store.codes, layers, family, width, stretch, low, high, bounds, counted)
  }

  inside + beyond
}

fn add_unless_empty(edit remaining: Frontier, candidate: Candidate) {
  claim is_permutation(remaining.remaining(), (old remaining).remaining() + unless_empty(candidate))

  if candidate.population > 0 { remaining.add(candidate) }
}
