// Why opening the most populous group first ranks the themes as a plain list does.
part of leaders

spec fn unless_empty(candidate: Candidate) -> [Candidate] {
  if candidate.population > 0 { [candidate] } else { [] }
}

spec fn is_ahead(count: Int, code: Int, other: Candidate) -> Bool {
  other.population < count or (other.population == count and other.group.lowest >= code)
}

spec fn is_ahead_of_all(candidate: Candidate, others: [Candidate]) -> Bool {
  every other in others {
    is_ahead(candidate.population, candidate.group.lowest, other)
  }
}

spec fn last_start_in(group: Group, layers: Int, width: Width) -> Int {
  theme_start(end_of(group, layers) - 1, width)
}

// Whether no more than one theme starts in a group.
spec fn is_lone(group: Group, layers: Int, width: Width) -> Bool {
  last_start_in(group, layers, width) - width < group.lowest
}

spec fn population_in(starts: [Int], layers: Int, group: Group) -> Int {
  starts.count(start => covers(group, layers, start))
}

spec fn covering(candidates: [Candidate], layers: Int, code: Int) -> Int {
  candidates.count(candidate => covers(candidate.group, layers, code))
}

// Whether a group has some paragraphs, and is in the right place with the right population.
spec fn is_true_group(
  codes: [Int],
  layers: Int,
  family: Family,
  width: Width,
  stretch: Stretch,
  candidate: Candidate,
) -> Bool {
  candidate.population > 0
    and is_placed(codes, layers, stretch, candidate.group)
    and is_counted(codes, layers, family, width, stretch, candidate)
}

// Whether a group's population is the number of the family's paragraphs in the themes that start
// in it.
spec fn is_counted(
  codes: [Int],
  layers: Int,
  family: Family,
  width: Width,
  stretch: Stretch,
  candidate: Candidate,
) -> Bool {
  stretch.to <= codes.size
    and candidate.population
      == population_in(starts_in(codes, family, width, stretch), layers, candidate.group)
}

spec fn can_open(
  codes: [Int],
  layers: Int,
  family: Family,
  width: Width,
  stretch: Stretch,
  opened: Candidate,
) -> Bool {
  is_true_group(codes, layers, family, width, stretch, opened)
    and not is_lone(opened.group, layers, width)
}

spec fn are_counted(
  codes: [Int],
  layers: Int,
  family: Family,
  width: Width,
  stretch: Stretch,
  opened: Candidate,
  low: Candidate,
  high: Candidate,
) -> Bool {
  not can_open(codes, layers, family, width, stretch, opened)
    or (is_counted(codes, layers, family, width, stretch, low)
      and is_counted(codes, layers, family, width, stretch, high))
}

spec fn is_placed(codes: [Int], layers: Int, stretch: Stretch, group: Group) -> Bool {
  shift = layers - group.depth
  0 <= shift <= 63
    and is_lowest(group.lowest, shift)
    and is_group(codes, layers, stretch, group.depth, group.lowest >> shift, group.stretch)
}

// Whether taking a group out of true groups has left true ones. They cover each theme of the
// stretch as often as before, unless the group was that theme alone.
spec fn is_opened(
  codes: [Int],
  layers: Int,
  family: Family,
  width: Width,
  stretch: Stretch,
  had: [Candidate],
  taken: Candidate,
  left: [Candidate],
) -> Bool {
  stretch.to > codes.size
    or not are_true_groups(codes, layers, family, width, stretch, had)
    or (are_true_groups(codes, layers, family, width, stretch, left)
      and every code in starts_in(codes, family, width, stretch) {
        covering(left, layers, code)
            + Int(is_lone(taken.group, layers, width) and covers(taken.group, layers, code))
          == covering(had, layers, code)
      })
}

spec fn are_true_groups(
  codes: [Int],
  layers: Int,
  family: Family,
  width: Width,
  stretch: Stretch,
  candidates: [Candidate],
) -> Bool {
  every candidate in candidates {
    is_true_group(codes, layers, family, width, stretch, candidate)
  }
}

// Each theme of the stretch is in one group or else among the leaders, which outrank all the rest.
spec fn is_under_way(
  codes: [Int],
  layers: Int,
  family: Family,
  width: Width,
  stretch: Stretch,
  candidates: [Candidate],
  leaders: [Leader],
) -> Bool {
  stretch.to <= codes.size
    and are_true_groups(codes, layers, family, width, stretch, candidates)
    and are_in_order(leaders, starts_in(codes, family, width, stretch))
    and (every code in starts_in(codes, family, width, stretch) {
      covering(candidates, layers, code) + leaders.count(leader => leader.first == code) == 1
    })
    and are_ahead_of_rest(leaders, starts_in(codes, family, width, stretch))
}

spec fn are_ahead_of_rest(leaders: [Leader], starts: [Int]) -> Bool {
  every start in starts {
    leaders.any(leader => leader.first == start)
      or every leader in leaders { outranks(starts, leader.first, start) }
  }
}

proof fn started(
  codes: [Int],
  layers: Int,
  family: Family,
  width: Width,
  stretch: Stretch,
  whole: Candidate,
) {
  require sequence.are_codes(codes, layers), stretch.to <= codes.size
  require whole.group == Group { depth: 0, lowest: 0, stretch }
  require whole.population == members_in(codes, layers, family, whole.group)
  claim is_under_way(codes, layers, family, width, stretch, unless_empty(whole), [])

  prove every code in codes { covers(whole.group, layers, theme_start(code, width)) } by {
    groups.covers_by_bits(whole.group, layers, code)
    prove 0 <= theme_start(code, width) <= code
  }
}

// What's counted at a group's place in its layer is the stretch's members that it covers.
proof fn members_covered(
  codes: [Int],
  layers: Int,
  family: Family,
  stretch: Stretch,
  group: Group,
) {
  require is_placed(codes, layers, stretch, group)
  claim members_in(codes, layers, family, group) == codes[stretch.from..stretch.to].count(
    code => family.has(code) and covers(group, layers, code)
  )

  prove every code in codes[stretch.from..stretch.to] {
    covers(group, layers, code)
      == (code >> (layers - group.depth) == group.lowest >> (layers - group.depth))
  }
}

// If a group starts and ends between themes, its population is its own members.
proof fn aligned(
  codes: [Int],
  layers: Int,
  family: Family,
  width: Width,
  stretch: Stretch,
  group: Group,
) {
  spec shift = layers - group.depth

  require is_placed(codes, layers, stretch, group), (1 << shift) % width == 0

  claim population_in(starts_in(codes, family, width, stretch), layers, group)
    == members_in(codes, layers, family, group)

  (from, to) = (group.lowest, end_of(group, layers))
  members_covered(codes, layers, family, stretch, group)
  starts_between(codes[stretch.from..stretch.to], family, width, from, to, from, to)
}

// Whether `start` is the first theme's start from `code` on.
spec fn is_next_start(code: Int, width: Width, start: Int) -> Bool {
  0 <= code <= start < code + width and start % width == 0
}

proof fn starts_from(code: Int, width: Width, from: Int, start: Int) {
  require code >= 0, is_next_start(from, width, start)
  claim (theme_start(code, width) >= from) == (code >= start)
}

// The themes that start in `from..to` are made of the codes in `first..end`.
proof fn starts_between(
  codes: [Int],
  family: Family,
  width: Width,
  from: Int,
  to: Int,
  first: Int,
  end: Int,
) {
  require every code in codes { code >= 0 }
  require is_next_start(from, width, first), is_next_start(to, width, end)
  claim members_of(codes, family)
      .map(code => theme_start(code, width))
      .count(start => from <= start < to)
    == codes.count(code => family.has(code) and first <= code < end)

  prove every code in codes {
    (from <= theme_start(code, width) < to) == (first <= code < end)
  }
}

// Whether two groups are in their places and side by side, and a theme starts in the higher one.
// Then the lower one's themes end before the higher one does.
spec fn can_straddle(
  codes: [Int],
  layers: Int,
  width: Width,
  stretch: Stretch,
  low: Group,
  high: Group,
) -> Bool {
  is_placed(codes, layers, stretch, low)
    and is_placed(codes, layers, stretch, high)
    and is_in_layer(codes, layers, low)
    and is_in_layer(codes, layers, high)
    and high.lowest == end_of(low, layers)
    and last_start_in(high, layers, width) >= high.lowest
}

proof fn straddled(
  codes: [Int],
  layers: Int,
  family: Family,
  width: Width,
  stretch: Stretch,
  low: Group,
  high: Group,
  bounds: Range,
  counted: Family,
) {
  require can_straddle(codes, layers, width, stretch, low, high)
  require is_next_start(low.lowest, width, bounds.first),
    is_next_start(high.lowest, width, bounds.last + 1)
  require every code: Int {
    counted.has(code) == (family.has(code) and bounds.first <= code <= bounds.last)
  }

  claim population_in(starts_in(codes, family, width, stretch), layers, low)
    == members_in(codes, layers, counted, low) + members_in(codes, layers, counted, high)

  starts_from(end_of(high, layers) - 1, width, high.lowest, bounds.last + 1)
  prove bounds.last < end_of(high, layers)
  members_covered(codes, layers, counted, stretch, low)
  members_covered(codes, layers, counted, stretch, high)
  starts_between(
    codes[stretch.from..stretch.to],
    family,
    width,
    low.lowest,
    high.lowest,
    bounds.first,
    bounds.last + 1,
  )
}

proof fn halves_add_up(starts: [Int], layers: Int, group: Group, low: Group, high: Group) {
  require are_ranges_of_halves(layers, group, low, high)
  claim population_in(starts, layers, group)
    == population_in(starts, layers, low) + population_in(starts, layers, high)
}

// A group has at least the paragraphs of each theme that starts in it.
proof fn theme_in_group(starts: [Int], layers: Int, group: Group, start: Int) {
  require covers(group, layers, start)
  claim starts.count_of(start) <= population_in(starts, layers, group)
}

proof fn lone_in_group(
  codes: [Int],
  layers: Int,
  family: Family,
  width: Width,
  stretch: Stretch,
  candidate: Candidate,
) {
  require is_true_group(codes, layers, family, width, stretch, candidate),
    is_lone(candidate.group, layers, width)

  spec (starts, only) =
    (starts_in(codes, family, width, stretch), last_start_in(candidate.group, layers, width))
  claim every start in starts { covers(candidate.group, layers, start) == (start == only) }
  claim starts.count_of(only) == candidate.population and starts.has(only)

  prove every start in starts { not covers(candidate.group, layers, start) or start == only }
}

proof fn halves_are_placed(
  codes: [Int],
  layers: Int,
  stretch: Stretch,
  group: Group,
  low: Group,
  high: Group,
) {
  require is_placed(codes, layers, stretch, group), are_halves(codes, layers, group, low, high)
  claim is_placed(codes, layers, stretch, low) and is_placed(codes, layers, stretch, high)
  claim is_in_layer(codes, layers, low) and is_in_layer(codes, layers, high)

  shift = layers - low.depth
  groups.halves_of_range(group.lowest, shift)
  sequence.next_group(
    codes,
    layers,
    stretch,
    group.depth,
    group.lowest >> (shift + 1),
    group.stretch,
    false,
    low.stretch,
  )
  sequence.next_group(
    codes,
    layers,
    stretch,
    group.depth,
    group.lowest >> (shift + 1),
    group.stretch,
    true,
    high.stretch,
  )
}

// Whether `lows` is the population of `low`, if that's the lower half of a group that can be
// opened.
spec fn is_lower_population(
  codes: [Int],
  layers: Int,
  family: Family,
  width: Width,
  stretch: Stretch,
  opened: Candidate,
  low: Group,
  high: Group,
  lows: Int,
) -> Bool {
  not can_open(codes, layers, family, width, stretch, opened)
    or not are_halves(codes, layers, opened.group, low, high)
    or lows == population_in(starts_in(codes, family, width, stretch), layers, low)
}

// Why each of `lower_population`'s three ways is right. The prover applies this by itself.
proof fn ways_to_count_lower(
  codes: [Int],
  layers: Int,
  family: Family,
  width: Width,
  stretch: Stretch,
  opened: Candidate,
  low: Group,
  high: Group,
  lows: Int,
) {
  about is_lower_population(codes, layers, family, width, stretch, opened, low, high, lows)
  spec is_step = can_open(codes, layers, family, width, stretch, opened)
    and are_halves(codes, layers, opened.group, low, high)
  spec has_whole_themes = is_step and (high.lowest - low.lowest) % width == 0
  spec is_right =
    is_lower_population(codes, layers, family, width, stretch, opened, low, high, lows)

  claim if is_step { can_straddle(codes, layers, width, stretch, low, high) }
  claim if has_whole_themes and members.is_evident(family, high, layers, opened.population - lows) {
    is_right
  }

  claim if has_whole_themes and lows == members_in(codes, layers, family, low) { is_right }

  if is_step {
    halves_are_placed(codes, layers, stretch, opened.group, low, high)
  }

  if has_whole_themes {
    aligned(codes, layers, family, width, stretch, low)
    aligned(codes, layers, family, width, stretch, high)
    halves_add_up(starts_in(codes, family, width, stretch), layers, opened.group, low, high)
    if members.is_evident(family, high, layers, opened.population - lows) {
      members.evident_is_right(codes, layers, family, high, opened.population - lows)
    }
  }
}

proof fn halves_cover(
  starts: [Int],
  layers: Int,
  opened: Candidate,
  low: Candidate,
  high: Candidate,
  start: Int,
) {
  require are_ranges_of_halves(layers, opened.group, low.group, high.group), starts.has(start)
  require low.population == population_in(starts, layers, low.group),
    high.population == population_in(starts, layers, high.group)
  claim covering(unless_empty(low) + unless_empty(high), layers, start)
    == Int(covers(opened.group, layers, start))
}

proof fn replaced_by_halves(
  codes: [Int],
  layers: Int,
  family: Family,
  width: Width,
  stretch: Stretch,
  had: [Candidate],
  taken: Candidate,
  rest: [Candidate],
  low: Candidate,
  high: Candidate,
  left: [Candidate],
) {
  require is_permutation(rest + [taken], had),
    is_permutation(left, rest + unless_empty(low) + unless_empty(high))
  require not is_lone(taken.group, layers, width)

  spec is_step = are_halves(codes, layers, taken.group, low.group, high.group)
    and are_counted(codes, layers, family, width, stretch, taken, low, high)
  claim if is_step {
    is_opened(codes, layers, family, width, stretch, had, taken, left)
  }

  if is_step and are_true_groups(codes, layers, family, width, stretch, had) {
    prove had.has(taken)
    halves_are_placed(codes, layers, stretch, taken.group, low.group, high.group)
    prove are_true_groups(codes, layers, family, width, stretch, rest)
    prove are_true_groups(codes, layers, family, width, stretch, left)
    prove every code in starts_in(codes, family, width, stretch) {
      covering(left, layers, code) == covering(had, layers, code)
    } by {
      halves_cover(starts_in(codes, family, width, stretch), layers, taken, low, high, code)
    }
  }
}

proof fn taken_out(
  codes: [Int],
  layers: Int,
  family: Family,
  width: Width,
  stretch: Stretch,
  had: [Candidate],
  taken: Candidate,
  rest: [Candidate],
) {
  require is_permutation(rest + [taken], had), is_lone(taken.group, layers, width)
  claim is_opened(codes, layers, family, width, stretch, had, taken, rest)
}

proof fn went_on(
  codes: [Int],
  layers: Int,
  family: Family,
  width: Width,
  stretch: Stretch,
  had: [Candidate],
  ranked: [Leader],
  taken: Candidate,
  left: [Candidate],
  leaders: [Leader],
) {
  require had.has(taken), is_ahead_of_all(taken, had)
  require if is_lone(taken.group, layers, width) {
    leaders.size == ranked.size + 1
      and leaders[..ranked.size] == ranked
      and leaders[ranked.size].first == last_start_in(taken.group, layers, width)
      and leaders[ranked.size].count == taken.population
  } else {
    leaders == ranked
  }

  spec is_step = is_under_way(codes, layers, family, width, stretch, had, ranked)
    and is_opened(codes, layers, family, width, stretch, had, taken, left)
  claim if is_step {
    is_under_way(codes, layers, family, width, stretch, left, leaders)
  }

  if is_step and is_lone(taken.group, layers, width) {
    (starts, only) =
      (starts_in(codes, family, width, stretch), last_start_in(taken.group, layers, width))
    lone_in_group(codes, layers, family, width, stretch, taken)
    prove covering(had, layers, only) > 0
    prove every leader in ranked { leader.first != only }
    prove every start in starts {
      start == only or ranked.any(leader => leader.first == start) or outranks(starts, only, start)
    } by {
      if had.first_where(other => covers(other.group, layers, start)) is some(other) {
        theme_in_group(starts, layers, other.group, start)
      }
    }
  }
}

proof fn finished(codes: [Int], family: Family, width: Width, stretch: Stretch, leaders: [Leader]) {
  require stretch.to <= codes.size, every code in codes { code >= 0 }
  require are_in_order(leaders, starts_in(codes, family, width, stretch))

  spec part = codes[stretch.from..stretch.to]
  claim every leader in leaders { is_count_of_theme(leader, part, family, width) }
  claim if width == 1 {
    starts_in(codes, family, width, stretch) == members_of(part, family)
  }

  prove every leader in leaders { is_count_of_theme(leader, part, family, width) } by {
    (first, end) = (leader.first, leader.first + width)
    starts_between(part, family, width, first, first + 1, first, end)
  }
}
