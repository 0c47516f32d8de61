// Why opening the most populous group first ranks the topics as a plain list does.
part of leaders

spec fn unless_empty(group: Group) -> [Group] {
  if group.population > 0 { [group] } else { [] }
}

spec fn is_ahead(count: Int, code: Int, other: Group) -> Bool {
  other.population < count or (other.population == count and other.lowest >= code)
}

spec fn is_ahead_of_all(group: Group, others: [Group]) -> Bool {
  every other in others { is_ahead(group.population, group.lowest, other) }
}

// Whether a code starts with a group's bits.
spec fn covers(group: Group, layers: Int, code: Int) -> Bool {
  shift = layers - group.depth
  shift >= 0 and code >> shift == group.lowest >> shift
}

spec fn covering(groups: [Group], layers: Int, code: Int) -> Int {
  groups.count(group => covers(group, layers, code))
}

// Whether a group has some paragraphs, and just those of the stretch whose codes it covers.
spec fn is_true_group(
  codes: [Int],
  layers: Int,
  family: Family,
  stretch: Stretch,
  group: Group,
) -> Bool {
  group.population > 0
    and is_placed(codes, layers, stretch, group)
    and is_counted(codes, layers, family, group)
}

// Whether a group's population is the number of the family's paragraphs in it.
spec fn is_counted(codes: [Int], layers: Int, family: Family, group: Group) -> Bool {
  shift = layers - group.depth
  is_lowest(group.lowest, shift)
    and is_run(codes, layers, group.depth, group.lowest >> shift, group.stretch)
    and group.population == members_in(codes, layers, family, group.depth, group.stretch)
}

spec fn are_counted(
  codes: [Int],
  layers: Int,
  family: Family,
  group: Group,
  low: Group,
  high: Group,
) -> Bool {
  not is_counted(codes, layers, family, group)
    or (is_counted(codes, layers, family, low) and is_counted(codes, layers, family, high))
}

spec fn is_placed(codes: [Int], layers: Int, stretch: Stretch, group: Group) -> Bool {
  shift = layers - group.depth
  0 <= shift <= 63
    and is_lowest(group.lowest, shift)
    and is_group(codes, layers, stretch, group.depth, group.lowest >> shift, group.stretch)
}

spec fn is_lowest(code: Int, shift: Int) -> Bool { shift >= 0 and (code >> shift) << shift == code }

// Whether taking `group` out of true groups has left true ones. They cover each code of the stretch
// as often as before, unless the group was that topic alone.
spec fn is_opened(
  codes: [Int],
  layers: Int,
  family: Family,
  stretch: Stretch,
  had: [Group],
  group: Group,
  left: [Group],
) -> Bool {
  stretch.to > codes.size
    or not are_true_groups(codes, layers, family, stretch, had)
    or (are_true_groups(codes, layers, family, stretch, left)
      and every code in members_of(codes[stretch.from..stretch.to], family) {
        covering(left, layers, code) + Int(group.depth == layers and group.lowest == code)
          == covering(had, layers, code)
      })
}

spec fn are_true_groups(
  codes: [Int],
  layers: Int,
  family: Family,
  stretch: Stretch,
  groups: [Group],
) -> Bool {
  every group in groups { is_true_group(codes, layers, family, stretch, group) }
}

// Each topic of the stretch is in one group or else among the leaders, which are ahead of every
// group.
spec fn is_under_way(
  codes: [Int],
  layers: Int,
  family: Family,
  stretch: Stretch,
  groups: [Group],
  leaders: [Leader],
) -> Bool {
  stretch.to <= codes.size
    and are_true_groups(codes, layers, family, stretch, groups)
    and are_in_order(leaders, members_of(codes[stretch.from..stretch.to], family))
    and (every code in members_of(codes[stretch.from..stretch.to], family) {
      covering(groups, layers, code) + leaders.count(leader => leader.code == code) == 1
    })
    and every leader in leaders {
      every group in groups { is_ahead(leader.count, leader.code, group) }
    }
}

proof fn started(codes: [Int], layers: Int, family: Family, stretch: Stretch, whole: Group) {
  require sequence.are_codes(codes, layers), stretch.to <= codes.size
  require whole.depth == 0, whole.lowest == 0, whole.stretch == stretch
  require whole.population == members_in(codes, layers, family, 0, stretch)
  claim is_under_way(codes, layers, family, stretch, unless_empty(whole), [])
}

proof fn halves_of_range(lowest: Int, shift: Int) {
  require lowest >= 0, 0 <= shift < 63, is_lowest(lowest, shift + 1)

  spec middle = lowest + (1 << shift)
  claim is_lowest(lowest, shift) and lowest >> shift == 2 * (lowest >> (shift + 1))

  claim is_lowest(middle, shift) and middle >> shift == 2 * (lowest >> (shift + 1)) + 1
}

// A group has at least the paragraphs of each topic that it covers.
proof fn topic_in_group(
  codes: [Int],
  layers: Int,
  family: Family,
  stretch: Stretch,
  group: Group,
  code: Int,
) {
  require is_placed(codes, layers, stretch, group), covers(group, layers, code)
  require is_counted(codes, layers, family, group)

  spec count = members_of(codes[stretch.from..stretch.to], family).count_of(code)
  claim group.lowest <= code and count <= group.population
  claim if group.depth == layers { count == group.population }

  members_of_group(codes[stretch.from..stretch.to], family, code, layers - group.depth)
}

proof fn members_of_group(codes: [Int], family: Family, code: Int, shift: Int) {
  require shift >= 0

  spec population = plain.member_count(matrix.starting_with(codes, code >> shift, shift), family)
  claim members_of(codes, family).count_of(code) <= population
  claim if shift == 0 { members_of(codes, family).count_of(code) == population }
}

spec fn are_halves(codes: [Int], layers: Int, group: Group, low: Group, high: Group) -> Bool {
  bits = matrix.layer_at(codes, layers, group.depth)
  group.depth < layers
    and low.depth == group.depth + 1
    and high.depth == low.depth
    and low.lowest == group.lowest
    and high.lowest == group.lowest + (1 << (layers - low.depth))
    and is_below(bits, false, group.stretch, low.stretch)
    and is_below(bits, true, group.stretch, high.stretch)
}

proof fn halves_are_placed(
  codes: [Int],
  layers: Int,
  stretch: Stretch,
  group: Group,
  low: Group,
  high: Group,
) {
  require is_placed(codes, layers, stretch, group), are_halves(codes, layers, group, low, high)
  claim is_placed(codes, layers, stretch, low) and is_placed(codes, layers, stretch, high)

  shift = layers - low.depth
  halves_of_range(group.lowest, shift)
  sequence.next_group(
    codes,
    layers,
    stretch,
    group.depth,
    group.lowest >> (shift + 1),
    group.stretch,
    false,
    low.stretch,
  )
  sequence.next_group(
    codes,
    layers,
    stretch,
    group.depth,
    group.lowest >> (shift + 1),
    group.stretch,
    true,
    high.stretch,
  )
}

proof fn halves_cover(
  codes: [Int],
  layers: Int,
  family: Family,
  stretch: Stretch,
  group: Group,
  low: Group,
  high: Group,
  code: Int,
) {
  require is_placed(codes, layers, stretch, group), are_halves(codes, layers, group, low, high)
  require members_of(codes[stretch.from..stretch.to], family).has(code)
  require is_counted(codes, layers, family, low), is_counted(codes, layers, family, high)
  claim covering(unless_empty(low) + unless_empty(high), layers, code)
    == Int(covers(group, layers, code))

  halves_are_placed(codes, layers, stretch, group, low, high)
  halves_of_range(group.lowest, layers - low.depth)
  matrix.one_more_bit(code, layers - low.depth)
  count_of_positive(members_of(codes[stretch.from..stretch.to], family), code)
  if covers(low, layers, code) { topic_in_group(codes, layers, family, stretch, low, code) }
  if covers(high, layers, code) { topic_in_group(codes, layers, family, stretch, high, code) }
}

proof fn divided(
  codes: [Int],
  layers: Int,
  family: Family,
  stretch: Stretch,
  had: [Group],
  group: Group,
  rest: [Group],
  low: Group,
  high: Group,
  left: [Group],
) {
  require is_permutation(rest + [group], had),
    is_permutation(left, rest + unless_empty(low) + unless_empty(high))

  spec is_step = are_halves(codes, layers, group, low, high)
    and are_counted(codes, layers, family, group, low, high)
  claim if is_step { is_opened(codes, layers, family, stretch, had, group, left) }

  if is_step and are_true_groups(codes, layers, family, stretch, had) {
    prove had.has(group)
    halves_are_placed(codes, layers, stretch, group, low, high)
    prove are_true_groups(codes, layers, family, stretch, rest)
    prove are_true_groups(codes, layers, family, stretch, left)
    prove every code in members_of(codes[stretch.from..stretch.to], family) {
      covering(left, layers, code) == covering(had, layers, code)
    } by {
      halves_cover(codes, layers, family, stretch, group, low, high, code)
    }
  }
}

proof fn taken_out(
  codes: [Int],
  layers: Int,
  family: Family,
  stretch: Stretch,
  had: [Group],
  group: Group,
  rest: [Group],
) {
  require is_permutation(rest + [group], had), group.depth >= layers
  claim is_opened(codes, layers, family, stretch, had, group, rest)
}

proof fn went_on(
  codes: [Int],
  layers: Int,
  family: Family,
  stretch: Stretch,
  had: [Group],
  ranked: [Leader],
  group: Group,
  left: [Group],
  leaders: [Leader],
) {
  require had.has(group), is_ahead_of_all(group, left)
  require if group.depth == layers {
    leaders.size == ranked.size + 1
      and leaders[..ranked.size] == ranked
      and leaders[ranked.size].code == group.lowest
      and leaders[ranked.size].count == group.population
  } else {
    leaders == ranked
  }

  spec is_step = is_under_way(codes, layers, family, stretch, had, ranked)
    and is_opened(codes, layers, family, stretch, had, group, left)
  claim if is_step { is_under_way(codes, layers, family, stretch, left, leaders) }

  if is_step and group.depth == layers {
    topic_in_group(codes, layers, family, stretch, group, group.lowest)
    prove covering(had, layers, group.lowest) > 0
    prove ranked.count(leader => leader.code == group.lowest) == 0
    prove every leader in ranked { leader.code != group.lowest }
    prove leaders == ranked + [leaders[ranked.size]]
  }
}

proof fn finished(
  codes: [Int],
  layers: Int,
  family: Family,
  stretch: Stretch,
  groups: [Group],
  leaders: [Leader],
  limit: Int,
) {
  require leaders.size <= max(limit, 0), leaders.size >= limit or groups.is_empty()
  claim if is_under_way(codes, layers, family, stretch, groups, leaders) {
    is_ranking(leaders, members_of(codes[stretch.from..stretch.to], family), limit)
  }

  if is_under_way(codes, layers, family, stretch, groups, leaders) {
    searched = members_of(codes[stretch.from..stretch.to], family)
    prove every code in searched {
      leaders.any(leader => leader.code == code)
        or (leaders.size >= limit
          and every leader in leaders { outranks(searched, leader.code, code) })
    } by {
      if groups.first_where(group => covers(group, layers, code)) is some(group) {
        topic_in_group(codes, layers, family, stretch, group, code)
      }
    }
  }
}
