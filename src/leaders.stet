// The search for the leading topics of a stretch.
//
// It starts with the whole stretch as one group, and keeps opening the most populous group that
// remains, which the next layer divides in two. No topic has more paragraphs than its group, so a
// single topic that comes up ahead of all the remaining groups is the next in rank.
import ./frontier { Frontier, Group }
import ./sequence { Code, Sequence, Stretch }

pub data Leader { code: Code, count: Int }

// Returns up to `limit` topics, the most frequent first, and the lower code first among equals.
pub fn leading(edit sequence: Sequence, limit: Int, stretch: Stretch) -> List<Leader> {
  require stretch.to <= sequence.size()

  var remaining = start(stretch), leaders = List<Leader>()
  while leaders.size < limit {
    group = open_next(edit sequence, edit remaining) else break
    if group.depth == sequence.layer_count() {
      leaders.push(Leader { code: group.lowest, count: group.stretch.size() })
    }
  }

  leaders
}

fn start(stretch: Stretch) -> Frontier {
  var remaining = Frontier.new()
  add_unless_empty(edit remaining, Group { depth: 0, lowest: 0, stretch })
  remaining
}

// Takes out the most populous group, and puts in its halves unless it's a single topic.
fn open_next(edit sequence: Sequence, edit remaining: Frontier) -> Group? {
  group = try remaining.take_most_populous()
  if group.depth < sequence.layer_count() {
    (zeros, ones) = sequence.divide(group.depth, group.stretch)
    depth = group.depth + 1
    middle = group.lowest + (1 << (sequence.layer_count() - depth))
    add_unless_empty(edit remaining, Group { depth, lowest: group.lowest, stretch: zeros })
    add_unless_empty(edit remaining, Group { depth, lowest: middle, stretch: ones })
  }

  group
}

fn add_unless_empty(edit remaining: Frontier, group: Group) {
  if group.stretch.size() > 0 { remaining.add(group) }
}
