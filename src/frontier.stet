// The groups that a search for leading topics has reached and not yet opened.
import ./sequence { Code, Stretch }

// The paragraphs of the searched stretch whose codes share their first `depth` bits. They're at
// `stretch` in the layer at that depth. `lowest` is the lowest code that has those bits. Its
// `population` is the number of the searched family's paragraphs whose theme starts at a code with
// those bits, though the last such theme may reach beyond `stretch`.
pub data Group { depth: Int, lowest: Code, stretch: Stretch, population: Size }

pub type Frontier { groups: Heap<Group> = Heap() }
  claim is_heap(@groups.items(), (a, b) => comes_before(a, b))

pub fn Frontier.new() -> Frontier {
  claim result.remaining().is_empty()

  Frontier {}
}

pub spec fn Frontier.remaining(self) -> [Group] { @groups.items() }

pub fn Frontier.add(edit self, group: Group) {
  claim is_permutation(@remaining(), (old self).remaining() + [group])

  @groups.push(group, (a, b) => comes_before(a, b))
}

pub fn Frontier.take_most_populous(edit self) -> Group? {
  claim (result is none) == (old self).remaining().is_empty()
  claim if result is none { @remaining().is_empty() }

  // Just that group is taken out.
  claim if result is some(taken) {
    is_permutation(@remaining() + [taken], (old self).remaining())
  }

  // No group has more paragraphs, and none with as many has lower codes.
  claim if result is some(taken) {
    every other in (old self).remaining() {
      other.population < taken.population
        or (other.population == taken.population and other.lowest >= taken.lowest)
    }
  }

  @groups.pop((a, b) => comes_before(a, b))
}

fn comes_before(a: Group, b: Group) -> Bool {
  a.population > b.population or (a.population == b.population and a.lowest < b.lowest)
}
