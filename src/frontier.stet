// The groups that a search for leading topics has reached and not yet opened.
import ./groups { Group }

// A group that may hold a leader. Its `population` is the number of the searched family's
// paragraphs whose theme starts at one of its codes, though the last such theme may reach beyond
// it.
pub data Candidate { group: Group, population: Size }

pub type Frontier { candidates: Heap<Candidate> = Heap() }
  claim is_heap(@candidates.items(), (a, b) => comes_before(a, b))

pub fn Frontier.new() -> Frontier {
  claim result.remaining().is_empty()

  Frontier {}
}

pub spec fn Frontier.remaining(self) -> [Candidate] { @candidates.items() }

pub fn Frontier.add(edit self, candidate: Candidate) {
  claim is_permutation(@remaining(), (old self).remaining() + [candidate])

  @candidates.push(candidate, (a, b) => comes_before(a, b))
}

pub fn Frontier.take_most_populous(edit self) -> Candidate? {
  claim (result is none) == (old self).remaining().is_empty()
  claim if result is none { @remaining().is_empty() }

  // Just that group is taken out.
  claim if result is some(taken) {
    is_permutation(@remaining() + [taken], (old self).remaining())
  }

  // No group has more paragraphs, and none with as many has lower codes.
  claim if result is some(taken) {
    every other in (old self).remaining() {
      other.population < taken.population
        or (other.population == taken.population and other.group.lowest >= taken.group.lowest)
    }
  }

  @candidates.pop((a, b) => comes_before(a, b))
}

fn comes_before(a: Candidate, b: Candidate) -> Bool {
  a.population > b.population or (a.population == b.population and a.group.lowest < b.group.lowest)
}
