// The text of each answer, in which every line has an ending. It's given the engine's positions,
// which count from 0, and prints them as a user numbers them, from 1.
import ./family { Family }
import ./leaders { Leader }
import ./members
import ./sequence { Sequence, Stretch }
import ./themes { Width, theme_of }

// A long answer is read from the layers in pieces of about this many lines.
const lines_per_piece = 65_536

pub fn number(value: Int) -> Text { "{value}\n" }

pub fn position(found: Int?) -> Text {
  if found is some(at) { "{at + 1}\n" } else { "none\n" }
}

pub fn codes_in(edit sequence: Sequence, stretch: Stretch) -> Text {
  var answer = ""
  for piece in pieces_of(stretch, lines_per_piece) {
    for code in sequence.codes(piece) { answer.add("{code}\n") }
  }

  answer
}

pub fn members_in(edit sequence: Sequence, family: Family, stretch: Stretch) -> Text {
  // The pieces go by the number of members, so a rare family takes one, however long the stretch.
  piece_count = members.count(edit sequence, family, stretch) / lines_per_piece + 1
  var answer = ""
  for piece in pieces_of(stretch, stretch.size() / piece_count + 1) {
    for member in members.locate(edit sequence, family, piece) {
      answer.add("{member.at + 1} {member.code}\n")
    }
  }

  answer
}

// With no width, the leaders are topics. With one, even of 1, they're printed as themes.
pub fn ranking(leaders: [Leader], by: Width?) -> Text {
  var answer = ""
  for leader in leaders {
    if by is some(width) {
      theme = theme_of(leader.first, width)
      answer.add("{theme.first}-{theme.last} {leader.count}\n")
    } else {
      answer.add("{leader.first} {leader.count}\n")
    }
  }

  answer
}

// In a batch each answer takes one line, so that a caller can tell which is which.
pub fn on_one_line(answer: Str) -> Text { "{answer.trim_end().replace("\n", ", ")}\n" }

// The last piece may be shorter.
fn pieces_of(stretch: Stretch, size: Int) -> List<Stretch> {
  var pieces = List<Stretch>()
  for from in stretch.from..stretch.to by size {
    pieces.push(Stretch { from, to: min(from + size, stretch.to) })
  }

  pieces
}
