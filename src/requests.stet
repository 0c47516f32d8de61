// What a user can ask of a store. Paragraphs are numbered from 1 here, and a stretch includes both
// of its ends. Each number is checked against the store before it reaches the engine.
import cli
import ./answers
import ./family { Family }
import ./layer
import ./leaders
import ./members
import ./plain { is_member_at, member_count }
import ./sequence { Code, Contents, Sequence, Stretch }
import ./themes { Width }

pub type Ordinal = Int where it >= 1

pub type Request =
  | create  // make an empty store
  | load  // make a store from the codes on standard input
  | insert(position: Ordinal, code: Code)  // add a paragraph, which gets this position
  | append(code: Code)  // add a paragraph at the end
  | delete(position: Ordinal)  // remove a paragraph
  | recode(position: Ordinal, code: Code)  // change a paragraph's topic
  | merge(family: Family, code: Code, Within)  // recode a family, and print how many changed
  | size  // print the number of paragraphs
  | get(position: Ordinal)  // print a paragraph's code
  | list(Within)  // print the codes in a stretch
  | count(family: Family, Within)  // count a family of topics, such as 100-199,305
  | find(family: Family, nth: Ordinal, Within)  // print the position of a family's nth paragraph
  | where(family: Family, Within)  // print a family's positions, with their codes
  | top(limit: Ordinal, Ranked, Within)  // rank topics or themes --by WIDTH, all or --among FAMILY
  | batch  // run the commands on standard input, one on each line, and save all their edits or none
  | check  // read every page, and report any damage

pub Request is cli.Cli

pub data Within {
  from: Ordinal?,  // the stretch's first paragraph (default: the first of all)
  to: Ordinal?,    // the stretch's last paragraph (default: the last of all)
} where (from else 1) <= (to else Int.max_value()), "--from is after --to"

pub Within is cli.Cli { from as "--from POSITION", to as "--to POSITION" }

pub data Ranked {
  among: Family?,  // rank only these topics, such as 100-199,305 (default: all)
  width: Width?,   // rank themes of this many codes, such as 100 for 0-99, 100-199 and so on
}

pub Ranked is cli.Cli { among as "--among FAMILY", width as "--by WIDTH" }

pub type Refusal =
  | no_paragraph(position: Int, size: Int)
  | gap(position: Int, size: Int)
  | not_in_batch

pub Refusal is Shown {
  fn text(self) -> LogLine {
    match self {
      :no_paragraph(position, size) => "there's no paragraph {position}, as the store has {size}"
      :gap(position, size) => "can't insert at {position}, as the store has only {size}"
      :not_in_batch => "create, load and batch can't be part of a batch"
    }
  }
}

// Whether a request may change a store. `batch` may, since its lines aren't part of the request,
// but a batch that's run is judged by those lines. So its case here only matters for a line that
// says `batch`, which waits for an edit's turn and is then refused, like a `create` or a `load`
// there.
pub fn Request.is_edit(self) -> Bool {
  match self {
    :create
      | :load
      | :batch
      | :insert(_, _)
      | :append(_)
      | :delete(_)
      | :recode(_, _)
      | :merge(_, _, _) => true
    :size
      | :get(_)
      | :list(_)
      | :count(_, _)
      | :find(_, _, _)
      | :where(_, _)
      | :top(_, _, _)
      | :check => false
  }
}

pub fn Request.has_answer(self) -> Bool { self is :merge(_, _, _) or not @is_edit() }

// Whether a request names only paragraphs that a store of this size has, or may get by an insert.
spec fn is_in_range(request: Request, size: Int) -> Bool {
  match request {
    :create | :load | :batch => false
    :append(_) | :size | :check => true
    :insert(position, _) => position <= size + 1
    :delete(position) | :recode(position, _) | :get(position) => position <= size
    :merge(_, _, within)
      | :list(within)
      | :count(_, within)
      | :find(_, _, within)
      | :where(_, within)
      | :top(_, _, within) => (within.from else 0) <= size and (within.to else 0) <= size
  }
}

spec fn Within.part_of(self, codes: [Int]) -> [Int] {
  (from, to) = ((@from else 1) - 1, @to else codes.size)
  if from <= to <= codes.size { codes[from..to] } else { [] }
}

spec fn Within.is_given_by(self, stretch: Stretch, size: Int) -> Bool {
  stretch.from == (@from else 1) - 1 and stretch.to == (@to else size)
}

// Whether this is what a plain list of the codes answers. It leaves out the text of `list`,
// `where` and `top`.
spec fn is_answer(answer: [u8], request: Request, codes: [Int]) -> Bool {
  match request {
    :size => answer == "{codes.size}\n"
    :get(position) => position <= codes.size and answer == "{codes[position - 1]}\n"
    :count(family, within) => answer == "{member_count(within.part_of(codes), family)}\n"
    :merge(family, code, within) =>
      answer == "{within.part_of(codes).count(had => family.has(had) and had != code)}\n"
    :find(family, nth, within) => if member_count(within.part_of(codes), family) < nth {
      answer == "none\n"
    } else {
      any at in 0..codes.size {
        answer == "{at + 1}\n"
          and is_member_at(within.part_of(codes), family, nth - 1, at + 1 - (within.from else 1))
      }
    }
    else => true
  }
}

// Carries out a request on an open store, and returns the lines of its answer. It commits nothing.
pub fn perform(edit sequence: Sequence, request: Request) -> Text {
  require not sequence.is_torn
  claim if succeeds { not sequence.is_torn }

  // Callers only commit what `is_edit` calls an edit, so nothing else may be one.
  claim if not request.is_edit() {
    Sequence.insert never called and Sequence.delete never called and Sequence.recode never called
  }

  claim every store: Contents {
    if succeeds and (old sequence).holds(store) { is_answer(result, request, store.codes) }
  }

  // The search is given the limit, the family, the width and the stretch that were asked for.
  claim before leaders.leading(_, limit, family, width, stretch) {
    request is :top(asked, options, within)
      and limit == asked
      and (if options.among is some(among) { family == among } else { family.is_everything() })
      and width == (options.width else 1)
      and within.is_given_by(stretch, (old sequence).size())
  }

  // A request is refused just if it's out of range, and then nothing is changed.
  claim (fails Refusal(_)) == not is_in_range(request, (old sequence).size())
  claim if fails Refusal(_) { identical(sequence, old sequence) }

  // An edit is made once, at the paragraph that was asked for, with the code that was asked for.
  claim if succeeds and request.is_edit() and request is not :merge(_, _, _) {
    Sequence.insert.calls.size + Sequence.delete.calls.size + Sequence.recode.calls.size == 1
  }

  claim before Sequence.insert(_, at, code) {
    (request is :insert(position, asked) and at == position - 1 and code == asked)
      or (request is :append(last) and at == (old sequence).size() and code == last)
  }

  claim before Sequence.delete(_, at) { request is :delete(position) and at == position - 1 }
  claim before Sequence.recode(_, at, code) {
    (request is :recode(position, asked) and at == position - 1 and code == asked)
      or (request is :merge(_, merged, _) and code == merged)
  }

  // A merge is made once, as it was asked for, and it's the request's only edit.
  claim before members.merge(_, family, code, stretch) {
    request is :merge(asked, merged, within)
      and family == asked
      and code == merged
      and within.is_given_by(stretch, (old sequence).size())
      and members.merge never called
  }

  claim if succeeds and request is :merge(_, _, _) {
    any members.merge(_, _, _, _) returned changed { changed == Sequence.recode.calls.size }
  }

  // Only the commands that print codes go through a stretch's bits, and only a check reads it all.
  claim if request is not :list(_) | :get(_) { Sequence.codes never called }
  claim never uses layer.bits except [Sequence.codes]
  claim if request is not :check { layer.check never called }

  // For a lone code, a count goes down each layer at most twice, and a find once more.
  claim if request is :count(family, _) | :find(family, _, _) and family.is_lone() {
    layer.tally_before.calls.size <= 2 * (old sequence).layer_count()
      and layer.find.calls.size <= (old sequence).layer_count()
  }

  size = sequence.size()
  match request {
    :create | :load | :batch => fail Refusal.not_in_batch
    :insert(position, code) => {
      if position - 1 > size { fail Refusal.gap(position, size) }
      sequence.insert(position - 1, code)
      ""
    }
    :append(code) => {
      sequence.insert(size, code)
      ""
    }
    :delete(position) => {
      sequence.delete(index_of(position, size))
      ""
    }
    :recode(position, code) => {
      sequence.recode(index_of(position, size), code)
      ""
    }
    :merge(family, code, within) =>
      answers.number(members.merge(edit sequence, family, code, stretch_of(within, size)))
    :size => answers.number(size)
    :get(position) => {
      at = index_of(position, size)
      answers.number(sequence.codes(Stretch { from: at, to: at + 1 })[0])
    }
    :list(within) => answers.codes_in(edit sequence, stretch_of(within, size))
    :count(family, within) =>
      answers.number(members.count(edit sequence, family, stretch_of(within, size)))
    :find(family, nth, within) =>
      answers.position(members.find(edit sequence, family, nth - 1, stretch_of(within, size)))
    :where(family, within) => answers.members_in(edit sequence, family, stretch_of(within, size))
    :top(limit, options, within) => {
      (family, width) = (options.among else Family.everything(), options.width else 1)
      leading = leaders.leading(edit sequence, limit, family, width, stretch_of(within, size))
      answers.ranking(leading, options.width)
    }
    :check => {
      sequence.check()
      "ok\n"
    }
  }
}

fn index_of(position: Ordinal, size: Int) -> Int {
  if position > size { fail Refusal.no_paragraph(position, size) }
  position - 1
}

fn stretch_of(within: Within, size: Int) -> Stretch {
  from = if within.from is some(first) { index_of(first, size) } else { 0 }
  to = if within.to is some(last) { index_of(last, size) + 1 } else { size }
  Stretch { from, to }
}
