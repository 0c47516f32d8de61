// How a command line, the codes of a load and the lines of a batch are read, and what's refused.
import io
import server/scenarios { CommandResult, main_host, run_command }
import ../main { with_machine }
import ./helpers {
  expect_answer, expect_codes, failure, family_codes, files_in, theme_codes, with_store,
}

test "a refused command says why, and changes nothing" with scenarios {
  with_store(() => {
    for command in [
      "get 11",
      "delete 11",
      "recode 11 0",
      "count 1 --to 11",
      "top 1 --from 11",
      "top 1 --by 3 --to 11",
      "find 1-9 1 --to 11",
      "where 1-9 --from 11",
      "merge 1-9 0 --to 11",
    ] {
      expect run_command("s {command}")
        == failure(1, "there's no paragraph 11, as the store has 10")
    }

    expect run_command("s insert 12 0")
      == failure(1, "can't insert at 12, as the store has only 10")
    expect run_command("s create") == failure(1, "there's already a store in this folder")
    for word in ["x", "-1", "9223372036854775808"] {
      expect run_command("t load", input: "1\n2 {word}\n")
        == failure(1, "line 2: a code is a whole number from 0 to 2^63 - 1")
    }

    expect run_command("t append 1") == failure(1, "there's no store in this folder")
    for command in [
      "get 0",
      "append -1",
      "find 1 0",
      "list --from 3 --to 2",
      "merge 1 2 --from 3 --to 2",
      "sort",
    ] {
      expect run_command("s {command}").exit_code == 2
    }

    expect_codes("3 1 4 1 5 9 2 6 5 3")
  })
}

test "a code that's given to paragraphs can't be a family" with scenarios {
  with_store(family_codes, () => {
    for command in ["recode 1 100-199", "insert 1 1,2", "append 1-1", "merge 100 100-199"] {
      expect run_command("s {command}").exit_code == 2
    }

    expect run_command("t load", input: "100-199").exit_code == 1
  })
}

test "the help shows the commands that take a family" with scenarios {
  with_store(family_codes, () => {
    lines = run_command("--help").stdout.lines().map(line => line.words().list().join(" "))
    expect lines.filter(line => line.contains("FAMILY")) == [
      "merge FAMILY CODE recode a family, and print how many changed",
      "count FAMILY count a family of topics, such as 100-199,305",
      "find FAMILY NTH print the position of a family's nth paragraph",
      "where FAMILY print a family's positions, with their codes",
      "top LIMIT rank topics or themes --by WIDTH, all or --among FAMILY",
    ]
  })
}

table Miswritten | word: Str               | problem: Str {
  backward       | "199-100"               | "a range is backward. Put its lower end first, as in 100-199"
  missing_end    | "100-"                  | "a range is missing an end. Give both, as in 100-199"
  empty_part     | "1,,2"                  | "a part is empty. Join codes and ranges as in 100-199,305"
  negative       | "-5"                    | "a code is a whole number from 0 to 2^63 - 1"
  too_long       | "1-9223372036854775808" | "a code is a whole number from 0 to 2^63 - 1"
}

test "a miswritten family is refused with its fault, before the store is opened" with scenarios {
  chosen = each(Miswritten.all)
  with_store(family_codes, () => {
    for command in [
      "count {chosen.word}",
      "find {chosen.word} 1",
      "where {chosen.word}",
      "merge {chosen.word} 5",
      "top 1 --among {chosen.word}",
    ] {
      alone = run_command("missing {command}")
      expect alone.exit_code == 2 and alone.stdout == "" and alone.stderr.contains(chosen.problem)
      batch = run_command("s batch", input: "delete 1\n{command}\n")
      expect batch.exit_code == 1 and batch.stdout == "" and batch.stderr.contains(chosen.problem)
      expect batch.stderr.starts_with("codes: line 2: ")
    }

    expect_answer("s size", "14\n")
  })
}

test "a wrong width is refused, and so is a width for any command but top" with scenarios {
  with_store(theme_codes, () => {
    for command in [
      "top 3 --by 0",
      "top 3 --by -1",
      "top 1 --by ten",
      "top 3 --by 1.5",
      "top 3 --by 100-199",
      "top 3 --by 9223372036854775808",
      "top 3 --by",
      "count 100-199 --by 100",
      "find 100-199 1 --by 100",
      "where 100-199 --by 100",
      "merge 100-199 5 --by 100",
      "list --by 100",
    ] {
      alone = run_command("s {command}")
      expect alone.exit_code == 2 and alone.stdout == "" and alone.stderr.contains("--by")
      batch = run_command("s batch", input: "delete 1\n{command}\n")
      expect batch.exit_code == 1 and batch.stdout == ""
      expect batch.stderr.starts_with("codes: line 2: ")
    }

    expect_answer("s size", "14\n")
    expect run_command("s top --help").stdout.contains("  --by WIDTH  ")
  })
}

test "an option that's given twice is refused, and isn't dropped" with scenarios {
  with_store("305 104 210 5 305 110", () => {
    files = files_in("s")

    merged = run_command("s merge 0-999 9 --from 2 --from 4")
    expect_codes("305 104 210 5 305 110")
    expect merged == failure(2, "--from was given twice (see --help)")
    expect run_command("s batch", input: "delete 1\ntop 3 --among 5 --among 305\n")
      == failure(1, "line 2: --among was given twice")
    expect files_in("s") == files

    // Each line of a batch is a command of its own.
    input = "list\r\n\r\ntop 3 --among 5,305 --from 1 --to 6\r\ncount 305 --from 2\r\n"
    expect run_command("s batch", input: input)
      == CommandResult { stdout: "305, 104, 210, 5, 305, 110\n305 2, 5 1\n1\n" }
    expect run_command("s batch", input: "count 305 --from 2  # not --from 1\n")
      == CommandResult { stdout: "1\n" }
  })
}

// The options come from each command's help, so one that's added later is tried too.
test "a command is accepted just if none of its options is repeated, however they're spelled" (
  picks: List<(u8, Bool, Bool)>,
) with scenarios {
  command = each("list", "count 1", "find 1 1", "where 1", "top 3", "merge 1 2")
  with_store(() => {
    help = run_command("s {command} --help").stdout
    options =
      help.lines().filter_map(line => line.words().first()).filter(word => word.starts_with("--"))
    var line = "{command}", given = Set<Str>(), repeated: Str? = none
    for (chosen, is_joined, is_larger) in picks {
      option = options[Int(chosen) % options.size]
      value = (if option == "--to" { 8 } else { 2 }) + (if is_larger { 1 } else { 0 })
      line.add(if is_joined { " {option}={value}" } else { " {option} {value}" })
      if given.has(option) { repeated = repeated else option }
      given.add(option)
    }

    files = files_in("s")
    (alone, batch) = (run_command("s {line}"), run_command("s batch", input: "delete 1\n{line}\n"))
    if repeated is some(option) {
      expect alone == failure(2, "{option} was given twice (see --help)")
      expect batch == failure(1, "line 2: {option} was given twice")
      expect files_in("s") == files
    } else {
      expect alone.exit_code == 0 and batch.exit_code == 0
    }
  })
}

test "a load with no codes is refused, and makes nothing" with scenarios {
  input = each("", " \n\n\t\r\n")
  with_store(() => {
    names = main_host().run_function(() => io.list_names("."))
    expect run_command("copy load", input: input)
      == failure(1, "there are no codes to load. `create` makes an empty store")
    expect main_host().run_function(() => io.list_names(".")) == names
    expect run_command("copy size") == failure(1, "there's no store in this folder")

    // So a second try isn't in its way.
    expect run_command("copy load", input: "0 1 2 3\n") == CommandResult {}
    edits = "recode 1 3\nrecode 4 0\ncheck\nlist\ninsert 2 9223372036854775807\ncheck\n"
      + "append 1\ndelete 1\ntop 3\ncheck\n"
    expect run_command("copy batch", input: edits)
      == CommandResult { stdout: "ok\n3, 1, 2, 0\nok\n1 2, 0 1, 2 1\nok\n" }
    expect run_command("copy batch", input: "check\nlist\n")
      == CommandResult { stdout: "ok\n9223372036854775807, 1, 2, 0, 1\n" }

    expect_answer("fresh create", "")
    expect run_command("fresh batch", input: "size\ncheck\nappend 0\nsize\n")
      == CommandResult { stdout: "0\nok\n1\n" }
  })
}

// It has a byte order mark, a leading zero, lone CRs with nothing between them, and no last ending.
const exported_codes = "\u{feff}305 007\r\r104\r200\n1 1200 305"

test "a lone CR is only white space in a load, and doesn't end a line" with scenarios {
  with_store(exported_codes, () => {
    expect run_command("s load", input: "5\n")
      == failure(1, "there's already a store in this folder")
    expect_codes("305 7 104 200 1 1200 305")
  })
}

test "a load refuses a plus sign, though a command accepts one" with scenarios {
  with_store(exported_codes, () => {
    expect run_command("t load", input: "5\n+5\n")
      == failure(1, "line 2: a code is a whole number from 0 to 2^63 - 1")

    input = "\u{feff}insert 8 +5  # after the last\nget 8\nwhere 1,200\n"
      + "find 305 2 --from=2\nfind 305 1 --from=2\ntop 2 --by=0100 --to=4\n"
    expect run_command("s batch", input: input)
      == CommandResult { stdout: "5\n4 200, 5 1\nnone\n7\n0-99 1, 100-199 1\n" }

    expect run_command("s insert 10 5") == failure(1, "can't insert at 10, as the store has only 8")
    expect run_command("s merge 0-9999 5 --to 9")
      == failure(1, "there's no paragraph 9, as the store has 8")
    expect run_command("s batch", input: "delete 1\ncreate\n")
      == failure(1, "line 2: create, load and batch can't be part of a batch")
    expect_codes("305 7 104 200 1 1200 305 5")
  })
}

fn uncoded(line: Int) -> CommandResult {
  failure(1, "line {line}: it's blank, but every paragraph needs a code")
}

test "a load with an uncoded paragraph is refused, and makes nothing" with scenarios {
  with_machine(() => {
    expect run_command("s load", input: "305\n\n104\n") == uncoded(2)
    expect run_command("s load", input: " \t\r\n305\r\n\r\n104\r\n") == uncoded(1)
    expect not main_host().run_function(() => io.exists("s"))

    input = "305 104\r\n210\r\n5\r\n305\r\n110\r\n \r\n\r\n"
    expect run_command("s load", input: input) == CommandResult {}
    expect_codes("305 104 210 5 305 110")
  })
}

table Blank | text: Str {
  empty     | ""
  space     | " "
  mixed     | "\t \u{c}"
}

type Cell = coded(u8) | blank(Blank)

test "each code in an exported column gets the number of its line, or the load is refused" (
  cells: List<Cell>,
  is_crlf: Bool,
  has_last_ending: Bool,
  has_byte_order_mark: Bool,
) with scenarios {
  var lines = List<Text>(), coded = List<Int>(), located = ""
  for index, cell in cells {
    match cell {
      :coded(code) => {
        lines.push("{code}")
        coded.push(index + 1)
        located.add("{index + 1} {code}\n")
      }
      :blank(blank) => lines.push(blank.text)
    }
  }

  if has_last_ending { lines.push("") }
  mark = if has_byte_order_mark { "\u{feff}" } else { "" }
  input = mark + lines.join(if is_crlf { "\r\n" } else { "\n" })
  with_machine(() => {
    result = run_command("s load", input: input)
    if coded.last() == coded.size {
      expect result == CommandResult {}
      expect_answer("s where 0-255", located)
      return
    }

    expect not main_host().run_function(() => io.exists("s"))
    if coded.is_empty() {
      expect result == failure(1, "there are no codes to load. `create` makes an empty store")
    } else {
      expect result
        == uncoded(1 + (cells.find_where(cell => cell is :blank(_)) else panic("a gap")))
    }
  })
}

test "one bad line refuses a whole batch" with scenarios {
  with_store(() => {
    expect run_command("s batch", input: "delete 1\nsize\ndelete 10\n")
      == failure(1, "line 3: there's no paragraph 10, as the store has 9")
    expect run_command("s batch", input: "delete 1\nload\n")
      == failure(1, "line 2: create, load and batch can't be part of a batch")
    for line in ["delete", "delete 0", "sort", "--help"] {
      result = run_command("s batch", input: "delete 1\n{line}\n")
      expect result.exit_code == 1 and result.stdout == ""
      expect result.stderr.starts_with("codes: line 2: ")
    }

    expect_codes("3 1 4 1 5 9 2 6 5 3")
  })
}

fn unended(line: Int) -> CommandResult {
  failure(1, "line {line}: it has no ending, so the batch may have been cut short")
}

test "a batch that's cut short in a line isn't saved" with scenarios {
  with_store("1 ".repeat(200), () => {
    files = files_in("s")

    result = run_command("s batch", input: "delete 123\nappend 7\n".first_bytes(9))
    expect_answer("s size", "200\n")
    expect result == unended(1)
    expect run_command("s batch", input: "size\nappend 7\ndelete 1") == unended(3)
    expect run_command("s batch", input: "# mend two codes\rrecode 1 7\rrecode 2 7\r") == unended(1)
    expect run_command("s batch", input: "sort\ndelete 1") == unended(2)
    expect files_in("s") == files
  })
}

// What a line of a batch says, what that prints, and the code that it adds.
table BatchLine | text: Str           | prints: Str | adds: Str {
  edit_line     | "append 305"        | ""          | " 305"
  noted_edit    | "append 17  # café" | ""          | " 17"
  query         | "count 1 --to 10"   | "2\n"       | ""
  comment       | "# append 8"        | ""          | ""
  spaces        | " \t"               | ""          | ""
  empty         | ""                  | ""          | ""
}

test "wherever a batch is cut, it's refused, or else just its whole lines are run" (
  lines: List<(BatchLine, Bool)>,
  has_byte_order_mark: Bool,
  lost: u8,
) with scenarios {
  var whole = if has_byte_order_mark { "\u{feff}" } else { "" }, ends = List<Int>()
  for (line, is_crlf) in lines {
    whole.add(line.text + if is_crlf { "\r\n" } else { "\n" })
    ends.push(whole.size)
  }

  size = whole.size - Int(lost) % (whole.size + 1)
  kept = lines[..ends.count(end => end <= size)]
  with_store(() => {
    files = files_in("s")
    result = run_command("s batch", input: whole.bytes[..size])
    if size == 0 or ends.has(size) {
      expect result == CommandResult { stdout: kept.map(((line, _)) => line.prints).join("") }
      expect_codes("3 1 4 1 5 9 2 6 5 3{kept.map(((line, _)) => line.adds).join("")}")
    } else {
      expect result == unended(kept.size + 1) and files_in("s") == files
    }
  })
}
