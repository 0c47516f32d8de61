// What commands answer and what edits leave, alone or in a batch.
import server/scenarios { CommandResult, run_command }
import ../model
import ./helpers { expect_answer, expect_codes, family_codes, pages_in, theme_codes, with_store }

test "queries number paragraphs from 1, and include both ends of a stretch" with scenarios {
  with_store(() => {
    expect_answer("s size", "10\n")
    expect_answer("s get 6", "9\n")
    expect_answer("s list --from 9", "5\n3\n")
    expect_answer("s count 1", "2\n")
    expect_answer("s count 1 --from 2 --to 4", "2\n")
    expect_answer("s count 1 --from 3 --to 3", "0\n")
    expect_answer("s count 9223372036854775807", "0\n")
    expect_answer("s find 5 2", "9\n")
    expect_answer("s find 5 1 --from 6", "9\n")
    expect_answer("s find 5 2 --to 8", "none\n")
    expect_answer("s top 4", "1 2\n3 2\n5 2\n2 1\n")
    expect_answer("s top 99 --from 2 --to 4", "1 2\n4 1\n")
    expect_answer("s check", "ok\n")
  })
}

test "edits last from one run to the next" with scenarios {
  with_store(() => {
    for edit_command in ["insert 1 7", "insert 12 8", "delete 3", "recode 2 1000", "append 0"] {
      expect_answer("s {edit_command}", "")
    }

    expect_codes("7 1000 4 1 5 9 2 6 5 3 8 0")
  })
}

test "an empty store answers too" with scenarios {
  with_store(() => {
    expect_answer("new/e create", "")
    expect_answer("new/e size", "0\n")
    expect_answer("new/e list", "")
    expect_answer("new/e count 0", "0\n")
    expect_answer("new/e find 0 1", "none\n")
    expect_answer("new/e top 3", "")
    expect_answer("new/e top 3 --by 100", "")
    expect_answer("new/e count 0-9", "0\n")
    expect_answer("new/e find 0-9 1", "none\n")
    expect_answer("new/e where 0-9", "")
    expect_answer("new/e insert 1 9223372036854775807", "")
    expect_answer("new/e top 3", "9223372036854775807 1\n")
  })
}

test "a family's paragraphs count once, however its parts overlap" with scenarios {
  with_store(family_codes, () => {
    expect_answer("s count 100-199", "7\n")
    expect_answer("s count 305,150-199,100-160,110", "8\n")
    expect_answer("s count 0-9223372036854775807 --from 2", "13\n")
    expect_answer("s count 512-9223372036854775807", "0\n")
    expect_answer("s count +110", "3\n")
  })
}

test "a find takes a family's paragraphs in order of position" with scenarios {
  with_store(family_codes, () => {
    expect_answer("s find 100-199,305 6", "10\n")
    expect_answer("s find 100-199 2 --from 6", "9\n")
    expect_answer("s find 100-199 3 --from 6 --to 10", "none\n")
    expect_answer("s find 0-9223372036854775807 9223372036854775807", "none\n")
  })
}

test "a ranking among a family leaves out the other topics" with scenarios {
  with_store(family_codes, () => {
    expect_answer("s top 3 --among 100-199", "110 3\n101 2\n100 1\n")
    expect_answer("s top 9 --among 101,199-299 --from 4", "101 1\n199 1\n200 1\n")
    expect_answer("s top 1 --among 102-109", "")
  })
}

test "where prints a family's paragraphs with their positions in the whole store" with scenarios {
  with_store(family_codes, () => {
    expect_answer("s where 100-199 --from 3 --to 11", "3 101\n5 110\n6 199\n9 101\n11 100\n")
    expect_answer("s where 305", "10 305\n")
    expect_answer("s where 102-109", "")
  })
}

test "each answer about a family takes one line of a batch, even if it's empty" with scenarios {
  with_store(family_codes, () => {
    input = """
      count 100-199
      count 305,150-199,100-160,110
      count 0-9223372036854775807 --from 2
      count 512-9223372036854775807
      find 100-199,305 6
      find 100-199 2 --from 6
      find 100-199 3 --from 6 --to 10
      top 3 --among 100-199
      top 9 --among 101,199-299 --from 4
      where 102-109
      top 1 --among 102-109
      where 305,99-100

      """
    stdout = "7\n8\n13\n0\n10\n9\nnone\n110 3, 101 2, 100 1\n101 1, 199 1, 200 1\n\n\n"
      + "8 99, 10 305, 11 100\n"
    expect run_command("s batch", input: input) == CommandResult { stdout }
  })
}

test "a merge recodes a family in a stretch, and counts those that changed" with scenarios {
  with_store(family_codes, () => {
    expect_answer("s merge 100-199,305 110 --from 4", "4\n")

    // A later line that's refused undoes a merge, whether it's miswritten or out of range.
    for line in ["where 1,,2", "get 15"] {
      result = run_command("s batch", input: "merge 300 7\ncount 7\n{line}\n")
      expect result.exit_code == 1 and result.stdout == "" and result.stderr.contains("line 3")
    }

    input = """
      list
      merge 110 110
      insert 1 250
      merge 200-300 9223372036854775807 --to 13
      where 111-9223372036854775807
      top 2
      merge 0-9223372036854775807 0 --from 14
      list --from 12
      check

      """
    most = "9223372036854775807"
    stdout = "205, 110, 101, 300, 110, 110, 200, 99, 110, 110, 110, 300, 300, 110\n0\n5\n"
      + "1 {most}, 2 {most}, 5 {most}, 8 {most}, 13 {most}, 14 300\n110 7, {most} 5\n2\n"
      + "110, {most}, 0, 0\nok\n"
    expect run_command("s batch", input: input) == CommandResult { stdout }
  })
}

test "a merge that changes nothing prints 0, and adds no layers" with scenarios {
  with_store(family_codes, () => {
    pages = pages_in("s")
    for merge in ["102-109 9223372036854775807", "305 1024 --to 9", "102-198 110"] {
      expect_answer("s merge {merge}", "0\n")
    }

    expect pages_in("s") == pages
  })
}

test "top ranks whole themes, the lower one first in a tie" with scenarios {
  with_store(theme_codes, () => {
    expect_answer("s top 3 --by 100", "100-199 5\n200-299 4\n300-399 4\n")
    expect_answer("s top 9 --by 100 --from 4 --to 9", "100-199 2\n300-399 2\n0-99 1\n200-299 1\n")
    expect_answer("s top 1 --by {each("+100", "0100")}", "100-199 5\n")
  })
}

test "a ranking of themes takes one line of a batch, and names each theme whole" with scenarios {
  with_store(theme_codes, () => {
    input = """
      top 2
      top 2 --by 1
      top 3 --by 10
      top 5 --by 1000
      top 5 --by 100 --among 104,211,300-399
      top 5 --by 100 --among 400-499
      top 1 --by 9223372036854775807

      """
    stdout = "305 4, 104 2\n305-305 4, 104-104 2\n300-309 4, 100-109 3, 210-219 3\n0-999 14\n"
      + "300-399 4, 100-199 2, 200-299 1\n\n0-9223372036854775806 14\n"
    expect run_command("s batch", input: input) == CommandResult { stdout }
  })
}

test "a ranking of themes sees a batch's edits, up to the highest code" with scenarios {
  with_store(theme_codes, () => {
    input = "merge 305 210\ntop 9 --by 100\nappend 9223372036854775807\ntop 2 --by 1000\n"
    stdout =
      "4\n200-299 8, 100-199 5, 0-99 1\n" + "0-999 14, 9223372036854775000-9223372036854775807 1\n"
    expect run_command("s batch", input: input) == CommandResult { stdout }
  })
}

test "the number beside a theme is what count gives for its first word" with scenarios {
  width = each(1, 7, 64, 105, 1 << 62, Int.max_value())
  with_store(theme_codes, () => {
    expect_answer("s append 9223372036854775807", "")
    var total = 0
    for line in run_command("s top 99 --by {width} --from 3").stdout.lines() {
      (range, some(number)) = line.cut(' ') else panic("a line has two words")
      expect_answer("s count {range} --from 3", "{number}\n")
      total += number.to_int() else panic("a count is a number")
    }

    expect total == 13
  })
}

test "a batch's queries see its edits, and each answer takes one line" with scenarios {
  with_store(() => {
    input = "# Tidy up.\ndelete 1\nappend 1  # late\n\ntop 2\nlist --to 3\nfind 7 1\n"
    expect run_command("s batch", input: input)
      == CommandResult { stdout: "1 3, 5 2\n1, 4, 1\nnone\n" }
    expect_codes("1 4 1 5 9 2 6 5 3 1")
  })
}

type Verb = insert | delete | recode | count | find | top | merge | family_queries | top_themes
data Line { verb: Verb, first: u8, second: u8, topic: u8, range: (u8, u8), extra: u8 }

test "a batch prints what a plain list would" (lines: List<Line>) with scenarios {
  var plain: List<Int> = [3, 1, 4, 1, 5, 9, 2, 6, 5, 3], input = "", expected = ""
  for line in lines {
    code = Int(line.topic) % 20
    if line.verb is :insert or plain.is_empty() {
      at = Int(line.first) % (plain.size + 1)
      input.add("insert {at + 1} {code}\n")
      plain.insert(at, code)
      continue
    }

    from = Int(line.first) % plain.size
    to = plain.size - Int(line.second) % (plain.size - from)
    within = "--from {from + 1} --to {to}"
    (lowest, extra) = (Int(line.range.0) % 20, Int(line.extra) % 20)
    family = model.PlainFamily { parts: [(lowest, lowest + Int(line.range.1) % 8), (extra, extra)] }
    match line.verb {
      :insert => {}
      :delete => {
        input.add("delete {from + 1}\n")
        _ = plain.remove(from)
      }
      :recode => {
        input.add("recode {from + 1} {code}\n")
        plain[from] = code
      }
      :count => {
        input.add("count {code} {within}\n")
        expected.add("{model.count(plain, code, from, to)}\n")
      }
      :find => {
        input.add("find {code} 2 {within}\n")
        second = model.positions(plain, code, from, to).get(1)
        expected.add(if second is some(at) { "{at + 1}\n" } else { "none\n" })
      }
      :top => {
        input.add("top 3 {within}\n")
        rows = model.ranking(plain, from, to).first_items(3).map(row => "{row.0} {row.1}")
        expected.add("{rows.join(", ")}\n")
      }
      :merge => {
        input.add("merge {family.word()} {code} {within}\n")
        expected.add("{family.merge(edit plain, code, from, to)}\n")
      }
      :family_queries => {
        for query in ["count #", "find # 2", "where #", "top 3 --among #"] {
          input.add("{query.replace("#", family.word())} {within}\n")
        }

        found = family.members(plain, from, to)
        rows = model.ranking(plain, from, to)
          .filter(row => family.has(row.0))
          .first_items(3)
          .map(row => "{row.0} {row.1}")
        expected.add("{found.size}\n")
        expected.add(if found.get(1) is some((at, _)) { "{at + 1}\n" } else { "none\n" })
        expected.add("{found.map(((at, had)) => "{at + 1} {had}").join(", ")}\n")
        expected.add("{rows.join(", ")}\n")
      }
      :top_themes => for (among, codes) in [
        ("", copy plain[from..to]),
        ("--among {family.word()}", plain[from..to].filter(had => family.has(had))),
      ] {
        width = 1 + code % 10
        input.add("top 3 --by {width} {among} {within}\n")
        rows = model.theme_ranking(codes, width)
          .first_items(3)
          .map(((low, high, times)) => "{low}-{high} {times}")
        expected.add("{rows.join(", ")}\n")
      }
    }
  }

  with_store(() => {
    expect run_command("s batch", input: input) == CommandResult { stdout: expected }
    expect_answer("s list", plain.map(code => "{code}\n").join(""))
  })
}
