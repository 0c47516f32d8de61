// How commands that run at the same time take turns, and which store a turn is for.
import io
import server/scenarios { CommandResult, check_concurrent, main_host, run_command, start_command }
import ../pager
import ../sequence { Code, Sequence }
import ./helpers {
  Edit, Files, expect_answer, pause_at_each_file_operation, start_waiting, swap_stores, with_store,
}

table Concurrent | arguments: Str {
  insert         | "s insert 1 40"
  delete         | "s delete 1"
  list           | "s list"
}

test "two commands at once act as if one ran after the other" with scenarios {
  set_time_limit(120s)  // While one is paused, the other tries for the lock every millisecond.
  (first, second) = (each(Concurrent.all), each(Concurrent.all))
  with_store(() => check_concurrent(first.arguments, second.arguments, reads: [
    "s list", "s check",
  ]))
}

test "a merge and another command at once act as if one ran after the other" with scenarios {
  set_time_limit(120s)
  other = each("s insert 1 2", "s where 1-4")
  with_store(() => check_concurrent("s merge 1-3 4 --to 5", other, reads: ["s list", "s check"]))
}

test "of two loads at once, just one makes the store" with scenarios {
  set_time_limit(120s)
  with_store(() => {
    check_concurrent("t load", "t load", reads: ["t list"], first_input: "1 2", second_input: "9")
  })
}

test "a waiting edit isn't overtaken by a later query" with scenarios {
  with_store(() => {
    (editor, later) = main_host().run_function(() => {
      _running = Sequence.open("s", :reading)
      editor = start_command("s append 5")
      expect editor.wait_for_exit(1s) is none
      later = start_command("s size")
      expect later.wait_for_exit(1s) is none
      (editor, later)
    })

    expect editor.wait_for_exit(1s) == 0 and later.wait_for_exit(1s) == 0
    expect later.stdout() == "11\n"
  })
}

test "an edit that waits for a minute says nothing about it" with scenarios {
  with_store(() => {
    editor = main_host().run_function(() => {
      _running = Sequence.open("s", :reading)
      editor = start_command("s append 5")
      expect editor.wait_for_exit(1m) is none
      editor
    })

    expect editor.wait_for_exit(1s) == 0
    expect editor.stderr() == ""
  })
}

test "whatever the files, every edit waits only for the queries that were running" with scenarios {
  (files, chosen) = (each(Files.all), each(Edit.all))
  with_store(() => {
    files.arrange()
    (editor, later) = main_host().run_function(() => {
      _running = Sequence.open("s", :reading)
      expect_answer("s size", "10\n")  // Queries run side by side.
      editor = start_waiting(chosen.arguments, chosen.input)
      (editor, [start_waiting("s list"), start_waiting("s batch", "list\n")])
    })

    is_refused = files is :read_only_pages
    expect editor.wait_for_exit(1s) == if is_refused { 1 } else { 0 }
    edited = run_command("s list").stdout.words().list()
    expect (edited.join(" ") == "3 1 4 1 5 9 2 6 5 3") == is_refused
    for query in later {
      expect query.wait_for_exit(1s) == 0
      expect query.stdout().replace(",", "").words().list() == edited
    }
  })
}

test "an edit keeps its turn if the store's files changed while it waited" with scenarios {
  is_new = each(false, true)
  with_store(() => {
    Files.journal.arrange()
    store: Path = if is_new { "t" } else { "s" }
    name = if is_new { "t" } else { "s" }
    later = main_host().run_function(() => {
      var first = if is_new {
        Sequence.create(store, List.filled(10, Code(1)))
      } else {
        Sequence.open(store, :editing)
      }

      // The edit is stopped so that a query gets in ahead of it, as one may by chance.
      editor = start_waiting("{name} append 5")
      editor.signal(:stop)
      _ = first.commit()
      _ = take first
      _running = Sequence.open(store, :reading)
      editor.signal(:cont)
      expect editor.wait_for_exit(1s) is none
      start_waiting("{name} size")
    })

    expect later.wait_for_exit(1s) == 0 and later.stdout() == "11\n"
  })
}

test "an edit that's killed while it waits holds nobody back" with scenarios {
  files = each(Files.all)
  with_store(() => {
    files.arrange()
    main_host().run_function(() => {
      _running = Sequence.open("s", :reading)
      editor = start_waiting("s append 5")
      held_back = start_waiting("s size")
      editor.signal(:kill)
      expect held_back.wait_for_exit(1s) == 0 and held_back.stdout() == "10\n"
      expect_answer("s size", "10\n")
    })
  })
}

test "no command says anything about waiting, whatever it waits for" with scenarios {
  access = each(pager.Access.all)
  with_store(() => {
    waiting = main_host().run_function(() => {
      _running = Sequence.open("s", access)
      waiting = ["s append 5", "s delete 1", "s get 1", "s create"].map(line => start_waiting(line))
      expect waiting[0].wait_for_exit(15s) is none
      waiting
    })

    expect waiting.map(process => process.wait_for_exit(1s)) == [0, 0, 0, 1]
    expect waiting.map(process => process.stderr())
      == ["", "", "", "codes: there's already a store in this folder\n"]
  })
}

// Returns what the stores list after `swap_stores`, starting with the one that was s.
fn swapped_lists() -> (Text, Text) {
  for store in ["t", "s"] { expect_answer("{store} check", "ok\n") }
  (run_command("t list").stdout, run_command("s list").stdout)
}

test "whenever another store takes its name, an edit is made in one of the two" with scenarios {
  with_store(() => {
    expect run_command("t load", input: "70 80 90") == CommandResult {}
    (result, swapped) = pause_at_each_file_operation("s delete 1", _ => swap_stores())
    if swapped is none { return }

    expect result == CommandResult {}
    rest = "1\n4\n1\n5\n9\n2\n6\n5\n3\n"
    lists = swapped_lists()
    expect lists == (rest, "70\n80\n90\n") or lists == ("3\n{rest}", "80\n90\n")
  })
}

test "an edit that has waited for its turn goes to the store that has the name by then"
    with scenarios {
  with_store(() => {
    expect run_command("t load", input: "70 80 90") == CommandResult {}
    editor = main_host().run_function(() => {
      _lock = io.lock("s/")
      waiting = start_command("s delete 1")
      expect waiting.wait_for_exit(1s) is none
      swap_stores()
      waiting
    })

    expect editor.wait_for_exit(1m) == 0
    expect swapped_lists() == ("3\n1\n4\n1\n5\n9\n2\n6\n5\n3\n", "80\n90\n")
  })
}
