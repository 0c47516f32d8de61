// The stores that no edit may change: those with a hard link, and those that are write-protected.
import file_details
import io
import server/scenarios { CommandResult, main_host, run_command, write_file }
import ../sequence { Sequence }
import ./helpers {
  Edit, Files, expect_answer, expect_codes, failure, files_in, link_folder,
  pause_at_each_file_operation, start_waiting, with_store,
}

const hard_linked =
  "the file of pages has another hard link. A plain copy of the folder can be edited"

const write_protected = "the store is write-protected"

fn remove_folder(store: Str) { main_host().run_function(() => io.remove_tree("./{store}")) }

fn set_mode(store: Str, mode: Int) {
  main_host().run_function(() => file_details.chmod("./{store}/codes.pages", mode))
}

test "an edit doesn't reach a backup that was made of hard links" with scenarios {
  with_store("1 2 3", () => {
    link_folder("s", "t")
    files = files_in("s")

    merged = run_command("s merge 1-3 9")
    expect_answer("t list", "1\n2\n3\n")
    expect merged == failure(1, hard_linked)
    expect run_command("t append 5") == failure(1, hard_linked)
    expect files_in("s") == files and files_in("t") == files

    remove_folder("t")
    expect_answer("s merge 1-3 9", "3\n")
  })
}

test "a write-protected store isn't edited" with scenarios {
  with_store("1 2 3", () => {
    set_mode("s", 0o444)
    files = files_in("s")

    merged = run_command("s merge 1-3 9")
    expect_codes("1 2 3")
    expect merged == failure(1, write_protected) and files_in("s") == files
  })
}

type Move =
  | append
  | append_in_batch
  | append_to_journal
  | merge_nothing
  | link
  | unlink
  | protect
  | unprotect

// The folders s and t start as stores of their own. `link` replaces one with hard links to the
// other's files, and `unlink` replaces one with a plain copy of itself.
test "however two folders' files are shared or protected, each has just the edits that it may take" (
  start: Files,
  steps: List<(Move, Bool)>,
) with scenarios {
  with_store(() => {
    start.arrange()
    expect run_command("t load", input: "7") == CommandResult {}
    var lists: List<Text> = ["3, 1, 4, 1, 5, 9, 2, 6, 5, 3", "7"], is_shared = false
    var is_protected = [start is :read_only_pages, false]
    for number, (move, is_t) in steps {
      (at, store, other) = if is_t { (1, "t", "s") } else { (0, "s", "t") }
      files = files_in(store)
      other_files = files_in(other)
      match move {
        :link => {
          remove_folder(store)
          link_folder(other, store)
          lists[at] = copy lists[1 - at]
          is_shared = other_files.has("codes.pages")
          is_protected[at] = is_protected[1 - at]
        }
        :unlink => {
          remove_folder(store)
          for name, bytes in files { write_file("{store}/{name}", bytes) }
          is_shared = false
          is_protected[at] = false
        }
        :protect | :unprotect => if files.has("codes.pages") {
          set_mode(store, if move is :protect { 0o444 } else { 0o644 })
          is_protected[at] = move is :protect
          if is_shared { is_protected[1 - at] = move is :protect }
        }
        else => {
          if move is :append_to_journal and not is_shared and not is_protected[at] {
            Disk.resize.answer_next(:failed(:full))
          }

          command = match move {
            :append_in_batch => "batch"
            :merge_nothing => "merge 0 0"
            else => "append {number}"
          }

          result = run_command("{store} {command}", input: "size\nappend {number}\n")
          if is_protected[at] {
            expect result == failure(1, write_protected) and files_in(store) == files
          } else if is_shared {
            expect result == failure(1, hard_linked) and files_in(store) == files
          } else {
            expect result.exit_code == 0
            if move is not :merge_nothing { lists[at].add(", {number}") }
          }
        }
      }

      expect files_in(other) == other_files
      for index, name in ["s", "t"] {
        expect run_command("{name} batch", input: "list\ncheck\n")
          == CommandResult { stdout: "{lists[index]}\nok\n" }
      }
    }
  })
}

test "whenever a backup of hard links is made during an edit, it keeps the version that it got"
    with scenarios {
  with_store(() => {
    (result, linked) = pause_at_each_file_operation("s delete 1", _ => {
      link_folder("s", "t")
      files_in("t")
    })

    backup = linked else return

    // Pages that are written under the backup's own journal don't change what it holds.
    if backup.has("codes.journal") {
      expect result.exit_code == 0
      expect_answer("t list", "1\n4\n1\n5\n9\n2\n6\n5\n3\n")
    } else {
      expect files_in("t").get("codes.pages") == backup.get("codes.pages")
    }

    if result.exit_code == 0 {
      expect_codes("1 4 1 5 9 2 6 5 3")
    } else {
      expect result == failure(1, hard_linked)
      expect files_in("s") == backup
    }

    for store in ["s", "t"] { expect_answer("{store} check", "ok\n") }
  })
}

test "an edit is refused just if there's a hard link when its turn comes" with scenarios {
  was_linked = each(false, true)
  with_store(() => {
    if was_linked { link_folder("s", "t") }
    editor = main_host().run_function(() => {
      _running = Sequence.open("s", :reading)
      editor = start_waiting("s append 5")
      if was_linked { remove_folder("t") } else { link_folder("s", "t") }
      editor
    })

    expect editor.wait_for_exit(1s) == if was_linked { 0 } else { 1 }
    expect_answer("s size", if was_linked { "11\n" } else { "10\n" })
  })
}

test "every edit is refused just if it may not write the pages when its turn comes" with scenarios {
  (files, chosen) = (each(Files.pages, Files.pages_and_journal), each(Edit.all))
  (first_mode, mode) = each((0o644, 0o444), (0o644, 0o000), (0o444, 0o600))
  with_store(() => {
    files.arrange()
    earlier = files_in("s")
    set_mode("s", first_mode)
    editor = main_host().run_function(() => {
      _running = Sequence.open("s", :reading)
      editor = start_waiting(chosen.arguments, chosen.input)
      set_mode("s", mode)
      editor
    })

    outcome = (editor.wait_for_exit(1s), editor.stderr())
    set_mode("s", 0o644)
    if mode == 0o600 {
      expect outcome == (0, "") and files_in("s") != earlier
    } else {
      expect outcome == (1, "codes: {write_protected}\n") and files_in("s") == earlier
    }
  })
}

test "a query works in a folder that it can't write" with scenarios {
  files = each(Files.all)
  with_store(() => {
    files.arrange()
    main_host().run_function(() => {
      for name in io.list_names("s") { file_details.chmod("s/{name}", 0o444) }
      file_details.chmod("s", 0o555)
    })

    expect_codes("3 1 4 1 5 9 2 6 5 3")
    expect run_command("s delete 1").exit_code == if files is :journal { 3 } else { 1 }
  })
}
