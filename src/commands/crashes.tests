// What a store holds after a kill, a power cut or a disk fault.
import sim
import server/scenarios {
  check_all_or_nothing, power_loss, remove_file, run_command, set_disk_fault, write_file,
}
import ./helpers {
  Edit, entry_of, expect_answer, expect_codes, failure, family_codes, files_in, pages_in,
  pause_at_each_file_operation, with_store,
}

test "after a kill, a power cut or a disk fault, every layer has an edit or none has"
    with scenarios {
  chosen = each(Edit.all)
  with_store(() => {
    check_all_or_nothing(chosen.arguments, input: chosen.input, reads: ["s list", "s check"])
  })
}

test "whatever fails, a store is loaded whole or not at all" with scenarios {
  with_store(() => check_all_or_nothing("t load", input: "5 0 2", reads: ["t list", "t check"]))
}

// A change to a store, and a command that then tells whether it was made.
table Look        | change: Str  | look: Str {
  edit_and_list   | "s delete 1" | "s list"
  edit_and_batch  | "s delete 1" | "s batch"
  load_and_list   | "t load"     | "t list"
  load_and_create | "t load"     | "t create"
}

test "wherever a change was killed, a power cut takes back nothing that has been seen since"
    with scenarios {
  chosen = each(Look.all)
  with_store(() => {
    _ = pause_at_each_file_operation(chosen.change, "5 0 2", caller => sim.kill(caller))

    // The batch is refused if the edit was made, and the create if the load was.
    seen = run_command(chosen.look, input: "recode 10 3\n")
    power_loss()
    if chosen is :load_and_create {
      expect run_command("t size").stdout == if seen.exit_code == 0 { "0\n" } else { "3\n" }
    } else {
      expect run_command(chosen.look, input: "recode 10 3\n") == seen
    }
  })
}

test "an edit that a query has shown after a failed save outlasts a power cut" with scenarios {
  with_store(() => {
    // The entry is synced and renamed, but its folder isn't synced.
    set_disk_fault(:error_after(1))
    expect run_command("s delete 1").exit_code == 3
    set_disk_fault(:ok)
    expect_codes("1 4 1 5 9 2 6 5 3")
    power_loss()
    expect_codes("1 4 1 5 9 2 6 5 3")
  })
}

test "an edit that only reached the journal is done, with a warning" with scenarios {
  with_store(() => {
    set_disk_fault(:error_after(2))  // Saving the entry syncs it and its folder.
    result = run_command("s delete 1")
    expect result.exit_code == 0
    expect result.stderr.starts_with("codes: the change is saved, but stays in the journal")
    set_disk_fault(:ok)
    power_loss()
    expect_codes("1 4 1 5 9 2 6 5 3")
    expect_answer("s delete 1", "")
    expect not files_in("s").has("codes.journal")
    expect_codes("4 1 5 9 2 6 5 3")
  })
}

test "a merge's number isn't printed unless it was saved" with scenarios {
  with_store(family_codes, () => {
    set_disk_fault(:full)
    for result in [run_command("s merge 300 7"), run_command("s batch", input: "merge 300 7\n")] {
      expect result.exit_code == 3 and result.stdout == ""
    }

    set_disk_fault(:ok)
    expect_answer("s count 300", "3\n")
  })
}

test "neither create nor load replaces a store that's only in its journal" with scenarios {
  with_store(() => {
    // This is what a kill leaves just after a load has saved its entry.
    write_file("s/codes.journal", entry_of(0, pages_in("s")))
    remove_file("s/codes.pages")

    for command in ["s create", "s load"] {
      expect run_command(command, input: "7")
        == failure(1, "there's already a store in this folder")
    }

    expect_codes("3 1 4 1 5 9 2 6 5 3")
    expect_answer("s delete 1", "")
    expect_codes("1 4 1 5 9 2 6 5 3")
    expect not files_in("s").has("codes.journal")
  })
}
