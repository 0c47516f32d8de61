// How main ends when its output or its save fails. The other tests of whole commands are in
// commands/, by subject.
import server/scenarios { main_host, run_command, set_disk_fault, start_command, write_file }
import ./commands/helpers { entry_of, expect_codes, files_in, link_folder, pages_in, with_store }

// Runs a test's commands on a simulated machine that has the real main, and no store yet.
pub fn with_machine(scene: fn()) { scenarios.run(main, autostart: false, scene) }

test "a reader that goes away ends the tool with 141" with scenarios {
  with_store(() => {
    process = start_command("s list")
    process.close_output()
    expect process.wait_for_exit(1m) == 141
  })
}

test "output that's lost after the work was done ends the tool with 4" with scenarios {
  with_store(() => {
    Stdout.write_unbuffered.answer_next(:failed(:full))
    result = run_command("s batch", input: "append 8\nsize\n")
    expect result.exit_code == 4
    expect result.stderr.starts_with("codes: the work is done, but its output was lost: ")
    expect_codes("3 1 4 1 5 9 2 6 5 3 8")
  })
}

test "a save that fails ends the tool with 3, and doesn't count as a refusal" with scenarios {
  with_store(() => {
    set_disk_fault(:full)
    result = run_command("s delete 1")
    expect result.exit_code == 3
    expect result.stderr.starts_with("codes: the change may not have been saved: ")
    set_disk_fault(:ok)
    expect_codes("3 1 4 1 5 9 2 6 5 3")
  })
}

// This is a refusal, so `save` mustn't pass it on as a save that failed.
test "a hard link that's made while an edit works refuses it, before anything is saved"
    with scenarios {
  is_first_commit_unfinished = each(false, true)
  with_store(() => {
    if is_first_commit_unfinished { write_file("s/codes.journal", entry_of(0, pages_in("s"))) }

    files = files_in("s")
    main_host().run_function(() => {
      var sequence = Sequence.open("s", :editing)
      sequence.delete(0)
      link_folder("s", "t")
      expect save(edit sequence) fails FolderError.hard_linked
    })

    expect files_in("s") == files
  })
}
