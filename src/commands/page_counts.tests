// How many pages each command reads and writes.
import server/scenarios { main_host, run_command }
import ../main { with_machine }
import ../page { Capacity }
import ../sequence { Code, Sequence }
import ./helpers { expect_answer, swap_stores }

// Runs a test's commands on a store s that's far larger than what any of them should touch. Each
// of its 4 layers has 358 leaves below two levels of branches, so a path through them all is 12
// pages. Topic 0 has nearly half of the paragraphs.
fn with_deep_store(scene: fn()) {
  with_machine(() => {
    main_host().run_function(() => {
      codes = List.filled_by(20_000, at => Code(if at % 5 < 2 { 0 } else { at * 7 % 16 }))
      _ = Sequence.create("s", codes, Capacity { leaf_bits: 64, children: 32 }).commit()
    })

    scene()
  })
}

const path_pages = 4 * 3

// Runs a command, and returns how many pages it read and how many it wrote, to any file.
fn pages_touched(command: Str, input: Str = "") -> (Int, Int) {
  (reads, writes) = (Disk.read_at.calls.size, Disk.write_at.calls.size)
  expect run_command("s {command}", input: input).exit_code == 0
  bytes_read =
    Disk.read_at.calls[reads..].sum(call => if call.result is some(:ok(n)) { n } else { 0 })
  bytes_written = Disk.write_at.calls[writes..].sum(call => call.args.data.size)
  (bytes_read / 4096, bytes_written / 4096)
}

test "a query reads a few paths of pages, however long its stretch" with scenarios {
  with_deep_store(() => {
    // A stretch has two ends, and a find then follows a third path back up.
    for (command, paths) in [
      ("size", 0),
      ("get 9000", 1),
      ("list --from 9000 --to 9003", 2),
      ("count 5", 2),
      ("count 5 --from 100 --to 19900", 2),
      ("count 0-9223372036854775807 --from 100 --to 19900", 0),
      ("count 3-12 --from 100 --to 19900", 4),  // A range has two ends as well.
      ("find 5 300", 3),
      ("find 5 300 --from 100 --to 19900", 3),
      ("find 5 20000", 2),

      // A family's find counts up to a new place each time that it halves the stretch. After nine
      // times, it's within one leaf.
      ("find 3-12 3000 --from 100 --to 19900", 4 + 9),
      ("top 1", 2),
      ("top 1 --from 100 --to 19900", 2),
      ("top 1 --among 0-12 --from 100 --to 19900", 4),
      ("top 1 --by 4 --from 100 --to 19900", 1),  // It stops halfway down.
      ("top 1 --by 5 --from 100 --to 19900", 4),  // A theme has two ends, like a range.
      ("top 9 --by 16 --from 100 --to 19900", 0),
    ] {
      for (reads, writes) in [pages_touched(command), pages_touched("batch", "{command}\n")] {
        expect 0 < reads <= 1 + paths * path_pages and writes == 0
      }
    }
  })
}

test "an edit reads and writes one path of pages in each layer" with scenarios {
  with_deep_store(() => {
    // A recoding takes the old code out along one path, and puts the new one in along another.
    for (command, paths) in [
      ("insert 9000 5", 1),
      ("append 9", 1),
      ("delete 1", 1),
      ("delete 15000", 1),
      ("recode 7000 11", 2),
    ] {
      for (reads, writes) in [pages_touched(command), pages_touched("batch", "{command}\n")] {
        expect 0 < reads <= 1 + paths * path_pages

        // Each page is written twice, to the journal and then in place. The extra one is the
        // header.
        expect 2 * (1 + path_pages) <= writes <= 2 * (1 + paths * path_pages)
      }
    }
  })
}

test "where and merge touch a few paths for each paragraph that they print or change"
    with scenarios {
  with_deep_store(() => {
    // Topics 1 to 3 are left with three paragraphs, far apart. Nearly 12,000 have topic 0.
    main_host().run_function(() => {
      codes = List.filled_by(20_000, at => {
        Code(if at % 7000 == 3000 { 1 + at / 7000 } else if at % 5 < 3 { 0 } else { 4 + at % 12 })
      })

      _ = Sequence.create("t", codes, Capacity { leaf_bits: 64, children: 32 }).commit()
    })

    swap_stores()

    // Two paths lead to the stretch's ends. A paragraph takes one more to find, and two to recode.
    for (command, read_paths, written_paths) in [
      ("where 16-9223372036854775807", 0, 0),
      ("where 1-3", 2 + 3, 0),
      ("where 1-3 --from 3002 --to 10000", 2, 0),
      ("merge 0 0", 0, 0),
      ("merge 0-3 0 --from 3002 --to 10000", 2, 0),
      ("merge 0-3 0", 2 + 3 * 2, 3 * 2),
    ] {
      (reads, writes) = pages_touched(command)
      expect 0 < reads <= 1 + read_paths * path_pages
      expect writes <= if written_paths == 0 { 0 } else { 2 * (1 + written_paths * path_pages) }
    }

    expect_answer("s count 1-3", "0\n")
  })
}
