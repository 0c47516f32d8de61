// Stores that are damaged, mixed from several versions, or in the older format.
import codec
import server/scenarios { CommandResult, remove_file, run_command, set_disk_fault, write_file }
import ./helpers { entry_of, expect_answer, expect_codes, failure, files_in, pages_in, with_store }

test "damage anywhere in the file is reported" (place: u16, flip: u8) with scenarios {
  with_store(() => {
    var bytes = pages_in("s")
    at = Int(place) * 331 % bytes.size
    bytes[at] ^= max(flip, 1)
    write_file("s/codes.pages", bytes)
    for command in ["s list", "s check", "s delete 1", "s where 1-9", "s merge 1-9 0"] {
      expect run_command(command) == failure(3, "page {at / 4096} is damaged")
    }

    expect pages_in("s") == bytes
  })
}

test "a damaged journal or a file of the wrong size is reported, and left as it is" with scenarios {
  with_store(() => {
    write_file("s/codes.journal", "not an entry")
    for command in ["s list", "s delete 1"] {
      expect run_command(command) == failure(3, "the journal is damaged")
    }

    expect files_in("s").get("codes.journal") == "not an entry".bytes
    remove_file("s/codes.journal")
    pages = pages_in("s")
    write_file("s/codes.pages", pages[..8192])
    for command in ["s list", "s delete 1"] {
      expect run_command(command) == failure(3, "the file of pages has the wrong size")
    }

    expect pages_in("s") == pages[..8192]
  })
}

fn expect_damage(command: Str) {
  result = run_command(command)
  expect result.exit_code == 3 and result.stdout == ""
  expect result.stderr.contains("damaged")
}

test "a page whose write the disk lost is reported" with scenarios {
  with_store("0 1 2 3", () => {
    earlier = pages_in("s")
    expect run_command("s batch", input: "recode 1 3\nrecode 4 0\n") == CommandResult {}
    later = pages_in("s")
    mixed = concat([later[..4096], earlier[4096..8192], later[8192..]])
    write_file("s/codes.pages", mixed)
    for command in ["s list", "s check", "s delete 1"] { expect_damage(command) }
    expect pages_in("s") == mixed

    // A whole older copy is a good store.
    write_file("s/codes.pages", earlier)
    expect_answer("s check", "ok\n")
    expect_codes("0 1 2 3")
  })
}

test "a backup's pages under a later journal are reported" with scenarios {
  with_store("0 1 ".repeat(50_000), () => {
    backup = pages_in("s")
    expect run_command("s batch", input: "recode 1 1\nrecode 2 0\n") == CommandResult {}

    // This leaves the journal, as a kill would.
    set_disk_fault(:error_after(2))
    expect run_command("s append 1").exit_code == 0
    set_disk_fault(:ok)

    write_file("s/codes.pages", backup)
    files = files_in("s")
    expect files.has("codes.journal")
    for command in ["s get 1", "s check", "s delete 1"] { expect_damage(command) }
    expect files_in("s") == files
  })
}

// What `load` made of "0 1" in the older format. Each page ends in zeros.
fn older_pages() -> List<u8> {
  var pages = List<u8>()
  for hex in [
    "47e1170a000000000000000048776176656c6574310078aa000200000000000000000000000000000001000100"
      + "000000000000020000000000000001",
    "a33173d201000000000000004c020002",
  ] {
    start = codec.from_hex(hex) else panic("that isn't hex")
    pages.extend(start)
    pages.grow_by(4096 - start.size, 0)
  }

  pages
}

type OlderStore = pages | pages_and_journal | journal | torn_pages_and_journal | under_new_journal

test "a store in the older format is refused as older, and left as it is" with scenarios {
  chosen = each(OlderStore.all)
  with_store(() => {
    older = older_pages()
    (pages, journal): (List<u8>?, List<u8>?) = match chosen {
      :pages => (older, none)
      :pages_and_journal => (older, entry_of(2, older))
      :journal => (none, entry_of(0, older))
      :torn_pages_and_journal => (List.filled(8192, u8(0)), entry_of(2, older))
      :under_new_journal => (older, entry_of(2, pages_in("s")))
    }

    if pages is some(bytes) { write_file("old/codes.pages", bytes) }
    if journal is some(bytes) { write_file("old/codes.journal", bytes) }
    for command in ["size", "list", "check", "append 1", "batch"] {
      expect run_command("old {command}", input: "delete 1\n")
        == failure(3, "this store's format is older. README.md says how to carry its codes over")
    }

    expect run_command("old create") == failure(1, "there's already a store in this folder")
    expect files_in("old").get("codes.pages") == pages
    expect files_in("old").get("codes.journal") == journal
  })
}

test "a header that's garbled into the older format's name is damaged" with scenarios {
  with_store(() => {
    write_file("s/codes.pages", pages_in("s").replace("wavelet2", "wavelet1"))
    expect run_command("s size") == failure(3, "page 0 is damaged")
  })
}
