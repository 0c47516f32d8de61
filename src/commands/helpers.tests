// What the tests in this folder share. They run the real main on a simulated machine, and each file
// has one subject.
import crc
import file_details
import io
import sim
import server/scenarios {
  CommandResult, HostProcess, main_host, remove_file, run_command, start_command, write_file,
}
import ../main { with_machine }

// Runs a test's commands on a machine that has a store s, which was loaded from these codes.
pub fn with_store(codes: Str = "3 1 4 1 5\n9 2 6 5 3", scene: fn()) {
  with_machine(() => {
    expect run_command("s load", input: codes) == CommandResult {}
    scene()
  })
}

// Seven of these 14 paragraphs are in the family 100-199, with others just beyond both of its ends.
pub const family_codes = "205 110 101 300 110 199 200 99 101 305 100 300 300 110\n"

// The leading topic, 305, isn't in the leading theme, 100-199.
pub const theme_codes = "305 104 210 305 110 5 107 305 208 104 210 110 305 211\n"

pub fn expect_answer(command: Str, stdout: Str) {
  expect run_command(command) == CommandResult { stdout }
}

pub fn expect_codes(codes: Str) { expect_answer("s list", "{codes.replace(" ", "\n")}\n") }

pub fn failure(exit_code: Int, message: Str) -> CommandResult {
  CommandResult { exit_code, stderr: "codes: {message}\n" }
}

// Starts a command, and sees that it's still waiting some time later.
pub fn start_waiting(command: Str, input: Str = "") -> HostProcess {
  process = start_command(command, piped_input: input.bytes)
  expect process.wait_for_exit(300ms) is none
  process
}

// Every command that's paused below ends before it has made this many file operations.
const file_operation_limit = 50

// Makes a test run once for each file operation of a command. The command is paused just before
// that operation, and `during` is called with its process. The second result is what `during`
// returned, or none if the command ended first.
pub fn pause_at_each_file_operation<T>(
  command: Str,
  input: Str = "",
  during: concurrent fn(Int) -> T,
) -> (CommandResult, T?) {
  operation = each(1..=file_operation_limit)
  outcome =
    sim.pause_at_file_operation(operation, 1m, () => run_command(command, input: input), during)

  // So no operation was left out.
  if operation == file_operation_limit { expect outcome.1 is none }
  outcome
}

// One edit of each kind. The recoding and the merge add layers, and so make the file grow.
pub table Edit | arguments: Str              | input: Str {
  insert       | "s insert 4 7"              | ""
  delete       | "s delete 6"                | ""
  recode       | "s recode 2 40"             | ""
  merge        | "s merge 1-4,9 20 --from 2" | ""
  batch        | "s batch"                   | "delete 1\nappend 20\nrecode 3 0\n"
}

// Returns each file in a store's folder by its name. The simulator's own `read_file_bytes` won't
// do, as it only finds a file by one of its hard links.
pub fn files_in(store: Str) -> Map<Text, List<u8>> {
  main_host().run_function(() => {
    Map.of(io.list_names("./{store}"), name => (copy name, io.read("./{store}/{name}")))
  })
}

pub fn pages_in(store: Str) -> List<u8> {
  files_in(store).get("codes.pages") else panic("the store has no file of pages")
}

// Returns a journal entry that lays these images over the first `kept_pages` pages of the file.
pub fn entry_of(kept_pages: u64, images: [u8]) -> List<u8> {
  var entry = concat([kept_pages.le_bytes(), images])
  entry.put_le32(crc.crc32c(0, entry))
  entry
}

// The states that the files of the store s can be in.
pub type Files = pages | read_only_pages | pages_and_journal | journal

pub fn Files.arrange(self) {
  pages = pages_in("s")
  match self {
    :pages => {}
    :read_only_pages => main_host().run_function(() => file_details.chmod("s/codes.pages", 0o444))
    :pages_and_journal => write_file("s/codes.journal", entry_of(u64(pages.size / 4096), pages))
    :journal => {
      write_file("s/codes.journal", entry_of(0, pages))
      remove_file("s/codes.pages")
    }
  }
}

// Does what `cp -al` does.
pub fn link_folder(from: Str, to: Str) {
  main_host().run_function(() => {
    io.make_folders("./{to}")
    for name in io.list_names("./{from}") {
      file_details.make_hard_link("./{from}/{name}", "./{to}/{name}")
    }
  })
}

// Gives the stores s and t each other's names, in one step.
pub fn swap_stores() {
  expect main_host().run_function(() => io.Folder.open_to_edit(".").swap("s", "t"))
}
