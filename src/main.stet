// codes STORE COMMAND
//
// Each run reads all its input, then holds the store while it works, and prints once it has let go.
// So a slow pipe at either end keeps nobody waiting, and a pipeline can use the same store twice.
import cli
import file_details
import io
import ./answers
import ./input { BadLine, NoCodes, read_batch, read_codes }
import ./page { Damage }
import ./pager { FolderError, OlderFormat }
import ./requests { Refusal, Request }
import ./sequence { Code, Sequence }

// Apart from locks, and making and syncing a store's folder, only a commit changes anything on
// disk. And since a path may come to lead to another store, files are only reached through that
// folder.
claim never uses files except [
  io.make_folders,
  io.stat,
  io.Folder.open_to_read,
  io.Folder.open_to_edit,
  io.Folder.stat,
  io.Folder.lock,
  io.Folder.sync,
  io.Folder.exists,
  io.Folder.read,
  io.Folder.open,
  io.File.lock,
  io.File.stat,
  io.File.size,
  file_details.metadata_of,
  io.File.read_exact,
  pager.refuse_unless_editable,
  pager.Pager.save_changes,
]

// A wait for a lock that has no end would, after a while, tell the user to end the run that has it.
claim before io.Folder.lock(_, wait, _) { wait != forever }
claim before io.File.lock(_, wait, _) { wait != forever }

// Keeps a sequence of topic codes in a folder, and counts, locates and ranks topics in any stretch.
data Options { store: cli.File, request: Request }

Options is cli.Cli { store as "STORE", request as "COMMAND" }

const refused: u8 = 1
const store_failed: u8 = 3
const output_lost: u8 = 4
const pipe_closed: u8 = 141

type SaveFailed { cause: io.Error }

fn save(edit sequence: Sequence) {
  proved require not sequence.is_torn

  committed = sequence.commit() catch io.Error(cause) { fail SaveFailed { cause } }
  if committed is :in_journal(why) {
    Log.line("codes: the change is saved, but stays in the journal until the next edit: {why}")
  }
}

fn create(folder: Path, take codes: List<Code>) {
  claim before Sequence.create(_, given, _) { given == codes }
  claim if succeeds { Sequence.commit returned _ }

  var sequence = Sequence.create(folder, codes)
  save(edit sequence)
}

fn run_one(folder: Path, request: Request) -> Text {
  claim Sequence.commit.calls.size <= 1
  claim if succeeds and request.is_edit() { Sequence.commit returned _ }
  claim before Sequence.commit(_) { request.is_edit() and requests.perform returned _ }
  claim before requests.perform(_, asked) { asked == request and requests.perform never called }
  claim if succeeds {
    any requests.perform(_, _) returned answer { answer == result }
  }

  var sequence = Sequence.open(folder, if request.is_edit() { :editing } else { :reading })
  answer = requests.perform(edit sequence, request)
  if request.is_edit() { save(edit sequence) }
  answer
}

// A batch of queries alone is run as a query, side by side with others.
fn run_batch(folder: Path, batch: [(Int, Request)]) -> Text {
  claim Sequence.commit.calls.size <= 1
  claim if succeeds and batch.any(((_, request)) => request.is_edit()) {
    Sequence.commit returned _
  }

  claim before Sequence.commit(_) {
    requests.perform.calls.size == batch.size and requests.perform never failed
  }

  // Each line is carried out once, in its turn.
  claim before requests.perform(_, asked) {
    batch.get(requests.perform.calls.size) is some((_, next)) and asked == next
  }

  has_edits = batch.any(((_, request)) => request.is_edit())
  var sequence = Sequence.open(folder, if has_edits { :editing } else { :reading }), printed = ""
  for (number, request) in batch {
    answer = requests.perform(edit sequence, request) catch Refusal(refusal) {
      fail BadLine { number, problem: refusal.text() }
    }

    if request.has_answer() { printed.add(answers.on_one_line(answer)) }
  }

  if has_edits { save(edit sequence) }
  printed
}

// Returns what to print.
fn run(folder: Path, request: Request) -> Text {
  // Each command is handed just what was asked for or read.
  claim before create(_, codes) {
    (request is :create and codes.is_empty())
      or (request is :load and any read_codes returned given { given == codes })
  }

  // Only `create` makes an empty store.
  claim before Sequence.create(_, codes, _) { codes.is_empty() == (request is :create) }

  claim before run_batch(_, batch) {
    any read_batch returned given { given == batch }
  }

  claim before run_one(_, asked) { asked == request }
  claim create.calls.size + run_batch.calls.size + run_one.calls.size <= 1
  claim if succeeds {
    match request {
      :create | :load => create returned _
      :batch => any run_batch(_, _) returned printed { printed == result }
      else => any run_one(_, _) returned answer { answer == result }
    }
  }

  match request {
    :create => create(folder, [])
    :load => create(folder, read_codes())
    :batch => return run_batch(folder, read_batch())
    else => return run_one(folder, request)
  }

  ""
}

fn main() -> u8 {
  // These spell out README's exit codes, so that a slip in the constants above can't hide.
  // A caller who is told that a request was refused can be sure that nothing was changed.
  claim if result == 1 or result == 2 { pager.Pager.save_changes never called }
  claim if run failed _ { result == 1 or result == 3 }
  claim if run returned _ and io.write_stdout never failed { result == 0 }
  claim if io.write_stdout failed _ { result == 4 or result == 141 }

  // It runs the command line's request once, and prints just its answer.
  claim before run(_, request) {
    run never called
      and any cli.read<Options>(_, _, _, _, _) returned options { request == options.request }
  }

  claim every run(_, _) returned answer { result != 0 or io.printed() == answer.bytes }

  options = cli.read<Options>("codes", reject_repeats: true) catch e { return cli.report(e) }
  answer = run(options.store.path(), options.request) catch e {
    return match e {
      BadLine(line) => io.report(refused, "codes: line {line.number}: {line.problem}")
      NoCodes(_) =>
        io.report(refused, "codes: there are no codes to load. `create` makes an empty store")
      Refusal(refusal) => io.report(refused, "codes: {refusal}")
      FolderError(error) => io.report(refused, "codes: {error}")
      Damage(damage) => io.report(store_failed, "codes: {damage}")
      OlderFormat(_) => io.report(
        store_failed,
        "codes: this store's format is older. README.md says how to carry its codes over",
      )
      io.Error(error) => io.report(store_failed, "codes: {error}")
      SaveFailed(failed) =>
        io.report(store_failed, "codes: the change may not have been saved: {failed.cause}")
    }
  }

  if answer.is_empty() { return 0 }
  io.write_stdout(answer) catch e {
    if e.reason is :closed { return pipe_closed }
    return io.report(output_lost, "codes: the work is done, but its output was lost: {e}")
  }

  0
}
