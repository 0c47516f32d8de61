// Reads standard input: the codes for a `load`, or the requests of a batch.
//
// For both, a line ends in a line feed or CRLF, and a byte order mark at the start is skipped. But
// they get their lines in different ways. A load may have hundreds of millions, so it takes them
// one at a time from `io.each_stdin_line`, which drops the mark and each ending. A batch has to see
// whether its last line has an ending, so it reads the whole input, and drops those itself.
import cli
import io
import system
import ./requests { Request }
import ./sequence { Code }

const byte_order_mark = "\u{feff}"

pub data BadLine { number: Int, problem: LogLine }
pub type NoCodes {}

// An input with no codes is most likely from a command that failed. A blank line before a code
// is most likely an uncoded paragraph, and skipping it would renumber the later ones.
pub fn read_codes() -> List<Code> {
  var codes = List<Code>(), number = 0, last_coded = 0
  io.each_stdin_line(line => {
    number += 1
    for word in line.words() {
      code = word.parse_digits(10)
        else fail BadLine { number, problem: "a code is a whole number from 0 to 2^63 - 1" }
      if number > last_coded + 1 {
        fail BadLine {
          number: last_coded + 1,
          problem: "it's blank, but every paragraph needs a code",
        }
      }

      last_coded = number
      codes.push(code)
    }
  })

  if codes.is_empty() { fail NoCodes {} }
  codes
}

// Returns each request with the number of its line. Blank lines and # comments are skipped.
pub fn read_batch() -> List<(Int, Request)> {
  input = io.read_stdin()
  if input.last() is some(last) and last != '\n' {
    problem: LogLine = "it has no ending, so the batch may have been cut short"
    fail BadLine { number: input.lines().size, problem }
  }

  var batch = List<(Int, Request)>()
  for index, line in (input.strip_prefix(byte_order_mark) else input).lines() {
    number = index + 1
    text = line.cut('#').0.utf8() else fail BadLine { number, problem: "it isn't UTF-8" }
    if text.is_blank() { continue }
    batch.push((number, parse_request(text.words().list(), number)))
  }

  batch
}

fn parse_request(words: [Str], number: Int) -> Request {
  if repeated_option(words) is some(option) {
    fail BadLine { number, problem: "{system.unquoted_line(option)} was given twice" }
  }

  cli.parse<Request>("codes", words) catch e { fail BadLine { number, problem: e.text() } }
}

// `cli.parse` has no `reject_repeats`. A request's options have only one name each, which is long,
// and no value starts with two dashes.
fn repeated_option(words: [Str]) -> Str? {
  var given = Set<Str>()
  for word in words {
    if not word.starts_with("--") { continue }
    name = word.cut('=').0
    if given.has(name) { return name }
    given.add(name)
  }

  none
}
