// balance [FILE]
//
// Reads a worksheet from the file or from standard input, and prints its answer key.
import cli
import io
import ./key { Key }
import ./worksheet

// Balances chemical equations, one on each line, such as: Cu + Ag^+ -> Cu^2+ + Ag
data Options { file: cli.File? }

Options is cli.Cli { file as "FILE" }

fn make_key(file: cli.File?) -> Key {
  var answers = Key(), line_number = 0
  io.reader_or_stdin(file?.path()).each_line(bytes => {
    // No formula has a replacement character, so an invalid byte spoils only its own equation.
    for line in worksheet.lines_in(bytes.utf8_lossy()) {
      line_number += 1
      answers.add(line, line_number)
    }
  })

  answers
}

fn main() -> u8 {
  claim before io.write_stdout(data) {
    any make_key(_) returned made { data == made.text }
  }

  options = cli.read<Options>("balance") catch e { return cli.report(e) }
  answers = make_key(options.file) catch e { return io.report(2, "balance: {e}") }
  if answers.equation_count == 0 { return io.report(2, "balance: there are no equations") }

  io.write_stdout(answers.text) catch e {
    return io.report(3, "balance: the key is incomplete: {e}")
  }

  if answers.unanswered_count == 0 { return 0 }

  io.report(
    1,
    "balance: equations that need a look: {answers.unanswered_count} of {answers.equation_count}",
  )
}
