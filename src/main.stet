// settle [--explain] [FILE]
//
// Exits with 1 for a mistake in the case, with 2 for a wrong option or a file that can't be read,
// and with 3 if output was lost.
import cli
import io
import system
import ./cases { Case }
import ./report { report, report_with_working }
import ./settlement { explain, settle }

// Settles a loss that several insurance policies cover, and prints who pays what.
data Options {
  file: cli.File?,  // the case, as JSON (default: standard input)
  explain: Bool,    // show the working too
}

Options is cli.Cli { file as "FILE" }

fn read_input(file: cli.File?) -> List<u8> {
  reader = io.reader_or_stdin(file?.path())
  reader.read_all()
}

// Prints the message on standard error, with any control characters escaped, and returns the code.
fn report_error(exit_code: u8, message: Str) -> u8 {
  io.report(exit_code, "settle: {system.unquoted_line(message)}")
}

fn report_on(case: Case, with_working: Bool) -> Text {
  if with_working { report_with_working(explain(case)) } else { report(settle(case)) }
}

fn main() -> u8 {
  options = cli.read<Options>("settle") catch e { return cli.report(e) }
  input = read_input(options.file) catch e { return report_error(2, "{e}") }
  case = Case.from_json(input) catch e { return report_error(1, "{e}") }
  text = report_on(case, options.explain) catch e { return report_error(1, "{e}") }
  io.with_stdout(print => print(text)) catch e {
    return report_error(3, "the output is incomplete: {e}")
  }

  0
}
