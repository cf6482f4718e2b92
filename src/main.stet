import cli
import io
import ./reader
import ./report

// Reads a notary's shorthand, and prints each holder's shares with the arithmetic.
data Options { file: cli.File }

Options is cli.Cli { file as "FILE" }

table Outcome | exit_code: u8 {
  accepted    | 0
  refused     | 1
  file_error  | 2
}

fn run(options: Options) -> Outcome {
  text = io.read_text(options.file.path())
  reading = reader.read(text) catch refusal {
    for reason in refusal.reasons { io.print_error("shares: refused: {reason}") }
    return :refused
  }

  io.write_stdout(report.text(reading.file, reading.register))
  :accepted
}

fn main() -> u8 {
  options = cli.read<Options>("shares") catch e { return cli.report(e) }
  outcome = run(options) catch e {
    return io.report(Outcome.file_error.exit_code, "shares: {e}")
  }

  outcome.exit_code
}
