import cli
import io
import ./crosscheck
import ./reader
import ./report

// Reads a notary's shorthand, and prints each holder's shares with the arithmetic. Compares them
// with the old reader's, and with those in the file as the old writer rewrites it.
data Options { file: cli.File }

Options is cli.Cli { file as "FILE" }

table Outcome | exit_code: u8 {
  agreed      | 0
  refused     | 1
  file_error  | 2
  unconfirmed | 3
}

fn run(options: Options) -> Outcome {
  text = io.read_text(options.file.path())
  reading = reader.read(text) catch refusal {
    for reason in refusal.reasons { io.print_error("shares: refused: {reason}") }
    io.print_error("shares: {crosscheck.second_opinion(text)}")
    return :refused
  }

  comparison = crosscheck.run(text, reading.register)
  io.write_stdout(report.shares_text(reading.file, reading.register))
  io.write_stdout("\n" + report.comparison_text(comparison))
  if comparison.agrees() { :agreed } else { :unconfirmed }
}

fn main() -> u8 {
  options = cli.read<Options>("shares") catch e { return cli.report(e) }
  outcome = run(options) catch e {
    return io.report(Outcome.file_error.exit_code, "shares: {e}")
  }

  outcome.exit_code
}
