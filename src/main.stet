import cli
import io
import ./crosscheck
import ./reader
import ./report

// Its only way to write never replaces a file.
claim never uses files except [files.read, io.save_new]

// Reads a notary's shorthand, and prints each holder's shares with the arithmetic. Compares them
// with the old reader's, and with those in the file as the old writer rewrites it.
data Options {
  file: cli.File,
  rewrite: cli.File?,  // save the rewritten file under this new name, if everything agrees
}

Options is cli.Cli { file as "FILE", rewrite as "--rewrite OUT" }

table Outcome | exit_code: u8 {
  agreed      | 0
  refused     | 1
  file_error  | 2
  unconfirmed | 3
}

fn run(options: Options) -> Outcome {
  claim before io.save_new(_, _, _) { crosscheck.Comparison.agrees returned true }

  text = io.read_text(options.file.path())
  reading = reader.read(text) catch refusal {
    for reason in refusal.reasons { io.print_error("shares: refused: {reason}") }
    io.print_error("shares: {crosscheck.second_opinion(text)}")
    return :refused
  }

  comparison = crosscheck.run(text, reading.register)
  io.write_stdout(report.shares_text(reading))
  io.write_stdout("\n" + report.comparison_text(comparison))
  if not comparison.agrees() {
    if options.rewrite is some(out) { io.print_error("shares: {out} wasn't saved") }
    return :unconfirmed
  }

  if options.rewrite is some(out) {
    io.save_new(out.path(), comparison.rewritten_text else panic("it was compared, so it exists"))
  }

  :agreed
}

fn main() -> u8 {
  options = cli.read<Options>("shares") catch e { return cli.report(e) }
  outcome = run(options) catch e {
    return io.report(Outcome.file_error.exit_code, "shares: {e}")
  }

  outcome.exit_code
}
