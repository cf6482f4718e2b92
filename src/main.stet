import cli
import io
import ./crosscheck { is_confirmed }
import ./faults { says_ambiguous }
import ./parser
import ./reader
import ./report

// Its only way to write never replaces a file.
claim never uses files except [files.read, io.save_new]

// Reads a notary's shorthand, and prints each holder's shares with the arithmetic. Compares them
// with the old reader's, and with those in the file as the old writer rewrites it.
data Options {
  file: cli.File,
  rewrite: cli.File?,  // save the rewritten file under this new name, if everything agrees
}

Options is cli.Cli { file as "FILE", rewrite as "--rewrite OUT" }

table Outcome | exit_code: u8 {
  agreed      | 0
  refused     | 1
  file_error  | 2
  unconfirmed | 3
}

spec fn has_two_remainders(text: Str) -> Bool {
  parser.parse(text) returns file and faults.ambiguous_groups(file) > 0
}

spec fn was_told_ambiguous() -> Bool {
  any io.print_error(line) returned _ { says_ambiguous(line) }
}

fn print_reasons(reasons: [Text]) {
  claim io.print_error.calls.size == reasons.size
  claim if reasons.any(reason => says_ambiguous(reason)) { was_told_ambiguous() }

  for reason in reasons { io.print_error("shares: refused: {reason}") }
}

// Tells the user what a file's text comes to, and saves its rewrite if they asked for that.
fn answer(text: Str, rewrite: cli.File?) -> Outcome {
  // A file is refused exactly when the reader refuses it, and then no shares are printed.
  claim (succeeds and result is :refused) == not reader.read(text) returned _
  claim before io.write_stdout(_) { reader.read(text) returned _ }
  claim if succeeds and result is :refused { io.printed() == "" }
  claim if has_two_remainders(text) { succeeds and result is :refused and was_told_ambiguous() }

  // It's this file's own shares that are compared and printed.
  claim before crosscheck.run(compared, register) {
    compared == text and any reader.read(given) returned reading {
      given == text and identical(register, reading.register)
    }
  }

  claim if succeeds and result is not :refused {
    any reader.read(given) returned reading {
      given == text and any crosscheck.run(_, _) returned comparison {
        io.printed() == report.shares_text(reading) + "\n" + report.comparison_text(comparison)
          and (result is :agreed) == is_confirmed(comparison)
      }
    }
  }

  // Only the rewritten text that was compared is saved, and only if everything agrees.
  claim before io.save_new(_, saved, _) {
    any crosscheck.run(_, _) returned comparison {
      is_confirmed(comparison)
        and comparison.rewritten_text is some(rewritten)
        and saved == rewritten.bytes
    }
  }

  // It's saved under the name that was asked for, and a run that agrees has saved it.
  claim before io.save_new(path, _, _) { rewrite is some(out) and path == out.path() }
  claim if succeeds and result is :agreed and rewrite is not none { io.save_new returned _ }

  reading = reader.read(text) catch refusal {
    print_reasons(refusal.reasons)
    io.print_error("shares: {crosscheck.second_opinion(text)}")
    return :refused
  }

  comparison = crosscheck.run(text, reading.register)
  io.write_stdout(report.shares_text(reading))
  io.write_stdout("\n" + report.comparison_text(comparison))
  if not comparison.agrees() {
    if rewrite is some(out) { io.print_error("shares: {out} wasn't saved") }
    return :unconfirmed
  }

  if rewrite is some(out) {
    io.save_new(out.path(), comparison.rewritten_text else panic("it was compared, so it exists"))
  }

  :agreed
}

fn main() -> u8 {
  // The answer is about the files that the command line names, and it decides the exit code.
  claim before answer(text, rewrite) {
    any cli.read<Options>(_, _, _, _, _) returned options {
      any io.read_text(path, _) returned contents {
        path == options.file.path() and contents == text and identical(rewrite, options.rewrite)
      }
    }
  }

  claim (result == 0) == answer returned :agreed
  claim (result == 1) == answer returned :refused
  claim (result == 3) == answer returned :unconfirmed

  // Every file that can be read gets an answer, and nothing else is printed but --help.
  claim after io.read_text(_, _) returned _ { answer called }
  claim never uses Stdout except [answer, cli.read, cli.report]

  options = cli.read<Options>("shares") catch e { return cli.report(e) }
  outcome = answer(io.read_text(options.file.path()), options.rewrite) catch e {
    return io.report(Outcome.file_error.exit_code, "shares: {e}")
  }

  outcome.exit_code
}
