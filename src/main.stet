import cli
import io
import ./ages { Age }
import ./crosscheck { is_confirmed }
import ./euros { Euros }
import ./faults { says_ambiguous }
import ./parser
import ./reader { Reading }
import ./report
import ./sale { Sale }

// Its only way to write never replaces a file.
claim never uses files except [files.read, io.save_new]

// Reads a notary's shorthand, and prints each holder's shares with the arithmetic. Compares them
// with the old reader's, and with those in the file as the old writer rewrites it.
data Options {
  file: cli.File,
  rewrite: cli.File?,  // save the rewritten file under this new name, if everything agrees
  price: Euros?,       // divide this sale price among the holders
  ages: List<Age>,     // a holder's age, which --price needs for everybody with usufruct only
} where price is not none or ages.is_empty(), "--age needs --price"

Options is cli.Cli {
  file as "FILE", rewrite as "--rewrite OUT", price as "--price EUROS", ages as "--age NAME=YEARS"
}

table Outcome | exit_code: u8 {
  agreed      | 0
  refused     | 1
  file_error  | 2
  wrong_ages  | 2
  unconfirmed | 3
}

spec fn has_two_remainders(text: Str) -> Bool {
  parser.parse(text) returns file and faults.ambiguous_groups(file) > 0
}

spec fn was_told_ambiguous() -> Bool {
  any io.print_error(line) returned _ { says_ambiguous(line) }
}

fn print_reasons(reasons: [Text]) {
  claim io.print_error.calls.size == reasons.size
  claim if reasons.any(reason => says_ambiguous(reason)) { was_told_ambiguous() }

  for reason in reasons { io.print_error("shares: refused: {reason}") }
}

// The sections that a price adds to the report.
fn sale_sections(reading: Reading, price: Euros?, given: [Age]) -> Text {
  claim if price is some(amount) {
    if Sale(reading, amount, given) returns sold {
      succeeds and result == "\n" + report.sale_text(sold)
    } else {
      fails
    }
  } else {
    succeeds and result == ""
  }

  if price is some(amount) { "\n" + report.sale_text(Sale(reading, amount, given)) } else { "" }
}

// Tells the user what a file's text comes to, and saves its rewrite if they asked for that.
fn answer(text: Str, rewrite: cli.File?, price: Euros?, given_ages: [Age]) -> Outcome {
  // A file is refused exactly when the reader refuses it, and then no shares are printed.
  claim (succeeds and result is :refused) == not reader.read(text) returned _
  claim before io.write_stdout(_) { reader.read(text) returned _ }
  claim if succeeds and result is :refused { io.printed() == "" }
  claim if has_two_remainders(text) { succeeds and result is :refused and was_told_ambiguous() }

  // It's this file's own shares that are compared and printed.
  claim before crosscheck.run(compared, register) {
    compared == text and any reader.read(given) returned reading {
      given == text and identical(register, reading.register)
    }
  }

  claim if succeeds and result is :agreed | :unconfirmed {
    any reader.read(given) returned reading {
      given == text and any crosscheck.run(_, _) returned comparison {
        sale_sections(reading, price, given_ages) returns sections
          and io.printed()
            == report.shares_text(reading) + sections + "\n" + report.comparison_text(comparison)
          and (result is :agreed) == is_confirmed(comparison)
      }
    }
  }

  // Ages are only wrong if there's a price, and then nothing is printed or saved.
  claim if succeeds and result is :wrong_ages {
    price is not none and io.printed() == "" and io.save_new never called
  }

  // Only the rewritten text that was compared is saved, and only if everything agrees.
  claim before io.save_new(_, saved, _) {
    any crosscheck.run(_, _) returned comparison {
      is_confirmed(comparison)
        and comparison.rewritten_text is some(rewritten)
        and saved == rewritten.bytes
    }
  }

  // It's saved under the name that was asked for, and a run that agrees has saved it.
  claim before io.save_new(path, _, _) { rewrite is some(out) and path == out.path() }
  claim if succeeds and result is :agreed and rewrite is not none { io.save_new returned _ }

  reading = reader.read(text) catch refusal {
    print_reasons(refusal.reasons)
    io.print_error("shares: {crosscheck.second_opinion(text)}")
    return :refused
  }

  sections = sale_sections(reading, price, given_ages) catch wrong {
    for reason in wrong.reasons { io.print_error("shares: {reason}") }
    return :wrong_ages
  }

  comparison = crosscheck.run(text, reading.register)
  io.write_stdout(report.shares_text(reading))
  io.write_stdout(sections + "\n" + report.comparison_text(comparison))

  // Without this step, the claim about what's printed takes a long search.
  prove io.printed()
    == report.shares_text(reading) + sections + "\n" + report.comparison_text(comparison)
  if not comparison.agrees() {
    if rewrite is some(out) { io.print_error("shares: {out} wasn't saved") }
    return :unconfirmed
  }

  if rewrite is some(out) {
    io.save_new(out.path(), comparison.rewritten_text else panic("it was compared, so it exists"))
  }

  :agreed
}

fn main() -> u8 {
  // The answer is about the files that the command line names, and it decides the exit code.
  claim before answer(text, rewrite, price, given_ages) {
    any cli.read<Options>(_, _, _, _, _) returned options {
      any io.read_text(path, _) returned contents {
        path == options.file.path()
          and contents == text
          and identical(rewrite, options.rewrite)
          and price == options.price
          and given_ages == options.ages
      }
    }
  }

  claim (result == 0) == answer returned :agreed
  claim (result == 1) == answer returned :refused
  claim (result == 3) == answer returned :unconfirmed

  // Every file that can be read gets an answer, and nothing else is printed but --help.
  claim after io.read_text(_, _) returned _ { answer called }
  claim never uses Stdout except [answer, cli.read, cli.report]

  options = cli.read<Options>("shares", reject_repeats: true) catch e { return cli.report(e) }
  outcome = answer(
    io.read_text(options.file.path()),
    options.rewrite,
    options.price,
    options.ages,
  ) catch e {
    return io.report(Outcome.file_error.exit_code, "shares: {e}")
  }

  outcome.exit_code
}
