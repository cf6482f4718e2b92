// Checks the new reader's answer against the old Python code.
import glue
import ./compare { Difference, Row }
import ./fraction { Fraction }
import ./notation { Name }
import ./old { Old }
import ./reader
import ./register { Register }

pub type Verdict =
  | same
  | different(List<Difference>)
  | refused(reason: Text)
  | broken(reason: Text)  // The Python code raised an exception that it doesn't mean to.

pub data Comparison { old_reader: Verdict, rewritten_file: Verdict, rewritten_text: Text? }

pub fn Comparison.agrees(self) -> Bool { @old_reader is :same and @rewritten_file is :same }

fn verdict(register: Register, rows: [Row]) -> Verdict {
  claim (result is :same) == compare.agree(register, rows)

  differences = compare.differences(register, rows)
  if differences.is_empty() { :same } else { :different(differences) }
}

fn fraction_of(share: old.Share) -> Fraction { Fraction(share.numerator, share.denominator) }

fn old_rows(text: Str) -> List<Row> {
  Old.read(text).map(holder => Row {
    name: Name(holder.name),
    usufruct: fraction_of(holder.usufruct),
    bare_ownership: fraction_of(holder.bare_ownership),
  })
}

fn check_old_reader(text: Str, register: Register) -> Verdict {
  rows = old_rows(text) catch e {
    return match e {
      old.Refused(refusal) => :refused(refusal.reason)
      glue.LibraryError(error) => :broken(error.message)
    }
  }

  verdict(register, rows)
}

fn check_rewritten_file(rewritten: Str, register: Register) -> Verdict {
  reading = reader.read(rewritten) catch refusal { return :refused(refusal.reasons.join("; ")) }
  verdict(register, compare.rows_of(reading.register))
}

// `register` is what the new reader made of `text`.
pub fn run(text: Str, register: Register) -> Comparison {
  old_reader = check_old_reader(text, register)
  rewritten = Old.rewrite(text) catch e {
    rewritten_file: Verdict = match e {
      old.Refused(refusal) => :refused(refusal.reason)
      glue.LibraryError(error) => :broken(error.message)
    }

    return Comparison { old_reader, rewritten_file, rewritten_text: none }
  }

  Comparison {
    old_reader,
    rewritten_file: check_rewritten_file(rewritten, register),
    rewritten_text: rewritten,
  }
}

// Says what the old reader makes of a file that the new one has refused.
pub fn second_opinion(text: Str) -> Text {
  _ = Old.read(text) catch e {
    return match e {
      old.Refused(_) => "the old reader refuses it too"
      glue.LibraryError(error) => "the old reader failed: {error.message}"
    }
  }

  "the old reader accepts it"
}
