// Checks the new reader's answer against the old Python code. A crash of Python's process is a
// panic here, so each call of that code is isolated.
import glue
import tasks
import ./compare { Difference, Row }
import ./fraction { Fraction }
import ./notation { Name }
import ./old { Old }
import ./ratio { Ratio, same }
import ./reader
import ./register { Register }

pub type Verdict =
  | same
  | different(List<Difference>)
  | refused(reason: Text)
  // The Python code crashed, or raised an exception that it doesn't mean to.
  | broken(reason: Text)

pub data Comparison { old_reader: Verdict, rewritten_file: Verdict, rewritten_text: Text? }

pub fn Comparison.agrees(self) -> Bool { @old_reader is :same and @rewritten_file is :same }

pub spec fn is_confirmed(comparison: Comparison) -> Bool {
  comparison.old_reader is :same and comparison.rewritten_file is :same
}

spec fn value_of(share: old.Share) -> Ratio {
  Ratio { top: share.numerator.value(), bottom: share.denominator.value() }
}

// The old reader's list has the register's people and nobody else, each with both of their shares.
spec fn is_confirmed_by(register: Register, holders: [old.Holder]) -> Bool {
  (every holder in holders {
    key = Name(holder.name).key
    register.holders.has(key)
      and same(register.held(key, :usufruct), value_of(holder.usufruct))
      and same(register.held(key, :bare_ownership), value_of(holder.bare_ownership))
  })
    and every key, _ in register.holders {
      any holder in holders { Name(holder.name).key == key }
    }
}

pub spec fn old_reader_confirms(text: Str, register: Register) -> Bool {
  any Old.read(given) returned holders { given == text and is_confirmed_by(register, holders) }
}

pub spec fn reads_the_same(rewritten: Str, register: Register) -> Bool {
  any reader.read(given) returned reading {
    given == rewritten and compare.have_same_shares(register, reading.register)
  }
}

fn verdict(register: Register, rows: [Row]) -> Verdict {
  claim (result is :same) == compare.agree(register, rows)

  differences = compare.differences(register, rows)
  if differences.is_empty() { :same } else { :different(differences) }
}

fn fraction_of(share: old.Share) -> Fraction {
  claim same(result.value(), value_of(share))

  Fraction(share.numerator, share.denominator)
}

spec fn stands_for(row: Row, holder: old.Holder) -> Bool {
  row.name.key == Name(holder.name).key
    and same(row.usufruct.value(), value_of(holder.usufruct))
    and same(row.bare_ownership.value(), value_of(holder.bare_ownership))
}

fn old_rows(holders: [old.Holder]) -> List<Row> {
  claim result.size == holders.size
  claim every at, row in result { stands_for(row, holders[at]) }

  var rows = List<Row>()
  for holder in holders {
    rows.push(Row {
      name: Name(holder.name),
      usufruct: fraction_of(holder.usufruct),
      bare_ownership: fraction_of(holder.bare_ownership),
    })
  }

  rows
}

fn check_old_reader(text: Str, register: Register) -> Verdict {
  claim if result is :same { old_reader_confirms(text, register) }

  holders = tasks.isolated(() => Old.read(text)) catch e {
    return match e {
      old.Refused(refusal) => :refused(refusal.reason)
      glue.LibraryError(error) => :broken(error.message)
      tasks.StopReport(_) => :broken("Python crashed")
    }
  }

  verdict(register, old_rows(holders))
}

fn check_rewritten_file(rewritten: Str, register: Register) -> Verdict {
  claim if result is :same { reads_the_same(rewritten, register) }

  reading = reader.read(rewritten) catch refusal { return :refused(refusal.reasons.join("; ")) }
  verdict(register, compare.rows_of(reading.register))
}

// `register` is what the new reader made of `text`.
pub fn run(text: Str, register: Register) -> Comparison {
  claim if result.old_reader is :same { old_reader_confirms(text, register) }
  claim if result.rewritten_file is :same {
    any Old.rewrite(given) returned rewritten {
      given == text and result.rewritten_text == rewritten and reads_the_same(rewritten, register)
    }
  }

  old_reader = check_old_reader(text, register)
  rewritten = tasks.isolated(() => Old.rewrite(text)) catch e {
    rewritten_file: Verdict = match e {
      old.Refused(refusal) => :refused(refusal.reason)
      glue.LibraryError(error) => :broken(error.message)
      tasks.StopReport(_) => :broken("Python crashed")
    }

    return Comparison { old_reader, rewritten_file, rewritten_text: none }
  }

  Comparison {
    old_reader,
    rewritten_file: check_rewritten_file(rewritten, register),
    rewritten_text: rewritten,
  }
}

// Says what the old reader makes of a file that the new one has refused.
pub fn second_opinion(text: Str) -> Text {
  _ = tasks.isolated(() => Old.read(text)) catch e {
    return match e {
      old.Refused(_) => "the old reader refuses it too"
      glue.LibraryError(error) => "the old reader failed: {error.message}"
      tasks.StopReport(_) => "the old reader failed: Python crashed"
    }
  }

  "the old reader accepts it"
}
