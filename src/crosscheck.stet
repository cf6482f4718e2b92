// Checks the new reader's answer against the old Python code.
import glue
import tasks
import ./compare { Difference, Row }
import ./fraction { Fraction }
import ./notation { Name }
import ./old { Old }
import ./ratio { Ratio, same }
import ./reader
import ./register { Register }

// Why another reading has no shares to compare.
pub type Failure =
  | refused(reason: Text)
  // The Python code crashed, or raised an exception that it doesn't mean to.
  | broken(reason: Text)

pub type Verdict = same | different(List<Difference>) | failed(Failure)

pub data Comparison { old_reader: Verdict, rewritten_file: Verdict, rewritten_text: Text? }

pub fn Comparison.agrees(self) -> Bool { @old_reader is :same and @rewritten_file is :same }

pub spec fn is_confirmed(comparison: Comparison) -> Bool {
  comparison.old_reader is :same and comparison.rewritten_file is :same
}

spec fn value_of(share: old.Share) -> Ratio {
  Ratio { top: share.numerator.value(), bottom: share.denominator.value() }
}

// The old reader's list has the register's people and nobody else, each with both of their shares.
spec fn matches_old_holders(register: Register, holders: [old.Holder]) -> Bool {
  (every holder in holders {
    key = Name(holder.name).key
    register.holders.has(key)
      and same(register.held(key, :usufruct), value_of(holder.usufruct))
      and same(register.held(key, :bare_ownership), value_of(holder.bare_ownership))
  })
    and every key, _ in register.holders {
      any holder in holders { Name(holder.name).key == key }
    }
}

pub spec fn old_reader_confirms(text: Str, register: Register) -> Bool {
  any Old.read(given) returned holders { given == text and matches_old_holders(register, holders) }
}

pub spec fn reads_the_same(rewritten: Str, register: Register) -> Bool {
  any reader.read(given) returned reading {
    given == rewritten and compare.have_same_shares(register, reading.register)
  }
}

// `kept` is the old writer's rewrite of the text, and it reads the same.
pub spec fn rewrite_confirms(text: Str, register: Register, kept: Text?) -> Bool {
  any Old.rewrite(given) returned rewritten {
    given == text and kept == rewritten and reads_the_same(rewritten, register)
  }
}

fn verdict(register: Register, rows: [Row]) -> Verdict {
  claim (result is :same) == compare.agree(register, rows)

  differences = compare.differences(register, rows)
  if differences.is_empty() { :same } else { :different(differences) }
}

fn fraction_of(share: old.Share) -> Fraction {
  claim same(result.value(), value_of(share))

  Fraction(share.numerator, share.denominator)
}

spec fn stands_for(row: Row, holder: old.Holder) -> Bool {
  row.name.key == Name(holder.name).key
    and same(row.usufruct.value(), value_of(holder.usufruct))
    and same(row.bare_ownership.value(), value_of(holder.bare_ownership))
}

fn old_rows(holders: [old.Holder]) -> List<Row> {
  claim result.size == holders.size
  claim every at, row in result { stands_for(row, holders[at]) }

  var rows = List<Row>()
  for holder in holders {
    rows.push(Row {
      name: Name(holder.name),
      usufruct: fraction_of(holder.usufruct),
      bare_ownership: fraction_of(holder.bare_ownership),
    })
  }

  rows
}

// Makes one call of the old code. A crash of Python's process is a panic here, so it's isolated.
fn call_python<T: Copy + Owned>(
  call: concurrent fn() -> T fails old.Refused | glue.LibraryError,
) -> T {
  tasks.isolated(call) catch e {
    fail match e {
      old.Refused(refusal) => Failure.refused(refusal.reason)
      glue.LibraryError(error) => Failure.broken(error.message)
      tasks.StopReport(_) => Failure.broken("Python crashed")
    }
  }
}

fn check_old_reader(text: Str, register: Register) -> Verdict {
  claim if result is :same { old_reader_confirms(text, register) }

  holders = call_python(() => Old.read(text)) catch failure { return :failed(failure) }
  verdict(register, old_rows(holders))
}

// Has the old writer rewrite the file, and reads that. Also returns its text, if there is any.
fn check_rewritten_file(text: Str, register: Register) -> (Verdict, Text?) {
  claim if result.0 is :same { rewrite_confirms(text, register, result.1) }

  rewritten = call_python(() => Old.rewrite(text)) catch failure { return (:failed(failure), none) }
  reading = reader.read(rewritten) catch refusal {
    return (:failed(:refused(refusal.reasons.join("; "))), rewritten)
  }

  (verdict(register, compare.rows_of(reading.register)), rewritten)
}

// `register` is what the new reader made of `text`.
pub fn run(text: Str, register: Register) -> Comparison {
  claim if result.old_reader is :same { old_reader_confirms(text, register) }
  claim if result.rewritten_file is :same {
    rewrite_confirms(text, register, result.rewritten_text)
  }

  old_reader = check_old_reader(text, register)
  (rewritten_file, rewritten_text) = check_rewritten_file(text, register)
  Comparison { old_reader, rewritten_file, rewritten_text }
}

// Says what the old reader makes of a file that the new one has refused.
pub fn second_opinion(text: Str) -> Text {
  _ = call_python(() => Old.read(text)) catch failure {
    return match failure {
      :refused(_) => "the old reader refuses it too"
      :broken(reason) => "the old reader failed: {reason}"
    }
  }

  "the old reader accepts it"
}
