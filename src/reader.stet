// The new reader, from a file's text to its shares.
import ./faults { Problem, ambiguous_groups, is_acceptable, is_balanced_throughout, says_ambiguous }
import ./notation { Recipient, likeness }
import ./parser
import ./register { Register }
import ./shares

// A file that has been accepted, with its shares. Only `read` makes one.
pub type Reading { pub readonly file: Recipient, pub readonly register: Register }
  claim is_balanced_throughout(@file)
  claim shares.resolves_to(@file, @register)

  // No two holders' names look alike. A report can only be made from a Reading.
  claim every a, _ in @register.holders {
    every b, _ in @register.holders { a == b or likeness(a) != likeness(b) }
  }

pub data Refused { reasons: List<Text> }

// Two remainders in a group are reported even if the file has a syntax error.
fn ambiguities(text: Str) -> List<Text> {
  parser.skim(text)
    .filter(group => group.remainder_lines.size > 1)
    .map(group => Problem { line: group.line, fault: :ambiguous(group.remainder_lines) }.text())
}

pub fn read(text: Str) -> Reading {
  claim if parser.parse(text) fails { fails }
  claim if parser.parse(text) returns file {
    if is_acceptable(file) { succeeds and result.file == file } else { fails }
  }

  // A refusal gives a reason, and each group with two remainders has one that says "ambiguous".
  claim if fails Refused(refusal) { not refusal.reasons.is_empty() }
  claim if parser.parse(text) returns file {
    if ambiguous_groups(file) > 0 {
      fails Refused(refusal)
        and refusal.reasons.count(reason => says_ambiguous(reason)) >= ambiguous_groups(file)
    }
  }

  file = parser.parse(text) catch e {
    fail Refused { reasons: ["line {e.line}, column {e.column}: {e.message}"] + ambiguities(text) }
  }

  register = shares.resolve(file) catch e {
    fail Refused { reasons: e.problems.map(problem => "{problem}") }
  }

  Reading { file, register }
}
