// The new reader, from a file's text to its shares.
import ./notation { Recipient }
import ./parser
import ./register { Register }
import ./shares

pub data Reading { file: Recipient, register: Register }
pub data Refused { reasons: List<Text> }

pub fn read(text: Str) -> Reading {
  file = parser.parse(text) catch e {
    fail Refused { reasons: ["line {e.line}, column {e.column}: {e.message}"] }
  }

  register = shares.resolve(file) catch e {
    fail Refused { reasons: e.problems.map(problem => "{problem}") }
  }

  Reading { file, register }
}
