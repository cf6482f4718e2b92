import ./reader

fn between(ours: Str, theirs: Str) -> List<Text> {
  rows = rows_of(reader.read(theirs).register)
  differences(reader.read(ours).register, rows).map(difference => "{difference}")
}

test "order, spelling and grouping don't matter" {
  expect between("Léa; (B; C)", "1/4 C; 1/4 B; reste LÉA") == []
}

test "each right is compared" {
  expect between(`{US A; NP B}`, `{US (A; B); NP B}`)
    == ["gives A 1/2 of the usufruct, not 1", "gives B 1/2 of the usufruct, not 0"]
  expect between(`{US A; NP B}`, `{US A; NP (A; B)}`)
    == ["gives A 1/2 of the bare ownership, not 0", "gives B 1/2 of the bare ownership, not 1"]
}

test "people are compared, even if they get nothing" {
  expect between("1/1 A; reste B", "1/1 A; reste C") == ["adds C", "leaves out B"]
}

test "a person who is listed twice is a difference" {
  register = reader.read("A").register
  expect differences(register, rows_of(register) + rows_of(register)) == [:repeated("A")]
}
