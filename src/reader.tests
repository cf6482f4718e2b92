// These tests compare the reader with a model, on generated files.
import ./drafts { Ambiguous, Draft }
import ./plans { Plan }

test "a valid file's holders and shares are exactly the model's" (plan: Plan) {
  holders = read(plans.file_text(plan)).register.holders.values()
  expect holders.map(h => "{h.name} | {h.usufruct.share} | {h.bare_ownership.share}")
    == plans.rows(plan)
}

fn reasons(text: Str) -> List<Text> {
  _ = read(text) catch refusal { return refusal.reasons }
  []
}

test "a file is refused for exactly the model's reasons" (draft: Draft) {
  file = drafts.File(draft)
  expect reasons(file.text) == file.reasons
}

test "two remainders are ambiguous, at any depth and on either side of a split" (draft: Ambiguous) {
  file = draft.file()
  expect reasons(file.text).any(reason => reason.contains(": ambiguous: "))
  expect reasons(file.text) == file.reasons
}

// Each of these is a syntax error in place of any semicolon.
table Slip      | written: Str {
  missing       | " "
  comma         | ","
  doubled       | ";;"
  decimal       | "; 0.5 Oreste;"
  over_zero     | "; 1/0 Restez;"
  split_twice   | `; {US {US A; NP B}; NP C};`
  bare_portions | `; {US reste A; NP reste B};`
  full_in_split | `; {US (PP A); NP B};`
  split_in_full | `; PP ({US A; NP B});`
}

test "every ambiguous group is listed after a syntax error, and no other" (
  draft: Ambiguous,
  slip: Slip,
  place: u16,
) {
  file = draft.file()
  pieces = file.text.split(';').list()
  at = 1 + Int(place) % (pieces.size - 1)
  found = reasons(pieces[..at].join(";") + slip.written + pieces[at..].join(";"))
  expect found[0].contains(", column ")
  expect found[1..] == file.reasons.filter(reason => reason.contains(": ambiguous: "))
}
