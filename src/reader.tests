// These tests compare the reader with a model, on generated files.
import ./drafts { Ambiguous, Draft, Slip }
import ./plans { Plan }

test "a valid file's holders and shares are exactly the model's" (plan: Plan) {
  holders = read(plans.file_text(plan)).register.holders.values()
  expect holders.map(h => "{h.name} | {h.usufruct.share} | {h.bare_ownership.share}")
    == plans.rows(plan)
}

// Why the reader refuses the text. There are no reasons if it's accepted.
pub fn reasons(text: Str) -> List<Text> {
  _ = read(text) catch refusal { return refusal.reasons }
  []
}

test "a file is refused for exactly the model's reasons" (draft: Draft) {
  file = drafts.File(draft)
  expect reasons(file.text) == file.reasons
}

test "two remainders are ambiguous, at any depth and on either side of a split" (draft: Ambiguous) {
  file = draft.file()
  expect reasons(file.text).any(reason => reason.contains(": ambiguous: "))
  expect reasons(file.text) == file.reasons
}

test "every ambiguous group is listed after a syntax error, and no other" (
  draft: Ambiguous,
  place: u16,
) {
  file = draft.file()
  for slip in Slip.all.filter(slip => not slip.adds_remainder) {
    found = reasons(slip.made_in(file.text, place))
    expect found[0].contains(", column ")
    expect found[1..] == file.reasons.filter(reason => reason.contains(": ambiguous: "))
  }
}
