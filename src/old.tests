// These tests call the real Python code.

fn shown(share: Share) -> Text { "{share.numerator}/{share.denominator}" }

fn read(text: Str) -> List<Text> {
  Old.read(text).map(h => "{h.name} {shown(h.usufruct)} {shown(h.bare_ownership)}")
}

test "the old reader's shares and refusals come across" {
  expect read(`{US Léa; NP (1/3 Léa; reste B)}`) == ["Léa 1/1 1/3", "B 0/1 2/3"]
  expect read("1/2 A") fails Refused { reason: "a group adds up to 1/2" }
}

test "the old writer's text and refusals come across" {
  expect Old.rewrite("2/4 Léa ;RESTE(B;C)") == "1/2 Léa;\nreste (B; C)\n"
  expect Old.rewrite("(") fails Refused { .. }
}

test "a number may be longer than Python usually allows" {
  huge = "1" + "0".repeat(6000)
  expect read("1/{huge} A; reste B")[0] == "A 1/{huge} 1/{huge}"
  expect Old.rewrite("1/{huge} A") == "1/{huge} A\n"
}
