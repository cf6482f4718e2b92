import tasks
import ./parser

fn shares(text: Str) -> List<Text> {
  register = resolve(parser.parse(text))
  register.holders.map((_, h) => "{h.name} {h.usufruct.share} {h.bare_ownership.share}")
}

expect shares("A") == ["A 1 1"]

expect shares("1/4 (1/3 A; reste B); reste (C; D)")
  == ["A 1/12 1/12", "B 1/6 1/6", "C 3/8 3/8", "D 3/8 3/8"]

test "a remainder counts the fractions on both sides of it, and may be nothing" {
  expect shares("1/2 A; reste B; 1/3 C") == ["A 1/2 1/2", "B 1/6 1/6", "C 1/3 1/3"]
  expect shares("1/1 A; reste B") == ["A 1 1", "B 0 0"]
}

test "usufruct and bare ownership go their own ways" {
  expect shares(`1/2 A; reste {US A; NP (B; C)}`) == ["A 1 1/2", "B 0 1/4", "C 0 1/4"]
}

test "a person in several branches gets their sum" {
  expect shares("1/3 (Léa; B); 1/7 LÉA; reste (B; B; léa)")
    == ["Léa 61/126 61/126", "B 65/126 65/126"]
}

test "a space after an initial, or another apostrophe, doesn't split a person's share" {
  expect shares("J.P. Martin; J. P. Martin") == ["J.P. Martin 1 1"]
  expect shares("d'Arc; d\u{2bc}Arc; d’ Arc") == ["d'Arc 1 1"]
}

test "halving a hundred times loses nothing" {
  text = "A; (".repeat(99) + "A; B" + ")".repeat(99)
  (most, least) = ("1267650600228229401496703205375", "1267650600228229401496703205376")
  expect shares(text) == ["A {most}/{least} {most}/{least}", "B 1/{least} 1/{least}"]
}

test "a faulty file gives nobody anything" {
  expect shares("reste A; reste B") fails Refusal {
    problems: [Problem { line: 1, fault: :ambiguous([1, 1]) }],
  }

  expect shares(`{US A; NP (1/2 B)}`) fails Refusal { .. }
}

test "many names deep inside brackets take little memory" {
  text = "(".repeat(999) + "A; ".repeat(999) + "A" + ")".repeat(999)
  expect tasks.isolated(limits: tasks.Limits { memory: 16 << 20 }, () => shares(text)) == ["A 1 1"]
}

table Level | opening: Str {
  alone     | "("
  equal     | "B; ("
  stated    | "2/3 B; 1/3 ("
  remainder | "1/7 B; reste ("
}

test "the memory for a file's shares follows its size, however its groups nest" (
  levels: [Level; 4],
  depth: u8,
  width: u8,
) {
  text = List.filled_by(depth, at => levels[at % levels.size].opening).join("")
    + "A; ".repeat(width)
    + `{US A; NP B}`
    + ")".repeat(depth)
  limits = tasks.Limits { memory: (1 << 20) + 1000 * text.size }
  expect tasks.isolated(limits: limits, () => shares(text)).size == 2
}
