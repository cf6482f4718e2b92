import ./parser

fn found(text: Str) -> List<Text> {
  problems(parser.parse(text)).map(problem => "{problem.line} {problem.fault}")
}

test "a group that gives out exactly one has no fault" {
  expect found(each("A", "A; B; C", "1/3 A; 2/3 B", "reste A; 1/9 B", "1/1 A; reste B")) == []
}

test "two remainders are ambiguous, whatever else is true of their group" {
  others = each("", "1/2 C;", "1/1 C;", "3/2 C;", "C;")
  expect found("{others} reste A; reste {each("A", "B")}") == ["1 ambiguous([1, 1])"]
}

test "two remainders are found wherever they are" {
  expect found("1/1 A; 0/1\n(reste B; reste C)") == ["2 ambiguous([2, 2])"]
  expect found("3/2 A; reste\n(reste B; reste C)") == ["1 unbalanced(3/2)", "2 ambiguous([2, 2])"]
  expect found("\{US (reste A; reste B);\nNP (reste A; reste B)}")
    == ["1 ambiguous([1, 1])", "2 ambiguous([2, 2])"]
}

test "remainders in different groups aren't ambiguous" {
  expect found("1/2 (1/3 A; reste B); reste (1/3 A; reste B)") == []
}

test "each right has to total one" {
  expect found(`{US (1/2 A; 1/3 B); NP C}`) == ["1 unbalanced(5/6)"]
  expect found(`{US C; NP (1/2 A; 2/3 B)}`) == ["1 unbalanced(7/6)"]
  expect found("333333/1000000 A; 2/3 B") == ["1 unbalanced(2999999/3000000)"]
}

test "two wrong groups don't make up for each other" {
  expect found("1/2 (3/2 A);\n1/2 (1/2 B)") == ["1 unbalanced(3/2)", "2 unbalanced(1/2)"]
}

test "a missing fraction isn't guessed" {
  expect found(each("1/2 A; B", "A; reste B")) == ["1 mixed"]
}
