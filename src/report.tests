// These tests read the report of a generated file back, as a person who checks it would.
import ./exact { Exact }
import ./plans { Plan }
import ./reader

fn report_of(plan: Plan) -> Text { shares_text(reader.read(plans.file_text(plan))) }

// Returns the lines under a heading, or none of them if there's no such section.
fn section(report: Str, heading: Str) -> List<Text> {
  for part in report.split_text("\n\n") {
    lines = part.lines()
    if lines[0] == heading { return lines[1..].map(line => "{line}") }
  }

  []
}

fn term(text: Str) -> Exact {
  Exact.parse(text.trim_suffix(" (remainder)").trim_suffix(" (equal)"))
}

fn terms(expression: Str, operator: Str) -> List<Exact> {
  expression.split_text(operator).map(term)
}

// Checks a line such as "sum: 1/10 + 2/15 = 7/30", and returns it as "sum: 7/30".
fn checked(line: Str) -> Text {
  (label, some(equation)) = line.trim().cut_text(": ") else return "{line.trim()}"
  (left, right) = equation.cut_text(" = ")
  answer = "{term(right else left)}"  // A single term is its own answer.
  if right is some(printed) { expect printed == answer }

  if left.contains(" - ") {
    numbers = terms(left, " - ")
    expect "{exact.sum(numbers[1..]).plus(Exact.parse(answer))}" == "{numbers[0]}"
  } else if left.contains(" + ") {
    expect "{exact.sum(terms(left, " + "))}" == answer
  } else {
    var product = Exact.whole(1)
    for factor in terms(left, " × ") { product = product.times(factor) }
    expect "{product}" == answer
  }

  "{label}: {answer}"
}

test "the table has exactly the model's holders and shares" (plan: Plan) {
  report = report_of(plan)
  lines = report.cut_text("\n\n").0.lines()
  rows = lines.map(
    line => line.split_text("  ")
      .filter(cell => not cell.is_empty())
      .map(cell => cell.trim())
      .join(" | ")
  )
  expect rows == ["Holder | Usufruct | Bare ownership"] + plans.rows(plan)
}

test "each equation is true, and the answers are the model's" (plan: Plan, right: Right) {
  mentions = plans.mentions(plan, right)
  var expected = List<Text>()
  for who in plans.holders(plan) {
    var branches = List<Text>()
    for at, mention in mentions {
      if mention.person.number == who.number and mention.share is some(share) {
        branches.push("line {at + 1}: {share}")
      }
    }

    if branches.size > 0 { expected.append(["{who.shown}"] + branches) }
    if branches.size > 1 { expected.push("sum: {plans.share_of(plan, who, right)}") }
  }

  heading = if right is :usufruct { "Usufruct" } else { "Bare ownership" }
  expect section(report_of(plan), heading).map(checked) == expected + ["total: 1"]
}

test "each remainder is worked out, and comes to the model's" (plan: Plan) {
  expect section(report_of(plan), "Remainders").map(checked)
    == plans.remainders(plan).map(rest => "line {rest.line}: {rest.share}")
}
