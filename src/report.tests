// These tests read the report of a generated file back, as a person who checks it would.
import big { Nat }
import ./ages { Age }
import ./euros { Euros }
import ./exact { Exact }
import ./plans { Plan }
import ./reader
import ./sales { Ages }

fn report_of(plan: Plan) -> Text { shares_text(reader.read(plans.file_text(plan))) }

// Returns the lines under a heading, or none of them if there's no such section.
fn section(report: Str, heading: Str) -> List<Text> {
  for part in report.split_text("\n\n") {
    lines = part.lines()
    if lines[0] == heading { return lines[1..].map(line => "{line}") }
  }

  []
}

fn term(text: Str) -> Exact {
  Exact.parse(text.trim_suffix(" (remainder)").trim_suffix(" (equal)"))
}

fn terms(expression: Str, operator: Str) -> List<Exact> {
  expression.split_text(operator).map(term)
}

// Checks a line such as "sum: 1/10 + 2/15 = 7/30", and returns it as "sum: 7/30".
fn checked(line: Str) -> Text {
  (label, some(equation)) = line.trim().cut_text(": ") else return "{line.trim()}"
  (left, right) = equation.cut_text(" = ")
  answer = "{term(right else left)}"  // A single term is its own answer.
  if right is some(printed) { expect printed == answer }

  if left.contains(" - ") {
    numbers = terms(left, " - ")
    expect "{exact.sum(numbers[1..]).plus(Exact.parse(answer))}" == "{numbers[0]}"
  } else if left.contains(" + ") {
    expect "{exact.sum(terms(left, " + "))}" == answer
  } else {
    var product = Exact.whole(1)
    for factor in terms(left, " × ") { product = product.times(factor) }
    expect "{product}" == answer
  }

  "{label}: {answer}"
}

fn cells(line: Str) -> Text {
  line.split_text("  ").filter(cell => not cell.is_empty()).map(cell => cell.trim()).join(" | ")
}

test "the table has exactly the model's holders and shares" (plan: Plan) {
  report = report_of(plan)
  lines = report.cut_text("\n\n").0.lines()
  expect lines.map(cells) == ["Holder | Usufruct | Bare ownership"] + plans.rows(plan)
}

test "each equation is true, and the answers are the model's" (plan: Plan, right: Right) {
  mentions = plans.mentions(plan, right)
  var expected = List<Text>()
  for who in plans.holders(plan) {
    var branches = List<Text>()
    for at, mention in mentions {
      if mention.person.number == who.number and mention.share is some(share) {
        branches.push("line {at + 1}: {share}")
      }
    }

    if branches.size > 0 { expected.append(["{who.shown}"] + branches) }
    if branches.size > 1 { expected.push("sum: {plans.share_of(plan, who, right)}") }
  }

  heading = if right is :usufruct { "Usufruct" } else { "Bare ownership" }
  expect section(report_of(plan), heading).map(checked) == expected + ["total: 1"]
}

test "each remainder is worked out, and comes to the model's" (plan: Plan) {
  expect section(report_of(plan), "Remainders").map(checked)
    == plans.remainders(plan).map(rest => "line {rest.line}: {rest.share}")
}

fn sale_of(plan: Plan, cents: Nat, years: Ages) -> Text {
  given = plans.holders(plan).map(who => Age { name: who.spelling, years: years[who.number] })
  sale_text(Sale(reader.read(plans.file_text(plan)), Euros { cents }, given))
}

test "the price's table is the model's" (plan: Plan, price: u64, years: Ages) {
  (cents, holders) = (Nat.from_u64(price), plans.holders(plan))
  parts = holders.map(who => sales.part(plan, who, years))
  var expected: List<Text> = ["Holder | Full ownership | Usufruct only | Bare only | Part | Euros"]
  var rounded_up = List<Str>()
  for at, (amount, is_up) in sales.payments(cents, parts) {
    (name, held) = (holders[at].shown, sales.total_held(plan, holders[at]))
    expected.push(
      "{name} | {held.full} | {held.usufruct_only} | {held.bare_only} | {parts[at]} | {amount}"
    )
    if is_up { rounded_up.push(name) }
  }

  if not rounded_up.is_empty() { expected.push("Rounded up: {rounded_up.join(", ")}") }
  expect section(sale_of(plan, cents, years), "Price: {sales.euros(cents)}")
      .map(line => cells(line))
    == expected
}

// Few drawn files have several splits, so each of these has at least two.
test "the valuation is the model's" (first: Plan, sides: [Plan; 4], years: Ages) {
  with_splits = Plan.equal(first, [:split(sides[0], sides[1]), :split(sides[2], sides[3])])
  plan = each(first, with_splits)
  (report, expected) = (sale_of(plan, Nat.zero(), years), sales.valuation(plan, years))
  expect section(report, "Valuation") == expected
  expect report.contains("Valuation") == not expected.is_empty()
}

test "a split's people are in the first table's order and spelling, and not in its own" {
  text = `1/2 (Ana; Bob; Léa; Zoé); 1/2 {US (BOB; ana); NP (zoé; LÉA)}`
  given = [Age { name: "Bob", years: 50 }, Age { name: "Ana", years: 51 }]
  report = sale_text(Sale(reader.read(text), Euros { cents: Nat.zero() }, given))
  expect section(report, "Valuation")[..6] == [
    "  split on line 1",
    "    Ana: 1/4 × 50% (age 51) = 1/8",
    "    Bob: 1/4 × 60% (age 50) = 3/20",
    "    left: 1/2 - 1/8 - 3/20 = 9/40",
    "    Léa: 1/2 × 9/40 = 9/80",
    "    Zoé: 1/2 × 9/40 = 9/80",
  ]
}
