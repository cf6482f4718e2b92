// Lays out each holder's shares, and the arithmetic behind them.
import unicode
import ./crosscheck { Comparison, Verdict }
import ./faults { is_balanced, is_balanced_throughout }
import ./notation { Group, Recipient, Right }
import ./reader { Reading }
import ./register { Branch, Holder, Holding, Register, Step }
import ./sale { Sale }
import ./shares
import ./valuation { ValuedSplit, percent }

spec fn shows_shares(row: [Text], holder: Holder) -> Bool {
  row is [name, usufruct, bare_ownership]
    and name == holder.name
    and holder.usufruct.share.is_written_as(usufruct)
    and holder.bare_ownership.share.is_written_as(bare_ownership)
}

fn summary_rows(register: Register) -> List<List<Text>> {
  claim result.size == register.holders.size + 1
  claim result[0] == ["Holder", "Usufruct", "Bare ownership"]
  claim every at, holder in register.holders.values() { shows_shares(result[at + 1], holder) }

  var rows: List<List<Text>> = [["Holder", Right.usufruct.title, Right.bare_ownership.title]]
  for _, holder in register.holders {
    rows.push([holder.name, "{holder.usufruct.share}", "{holder.bare_ownership.share}"])
  }

  rows
}

fn summary(register: Register) -> Text { unicode.format_table(summary_rows(register), []) }

fn remainder_line(group: Group, line: Int) -> Text {
  proved require is_balanced(group), group.entries.any(entry => entry.portion is :remainder(_))

  var terms: List<Text> = ["1"]
  for entry in group.entries {
    if entry.portion is :stated(fraction) { terms.push("{fraction}") }
  }

  "  line {line}: {equation(terms, "-", "{shares.remainder_of(group)}")}\n"
}

fn add_remainders(edit out: Text, recipient: Recipient) {
  proved require is_balanced_throughout(recipient)

  match recipient {
    :holder(_, _) => {}
    :split(usufruct, bare, _) => {
      add_remainders(edit out, usufruct)
      add_remainders(edit out, bare)
    }
    :group(group) => {
      for line in group.remainder_lines() { out.add(remainder_line(group, line)) }
      for entry in group.entries { add_remainders(edit out, entry.recipient) }
    }
  }
}

// A single term is its own answer, so it stands alone.
fn equation(terms: [Text], operator: Str, answer: Str) -> Text {
  match terms {
    [] => answer
    [term] => term
    else => "{terms.join(" {operator} ")} = {answer}"
  }
}

fn step_text(step: Step) -> Text {
  match step.origin {
    :stated => "{step.fraction}"
    :remainder => "{step.fraction} (remainder)"
    :equal => "{step.fraction} (equal)"
  }
}

fn branch_line(branch: Branch) -> Text {
  // An entry that's alone in its group, with no fraction, divides nothing.
  steps =
    branch.chain.steps().filter(step => not (step.origin is :equal and step.fraction.is_one()))
  "    line {branch.line}: {equation(steps.map(step_text), "×", "{branch.chain.share}")}\n"
}

fn holding_lines(holding: Holding) -> Text {
  lines = holding.branches.map(branch_line).join("")
  if holding.branches.size == 1 { return lines }
  terms = holding.branches.map(branch => "{branch.chain.share}")
  lines + "    sum: {equation(terms, "+", "{holding.share}")}\n"
}

fn arithmetic(register: Register, right: Right) -> Text {
  var out = "{right.title}\n", terms = List<Text>()
  for _, holder in register.holders {
    holding = holder.holding(right)
    if holding.branches.is_empty() { continue }
    out.add("  {holder.name}\n{holding_lines(holding)}")
    terms.push("{holding.share}")
  }

  out + "  total: {equation(terms, "+", "{register.total(right)}")}\n"
}

pub fn shares_text(reading: Reading) -> Text {
  claim result.starts_with(unicode.format_table(summary_rows(reading.register), []))

  var sections: List<Text> = [summary(reading.register)], remainders = ""
  add_remainders(edit remainders, reading.file)
  if not remainders.is_empty() { sections.push("Remainders\n{remainders}") }
  for right in Right.all { sections.push(arithmetic(reading.register, right)) }
  sections.join("\n")
}

spec fn shows_payment(row: [Text], sale: Sale, at: Int) -> Bool {
  row is [name, full, usufruct_only, bare_only, part, amount]
    and 0 <= at < sale.stakes.size
    and name == sale.names[at]
    and sale.stakes[at].full.is_written_as(full)
    and sale.stakes[at].usufruct_only.is_written_as(usufruct_only)
    and sale.stakes[at].bare_only.is_written_as(bare_only)
    and sale.valuation.parts[at].total.is_written_as(part)
    and sale.payments[at].amount.is_written_as(amount)
}

fn price_rows(sale: Sale) -> List<List<Text>> {
  claim result.size == sale.stakes.size + 1
  claim result[0] == ["Holder", "Full ownership", "Usufruct only", "Bare only", "Part", "Euros"]
  claim every at in 0..sale.stakes.size { shows_payment(result[at + 1], sale, at) }

  var rows: List<List<Text>> = [
    ["Holder", "Full ownership", "Usufruct only", "Bare only", "Part", "Euros"],
  ]

  for at, stake in sale.stakes {
    rows.push([
      sale.names[at],
      "{stake.full}",
      "{stake.usufruct_only}",
      "{stake.bare_only}",
      "{sale.valuation.parts[at].total}",
      "{sale.payments[at].amount}",
    ])
  }

  rows
}

fn rounded_up_line(sale: Sale) -> Text {
  var names = List<Text>()
  for at, payment in sale.payments {
    if payment.is_rounded_up { names.push(sale.names[at]) }
  }

  if names.is_empty() { "" } else { "Rounded up: {names.join(", ")}\n" }
}

fn split_lines(split: ValuedSplit, names: [Text]) -> Text {
  var out = "  split on line {split.line}\n", terms: List<Text> = ["{split.burdened}"]
  for usufruct in split.usufructs.sorted_by(usufruct => usufruct.place) {
    rate = "{percent(usufruct.age)}% (age {usufruct.age})"
    out.add("    {names[usufruct.place]}: {usufruct.share} × {rate} = {usufruct.value}\n")
    terms.push("{usufruct.value}")
  }

  out.add("    left: {equation(terms, "-", "{split.left}")}\n")
  for bare in split.bare.sorted_by(bare => bare.place) {
    out.add("    {names[bare.place]}: {bare.proportion} × {split.left} = {bare.value}\n")
  }

  out
}

fn valuation_section(sale: Sale) -> Text {
  var out = sale.valuation.splits.map(split => split_lines(split, sale.names)).join("")
  for at, part in sale.valuation.parts {
    if part.values.size < 2 { continue }
    terms = part.values.map(value => "{value}")
    out.add("  sum for {sale.names[at]}: {equation(terms, "+", "{part.total}")}\n")
  }

  if out.is_empty() { "" } else { "\nValuation\n{out}" }
}

pub fn sale_text(sale: Sale) -> Text {
  claim result.starts_with("Price: {sale.price}\n" + unicode.format_table(price_rows(sale), []))

  "Price: {sale.price}\n"
    + unicode.format_table(price_rows(sale), [])
    + rounded_up_line(sale)
    + valuation_section(sale)
}

fn verdict_lines(subject: Str, verdict: Verdict) -> Text {
  claim if verdict is :same {
    result == "  {subject}: same shares\n"
  } else {
    not result.starts_with("  {subject}: same")
  }

  findings: List<Text> = match verdict {
    :same => ["same shares"]
    :different(differences) => differences.map(difference => "DIFFERS: {difference}")
    :failed(:refused(reason)) => ["DIFFERS: refused: {reason}"]
    :failed(:broken(reason)) => ["NOT COMPARED: {reason}"]
  }

  findings.map(finding => "  {subject}: {finding}\n").join("")
}

pub fn comparison_text(comparison: Comparison) -> Text {
  // Each verdict is listed under its own comparison.
  claim result.starts_with("Comparison\n" + verdict_lines("old reader", comparison.old_reader))
  claim result.ends_with(verdict_lines("rewritten file", comparison.rewritten_file))

  "Comparison\n"
    + verdict_lines("old reader", comparison.old_reader)
    + verdict_lines("rewritten file", comparison.rewritten_file)
}
