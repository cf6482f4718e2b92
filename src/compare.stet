// Compares the new reader's shares with another reading of the same property.
import ./fraction { Fraction }
import ./notation { Name, Right }
import ./register { Holder, Register }

// What the other reading gives one person.
pub data Row { name: Name, usufruct: Fraction, bare_ownership: Fraction }

pub type Difference =
  | share(name: Text, right: Right, ours: Fraction, theirs: Fraction)
  | missing(name: Text)
  | extra(name: Text)
  | repeated(name: Text)

pub Difference is Shown {
  fn text(self) -> Text {
    match self {
      :share(name, right, ours, theirs) =>
        "gives {name} {theirs} of the {right.title.lower_ascii()}, not {ours}"
      :missing(name) => "leaves out {name}"
      :extra(name) => "adds {name}"
      :repeated(name) => "lists {name} more than once"
    }
  }
}

spec fn matches(register: Register, row: Row) -> Bool {
  register.holders.get(row.name.key) is some(holder)
    and holder.usufruct.share == row.usufruct
    and holder.bare_ownership.share == row.bare_ownership
}

spec fn lists(rows: [Row], key: Text) -> Bool {
  any row in rows { row.name.key == key }
}

spec fn match_once_each(register: Register, rows: [Row]) -> Bool {
  every at, row in rows {
    matches(register, row) and not lists(rows[..at], row.name.key)
  }
}

// The rows have the register's people, once each, with the same shares, and nobody else.
pub spec fn agree(register: Register, rows: [Row]) -> Bool {
  match_once_each(register, rows) and every key, _ in register.holders { lists(rows, key) }
}

fn row_differences(register: Register, row: Row) -> List<Difference> {
  claim result.is_empty() == matches(register, row)

  holder = register.holders.get(row.name.key) else return [:extra(row.name.text)]
  share_difference(holder, :usufruct, row.usufruct)
    + share_difference(holder, :bare_ownership, row.bare_ownership)
}

fn share_difference(holder: Holder, right: Right, theirs: Fraction) -> List<Difference> {
  ours = holder.holding(right).share
  if ours == theirs { [] } else { [:share(holder.name, right, ours, theirs)] }
}

fn missing_from(register: Register, keys: Set<Text>) -> List<Difference> {
  claim result.is_empty() == every key, _ in register.holders { keys.has(key) }

  register.holders.filter_map((key, holder) => if keys.has(key) {
    none
  } else {
    Difference.missing(holder.name)
  })
}

pub fn differences(register: Register, rows: [Row]) -> List<Difference> {
  claim result.is_empty() == agree(register, rows)

  var found = List<Difference>(), seen = Set<Text>()
  for at, row in rows {
    invariant every key: Text { seen.has(key) == lists(rows[..at], key) }
    invariant found.is_empty() == match_once_each(register, rows[..at])

    if not seen.add(row.name.key) { found.push(:repeated(row.name.text)) }
    found.append(row_differences(register, row))
  }

  found + missing_from(register, seen)
}

// Nobody's share of either right differs, and nobody is in only one of the registers.
pub spec fn have_same_shares(ours: Register, theirs: Register) -> Bool {
  every key: Text {
    ours.holders.has(key) == theirs.holders.has(key)
      and every right: Right { ours.held(key, right) == theirs.held(key, right) }
  }
}

pub fn rows_of(register: Register) -> List<Row> {
  claim every ours: Register {
    if agree(ours, result) { have_same_shares(ours, register) }
  }

  register.holders.map((key, holder) => Row {
    name: Name { text: holder.name, key },
    usufruct: holder.usufruct.share,
    bare_ownership: holder.bare_ownership.share,
  })
}
