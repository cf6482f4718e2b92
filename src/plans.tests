// Valid files for tests to draw, and an exact model of what each one means.
import big { Nat }
import ./exact { Exact }
import ./notation { Right }

// There are few people, so that one is often named twice.
pub table Person | spelling: Str       | shown: Str         | number: Size {
  lea            | "Léa d’Arc"         | "Léa d’Arc"        | 0
  lea_again      | "LE\u{301}A  D'ARC" | "LE\u{301}A D'ARC" | 0
  marc           | "Marc"              | "Marc"             | 1
  odile          | "Odile"             | "Odile"            | 2
  other_lea      | "Léah d'Arc"        | "Léah d'Arc"       | 3
}

// An entry takes its weight over its group's total weight. A huge one is far beyond a float.
pub type Weight = small(u8) | huge(u64)
pub data Part { weight: Weight, plan: Plan }

// Every plan is a valid file.
pub type Plan =
  | person(Person)
  | equal(first: Plan, others: List<Plan>)
  | stated(first: Part, others: List<Part>)
  | remainder(before: List<Part>, taker: Part, after: List<Part>)
  | split(usufruct: Plan, bare_ownership: Plan)

fn Weight.number(self) -> Nat {
  match self {
    :small(n) => Nat.from_u64(n)
    :huge(n) => Nat.from_u64(n).shl(70).add(Nat.from_u64(1))
  }
}

// Returns each part's fraction of its group. If no part has any weight, the first takes it all.
fn fractions(parts: [Part]) -> List<Exact> {
  var total = Nat.zero()
  for part in parts { total = total.add(part.weight.number()) }
  if total.is_zero() {
    return List.filled_by(parts.size, at => Exact.whole(if at == 0 { 1 } else { 0 }))
  }

  parts.map(part => Exact { top: part.weight.number(), bottom: total })
}

// Each name ends a line. The fractions aren't reduced.
pub fn written(plan: Plan, is_in_split: Bool = false) -> Text {
  match plan {
    :person(person) => "{person.spelling}\n"
    :equal(first, others) =>
      "({([first] + others).map(member => written(member, is_in_split)).join("; ")})"
    :stated(first, others) => written_parts([first] + others, none, is_in_split)
    :remainder(before, taker, after) =>
      written_parts(before + [taker] + after, before.size, is_in_split)

    // A split can't be inside another, so there it's written as two halves.
    :split(a, b) if is_in_split => written(:equal(a, [b]), true)
    :split(a, b) => "\{US {written(a, true)}; NP {written(b, true)}}"
  }
}

fn written_parts(parts: [Part], remainder_at: Int?, is_in_split: Bool) -> Text {
  var entries = List<Text>()
  for at, fraction in fractions(parts) {
    portion = if remainder_at == at { "reste" } else { "{fraction.top}/{fraction.bottom}" }
    entries.push("{portion} {written(parts[at].plan, is_in_split)}")
  }

  "({entries.join("; ")})"
}

// The outermost group needs no parentheses.
pub fn file_text(plan: Plan) -> Text {
  text = written(plan)
  text.strip_prefix("(")?.strip_suffix(")") else text
}

// One line of the file. Its share is none if it's on the other side of a split.
pub data Mention { person: Person, share: Exact? }

// The model works from the leaves up, where both readers work from the top down.
pub fn mentions(plan: Plan, right: Right, is_in_split: Bool = false) -> List<Mention> {
  match plan {
    :person(person) => [Mention { person, share: Exact.whole(1) }]
    :equal(first, others) => {
      parts = ([first] + others).map(member => Part { weight: :small(1), plan: member })
      mentions_in_parts(parts, right, is_in_split)
    }
    :stated(first, others) => mentions_in_parts([first] + others, right, is_in_split)
    :remainder(before, taker, after) =>
      mentions_in_parts(before + [taker] + after, right, is_in_split)
    :split(a, b) if is_in_split => mentions(:equal(a, [b]), right, true)
    :split(a, b) => {
      (users, owners) = (mentions(a, right, true), mentions(b, right, true))
      if right is :usufruct { users + left_out(owners) } else { left_out(users) + owners }
    }
  }
}

fn left_out(named: [Mention]) -> List<Mention> {
  named.map(mention => Mention { person: mention.person, share: none })
}

fn mentions_in_parts(parts: [Part], right: Right, is_in_split: Bool) -> List<Mention> {
  var all = List<Mention>()
  for at, fraction in fractions(parts) {
    for inner in mentions(parts[at].plan, right, is_in_split) {
      all.push(Mention {
        person: inner.person,
        share: inner.share.map(share => share.times(fraction)),
      })
    }
  }

  all
}

pub fn share_of(plan: Plan, who: Person, right: Right) -> Exact {
  theirs = mentions(plan, right).filter(mention => mention.person.number == who.number)
  exact.sum(theirs.filter_map(mention => mention.share))
}

// Holders of usufruct come first, and each person is under the first spelling that's met.
pub fn holders(plan: Plan) -> List<Person> {
  var found = List<Person>()
  for mention in mentions(plan, :usufruct) + mentions(plan, :bare_ownership) {
    is_new = not found.any(person => person.number == mention.person.number)
    if mention.share is not none and is_new { found.push(mention.person) }
  }

  found
}

// Each holder's name, usufruct and bare ownership.
pub fn rows(plan: Plan) -> List<Text> {
  holders(plan).map(
    who => "{who.shown} | {share_of(plan, who, :usufruct)} | {share_of(plan, who, :bare_ownership)}"
  )
}

pub data Remainder { line: Int, share: Exact }

// A group's own remainder is listed before those of the groups inside it.
pub fn remainders(plan: Plan, first_line: Int = 1) -> List<Remainder> {
  var found = List<Remainder>(), line = first_line
  if plan is :remainder(before, taker, after) {
    found.push(Remainder {
      line: line + before.sum(part => line_count(part.plan)),
      share: fractions(before + [taker] + after)[before.size],
    })
  }

  for member in members(plan) {
    found.append(remainders(member, line))
    line += line_count(member)
  }

  found
}

// A person outside braces, or a whole split, with the share that reaches it.
pub data Leaf { line: Int, share: Exact, plan: Plan }

pub fn leaves(plan: Plan, first_line: Int = 1) -> List<Leaf> {
  parts: List<Part> = match plan {
    :person(_) | :split(_, _) => return [Leaf { line: first_line, share: Exact.whole(1), plan }]
    :equal(_, _) => members(plan).map(member => Part { weight: :small(1), plan: member })
    :stated(first, others) => [first] + others
    :remainder(before, taker, after) => before + [taker] + after
  }

  var found = List<Leaf>(), line = first_line
  for at, fraction in fractions(parts) {
    for leaf in leaves(parts[at].plan, line) {
      found.push(Leaf { ..leaf, share: leaf.share.times(fraction) })
    }

    line += line_count(parts[at].plan)
  }

  found
}

fn line_count(plan: Plan) -> Int { mentions(plan, :usufruct).size }

fn members(plan: Plan) -> List<Plan> {
  match plan {
    :person(_) => []
    :equal(first, others) => [first] + others
    :stated(first, others) => ([first] + others).map(part => part.plan)
    :remainder(before, taker, after) => (before + [taker] + after).map(part => part.plan)
    :split(a, b) => [a, b]
  }
}
