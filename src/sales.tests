// A slow, exact model of a sale, which follows "Dividing a sale price" in README.md.
import big { Nat }
import ./exact { Exact }
import ./plans { Person, Plan }

pub data Held { full: Exact, usufruct_only: Exact, bare_only: Exact }

fn held_in(split: plans.Leaf, who: Person) -> Held {
  usufruct = plans.share_of(split.plan, who, :usufruct).times(split.share)
  bare = plans.share_of(split.plan, who, :bare_ownership).times(split.share)
  nothing = Exact.whole(0)
  if usufruct.is_above(bare) {
    Held { full: bare, usufruct_only: usufruct.minus(bare), bare_only: nothing }
  } else {
    Held { full: usufruct, usufruct_only: nothing, bare_only: bare.minus(usufruct) }
  }
}

fn splits(plan: Plan) -> List<plans.Leaf> {
  plans.leaves(plan).filter(leaf => leaf.plan is :split(_, _))
}

// The model adds up each column, where the program subtracts from the first table.
pub fn total_held(plan: Plan, who: Person) -> Held {
  outside =
    plans.leaves(plan).filter(leaf => leaf.plan is :person(person) and person.number == who.number)
  inside = splits(plan).map(split => held_in(split, who))
  Held {
    full: exact.sum(outside.map(leaf => leaf.share) + inside.map(held => held.full)),
    usufruct_only: exact.sum(inside.map(held => held.usufruct_only)),
    bare_only: exact.sum(inside.map(held => held.bare_only)),
  }
}

// Each person's age, by their number.
pub type Ages = [Age; 4]
pub type Age = Int where 0 <= it <= 130

pub fn percent(age: Age) -> Int {
  90 - 10 * [21, 31, 41, 51, 61, 71, 81, 91].count(n => age >= n)
}

// One spelling of each person.
const people: List<Person> = [:lea, :marc, :odile, :other_lea]

fn usufruct_value(split: plans.Leaf, who: Person, ages: Ages) -> Exact {
  held_in(split, who).usufruct_only.times(Exact.parse("{percent(ages[who.number])}/100"))
}

fn all_bare_only(split: plans.Leaf) -> Exact {
  exact.sum(people.map(who => held_in(split, who).bare_only))
}

fn left(split: plans.Leaf, ages: Ages) -> Exact {
  all_bare_only(split).minus(exact.sum(people.map(who => usufruct_value(split, who, ages))))
}

fn value_in(split: plans.Leaf, who: Person, ages: Ages) -> Exact {
  bare_only = held_in(split, who).bare_only
  if bare_only.is_zero() { return usufruct_value(split, who, ages) }
  left(split, ages).times(bare_only).over(all_bare_only(split))
}

fn values(plan: Plan, who: Person, ages: Ages) -> List<Exact> {
  [total_held(plan, who).full] + splits(plan).map(split => value_in(split, who, ages))
}

pub fn part(plan: Plan, who: Person, ages: Ages) -> Exact { exact.sum(values(plan, who, ages)) }

pub fn euros(cents: Nat) -> Text {
  division = cents.div_rem(Nat.from_u64(100)) else panic("100 isn't 0")
  "{division.quotient}.{"{division.remainder}".pad_start(2, '0')}"
}

// Each part's euros, and whether they were rounded up. The model ranks people, and doesn't sort
// them.
pub fn payments(cents: Nat, parts: [Exact]) -> List<(Text, Bool)> {
  price = Exact { top: cents, bottom: Nat.from_u64(1) }
  floors = parts.map(share => share.times(price).floor())
  losses = List.filled_by(parts.size, at => parts[at].times(price).minus(floors[at]))
  leftover = price.minus(exact.sum(floors))
  List.filled_by(parts.size, at => {
    ahead = losses[..at].count(loss => not losses[at].is_above(loss))
      + losses[at..].count(loss => loss.is_above(losses[at]))
    is_up = leftover.is_above(Exact.whole(u64(ahead)))
    (euros(floors[at].top.add(Nat.from_u64(if is_up { 1 } else { 0 }))), is_up)
  })
}

// The lines under "Valuation".
pub fn valuation(plan: Plan, ages: Ages) -> List<Text> {
  holders = plans.holders(plan)
  var lines = List<Text>()
  for split in splits(plan) {
    users = holders.filter(who => not held_in(split, who).usufruct_only.is_zero())
    if users.is_empty() { continue }

    lines.push("  split on line {split.line}")
    for who in users {
      (share, age) = (held_in(split, who).usufruct_only, ages[who.number])
      value = value_in(split, who, ages)
      lines.push("    {who.shown}: {share} × {percent(age)}% (age {age}) = {value}")
    }

    taken = users.map(who => " - {value_in(split, who, ages)}").join("")
    lines.push("    left: {all_bare_only(split)}{taken} = {left(split, ages)}")
    for who in holders.filter(who => not held_in(split, who).bare_only.is_zero()) {
      proportion = held_in(split, who).bare_only.over(all_bare_only(split))
      value = value_in(split, who, ages)
      lines.push("    {who.shown}: {proportion} × {left(split, ages)} = {value}")
    }
  }

  for who in holders {
    terms = values(plan, who, ages).filter(value => not value.is_zero()).map(value => "{value}")
    if terms.size > 1 {
      lines.push("  sum for {who.shown}: {terms.join(" + ")} = {part(plan, who, ages)}")
    }
  }

  lines
}
