// A slow, exact model of a sale, written from the ticket's words.
import ./exact { Exact }
import ./plans { Person, Plan }

pub data Held { full: Exact, usufruct_only: Exact, bare_only: Exact }

fn held_in(split: plans.Leaf, who: Person) -> Held {
  usufruct = plans.share_of(split.plan, who, :usufruct).times(split.share)
  bare = plans.share_of(split.plan, who, :bare_ownership).times(split.share)
  nothing = Exact.whole(0)
  if usufruct.is_above(bare) {
    Held { full: bare, usufruct_only: usufruct.minus(bare), bare_only: nothing }
  } else {
    Held { full: usufruct, usufruct_only: nothing, bare_only: bare.minus(usufruct) }
  }
}

fn splits(plan: Plan) -> List<plans.Leaf> {
  plans.leaves(plan).filter(leaf => leaf.plan is :split(_, _))
}

// The model adds up each column, where the program subtracts from the first table.
pub fn total_held(plan: Plan, who: Person) -> Held {
  outside =
    plans.leaves(plan).filter(leaf => leaf.plan is :person(person) and person.number == who.number)
  inside = splits(plan).map(split => held_in(split, who))
  Held {
    full: exact.sum(outside.map(leaf => leaf.share) + inside.map(held => held.full)),
    usufruct_only: exact.sum(inside.map(held => held.usufruct_only)),
    bare_only: exact.sum(inside.map(held => held.bare_only)),
  }
}
