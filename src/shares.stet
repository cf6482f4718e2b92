// Works out each person's shares from a parsed file.
part proofs/shares

import ./faults { Problem, is_acceptable, is_balanced, is_balanced_throughout, stated_sum }
import ./fraction { Fraction }
import ./lookalikes { names }
import ./notation { Entry, Group, Recipient, Right }
import ./ratio { Ratio, minus, plus, same, times, whole }
import ./register { Branch, Chain, Register, Step }

pub data Refusal { problems: List<Problem> }

// What the shorthand means: the part of one right that a recipient passes on to one person.
spec fn due(recipient: Recipient, key: Text, right: Right) -> Ratio {
  match recipient {
    :holder(name, _) => whole(if name.key == key { 1 } else { 0 })
    :split(usufruct, bare, _) => if right is :usufruct {
      due(usufruct, key, right)
    } else {
      due(bare, key, right)
    }
    :group(group) => due_from(group, group.entries.size, key, right)
  }
}

// What's due through the first `count` entries of a group.
spec fn due_from(group: Group, count: Int, key: Text, right: Right) -> Ratio {
  if count <= 0 or count > group.entries.size { return whole(0) }
  entry = group.entries[count - 1]
  plus(
    due_from(group, count - 1, key, right),
    times(portion_of(group, entry), due(entry.recipient, key, right)),
  )
}

pub spec fn portion_of(group: Group, entry: Entry) -> Ratio {
  require group.entries.size > 0

  match entry.portion {
    :stated(fraction) => fraction.value()
    :remainder(_) => minus(whole(1), stated_sum(group.entries))
    :equal => Ratio { top: 1, bottom: group.entries.size }
  }
}

// Returns what's left of a group after its stated fractions.
pub fn remainder_of(group: Group) -> Fraction {
  proved require is_balanced(group), group.entries.any(entry => entry.portion is :remainder(_))
  claim same(result.value(), minus(whole(1), stated_sum(group.entries)))

  stated = faults.stated_total(group.entries)
  stated.rest() else panic("a group that gives out too much has been refused already")
}

fn step_to(group: Group, entry: Entry) -> Step {
  require group.entries.size > 0
  proved require is_balanced(group), group.entries.has(entry)
  claim same(result.fraction.value(), portion_of(group, entry))

  match entry.portion {
    :stated(fraction) => Step { fraction, origin: :stated }
    :remainder(_) => Step { fraction: remainder_of(group), origin: :remainder }
    :equal => Step { fraction: Fraction.one_in(group.entries.size), origin: :equal }
  }
}

pub fn chain_to(chain: Chain, group: Group, entry: Entry) -> Chain {
  require group.entries.size > 0
  proved require is_balanced(group), group.entries.has(entry)
  claim same(result.share.value(), times(chain.share.value(), portion_of(group, entry)))

  step = step_to(group, entry)
  longer = chain.then(step)
  spec share = chain.share.value()
  proof ratio.times_keeps_same(share, share, step.fraction.value(), portion_of(group, entry))
  longer
}

spec fn gained(before: Register, after: Register, key: Text, right: Right, gift: Ratio) -> Bool {
  same(after.held(key, right), plus(before.held(key, right), gift))
}

spec fn changed_only(before: Register, after: Register, right: Right) -> Bool {
  every key: Text {
    every other: Right {
      other == right or after.held(key, other) == before.held(key, other)
    }
  }
}

// Gives out the chain's share of one right.
pub fn distribute(edit register: Register, recipient: Recipient, right: Right, take chain: Chain) {
  proved require is_balanced_throughout(recipient)
  claim changed_only(old register, register, right)
  claim every key, _ in register.holders {
    (old register).holders.has(key) or names(recipient, key)
  }

  claim register.given_out(right.other()) == (old register).given_out(right.other())
  claim same(register.given_out(right), plus((old register).given_out(right), chain.share.value()))
  claim every key: Text {
    gained(
      old register,
      register,
      key,
      right,
      times(chain.share.value(), due(recipient, key, right)),
    )
  }

  spec share = chain.share.value()
  match recipient {
    :holder(name, line) => register.credit(name, right, Branch { line, chain })
    :split(usufruct, bare, _) => match right {
      :usufruct => distribute(edit register, usufruct, right, chain)
      :bare_ownership => distribute(edit register, bare, right, chain)
    }
    :group(group) => {
      for at, entry in group.entries {
        // The holders together have gained just the portions of the entries so far.
        invariant same(
          register.given_out(right),
          plus((old register).given_out(right), times(share, portions_of(group, at))),
        )

        // Each person has gained just what the entries so far owe them.
        invariant every key: Text {
          gained(old register, register, key, right, times(share, due_from(group, at, key, right)))
        }

        longer = chain_to(chain, group, entry)
        spec before = register
        spec part = longer.share.value()
        distribute(edit register, entry.recipient, right, longer)
        prove every key: Text {
          gained(
            old register,
            register,
            key,
            right,
            times(share, due_from(group, at + 1, key, right)),
          )
        } by {
          start = (old register).held(key, right)
          (middle, end) = (before.held(key, right), register.held(key, right))
          (portion, gift) = (portion_of(group, entry), due(entry.recipient, key, right))
          earlier = due_from(group, at, key, right)
          ratio.parts_multiply(middle, end, part, share, portion, gift)
          ratio.gifts_add_up(start, middle, end, share, earlier, times(portion, gift))
        }

        // The same reasoning gives the holders' total.
        proof {
          start = (old register).given_out(right)
          (middle, end) = (before.given_out(right), register.given_out(right))
          (earlier, portion) = (portions_of(group, at), portion_of(group, entry))
          ratio.gifts_add_up(start, middle, end, share, earlier, portion)
        }
      }

      proof portions_total_one(group)
    }
  }
}

// Each person has just what the file gives them of each right, and each right totals one.
pub spec fn resolves_to(file: Recipient, register: Register) -> Bool {
  every right: Right {
    same(register.given_out(right), whole(1))
      and every key: Text { same(register.held(key, right), due(file, key, right)) }
  }
}

pub fn resolve(file: Recipient) -> Register {
  claim fails == not is_acceptable(file)
  claim if fails Refusal(refusal) { refusal.problems == faults.problems(file) }
  claim if succeeds { resolves_to(file, result) }
  claim if succeeds {
    every key, _ in result.holders { names(file, key) }
  }

  claim never panics except [fraction.divide_exactly, "deep recursion"]

  problems = faults.problems(file)
  if not problems.is_empty() { fail Refusal { problems } }

  var register = Register()
  distribute(edit register, file, :usufruct, Chain())
  distribute(edit register, file, :bare_ownership, Chain())
  register
}
