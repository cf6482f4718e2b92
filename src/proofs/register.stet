// How the sum of all the holders' shares follows a change to one of them.
part of register

// Somebody who isn't in the list yet has nothing.
spec fn share_at(holders: [Holder], at: Int, right: Right) -> Ratio {
  if 0 <= at < holders.size { holders[at].holding(right).share.value() } else { whole(0) }
}

proof fn sum_ignores_the_rest(before: [Holder], after: [Holder], right: Right) {
  require before.size <= after.size
  require every at in 0..after.size { share_at(after, at, right) == share_at(before, at, right) }
  claim sum_of_holders(after, right) == sum_of_holders(before, right)

  if after.size > 0 {
    last = after.size - 1
    prove share_at(after, last, right) == share_at(before, last, right)
    sum_ignores_the_rest(before[..min(before.size, last)], after[..last], right)
  }
}

proof fn sum_follows_one_gift(
  before: [Holder],
  after: [Holder],
  place: Int,
  right: Right,
  gift: Ratio,
) {
  require 0 <= place < after.size, after.size == max(before.size, place + 1), place <= before.size
  require same(share_at(after, place, right), plus(share_at(before, place, right), gift))
  require every at in 0..after.size {
    at == place or share_at(after, at, right) == share_at(before, at, right)
  }

  claim same(sum_of_holders(after, right), plus(sum_of_holders(before, right), gift))

  last = after.size - 1
  (had, has) = (sum_of_holders(before[..last], right), sum_of_holders(after[..last], right))
  prove sum_of_holders(before, right) == plus(had, share_at(before, last, right))
  prove sum_of_holders(after, right) == plus(has, share_at(after, last, right))
  if place == last {
    sum_ignores_the_rest(before[..last], after[..last], right)
  } else {
    sum_follows_one_gift(before[..last], after[..last], place, right, gift)
    prove share_at(after, last, right) == share_at(before, last, right)
  }
}

pub proof fn given_out_is_a_sum(register: Register, right: Right, term: fn(Holder) -> Ratio) {
  require every _, holder in register.holders {
    term(holder) == holder.holding(right).share.value()
  }

  claim register.given_out(right) == sums.sum(register.holders.values(), term)

  holders = register.holders.values()
  prove every count in 0..=holders.size {
    sum_of_holders(holders[..count], right) == sums.sum(holders[..count], term)
  }
}
