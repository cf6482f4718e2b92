// Why a split's values add up to just the part of it that isn't owned in full.
part of valuation

spec fn usufruct_values(usufructs: [UsufructOnly]) -> Ratio {
  sums.sum(usufructs, usufruct => usufruct.value.value())
}

spec fn bare_values(owners: [BareOnly]) -> Ratio { sums.sum(owners, bare => bare.value.value()) }

spec fn worth(split: ValuedSplit) -> Ratio {
  plus(usufruct_values(split.usufructs), bare_values(split.bare))
}

proof fn both_sides_total(split: Split, burdened: Fraction) {
  require same(
    burdened.value(),
    fraction.total(
      split.stakes
        .filter(stake => not stake.usufruct_only.is_zero())
        .map(stake => stake.usufruct_only)
    ),
  )
  claim same(burdened.value(), all_usufruct_only(split.stakes))
  claim same(
    burdened.value(),
    all_bare_only(split.stakes.filter(stake => not stake.bare_only.is_zero())),
  )

  users = split.stakes.filter(stake => not stake.usufruct_only.is_zero())
  owners = split.stakes.filter(stake => not stake.bare_only.is_zero())
  sums.equal_terms(
    users,
    stake => stake.usufruct_only.value(),
    users.map(stake => stake.usufruct_only),
    term => term.value(),
  )
  sums.filtered_terms(
    split.stakes,
    stake => not stake.usufruct_only.is_zero(),
    stake => stake.usufruct_only.value(),
  )
  sums.filtered_terms(
    split.stakes,
    stake => not stake.bare_only.is_zero(),
    stake => stake.bare_only.value(),
  )
  ratio.same_is_transitive(
    burdened.value(),
    all_usufruct_only(users),
    all_usufruct_only(split.stakes),
  )
  ratio.same_is_transitive(burdened.value(), all_bare_only(split.stakes), all_bare_only(owners))
}

// The proportions total one, unless there's nothing to share.
proof fn left_is_shared_out(owners: [Stake], bare: [BareOnly], burdened: Fraction, left: Fraction) {
  require owners.size == bare.size,
    every at, owner in owners { is_in_proportion(bare[at], owner, burdened, left) }
  require same(burdened.value(), all_bare_only(owners)), left.is_zero() or not burdened.is_zero()
  claim same(bare_values(bare), left.value())

  proportions = sums.sum(bare, item => item.proportion.value())
  sums.scaled_terms(
    bare,
    item => item.proportion.value(),
    owners,
    stake => stake.bare_only.value(),
    burdened.value(),
  )
  sums.scaled_terms(
    bare,
    item => item.proportion.value(),
    bare,
    item => item.value.value(),
    left.value(),
  )
  ratio.same_is_transitive(
    burdened.value(),
    all_bare_only(owners),
    times(proportions, burdened.value()),
  )
  prove left.is_zero() or same(proportions, whole(1))
  ratio.same_is_transitive(bare_values(bare), times(proportions, left.value()), left.value())
}

proof fn rest_makes_up(usufructs: Ratio, taken: Ratio, bare: Ratio, left: Ratio, burdened: Ratio) {
  require same(taken, usufructs), same(bare, left), same(left, minus(burdened, taken))
  claim same(plus(usufructs, bare), burdened)

  ratio.plus_keeps_same(usufructs, taken, bare, left)
  ratio.same_is_transitive(plus(usufructs, bare), plus(taken, left), burdened)
}
