// Why a lot has as much usufruct only as bare only.
part of ownership

proof fn lot_is_shared_out(lot: Lot, stakes: [Stake]) {
  require are_accounted_for(stakes, lot.register)
  claim same(plus(all_full(stakes), all_usufruct_only(stakes)), lot.register.given_out(:usufruct))
  claim same(all_usufruct_only(stakes), all_bare_only(stakes))

  // The prover only matches these closures with the one in `given_out` if each captures its right.
  (usufruct, bare) = (Right.usufruct, Right.bare_ownership)
  holders = lot.register.holders.values()
  sums.halved_terms(
    holders,
    holder => share_of(holder, usufruct),
    stakes,
    stake => stake.full.value(),
    stake => stake.usufruct_only.value(),
  )
  sums.halved_terms(
    holders,
    holder => share_of(holder, bare),
    stakes,
    stake => stake.full.value(),
    stake => stake.bare_only.value(),
  )
  ratio.rests_are_equal(
    all_full(stakes),
    all_usufruct_only(stakes),
    all_bare_only(stakes),
    lot.register.given_out(usufruct),
    lot.register.given_out(bare),
  )
}
