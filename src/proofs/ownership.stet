// Why a lot has as much usufruct only as bare only.
part of ownership

proof fn lot_is_shared_out(lot: Lot, stakes: [Stake]) {
  require are_accounted_for(stakes, lot.register)
  claim same(plus(all_full(stakes), all_usufruct_only(stakes)), lot.register.given_out(:usufruct))
  claim same(all_usufruct_only(stakes), all_bare_only(stakes))

  holders = lot.register.holders.values()
  register.given_out_is_a_sum(lot.register, :usufruct, holder => holder.usufruct.share.value())
  register.given_out_is_a_sum(
    lot.register,
    :bare_ownership,
    holder => holder.bare_ownership.share.value(),
  )
  sums.halved_terms(
    holders,
    holder => holder.usufruct.share.value(),
    stakes,
    stake => stake.full.value(),
    stake => stake.usufruct_only.value(),
  )
  sums.halved_terms(
    holders,
    holder => holder.bare_ownership.share.value(),
    stakes,
    stake => stake.full.value(),
    stake => stake.bare_only.value(),
  )
  (usufruct, bare) = (lot.register.given_out(:usufruct), lot.register.given_out(:bare_ownership))
  ratio.rests_are_equal(
    all_full(stakes),
    all_usufruct_only(stakes),
    all_bare_only(stakes),
    usufruct,
    bare,
  )
}
