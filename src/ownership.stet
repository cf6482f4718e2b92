// Tells full ownership apart from usufruct only and bare only.
part proofs/ownership

import ./fraction { Fraction, total }
import ./lots { Lot, combined_share }
import ./notation { Right }
import ./ratio { Ratio, plus, same, whole }
import ./reader { Reading }
import ./register { Holder, Register, share_of }
import ./sums

// What one person has in a split, or in all. `place` is their row in the first table.
pub data Stake { place: Size, full: Fraction, usufruct_only: Fraction, bare_only: Fraction }

// The stake is just the holder's two shares, told apart.
pub spec fn accounts_for(stake: Stake, holder: Holder) -> Bool {
  same(plus(stake.full.value(), stake.usufruct_only.value()), holder.usufruct.share.value())
    and same(plus(stake.full.value(), stake.bare_only.value()), holder.bare_ownership.share.value())
}

pub spec fn are_accounted_for(stakes: [Stake], register: Register) -> Bool {
  stakes.size == register.holders.size
    and every at, holder in register.holders.values() { accounts_for(stakes[at], holder) }
}

pub spec fn all_full(stakes: [Stake]) -> Ratio { sums.sum(stakes, stake => stake.full.value()) }

pub spec fn all_usufruct_only(stakes: [Stake]) -> Ratio {
  sums.sum(stakes, stake => stake.usufruct_only.value())
}

pub spec fn all_bare_only(stakes: [Stake]) -> Ratio {
  sums.sum(stakes, stake => stake.bare_only.value())
}

fn Stake.new(place: Size, holder: Holder, full: Fraction) -> Stake {
  claim result.place == place and result.full == full and accounts_for(result, holder)

  Stake {
    place,
    full,
    usufruct_only: holder.usufruct.share.sub(full)
      else panic("nobody owns more in full than their usufruct"),
    bare_only: holder.bare_ownership.share.sub(full)
      else panic("nobody owns more in full than their bare ownership"),
  }
}

pub type Split { pub readonly line: Int, pub readonly stakes: List<Stake> }
  claim same(all_usufruct_only(@stakes), all_bare_only(@stakes))

pub spec fn all_burdened(splits: [Split]) -> Ratio {
  sums.sum(splits, split => all_usufruct_only(split.stakes))
}

pub type Ownership {
  pub readonly stakes: List<Stake>,  // Each holder's total, in the first table's order.
  pub readonly splits: List<Split>,  // Those where somebody has usufruct only, in the file's order.
}
  claim same(plus(all_full(@stakes), all_burdened(@splits)), whole(1))

// Somebody outside braces has the same share of both rights, so all of it is full ownership.
fn stakes_in(lot: Lot, holders: Map<Text, Holder>) -> List<Stake> {
  claim are_accounted_for(result, lot.register)

  lot.register.holders.map(
    (key, holder) => Stake(
      holders.position(key) else panic("the first table has everybody whom the file names"),
      holder,
      holder.usufruct.share.min(holder.bare_ownership.share),
    )
  )
}

fn add_full(edit in_full: List<Fraction>, stakes: [Stake]) {
  claim in_full.size == old in_full.size
  claim same(total(in_full), plus(total(old in_full), all_full(stakes)))

  for at, stake in stakes {
    invariant same(total(in_full), plus(total(old in_full), all_full(stakes[..at])))

    spec before = in_full
    in_full[stake.place] = in_full[stake.place].add(stake.full)
    proof {
      gift = stake.full.value()
      sums.one_term_grows(before, in_full, term => term.value(), stake.place, gift)
      ratio.gains_add_up(
        total(old in_full),
        total(before),
        total(in_full),
        all_full(stakes[..at]),
        gift,
      )
    }
  }
}

pub fn Ownership.new(reading: Reading) -> Ownership {
  claim are_accounted_for(result.stakes, reading.register)

  holders = reading.register.holders
  all_lots = lots.cut(reading.file)
  var in_full = List.filled(holders.size, Fraction.zero()), splits = List<Split>()
  proof sums.zero_terms(in_full, term => term.value())
  for at, lot in all_lots {
    invariant same(plus(total(in_full), all_burdened(splits)), combined_share(all_lots[..at]))

    stakes = stakes_in(lot, holders)
    proof lot_is_shared_out(lot, stakes)
    spec had = total(in_full)
    spec burdened = all_burdened(splits)
    spec full = all_full(stakes)
    spec rest = all_usufruct_only(stakes)
    add_full(edit in_full, stakes)
    if stakes.any(stake => not stake.usufruct_only.is_zero()) {
      splits.push(Split { line: lot.line, stakes })
    } else {
      proof sums.zero_terms(stakes, stake => stake.usufruct_only.value())
    }

    proof ratio.both_grow(
      had,
      burdened,
      combined_share(all_lots[..at]),
      full,
      rest,
      lot.register.given_out(:usufruct),
      total(in_full),
      all_burdened(splits),
    )
  }

  stakes = List.filled_by(holders.size, at => Stake(at, holders.value_at(at), in_full[at]))
  proof sums.equal_terms(in_full, term => term.value(), stakes, stake => stake.full.value())
  proof ratio.same_is_transitive(
    plus(total(in_full), all_burdened(splits)),
    combined_share(all_lots),
    whole(1),
  )
  Ownership { stakes, splits }
}
