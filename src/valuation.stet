// Values each split by its usufructuaries' ages, and adds up each person's part.
part proofs/valuation

import big { Nat }
import ./ages { Years }
import ./fraction { Fraction }
import ./ownership {
  Ownership, Split, Stake, all_bare_only, all_burdened, all_full, all_usufruct_only,
}
import ./ratio { Ratio, minus, plus, same, times, whole }
import ./sums

// The tax scale for life usufructs, in article 669 of the CGI.
pub table percent(age: Years) -> u8 {
  0..=20   => 90
  21..=30  => 80
  31..=40  => 70
  41..=50  => 60
  51..=60  => 50
  61..=70  => 40
  71..=80  => 30
  81..=90  => 20
  91..=130 => 10
}

pub data UsufructOnly { place: Size, share: Fraction, age: Years, value: Fraction }
pub data BareOnly { place: Size, proportion: Fraction, value: Fraction }

pub data ValuedSplit {
  line: Int,
  burdened: Fraction,  // All of its usufruct only, which is as much as all of its bare only.
  usufructs: List<UsufructOnly>,
  left: Fraction,
  bare: List<BareOnly>,
}

// A person's values above 0, with full ownership first, and their sum.
pub data Part { values: List<Fraction>, total: Fraction }

fn Part.new(full: Fraction) -> Part {
  Part { values: if full.is_zero() { [] } else { [full] }, total: full }
}

fn Part.add(edit self, value: Fraction) {
  @values.push(value)
  @total = @total.add(value)
}

pub spec fn all_parts(parts: [Part]) -> Ratio { sums.sum(parts, part => part.total.value()) }

pub type Valuation { pub readonly splits: List<ValuedSplit>, pub readonly parts: List<Part> }
  claim same(all_parts(@parts), whole(1))

fn usufruct_of(stake: Stake, ages: [Years?]) -> UsufructOnly {
  age = ages[stake.place] else panic("a missing age has been reported already")
  rate = Fraction(Nat.from_u64(percent(age)), Nat.from_u64(100))
  share = stake.usufruct_only
  UsufructOnly { place: stake.place, share, age, value: share.mul(rate) }
}

spec fn is_in_proportion(bare: BareOnly, stake: Stake, burdened: Fraction, left: Fraction) -> Bool {
  same(stake.bare_only.value(), times(bare.proportion.value(), burdened.value()))
    and same(bare.value.value(), times(bare.proportion.value(), left.value()))
}

fn bare_of(stake: Stake, burdened: Fraction, left: Fraction) -> BareOnly {
  claim is_in_proportion(result, stake, burdened, left)

  proportion = stake.bare_only.div(burdened) else panic("a split has some usufruct only")
  BareOnly { place: stake.place, proportion, value: proportion.mul(left) }
}

fn valued(split: Split, ages: [Years?]) -> ValuedSplit {
  claim same(worth(result), all_usufruct_only(split.stakes))

  users = split.stakes.filter(stake => not stake.usufruct_only.is_zero())
  owners = split.stakes.filter(stake => not stake.bare_only.is_zero())
  burdened = fraction.sum(users.map(stake => stake.usufruct_only))
  usufructs = users.map(stake => usufruct_of(stake, ages))
  taken = fraction.sum(usufructs.map(usufruct => usufruct.value))
  left = burdened.sub(taken) else panic("no rate is above 100%")
  bare = owners.map(stake => bare_of(stake, burdened, left))
  proof {
    both_sides_total(split, burdened)
    sums.equal_terms(
      usufructs,
      usufruct => usufruct.value.value(),
      usufructs.map(usufruct => usufruct.value),
      term => term.value(),
    )
    left_is_shared_out(owners, bare, burdened, left)
    rest_makes_up(
      usufruct_values(usufructs),
      taken.value(),
      bare_values(bare),
      left.value(),
      burdened.value(),
    )
    ratio.same_is_transitive(
      plus(usufruct_values(usufructs), bare_values(bare)),
      burdened.value(),
      all_usufruct_only(split.stakes),
    )
  }

  ValuedSplit { line: split.line, burdened, usufructs, left, bare }
}

fn credit(edit parts: List<Part>, place: Size, value: Fraction) {
  claim parts.size == old parts.size
  claim same(all_parts(parts), plus(all_parts(old parts), value.value()))

  parts[place].add(value)
  proof sums.one_term_grows(old parts, parts, part => part.total.value(), place, value.value())
}

fn share_out(edit parts: List<Part>, split: ValuedSplit) {
  claim parts.size == old parts.size
  claim same(all_parts(parts), plus(all_parts(old parts), worth(split)))

  spec start = all_parts(parts)
  for at, usufruct in split.usufructs {
    invariant same(all_parts(parts), plus(start, usufruct_values(split.usufructs[..at])))

    credit(edit parts, usufruct.place, usufruct.value)
  }

  spec middle = all_parts(parts)
  for at, bare in split.bare {
    invariant same(all_parts(parts), plus(middle, bare_values(split.bare[..at])))

    spec before = all_parts(parts)
    credit(edit parts, bare.place, bare.value)
    proof ratio.gains_add_up(
      middle,
      before,
      all_parts(parts),
      bare_values(split.bare[..at]),
      bare.value.value(),
    )
  }
}

// The ages and the parts are in the first table's order.
pub fn Valuation.new(ownership: Ownership, ages: [Years?]) -> Valuation {
  claim result.parts.size == ownership.stakes.size

  splits = ownership.splits.map(split => valued(split, ages))
  var parts = ownership.stakes.map(stake => Part(stake.full))
  proof sums.equal_terms(
    parts,
    part => part.total.value(),
    ownership.stakes,
    stake => stake.full.value(),
  )
  spec full = all_full(ownership.stakes)
  for at, split in splits {
    invariant same(all_parts(parts), plus(full, all_burdened(ownership.splits[..at])))

    spec before = all_parts(parts)
    share_out(edit parts, split)
    proof {
      burdened = all_usufruct_only(ownership.splits[at].stakes)
      ratio.plus_keeps_same(before, before, worth(split), burdened)
      ratio.same_is_transitive(all_parts(parts), plus(before, worth(split)), plus(before, burdened))
      ratio.gains_add_up(
        full,
        before,
        all_parts(parts),
        all_burdened(ownership.splits[..at]),
        burdened,
      )
    }
  }

  Valuation { splits, parts }
}
