// Values each split by its usufructuaries' ages, and adds up each person's part.
import big { Nat }
import ./ages { Years }
import ./fraction { Fraction }
import ./ownership { Ownership, Split, Stake }

// The tax scale for life usufructs, in article 669 of the CGI.
pub table percent(age: Years) -> u8 {
  0..=20   => 90
  21..=30  => 80
  31..=40  => 70
  41..=50  => 60
  51..=60  => 50
  61..=70  => 40
  71..=80  => 30
  81..=90  => 20
  91..=130 => 10
}

pub data UsufructOnly { place: Size, share: Fraction, age: Years, value: Fraction }
pub data BareOnly { place: Size, proportion: Fraction, value: Fraction }

pub data ValuedSplit {
  line: Int,
  burdened: Fraction,  // All of its usufruct only, which is as much as all of its bare only.
  usufructs: List<UsufructOnly>,
  left: Fraction,
  bare: List<BareOnly>,
}

// A person's values above 0, with full ownership first, and their sum.
pub data Part { values: List<Fraction>, total: Fraction }

fn Part.new(full: Fraction) -> Part {
  Part { values: if full.is_zero() { [] } else { [full] }, total: full }
}

fn Part.add(edit self, value: Fraction) {
  @values.push(value)
  @total = @total.add(value)
}

pub data Valuation { splits: List<ValuedSplit>, parts: List<Part> }

fn usufruct_of(stake: Stake, ages: [Years?]) -> UsufructOnly {
  age = ages[stake.place] else panic("a missing age has been reported already")
  rate = Fraction(Nat.from_u64(percent(age)), Nat.from_u64(100))
  share = stake.usufruct_only
  UsufructOnly { place: stake.place, share, age, value: share.mul(rate) }
}

fn bare_of(stake: Stake, burdened: Fraction, left: Fraction) -> BareOnly {
  proportion = stake.bare_only.div(burdened) else panic("a split has some usufruct only")
  BareOnly { place: stake.place, proportion, value: proportion.mul(left) }
}

fn valued(split: Split, ages: [Years?]) -> ValuedSplit {
  users = split.stakes.filter(stake => not stake.usufruct_only.is_zero())
  owners = split.stakes.filter(stake => not stake.bare_only.is_zero())
  burdened = fraction.sum(users, stake => stake.usufruct_only)
  usufructs = users.map(stake => usufruct_of(stake, ages))
  taken = fraction.sum(usufructs, usufruct => usufruct.value)
  left = burdened.sub(taken) else panic("no rate is above 100%")
  bare = owners.map(stake => bare_of(stake, burdened, left))
  ValuedSplit { line: split.line, burdened, usufructs, left, bare }
}

// The ages and the parts are in the first table's order.
pub fn Valuation.new(ownership: Ownership, ages: [Years?]) -> Valuation {
  splits = ownership.splits.map(split => valued(split, ages))
  var parts = ownership.stakes.map(stake => Part(stake.full))
  for split in splits {
    for usufruct in split.usufructs { parts[usufruct.place].add(usufruct.value) }
    for bare in split.bare { parts[bare.place].add(bare.value) }
  }

  Valuation { splits, parts }
}
