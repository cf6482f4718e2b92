// Tells full ownership apart from usufruct only and bare only.
import ./fraction { Fraction }
import ./reader { Reading }
import ./register { Holder }
import ./shares { Lot }

// What one person has in a split, or in all. `place` is their row in the first table.
pub data Stake { place: Size, full: Fraction, usufruct_only: Fraction, bare_only: Fraction }

fn Stake.new(place: Size, holder: Holder, full: Fraction) -> Stake {
  Stake {
    place,
    full,
    usufruct_only: holder.usufruct.share.sub(full) else panic("full ownership includes usufruct"),
    bare_only: holder.bare_ownership.share.sub(full) else panic("and bare ownership too"),
  }
}

pub data Split { line: Int, stakes: List<Stake> }

pub data Ownership {
  stakes: List<Stake>,  // Each holder's total, in the first table's order.
  splits: List<Split>,  // Those where somebody has usufruct only, in the file's order.
}

// Somebody outside braces has the same share of both rights, so all of it is full ownership.
fn stakes_in(lot: Lot, holders: Map<Text, Holder>) -> List<Stake> {
  lot.register.holders.map(
    (key, holder) => Stake(
      holders.position(key) else panic("the first table has everybody whom the file names"),
      holder,
      holder.usufruct.share.min(holder.bare_ownership.share),
    )
  )
}

pub fn Ownership.new(reading: Reading) -> Ownership {
  holders = reading.register.holders
  var in_full = List.filled(holders.size, Fraction.zero()), splits = List<Split>()
  for lot in shares.lots(reading.file) {
    stakes = stakes_in(lot, holders)
    for stake in stakes { in_full[stake.place] = in_full[stake.place].add(stake.full) }
    if stakes.any(stake => not stake.usufruct_only.is_zero()) {
      splits.push(Split { line: lot.line, stakes })
    }
  }

  stakes = List.filled_by(holders.size, at => Stake(at, holders.value_at(at), in_full[at]))
  Ownership { stakes, splits }
}
