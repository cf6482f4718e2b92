// Amounts of money, and how a price is divided to the cent.
import big { Nat }
import system
import ./fraction { Fraction }

pub data Euros { cents: Nat }

pub Euros is Shown {
  fn text(self) -> Text {
    digits = "{@cents}".pad_start(3, '0')
    "{digits[..digits.size - 2]}.{digits[digits.size - 2..]}"
  }
}

pub Euros is FromText {
  misfit = "must be digits, and then perhaps a period or a comma and two more, as in 325000,50"

  fn read(text: Str) -> Euros? {
    (units, decimals) = text.cut(if text.has(',') { ',' } else { '.' })
    cents = decimals else "00"
    if units.is_empty() or cents.size != 2 { return none }
    Euros { cents: try Nat.parse_decimal(units + cents, system.no_limit) }
  }
}

// A part of the price in whole cents, and the fraction of a cent that rounding it down has lost.
data RoundedDown { cents: Nat, loss: Fraction }

fn round_down(price: Euros, part: Fraction) -> RoundedDown {
  division = price.cents.mul(part.numerator).div_rem(part.denominator) else never
  RoundedDown { cents: division.quotient, loss: Fraction(division.remainder, part.denominator) }
}

fn leftover_cents(price: Euros, floors: [RoundedDown]) -> Int {
  var paid = Nat.zero()
  for floor in floors { paid = paid.add(floor.cents) }
  Int(price.cents.checked_sub(paid)?.to_u64() else panic("the parts total one"))
}

// The places of those who lost something, with the greatest loss first. The sort keeps ties in
// order.
fn by_loss(floors: [RoundedDown]) -> List<Int> {
  var places = List.filled_by(floors.size, at => at).filter(at => not floors[at].loss.is_zero())
  places.sort_with((a, b) => floors[a].loss.is_above(floors[b].loss))
  places
}

pub data Payment { amount: Euros, is_rounded_up: Bool }

// Returns a payment for each of the parts, which have to total one.
pub fn divide(price: Euros, parts: [Fraction]) -> List<Payment> {
  floors = parts.map(part => round_down(price, part))
  var payments =
    floors.map(floor => Payment { amount: Euros { cents: floor.cents }, is_rounded_up: false })
  for at in by_loss(floors)[..leftover_cents(price, floors)] {
    cents = floors[at].cents.add(Nat.from_u64(1))
    payments[at] = Payment { amount: Euros { cents }, is_rounded_up: true }
  }

  payments
}
