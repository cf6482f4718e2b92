// Amounts of money, and how a price is divided to the cent.
part proofs/euros

import big { Nat }
import system
import ./fraction { Fraction, total }
import ./ratio { Ratio, is_above, plus, same, times, whole }

pub data Euros { cents: Nat }

// Whether the text is this amount in digits, as in 533.04.
pub spec fn Euros.is_written_as(self, text: Str) -> Bool {
  cents = @cents.value()
  text.bytes == decimal(cents / 100) + "." + decimal(cents % 100 / 10) + decimal(cents % 10)
}

pub Euros is Shown {
  fn text(self) -> Text {
    claim @is_written_as(result)

    division = @cents.div_rem(Nat.from_u64(100)) else never
    cents = division.remainder.to_u64() else never
    "{division.quotient}.{cents / 10}{cents % 10}"
  }
}

pub Euros is FromText {
  misfit = "must be digits, and then perhaps a period or a comma and two more, as in 325000,50"

  fn read(text: Str) -> Euros? {
    (units, decimals) = text.cut(if text.has(',') { ',' } else { '.' })
    cents = decimals else "00"
    if units.is_empty() or cents.size != 2 { return none }
    Euros { cents: try Nat.parse_decimal(units + cents, system.no_limit) }
  }
}

spec fn exact_cents(price: Euros, part: Fraction) -> Ratio {
  times(whole(price.cents.value()), part.value())
}

pub spec fn is_within_a_cent(amount: Euros, price: Euros, part: Fraction) -> Bool {
  (paid, due) = (amount.cents.value(), exact_cents(price, part))
  is_above(due, whole(paid - 1)) and is_above(whole(paid + 1), due)
}

// A part of the price in whole cents, and the fraction of a cent that rounding it down has lost.
data RoundedDown { cents: Nat, loss: Fraction }

spec fn is_floor(floor: RoundedDown, price: Euros, part: Fraction) -> Bool {
  due = exact_cents(price, part)
  lost = Ratio { top: due.top - floor.cents.value() * due.bottom, bottom: due.bottom }
  0 <= lost.top < lost.bottom
    and same(floor.loss.value(), lost)
    and has_lost(floor) == (lost.top > 0)
}

fn round_down(price: Euros, part: Fraction) -> RoundedDown {
  claim is_floor(result, price, part)

  division = price.cents.mul(part.numerator).div_rem(part.denominator) else never
  RoundedDown { cents: division.quotient, loss: Fraction(division.remainder, part.denominator) }
}

fn leftover_cents(price: Euros, floors: [RoundedDown]) -> Int {
  proved require 0 <= price.cents.value() - floor_sum(floors) <= floors.size
  claim result == price.cents.value() - floor_sum(floors)

  var paid = Nat.zero()
  for floor in floors { paid = paid.add(floor.cents) }
  Int(price.cents.checked_sub(paid)?.to_u64() else panic("the parts total one"))
}

// The places of those who lost something, with the greatest loss first. The sort keeps ties in
// order.
fn by_loss(floors: [RoundedDown]) -> List<Int> {
  claim result.size == losers(floors) and result.all_distinct(at => at)
  claim every at in result { 0 <= at < floors.size and has_lost(floors[at]) }

  var places = List.filled_by(floors.size, at => at).filter(at => not floors[at].loss.is_zero())
  places.sort_with((a, b) => floors[a].loss.is_above(floors[b].loss))
  places
}

pub data Payment { amount: Euros, is_rounded_up: Bool }

pub spec fn paid_out(payments: [Payment]) -> Int {
  payments.sum(payment => payment.amount.cents.value())
}

// Returns a payment for each of the parts.
pub fn divide(price: Euros, parts: [Fraction]) -> List<Payment> {
  proved require same(total(parts), whole(1))
  claim result.size == parts.size and paid_out(result) == price.cents.value()
  claim every at, payment in result { is_within_a_cent(payment.amount, price, parts[at]) }
  claim never panics except [fraction.divide_exactly, "deep recursion"]

  floors = parts.map(part => round_down(price, part))
  proof losses_cover_the_rest(price, parts, floors)
  var payments =
    floors.map(floor => Payment { amount: Euros { cents: floor.cents }, is_rounded_up: false })
  ranking = by_loss(floors)
  winners = ranking[..leftover_cents(price, floors)]
  for given, at in winners {
    invariant payments.size == floors.size and paid_out(payments) == floor_sum(floors) + given
    invariant every place, payment in payments {
      payment.is_rounded_up == winners[..given].has(place)
        and payment.amount.cents.value()
          == floors[place].cents.value() + if payment.is_rounded_up { 1 } else { 0 }
    }

    cents = floors[at].cents.add(Nat.from_u64(1))
    payments[at] = Payment { amount: Euros { cents }, is_rounded_up: true }
  }

  payments
}
