// Exact fractions of any size, which are never negative.
import big { Nat }
import ./ratio { Ratio, is_above, minus, plus, same, times, whole }
import ./sums

// It's kept in lowest terms, so `==` compares values.
pub type Fraction { pub readonly numerator: Nat, pub readonly denominator: Nat }
  claim @denominator.value() > 0

pub spec fn Fraction.value(self) -> Ratio {
  Ratio { top: @numerator.value(), bottom: @denominator.value() }
}

pub fn Fraction.new(numerator: Nat, denominator: Nat) -> Fraction {
  proved require denominator.value() > 0
  claim same(result.value(), Ratio { top: numerator.value(), bottom: denominator.value() })

  common = numerator.gcd(denominator)
  Fraction {
    numerator: divide_exactly(numerator, common),
    denominator: divide_exactly(denominator, common),
  }
}

// The library's gcd isn't proved, so this checks that it really is a divisor.
fn divide_exactly(n: Nat, divisor: Nat) -> Nat {
  claim divisor.value() > 0 and result.value() * divisor.value() == n.value()

  if divisor.to_u64() == 1 { return n }
  division = n.div_rem(divisor) else panic("a gcd is zero")
  if not division.remainder.is_zero() { panic("a gcd isn't a divisor") }
  division.quotient
}

pub fn Fraction.zero() -> Fraction {
  claim result.value() == whole(0)

  Fraction { numerator: Nat.zero(), denominator: Nat.from_u64(1) }
}

pub fn Fraction.one() -> Fraction {
  claim result.value() == whole(1)

  Fraction.one_in(1)
}

pub fn Fraction.one_in(count: Int) -> Fraction {
  require count > 0
  claim result.value() == Ratio { top: 1, bottom: count }

  Fraction { numerator: Nat.from_u64(1), denominator: Nat.from_u64(u64(count)) }
}

pub fn Fraction.is_zero(self) -> Bool {
  claim result == same(@value(), whole(0))

  @numerator.is_zero()
}

pub fn Fraction.is_one(self) -> Bool {
  claim result == same(@value(), whole(1))

  @numerator.compare(@denominator) == 0
}

pub fn Fraction.is_above_one(self) -> Bool {
  claim result == is_above(@value(), whole(1))

  @numerator.compare(@denominator) > 0
}

pub fn Fraction.is_above(self, other: Fraction) -> Bool {
  claim result == is_above(@value(), other.value())

  @numerator.mul(other.denominator).compare(other.numerator.mul(@denominator)) > 0
}

pub fn Fraction.min(self, other: Fraction) -> Fraction {
  if @is_above(other) { other } else { self }
}

pub fn Fraction.add(self, other: Fraction) -> Fraction {
  claim same(result.value(), plus(@value(), other.value()))

  if @is_zero() { return other }

  // A gcd of two long numbers is slow, and a running total's numbers can be very long. But both
  // terms are in lowest terms, so only a factor of both denominators can cancel (Knuth, 4.5.1).
  shared = @denominator.gcd(other.denominator)
  (ours, theirs) = (divide_exactly(@denominator, shared), divide_exactly(other.denominator, shared))
  numerator = @numerator.mul(theirs).add(other.numerator.mul(ours))
  common = numerator.gcd(shared)
  Fraction {
    numerator: divide_exactly(numerator, common),
    denominator: ours.mul(divide_exactly(other.denominator, common)),
  }
}

// Returns none if the difference would be negative.
pub fn Fraction.sub(self, other: Fraction) -> Fraction? {
  claim (result is none) == is_above(other.value(), @value())
  claim if result is some(rest) { same(rest.value(), minus(@value(), other.value())) }

  numerator = try @numerator.mul(other.denominator).checked_sub(other.numerator.mul(@denominator))
  Fraction(numerator, @denominator.mul(other.denominator))
}

pub fn Fraction.mul(self, other: Fraction) -> Fraction {
  claim same(result.value(), times(@value(), other.value()))

  Fraction(@numerator.mul(other.numerator), @denominator.mul(other.denominator))
}

// Returns none if the divisor is zero.
pub fn Fraction.div(self, divisor: Fraction) -> Fraction? {
  claim (result is none) == same(divisor.value(), whole(0))
  claim if result is some(quotient) { same(times(quotient.value(), divisor.value()), @value()) }

  if divisor.is_zero() { return none }
  Fraction(@numerator.mul(divisor.denominator), @denominator.mul(divisor.numerator))
}

pub spec fn total(terms: [Fraction]) -> Ratio { sums.sum(terms, term => term.value()) }

pub fn sum(terms: [Fraction]) -> Fraction {
  claim same(result.value(), total(terms))

  var so_far = Fraction.zero()
  for at, term in terms {
    // The running sum is reduced and `total` isn't, so `sum_grows` carries `same` across `plus`.
    invariant same(so_far.value(), total(terms[..at]))

    spec before = so_far.value()
    so_far = so_far.add(term)
    proof ratio.sum_grows(before, so_far.value(), total(terms[..at]), term.value())
  }

  so_far
}

// Returns one minus this fraction, or none if that would be negative.
pub fn Fraction.rest(self) -> Fraction? {
  claim (result is none) == is_above(@value(), whole(1))
  claim if result is some(rest) { rest.value() == minus(whole(1), @value()) }

  Fraction { numerator: try @denominator.checked_sub(@numerator), denominator: @denominator }
}

// Whether the text is this fraction in digits, as in 7/30, or as in 1 for a whole number.
pub spec fn Fraction.is_written_as(self, text: Str) -> Bool {
  value = @value()
  text.bytes == decimal(value.top) + "/" + decimal(value.bottom)
    or (value.bottom == 1 and text.bytes == decimal(value.top))
}

pub Fraction is Shown {
  fn text(self) -> Text {
    claim @is_written_as(result)

    if @denominator.to_u64() == 1 { "{@numerator}" } else { "{@numerator}/{@denominator}" }
  }
}
