import ./exact { Exact }

fn over(numerator: u64, denominator: u64) -> Fraction {
  if denominator == 0 { panic("a test divides by zero") }
  Fraction(Nat.from_u64(numerator), Nat.from_u64(denominator))
}

expect "{over(6, 8)} {over(0, 5)} {over(7, 7)} {over(4, 2)}" == "3/4 0 1 2"
expect over(1, 6).add(over(1, 3)) == over(1, 2)
expect over(1, 2).sub(over(1, 6)) == over(1, 3)
expect over(1, 6).sub(over(1, 2)) is none
expect over(2, 3).mul(over(3, 4)) == over(1, 2)
expect over(1, 2).div(over(3, 4)) == over(2, 3)
expect over(1, 2).div(Fraction.zero()) is none
expect over(5, 12).rest() == over(7, 12)
expect Fraction.one().rest() == Fraction.zero()
expect over(13, 12).rest() is none

test "a fraction too small for a float or an Int still counts" {
  tiny = over(1, 1 << 62).mul(over(1, 1 << 62))
  expect "{tiny}" == "1/21267647932558653966460912964485513216"
  expect Fraction.one().add(tiny).is_above_one()
  expect tiny.rest() is some(rest) and not rest.is_one() and rest.add(tiny).is_one()
}

test "equal values are equal fractions" (numerator: u16, denominator: u16, factor: u16) {
  (n, d, k) = (u64(numerator), u64(denominator) + 1, u64(factor) + 1)
  expect over(n * k, d * k) == over(n, d)
}

// There are few of these, so that terms often share a factor, or a power of one.
table Factor | number: u64 {
  two        | 2
  three      | 3
  five       | 5
  huge       | (1 << 61) - 1
}

data Term { top: u8, above: List<Factor>, below: List<Factor> }

fn product(first: u64, factors: [Factor]) -> Nat {
  var found = Nat.from_u64(first)
  for factor in factors { found = found.mul(Nat.from_u64(factor.number)) }
  found
}

test "a sum is exact, and in lowest terms" (terms: List<Term>) {
  given =
    terms.map(term => Exact { top: product(term.top, term.above), bottom: product(1, term.below) })
  found = sum(given.map(term => Fraction(term.top, term.bottom)))
  expect "{found}" == "{exact.sum(given)}"
}

test "every small sum is in lowest terms" {
  for b in 1..=24 {
    for d in 1..=24 {
      for a in 0..=b {
        for c in 0..=d {
          expect over(u64(a), u64(b)).add(over(u64(c), u64(d)))
            == over(u64(a * d + c * b), u64(b * d))
        }
      }
    }
  }
}
