// Exact arithmetic for the tests' models. It shares nothing with fraction.stet but whole numbers.
import big { Nat }
import system

// It isn't reduced, so compare its text.
pub data Exact { top: Nat, bottom: Nat }

pub fn Exact.whole(n: u64) -> Exact { Exact { top: Nat.from_u64(n), bottom: Nat.from_u64(1) } }

// Reads "7/30" or "1".
pub fn Exact.parse(text: Str) -> Exact {
  (top, bottom) = text.cut('/')
  Exact { top: number(top), bottom: number(bottom else "1") }
}

fn number(digits: Str) -> Nat {
  Nat.parse_decimal(digits, system.no_limit) else panic("{digits} isn't a number")
}

pub fn Exact.times(self, other: Exact) -> Exact {
  Exact { top: @top.mul(other.top), bottom: @bottom.mul(other.bottom) }
}

pub fn Exact.plus(self, other: Exact) -> Exact {
  top = @top.mul(other.bottom).add(other.top.mul(@bottom))
  Exact { top, bottom: @bottom.mul(other.bottom) }
}

pub fn Exact.minus(self, other: Exact) -> Exact {
  top = @top.mul(other.bottom).checked_sub(other.top.mul(@bottom)) else panic("it's negative")
  Exact { top, bottom: @bottom.mul(other.bottom) }
}

pub fn Exact.over(self, other: Exact) -> Exact {
  Exact { top: @top.mul(other.bottom), bottom: @bottom.mul(other.top) }
}

pub fn Exact.floor(self) -> Exact {
  Exact {
    top: @top.div_rem(@bottom)?.quotient else panic("the bottom is zero"),
    bottom: Nat.from_u64(1),
  }
}

pub fn Exact.is_zero(self) -> Bool { @top.is_zero() }

pub fn Exact.is_above(self, other: Exact) -> Bool {
  @top.mul(other.bottom).compare(other.top.mul(@bottom)) > 0
}

pub fn sum(terms: [Exact]) -> Exact {
  var total = Exact.whole(0)
  for term in terms { total = total.plus(term) }
  total
}

// In lowest terms, by Euclid's algorithm, since the library's gcd is among the things being tested.
pub Exact is Shown {
  fn text(self) -> Text {
    var common = @bottom, next = @top
    while common.div_rem(next) is some(division) { common = replace(edit next, division.remainder) }

    top = @top.div_rem(common)?.quotient else panic("the bottom is zero")
    bottom = @bottom.div_rem(common)?.quotient else panic("the bottom is zero")
    if bottom == Nat.from_u64(1) { "{top}" } else { "{top}/{bottom}" }
  }
}

expect ["6/8", "0/5", "7/7", "3"].map(text => "{Exact.parse(text)}") == ["3/4", "0", "1", "3"]
expect "{Exact.parse("1/6").plus(Exact.parse("1/3")).times(Exact.parse("2/5"))}" == "1/5"
