// Fractions as they're taught at school, for use in claims. They're never reduced, so compare them
// with `same`.

pub spec data Ratio { top: Int, bottom: Int } where bottom > 0

pub spec fn whole(n: Int) -> Ratio { Ratio { top: n, bottom: 1 } }

pub spec fn same(a: Ratio, b: Ratio) -> Bool { a.top * b.bottom == b.top * a.bottom }

pub spec fn is_above(a: Ratio, b: Ratio) -> Bool { a.top * b.bottom > b.top * a.bottom }

pub spec fn plus(a: Ratio, b: Ratio) -> Ratio {
  Ratio { top: a.top * b.bottom + b.top * a.bottom, bottom: a.bottom * b.bottom }
}

pub spec fn minus(a: Ratio, b: Ratio) -> Ratio {
  Ratio { top: a.top * b.bottom - b.top * a.bottom, bottom: a.bottom * b.bottom }
}

pub spec fn times(a: Ratio, b: Ratio) -> Ratio {
  Ratio { top: a.top * b.top, bottom: a.bottom * b.bottom }
}
