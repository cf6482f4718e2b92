// Fractions as they're taught at school, for use in claims. They're never reduced, so compare them
// with `same`.

pub spec data Ratio { top: Int, bottom: Int } where bottom > 0

pub spec fn whole(n: Int) -> Ratio { Ratio { top: n, bottom: 1 } }

pub spec fn same(a: Ratio, b: Ratio) -> Bool { a.top * b.bottom == b.top * a.bottom }

pub spec fn is_above(a: Ratio, b: Ratio) -> Bool { a.top * b.bottom > b.top * a.bottom }

pub spec fn plus(a: Ratio, b: Ratio) -> Ratio {
  Ratio { top: a.top * b.bottom + b.top * a.bottom, bottom: a.bottom * b.bottom }
}

pub spec fn minus(a: Ratio, b: Ratio) -> Ratio {
  Ratio { top: a.top * b.bottom - b.top * a.bottom, bottom: a.bottom * b.bottom }
}

pub spec fn times(a: Ratio, b: Ratio) -> Ratio {
  Ratio { top: a.top * b.top, bottom: a.bottom * b.bottom }
}

pub proof fn same_is_transitive(a: Ratio, b: Ratio, c: Ratio) {
  require same(a, b), same(b, c)
  claim same(a, c)
}

pub proof fn plus_keeps_same(a: Ratio, b: Ratio, c: Ratio, d: Ratio) {
  require same(a, b), same(c, d)
  claim same(plus(a, c), plus(b, d))
}

pub proof fn same_compares_alike(a: Ratio, b: Ratio) {
  require same(a, b)
  claim same(a, whole(1)) == same(b, whole(1))
  claim is_above(a, whole(1)) == is_above(b, whole(1))
}

pub proof fn times_keeps_same(a: Ratio, b: Ratio, c: Ratio, d: Ratio) {
  require same(a, b), same(c, d)
  claim same(times(a, c), times(b, d))
}
