// Fractions as they're taught at school, for use in claims. They're never reduced, so compare them
// with `same`.

pub spec data Ratio { top: Int, bottom: Int } where bottom > 0

pub spec fn whole(n: Int) -> Ratio { Ratio { top: n, bottom: 1 } }

pub spec fn same(a: Ratio, b: Ratio) -> Bool { a.top * b.bottom == b.top * a.bottom }

pub spec fn is_above(a: Ratio, b: Ratio) -> Bool { a.top * b.bottom > b.top * a.bottom }

pub spec fn plus(a: Ratio, b: Ratio) -> Ratio {
  Ratio { top: a.top * b.bottom + b.top * a.bottom, bottom: a.bottom * b.bottom }
}

pub spec fn minus(a: Ratio, b: Ratio) -> Ratio {
  Ratio { top: a.top * b.bottom - b.top * a.bottom, bottom: a.bottom * b.bottom }
}

pub spec fn times(a: Ratio, b: Ratio) -> Ratio {
  Ratio { top: a.top * b.top, bottom: a.bottom * b.bottom }
}

pub proof fn same_is_transitive(a: Ratio, b: Ratio, c: Ratio) {
  require same(a, b), same(b, c)
  claim same(a, c)
}

pub proof fn plus_keeps_same(a: Ratio, b: Ratio, c: Ratio, d: Ratio) {
  require same(a, b), same(c, d)
  claim same(plus(a, c), plus(b, d))
}

pub proof fn same_compares_alike(a: Ratio, b: Ratio) {
  require same(a, b)
  claim same(a, whole(1)) == same(b, whole(1))
  claim is_above(a, whole(1)) == is_above(b, whole(1))
}

pub proof fn times_keeps_same(a: Ratio, b: Ratio, c: Ratio, d: Ratio) {
  require same(a, b), same(c, d)
  claim same(times(a, c), times(b, d))
}

proof fn plus_is_associative(a: Ratio, b: Ratio, c: Ratio) {
  claim plus(plus(a, b), c) == plus(a, plus(b, c))
}

pub proof fn plus_reorders(a: Ratio, b: Ratio, c: Ratio) {
  claim plus(plus(a, b), c) == plus(plus(a, c), b)
}

// Somebody who had `start` is given `first` of `share`, and then `second` of it.
pub proof fn gifts_add_up(
  start: Ratio,
  middle: Ratio,
  end: Ratio,
  share: Ratio,
  first: Ratio,
  second: Ratio,
) {
  require same(middle, plus(start, times(share, first)))
  require same(end, plus(middle, times(share, second)))
  claim same(end, plus(start, times(share, plus(first, second))))

  gift = times(share, second)
  in_turn = plus(plus(start, times(share, first)), gift)
  same_is_transitive(end, plus(middle, gift), in_turn)
  plus_is_associative(start, times(share, first), gift)
  plus_keeps_same(start, start, plus(times(share, first), gift), times(share, plus(first, second)))
}

// Somebody who had `start` is given `gift` of `part`, which is itself `portion` of `share`.
pub proof fn parts_multiply(
  start: Ratio,
  end: Ratio,
  part: Ratio,
  share: Ratio,
  portion: Ratio,
  gift: Ratio,
) {
  require same(part, times(share, portion))
  require same(end, plus(start, times(part, gift)))
  claim same(end, plus(start, times(share, times(portion, gift))))
}
