// Sums of ratios over a list, for use in claims.
import ./ratio { Ratio, plus, same, times, whole }

pub spec fn sum<T: Exact>(items: [T], term: fn(T) -> Ratio) -> Ratio {
  last = items.last() else return whole(0)
  plus(sum(items[..items.size - 1], term), term(last))
}

pub proof fn equal_terms<A: Exact, B: Exact>(a: [A], f: fn(A) -> Ratio, b: [B], g: fn(B) -> Ratio) {
  require a.size == b.size, every at in 0..a.size { f(a[at]) == g(b[at]) }
  claim sum(a, f) == sum(b, g)

  if a.size > 0 { equal_terms(a[..a.size - 1], f, b[..a.size - 1], g) }
}

pub proof fn zero_terms<T: Exact>(items: [T], term: fn(T) -> Ratio) {
  require every item in items { same(term(item), whole(0)) }
  claim same(sum(items, term), whole(0))

  if items.size > 0 { zero_terms(items[..items.size - 1], term) }
}

// Leaving out terms that are zero changes nothing.
pub proof fn filtered_terms<T: Exact>(items: [T], keep: fn(T) -> Bool, term: fn(T) -> Ratio) {
  require every item in items { keep(item) or same(term(item), whole(0)) }
  claim same(sum(items.filter(keep), term), sum(items, term))

  if items.size > 0 {
    (earlier, last) = (items[..items.size - 1], items[items.size - 1])
    filtered_terms(earlier, keep, term)
    ratio.plus_keeps_same(
      sum(earlier.filter(keep), term),
      sum(earlier, term),
      term(last),
      term(last),
    )
  }
}

pub proof fn scaled_terms<A: Exact, B: Exact>(
  a: [A],
  f: fn(A) -> Ratio,
  b: [B],
  g: fn(B) -> Ratio,
  factor: Ratio,
) {
  require a.size == b.size, every at in 0..a.size { same(g(b[at]), times(f(a[at]), factor)) }
  claim same(sum(b, g), times(sum(a, f), factor))

  if a.size > 0 {
    last = a.size - 1
    scaled_terms(a[..last], f, b[..last], g, factor)
    ratio.products_add_up(sum(b[..last], g), g(b[last]), sum(a[..last], f), f(a[last]), factor)
  }
}

// Each term of `wholes` is cut in two.
pub proof fn halved_terms<A: Exact, B: Exact>(
  wholes: [A],
  f: fn(A) -> Ratio,
  cut: [B],
  first: fn(B) -> Ratio,
  second: fn(B) -> Ratio,
) {
  require wholes.size == cut.size
  require every at in 0..cut.size { same(plus(first(cut[at]), second(cut[at])), f(wholes[at])) }
  claim same(plus(sum(cut, first), sum(cut, second)), sum(wholes, f))

  if cut.size > 0 {
    last = cut.size - 1
    halved_terms(wholes[..last], f, cut[..last], first, second)
    ratio.pairs_add_up(
      sum(cut[..last], first),
      sum(cut[..last], second),
      sum(wholes[..last], f),
      first(cut[last]),
      second(cut[last]),
      f(wholes[last]),
    )
  }
}

pub proof fn one_term_grows<T: Exact>(
  before: [T],
  after: [T],
  term: fn(T) -> Ratio,
  place: Int,
  gift: Ratio,
) {
  require before.size == after.size, 0 <= place < after.size
  require same(term(after[place]), plus(term(before[place]), gift))
  require every at in 0..after.size { at == place or term(after[at]) == term(before[at]) }
  claim same(sum(after, term), plus(sum(before, term), gift))

  last = after.size - 1
  (had, has) = (sum(before[..last], term), sum(after[..last], term))
  if place == last {
    equal_terms(before[..last], term, after[..last], term)
    ratio.plus_keeps_same(has, had, term(after[last]), plus(term(before[last]), gift))
    ratio.plus_is_associative(had, term(before[last]), gift)
  } else {
    one_term_grows(before[..last], after[..last], term, place, gift)
    ratio.plus_keeps_same(has, plus(had, gift), term(after[last]), term(before[last]))
    ratio.plus_reorders(had, gift, term(before[last]))
  }
}
