// Why there are never more leftover cents than people who have lost something by rounding.
part of euros

spec fn floor_sum(floors: [RoundedDown]) -> Int { floors.sum(floor => floor.cents.value()) }

spec fn has_lost(floor: RoundedDown) -> Bool { floor.loss.numerator.value() > 0 }

spec fn losers(floors: [RoundedDown]) -> Int { floors.count(floor => has_lost(floor)) }

// This part of the price is from `low` to `high` cents.
spec fn is_between(price: Int, part: Ratio, low: Int, high: Int) -> Bool {
  low * part.bottom <= price * part.top <= high * part.bottom
}

proof fn bounds_add_up(
  price: Int,
  a: Ratio,
  b: Ratio,
  low_a: Int,
  high_a: Int,
  low_b: Int,
  high_b: Int,
) {
  require is_between(price, a, low_a, high_a), is_between(price, b, low_b, high_b)
  claim is_between(price, plus(a, b), low_a + low_b, high_a + high_b)
}

proof fn losses_cover_the_rest(price: Euros, parts: [Fraction], floors: [RoundedDown]) {
  require floors.size == parts.size, every at, floor in floors { is_floor(floor, price, parts[at]) }
  claim is_between(
    price.cents.value(),
    total(parts),
    floor_sum(floors),
    floor_sum(floors) + losers(floors),
  )

  if floors.size > 0 {
    last = floors.size - 1
    losses_cover_the_rest(price, parts[..last], floors[..last])
    (paid, cents) = (floor_sum(floors[..last]), floors[last].cents.value())
    bounds_add_up(
      price.cents.value(),
      total(parts[..last]),
      parts[last].value(),
      paid,
      paid + losers(floors[..last]),
      cents,
      cents + if has_lost(floors[last]) { 1 } else { 0 },
    )
  }
}
