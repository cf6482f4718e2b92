import ./exact { Exact }
import ./sales

fn shown(text: Str) -> Text { "{Euros.read(text) else return "malformed"}" }

expect ["1000", "325000,50", "487650.25", "0", "0.05", "007,10"].map(shown)
  == ["1000.00", "325000.50", "487650.25", "0.00", "0.05", "7.10"]

test "a price may have any number of digits" {
  expect shown("9".repeat(6000) + ",01") == "9".repeat(6000) + ".01"
}

test "a price has two decimals or none" {
  expect shown(each("325.000", "1,5", "1.", "1,", ".50", "1.-5", "1.+5", "1.5 ", "1.é"))
    == "malformed"
}

test "a price has no sign, spaces or thousands separators" {
  text = each("", "-5", "+5", " 5", "1 000", "1_000", "1.000,50", "1,000.50", "1e3", "5€", "٥")
  expect shown(text) == "malformed"
}

// A payment that was rounded up has a +.
fn paid(price: Str, parts: [Exact]) -> List<Text> {
  fractions = parts.map(part => {
    if part.bottom.is_zero() { panic("a test divides by zero") }
    Fraction(part.top, part.bottom)
  })

  divide(Euros.read(price) else panic("it's malformed"), fractions)
    .map(payment => "{payment.amount}{if payment.is_rounded_up { "+" } else { "" }}")
}

fn split(price: Str, parts: [Str]) -> List<Text> {
  paid(price, parts.map(part => Exact.parse(part)))
}

test "the leftover cents go to those who lost most" {
  expect split("0.10", ["1/7", "2/7", "4/7"]) == ["0.01", "0.03+", "0.06+"]
  expect split("0.01", ["0", "1/3", "2/3"]) == ["0.00", "0.00", "0.01+"]
  expect split("0", ["1/2", "1/2"]) == ["0.00", "0.00"]
}

test "a tie goes to the earlier, and not to the larger part" {
  expect split("0.02", ["1/4", "3/4"]) == ["0.01+", "0.01"]
  expect split("0.51", List.filled(100, "1/100"))
    == List<Text>.filled_by(100, at => if at < 51 { "0.01+" } else { "0.00" })
}

test "a difference too small for a float isn't a tie" {
  (below, above, whole) = ("4" + "9".repeat(39), "5" + "0".repeat(38) + "1", "1" + "0".repeat(40))
  expect split("0.01", ["{below}/{whole}", "{above}/{whole}"]) == ["0.00", "0.01+"]
}

test "the payments are the model's" (cents: u64, first: u8, others: List<u8>) {
  weights = [u64(first) + 1] + others.map(weight => u64(weight))
  parts = weights.map(weight => Exact.parse("{weight}/{weights.sum()}"))
  price = Nat.from_u64(cents)
  expect paid(sales.euros(price), parts)
    == sales.payments(price, parts).map(((euros, is_up)) => euros + if is_up { "+" } else { "" })
}
