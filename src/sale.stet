// Divides a sale price among the holders of an accepted file.
import ./ages { Age }
import ./euros { Euros, Payment }
import ./ownership { Ownership, Stake }
import ./reader { Reading }
import ./sums
import ./valuation { Valuation }

// The lists are in the first table's order.
pub type Sale {
  pub readonly price: Euros,
  pub readonly names: List<Text>,
  pub readonly stakes: List<Stake>,
  pub readonly valuation: Valuation,
  pub readonly payments: List<Payment>,
}
  claim @names.size == @stakes.size == @valuation.parts.size == @payments.size

  // The euros add up to the price, and each amount is less than a cent from its exact part.
  claim euros.paid_out(@payments) == @price.cents.value()
  claim every at, payment in @payments {
    euros.is_within_a_cent(payment.amount, @price, @valuation.parts[at].total)
  }

pub fn Sale.new(reading: Reading, price: Euros, given: [Age]) -> Sale {
  claim if succeeds {
    result.price == price
      and result.names == reading.register.holders.values().map(holder => holder.name)
  }

  // Full ownership plus usufruct only is the first table's usufruct, and likewise for bare
  // ownership.
  claim if succeeds { ownership.are_accounted_for(result.stakes, reading.register) }

  held = Ownership(reading)
  worth = Valuation(held, ages.of_holders(given, reading.register, held.stakes))
  parts = worth.parts.map(part => part.total)
  proof sums.equal_terms(worth.parts, part => part.total.value(), parts, part => part.value())
  payments = euros.divide(price, parts)
  names = reading.register.holders.map((_, holder) => holder.name)
  Sale { price, names, stakes: held.stakes, valuation: worth, payments }
}
