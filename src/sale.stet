// Divides a sale price among the holders of an accepted file.
import ./ages { Age }
import ./euros { Euros, Payment }
import ./ownership { Ownership, Stake }
import ./reader { Reading }
import ./valuation { Valuation }

// The lists are in the first table's order.
pub type Sale {
  pub readonly price: Euros,
  pub readonly names: List<Text>,
  pub readonly stakes: List<Stake>,
  pub readonly valuation: Valuation,
  pub readonly payments: List<Payment>,
}

pub fn Sale.new(reading: Reading, price: Euros, given: [Age]) -> Sale {
  held = Ownership(reading)
  worth = Valuation(held, ages.of_holders(given, reading.register, held.stakes))
  payments = euros.divide(price, worth.parts.map(part => part.total))
  names = reading.register.holders.map((_, holder) => holder.name)
  Sale { price, names, stakes: held.stakes, valuation: worth, payments }
}
