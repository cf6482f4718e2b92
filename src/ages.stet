// The ages that the command line gives, and whose they are.
import ./ownership { Stake }
import ./parser
import ./register { Register }

pub type Years = Int where 0 <= it <= 130

// The name is as it was typed.
pub data Age { name: Text, years: Years }

pub Age is Shown {
  fn text(self) -> Text { "{@name}={@years}" }
}

pub Age is FromText {
  misfit = "must be a name, = and an age from 0 to 130, as in Odile=74"

  fn read(text: Str) -> Age? {
    (name, digits) = text.cut('=')
    if name.is_blank() { return none }
    Age { name, years: try Years.of(try (try digits).parse_digits(10)) }
  }
}

pub data WrongAges { reasons: List<Text> }

// Returns the holders' ages, in the table's order. `stakes` has each holder's total.
pub fn of_holders(given: [Age], register: Register, stakes: [Stake]) -> List<Years?> {
  var found = List<Age?>.filled(register.holders.size, none), reasons = List<Text>()
  for age in given {
    place = register.holders.position(parser.typed_name(age.name).key) else {
      reasons.push("--age: \"{age.name}\" isn't in the file")
      continue
    }

    if found[place] is some(first) {
      reasons.push("--age: two ages for one person: \"{first}\" and \"{age}\"")
    } else {
      found[place] = age
    }
  }

  lacking = stakes
    .filter(stake => not stake.usufruct_only.is_zero() and found[stake.place] is none)
    .map(stake => register.holders.value_at(stake.place).name)
  if not lacking.is_empty() { reasons.push("--age is needed for {lacking.join(", ")}") }
  if not reasons.is_empty() { fail WrongAges { reasons } }
  found.map(age => age?.years)
}
