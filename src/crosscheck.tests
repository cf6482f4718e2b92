// These tests give generated files to the new reader and to the real Python code.

// There are few people, so that one is often named twice.
table Person | spelling: Str       | number: Size {
  lea        | "Léa d’Arc"         | 0
  lea_again  | "LE\u{301}A  D'ARC" | 0
  marc       | "Marc"              | 1
  odile      | "Odile"             | 2
}

type Twelfths = Int where 0 <= it <= 12

// Every plan is a valid file.
type Plan =
  | person(Person)
  | thirds(Plan, Plan, Plan)
  | stated(Twelfths, Plan, Plan)
  | remainder(Twelfths, Plan, Plan)
  | split(Plan, Plan)

// A split can't be inside another, so there it's written as two halves.
fn written(plan: Plan, is_in_split: Bool = false) -> Text {
  match plan {
    :person(person) => person.spelling
    :thirds(a, b, c) =>
      "({written(a, is_in_split)}; {written(b, is_in_split)};\n{written(c, is_in_split)})"
    :stated(n, a, b) => "({n}/12 {written(a, is_in_split)}; {12 - n}/12 {written(b, is_in_split)})"
    :remainder(n, a, b) => "(reste {written(b, is_in_split)}; {n}/12 {written(a, is_in_split)})"
    :split(a, b) if is_in_split => "({written(a, true)}; {written(b, true)})"
    :split(a, b) => "\{US {written(a, true)}; NP {written(b, true)}}"
  }
}

// The model works from the leaves up, in floats, so it shares no arithmetic with either reader.
fn model(plan: Plan, who: Person, right: notation.Right, is_in_split: Bool = false) -> F64 {
  match plan {
    :person(person) => if person.number == who.number { 1.0 } else { 0.0 }
    :thirds(a, b, c) => [a, b, c].sum(part => model(part, who, right, is_in_split)) / 3.0
    :stated(n, a, b) | :remainder(n, a, b) => (
      F64(n) * model(a, who, right, is_in_split) + F64(12 - n) * model(b, who, right, is_in_split)
    ) / 12.0
    :split(a, b) if is_in_split => (model(a, who, right, true) + model(b, who, right, true)) / 2.0
    :split(a, _) if right is :usufruct => model(a, who, right, true)
    :split(_, b) => model(b, who, right, true)
  }
}

test "a valid file's shares match a model" (plan: Plan, who: Person, right: notation.Right) {
  register = reader.read(written(plan)).register
  key = reader.read(who.spelling).register.holders.keys()[0]
  share = register.holders.get(key).map(h => h.holding(right).share) else Fraction.zero()
  found = share.numerator.to_integer().divide_to_float(share.denominator.to_integer())
  expect found is some(value) and (value - model(plan, who, right)).abs() < 1e-12
}

test "a valid file is confirmed by the old reader and writer" (plan: Plan) {
  text = written(plan)
  expect run(text, reader.read(text).register).agrees()
}

fn expect_readers_agree(text: Str) {
  reading = reader.read(text) catch _ {
    expect second_opinion(text) == "the old reader refuses it too"
    return
  }

  expect run(text, reading.register).agrees()
}

const every_feature =
  "\u{feff}1/4 Léa d'A.; # x\r\nreste \{US Jo-Lu;\tNP (B; (1/3 C; 2/3 LÉA D’A.))}"

const stray_characters = " \n\r\u{a0}\u{c}\u{0}\u{85}\u{200b}\u{feff}\u{301}#;()\{}/07٣²-.',_xßİ"
const stray_words: List<Text> = ["", " reste ", "us", " NP", "1/2", "; reste D", "; 0/1 D"]

test "the two readers treat every small damage alike" {
  chars = every_feature.char_list().map(c => "{c}")
  damage = stray_characters.char_list().map(c => "{c}") + stray_words
  for at in 0..chars.size {
    (before, after) = (chars[..at].join(""), chars[at + 1..].join(""))
    expect_readers_agree(before)
    for piece in damage {
      expect_readers_agree(before + piece + after)
      expect_readers_agree(before + piece + chars[at] + after)
    }
  }
}
