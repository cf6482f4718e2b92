import ./ownership { Ownership }
import ./reader

fn years(text: Str, arguments: [Str]) -> List<Years?> {
  reading = reader.read(text)
  given = arguments.map(argument => Age.read(argument) else panic("{argument} is malformed"))
  of_holders(given, reading.register, Ownership(reading).stakes)
}

test "an age is a name and completed years, from 0 to 130" (age: Years) {
  expect Age.read("Léa Roux={age}") == Age { name: "Léa Roux", years: age }
  expect Age.read("A=0")?.years == 0 and Age.read("A=130")?.years == 130
}

test "anything else is malformed" {
  expect Age.read(each("", "74", "Odile", "Odile 74", "=74", " =74", "A=B=74")) is none
}

test "years are digits alone" {
  digits = each("", "131", "-1", "+74", " 74", "74 ", "74.5", "7e1", "٧٤", "18446744073709551690")
  expect Age.read("Odile={digits}") is none
}

test "any spelling that counts as a person gives their age" {
  name = each(
    "J.-P. Léa d'Arc Weiß",
    "j. - p.LE\u{301}A D’ ARC WEISS",
    " J.-P.\u{a0}Léa \t d\u{2bc}Arc\u{202f}Weiß\u{a0}",
  )
  expect years(`{US J.-P. Léa d'Arc Weiß; NP Marc}`, ["{name}=74"]) == [74, none]
}

test "a name that only looks alike, or has more than the name, isn't in the file" {
  name = each("LEA", "Léa.", "à Léa", "Léa # Roux", "Léa; Marc", "(Léa)")
  expect years("Léa; Marc", ["{name}=60"]) fails WrongAges {
    reasons: ["--age: \"{name}\" isn't in the file"],
  }
}

test "two ages for one person are wrong, even if they're equal and not needed" {
  expect years("Léa", ["Léa=60", "LÉA=60"]) fails WrongAges {
    reasons: [`--age: two ages for one person: "Léa=60" and "LÉA=60"`],
  }
}

test "only usufruct only above 0 needs an age, but any holder may have one" {
  text = `1/2 A; 1/2 {US B; NP B}; 0/1 {US C; NP A}`
  expect years(text, []) == [none, none, none]
  expect years(text, ["C=3", "A=1"]) == [1, none, 3]
}

test "every mistake is listed, and everybody who lacks an age" {
  expect years(`{US (Odile; Léa; Paul); NP Marc}`, ["léa=60", "Zoé=5", "Léa=61"]) fails WrongAges {
    reasons: [
      `--age: "Zoé" isn't in the file`,
      `--age: two ages for one person: "léa=60" and "Léa=61"`,
      "--age is needed for Odile, Paul",
    ],
  }
}
