// Shows the tree's shape, with the line of each name.
fn outline(recipient: Recipient) -> Text {
  match recipient {
    :holder(name, line) => "{name.text}@{line}"
    :split(usufruct, bare_ownership, _) => "<{outline(usufruct)} | {outline(bare_ownership)}>"
    :group(group) => "[{group.entries.map(outline_entry).join(", ")}]"
  }
}

fn outline_entry(entry: Entry) -> Text {
  portion = match entry.portion {
    :stated(fraction) => "{fraction}"
    :remainder(line) => "rest@{line}"
    :equal => "="
  }

  "{portion} {outline(entry.recipient)}"
}

fn read(text: Str) -> Text {
  outline(parse(text) catch e { return "{e.line}:{e.column} {e.message}" })
}

expect read("2/4 A;\nreste (B; C)") == "[1/2 A@1, rest@2 [= B@2, = C@2]]"
expect read(`{US A; NP (1/3 B; reste C)}`) == "[= <A@1 | [1/3 B@1, rest@1 C@1]>]"
expect read(`RESTE {us A; Np B}`) == "[rest@1 <A@1 | B@1>]"
expect read("1/2 Restem; Usa") == "[1/2 Restem@1, = Usa@1]"
expect read("Jean-Éloi \t d’Arc\u{a0}; Mme. Œil") == "[= Jean-Éloi d’Arc@1, = Mme. Œil@1]"
expect read("\u{feff}# reste X;\r\nA; # B;\rC # D") == "[= A@2, = C@2]"
expect read("1/36893488147419103232 A") == "[1/36893488147419103232 A@1]"

test "a split is on the line of its opening brace" {
  expect parse("reste\nà\n\{\nUS A;\nNP B}") is :group(file)
    and file.entries[0].recipient is :split(_, _, 3)
}

test "periods and hyphens end a keyword only at the start of a word" {
  expect read(`Reste.-. {US. Odile; NP.Marc}`) == "[rest@1 <Odile@1 | Marc@1>]"
  expect read("reste-J.-P. Roux") == "[rest@1 J.-P. Roux@1]"
  expect read("Marc Reste. Roux") == "1:6 expected ';' or the end of the file"
  name = each("Restem.", "Usa-Lee", "N.P. Martin", "Jean-Reste", "J.Us.", "Np'o.", "U\u{17f}. A")
  expect read(name) == "[= {name}@1]"
}

test "à stands once before a recipient, and is only part of a name after its first word" {
  expect read("à\n(À # B\nA; à Thomas à Kempis à)") == "[= [= A@3, = Thomas à Kempis à@3]]"
  expect read(each("à à A", "à À", "à 1/2 A", "à reste A", "à ;A", "à "))
    == `1:3 expected a name, '(' or '{'`
  expect read(`{à US A; NP B}`) == "1:2 expected US"
  name = each("A Odile", "a", "á Odile", "À. Roux", "àOdile", "à\u{301} Odile")
  expect read(name) == "[= {name}@1]"
}

test "PP stands once, after the portion and before any à" {
  expect read("1/2 PP A; reste pp.-à (Pp\n# B\nÀ\nB; PP.C)") == "[1/2 A@1, rest@1 [= B@4, = C@4]]"
  expect read(each("PP 1/2 A", "PP reste A", "PP PP A", "PP.PP A", "PP ;A", "PP."))
    == `1:4 expected a name, '(' or '{'`
  expect read("à PP A") == `1:3 expected a name, '(' or '{'`
}

test "PP can't be a word of a name, but may be part of a word" {
  expect read(each("Marc PP", "Marc pp. Roux")) == "1:6 expected ';' or the end of the file"
  name = each("P.P. Martin", "Jean-PP", "J.PP.", "PPA", "Ppà", "Pp'o", "P P")
  expect read("{name}; PP {name}") == "[= {name}@1, = {name}@1]"
}

test "PP is refused inside a split and around one, at any depth" {
  inside = "a share of US or NP can't be marked PP"
  expect read(`{US PP A; NP B}`) == "1:5 {inside}"
  expect read(`{US A; NP (B; (1/2 C; reste PP (D)))}`) == "1:29 {inside}"

  around = "a share that's marked PP can't be split into US and NP"
  expect read(`PP à {US A; NP B}`) == "1:6 {around}"
  expect read(`PP (PP A; (1/1 B; 0/1 {US C; NP C}))`) == "1:23 {around}"
}

test "PP marks only its own entry" {
  expect read(`PP (A); {US B; NP C}; PP D`) == "[= [= A@1], = <B@1 | C@1>, = D@1]"
}

test "a mistake is reported where it is" {
  expect read("") == `1:1 expected a name, '(' or '{'`
  expect read("(A; B;)") == `1:7 expected a name, '(' or '{'`
  expect read("-1/2 A") == `1:1 expected a name, '(' or '{'`
  expect read("A;\n 1/0 B") == "2:2 this fraction divides by zero"
  expect read("1/0ème A") == "1:1 this fraction divides by zero"
  expect read("0.5 A") == "1:2 expected '/'"
  expect read("1/ A") == "1:3 expected a number"
  expect read("(Léa, B)") == "1:5 expected ';' or ')'"
  expect read("A)") == "1:2 expected ';' or the end of the file"
  expect read(`{NP A; US B}`) == "1:2 expected US"
  expect read(`{US A}`) == "1:6 expected ';'"
  expect read(`{US A; B}`) == "1:8 expected NP"
  expect read(`{US A; NP B; C}`) == "1:12 expected '}'"
  expect read(`{US A; NP ({US B; NP C})}`) == "1:12 only full ownership can be split into US and NP"
}

test "two entries never run together as one name" {
  expect read("reste A reste B") == "1:9 expected ';' or the end of the file"
  expect read("reste A 1/2 B") == "1:9 expected ';' or the end of the file"
  expect read("A\nB") == "2:1 expected ';' or the end of the file"
  expect read("A # note\u{2028}; B") == "1:9 expected ';' or the end of the file"
}

test "no character that touches a fraction is part of a name" {
  for code in 0..=0x10ffff {
    c = Char.of(u32(code)) else continue
    found = read("1/2{c}Odile")
    if unicode.is_letter(c) {
      expect found == "1:4 a fraction is digits alone, with no letter joined to it"
    } else if found.starts_with("[") {
      expect found.starts_with("[1/2 Odile@")
    }
  }
}

test "a comment ends at a word processor's line break or page break" {
  expect read("A; # note{each("\u{b}", "\u{c}")}B;\nC") == `1:10 expected a name, '(' or '{'`
}

test "an invisible character can't disguise a name or a remainder" {
  expect read("Marc; Marc\u{34f}") == "1:11 expected ';' or the end of the file"
  expect read("reste\u{34f} A; reste\u{34f} B") == `1:6 expected a name, '(' or '{'`
  expect read("Marc; \u{3164}") == `1:7 expected a name, '(' or '{'`
}

test "nesting that would overflow the stack is refused" {
  expect read("(".repeat(100_000)).ends_with("the groups are nested too deeply")
}

fn skimmed(text: Str) -> Text {
  skim(text).map(group => "{group.line} {group.remainder_lines}").join(", ")
}

test "skimming follows the brackets as they're written, and skips comments" {
  expect skimmed("# (reste\nreste A;\n(reste B; # )\nRESTE C") == "2 [2], 3 [3, 4]"
  expect skimmed("reste A));\nreste B") == "1 [1, 2]"
  expect skimmed("(".repeat(100_000) + "reste A; reste B").ends_with(", 1 [], 1 [1, 1]")
}

test "any text can be skimmed" (text: Text) { expect 1 <= skim(text).size <= 1 + text.count("(") }
