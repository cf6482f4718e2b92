// The claims take a name's key and its likeness on trust. These tests say which spellings are one
// person, and which look alike.
import unicode
import ./drafts { Draft }
import ./old { Old }
import ./parser
import ./reader { reasons }

test "case, apostrophes and how an accent is typed don't make another person" {
  expect Name("Léa d’Arc").key == Name("LE\u{301}A D'ARC").key
  expect Name("Léa").key != Name("Lea").key
  expect Name("Weiß").key == Name("Weiss").key
}

// Words with the same letters look alike.
table Word   | written: Str | letters: Str {
  j          | "J"          | "j"
  le         | "Le"         | "le"
  lea        | "Lea"        | "lea"
  accented   | "Léa"        | "lea"
  francois   | "François"   | "francois"
  no_cedilla | "Francois"   | "francois"
  oe_joined  | "Bœuf"       | "boeuf"
  oe_apart   | "Boeuf"      | "boeuf"
  ae_joined  | "Lǽa"        | "laea"
  ae_apart   | "Laea"       | "laea"
  dotless    | "Işık"       | "isik"
  dotted     | "İşik"       | "isik"
}

type Joint = nothing | space | period | hyphen | apostrophe

table Gap  | written: Str {
  nothing  | ""
  one      | " "
  wide     | " \t "
  no_break | "\u{a0}"
}

table Apostrophe | written: Str {
  straight       | "'"
  curly          | "’"
  modifier       | "\u{2bc}"
}

type Case = as_given | upper | lower

// The choices in typing a word that don't change whose name it is.
data Style { gap: Gap, apostrophe: Apostrophe, case: Case, is_decomposed: Bool }
data Piece { joint: Joint, word: Word, style: Style }

fn Piece.typed(self) -> Text {
  joint = match @joint {
    :nothing => ""
    :space => " "
    :period => "."
    :hyphen => "-"
    :apostrophe => @style.apostrophe.written
  }

  word: Text = match @style.case {
    :as_given => @word.written
    :upper => unicode.upper(@word.written)
    :lower => unicode.lower(@word.written)
  }

  gap: Str = if @joint is :nothing { "" } else { @style.gap.written }
  "{joint}{gap}{if @style.is_decomposed { unicode.nfd(word) } else { word }}"
}

fn typed_name(pieces: [Piece]) -> Text { "D" + pieces.map(piece => piece.typed()).join("") }

fn Piece.is_same_person(self, other: Piece) -> Bool {
  @joint == other.joint and @word == other.word
}

fn expect_holders(first: [Piece], second: [Piece], count: Int) {
  text = "{typed_name(first)}; {typed_name(second)}"
  expect reader.read(text).register.holders.size == count
  expect Old.read(text).size == count
}

test "a name is one person however it's typed" (typings: List<(Piece, Style)>) {
  retyped = typings.map(((piece, style)) => Piece { ..piece, style })
  expect_holders(typings.map(((piece, _)) => piece), retyped, 1)
}

test "a name that's typed outside the file is the same person" (typings: List<(Piece, Style)>) {
  holders = reader.read(typed_name(typings.map(((piece, _)) => piece))).register.holders
  retyped = typings.map(((piece, style)) => Piece { ..piece, style })
  expect holders.has(parser.typed_name(typed_name(retyped)).key)
}

// Every letter that has another case, alone and with each accent.
fn cased_spellings() -> List<Text> {
  var spellings = List<Text>()
  for code in 0..=0x10ffff {
    letter = "{Char.of(u32(code)) else continue}"
    if unicode.upper(letter) == letter and unicode.lower(letter) == letter { continue }
    spellings.push(letter)
    for accent in 0x300..=0x36f {
      spellings.push("{letter}{Char.of(u32(accent)) else continue}")
    }
  }

  spellings
}

test "any name is the same person in capitals, with its accents kept" {
  for spelling in cased_spellings() {
    // Without `nfd`, an accent that's typed after ᾳ would move to the second letter of ΑΙ.
    capitals = unicode.upper(unicode.nfd(spelling))
    expect Name(capitals).key == Name(spelling).key

    // Even then the file is refused, and has no second holder.
    expect likeness(Name(unicode.upper(spelling)).key) == likeness(Name(spelling).key)
  }
}

fn expect_alike(text: Str) {
  expect reasons(text) is [reason] and reason.contains(": these names may be one person: ")
  expect Old.read(text) fails old.Refused(refusal) and refusal.reason.contains("one person")
}

test "other letters make another person, and another accent or mark refuses the file" (
  shared: List<Piece>,
  a: Piece,
  b: Piece,
) {
  if a.is_same_person(b) {
    expect_holders(shared + [a], shared + [b], 1)
  } else if a.word.letters == b.word.letters {
    expect_alike("{typed_name(shared + [a])}; {typed_name(shared + [b])}")
  } else {
    expect_holders(shared + [a], shared + [b], 2)
  }
}

test "names look alike despite spaces, marks and joined letters, even with no share" {
  expect_alike(
    each(
      "Le Blanc; Leblanc",
      "Lebœuf; LEBOEUF",
      "Jean-Luc; Jean Luc",
      "Marc; Marc.",
      "Weiß; Weis S.",
      "İpek; Ipek",
      "İpek; IPEK",
      "1/1 Léa; 0/1 Lèa",
    )
  )
}

// Where a file first names somebody.
data Named { piece: Piece, spelling: Text, line: Int }

// Puts these names in turn in Odile's place. Returns the text, and each of those people once.
fn renamed(text: Str, pieces: [Piece; 6]) -> (Text, List<Named>) {
  var out = "", people = List<Named>()
  for at, part in text.split_text("Odile").list() {
    if at > 0 {
      piece = pieces[at % pieces.size]
      name = typed_name([piece])
      if not people.any(person => person.piece.is_same_person(piece)) {
        spelling = unicode.words(name).list().join(" ")
        people.push(Named { piece, spelling, line: out.count("\n") + 1 })
      }

      out.add(name)
    }

    out.add(part)
  }

  (out, people)
}

fn alike_sets(people: [Named]) -> List<List<Named>> {
  var sets = List<List<Named>>()
  for person in people {
    set = people.filter(other => other.piece.word.letters == person.piece.word.letters)
    if set.size > 1 and set[0] == person { sets.push(set) }
  }

  sets
}

test "each set of names that look alike is a reason, after any faulty groups" (
  draft: Draft,
  pieces: [Piece; 6],
) {
  file = drafts.File(draft)
  (text, people) = renamed("{file.text};\n\{US Odile;\nNP (Odile; Odile)};\nOdile", pieces)
  sets = alike_sets(people)
  expected = sets.map(set => {
    names = set.map(person => "{person.spelling} (line {person.line})").join(", ")
    "line {set[0].line}: these names may be one person: {names}"
  })

  expect reasons(text) == file.reasons + expected

  if file.reasons.is_empty() and sets.is_empty() {
    expect Old.read(text).size == reader.read(text).register.holders.size
  } else {
    expect Old.read(text) fails old.Refused { .. }
  }
}
