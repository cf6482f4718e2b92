// The claims take a name's key on trust. These tests say which spellings are one person.
import unicode
import ./old { Old }
import ./reader

table Word | written: Str {
  j        | "J"
  le       | "Le"
  lea      | "Lea"
  accented | "Léa"
  francois | "François"
}

type Joint = space | period | hyphen | apostrophe

table Gap  | written: Str {
  nothing  | ""
  one      | " "
  wide     | " \t "
  no_break | "\u{a0}"
}

table Apostrophe | written: Str {
  straight       | "'"
  curly          | "’"
  modifier       | "\u{2bc}"
}

type Case = as_given | upper | lower

// The choices in typing a word that don't change whose name it is.
data Style { gap: Gap, apostrophe: Apostrophe, case: Case, is_decomposed: Bool }
data Piece { joint: Joint, word: Word, style: Style }

fn Piece.typed(self) -> Text {
  joint = match @joint {
    :space => " "
    :period => "."
    :hyphen => "-"
    :apostrophe => @style.apostrophe.written
  }

  word: Text = match @style.case {
    :as_given => @word.written
    :upper => unicode.upper(@word.written)
    :lower => unicode.lower(@word.written)
  }

  "{joint}{@style.gap.written}{if @style.is_decomposed { unicode.nfd(word) } else { word }}"
}

fn typed_name(pieces: [Piece]) -> Text { "D" + pieces.map(piece => piece.typed()).join("") }

fn expect_holders(first: [Piece], second: [Piece], count: Int) {
  text = "{typed_name(first)}; {typed_name(second)}"
  expect reader.read(text).register.holders.size == count
  expect Old.read(text).size == count
}

test "a name is one person however it's typed" (typings: List<(Piece, Style)>) {
  retyped = typings.map(((piece, style)) => Piece { ..piece, style })
  expect_holders(typings.map(((piece, _)) => piece), retyped, 1)
}

test "another word, accent or mark makes another person" (shared: List<Piece>, a: Piece, b: Piece) {
  is_same = a.joint == b.joint and a.word == b.word
  expect_holders(shared + [a], shared + [b], if is_same { 1 } else { 2 })
}

test "two words aren't the same as one" {
  expect reader.read("Le Blanc; Leblanc").register.holders.size == 2
  expect Old.read("Le Blanc; Leblanc").size == 2
}
