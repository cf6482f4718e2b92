// These tests give generated files to the new reader and to the real Python code.
import unicode
import ./drafts { Draft }
import ./lookalikes
import ./parser
import ./plans { Plan }

test "a valid file is confirmed by the old reader and writer" (plan: Plan) {
  text = plans.file_text(plan)
  expect run(text, reader.read(text).register).agrees()
}

fn expect_readers_agree(text: Str) {
  reading = reader.read(text) catch _ {
    expect second_opinion(text) == "the old reader refuses it too"
    return
  }

  expect run(text, reading.register).agrees()
}

test "the two readers accept and refuse the same groups" (draft: Draft) {
  expect_readers_agree(drafts.File(draft).text)
}

const marked_in_full = `1/2 PP à (A; pp-B); reste (PP C; {US A; NP B})`

const every_feature =
  "\u{feff}1/4 Léa d'A.; # x\r\nreste \{US Jo-Lu;\tNP (B; (1/3 C; 2/3 LÉA D’A.))}"

const stray_characters = " \n\r\u{a0}\u{c}\u{0}\u{85}\u{200b}\u{feff}\u{301}#;()\{}/07٣²-.',_xßİ"

const stray_words: List<Text> = [
  "", " reste ", "us", " NP", "1/2", "; reste D", "; 0/1 D", "reste.", " us-", " à ", "À", " PP ",
  "pp.",
]

test "the two readers treat every small damage alike" {
  chars = each(every_feature, marked_in_full).char_list().map(c => "{c}")
  damage = stray_characters.char_list().map(c => "{c}") + stray_words
  for at in 0..chars.size {
    (before, after) = (chars[..at].join(""), chars[at + 1..].join(""))
    expect_readers_agree(before)
    for piece in damage {
      expect_readers_agree(before + piece + after)
      expect_readers_agree(before + piece + chars[at] + after)
    }
  }
}

// The claims take a name's key and its likeness on trust, so they're compared with Python's here.
test "the two readers agree on which spellings are one person, and which look alike" {
  var names = List<Text>()
  for code in 0x41..0x2000 {
    if code is 0x530..=0x1dff { continue }  // This leaves Latin, Greek and Cyrillic.
    if Char.of(u32(code)) is some(c) and unicode.is_letter(c) {
      for accent in ["", "\u{301}", "\u{308}", "\u{327}"] { names.push("Jo {c}{accent}") }
    }
  }

  // Both refusals list the same people in the same sets.
  all = names.join("; ")
  sets = lookalikes.sets(parser.parse(all)).map(people => people.map(who => who.name.text))
  reason = "these names may be one person: {sets.map(set => set.join(", ")).join("; ")}"
  expect Old.read(all) fails old.Refused(refusal) and refusal.reason == reason

  // Each person's spellings are summed alike, in a file that has nobody else from their set.
  var files = List<List<Text>>()
  for _, alike in names.group_by(name => notation.likeness(Name(name).key)) {
    for at, spellings in alike.group_by(name => Name(name).key).values() {
      files.grow_to(at + 1, [])
      files[at].extend(spellings)
    }
  }

  for file in files {
    text = file.join("; ")
    register = reader.read(text).register
    expect register.holders.size < file.size and run(text, register).agrees()
  }
}

// The readers could share a mistake, so the tests below take their answers from Unicode.
// These are all of its mandatory breaks, which are classes BK, CR, LF and NL in UAX #14.
const line_breaks = "\n\u{b}\u{c}\r\u{85}\u{2028}\u{2029}"

test "in neither reader does a comment go on past any kind of line break" {
  for c in line_breaks.chars {
    // What follows is a mistake, which only goes unnoticed if it's taken as a comment.
    expect reader.read("A # note{c}?") fails _
    expect Old.read("A # note{c}?") fails old.Refused { .. }
  }
}

test "neither reader takes an invisible character for part of a word" {
  var invisibles = List<Char>()
  for code in 0..=0x10ffff {
    if Char.of(u32(code)) is some(c) and unicode.is_default_ignorable(c) { invisibles.push(c) }
  }

  expect invisibles.has('\u{200b}')
  for c in invisibles {
    for text in ["A; {c}", "A; B{c}"] {
      expect reader.read(text) fails _
      expect Old.read(text) fails old.Refused { .. }
    }
  }
}
