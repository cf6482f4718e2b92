// The shorthand as it's written, before anything is checked or worked out.
import unicode
import ./fraction { Fraction }

pub data Name {
  text: Text,
  key: Text,  // Two names with the same key are the same person.
}

// The text has one space between its words.
pub fn Name.new(text: Str) -> Name {
  // name_key keeps ı apart from i, though both are I in capitals.
  var key = unicode.name_key(text.replace("ı", "i")).replace("’", "'").replace("\u{2bc}", "'")
  for mark in [".", "-", "'"] { key = key.replace("{mark} ", mark) }
  Name { text, key }
}

pub fn is_combining_accent(c: Char) -> Bool { c is '\u{300}'..='\u{36f}' }

// What's left of a key without the details that are often typed differently.
pub fn likeness(key: Str) -> Text {
  var letters = ""
  for c in unicode.nfd(key).chars {
    match c {
      ' ' | '.' | '-' | '\'' => {}
      'œ' => letters.add("oe")
      'æ' => letters.add("ae")
      else => if not is_combining_accent(c) { letters.push_char(c) }
    }
  }

  letters
}

pub type Portion = stated(Fraction) | remainder(line: Int) | equal

pub type Recipient =
  | holder(name: Name, line: Int)
  | group(Group)
  | split(usufruct: Recipient, bare_ownership: Recipient, line: Int)

pub data Entry { portion: Portion, recipient: Recipient }

// A whole file is a group too, which begins where its first entry does.
pub data Group { line: Int, entries: List<Entry> }

pub fn Group.remainder_lines(self) -> List<Int> {
  claim result.size == @entries.count(entry => entry.portion is :remainder(_))

  @entries.filter_map(entry => if entry.portion is :remainder(line) { line } else { none })
}

pub table Right  | title: Str {
  usufruct       | "Usufruct"
  bare_ownership | "Bare ownership"
}

pub spec fn Right.other(self) -> Right {
  if self is :usufruct { :bare_ownership } else { :usufruct }
}
