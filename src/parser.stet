// Reads the shorthand's syntax, which README.md describes.
import big { Nat }
import scan { ParseError }
import system
import unicode
import ./fraction { Fraction }
import ./notation { Entry, Group, Name, Portion, Recipient, is_combining_accent }

const digits = ascii_set("0123456789")

// French typography puts a no-break space before a semicolon.
fn is_blank(c: Char) -> Bool { c is ' ' | '\t' | '\u{a0}' | '\u{202f}' }

// A comment ends wherever an editor may start a new line, so that it can't hide an entry.
fn ends_comment(c: Char) -> Bool {
  c is '\n' | '\u{b}' | '\u{c}' | '\r' | '\u{85}' | '\u{2028}' | '\u{2029}'
}

// A few letters and accents are invisible, and would make one word look just like another.
fn begins_word(c: Char) -> Bool { unicode.is_letter(c) and not unicode.is_default_ignorable(c) }

fn is_accent(c: Char) -> Bool {
  is_combining_accent(c) and not unicode.is_default_ignorable(c)
}

fn is_period_or_hyphen(c: Char) -> Bool { c is '.' | '-' }

fn continues_word(c: Char) -> Bool {
  begins_word(c) or is_accent(c) or is_period_or_hyphen(c) or c is '\'' | '’'
}

fn is_keyword(word: Str) -> Bool {
  ["reste", "us", "np", "pp"].any(keyword => word.equals_no_case_ascii(keyword))
}

// What a recipient is inside, at any depth: nothing special, a split's braces, or what PP marks.
type Scope = unmarked | split | full

type Parser { input: scan.Scanner, lines: scan.LineIndex }

// Starts at the file's first entry.
fn Parser.new(text: Str) -> Parser {
  source = text.trim_prefix("\u{feff}")
  var parser = Parser { input: scan.new(source), lines: scan.LineIndex(source) }
  parser.skip_space()
  parser
}

fn Parser.line(self) -> Int { @lines.line_at(@input.offset()) }

fn Parser.skip_space(edit self) {
  loop {
    _ = @input.eat_chars_while(c => is_blank(c) or c is '\n' | '\r')
    if not @input.eat("#") { return }
    _ = @input.eat_chars_while(c => not ends_comment(c))
  }
}

fn Parser.eat_mark(edit self, mark: Str) -> Bool {
  @skip_space()
  @input.eat(mark)
}

fn is_preposition(word: Str) -> Bool { unicode.nfc(word) is "à" | "À" }

// A keyword ends at the periods and hyphens that follow it, which are dropped. Any other word keeps
// them, and goes on.
fn read_word(edit input: scan.Scanner) -> Text {
  stem = input.eat_chars_while(c => continues_word(c) and not is_period_or_hyphen(c))
  if not is_keyword(stem) { return stem + input.eat_chars_while(continues_word) }
  _ = input.eat_chars_while(is_period_or_hyphen)
  stem
}

// Consumes the next word on this line, if there is one and it passes the test.
fn Parser.eat_word(edit self, accepts: fn(Str) -> Bool) -> Text? {
  var ahead = @input
  _ = ahead.eat_chars_while(is_blank)
  if not begins_word(try ahead.peek()) { return none }
  word = read_word(edit ahead)
  if not accepts(word) { return none }
  @input = ahead
  word
}

fn Parser.eat_keyword(edit self, keyword: Str) -> Bool {
  @skip_space()
  @eat_word(word => word.equals_no_case_ascii(keyword)) is not none
}

fn Parser.expected(self, what: Str) -> ParseError { @input.error("expected {what}") }

fn Parser.number(edit self) -> Nat {
  Nat.parse_decimal(@input.eat_while(digits), system.no_limit) else fail @expected("a number")
}

fn Parser.portion(edit self) -> Portion {
  if @eat_keyword("reste") { return :remainder(@line()) }
  if @input.peek_byte() is not some('0'..='9') { return :equal }

  start = @input.offset()
  numerator = @number()
  if not @input.eat("/") { fail @expected("'/'") }
  denominator = @number()
  if denominator.is_zero() { fail @input.error_at(start, "this fraction divides by zero") }
  if @input.peek() is some(next) and unicode.is_letter(next) {
    fail @input.error("a fraction is digits alone, with no letter joined to it")
  }

  :stated(Fraction(numerator, denominator))
}

// A name stops at a keyword and at the end of its line, so a semicolon that's missing there is
// noticed.
fn Parser.holder(edit self) -> Recipient {
  line = @line()
  first = @eat_word(word => not is_keyword(word) and not is_preposition(word))
  var words: List<Text> = [first else fail @expected(`a name, '(' or '{'`)]
  while @eat_word(word => not is_keyword(word)) is some(word) { words.push(word) }
  :holder(Name(words.join(" ")), line)
}

fn Parser.group(edit self, start: Size, scope: Scope) -> Recipient {
  var entries = List<Entry>()
  while entries.is_empty() or @eat_mark(";") {
    portion = @portion()
    entries.push(Entry { portion, recipient: @recipient(scope) })
  }

  :group(Group { line: @lines.line_at(start), entries })
}

fn Parser.split(edit self, start: Size) -> Recipient {
  if not @eat_keyword("us") { fail @expected("US") }
  usufruct = @recipient(:split)
  if not @eat_mark(";") { fail @expected("';'") }
  if not @eat_keyword("np") { fail @expected("NP") }
  bare_ownership = @recipient(:split)
  if not @eat_mark("}") { fail @expected("'}'") }
  :split(usufruct, bare_ownership, @lines.line_at(start))
}

// Consumes any PP, and returns the scope of what follows. A share outside braces is full ownership
// already, so the tree needs no mark, as long as PP and splits are kept apart.
fn Parser.scope(edit self, outer: Scope) -> Scope {
  @skip_space()
  start = @input.offset()
  if not @eat_keyword("pp") { return outer }
  if outer is :split {
    fail @input.error_at(start, "a share of US or NP can't be marked PP")
  }

  :full
}

fn Parser.recipient(edit self, outer: Scope) -> Recipient {
  max_depth 1000

  scope = @scope(outer)
  @skip_space()
  if @eat_word(is_preposition) is not none { @skip_space() }
  start = @input.offset()
  if @input.eat("(") {
    group = @group(start, scope)
    if not @eat_mark(")") { fail @expected("';' or ')'") }
    return group
  }

  if not @input.eat("\{") { return @holder() }
  match scope {
    :unmarked => @split(start)
    :split => fail @input.error_at(start, "only full ownership can be split into US and NP")
    :full => fail @input.error_at(start, "a share that's marked PP can't be split into US and NP")
  }
}

pub fn parse(text: Str) -> Recipient {
  var parser = Parser(text)
  file = parser.group(parser.input.offset(), :unmarked) catch TooDeep(_) {
    fail parser.input.error("the groups are nested too deeply")
  }

  if not parser.input.is_at_end() { fail parser.expected("';' or the end of the file") }
  file
}

// A name that's typed outside a file may have the same blanks between its words as one inside.
pub fn typed_name(text: Str) -> Name {
  var spaced = ""
  for c in text.chars {
    spaced.push_char(if is_blank(c) { ' ' } else { c })
  }

  Name(spaced.split(' ').filter(word => not word.is_empty()).join(" "))
}

// What can be told of a group in a file that doesn't parse.
pub data SkimmedGroup { line: Int, remainder_lines: List<Int> = [] }

// Finds the groups by their brackets alone, in the file's order, and passes over any mistake.
pub fn skim(text: Str) -> List<SkimmedGroup> {
  var parser = Parser(text)
  var groups: List<SkimmedGroup> = [SkimmedGroup { line: parser.line() }]
  var open = List<Int?>()  // Each open bracket's place in `groups`, or none for a split's.
  while not parser.input.is_at_end() {
    line = parser.line()
    if parser.eat_keyword("reste") {
      innermost = if open.last() is some(bracket) { bracket } else { some(0) }
      if innermost is some(at) { groups[at].remainder_lines.push(line) }
    } else if parser.eat_word(_ => true) is none {
      match parser.input.next() {
        some('(') => {
          open.push(groups.size)
          groups.push(SkimmedGroup { line })
        }
        some('{') => open.push(none)
        some(')' | '}') => _ = open.pop()
        else => {}
      }
    }

    parser.skip_space()
  }

  groups
}
