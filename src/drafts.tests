// Files for tests to draw that may have any faulty group, and a model of why each is refused.
import ./exact { Exact }
import ./plans { Plan }

pub type Twelfths = Int where 0 <= it <= 13
pub type Mark = equal | remainder | stated(Twelfths)
pub data Item { mark: Mark, draft: Draft }

pub type Draft =
  | person
  | valid(Plan)
  | group(first: Item, others: List<Item>)
  | split(usufruct: Draft, bare_ownership: Draft)

// A draft's text, and why it's refused. There are no reasons if it's valid.
pub data File { text: Text = "", reasons: List<Text> = [] }

pub fn File.new(draft: Draft) -> File {
  var file = File {}
  file.add(draft, false)
  file
}

fn File.line(self) -> Int { @text.count("\n") + 1 }

fn File.add(edit self, draft: Draft, is_in_split: Bool) {
  match draft {
    :person => @text.add("Odile")
    :valid(plan) => @text.add(plans.written(plan, is_in_split))
    :group(first, others) => @add_group([first] + others, is_in_split)

    // A split can't be inside another, so there it's written as two halves.
    :split(a, b) if is_in_split =>
      @add_group([Item { mark: :equal, draft: a }, Item { mark: :equal, draft: b }], true)
    :split(a, b) => {
      @text.add("\{US ")
      @add(a, true)
      @text.add("; NP ")
      @add(b, true)
      @text.add("}")
    }
  }
}

// Each entry begins a line.
fn File.add_group(edit self, items: [Item], is_in_split: Bool) {
  (line, place) = (@line(), @reasons.size)
  var remainder_lines = List<Int>()
  for at, item in items {
    @text.add(if at == 0 { "(\n" } else { ";\n" })
    match item.mark {
      :equal => {}
      :stated(n) => @text.add("{n}/12 ")
      :remainder => {
        remainder_lines.push(@line())
        @text.add("reste ")
      }
    }

    @add(item.draft, is_in_split)
  }

  @text.add(")")
  if fault(items, remainder_lines) is some(why) { @reasons.insert(place, "line {line}: {why}") }
}

fn fault(items: [Item], remainder_lines: [Int]) -> Text? {
  if remainder_lines.size >= 2 {
    lines = remainder_lines.map(line => "{line}").join(" and on line ")
    return "ambiguous: this group's remainder is claimed on line {lines}"
  }

  if items.all(item => item.mark is :equal) { return none }
  if items.any(item => item.mark is :equal) {
    return "this group mixes equal shares with fractions or a remainder"
  }

  total = items.sum(item => if item.mark is :stated(n) { n } else { 0 })
  if total == 12 or (total < 12 and remainder_lines.size == 1) { return none }
  "the fractions in this group add up to {Exact.parse("{total}/12")}, not 1"
}

// One level of what surrounds a group.
pub type Layer =
  | entry(before: List<Item>, mark: Mark, after: List<Item>)
  | usufruct(bare_ownership: Draft)
  | bare_ownership(usufruct: Draft)

// A group with two remainders among any other entries, inside any layers.
pub data Ambiguous {
  before: List<Item>,
  first: Draft,
  between: List<Item>,
  second: Draft,
  after: List<Item>,
  layers: List<Layer>,
}

pub fn Ambiguous.file(self) -> File {
  (first, second) =
    (Item { mark: :remainder, draft: @first }, Item { mark: :remainder, draft: @second })
  var draft = group_of(@before + [first] + @between + [second] + @after)
  for layer in @layers {
    draft = match layer {
      :entry(before, mark, after) => group_of(before + [Item { mark, draft }] + after)
      :usufruct(other) => :split(draft, other)
      :bare_ownership(other) => :split(other, draft)
    }
  }

  File(draft)
}

fn group_of(items: [Item]) -> Draft { :group(items[0], copy items[1..]) }

// Each of these is a syntax error in place of any semicolon. Some also add a remainder to the group
// that they land in.
pub table Slip  | written: Str                  | adds_remainder: Bool {
  missing       | " "                           | false
  comma         | ","                           | false
  doubled       | ";;"                          | false
  decimal       | "; 0.5 Oreste;"               | false
  over_zero     | "; 1/0 Restez;"               | false
  no_braces     | "; US Odile; NP Marc;"        | false
  split_twice   | `; {US {US A; NP B}; NP C};`  | false
  bare_portions | `; {US reste A; NP reste B};` | false
  full_in_split | `; {US (PP A); NP B};`        | false
  split_in_full | `; PP ({US A; NP B});`        | false
  in_a_name     | "; Marc reste Odile;"         | true
  twice         | "; reste reste Odile;"        | true
  after_right   | "; NP reste Odile;"           | true
  with_nobody   | "; reste ;"                   | true
}

// Puts this slip in place of one of the text's semicolons, which `place` picks.
pub fn Slip.made_in(self, text: Str, place: u16) -> Text {
  pieces = text.split(';').list()
  at = 1 + Int(place) % (pieces.size - 1)
  pieces[..at].join(";") + @written + pieces[at..].join(";")
}
