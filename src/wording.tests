// These tests change the wording of a generated file, and give it to each reader. A wording that's
// allowed has to get the same answers as the plain one, and any other has to be refused.
import unicode
import ./drafts { Ambiguous, Draft, Slip }
import ./old { Old }
import ./plans { Person, Plan }
import ./reader
import ./report

// The report, or the reasons for a refusal. A syntax error's column depends on the wording.
fn new_answer(text: Str) -> List<Text> {
  reading = reader.read(text) catch refusal {
    return refusal.reasons.map(reason => match reason.cut_text(", column ") {
      (line, some(after)) => "{line}:{after.cut(':').1 else ""}"
      else => reason
    })
  }

  [report.shares_text(reading)]
}

// The rewritten file and the shares, or as much of them as comes before a refusal.
fn old_answer(text: Str) -> List<Text> {
  rewritten = Old.rewrite(text) catch old.Refused(_) { return [] }
  holders = Old.read(text) catch old.Refused(refusal) { return [rewritten, refusal.reason] }
  [rewritten] + holders.map(holder => "{holder}")
}

fn expect_same_answers(worded: Str, plain: Str) {
  expect new_answer(worded) == new_answer(plain)
  expect old_answer(worded) == old_answer(plain)
}

fn begins_with_person(text: Str) -> Bool {
  Person.all.any(person => text.starts_with(person.spelling))
}

// Where each of a generated file's recipients begins.
fn recipients(text: Str) -> List<Int> {
  var starts = List<Int>()
  for (at, c) in unicode.char_indices(text) {
    if c is '(' | '{' or begins_with_person(text[at..]) { starts.push(at) }
  }

  starts
}

table Gap  | written: Str {
  nothing  | ""
  space    | " "
  no_break | "\u{a0}"
  new_line | "\n"
  comment  | "# reste. A;\n"
}

// Marks after keywords

table Mark | written: Str {
  period   | "."
  hyphen   | "-"
}

data Ending { is_upper: Bool, first: Mark, others: List<Mark>, gap: Gap }

// Gives the text's keywords these endings in turn, and compares it with one that has no marks.
fn expect_marks_ignored(text: Str, endings: [Ending; 3]) {
  var marked = "", plain = "", count = 0
  for piece in text.split(' ') {
    keyword = ["reste", "US", "NP"].first_where(word => piece.ends_with(word)) else {
      marked.add("{piece} ")
      plain.add("{piece} ")
      continue
    }

    ending = endings[count % endings.size]
    count += 1
    typed = if ending.is_upper { unicode.upper(keyword) } else { unicode.lower(keyword) }
    marks = ([ending.first] + ending.others).map(mark => mark.written).join("")
    marked.add("{piece.trim_suffix(keyword)}{typed}{marks}{ending.gap.written}")
    plain.add("{piece} {ending.gap.written}")
  }

  expect_same_answers(marked, plain)
}

test "marks after keywords change no share and no refusal" (draft: Draft, endings: [Ending; 3]) {
  expect_marks_ignored(drafts.File(draft).text, endings)
}

test "marks hide no remainder, even in a file that doesn't parse" (
  draft: Ambiguous,
  place: u16,
  endings: [Ending; 3],
) {
  file = draft.file()
  for text in [file.text] + Slip.all.map(slip => slip.made_in(file.text, place)) {
    expect new_answer(text).any(reason => reason.contains(": ambiguous: "))
    expect_marks_ignored(text, endings)
  }
}

// à before a recipient

// These are all the ways that Unicode has of writing the word.
table Preposition  | written: Str {
  lower            | "à"
  upper            | "À"
  lower_decomposed | "a\u{300}"
  upper_decomposed | "A\u{300}"
  lower_tone_mark  | "a\u{340}"
  upper_tone_mark  | "A\u{340}"
}

data Lead { word: Preposition?, gap: Gap }

// Gives the text's recipients these leads in turn, and compares it with one that has no "à".
fn expect_prepositions_ignored(text: Str, leads: [Lead; 5]) {
  var worded: Text = text, plain: Text = text
  for count, at in reverse recipients(text) {
    lead = leads[count % leads.size]
    needs_space = lead.gap is :nothing and begins_with_person(text[at..])
    gap: Str = if needs_space { " " } else { lead.gap.written }
    worded.insert(at, "{lead.word?.written else ""}{gap}")
    plain.insert(at, gap)
  }

  expect_same_answers(worded, plain)
}

test "à before a recipient changes nobody's share" (plan: Plan, leads: [Lead; 5]) {
  expect_prepositions_ignored(plans.file_text(plan), leads)
}

test "à before a recipient changes no refusal" (draft: Draft, leads: [Lead; 5]) {
  expect_prepositions_ignored(drafts.File(draft).text, leads)
}

// PP before a recipient

table Casing | written: Str {
  upper      | "PP"
  lower      | "pp"
  title      | "Pp"
  inverted   | "pP"
}

data FullMark { casing: Casing, marks: List<Mark>, gap: Gap, preposition: Preposition? }

fn FullMark.written(self) -> Text {
  ending: Text = if @marks.is_empty() { " " } else { @marks.map(mark => mark.written).join("") }
  preposition: Text = if @preposition is some(word) { "{word.written} " } else { "" }
  "{@casing.written}{ending}{@gap.written}{preposition}"
}

// Whether the recipient that begins here is inside braces, or has any. It goes by counting
// brackets, where both readers parse.
fn meets_split(text: Str, start: Int) -> Bool {
  if text[..start].count("\{") > text[..start].count("}") { return true }
  var depth = 0
  for c in text[start..].chars {
    if c is '{' { return true }
    if c is '(' { depth += 1 }
    if c is ')' { depth -= 1 }
    if depth == 0 { break }
  }

  false
}

// Gives these marks in turn to the recipients that meet no split, and compares the text with one
// that has no PP.
fn expect_pp_optional(text: Str, marks: [FullMark?; 5]) {
  var marked: Text = text, plain: Text = text
  for count, at in reverse recipients(text).filter(start => not meets_split(text, start)) {
    mark = marks[count % marks.size] else continue
    marked.insert(at, mark.written())
    plain.insert(at, mark.gap.written)
  }

  expect_same_answers(marked, plain)
}

test "PP away from splits changes no holder and no share" (plan: Plan, marks: [FullMark?; 5]) {
  expect_pp_optional(plans.file_text(plan), marks)
}

test "PP away from splits changes no refusal" (draft: Draft, marks: [FullMark?; 5]) {
  expect_pp_optional(drafts.File(draft).text, marks)
}

test "PP that meets a split is refused by both readers" (
  first: Plan,
  sides: [Plan; 2],
  place: u16,
  mark: FullMark,
) {
  var text = plans.written(:equal(first, [:split(sides[0], sides[1])]))
  starts = recipients(text).filter(start => meets_split(text, start))
  text.insert(starts[Int(place) % starts.size], mark.written())
  expect new_answer(text) is [reason] and reason.contains("marked PP")
  expect Old.read(text) fails old.Refused(refusal) and refusal.reason.contains("marked PP")
}

// What follows a fraction

// Where each of a generated file's fractions ends.
fn fraction_ends(text: Str) -> List<Int> {
  var ends = List<Int>()
  for at in 1..text.size {
    if text.bytes[at - 1].is_digit() and text.bytes[at] == ' ' { ends.push(at) }
  }

  ends
}

// These begin with each kind of letter, and some would mean something after a space.
table Suffix  | written: Str {
  ordinal     | "ème"
  decomposed  | "e\u{300}mes"
  superscript | "ᵉ"
  masculine   | "º"
  for_zero    | "O"
  title_case  | "ǅ"
  invisible   | "\u{3164}"
  preposition | "à"
  full        | "PP"
  usufruct    | "US"
}

test "letters joined to any fraction are refused there, and hide no remainder" (
  draft: Draft,
  place: u16,
  suffix: Suffix,
  is_spaced: Bool,
) {
  file = drafts.File(:group(drafts.Item { mark: :stated(12), draft }, []))
  ends = fraction_ends(file.text)
  at = ends[Int(place) % ends.size]
  (before, after) = (file.text[..at], file.text[at + 1..])
  text = "{before}{suffix.written}{if is_spaced { " " } else { "" }}{after}"

  lines = before.split('\n').list()
  position = "line {lines.size}, column {lines[lines.size - 1].char_count() + 1}"
  reasons = ["{position}: a fraction is digits alone, with no letter joined to it"]
    + file.reasons.filter(reason => reason.contains(": ambiguous: "))
  expect reader.read(text) fails reader.Refused(refusal) and refusal.reasons == reasons
  expect old_answer(text) == []
}

test "a bracket, a comment or a new line needs no space after a fraction" (plan: Plan, gap: Gap) {
  text = plans.file_text(plan)
  var tight = copy text, spaced = copy text
  for at in reverse fraction_ends(text) {
    if gap is :nothing and begins_with_person(text[at + 1..]) { continue }
    tight = "{tight[..at]}{gap.written}{tight[at + 1..]}"
    spaced.insert(at + 1, gap.written)
  }

  expect_same_answers(tight, spaced)
}
