// Decides whether a file is refused. Every group has to give out exactly what it receives, and no
// two people's names may look alike.
import ./fraction { Fraction }
import ./lookalikes { Mention, has_lookalikes }
import ./notation { Entry, Group, Recipient }
import ./ratio { Ratio, is_above, plus, same, whole }

pub type Fault =
  | ambiguous(List<Int>)  // It has a remainder on each of these lines.
  | mixed                 // It has equal shares beside fractions or a remainder.
  | unbalanced(Fraction)  // This is what its stated fractions add up to.
  | alike(List<Mention>)  // These people's names look alike, in whichever groups they are.

pub data Problem { line: Int, fault: Fault }

pub spec fn says_ambiguous(reason: Str) -> Bool { reason.contains("ambiguous") }

pub Problem is Shown {
  fn text(self) -> Text {
    claim if @fault is :ambiguous(_) { says_ambiguous(result) }

    "line {@line}: " + match @fault {
      :ambiguous(lines) => "ambiguous: this group's remainder is claimed "
        + lines.map(line => "on line {line}").join(" and ")
      :mixed => "this group mixes equal shares with fractions or a remainder"
      :unbalanced(total) => "the fractions in this group add up to {total}, not 1"
      :alike(people) => "these names may be one person: "
        + people.map(person => "{person.name.text} (line {person.line})").join(", ")
    }
  }
}

pub spec fn stated_sum(entries: [Entry]) -> Ratio {
  last = entries.last() else return whole(0)
  before = stated_sum(entries[..entries.size - 1])
  if last.portion is :stated(fraction) { plus(before, fraction.value()) } else { before }
}

spec fn remainder_count(group: Group) -> Int {
  group.entries.count(entry => entry.portion is :remainder(_))
}

pub spec fn is_balanced(group: Group) -> Bool {
  if group.entries.any(entry => entry.portion is :equal) {
    return group.entries.all(entry => entry.portion is :equal)
  }

  match remainder_count(group) {
    0 => same(stated_sum(group.entries), whole(1))
    1 => not is_above(stated_sum(group.entries), whole(1))
    else => false
  }
}

pub spec fn is_balanced_throughout(recipient: Recipient) -> Bool {
  match recipient {
    :holder(_, _) => true
    :split(usufruct, bare, _) => is_balanced_throughout(usufruct) and is_balanced_throughout(bare)
    :group(group) => is_balanced(group)
      and every entry in group.entries { is_balanced_throughout(entry.recipient) }
  }
}

// Counts the groups, at any depth, that have two or more remainders.
pub spec fn ambiguous_groups(recipient: Recipient) -> Int {
  match recipient {
    :holder(_, _) => 0
    :split(usufruct, bare, _) => ambiguous_groups(usufruct) + ambiguous_groups(bare)
    :group(group) => (if remainder_count(group) >= 2 { 1 } else { 0 })
      + group.entries.sum(entry => ambiguous_groups(entry.recipient))
  }
}

fn stated_fractions(entries: [Entry]) -> List<Fraction> {
  claim fraction.total(result) == stated_sum(entries)

  entries.filter_map(entry => if entry.portion is :stated(stated) { stated } else { none })
}

pub fn stated_total(entries: [Entry]) -> Fraction {
  claim same(result.value(), stated_sum(entries))

  fraction.sum(stated_fractions(entries))
}

fn fault_of(group: Group) -> Fault? {
  claim (result is some(:ambiguous(_))) == (remainder_count(group) >= 2)
  claim (result is none) == is_balanced(group)

  remainders = group.remainder_lines()
  if remainders.size > 1 { return :ambiguous(remainders) }

  equals = group.entries.count(entry => entry.portion is :equal)
  if equals > 0 {
    return if equals < group.entries.size { :mixed } else { none }
  }

  total = stated_total(group.entries)
  proof ratio.same_compares_alike(total.value(), stated_sum(group.entries))
  if total.is_above_one() or (remainders.is_empty() and not total.is_one()) {
    return :unbalanced(total)
  }

  none
}

// Lists every faulty group, in the file's order, even one that's inside another.
fn group_problems(recipient: Recipient) -> List<Problem> {
  claim result.is_empty() == is_balanced_throughout(recipient)
  claim result.count(problem => problem.fault is :ambiguous(_)) == ambiguous_groups(recipient)

  match recipient {
    :holder(_, _) => []
    :split(usufruct, bare, _) => group_problems(usufruct) + group_problems(bare)
    :group(group) => {
      var found = List<Problem>()
      if fault_of(group) is some(fault) { found.push(Problem { line: group.line, fault }) }
      for entry in group.entries { found.append(group_problems(entry.recipient)) }
      found
    }
  }
}

pub spec fn is_acceptable(file: Recipient) -> Bool {
  is_balanced_throughout(file) and not has_lookalikes(file)
}

pub fn problems(file: Recipient) -> List<Problem> {
  claim result.is_empty() == is_acceptable(file)
  claim result.count(problem => problem.fault is :ambiguous(_)) == ambiguous_groups(file)

  group_problems(file)
    + lookalikes.sets(file).map(people => Problem { line: people[0].line, fault: :alike(people) })
}
