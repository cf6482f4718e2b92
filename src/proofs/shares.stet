// Why a balanced group passes on exactly what it receives.
part of shares

// The part of a group that its first `count` entries take.
pub spec fn portions_of(group: Group, count: Int) -> Ratio {
  if count <= 0 or count > group.entries.size { return whole(0) }
  plus(portions_of(group, count - 1), portion_of(group, group.entries[count - 1]))
}

proof fn equal_portions(group: Group, count: Int) {
  require 0 <= count <= group.entries.size, group.entries.size > 0
  require every entry in group.entries { entry.portion is :equal }
  claim same(portions_of(group, count), Ratio { top: count, bottom: group.entries.size })

  if count > 0 { equal_portions(group, count - 1) }
}

spec fn remainders_in(entries: [Entry]) -> Int {
  entries.count(entry => entry.portion is :remainder(_))
}

// The entries so far take their stated fractions, and the remainder if it's among them.
proof fn unequal_portions(group: Group, count: Int) {
  require 0 <= count <= group.entries.size, remainders_in(group.entries[..count]) <= 1
  require every entry in group.entries { entry.portion is not :equal }
  claim portions_of(group, count)
    == if remainders_in(group.entries[..count]) == 0 {
      stated_sum(group.entries[..count])
    } else {
      plus(stated_sum(group.entries[..count]), minus(whole(1), stated_sum(group.entries)))
    }

  if count > 0 {
    unequal_portions(group, count - 1)
    entry = group.entries[count - 1]
    ratio.plus_reorders(
      stated_sum(group.entries[..count - 1]),
      minus(whole(1), stated_sum(group.entries)),
      portion_of(group, entry),
    )
  }
}

pub proof fn portions_total_one(group: Group) {
  require is_balanced(group)
  claim same(portions_of(group, group.entries.size), whole(1))

  size = group.entries.size
  if group.entries.any(entry => entry.portion is :equal) {
    equal_portions(group, size)
  } else {
    unequal_portions(group, size)
  }
}
