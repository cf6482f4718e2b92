// Finds the people in a file who may be one person, typed in different ways.
import ./notation { Name, Recipient, likeness }

// Where a file first names somebody.
pub data Mention { name: Name, line: Int }

pub spec fn names(recipient: Recipient, key: Text) -> Bool {
  match recipient {
    :holder(name, _) => name.key == key
    :split(usufruct, bare, _) => names(usufruct, key) or names(bare, key)
    :group(group) => any entry in group.entries { names(entry.recipient, key) }
  }
}

pub spec fn has_lookalikes(file: Recipient) -> Bool {
  any a: Text {
    any b: Text {
      names(file, a) and names(file, b) and a != b and likeness(a) == likeness(b)
    }
  }
}

fn add_people(edit people: Map<Text, Mention>, recipient: Recipient) {
  claim every key: Text {
    people.has(key) == ((old people).has(key) or names(recipient, key))
  }

  match recipient {
    :holder(name, line) => if not people.has(name.key) { people[name.key] = Mention { name, line } }
    :split(usufruct, bare, _) => {
      add_people(edit people, usufruct)
      add_people(edit people, bare)
    }
    :group(group) => for entry in group.entries { add_people(edit people, entry.recipient) }
  }
}

// Returns each set of people whose names look alike. The sets and their people are in the file's
// order.
pub fn sets(file: Recipient) -> List<List<Mention>> {
  claim result.is_empty() == not has_lookalikes(file)
  claim every set in result { set.size > 1 }

  var people = Map<Text, Mention>()
  add_people(edit people, file)
  keys = people.keys()
  groups = keys.group_by(key => likeness(key))

  // A group's first two keys are two people who look alike.
  prove every like, group in groups {
    (every key in group { people.has(key) and likeness(key) == like })
      and (group.size < 2 or group[0] != group[1])
  } by {
    filter_keeps_distinct(keys, like)
  }

  alike = groups.values().filter(group => group.size > 1)
  prove if alike.size > 0 {
    names(file, alike[0][0])
      and names(file, alike[0][1])
      and alike[0][0] != alike[0][1]
      and likeness(alike[0][0]) == likeness(alike[0][1])
  }

  alike.map(group => group.map(key => people[key]))
}

proof fn filter_keeps_distinct(keys: [Text], like: Text) {
  require keys.all_distinct(key => key)
  claim keys.filter(key => likeness(key) == like).all_distinct(key => key)

  if keys.size > 0 { filter_keeps_distinct(keys[..keys.size - 1], like) }
}
