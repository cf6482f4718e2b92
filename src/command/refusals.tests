// Faulty groups and syntax errors, and that nothing hides two remainders. Files that are refused
// for their names alone are in names.tests.
import server/scenarios { run_command }
import ../drafts { Ambiguous }
import ../main { expect_refused, with_file }

test "a refused file prints every reason, and no shares" with scenarios {
  expect_refused("1/2\n(reste A;\nreste B);\n1/3 (1/2 C; D)", [
    "line 1: the fractions in this group add up to 5/6, not 1",
    "line 2: ambiguous: this group's remainder is claimed on line 2 and on line 3",
    "line 4: this group mixes equal shares with fractions or a remainder",
  ])
}

test "a group that gives out too much can't make up for another" with scenarios {
  expect_refused("1/2 (3/2 Odile);\n1/2 (1/2 Marc)\n", [
    "line 1: the fractions in this group add up to 3/2, not 1",
    "line 2: the fractions in this group add up to 1/2, not 1",
  ])
}

// Syntax errors

test "a syntax error refuses the file" with scenarios {
  expect_refused("1/0 A", ["line 1, column 1: this fraction divides by zero"])
}

test "a period doesn't make US and NP part of a name" with scenarios {
  expect_refused("US. Odile; NP. Marc\n", [`line 1, column 1: expected a name, '(' or '{'`])
}

test "a name can't begin with à" with scenarios {
  expect_refused("1/2 Marc; reste à à Odile\n", [`line 1, column 19: expected a name, '(' or '{'`])
}

test "a misplaced PP is a syntax error" with scenarios {
  (entry, reason) = each(
    ("1/2 Odile PP", "column 11: expected ';' or the end of the file"),
    ("PP 1/2 Odile", `column 4: expected a name, '(' or '{'`),
    ("1/2 à PP Odile", `column 7: expected a name, '(' or '{'`),
    ("1/2 PP PP Odile", `column 8: expected a name, '(' or '{'`),
  )
  expect_refused("{entry}; reste Marc\n", ["line 1, {reason}"])
}

test "PP inside a split is a syntax error" with scenarios {
  expect_refused("\{US Odile; NP (Marc; PP Léa)}\n", [
    "line 1, column 22: a share of US or NP can't be marked PP",
  ])
}

const joined = "a fraction is digits alone, with no letter joined to it"

test "a letter that's joined to a fraction refuses the file" with scenarios {
  (text, column) = each(
    ("1/8ème Odile; 3/8 Marc; reste Odile", 4),
    ("1/1O Odile; reste Marc", 4),
    ("250/1000èmes Odile; reste Marc", 9),
    ("1/2Odile; reste Marc", 4),
    ("1/2à Odile; reste Marc", 4),
    ("1/2PP Odile; reste Marc", 4),
  )
  expect_refused("{text}\n", ["line 1, column {column}: {joined}"])
  with_file("{text}\n", () => {
    ran = run_command("in --price 1000")
    expect ran.exit_code == 1 and ran == run_command("in")
  })
}

// Two remainders

test "a generated file with two remainders is called ambiguous" (draft: Ambiguous) with scenarios {
  file = draft.file()
  expect file.reasons.any(reason => reason.contains(": ambiguous: "))
  expect_refused(file.text, file.reasons)
}

test "a period doesn't hide two remainders" with scenarios {
  expect_refused("Reste. Odile; Reste. Marc\n", [
    "line 1: ambiguous: this group's remainder is claimed on line 1 and on line 1",
  ])
}

test "a syntax error doesn't hide two remainders" with scenarios {
  expect_refused("reste A;\nreste B;", [
    `line 2, column 9: expected a name, '(' or '{'`,
    "line 1: ambiguous: this group's remainder is claimed on line 1 and on line 2",
  ])
}

test "a letter that's joined to a fraction doesn't hide two remainders" with scenarios {
  expect_refused("1/8ᵉ Odile;\nreste Marc;\nreste Léa\n", [
    "line 1, column 4: {joined}",
    "line 1: ambiguous: this group's remainder is claimed on line 2 and on line 3",
  ])
}

test "a split under PP refuses the file, and doesn't hide two remainders" with scenarios {
  expect_refused("reste PP (Marc;\n\{US Odile; NP Léa});\nreste.PP Marc\n", [
    "line 2, column 1: a share that's marked PP can't be split into US and NP",
    "line 1: ambiguous: this group's remainder is claimed on line 1 and on line 3",
  ])
}

test "names that look alike don't hide two remainders" with scenarios {
  expect_refused("reste- Marc;\nreste à Marc.\n", [
    "line 1: ambiguous: this group's remainder is claimed on line 1 and on line 2",
    "line 1: these names may be one person: Marc (line 1), Marc. (line 2)",
  ])
}
