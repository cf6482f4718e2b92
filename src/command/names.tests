// Which spellings the command takes for one person, and which it refuses as looking alike.
import server/scenarios { CommandResult, run_command }
import ../main { expect_refused, with_file }
import ./prices { priced_split_report }
import ./shorthand { summed_remainder_report }

// The same report with Ayşe Yıldız in Odile's place, which widens the first column of its tables.
fn with_yildiz_for_odile(report: Str) -> Text {
  name = "Ayşe Yıldız"
  lines = report.replace("Odile", name).split('\n').map(line => match line.cut_text("  ") {
    (cell, some(others)) if not cell.is_empty() =>
      "{cell.pad_end(name.char_count())}  {others.trim_start()}"
    else => "{line}"
  })

  lines.join("\n")
}

test "a name with ı is the same person in capitals" with scenarios {
  stdout = with_yildiz_for_odile(summed_remainder_report)
  with_file("1/4 Ayşe Yıldız;\n1/4 Marc;\nreste Ayşe YILDIZ\n", () => {
    expect run_command("in") == CommandResult { stdout }
    expect run_command("in --price 1000").stdout.contains("3/4   750.00\nMarc ")
  })
}

test "ı, i and I are one letter, in the file and in an age" with scenarios {
  stdout = with_yildiz_for_odile(priced_split_report)
  with_file("1/3 Ayşe Yıldız;\nreste \{US Ayşe Yildiz; NP (Marc; Léa)}\n", () => {
    expect run_command("in --price 1000 --age 'AYŞE YILDIZ=74'") == CommandResult { stdout }
  })
}

// Names that look alike

test "a name that's typed with and without its accent refuses the file" with scenarios {
  expect_refused("Léa Roux;\nMarc;\nLEA ROUX\n", [
    "line 1: these names may be one person: Léa Roux (line 1), LEA ROUX (line 3)",
  ])
}

test "a name with ı looks like its capitals without their accents" with scenarios {
  expect_refused("Işık;\nMarc;\nISIK\n", [
    "line 1: these names may be one person: Işık (line 1), ISIK (line 3)",
  ])
}

test "names that look alike are refused even if they hold different rights" with scenarios {
  expect_refused("\{US Jean-Luc Lebœuf;\n NP (Odile; JEAN LUC LE BOEUF)}\n", [
    "line 1: these names may be one person: Jean-Luc Lebœuf (line 1), JEAN LUC LE BOEUF (line 2)",
  ])
}

test "PP doesn't hide names that look alike" with scenarios {
  expect_refused("1/2 PP Léa Roux;\nreste LEA ROUX\n", [
    "line 1: these names may be one person: Léa Roux (line 1), LEA ROUX (line 2)",
  ])
}

test "a file that doesn't parse isn't searched for names that look alike" with scenarios {
  expect_refused("Léa; Lea;", [`line 1, column 10: expected a name, '(' or '{'`])
}
