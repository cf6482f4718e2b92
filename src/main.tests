// These tests run the real main on a simulated machine.
import big { Nat }
import glue
import server/scenarios {
  CommandResult, check_all_or_nothing, check_concurrent, read_file, run_command,
}
import sim
import ./command/shorthand { summed_remainder_report }
import ./old { Old }

pub fn with_file(text: Str, scene: fn()) {
  scenarios.run(main, autostart: false, files: [("in", text)], scene)
}

// Runs the command on a file that both readers should refuse, and the new one for these reasons.
pub fn expect_refused(text: Str, reasons: [Text]) {
  stderr = reasons.map(reason => "shares: refused: {reason}\n").join("")
    + "shares: the old reader refuses it too\n"
  with_file(text, () => {
    for arguments in ["in", "in --rewrite out"] {
      expect run_command(arguments) == CommandResult { exit_code: 1, stderr }
    }

    expect read_file("out") is none
  })
}

pub const varenne = """
  # The Varennes' house.
  1/2 Odile;
  1/10 Marc;
  reste \{
    US Odile;
    NP (Marc; Léa; (Hugo; Inès))
  }
  """

test "a file that can't be read exits with 2" with scenarios {
  with_file("", () => {
    expect run_command("x")
      == CommandResult { exit_code: 2, stderr: "shares: \"x\": no such file or folder\n" }

    scenarios.write_file("latin1", concat(["L", [0xe9], "a"]))
    expect run_command("latin1").exit_code == 2
  })
}

// What the old reader or writer does, whatever file it's given. The reader's answer is the name of
// a sole owner, and the writer's is the rewritten file.
pub type Behavior = answers(Text) | refuses | raises | crashes

fn Behavior.act(self) -> Text {
  match self {
    :answers(text) => text
    :refuses => fail old.Refused { reason: "no" }
    :raises => fail glue.LibraryError { message: "KeyError" }
    :crashes => panic("Python's process has ended")
  }
}

// Stands in for old code that may have gone wrong. By default, it's right about the file "A".
pub shared type FakeOld {
  pub reader: Behavior = :answers("A"),
  pub writer: Behavior = :answers("A"),
}

pub FakeOld is Old {
  fn read(self, _text: Str) -> List<old.Holder> {
    all = old.Share { numerator: Nat.from_u64(1), denominator: Nat.from_u64(1) }
    [old.Holder { name: @reader.act(), usufruct: all, bare_ownership: all }]
  }

  fn rewrite(self, _text: Str) -> Text { @writer.act() }
}

test "a name that's typed with and without its accent refuses the file" with scenarios {
  expect_refused("Léa Roux;\nMarc;\nLEA ROUX\n", [
    "line 1: these names may be one person: Léa Roux (line 1), LEA ROUX (line 3)",
  ])
}

test "names that look alike are refused even if they hold different rights" with scenarios {
  expect_refused("\{US Jean-Luc Lebœuf;\n NP (Odile; JEAN LUC LE BOEUF)}\n", [
    "line 1: these names may be one person: Jean-Luc Lebœuf (line 1), JEAN LUC LE BOEUF (line 2)",
  ])
}

test "a file that doesn't parse isn't searched for names that look alike" with scenarios {
  expect_refused("Léa; Lea;", [`line 1, column 10: expected a name, '(' or '{'`])
}

// Runs the command with options that should stop it, and returns its complaint.
pub fn complaint(options: Str) -> Text {
  ran = run_command("in --rewrite out {options}")
  expect ran.exit_code == 2 and ran.stdout == "" and read_file("out") is none
  ran.stderr
}

test "a malformed option is named, before the file is read" with scenarios {
  with_file(each("Odile; Marc\n", "1/2 Odile"), () => {
    for price in ["325.000", "''", "-5"] {
      expect complaint("--price {price}").starts_with("shares: --price")
    }

    for options in ["--price 1 --age Odile=131", "--price 1 --age Odile", "--age Odile=74"] {
      expect complaint(options).starts_with("shares: --age")
    }
  })
}

test "a second price or rewrite is named, before the file is read" with scenarios {
  (options, name) = each(
    ("--price 1000 --price 2000", "--price"),
    ("--price 1000 --price 1000", "--price"),
    ("--price=1000 --rewrite a --age Odile=74 --price 2000", "--price"),
    ("--rewrite a --rewrite b", "--rewrite"),
    ("--rewrite a --price 1000 --rewrite=a", "--rewrite"),
  )
  with_file(each("Odile; Marc\n", "1/2 Odile"), () => {
    ran = run_command("{each("in", "missing")} {options}")
    expect ran.exit_code == 2 and ran.stdout == ""
    expect ran.stderr.starts_with("shares: {name} was given twice")
    expect read_file("a") is none and read_file("b") is none
  })
}

test "PP doesn't hide names that look alike" with scenarios {
  expect_refused("1/2 PP Léa Roux;\nreste LEA ROUX\n", [
    "line 1: these names may be one person: Léa Roux (line 1), LEA ROUX (line 2)",
  ])
}

test "a name with ı is the same person in capitals" with scenarios {
  stdout = summed_remainder_report
    .replace("Holder  ", "Holder       ")
    .replace("Odile   3/4", "Ayşe Yıldız  3/4")
    .replace("Marc    1/4", "Marc         1/4")
    .replace("Odile", "Ayşe Yıldız")
  with_file("1/4 Ayşe Yıldız;\n1/4 Marc;\nreste Ayşe YILDIZ\n", () => {
    expect run_command("in") == CommandResult { stdout }
    expect run_command("in --price 1000").stdout.contains("3/4   750.00\nMarc ")
  })
}

const yildiz_report = """
  Holder       Usufruct  Bare ownership
  Ayşe Yıldız  1         1/3
  Marc         0         1/3
  Léa          0         1/3

  Remainders
    line 2: 1 - 1/3 = 2/3

  Usufruct
    Ayşe Yıldız
      line 1: 1/3
      line 2: 2/3 (remainder)
      sum: 1/3 + 2/3 = 1
    total: 1

  Bare ownership
    Ayşe Yıldız
      line 1: 1/3
    Marc
      line 2: 2/3 (remainder) × 1/2 (equal) = 1/3
    Léa
      line 2: 2/3 (remainder) × 1/2 (equal) = 1/3
    total: 1/3 + 1/3 + 1/3 = 1

  Price: 1000.00
  Holder       Full ownership  Usufruct only  Bare only  Part  Euros
  Ayşe Yıldız  1/3             2/3            0          8/15  533.34
  Marc         0               0              1/3        7/30  233.33
  Léa          0               0              1/3        7/30  233.33
  Rounded up: Ayşe Yıldız

  Valuation
    split on line 2
      Ayşe Yıldız: 2/3 × 30% (age 74) = 1/5
      left: 2/3 - 1/5 = 7/15
      Marc: 1/2 × 7/15 = 7/30
      Léa: 1/2 × 7/15 = 7/30
    sum for Ayşe Yıldız: 1/3 + 1/5 = 8/15

  Comparison
    old reader: same shares
    rewritten file: same shares

  """

test "ı, i and I are one letter, in the file and in an age" with scenarios {
  with_file("1/3 Ayşe Yıldız;\nreste \{US Ayşe Yildiz; NP (Marc; Léa)}\n", () => {
    expect run_command("in --price 1000 --age 'AYŞE YILDIZ=74'")
      == CommandResult { stdout: yildiz_report }
  })
}

test "a name with ı looks like its capitals without their accents" with scenarios {
  expect_refused("Işık;\nMarc;\nISIK\n", [
    "line 1: these names may be one person: Işık (line 1), ISIK (line 3)",
  ])
}
