// When --rewrite saves a file, and that it never replaces one or leaves a part of one.
import server/scenarios {
  CommandResult, check_all_or_nothing, check_concurrent, read_file, run_command,
}
import ../main { Behavior, FakeOld, with_file }
import ../old { Old }

test "--rewrite saves a file that reads the same" with scenarios {
  with_file("2/4 A;RESTE(B;C) # A comment.", () => {
    expect run_command("in --rewrite out").exit_code == 0
    expect read_file("out") == "1/2 A;\nreste (B; C)\n"
    expect run_command("out").exit_code == 0
  })
}

test "a rewritten file has the same report, apart from its line numbers" with scenarios {
  original = """
    Holder  Usufruct  Bare ownership
    Odile   1         1/2
    Marc    0         1/6
    Léa     0         1/3

    Remainders
      line 4: 1 - 1/2 = 1/2
      line 4: 1 - 1/3 = 2/3

    Usufruct
      Odile
        line 3: 1/2
        line 4: 1/2 (remainder)
        sum: 1/2 + 1/2 = 1
      total: 1

    Bare ownership
      Odile
        line 3: 1/2
      Marc
        line 4: 1/2 (remainder) × 1/3 = 1/6
      Léa
        line 4: 1/2 (remainder) × 2/3 (remainder) = 1/3
      total: 1/2 + 1/6 + 1/3 = 1

    Comparison
      old reader: same shares
      rewritten file: same shares

    """
  rewritten = """
    Holder  Usufruct  Bare ownership
    Odile   1         1/2
    Marc    0         1/6
    Léa     0         1/3

    Remainders
      line 2: 1 - 1/2 = 1/2
      line 4: 1 - 1/3 = 2/3

    Usufruct
      Odile
        line 1: 1/2
        line 3: 1/2 (remainder)
        sum: 1/2 + 1/2 = 1
      total: 1

    Bare ownership
      Odile
        line 1: 1/2
      Marc
        line 4: 1/2 (remainder) × 1/3 = 1/6
      Léa
        line 4: 1/2 (remainder) × 2/3 (remainder) = 1/3
      total: 1/2 + 1/6 + 1/3 = 1

    Comparison
      old reader: same shares
      rewritten file: same shares

    """
  text = "# After the death.\n\n500/1000 PP Odile;\n"
    + "RESTE à \{us. Odile; np. (2/6 Marc; reste Léa)}\n"
  with_file(text, () => {
    expect run_command("in --rewrite out") == CommandResult { stdout: original }
    expect run_command("out") == CommandResult { stdout: rewritten }
  })
}

test "--rewrite never replaces a file" with scenarios {
  with_file("2/2 A", () => {
    scenarios.write_file("other", "B")
    expect run_command("in --rewrite {each("in", "other")}").exit_code == 2
    expect read_file("in") == "2/2 A" and read_file("other") == "B"
  })
}

test "the report is still printed if the name is taken" with scenarios {
  stdout = """
    Holder  Usufruct  Bare ownership
    Odile   1         1

    Usufruct
      Odile
        line 1: 1
      total: 1

    Bare ownership
      Odile
        line 1: 1
      total: 1

    Comparison
      old reader: same shares
      rewritten file: same shares

    """
  with_file("Odile\n", () => {
    scenarios.write_file("taken.txt", "Marc\n")
    ran = run_command("in --rewrite taken.txt")
    expect ran.exit_code == 2 and ran.stdout == stdout and ran.stderr.contains("taken.txt")
    expect read_file("taken.txt") == "Marc\n"
  })
}

test "a refused file isn't rewritten" with scenarios {
  with_file("1/2 A", () => {
    expect run_command("in --rewrite out").exit_code == 1 and read_file("out") is none
  })
}

test "a file that the old code refuses, or fails on, isn't rewritten" with scenarios {
  behavior = each(Behavior.refuses, :raises)
  with Old = FakeOld { reader: behavior, writer: behavior } {
    with_file("A", () => {
      expect run_command("in --rewrite out").exit_code == 3 and read_file("out") is none
    })
  }
}

test "a crash or a failing disk leaves the whole rewritten file or none"
    with scenarios, Old = FakeOld {} {
  with_file("A", () => check_all_or_nothing("in --rewrite out"))
}

test "of two runs that save under one name, only one succeeds" with scenarios, Old = FakeOld {} {
  with_file("A", () => check_concurrent("in --rewrite out", "in --rewrite out"))
}
