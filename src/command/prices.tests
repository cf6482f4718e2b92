// How the command divides a price, and what it does about ages that are wrong or missing.
import server/scenarios { CommandResult, read_file, run_command }
import ../main { FakeOld, complaint, varenne, with_file }
import ../old { Old }

// Odile has a third in full ownership, and the usufruct of the rest at the age of 74.
pub const priced_split_report = """
  Holder  Usufruct  Bare ownership
  Odile   1         1/3
  Marc    0         1/3
  Léa     0         1/3

  Remainders
    line 2: 1 - 1/3 = 2/3

  Usufruct
    Odile
      line 1: 1/3
      line 2: 2/3 (remainder)
      sum: 1/3 + 2/3 = 1
    total: 1

  Bare ownership
    Odile
      line 1: 1/3
    Marc
      line 2: 2/3 (remainder) × 1/2 (equal) = 1/3
    Léa
      line 2: 2/3 (remainder) × 1/2 (equal) = 1/3
    total: 1/3 + 1/3 + 1/3 = 1

  Price: 1000.00
  Holder  Full ownership  Usufruct only  Bare only  Part  Euros
  Odile   1/3             2/3            0          8/15  533.34
  Marc    0               0              1/3        7/30  233.33
  Léa     0               0              1/3        7/30  233.33
  Rounded up: Odile

  Valuation
    split on line 2
      Odile: 2/3 × 30% (age 74) = 1/5
      left: 2/3 - 1/5 = 7/15
      Marc: 1/2 × 7/15 = 7/30
      Léa: 1/2 × 7/15 = 7/30
    sum for Odile: 1/3 + 1/5 = 8/15

  Comparison
    old reader: same shares
    rewritten file: same shares

  """

test "a price is divided, with the arithmetic" with scenarios {
  with_file("1/3 Odile;\nreste \{US Odile; NP (Marc; Léa)}\n", () => {
    expect run_command("in --price 1000 --age Odile=74")
      == CommandResult { stdout: priced_split_report }
  })
}

test "each split is valued by itself" with scenarios {
  stdout = """
    Holder  Usufruct  Bare ownership
    Odile   1/2       1/2
    Marc    1/2       1/2

    Usufruct
      Odile
        line 1: 1/2
      Marc
        line 2: 1/2
      total: 1/2 + 1/2 = 1

    Bare ownership
      Odile
        line 2: 1/2
      Marc
        line 1: 1/2
      total: 1/2 + 1/2 = 1

    Price: 325000.50
    Holder  Full ownership  Usufruct only  Bare only  Part  Euros
    Odile   0               1/2            1/2        1/10  32500.05
    Marc    0               1/2            1/2        9/10  292500.45

    Valuation
      split on line 1
        Odile: 1/2 × 10% (age 91) = 1/20
        left: 1/2 - 1/20 = 9/20
        Marc: 1 × 9/20 = 9/20
      split on line 2
        Marc: 1/2 × 90% (age 20) = 9/20
        left: 1/2 - 9/20 = 1/20
        Odile: 1 × 1/20 = 1/20
      sum for Odile: 1/20 + 1/20 = 1/10
      sum for Marc: 9/20 + 9/20 = 9/10

    Comparison
      old reader: same shares
      rewritten file: same shares

    """
  with_file("1/2 \{US Odile; NP Marc};\n1/2 \{US Marc; NP Odile}\n", () => {
    expect run_command("in --price 325000,50 --age ODILE=91 --age marc=20")
      == CommandResult { stdout }
  })
}

test "people on both sides of a split own some of it in full" with scenarios {
  text = """
    3/4 \{
      US (Odile; Paul Roux; Inès);
      NP (1/6 Odile; 1/2 Inès; reste Marc)
    };
    reste \{US à Paul Roux; NP Léa}

    """
  stdout = """
    Holder     Usufruct  Bare ownership
    Odile      1/4       1/8
    Paul Roux  1/2       0
    Inès       1/4       3/8
    Marc       0         1/4
    Léa        0         1/4

    Remainders
      line 5: 1 - 3/4 = 1/4
      line 3: 1 - 1/6 - 1/2 = 1/3

    Usufruct
      Odile
        line 2: 3/4 × 1/3 (equal) = 1/4
      Paul Roux
        line 2: 3/4 × 1/3 (equal) = 1/4
        line 5: 1/4 (remainder)
        sum: 1/4 + 1/4 = 1/2
      Inès
        line 2: 3/4 × 1/3 (equal) = 1/4
      total: 1/4 + 1/2 + 1/4 = 1

    Bare ownership
      Odile
        line 3: 3/4 × 1/6 = 1/8
      Inès
        line 3: 3/4 × 1/2 = 3/8
      Marc
        line 3: 3/4 × 1/3 (remainder) = 1/4
      Léa
        line 5: 1/4 (remainder)
      total: 1/8 + 3/8 + 1/4 + 1/4 = 1

    Price: 487650.25
    Holder     Full ownership  Usufruct only  Bare only  Part    Euros
    Odile      1/8             1/8            0          13/80   79243.16
    Paul Roux  0               1/2            0          1/5     97530.05
    Inès       1/4             0              1/8        79/240  160518.21
    Marc       0               0              1/4        19/120  77211.29
    Léa        0               0              1/4        3/20    73147.54
    Rounded up: Inès, Marc, Léa

    Valuation
      split on line 1
        Odile: 1/8 × 30% (age 71) = 3/80
        Paul Roux: 1/4 × 40% (age 70) = 1/10
        left: 3/8 - 3/80 - 1/10 = 19/80
        Inès: 1/3 × 19/80 = 19/240
        Marc: 2/3 × 19/80 = 19/120
      split on line 5
        Paul Roux: 1/4 × 40% (age 70) = 1/10
        left: 1/4 - 1/10 = 3/20
        Léa: 1 × 3/20 = 3/20
      sum for Odile: 1/8 + 3/80 = 13/80
      sum for Paul Roux: 1/10 + 1/10 = 1/5
      sum for Inès: 1/4 + 19/240 = 79/240

    Comparison
      old reader: same shares
      rewritten file: same shares

    """
  with_file(text, () => {
    expect run_command("in --price 487650.25 --age 'paul  ROUX=70' --age Odile=71 --age Léa=12")
      == CommandResult { stdout }
  })
}

test "a price of any size is divided, and needs no age if nobody has usufruct only" with scenarios {
  stdout = """
    Holder  Usufruct  Bare ownership
    Marc    1/3       1/3
    Léa     1/3       1/3
    Hugo    1/3       1/3
    Odile   0         0

    Usufruct
      Marc
        line 1: 1/2 × 1/3 (equal) = 1/6
        line 2: 1/2 × 1/3 (equal) = 1/6
        sum: 1/6 + 1/6 = 1/3
      Léa
        line 1: 1/2 × 1/3 (equal) = 1/6
        line 2: 1/2 × 1/3 (equal) = 1/6
        sum: 1/6 + 1/6 = 1/3
      Hugo
        line 1: 1/2 × 1/3 (equal) = 1/6
        line 2: 1/2 × 1/3 (equal) = 1/6
        sum: 1/6 + 1/6 = 1/3
      Odile
        line 3: 0
      total: 1/3 + 1/3 + 1/3 + 0 = 1

    Bare ownership
      Marc
        line 1: 1/2 × 1/3 (equal) = 1/6
        line 2: 1/2 × 1/3 (equal) = 1/6
        line 3: 0
        sum: 1/6 + 1/6 + 0 = 1/3
      Léa
        line 1: 1/2 × 1/3 (equal) = 1/6
        line 2: 1/2 × 1/3 (equal) = 1/6
        sum: 1/6 + 1/6 = 1/3
      Hugo
        line 1: 1/2 × 1/3 (equal) = 1/6
        line 2: 1/2 × 1/3 (equal) = 1/6
        sum: 1/6 + 1/6 = 1/3
      total: 1/3 + 1/3 + 1/3 = 1

    Price: 100000000000000000000.01
    Holder  Full ownership  Usufruct only  Bare only  Part  Euros
    Marc    1/3             0              0          1/3   33333333333333333333.34
    Léa     1/3             0              0          1/3   33333333333333333333.34
    Hugo    1/3             0              0          1/3   33333333333333333333.33
    Odile   0               0              0          0     0.00
    Rounded up: Marc, Léa

    Comparison
      old reader: same shares
      rewritten file: same shares

    """
  text = "1/2 (Marc; Léa; Hugo);\n1/2 \{US (Hugo; Léa; Marc); NP (Marc; Léa; Hugo)};\n"
    + "0/1 \{US Odile; NP Marc}\n"
  with_file(text, () => {
    expect run_command("in --price 100000000000000000000.01") == CommandResult { stdout }
  })
}

test "a tie for the last cent goes to the earlier holder, never to a share of 0" with scenarios {
  stdout = """
    Holder  Usufruct  Bare ownership
    Hugo    0         0
    Marc    1/4       1/4
    Léa     3/4       3/4

    Remainders
      line 1: 1 - 1/4 - 3/4 = 0

    Usufruct
      Hugo
        line 1: 0 (remainder)
      Marc
        line 2: 1/4
      Léa
        line 3: 3/4
      total: 0 + 1/4 + 3/4 = 1

    Bare ownership
      Hugo
        line 1: 0 (remainder)
      Marc
        line 2: 1/4
      Léa
        line 3: 3/4
      total: 0 + 1/4 + 3/4 = 1

    Price: 0.02
    Holder  Full ownership  Usufruct only  Bare only  Part  Euros
    Hugo    0               0              0          0     0.00
    Marc    1/4             0              0          1/4   0.01
    Léa     3/4             0              0          3/4   0.01
    Rounded up: Marc

    Comparison
      old reader: same shares
      rewritten file: same shares

    """
  with_file("\u{feff}reste Hugo ;\r\n250/1000 Marc ;\r\n750/1000 Léa\r\n", () => {
    expect run_command("in --price 0,02") == CommandResult { stdout }
  })
}

test "PP Odile is Odile, and is paid for full ownership" with scenarios {
  stdout = """
    Holder  Usufruct  Bare ownership
    Odile   1         1/2
    Marc    0         1/4
    Léa     0         1/4

    Usufruct
      Odile
        line 1: 1/2
        line 2: 1/2
        sum: 1/2 + 1/2 = 1
      total: 1

    Bare ownership
      Odile
        line 1: 1/2
      Marc
        line 2: 1/2 × 1/2 (equal) = 1/4
      Léa
        line 2: 1/2 × 1/2 (equal) = 1/4
      total: 1/2 + 1/4 + 1/4 = 1

    Price: 1000.00
    Holder  Full ownership  Usufruct only  Bare only  Part   Euros
    Odile   1/2             1/2            0          13/20  650.00
    Marc    0               0              1/4        7/40   175.00
    Léa     0               0              1/4        7/40   175.00

    Valuation
      split on line 2
        Odile: 1/2 × 30% (age 74) = 3/20
        left: 1/2 - 3/20 = 7/20
        Marc: 1/2 × 7/20 = 7/40
        Léa: 1/2 × 7/20 = 7/40
      sum for Odile: 1/2 + 3/20 = 13/20

    Comparison
      old reader: same shares
      rewritten file: same shares

    """
  with_file("1/2 PP Odile;\n1/2 \{US Odile; NP (Marc; Léa)}\n", () => {
    expect run_command("in --price 1000 --age Odile=74") == CommandResult { stdout }
  })
}

test "a price doesn't change the rewritten file" with scenarios {
  with_file(varenne, () => {
    expect run_command("in --rewrite plain").exit_code == 0
    expect run_command("in --rewrite priced --price 1000 --age Odile=74").exit_code == 0
    expect read_file("priced") == read_file("plain")
  })
}

test "the price is divided even if a comparison differs" with scenarios, Old = FakeOld {} {
  with_file("B", () => {
    ran = run_command("in --price 7")
    expect ran.exit_code == 3 and ran.stdout.contains("\n\nPrice: 7.00\n")
    expect ran.stdout.contains("1     7.00\n\nComparison\n  old reader: DIFFERS")
  })
}

// Mistakes in the ages

test "everybody who lacks an age is named" with scenarios {
  with_file("\{US (Odile; Léa; Paul);\n NP Marc}\n", () => {
    expect complaint("--price 1000 --age Léa=60") == "shares: --age is needed for Odile, Paul\n"
  })
}

test "an age for a stranger, or a second age, is reported as it was typed" with scenarios {
  with_file("\{US Léa; NP Marc}\n", () => {
    expect complaint("--price 1000 --age Léa=60 --age LEA=60")
      == "shares: --age: \"LEA\" isn't in the file\n"
    expect complaint("--price 1000 --age Léa=60 --age ' LÉA\u{a0}=60'")
      == "shares: --age: two ages for one person: \"Léa=60\" and \" LÉA\u{a0}=60\"\n"
  })
}

test "a second age is a mistake even if it equals the first" with scenarios {
  with_file("\{US Odile; NP Marc}\n", () => {
    expect complaint("--price 1000 --age Odile=74 --age ODILE=74")
      == "shares: --age: two ages for one person: \"Odile=74\" and \"ODILE=74\"\n"
  })
}

test "a refused file exits with 1, whoever has an age" with scenarios {
  with_file("reste \{US Odile; NP Marc};\nreste Léa\n", () => {
    ran = run_command("in --price 1000 {each("--age Paul=50", "--age Léa=1 --age Léa=2", "")}")
    expect ran.exit_code == 1 and ran.stderr.contains("ambiguous") and ran == run_command("in")
  })
}
