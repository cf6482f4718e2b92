// The report for each form of the shorthand that the command accepts.
import server/scenarios { CommandResult, read_file, run_command }
import ../main { varenne, with_file }

test "each holder's shares are printed with their arithmetic" with scenarios {
  stdout = """
    Holder  Usufruct  Bare ownership
    Odile   9/10      1/2
    Marc    1/10      7/30
    Léa     0         2/15
    Hugo    0         1/15
    Inès    0         1/15

    Remainders
      line 4: 1 - 1/2 - 1/10 = 2/5

    Usufruct
      Odile
        line 2: 1/2
        line 5: 2/5 (remainder)
        sum: 1/2 + 2/5 = 9/10
      Marc
        line 3: 1/10
      total: 9/10 + 1/10 = 1

    Bare ownership
      Odile
        line 2: 1/2
      Marc
        line 3: 1/10
        line 6: 2/5 (remainder) × 1/3 (equal) = 2/15
        sum: 1/10 + 2/15 = 7/30
      Léa
        line 6: 2/5 (remainder) × 1/3 (equal) = 2/15
      Hugo
        line 6: 2/5 (remainder) × 1/3 (equal) × 1/2 (equal) = 1/15
      Inès
        line 6: 2/5 (remainder) × 1/3 (equal) × 1/2 (equal) = 1/15
      total: 1/2 + 7/30 + 2/15 + 1/15 + 1/15 = 1

    Comparison
      old reader: same shares
      rewritten file: same shares

    """
  with_file(varenne, () => { expect run_command("in") == CommandResult { stdout } })
}

test "a sole owner needs no arithmetic" with scenarios {
  with_file("Odile", () => {
    expect run_command("in").stdout.contains("\n\nUsufruct\n  Odile\n    line 1: 1\n  total: 1\n")
  })
}

test "a bracket or a comment may follow a fraction directly" with scenarios {
  stdout = """
    Holder  Usufruct  Bare ownership
    Marc    1/4       1/2
    Léa     1/4       1/4
    Odile   1/2       1/4

    Usufruct
      Marc
        line 1: 1/2 × 1/2 (equal) = 1/4
      Léa
        line 1: 1/2 × 1/2 (equal) = 1/4
      Odile
        line 2: 1/4
        line 4: 1/4
        sum: 1/4 + 1/4 = 1/2
      total: 1/4 + 1/4 + 1/2 = 1

    Bare ownership
      Marc
        line 1: 1/2 × 1/2 (equal) = 1/4
        line 2: 1/4
        sum: 1/4 + 1/4 = 1/2
      Léa
        line 1: 1/2 × 1/2 (equal) = 1/4
      Odile
        line 4: 1/4
      total: 1/2 + 1/4 + 1/4 = 1

    Comparison
      old reader: same shares
      rewritten file: same shares

    """
  with_file("1/2(Marc; Léa);\n1/4\{US Odile; NP Marc};\n1/4# un quart\nOdile\n", () => {
    expect run_command("in") == CommandResult { stdout }
  })
}

test "marks after a keyword are read, and left out of the rewritten file" with scenarios {
  with_file(`1/2 Léa; reste- {US. Odile; NP.Marc}`, () => {
    ran = run_command("in --rewrite out")
    expect ran.exit_code == 0
    expect ran.stdout.contains("\nOdile   1/2       0\nMarc    0         1/2\n")
    expect read_file("out") == "1/2 Léa;\nreste \{\n  US Odile;\n  NP Marc\n}\n"
  })
}

// Odile and Marc have a quarter each, and Odile has the remainder too.
pub const summed_remainder_report = """
  Holder  Usufruct  Bare ownership
  Odile   3/4       3/4
  Marc    1/4       1/4

  Remainders
    line 3: 1 - 1/4 - 1/4 = 1/2

  Usufruct
    Odile
      line 1: 1/4
      line 3: 1/2 (remainder)
      sum: 1/4 + 1/2 = 3/4
    Marc
      line 2: 1/4
    total: 3/4 + 1/4 = 1

  Bare ownership
    Odile
      line 1: 1/4
      line 3: 1/2 (remainder)
      sum: 1/4 + 1/2 = 3/4
    Marc
      line 2: 1/4
    total: 3/4 + 1/4 = 1

  Comparison
    old reader: same shares
    rewritten file: same shares

  """

test "what's left à Odile goes to Odile" with scenarios {
  with_file("1/4 Odile;\n1/4 Marc;\nreste à Odile\n", () => {
    expect run_command("in --rewrite out") == CommandResult { stdout: summed_remainder_report }
    expect read_file("out") == "1/4 Odile;\n1/4 Marc;\nreste Odile\n"
  })
}

test "à may come before any recipient, and later in a name it's part of it" with scenarios {
  text = """
    1/2 à N.P. Martin;
    Reste... À \{
      US. à Thomas à Kempis;
      NP.à (René; à Renée; n. p. MARTIN)
    }

    """
  stdout = """
    Holder           Usufruct  Bare ownership
    N.P. Martin      1/2       2/3
    Thomas à Kempis  1/2       0
    René             0         1/6
    Renée            0         1/6

    Remainders
      line 2: 1 - 1/2 = 1/2

    Usufruct
      N.P. Martin
        line 1: 1/2
      Thomas à Kempis
        line 3: 1/2 (remainder)
      total: 1/2 + 1/2 = 1

    Bare ownership
      N.P. Martin
        line 1: 1/2
        line 4: 1/2 (remainder) × 1/3 (equal) = 1/6
        sum: 1/2 + 1/6 = 2/3
      René
        line 4: 1/2 (remainder) × 1/3 (equal) = 1/6
      Renée
        line 4: 1/2 (remainder) × 1/3 (equal) = 1/6
      total: 2/3 + 1/6 + 1/6 = 1

    Comparison
      old reader: same shares
      rewritten file: same shares

    """
  with_file(text, () => { expect run_command("in") == CommandResult { stdout } })
}

test "PP may mark a group, and is left out of the rewritten file" with scenarios {
  stdout = """
    Holder       Usufruct  Bare ownership
    Marc         1/2       1/2
    Léa          1/4       1/4
    P.P. Martin  1/4       1/4

    Remainders
      line 2: 1 - 1/4 = 3/4

    Usufruct
      Marc
        line 1: 1/4
        line 2: 3/4 (remainder) × 1/3 (equal) = 1/4
        sum: 1/4 + 1/4 = 1/2
      Léa
        line 2: 3/4 (remainder) × 1/3 (equal) = 1/4
      P.P. Martin
        line 2: 3/4 (remainder) × 1/3 (equal) = 1/4
      total: 1/2 + 1/4 + 1/4 = 1

    Bare ownership
      Marc
        line 1: 1/4
        line 2: 3/4 (remainder) × 1/3 (equal) = 1/4
        sum: 1/4 + 1/4 = 1/2
      Léa
        line 2: 3/4 (remainder) × 1/3 (equal) = 1/4
      P.P. Martin
        line 2: 3/4 (remainder) × 1/3 (equal) = 1/4
      total: 1/2 + 1/4 + 1/4 = 1

    Comparison
      old reader: same shares
      rewritten file: same shares

    """
  with_file("1/4 pp. à Marc;\nreste PP-(Marc; PP Léa; P.P. Martin)\n", () => {
    expect run_command("in --rewrite out") == CommandResult { stdout }
    expect read_file("out") == "1/4 Marc;\nreste (Marc; Léa; P.P. Martin)\n"
  })
}

test "PP may mark an equal share, from an earlier line" with scenarios {
  stdout = """
    Holder   Usufruct  Bare ownership
    Odile    2/3       2/3
    Jean-PP  1/3       1/3

    Usufruct
      Odile
        line 1: 1/3 (equal)
        line 4: 1/3 (equal)
        sum: 1/3 + 1/3 = 2/3
      Jean-PP
        line 3: 1/3 (equal)
      total: 2/3 + 1/3 = 1

    Bare ownership
      Odile
        line 1: 1/3 (equal)
        line 4: 1/3 (equal)
        sum: 1/3 + 1/3 = 2/3
      Jean-PP
        line 3: 1/3 (equal)
      total: 2/3 + 1/3 = 1

    Comparison
      old reader: same shares
      rewritten file: same shares

    """
  with_file("PP Odile;\nPp\nà Jean-PP;\nPP.Odile\n", () => {
    expect run_command("in") == CommandResult { stdout }
  })
}
