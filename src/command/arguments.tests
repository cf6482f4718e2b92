// Command lines that are wrong, or name a file that can't be read.
import server/scenarios { CommandResult, read_file, run_command }
import ../main { complaint, with_file }

test "a file that can't be read exits with 2" with scenarios {
  with_file("", () => {
    expect run_command("x")
      == CommandResult { exit_code: 2, stderr: "shares: \"x\": no such file or folder\n" }

    scenarios.write_file("latin1", concat(["L", [0xe9], "a"]))
    expect run_command("latin1").exit_code == 2
  })
}

test "a malformed option is named, before the file is read" with scenarios {
  with_file(each("Odile; Marc\n", "1/2 Odile"), () => {
    for price in ["325.000", "''", "-5"] {
      expect complaint("--price {price}").starts_with("shares: --price")
    }

    for options in ["--price 1 --age Odile=131", "--price 1 --age Odile", "--age Odile=74"] {
      expect complaint(options).starts_with("shares: --age")
    }
  })
}

test "a second price or rewrite is named, before the file is read" with scenarios {
  (options, name) = each(
    ("--price 1000 --price 2000", "--price"),
    ("--price 1000 --price 1000", "--price"),
    ("--price=1000 --rewrite a --age Odile=74 --price 2000", "--price"),
    ("--rewrite a --rewrite b", "--rewrite"),
    ("--rewrite a --price 1000 --rewrite=a", "--rewrite"),
  )
  with_file(each("Odile; Marc\n", "1/2 Odile"), () => {
    ran = run_command("{each("in", "missing")} {options}")
    expect ran.exit_code == 2 and ran.stdout == ""
    expect ran.stderr.starts_with("shares: {name} was given twice")
    expect read_file("a") is none and read_file("b") is none
  })
}
