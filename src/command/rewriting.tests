// When --rewrite saves a file, and that it never replaces one or leaves a part of one.
import server/scenarios { check_all_or_nothing, check_concurrent, read_file, run_command }
import ../main { FakeOld, with_file }
import ../old { Old }

test "--rewrite saves a file that reads the same" with scenarios {
  with_file("2/4 A;RESTE(B;C) # A comment.", () => {
    expect run_command("in --rewrite out").exit_code == 0
    expect read_file("out") == "1/2 A;\nreste (B; C)\n"
    expect run_command("out").exit_code == 0
  })
}

test "--rewrite never replaces a file" with scenarios {
  with_file("2/2 A", () => {
    scenarios.write_file("other", "B")
    expect run_command("in --rewrite {each("in", "other")}").exit_code == 2
    expect read_file("in") == "2/2 A" and read_file("other") == "B"
  })
}

test "a refused file isn't rewritten" with scenarios {
  with_file("1/2 A", () => {
    expect run_command("in --rewrite out").exit_code == 1 and read_file("out") is none
  })
}

test "a crash or a failing disk leaves the whole rewritten file or none"
    with scenarios, Old = FakeOld {} {
  with_file("A", () => check_all_or_nothing("in --rewrite out"))
}

test "of two runs that save under one name, only one succeeds" with scenarios, Old = FakeOld {} {
  with_file("A", () => check_concurrent("in --rewrite out", "in --rewrite out"))
}
