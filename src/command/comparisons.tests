// What the command does when the old reader or the old writer disagrees with it, or fails.
import big { Nat }
import sim
import server/scenarios { read_file, run_command }
import ../exact { Exact }
import ../main { Behavior, FakeOld, with_file }
import ../notation { Right }
import ../old { Old }
import ../plans { Person, Plan }

fn expect_unconfirmed(fake: FakeOld, findings: [Str]) {
  with Old = fake {
    with_file("A", () => {
      ran = run_command("in --rewrite out")
      expect ran.exit_code == 3 and ran.stdout.starts_with("Holder")
      expect ran.stderr == "shares: out wasn't saved\n" and read_file("out") is none
      expect ran.stdout.ends_with("\nComparison\n  {findings.join("\n  ")}\n")
    })
  }
}

test "an old reader that disagrees or fails is reported" with scenarios {
  (behavior, findings) = each(
    (Behavior.answers("B"), "DIFFERS: adds B\n  old reader: DIFFERS: leaves out A"),
    (Behavior.refuses, "DIFFERS: refused: no"),
    (Behavior.raises, "NOT COMPARED: KeyError"),
  )
  expect_unconfirmed(FakeOld { reader: behavior }, [
    "old reader: {findings}",
    "rewritten file: same shares",
  ])
}

test "a rewritten file that disagrees or fails is reported" with scenarios {
  (behavior, finding) = each(
    (Behavior.answers("1/1 A; reste B"), "DIFFERS: adds B"),
    (
      Behavior.answers("1/2 A"),
      "DIFFERS: refused: line 1: the fractions in this group add up to 1/2, not 1",
    ),
    (Behavior.refuses, "DIFFERS: refused: no"),
    (Behavior.raises, "NOT COMPARED: KeyError"),
  )
  expect_unconfirmed(FakeOld { writer: behavior }, [
    "old reader: same shares",
    "rewritten file: {finding}",
  ])
}

test "the shares are printed even if Python crashes" with scenarios {
  sim.allow_panics(1)
  expect_unconfirmed(FakeOld { reader: :crashes }, [
    "old reader: NOT COMPARED: Python crashed",
    "rewritten file: same shares",
  ])
}

test "nothing that the old code does can cost the shares, or change a refusal" with scenarios {
  sim.allow_panics(3)
  behaviors: List<Behavior> = [:answers("A"), :answers("B"), :refuses, :raises, :crashes]
  fake = FakeOld { reader: each(behaviors), writer: each(behaviors) }
  agrees = fake.reader == :answers("A") and fake.writer == :answers("A")
  with Old = fake {
    with_file("A", () => {
      ran = run_command("in --rewrite out")
      expect ran.stdout.starts_with("Holder  Usufruct  Bare ownership\nA       1         1\n")
      expect ran.exit_code == if agrees { 0 } else { 3 }
      expect (read_file("out") is not none) == agrees

      scenarios.write_file("faulty", "1/2 A")
      refused = run_command("faulty")
      expect refused.exit_code == 1 and refused.stdout == ""
    })
  }
}

test "a refusal says how the old reader failed" with scenarios {
  sim.allow_panics(1)
  (behavior, reason) = each((Behavior.raises, "KeyError"), (Behavior.crashes, "Python crashed"))
  with Old = FakeOld { reader: behavior } {
    with_file("1/2 A", () => {
      expect run_command("in").stderr.ends_with("shares: the old reader failed: {reason}\n")
    })
  }
}

test "a file stays refused even if the old reader accepts it" with scenarios, Old = FakeOld {} {
  with_file("reste A; reste A", () => {
    ran = run_command("in")
    expect ran.exit_code == 1 and ran.stdout == ""
    expect ran.stderr.ends_with("shares: the old reader accepts it\n")
  })
}

// Stands in for old code that names the right people, but may give them other shares.
shared type MistakenOld { holders: List<old.Holder>, rewritten: Text }

MistakenOld is Old {
  fn read(self, _text: Str) -> List<old.Holder> { @holders }
  fn rewrite(self, _text: Str) -> Text { @rewritten }
}

// A nudge moves a 10^40th of one right to the first holder, so the totals are still one.
type Mistake = nothing | swap | nudge(Right)

fn mistaken_share(plan: Plan, who: Person, right: Right, mistake: Mistake) -> Exact {
  share = plans.share_of(plan, who, right)
  match mistake {
    :swap => plans.share_of(plan, who, if right is :usufruct { :bare_ownership } else { :usufruct })
    :nudge(nudged) if nudged == right => {
      whole = "1" + "0".repeat(40)
      kept = share.times(Exact.parse("{"9".repeat(40)}/{whole}"))
      if who == plans.holders(plan)[0] { kept.plus(Exact.parse("1/{whole}")) } else { kept }
    }
    else => share
  }
}

fn mistaken_holders(plan: Plan, mistake: Mistake) -> List<old.Holder> {
  plans.holders(plan).map(who => {
    (usufruct, bare) = (
      mistaken_share(plan, who, :usufruct, mistake),
      mistaken_share(plan, who, :bare_ownership, mistake),
    )
    old.Holder {
      name: who.shown,
      usufruct: old.Share { numerator: usufruct.top, denominator: usufruct.bottom },
      bare_ownership: old.Share { numerator: bare.top, denominator: bare.bottom },
    }
  })
}

fn mistaken_file(plan: Plan, mistake: Mistake) -> Text {
  groups = Right.all.map(
    right => plans.holders(plan)
      .map(who => {
        share = mistaken_share(plan, who, right, mistake)
        "{share.top}/{share.bottom} {who.spelling}"
      })
      .join("; ")
  )
  "\{US ({groups[0]}); NP ({groups[1]})}"
}

// What the report should say about one comparison.
fn findings(subject: Str, plan: Plan, mistake: Mistake) -> Text {
  var lines = ""
  for who in plans.holders(plan) {
    for (right, title) in [(Right.usufruct, "usufruct"), (Right.bare_ownership, "bare ownership")] {
      ours = "{plans.share_of(plan, who, right)}"
      theirs = "{mistaken_share(plan, who, right, mistake)}"
      if ours != theirs {
        lines.add("  {subject}: DIFFERS: gives {who.shown} {theirs} of the {title}, not {ours}\n")
      }
    }
  }

  if lines.is_empty() { "  {subject}: same shares\n" } else { lines }
}

// Runs the command on old code that makes these mistakes. Returns true if they change no share.
fn expect_findings(plan: Plan, in_reader: Mistake, in_writer: Mistake) -> Bool {
  rewritten = mistaken_file(plan, in_writer)
  expected = findings("old reader", plan, in_reader) + findings("rewritten file", plan, in_writer)
  agrees = not expected.contains("DIFFERS")
  with Old = MistakenOld { holders: mistaken_holders(plan, in_reader), rewritten } {
    with_file(plans.file_text(plan), () => {
      ran = run_command("in --rewrite out")
      expect ran.stdout.ends_with("\nComparison\n{expected}")
      expect ran.exit_code == if agrees { 0 } else { 3 }
      expect read_file("out") == if agrees { rewritten } else { none }
    })
  }

  agrees
}

test "the same people with another fraction, or with their rights swapped, differ" with scenarios {
  plan = Plan.split(:equal(:person(:marc), [:person(:odile)]), :person(:odile))
  mistake = each(Mistake.swap, :nudge(:usufruct), :nudge(:bare_ownership))
  (in_reader, in_writer) =
    each((mistake, Mistake.nothing), (Mistake.nothing, mistake), (mistake, mistake))
  expect not expect_findings(plan, in_reader, in_writer)
}

test "a generated file is confirmed exactly when no share differs" (
  plan: Plan,
  in_reader: Mistake,
  in_writer: Mistake,
) with scenarios {
  _ = expect_findings(plan, in_reader, in_writer)
}
