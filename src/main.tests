// Runs the real main on a simulated machine. The tests that do so are in command/, with a file for
// each subject, and this is what they share.
import big { Nat }
import glue
import server/scenarios { CommandResult, read_file, run_command }
import ./old { Old }

// Plays the scene on a machine whose only file, called "in", has this text.
pub fn with_file(text: Str, scene: fn()) {
  scenarios.run(main, autostart: false, files: [("in", text)], scene)
}

// Runs the command on a file that both readers should refuse, and the new one for these reasons.
pub fn expect_refused(text: Str, reasons: [Text]) {
  stderr = reasons.map(reason => "shares: refused: {reason}\n").join("")
    + "shares: the old reader refuses it too\n"
  with_file(text, () => {
    for arguments in ["in", "in --rewrite out"] {
      expect run_command(arguments) == CommandResult { exit_code: 1, stderr }
    }

    expect read_file("out") is none
  })
}

// Runs the command with options that should stop it, and returns its complaint.
pub fn complaint(options: Str) -> Text {
  ran = run_command("in --rewrite out {options}")
  expect ran.exit_code == 2 and ran.stdout == "" and read_file("out") is none
  ran.stderr
}

pub const varenne = """
  # The Varennes' house.
  1/2 Odile;
  1/10 Marc;
  reste \{
    US Odile;
    NP (Marc; Léa; (Hugo; Inès))
  }
  """

// What the old reader or writer does, whatever file it's given. The reader's answer is the name of
// a sole owner, and the writer's is the rewritten file.
pub type Behavior = answers(Text) | refuses | raises | crashes

fn Behavior.act(self) -> Text {
  match self {
    :answers(text) => text
    :refuses => fail old.Refused { reason: "no" }
    :raises => fail glue.LibraryError { message: "KeyError" }
    :crashes => panic("Python's process has ended")
  }
}

// Stands in for old code that may have gone wrong. By default, it's right about the file "A".
pub shared type FakeOld {
  pub reader: Behavior = :answers("A"),
  pub writer: Behavior = :answers("A"),
}

pub FakeOld is Old {
  fn read(self, _text: Str) -> List<old.Holder> {
    all = old.Share { numerator: Nat.from_u64(1), denominator: Nat.from_u64(1) }
    [old.Holder { name: @reader.act(), usufruct: all, bare_ownership: all }]
  }

  fn rewrite(self, _text: Str) -> Text { @writer.act() }
}
