import ./plans { Person, Plan }
import ./reader
import ./sales

fn cells(stake: Stake) -> Text { "{stake.full} {stake.usufruct_only} {stake.bare_only}" }

fn totals(text: Str) -> List<Text> { Ownership(reader.read(text)).stakes.map(cells) }

expect totals(`1/3 A; reste {US A; NP (B; C)}`) == ["1/3 2/3 0", "0 0 1/3", "0 0 1/3"]

test "somebody on both sides of a split owns the smaller share in full" {
  expect totals(`{US (A; B); NP (1/4 A; reste B)}`) == ["1/4 1/4 0", "1/2 0 1/4"]
  expect totals(`{US (Léa; B); NP (1/4 LÉA; 1/4 léa; reste B)}`) == ["1/2 0 0", "1/2 0 0"]
}

test "shares in different splits never merge, even on one line" {
  expect totals(`{US A; NP B}; {US B; NP A}`) == ["0 1/2 1/2", "0 1/2 1/2"]
}

test "a split is left out if nobody has usufruct only there" {
  text = "1/2 \{US A; NP A};\n0/1 \{US A; NP B};\n1/4 \{US B; NP A};\nreste B"
  expect Ownership(reader.read(text)).splits.map(split => split.line) == [3]
}

test "each holder's three shares are the model's" (plan: Plan) {
  expect totals(plans.file_text(plan)) == plans.holders(plan).map(who => {
    total = sales.total_held(plan, who)
    "{total.full} {total.usufruct_only} {total.bare_only}"
  })
}

// If the file is accepted, it has the plan's holders, and the marked ones have only full ownership.
// wording.tests says which files are accepted.
fn expect_only_full(text: Str, plan: Plan, is_marked: fn(Person) -> Bool) {
  reading = reader.read(text) catch _ { return }
  holders = plans.holders(plan)
  expect reading.register.holders.map((_, holder) => holder.name)
    == holders.map(who => "{who.shown}")
  for at, stake in Ownership(reading).stakes {
    if is_marked(holders[at]) {
      expect cells(stake) == "{plans.share_of(plan, holders[at], :usufruct)} 0 0"
    }
  }
}

test "a share that's marked PP is never anything but full ownership" (plan: Plan) {
  text = plans.written(plan)
  expect_only_full(text.replace("Odile", "PP Odile"), plan, who => who is :odile)
  expect_only_full("PP {text}", plan, _ => true)
}
