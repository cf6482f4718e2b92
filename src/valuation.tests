import ./plans { Plan }
import ./reader
import ./sales { Ages }

fn parts(text: Str, ages: [Years?]) -> List<Text> {
  Valuation(Ownership(reader.read(text)), ages).parts.map(part => "{part.total}")
}

expect parts(`1/3 A; reste {US A; NP (B; C)}`, [74, none, none]) == ["8/15", "7/30", "7/30"]

test "the rate falls by ten points in the year after each round age, from 21 to 91" {
  age = each(0..=130)
  expect percent(age) == sales.percent(age)
  expect [0, 20, 21, 30, 31, 90, 91, 130].map(years => percent(years))
    == [90, 90, 80, 80, 70, 20, 10, 10]
}

test "what a usufruct leaves goes to the bare owners of its own split" {
  expect parts(`{US A; NP C}; {US B; NP D}`, [20, 91, none, none])
    == ["9/20", "1/20", "1/20", "9/20"]
}

test "bare owners share in proportion to what they don't own in full" {
  expect parts(`{US (3/4 A; 1/4 B); NP (B; C)}`, [55, none, none]) == ["3/8", "3/8", "1/4"]
}

test "each holder's part is the model's" (plan: Plan, ages: Ages) {
  holders = plans.holders(plan)
  expect parts(plans.file_text(plan), holders.map(who => some(ages[who.number])))
    == holders.map(who => "{sales.part(plan, who, ages)}")
}
