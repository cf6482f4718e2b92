// These tests compare the reader with a model, on generated files.
import ./plans { Plan }

test "a valid file's holders and shares are exactly the model's" (plan: Plan) {
  holders = read(plans.file_text(plan)).register.holders.values()
  expect holders.map(h => "{h.name} | {h.usufruct.share} | {h.bare_ownership.share}")
    == plans.rows(plan)
}
