fn branch(counts: [u8]) -> Branch {
  var chain = Chain()
  for count in counts {
    chain = chain.then(Step { fraction: Fraction.one_in(count), origin: :equal })
  }

  Branch { line: 1, chain }
}

test "a person's branches are added up, one right at a time" {
  var register = Register()
  register.credit(Name("Léa"), :usufruct, branch([2, 3]))
  register.credit(Name("Marc"), :usufruct, branch([4]))
  register.credit(Name("LÉA"), :usufruct, branch([3]))
  register.credit(Name("Léa"), :bare_ownership, branch([5]))

  rows = register.holders.map((_, h) => "{h.name} {h.usufruct.share} {h.bare_ownership.share}")
  expect rows == ["Léa 1/2 1/5", "Marc 1/4 0"]
  expect "{register.total(:usufruct)} {register.total(:bare_ownership)}" == "3/4 1/5"
}
