// Each person's shares, kept together with the arithmetic that gives them.
import ./fraction { Fraction }
import ./notation { Name, Right }
import ./ratio { Ratio, plus, same, times, whole }
import ./sums

pub type Origin = stated | remainder | equal

// The part of one group that an entry takes.
pub data Step { fraction: Fraction, origin: Origin }

// The entries of a group share the steps that lead to it.
type Trail = start | after(earlier: Frozen<Trail>, step: Step)

spec fn listed(trail: Trail) -> [Step] {
  match trail {
    :start => []
    :after(earlier, step) => listed(earlier) + [step]
  }
}

fn steps_along(trail: Trail) -> List<Step> {
  claim result == listed(trail)

  :after(earlier, step) = trail else return []
  var steps = steps_along(earlier)
  steps.push(step)
  steps
}

// The steps from the whole property down to some entry.
pub type Chain { trail: Frozen<Trail>, pub readonly share: Fraction }
  claim same(@share.value(), product(listed(@trail)))

spec fn product(steps: [Step]) -> Ratio {
  last = steps.last() else return whole(1)
  times(product(steps[..steps.size - 1]), last.fraction.value())
}

pub fn Chain.steps(self) -> List<Step> {
  claim same(@share.value(), product(result))

  steps_along(@trail)
}

pub fn Chain.new() -> Chain {
  claim result.share.value() == whole(1)

  Chain { trail: Frozen.of(Trail.start), share: Fraction.one() }
}

pub fn Chain.then(self, step: Step) -> Chain {
  claim same(result.share.value(), times(@share.value(), step.fraction.value()))

  share = @share.mul(step.fraction)
  spec factor = step.fraction.value()
  proof ratio.times_keeps_same(@share.value(), product(listed(@trail)), factor, factor)
  Chain { trail: Frozen.of(Trail.after(@trail, step)), share }
}

// One place where the file names a person.
pub data Branch { line: Int, chain: Chain }

// What one person has of one right.
pub type Holding { pub readonly branches: List<Branch> = [], pub readonly share: Fraction }
  claim same(@share.value(), sum_of_branches(@branches))

spec fn sum_of_branches(branches: [Branch]) -> Ratio {
  sums.sum(branches, branch => branch.chain.share.value())
}

fn Holding.new() -> Holding { Holding { share: Fraction.zero() } }

fn Holding.add(edit self, branch: Branch) {
  claim same(@share.value(), plus((old @share).value(), branch.chain.share.value()))

  share = @share.add(branch.chain.share)
  spec term = branch.chain.share.value()
  proof ratio.plus_keeps_same(@share.value(), sum_of_branches(@branches), term, term)
  @share = share
  @branches.push(branch)
}

pub data Holder { name: Text, usufruct: Holding, bare_ownership: Holding }

pub fn Holder.holding(self, right: Right) -> edit Holding {
  match right {
    :usufruct => @usufruct
    :bare_ownership => @bare_ownership
  }
}

// The holders are found by their names' keys.
pub type Register { pub readonly holders: Map<Text, Holder> }

pub spec fn Register.held(self, key: Text, right: Right) -> Ratio {
  if @holders.get(key) is some(holder) { holder.holding(right).share.value() } else { whole(0) }
}

pub fn Register.new() -> Register {
  claim result.holders.is_empty()

  Register { holders: Map() }
}

pub fn Register.credit(edit self, name: Name, right: Right, branch: Branch) {
  claim same(
    @held(name.key, right),
    plus((old self).held(name.key, right), branch.chain.share.value()),
  )
  claim every key: Text {
    every kind: Right {
      if key != name.key or kind != right { @held(key, kind) == (old self).held(key, kind) }
    }
  }

  claim same(@given_out(right), plus((old self).given_out(right), branch.chain.share.value()))
  claim @given_out(right.other()) == (old self).given_out(right.other())
  claim every key: Text {
    @holders.has(key) == ((old self).holders.has(key) or key == name.key)
  }

  newcomer = Holder { name: name.text, usufruct: Holding(), bare_ownership: Holding() }

  // A newcomer has nothing yet, so the sums are the same with them as without.
  spec before = @holders.values() + if @holders.has(name.key) { [] } else { [newcomer] }
  @holders.get_or_insert(name.key, newcomer).holding(right).add(branch)
  proof {
    (after, place) = (@holders.values(), @holders.position(name.key) else 0)
    (gift, other) = (branch.chain.share.value(), right.other())
    sums.one_term_grows(before, after, who => share_of(who, right), place, gift)
    sums.equal_terms(before, who => share_of(who, other), after, who => share_of(who, other))
  }
}

pub spec fn share_of(holder: Holder, right: Right) -> Ratio { holder.holding(right).share.value() }

// What all the holders have of one right.
pub spec fn Register.given_out(self, right: Right) -> Ratio {
  sums.sum(@holders.values(), holder => share_of(holder, right))
}

pub fn Register.total(self, right: Right) -> Fraction {
  claim same(result.value(), @given_out(right))

  shares = @holders.map((_, holder) => holder.holding(right).share)
  proof sums.equal_terms(
    @holders.values(),
    who => share_of(who, right),
    shares,
    share => share.value(),
  )
  fraction.sum(shares)
}
