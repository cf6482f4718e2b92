// Cuts the property into lots, for dividing a price. Each split is valued by itself, and only
// shares in the same split merge into full ownership. The register of the whole file has lost track
// of which split a share came from, so each lot gets a register of its own.
import ./faults { is_balanced_throughout }
import ./notation { Recipient }
import ./ratio { Ratio, plus, same, times, whole }
import ./register { Chain, Register }
import ./shares { chain_to, distribute, portion_of, portions_of, portions_total_one }
import ./sums

// A split, or one share that's given outside braces, with what its own holders have of the
// property.
pub type Lot { pub readonly line: Int, pub readonly register: Register }
  claim same(@register.given_out(:usufruct), @register.given_out(:bare_ownership))

// How much of the property these lots make up.
pub spec fn combined_share(found: [Lot]) -> Ratio {
  sums.sum(found, lot => lot.register.given_out(:usufruct))
}

fn Lot.new(line: Int, recipient: Recipient, chain: Chain) -> Lot {
  proved require is_balanced_throughout(recipient)
  claim same(result.register.given_out(:usufruct), chain.share.value())

  var register = Register()
  distribute(edit register, recipient, :usufruct, chain)
  distribute(edit register, recipient, :bare_ownership, chain)
  Lot { line, register }
}

fn add_lots(edit found: List<Lot>, recipient: Recipient, chain: Chain) {
  proved require is_balanced_throughout(recipient)
  claim same(combined_share(found), plus(combined_share(old found), chain.share.value()))

  spec share = chain.share.value()
  match recipient {
    :holder(_, line) | :split(_, _, line) => found.push(Lot(line, recipient, chain))
    :group(group) => {
      for at, entry in group.entries {
        invariant same(
          combined_share(found),
          plus(combined_share(old found), times(share, portions_of(group, at))),
        )

        longer = chain_to(chain, group, entry)
        spec before = combined_share(found)
        add_lots(edit found, entry.recipient, longer)
        spec part = times(share, portion_of(group, entry))
        proof ratio.plus_keeps_same(before, before, longer.share.value(), part)
        proof ratio.same_is_transitive(
          combined_share(found),
          plus(before, longer.share.value()),
          plus(before, part),
        )
        proof ratio.gifts_add_up(
          combined_share(old found),
          before,
          combined_share(found),
          share,
          portions_of(group, at),
          portion_of(group, entry),
        )
      }

      proof portions_total_one(group)
    }
  }
}

// Returns the lots in the file's order.
pub fn cut(file: Recipient) -> List<Lot> {
  proved require is_balanced_throughout(file)
  claim same(combined_share(result), whole(1))

  var found = List<Lot>()
  add_lots(edit found, file, Chain())
  found
}
