// Shares out a closing among the travelers, once leftovers.stet has priced it.
import ./book { Closing, Headcounts, TravelerId }
import ./ledger { Ledger }
import ./leftovers { Reckoning }
import ./purse { cash_held, cost_held }
import ./sharing { loss_shares }

part proofs/closing_parts

// One traveler's part in a closing. It's all zero while the purse is open.
pub data ClosingPart {
  left: Int = 0,        // What their cash that was left cost them.
  taken: Int = 0,       // What the cash that they took cost.
  home_money: Int = 0,  // What the cash that was changed back fetched, if they have that.
  loss: Int = 0,        // Their part of the loss, which is negative for a gain.
}

pub fn ClosingPart.charged(self) -> Int { @taken + @home_money + @loss }
pub fn ClosingPart.net(self) -> Int { @left - @charged() }

// Returns a part for each traveler, by id.
pub fn of(
  count: Size,
  priced: Ledger,
  reckoning: Reckoning,
  headcounts: Headcounts,
) -> List<ClosingPart> {
  claim result.size == count and parts_total(result) == unaccounted(reckoning, priced)
  claim every who, part in result { is_part_in(reckoning, priced, headcounts, who, part) }

  var parts = List.filled(count, ClosingPart {})
  for at, lot in priced.lots {
    invariant parts_total(parts) == priced.lots[..at].sum(it => it.cost_left())
    invariant parts.size == count and every who, part in parts {
      part == ClosingPart { left: part.left } and part.left == cost_held(priced.lots[..at], who)
    }

    parts[lot.exchange.contributor].left += lot.cost_left()
  }

  spec credited = parts
  for at, cost in reckoning.cost_taken {
    invariant parts_total(parts) == priced.cost_left() - reckoning.cost_taken[..at].sum()
    invariant parts.size == count and every who, part in parts {
      part == ClosingPart {
        ..credited[who],
        taken: if who < at { reckoning.cost_taken[who] } else { 0 },
      }
    }

    parts[at].taken = cost
  }

  parts[reckoning.closing.keeper].home_money = reckoning.closing.home_money

  spec charged = parts
  losses = loss_shares(reckoning, headcounts)
  for at, share in losses {
    invariant parts_total(parts) == parts_total(charged) - losses[..at].sum(it => it.cost)
    invariant parts.size == count and every who, part in parts {
      part == ClosingPart { ..charged[who], loss: part.loss }
        and part.loss == losses[..at].sum(it => if it.traveler == who { it.cost } else { 0 })
    }

    parts[share.traveler].loss += share.cost
  }

  parts
}

// They're credited with their own cash, and charged with just what the closing gives them.
pub spec fn is_part_in(
  reckoning: Reckoning,
  priced: Ledger,
  headcounts: Headcounts,
  who: Int,
  part: ClosingPart,
) -> Bool {
  part.left == cost_held(priced.lots, who)
    and part.taken == (reckoning.cost_taken.get(who) else 0)
    and part.home_money
      == (if who == reckoning.closing.keeper { reckoning.closing.home_money } else { 0 })
    and part.loss
      == loss_shares(reckoning, headcounts).sum(it => if it.traveler == who { it.cost } else { 0 })
}

pub spec fn parts_total(parts: [ClosingPart]) -> Int {
  parts.sum(it => it.left - it.taken - it.home_money - it.loss)
}

// `leftovers.price` claims that this is nothing.
pub spec fn unaccounted(reckoning: Reckoning, priced: Ledger) -> Int {
  priced.cost_left() - reckoning.cost_taken.sum() - reckoning.closing.home_money - reckoning.loss
}
