// Prices a closing, from the cash that the purchases have left in the purse.
import ./amounts { Total }
import ./book { Book, Closing, TravelerId }
import ./ledger { Ledger }
import ./purse { Lot, cash_held, cost_held }

part proofs/leftovers

// A closing, with its figures.
pub data Reckoning {
  closing: Closing,
  cash_left: Int,         // What the purse had,
  cost_left: Int,         // and what that cost.
  cost_taken: List<Int>,  // What the cash that each traveler took cost, by id.
  cash_missing: Int,
  loss: Int,  // This is negative for a gain.
}

// How much more is taken and changed back than the purse has.
pub data Excess { cash: Int }

pub fn price(closing: Closing, priced: Ledger) -> Reckoning fails Excess {
  claim fails == (closing.taken.sum() + closing.changed_back > priced.cash_left())
  claim if succeeds {
    result.closing == closing and result.cost_taken.size == closing.taken.size
  }

  // It accounts for all the cash that was left, in both currencies.
  claim if succeeds {
    result.cash_left == priced.cash_left()
      and result.cash_left == closing.taken.sum() + closing.changed_back + result.cash_missing
      and result.cash_missing >= 0
  }

  claim if succeeds {
    result.cost_left == priced.cost_left()
      and result.cost_left == result.cost_taken.sum() + closing.home_money + result.loss
  }

  // Whoever takes back just their own cash pays what it cost them, whatever the others take.
  claim if succeeds {
    every who, cash in closing.taken {
      if cash == cash_held(priced.lots, who) {
        result.cost_taken[who] == cost_held(priced.lots, who)
      }
    }
  }

  // If all the cash is taken, there's no loss and no gain.
  claim if succeeds and closing.taken.sum() == priced.cash_left() { result.loss == 0 }

  (cash_left, cost_left) = (priced.cash_left(), priced.cost_left())
  cash_missing = cash_left - closing.taken.sum() - closing.changed_back
  if cash_missing < 0 { fail Excess { cash: -cash_missing } }

  var lots = copy priced.lots, takings = List<Taking>()
  for who, cash in closing.taken {
    invariant takings.size == who
    invariant lots.sum(lot => lot.cash_left()) + takings.sum(it => it.cash) == cash_left
    invariant lots.sum(lot => lot.cost_left()) + takings.sum(it => it.cost) == cost_left
    invariant every later in who..closing.taken.size {
      cash_held(lots, later) == cash_held(priced.lots, later)
        and cost_held(lots, later) == cost_held(priced.lots, later)
    }

    invariant every done, own in takings { is_own(own, closing.taken[done], priced.lots, done) }

    takings.push(hand_out(edit lots, cash, owner: who))
    proof no_cash_no_cost(lots)
  }

  var cost_taken = List<Int>()
  for who, own in takings {
    invariant cost_taken.size == who
    invariant lots.sum(lot => lot.cash_left())
          + closing.taken[..who].sum()
          + takings[who..].sum(it => it.cash)
        <= cash_left
      or lots.sum(lot => lot.cash_left()) == 0
    invariant lots.sum(lot => lot.cost_left())
        + cost_taken.sum()
        + takings[who..].sum(it => it.cost)
      == cost_left
    invariant every done, cost in cost_taken {
      takings[done].cash != closing.taken[done] or cost == takings[done].cost
    }

    cost_taken.push(own.cost + hand_out(edit lots, closing.taken[who] - own.cash).cost)
  }

  proof no_cash_no_cost(lots)
  Reckoning {
    closing,
    cash_left,
    cost_left,
    cost_taken,
    cash_missing,
    loss: lots.sum(lot => lot.cost_left()) - closing.home_money,
  }
}

// Returns none while the purse is open.
pub fn of_book(entries: Book, priced: Ledger) -> Reckoning? {
  price(try entries.closing, priced) catch _ { panic("the rules keep a closing within the purse") }
}

data Taking { cash: Int = 0, cost: Int = 0 }

// Whether that's as much of `wanted` as the owner had, and cost what theirs did if it's all of it.
spec fn is_own(got: Taking, wanted: Int, lots: [Lot], owner: Int) -> Bool {
  got.cash == min(wanted, cash_held(lots, owner))
    and (got.cash < cash_held(lots, owner) or got.cost == cost_held(lots, owner))
}

spec fn cash_for(lot: Lot, owner: TravelerId?) -> Int {
  if owner is none or owner == lot.exchange.contributor { lot.cash_left() } else { 0 }
}

// Takes as much of `wanted` as there is, oldest first. With an `owner`, it's only from their lots.
fn hand_out(edit lots: List<Lot>, wanted: Total, owner: TravelerId? = none) -> Taking {
  claim result.cash == min(
    wanted,
    if owner is some(taker) {
      cash_held(old lots, taker)
    } else {
      (old lots).sum(lot => lot.cash_left())
    },
  )
  claim if result.cash == 0 { result.cost == 0 }

  // What leaves the purse is just what's charged, in both currencies.
  claim lots.sum(lot => lot.cash_left()) + result.cash == (old lots).sum(lot => lot.cash_left())
  claim lots.sum(lot => lot.cost_left()) + result.cost == (old lots).sum(lot => lot.cost_left())
  claim if owner is some(taker) { is_taken_from(taker, result, old lots, lots) }

  var got = Taking {}
  spec before = lots
  for at in 0..lots.size {
    invariant lots.size == before.size and every i in at..lots.size { lots[i] == before[i] }
    invariant got.cash == min(wanted, before[..at].sum(lot => cash_for(lot, owner)))
    invariant got.cash >= 0 and (got.cash > 0 or got.cost == 0)
    invariant lots.sum(lot => lot.cash_left()) + got.cash == before.sum(lot => lot.cash_left())
    invariant lots.sum(lot => lot.cost_left()) + got.cost == before.sum(lot => lot.cost_left())
    invariant if owner is some(taker) { is_taken_from(taker, got, before, lots) }

    if owner is not none and owner != lots[at].exchange.contributor { continue }
    part = min(wanted - got.cash, lots[at].cash_left())
    if part > 0 {
      got = Taking { cash: got.cash + part, cost: got.cost + lots[at].draw(part).cost }
    }
  }

  got
}

spec fn is_taken_from(taker: TravelerId, got: Taking, before: [Lot], after: [Lot]) -> Bool {
  every who: TravelerId {
    cash_held(after, who) + (if who == taker { got.cash } else { 0 }) == cash_held(before, who)
      and cost_held(after, who) + (if who == taker { got.cost } else { 0 })
        == cost_held(before, who)
  }
}
