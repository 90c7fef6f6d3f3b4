// Prices a closing, from the cash that the purchases have left in the purse.
import ./amounts { Total }
import ./book { Book, Closing, TravelerId }
import ./ledger { Ledger }
import ./purse { Lot, cash_held, cost_held }

// A closing, with its figures.
pub data Reckoning {
  closing: Closing,
  cash_left: Int,         // What the purse had,
  cost_left: Int,         // and what that cost.
  cost_taken: List<Int>,  // What the cash that each traveler took cost, by id.
  cash_missing: Int,
  loss: Int,  // This is negative for a gain.
}

// How much more is taken and changed back than the purse has.
pub data Excess { cash: Int }

pub fn price(closing: Closing, priced: Ledger) -> Reckoning fails Excess {
  claim fails == (closing.taken.sum() + closing.changed_back > priced.cash_left())
  claim if succeeds {
    result.closing == closing and result.cost_taken.size == closing.taken.size
  }

  // It accounts for all the cash that was left, in both currencies.
  claim if succeeds {
    result.cash_left == priced.cash_left()
      and result.cash_left == closing.taken.sum() + closing.changed_back + result.cash_missing
      and result.cash_missing >= 0
  }

  claim if succeeds {
    result.cost_left == priced.cost_left()
      and result.cost_left == result.cost_taken.sum() + closing.home_money + result.loss
  }

  // Whoever takes back just their own cash pays what it cost them, whatever the others take.
  claim if succeeds {
    every who, cash in closing.taken {
      if cash == cash_held(priced.lots, who) {
        result.cost_taken[who] == cost_held(priced.lots, who)
      }
    }
  }

  // If all the cash is taken, there's no loss and no gain.
  claim if succeeds and closing.taken.sum() == priced.cash_left() { result.loss == 0 }

  cash_missing = priced.cash_left() - closing.taken.sum() - closing.changed_back
  if cash_missing < 0 { fail Excess { cash: -cash_missing } }

  var lots = copy priced.lots, takings = List<Taking>()
  for who, cash in closing.taken { takings.push(hand_out(edit lots, cash, owner: who)) }

  var cost_taken = List<Int>()
  for who, own in takings {
    cost_taken.push(own.cost + hand_out(edit lots, closing.taken[who] - own.cash).cost)
  }

  Reckoning {
    closing,
    cash_left: priced.cash_left(),
    cost_left: priced.cost_left(),
    cost_taken,
    cash_missing,
    loss: lots.sum(lot => lot.cost_left()) - closing.home_money,
  }
}

// Returns none while the purse is open.
pub fn of_book(entries: Book, priced: Ledger) -> Reckoning? {
  price(try entries.closing, priced) catch _ { panic("the rules keep a closing within the purse") }
}

data Taking { cash: Int = 0, cost: Int = 0 }

// Takes as much of `wanted` as there is, oldest first. With an `owner`, it's only from their lots.
fn hand_out(edit lots: List<Lot>, wanted: Total, owner: TravelerId? = none) -> Taking {
  var got = Taking {}
  for at in 0..lots.size {
    if owner is not none and owner != lots[at].exchange.contributor { continue }
    part = min(wanted - got.cash, lots[at].cash_left())
    if part > 0 {
      got = Taking { cash: got.cash + part, cost: got.cost + lots[at].draw(part).cost }
    }
  }

  got
}
