// Prices a whole book, by spending its cash in order. The server and the page both use this.
import ./book { Book, EntryId, Exchange, Purchase, TravelerId }
import ./purse { Draw, Lot }

part proofs/ledger

// A purchase, with the cash that paid for it, and what that cost at home.
pub data Receipt { key id: EntryId, purchase: Purchase, draws: List<Draw> = [], cost: Int = 0 }
  where cost == draws.sum(draw => draw.cost)

// Both lists are oldest first.
pub data Ledger { lots: List<Lot>, receipts: List<Receipt> }

pub fn Ledger.cash_spent(self) -> Int { @receipts.sum(receipt => receipt.purchase.cash) }
pub fn Ledger.cost_spent(self) -> Int { @receipts.sum(receipt => receipt.cost) }
pub fn Ledger.cash_left(self) -> Int { @lots.sum(lot => lot.cash_left()) }
pub fn Ledger.cost_left(self) -> Int { @lots.sum(lot => lot.cost_left()) }

// One traveler's cash that's still in the purse, and what it cost them.
pub data Holding { key owner: TravelerId, cash: Int, cost: Int }

pub fn Ledger.holding(self, owner: TravelerId) -> Holding {
  claim result.owner == owner
  claim result.cash == cash_held(@lots, owner) and result.cost == cost_held(@lots, owner)

  theirs = @lots.filter(lot => lot.exchange.contributor == owner)
  Holding {
    owner,
    cash: theirs.sum(lot => lot.cash_left()),
    cost: theirs.sum(lot => lot.cost_left()),
  }
}

pub spec fn cash_held(lots: [Lot], owner: Int) -> Int {
  lots.sum(lot => if lot.exchange.contributor == owner { lot.cash_left() } else { 0 })
}

pub spec fn cost_held(lots: [Lot], owner: Int) -> Int {
  lots.sum(lot => if lot.exchange.contributor == owner { lot.cost_left() } else { 0 })
}

// All that's left in the purse is someone's, and none of it is counted twice.
pub proof fn holdings_add_up(priced: Ledger, traveler_count: Size) {
  require every lot in priced.lots { lot.exchange.contributor < traveler_count }

  spec everyone = range_list(0, traveler_count)
  claim everyone.sum(owner => cash_held(priced.lots, owner)) == priced.cash_left()
  claim everyone.sum(owner => cost_held(priced.lots, owner)) == priced.cost_left()

  sum_by_owner(
    priced.lots,
    traveler_count,
    lot => lot.cash_left(),
    it => cash_held(priced.lots, it),
  )
  sum_by_owner(
    priced.lots,
    traveler_count,
    lot => lot.cost_left(),
    it => cost_held(priced.lots, it),
  )
}

// The first purchase that the purse can't pay for, and the cash that it had then.
pub data Shortfall { id: EntryId, purchase: Purchase, available: Int }

pub fn price(entries: Book) -> Ledger fails Shortfall {
  // What everyone put in equals the spending plus the cash left, in both currencies.
  claim if succeeds {
    entries.cash_put_in() == result.cash_spent() + result.cash_left()
  }

  claim if succeeds {
    entries.cost_put_in() == result.cost_spent() + result.cost_left()
  }

  // The spending is that of all the purchases.
  claim if succeeds { result.cash_spent() == entries.cash_spent() }

  claim if succeeds {
    are_lots_of(result.lots, entries) and is_oldest_first(result.lots)
  }

  // An exchange counts as spent, and so is locked, just when some of its cash has gone.
  claim if succeeds {
    every lot in result.lots { entries.is_spent(lot.id) == (lot.spent > 0) }
  }

  var lots = fresh_lots(entries), receipts = List<Receipt>()
  unpaid = unpaid_receipts(entries)
  for at, Receipt { id, purchase, .. } in unpaid {
    invariant receipts.sum(it => it.purchase.cash) == unpaid[..at].sum(it => it.purchase.cash)
    invariant are_lots_of(lots, entries)
    invariant is_oldest_first(lots)
    invariant entries.cash_put_in()
      == receipts.sum(receipt => receipt.purchase.cash) + lots.sum(lot => lot.cash_left())
    invariant entries.cost_put_in()
      == receipts.sum(receipt => receipt.cost) + lots.sum(lot => lot.cost_left())

    spec before = lots
    draws = purse.spend(edit lots, purchase.date, purchase.cash)
      else fail Shortfall { id, purchase, available: lots.sum(lot => lot.cash_on(purchase.date)) }

    prove identical(lots.map(entry_of), before.map(entry_of))
    receipts.push(Receipt { id, purchase, draws, cost: draws.sum(draw => draw.cost) })
  }

  proof spent_if_reached(lots, entries)
  Ledger { lots, receipts }
}

// There's one lot for each exchange, in order of date, and then in the order they were recorded.
spec fn are_lots_of(lots: [Lot], entries: Book) -> Bool {
  is_queue(lots.map(entry_of), entries.exchanges)
}

fn entry_of(lot: Lot) -> MapEntry<EntryId, Exchange> {
  MapEntry { key: lot.id, value: lot.exchange }
}

spec fn is_queue(queue: [MapEntry<EntryId, Exchange>], exchanges: Map<EntryId, Exchange>) -> Bool {
  opaque

  is_permutation(queue, exchanges.entry_list()) and every later in 0..queue.size {
    every earlier in 0..later {
      (queue[earlier].value.date, queue[earlier].key) < (queue[later].value.date, queue[later].key)
    }
  }
}

// The lots are in order of date, and none is touched until all before it are used up.
spec fn is_oldest_first(lots: [Lot]) -> Bool {
  every later in 0..lots.size {
    every earlier in 0..later {
      lots[earlier].exchange.date <= lots[later].exchange.date
        and (lots[later].spent == 0 or lots[earlier].spent == lots[earlier].exchange.cash)
    }
  }
}

fn fresh_lots(entries: Book) -> List<Lot> {
  claim are_lots_of(result, entries)
  claim is_oldest_first(result)
  claim result.sum(lot => lot.cash_left()) == entries.cash_put_in()
  claim result.sum(lot => lot.cost_left()) == entries.cost_put_in()

  var lots = List<Lot>()
  for id, exchange in entries.exchanges { lots.push(Lot { id, exchange }) }
  spec unsorted = lots
  prove identical(unsorted.map(entry_of), entries.exchanges.entry_list())
  prove unsorted.all(lot => lot.spent == 0)
  lots.sort_by(lot => (lot.exchange.date, lot.id))
  proof permutation_all(lots, unsorted, lot => lot.spent == 0)
  proof sorted_lots(lots, unsorted, entries)
  proof permutation_sum(lots, unsorted, lot => lot.cash_left())
  proof permutation_sum(lots, unsorted, lot => lot.cost_left())
  lots
}

fn unpaid_receipts(entries: Book) -> List<Receipt> {
  claim result.sum(receipt => receipt.purchase.cash) == entries.cash_spent()

  var receipts = List<Receipt>()
  for id, purchase in entries.purchases { receipts.push(Receipt { id, purchase }) }
  spec unsorted = receipts
  receipts.sort_by(receipt => (receipt.purchase.date, receipt.id))
  proof permutation_sum(receipts, unsorted, receipt => receipt.purchase.cash)
  receipts
}
