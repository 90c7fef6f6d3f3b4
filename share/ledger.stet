// Prices a whole book, by spending its cash in order. The server and the page both use this.
import time { Date }
import ./book { Book, EntryId, Exchange, Headcounts, Purchase, TravelerId }
import ./purse { Draw, Lot, cash_drawn, cash_held, cost_drawn, cost_held, cost_of }

part proofs/ledger

// A purchase, with the cash that paid for it, and what that cost at home.
pub data Receipt { key id: EntryId, purchase: Purchase, draws: List<Draw> = [], cost: Int = 0 }
  where cost == draws.sum(draw => draw.cost)

// Both lists are oldest first.
pub data Ledger { lots: List<Lot>, receipts: List<Receipt> }

pub fn Ledger.cash_spent(self) -> Int { @receipts.sum(receipt => receipt.purchase.cash) }
pub fn Ledger.cost_spent(self) -> Int { @receipts.sum(receipt => receipt.cost) }
pub fn Ledger.cash_left(self) -> Int { @lots.sum(lot => lot.cash_left()) }
pub fn Ledger.cost_left(self) -> Int { @lots.sum(lot => lot.cost_left()) }

// What the purchases have left of one traveler's cash, and what that cost them.
pub data Holding { key owner: TravelerId, cash: Int, cost: Int }

pub fn Ledger.holding(self, owner: TravelerId) -> Holding {
  claim result.owner == owner
  claim result.cash == cash_held(@lots, owner) and result.cost == cost_held(@lots, owner)

  theirs = @lots.filter(lot => lot.exchange.contributor == owner)
  Holding {
    owner,
    cash: theirs.sum(lot => lot.cash_left()),
    cost: theirs.sum(lot => lot.cost_left()),
  }
}

// What a traveler has in the purse now. A closed purse is empty, whatever the purchases left in it.
pub fn in_purse(entries: Book, priced: Ledger, owner: TravelerId) -> Holding {
  if entries.is_closed() { Holding { owner, cash: 0, cost: 0 } } else { priced.holding(owner) }
}

// What has gone from one traveler's lots cost them this.
pub spec fn cost_gone(lots: [Lot], owner: Int) -> Int {
  lots.sum(lot => if lot.exchange.contributor == owner { lot.cost_spent() } else { 0 })
}

// The first purchase that the purse can't pay for, and the cash that it had then.
pub data Shortfall { id: EntryId, purchase: Purchase, available: Int }

pub fn price(entries: Book) -> Ledger fails Shortfall {
  // A book is refused if a purchase exceeds the cash in the purse on its date, and only then.
  claim succeeds == book.never_short(entries.exchanges, entries.purchases)

  // What everyone put in equals the spending plus the cash left, in both currencies.
  claim if succeeds {
    entries.cash_put_in() == result.cash_spent() + result.cash_left()
  }

  claim if succeeds {
    entries.cost_put_in() == result.cost_spent() + result.cost_left()
  }

  // The spending is that of all the purchases.
  claim if succeeds { result.cash_spent() == entries.cash_spent() }

  claim if succeeds {
    are_lots_of(result.lots, entries) and is_oldest_first(result.lots)
  }

  // An exchange counts as spent, and so is locked, just when some of its cash has gone.
  claim if succeeds {
    every lot in result.lots { entries.is_spent(lot.id) == (lot.spent > 0) }
  }

  // Each purchase has one receipt, and takes the cash that's next in line when its turn comes.
  claim if succeeds {
    are_receipts_of(result.receipts, entries) and are_paid_in_turn(result.receipts, entries)
  }

  // All that someone put in is either on a receipt in their name, or is still theirs.
  claim if succeeds { keeps_owners(entries, result.lots, result.receipts) }

  var lots = fresh_lots(entries), receipts = List<Receipt>()
  unpaid = unpaid_receipts(entries)
  for at, Receipt { id, purchase, .. } in unpaid {
    invariant identical(receipts.map(purchase_of), unpaid[..at].map(purchase_of))
    invariant receipts.sum(it => it.purchase.cash) == unpaid[..at].sum(it => it.purchase.cash)
    invariant are_lots_of(lots, entries)
    invariant is_oldest_first(lots)
    invariant entries.cash_put_in()
      == receipts.sum(receipt => receipt.purchase.cash) + lots.sum(lot => lot.cash_left())
    invariant entries.cost_put_in()
      == receipts.sum(receipt => receipt.cost) + lots.sum(lot => lot.cost_left())
    invariant are_paid_in_turn(receipts, entries)
    invariant keeps_owners(entries, lots, receipts)
    invariant are_covered(unpaid[..at], entries)

    proof covered_if_paid(entries, lots, unpaid, at)
    spec before = lots
    receipt = pay(edit lots, id, purchase)
    proof paid_in_turn(entries, before, lots, receipts, receipt)
    proof owners_kept(entries, before, lots, receipts, receipt)
    receipts.push(receipt)
  }

  proof spent_if_reached(lots, entries)
  proof all_covered(entries, unpaid)
  Ledger { lots, receipts }
}

// For a book that the server has saved, which can always be priced.
pub fn price_saved(entries: Book) -> Ledger {
  price(entries) catch _ { panic("the store's rules keep every purchase covered") }
}

fn pay(edit lots: List<Lot>, id: EntryId, take purchase: Purchase) -> Receipt fails Shortfall {
  proved require is_oldest_first(lots)
  claim fails == (purchase.cash > (old lots).sum(lot => lot.cash_on(purchase.date)))
  claim is_oldest_first(lots)
  claim identical(lots.map(entry_of), (old lots).map(entry_of))
  claim if succeeds {
    result.id == id
      and identical(result.purchase, purchase)
      and is_payment(result, old lots, lots)
      and lots.sum(lot => lot.cash_left()) + purchase.cash == (old lots).sum(lot => lot.cash_left())
      and lots.sum(lot => lot.cost_left()) + result.cost == (old lots).sum(lot => lot.cost_left())
  }

  draws = purse.spend(edit lots, purchase.date, purchase.cash)
    else fail Shortfall { id, purchase, available: lots.sum(lot => lot.cash_on(purchase.date)) }

  // allow(slow-guard): it only adds up this purchase's draws a second time.
  Receipt { id, purchase, draws, cost: draws.sum(draw => draw.cost) }
}

// There's one receipt for each purchase, in order of date, and then in the order they were
// recorded.
spec fn are_receipts_of(receipts: [Receipt], entries: Book) -> Bool {
  is_in_turn(receipts.map(purchase_of), entries.purchases)
}

spec fn purchase_of(receipt: Receipt) -> MapEntry<EntryId, Purchase> {
  MapEntry { key: receipt.id, value: receipt.purchase }
}

spec fn is_in_turn(
  queue: [MapEntry<EntryId, Purchase>],
  purchases: Map<EntryId, Purchase>,
) -> Bool {
  opaque

  is_permutation(queue, purchases.entry_list()) and every later in 0..queue.size {
    every earlier in 0..later {
      (queue[earlier].value.date, queue[earlier].key) <= (queue[later].value.date, queue[later].key)
    }
  }
}

// Lay all the cash end to end, oldest first. Each purchase takes the stretch that follows the last.
spec fn are_paid_in_turn(receipts: [Receipt], entries: Book) -> Bool {
  opaque

  every at, receipt in receipts {
    is_paid_from(receipts[..at].sum(it => it.purchase.cash), receipt, entries)
  }
}

// Each draw is the part of the stretch that lies in its exchange. It's in that contributor's name,
// at their rate, and never from cash that came after the purchase.
spec fn is_paid_from(start: Int, receipt: Receipt, entries: Book) -> Bool {
  opaque

  receipt.draws.sum(draw => draw.cash) == receipt.purchase.cash and every draw in receipt.draws {
    entries.exchanges.get(draw.exchange_id) is some(exchange) and {
      ahead = book.cash_ahead_of(entries.exchanges, exchange.date, draw.exchange_id)
      from = min(max(start - ahead, 0), exchange.cash)
      to = min(max(start + receipt.purchase.cash - ahead, 0), exchange.cash)
      draw.contributor == exchange.contributor
        and exchange.date <= receipt.purchase.date
        and from < to
        and draw.cash == to - from
        and draw.cost == cost_of(exchange, to) - cost_of(exchange, from)
    }
  }
}

spec fn keeps_owners(entries: Book, lots: [Lot], receipts: [Receipt]) -> Bool {
  opaque

  every owner: TravelerId {
    entries.cash_from(owner)
        == receipts.sum(it => cash_drawn(it.draws, owner)) + cash_held(lots, owner)
      and entries.cost_from(owner)
        == receipts.sum(it => cost_drawn(it.draws, owner)) + cost_held(lots, owner)
  }
}

// There's one lot for each exchange, in order of date, and then in the order they were recorded.
spec fn are_lots_of(lots: [Lot], entries: Book) -> Bool {
  is_queue(lots.map(entry_of), entries.exchanges)
}

fn entry_of(lot: Lot) -> MapEntry<EntryId, Exchange> {
  MapEntry { key: lot.id, value: lot.exchange }
}

spec fn is_queue(queue: [MapEntry<EntryId, Exchange>], exchanges: Map<EntryId, Exchange>) -> Bool {
  opaque

  is_permutation(queue, exchanges.entry_list()) and every later in 0..queue.size {
    every earlier in 0..later {
      (queue[earlier].value.date, queue[earlier].key) < (queue[later].value.date, queue[later].key)
    }
  }
}

// The lots are in order of date, and none is touched until all before it are used up.
spec fn is_oldest_first(lots: [Lot]) -> Bool {
  opaque

  every later in 0..lots.size {
    every earlier in 0..later {
      lots[earlier].exchange.date <= lots[later].exchange.date
        and (lots[later].spent == 0 or lots[earlier].spent == lots[earlier].exchange.cash)
    }
  }
}

fn fresh_lots(entries: Book) -> List<Lot> {
  claim are_lots_of(result, entries)
  claim is_oldest_first(result)
  claim keeps_owners(entries, result, [])
  claim result.sum(lot => lot.cash_left()) == entries.cash_put_in()
  claim result.sum(lot => lot.cost_left()) == entries.cost_put_in()

  var lots = List<Lot>()
  for id, exchange in entries.exchanges { lots.push(Lot { id, exchange }) }
  spec unsorted = lots
  prove identical(unsorted.map(entry_of), entries.exchanges.entry_list())
  prove unsorted.all(lot => lot.spent == 0)
  lots.sort_by(lot => (lot.exchange.date, lot.id))
  proof permutation_all(lots, unsorted, lot => lot.spent == 0)
  proof sorted_lots(lots, unsorted, entries)
  proof owners_at_first(entries, lots)
  proof permutation_sum(lots, unsorted, lot => lot.cash_left())
  proof permutation_sum(lots, unsorted, lot => lot.cost_left())
  lots
}

fn unpaid_receipts(entries: Book) -> List<Receipt> {
  claim are_receipts_of(result, entries)
  claim result.sum(receipt => receipt.purchase.cash) == entries.cash_spent()

  var receipts = List<Receipt>()
  for id, purchase in entries.purchases { receipts.push(Receipt { id, purchase }) }
  spec unsorted = receipts
  prove identical(unsorted.map(purchase_of), entries.purchases.entry_list())
  receipts.sort_by(receipt => (receipt.purchase.date, receipt.id))
  proof permutation_map(receipts, unsorted, purchase_of)
  proof map_is(receipts, purchase_of)
  proof permutation_sum(receipts, unsorted, receipt => receipt.purchase.cash)
  receipts
}
