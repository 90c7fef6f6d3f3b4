// Lemmas about a ledger, and those that the claims in ledger.stet need.
part of ledger

// ## Headcounts

// The ledger has every price, and everyone's cash in the purse.
pub proof fn headcounts_change_no_price(entries: Book, headcounts: Headcounts) {
  claim if price(entries) returns priced {
    price(Book { ..entries, headcounts }) returns again and again == priced
  }
}

// ## Holdings

// All that's left in the purse is someone's, and none of it is counted twice.
pub proof fn holdings_add_up(priced: Ledger, traveler_count: Size) {
  require every lot in priced.lots { lot.exchange.contributor < traveler_count }

  spec everyone = range_list(0, traveler_count)
  claim everyone.sum(owner => cash_held(priced.lots, owner)) == priced.cash_left()
  claim everyone.sum(owner => cost_held(priced.lots, owner)) == priced.cost_left()

  sum_by_owner(
    priced.lots,
    traveler_count,
    lot => lot.cash_left(),
    it => cash_held(priced.lots, it),
  )
  sum_by_owner(
    priced.lots,
    traveler_count,
    lot => lot.cost_left(),
    it => cost_held(priced.lots, it),
  )
}

// What has gone from a traveler's lots cost just what the receipts credit them with.
pub proof fn spent_is_drawn(entries: Book, priced: Ledger, owner: TravelerId) {
  require are_lots_of(priced.lots, entries) and keeps_owners(entries, priced.lots, priced.receipts)
  claim cost_gone(priced.lots, owner) == priced.receipts.sum(it => cost_drawn(it.draws, owner))

  sum_of_lots(
    priced.lots,
    entries,
    lot => if lot.exchange.contributor == owner { lot.exchange.cost } else { 0 },
    it => if it.value.contributor == owner { it.value.cost } else { 0 },
  )
}

proof fn sum_by_owner(lots: [Lot], count: Size, amount: fn(Lot) -> Int, total: fn(Int) -> Int) {
  require every lot in lots { lot.exchange.contributor < count }
  require every owner in 0..count {
    total(owner) == lots.sum(lot => if lot.exchange.contributor == owner { amount(lot) } else { 0 })
  }

  claim range_list(0, count).sum(total) == lots.sum(amount)

  prove every lot in lots {
    range_list(0, count)
        .sum(owner => if lot.exchange.contributor == owner { amount(lot) } else { 0 })
      == amount(lot)
  } by {
    counted_once(count, lot.exchange.contributor, amount(lot))
  }

  sum_by_rows_or_columns(
    range_list(0, count),
    lots,
    (owner, lot) => if lot.exchange.contributor == owner { amount(lot) } else { 0 },
    total,
    amount,
  )
}

proof fn counted_once(count: Size, owner: Size, amount: Int) {
  claim range_list(0, count).sum(it => if owner == it { amount } else { 0 })
    == if owner < count { amount } else { 0 }

  if count > 0 { counted_once(count - 1, owner, amount) }
}

// ## Lots

// No two lots tie in the sort, since their ids differ.
proof fn sorted_lots(lots: [Lot], unsorted: [Lot], entries: Book) {
  require identical(unsorted.map(entry_of), entries.exchanges.entry_list())
  require is_permutation(lots, unsorted)
  require every later in 0..lots.size {
    every earlier in 0..later { not is_ahead(lots[later], lots[earlier]) }
  }

  claim are_lots_of(lots, entries)

  permutation_map(lots, unsorted, entry_of)
  prove entries.exchanges.entry_list().all_distinct(it => it.key)
  permutation_distinct(lots.map(entry_of), entries.exchanges.entry_list(), it => it.key)
  map_is(lots, entry_of)
  prove every later in 0..lots.size {
    every earlier in 0..later { lots[earlier].id != lots[later].id }
  }
}

// A sum over the lots is the same sum over the book's exchanges.
proof fn sum_of_lots(
  lots: [Lot],
  entries: Book,
  of_lot: fn(Lot) -> Int,
  of_entry: fn(MapEntry<EntryId, Exchange>) -> Int,
) {
  require are_lots_of(lots, entries)
  require every lot in lots { of_lot(lot) == of_entry(entry_of(lot)) }
  claim lots.sum(of_lot) == entries.exchanges.entry_list().sum(of_entry)

  permutation_sum(lots.map(entry_of), entries.exchanges.entry_list(), of_entry)
}

proof fn lots_are_exchanges(lots: [Lot], entries: Book) {
  require are_lots_of(lots, entries)
  claim every lot in lots { entries.exchanges.get(lot.id) == lot.exchange }
  claim every later in 0..lots.size {
    every earlier in 0..later { is_ahead(lots[earlier], lots[later]) }
  }

  permutation_has_same_items(lots.map(entry_of), entries.exchanges.entry_list())
  map_is(lots, entry_of)
}

spec fn is_ahead(lot: Lot, other: Lot) -> Bool {
  (lot.exchange.date, lot.id) < (other.exchange.date, other.id)
}

spec fn cash_if_ahead(lot: Lot, other: Lot) -> Int {
  if is_ahead(lot, other) { lot.exchange.cash } else { 0 }
}

proof fn spent_if_reached(lots: [Lot], entries: Book) {
  require are_lots_of(lots, entries) and is_oldest_first(lots)
  require entries.cash_put_in() == entries.cash_spent() + lots.sum(lot => lot.cash_left())
  claim every lot in lots { entries.is_spent(lot.id) == (lot.spent > 0) }

  lots_are_exchanges(lots, entries)
  spent_so_far(lots, entries, entries.cash_spent())
}

// The total that's been spent settles how much has gone from each lot.
proof fn spent_so_far(lots: [Lot], entries: Book, total: Int) {
  require are_lots_of(lots, entries) and is_oldest_first(lots)
  require entries.cash_put_in() == total + lots.sum(lot => lot.cash_left())
  claim every lot in lots {
    lot.spent == min(
      max(total - book.cash_ahead_of(entries.exchanges, lot.exchange.date, lot.id), 0),
      lot.exchange.cash,
    )
  }

  lots_are_exchanges(lots, entries)
  sum_of_lots(lots, entries, lot => lot.exchange.cash, it => it.value.cash)
  prove total == lots.sum(lot => lot.spent)
  prove every at, lot in lots {
    lot.spent == min(
      max(total - book.cash_ahead_of(entries.exchanges, lot.exchange.date, lot.id), 0),
      lot.exchange.cash,
    )
  } by {
    sum_of_lots(
      lots,
      entries,
      it => cash_if_ahead(it, lot),
      it => if (it.value.date, it.key) < (lot.exchange.date, lot.id) { it.value.cash } else { 0 },
    )
    reached(lots, at)
  }
}

proof fn reached(lots: [Lot], at: Int) {
  require 0 <= at < lots.size and is_oldest_first(lots)
  require every later in 0..lots.size {
    every earlier in 0..later { is_ahead(lots[earlier], lots[later]) }
  }

  spec lot = lots[at]
  spec past = lots.sum(it => it.spent) - lots.sum(it => cash_if_ahead(it, lot))
  claim lot.spent == min(max(past, 0), lot.exchange.cash)

  prove every i in 0..lots.size { is_ahead(lots[i], lot) == (i < at) }
  prove past == lots.sum(it => it.spent - cash_if_ahead(it, lot))
  sum_without(lots, at, it => it.spent - cash_if_ahead(it, lot))
  if lot.spent > 0 {
    prove every it in lots { it.spent - cash_if_ahead(it, lot) >= 0 }
    prove past >= lot.spent
  }

  if lot.spent < lot.exchange.cash {
    prove every i, it in lots { i == at or it.spent - cash_if_ahead(it, lot) <= 0 }
    prove every it in lots.without(at) { it.spent - cash_if_ahead(it, lot) <= 0 }
    prove past <= lot.spent
  }
}

// ## Payments

// What `price` needs to know of one call of `pay`.
spec fn is_payment(receipt: Receipt, before: [Lot], after: [Lot]) -> Bool {
  opaque

  before.size == after.size
    and receipt.draws.sum(draw => draw.cash) == receipt.purchase.cash
    and (every draw in receipt.draws {
      any i in 0..after.size {
        purse.is_drawn_from(draw, before[i], after[i])
          and after[i].exchange.date <= receipt.purchase.date
      }
    })
    and every owner: TravelerId {
      cash_held(after, owner) + cash_drawn(receipt.draws, owner) == cash_held(before, owner)
        and cost_held(after, owner) + cost_drawn(receipt.draws, owner) == cost_held(before, owner)
    }
}

proof fn paid_in_turn(
  entries: Book,
  before: [Lot],
  after: [Lot],
  earlier: [Receipt],
  receipt: Receipt,
) {
  spec start = earlier.sum(it => it.purchase.cash)

  require are_paid_in_turn(earlier, entries) and is_payment(receipt, before, after)
  require are_lots_of(before, entries) and identical(after.map(entry_of), before.map(entry_of))
  require is_oldest_first(before) and is_oldest_first(after)
  require entries.cash_put_in() == start + before.sum(lot => lot.cash_left())
  require entries.cash_put_in() == start + receipt.purchase.cash + after.sum(lot => lot.cash_left())

  claim are_paid_in_turn(earlier + [receipt], entries)

  prove is_paid_from(start, receipt, entries) by {
    lots_are_exchanges(after, entries)
    spent_so_far(before, entries, start)
    spent_so_far(after, entries, start + receipt.purchase.cash)
    map_is(before, entry_of)
    map_is(after, entry_of)
    prove every i in 0..after.size {
      after[i].id == before[i].id and after[i].exchange == before[i].exchange
    }
  }

  prove every at in 0..=earlier.size { identical((earlier + [receipt])[..at], earlier[..at]) }
}

proof fn owners_at_first(entries: Book, lots: [Lot]) {
  require are_lots_of(lots, entries) and lots.all(lot => lot.spent == 0)
  claim keeps_owners(entries, lots, [])

  prove every owner: TravelerId {
    entries.cash_from(owner) == cash_held(lots, owner)
      and entries.cost_from(owner) == cost_held(lots, owner)
  } by {
    sum_of_lots(
      lots,
      entries,
      lot => if lot.exchange.contributor == owner { lot.cash_left() } else { 0 },
      it => if it.value.contributor == owner { it.value.cash } else { 0 },
    )
    sum_of_lots(
      lots,
      entries,
      lot => if lot.exchange.contributor == owner { lot.cost_left() } else { 0 },
      it => if it.value.contributor == owner { it.value.cost } else { 0 },
    )
  }
}

proof fn owners_kept(
  entries: Book,
  before: [Lot],
  after: [Lot],
  earlier: [Receipt],
  receipt: Receipt,
) {
  require keeps_owners(entries, before, earlier) and is_payment(receipt, before, after)
  claim keeps_owners(entries, after, earlier + [receipt])
}

// ## Shortfalls

spec fn due_by(receipts: [Receipt], day: Date) -> Int {
  receipts.sum(it => if it.purchase.date <= day { it.purchase.cash } else { 0 })
}

spec fn are_covered(receipts: [Receipt], entries: Book) -> Bool {
  opaque

  every day: Date {
    due_by(receipts, day) <= book.put_in_by(entries.exchanges, day)
  }
}

proof fn all_due(entries: Book, receipts: [Receipt], day: Date) {
  require are_receipts_of(receipts, entries)
  claim due_by(receipts, day) == book.spent_by(entries.purchases, day)

  permutation_sum(
    receipts.map(purchase_of),
    entries.purchases.entry_list(),
    it => if it.value.date <= day { it.value.cash } else { 0 },
  )
}

proof fn all_covered(entries: Book, receipts: [Receipt]) {
  require are_receipts_of(receipts, entries) and are_covered(receipts, entries)
  claim book.never_short(entries.exchanges, entries.purchases)

  prove every day: Date {
    due_by(receipts, day) == book.spent_by(entries.purchases, day)
  } by {
    all_due(entries, receipts, day)
  }
}

// What the lots have on a day is what was put in by then, less all that's been spent.
proof fn cash_on_day(entries: Book, lots: [Lot], total: Int, day: Date) {
  require are_lots_of(lots, entries) and is_oldest_first(lots)
  require entries.cash_put_in() == total + lots.sum(lot => lot.cash_left())
  claim lots.sum(lot => lot.cash_on(day)) == max(book.put_in_by(entries.exchanges, day) - total, 0)

  sum_of_lots(lots, entries, lot => lot.exchange.cash, it => it.value.cash)
  sum_of_lots(
    lots,
    entries,
    lot => if lot.exchange.date <= day { lot.exchange.cash } else { 0 },
    it => if it.value.date <= day { it.value.cash } else { 0 },
  )
  prove total == lots.sum(lot => lot.spent)
  spec spent_later = lots.sum(lot => if lot.exchange.date <= day { 0 } else { lot.spent })
  prove lots.sum(lot => lot.cash_on(day))
    == book.put_in_by(entries.exchanges, day) - total + spent_later
  prove spent_later >= 0 and lots.sum(lot => lot.cash_on(day)) >= 0
  if lots.find_where(lot => lot.cash_on(day) > 0) is not none {
    sum_bounds(lots, lot => if lot.exchange.date <= day { 0 } else { lot.spent }, 0, 0)
  } else {
    sum_bounds(lots, lot => lot.cash_on(day), 0, 0)
  }
}

proof fn covered_if_paid(entries: Book, lots: [Lot], receipts: [Receipt], at: Int) {
  require are_lots_of(lots, entries) and is_oldest_first(lots)
  require are_receipts_of(receipts, entries) and 0 <= at < receipts.size
  require are_covered(receipts[..at], entries)

  spec total = receipts[..at].sum(it => it.purchase.cash)
  spec next = receipts[at].purchase

  require entries.cash_put_in() == total + lots.sum(lot => lot.cash_left())

  claim if next.cash <= lots.sum(lot => lot.cash_on(next.date)) {
    are_covered(receipts[..at + 1], entries)
  } else {
    not book.never_short(entries.exchanges, entries.purchases)
  }

  cash_on_day(entries, lots, total, next.date)
  if total + next.cash <= book.put_in_by(entries.exchanges, next.date) {
    prove every day: Date {
      due_by(receipts[..at + 1], day) <= book.put_in_by(entries.exchanges, day)
    } by {
      prove due_by(receipts[..at], day) <= total
      prove due_by(receipts[..at], day) <= book.put_in_by(entries.exchanges, day)
      prove if next.date <= day {
        book.put_in_by(entries.exchanges, next.date) <= book.put_in_by(entries.exchanges, day)
      }
    }
  } else {
    map_is(receipts, purchase_of)
    prove every it in receipts[..at + 1] { it.purchase.date <= next.date }
    prove due_by(receipts[..at + 1], next.date) == total + next.cash
    prove due_by(receipts, next.date) >= total + next.cash
    all_due(entries, receipts, next.date)
  }
}
