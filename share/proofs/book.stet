// Lemmas for the claims in book.stet, and for the server's rules about a book.
part of book

// ## The purse from day to day

spec fn flow_by(flows: [Flow], day: Date) -> Int {
  flows.sum(it => if it.key <= day { it.value } else { 0 })
}

spec fn is_day_by_day(flows: [Flow]) -> Bool {
  opaque

  every later in 0..flows.size {
    every earlier in 0..later { flows[earlier].key < flows[later].key }
  }
}

proof fn sorted_flows(flows: [Flow], by_day: Map<Date, Int>) {
  require is_permutation(flows, by_day.entry_list())
  require every later in 0..flows.size {
    every earlier in 0..later { flows[earlier].key <= flows[later].key }
  }

  claim is_day_by_day(flows)
  claim every day: Date { flow_by(flows, day) == flow_by(by_day.entry_list(), day) } by {
    permutation_sum(flows, by_day.entry_list(), it => if it.key <= day { it.value } else { 0 })
  }

  prove by_day.entry_list().all_distinct(it => it.key)

  permutation_distinct(flows, by_day.entry_list(), it => it.key)
  prove every later in 0..flows.size {
    every earlier in 0..later { flows[earlier].key != flows[later].key }
  }
}

proof fn next_day(flows: [Flow], at: Int) {
  require is_day_by_day(flows) and 0 <= at < flows.size

  spec so_far = flows[..at].sum(it => it.value) + flows[at].value
  claim flow_by(flows, flows[at].key) == so_far
  claim every day: Date {
    flow_by(flows[..at + 1], day)
      == if flows[at].key <= day { so_far } else { flow_by(flows[..at], day) }
  }

  prove every day: Date {
    if flows[at].key <= day { flow_by(flows[..at], day) == flows[..at].sum(it => it.value) }
  } by {
    sum_same(flows[..at], it => if it.key <= day { it.value } else { 0 }, it => it.value)
  }

  spec today = flows[at].key
  sum_bounds(flows[at + 1..], it => if it.key <= today { it.value } else { 0 }, 0, 0)
  sum_join(flows[..at + 1], flows[at + 1..], it => if it.key <= today { it.value } else { 0 })
}

// What one exchange had added to the purse by the end of a day.
spec fn part_of(exchanges: Map<EntryId, Exchange>, id: EntryId, day: Date) -> Int {
  if exchanges.get(id) is some(it) and it.date <= day { it.cash } else { 0 }
}

// From an unspent exchange's date on, the cash that's ahead of it covers all the spending.
proof fn unspent_is_spare(
  was: Map<EntryId, Exchange>,
  now: Map<EntryId, Exchange>,
  purchases: Map<EntryId, Purchase>,
  id: EntryId,
) {
  require every day: Date {
    put_in_by(now, day) >= put_in_by(was, day) - part_of(was, id, day)
  }

  claim if never_short(was, purchases) and not is_reached(was, purchases, id) {
    never_short(now, purchases)
  }

  if never_short(was, purchases) and not is_reached(was, purchases, id) {
    prove every day: Date {
      spent_by(purchases, day) <= put_in_by(was, day) - part_of(was, id, day)
    } by {
      if was.get(id) is some(exchange) and exchange.date <= day {
        prove spent_by(purchases, day) <= purchases.values().sum(it => it.cash)
        ahead_is_put_in(was, id, exchange, day)
      }
    }
  }
}

proof fn ahead_is_put_in(
  exchanges: Map<EntryId, Exchange>,
  id: EntryId,
  exchange: Exchange,
  day: Date,
) {
  require exchanges.get(id) == exchange and exchange.date <= day
  claim cash_ahead_of(exchanges, exchange.date, id) + exchange.cash <= put_in_by(exchanges, day)

  spec all = exchanges.entry_list()
  prove put_in_by(exchanges, day) - cash_ahead_of(exchanges, exchange.date, id)
    == all.sum(it => cash_between(it, exchange.date, id, day))
  map_sum_without(all, id, it => cash_between(it, exchange.date, id, day))
}

spec fn cash_between(entry: MapEntry<EntryId, Exchange>, from: Date, id: EntryId, to: Date) -> Int {
  if (entry.value.date, entry.key) >= (from, id) and entry.value.date <= to {
    entry.value.cash
  } else {
    0
  }
}
