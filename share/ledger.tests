import ./book { Exchange }
import ./purse { march }

// Small numbers make ties and shortfalls common.
pub type Day = Int where 1 <= it <= 5
pub type Few = Int where 1 <= it <= 40
pub type Who = Int where 0 <= it <= 3

pub type Entry =
  | exchange(who: Who, day: Day, cash: Few, cost: Few)
  | purchase(last_sharer: Who, day: Day, cash: Few)

pub fn book_of(entries: [Entry]) -> Book {
  var made = Book {}
  for entry in entries {
    id = made.new_id()
    match entry {
      :exchange(who, day, cash, cost) => {
        made.exchanges[id] = Exchange { contributor: who, date: march(day), cash, cost: cost * 7 }
      }
      :purchase(last_sharer, day, cash) => {
        sharers: List<Size> = List.filled_by(last_sharer + 1, i => i)
        made.purchases[id] = Purchase {
          description: "Tea",
          category: :food,
          date: march(day),
          cash,
          sharers,
        }
      }
    }
  }

  made
}

// Leaves out each purchase that the server would refuse.
pub fn covered_book_of(entries: [Entry]) -> Book {
  var kept = List<Entry>()
  for entry in entries {
    if book_of(kept + [entry]).is_covered() { kept.push(entry) }
  }

  book_of(kept)
}

test "dates decide the order, and not when things were recorded" {
  priced = price(book_of([
    :exchange(0, 2, 10, 10),
    :purchase(0, 3, 12),
    :exchange(1, 1, 10, 20),
    :purchase(0, 1, 4),
  ]))

  expect priced.receipts.map(receipt => (receipt.id, receipt.cost)) == [(4, 56), (2, 84 + 42)]
  expect (priced.cash_left(), priced.cost_left()) == (4, 28)
}

test "an earlier purchase can leave a later one short" {
  entries = book_of([:exchange(0, 1, 10, 10), :purchase(0, 3, 8), :purchase(0, 2, 5)])
  expect price(entries) fails Shortfall { id: 2, available: 5, .. }
}

test "a book can be priced just when each day's spending is covered" (entries: List<Entry>) {
  made = book_of(entries)
  expect made.is_covered() != (price(made) fails _)
}

test "pricing matches a queue of single coins" (entries: List<Entry>) {
  made = covered_book_of(entries)
  var coins = Deque<EntryId>(), expected = List<(EntryId, EntryId)>()
  for day in 1..=5 {
    for id, exchange in made.exchanges {
      if exchange.date != march(day) { continue }
      for _ in 0..exchange.cash { coins.push_back(id) }
    }

    for id, purchase in made.purchases {
      if purchase.date != march(day) { continue }
      for _ in 0..purchase.cash {
        expected.push((id, coins.pop_front() else panic("it's covered")))
      }
    }
  }

  paid = price(made).receipts.flat_map(receipt => {
    receipt.draws.flat_map(draw => List.filled(draw.cash, (receipt.id, draw.exchange_id)))
  })

  expect paid == expected
}

test "an exchange counts as spent just when a purchase draws on it" (entries: List<Entry>) {
  made = covered_book_of(entries)
  for lot in price(made).lots { expect made.is_spent(lot.id) == (lot.spent > 0) }
}

test "removing an unspent exchange changes no price" (entries: List<Entry>) {
  made = covered_book_of(entries)
  for id in made.exchanges.keys().filter(it => not made.is_spent(it)) {
    var without = copy made
    without.exchanges.swap_remove(id)
    expect price(without).receipts == price(made).receipts
  }
}

test "a traveler's money in the purse is what's left of all their exchanges" {
  priced = price(book_of([
    :exchange(1, 1, 10, 10),
    :exchange(0, 2, 20, 10),
    :exchange(1, 3, 30, 20),
    :purchase(0, 3, 4),
  ]))

  expect priced.holding(0) == Holding { owner: 0, cash: 20, cost: 70 }
  expect priced.holding(1) == Holding { owner: 1, cash: 6 + 30, cost: 42 + 140 }
  expect priced.holding(2) == Holding { owner: 2, cash: 0, cost: 0 }
}
