import ./ledger { Entry, Few, book_of, covered_book_of }
import ./purse { march }

fn closing_of(taken: List<Total>, changed_back: Total = 0, home_money: Total = 0) -> Closing {
  Closing { date: march(5), taken, changed_back, home_money, sharers: [0, 1, 2] }
}

// Traveler 1 has 4 left at 7 cents each, 2 has 10 at 14, and 0 has 5 at 21.
fn three_lots() -> Ledger {
  ledger.price(book_of([
    :exchange(1, 1, 10, 10),
    :exchange(2, 2, 10, 20),
    :exchange(0, 3, 5, 15),
    :purchase(2, 3, 6),
  ]))
}

test "everyone takes their own cash before anyone draws on the oldest" {
  reckoning = price(closing_of([9, 3], 6, 50), three_lots())
  expect reckoning.cost_taken == [5 * 21 + 7 + 3 * 14, 3 * 7]
  expect (reckoning.cash_missing, reckoning.loss) == (1, 7 * 14 - 50)
}

test "those who take more draw in the order that they were first on the trip" {
  expect price(closing_of([8, 0, 0, 3]), three_lots()).cost_taken
    == [5 * 21 + 3 * 7, 0, 0, 7 + 2 * 14]
}

test "no more can be taken and changed back than the purse has" {
  expect price(closing_of([0, 9], 10, 1), three_lots()).cash_missing == 0
  expect price(closing_of([0, 10], 10, 1), three_lots()) fails Excess { cash: 1 }
}

test "an empty purse can be closed" {
  reckoning = price(closing_of([0, 0]), ledger.price(book_of([])))
  expect (reckoning.cash_missing, reckoning.loss) == (0, 0)
}

// A coin costs what it adds to the rounded cost of all that has gone from its exchange.
data Coin { owner: TravelerId, cost: Int }

fn coins_left(priced: Ledger) -> List<Coin> {
  var coins = List<Coin>()
  for Lot { exchange, spent, .. } in priced.lots {
    so_far = List.filled_by(
      exchange.cash + 1,
      n => (2 * n * exchange.cost + exchange.cash) / (2 * exchange.cash),
    )
    for n in spent..exchange.cash {
      coins.push(Coin { owner: exchange.contributor, cost: so_far[n + 1] - so_far[n] })
    }
  }

  coins
}

type Wishes = List<Few?> where it.size <= 5

test "pricing matches handing out single coins" (entries: List<Entry>, wishes: Wishes) {
  priced = ledger.price(covered_book_of(entries))
  var coins = coins_left(priced), taken = List<Total>()
  for wish in wishes { taken.push(min(wish else 0, coins.size - taken.sum())) }

  var hands = List.filled(taken.size, List<Coin>())
  for own_only in [true, false] {
    for who, cash in taken {
      while hands[who].size < cash {
        at = coins.find_where(coin => coin.owner == who or not own_only) else break
        hands[who].push(coins.remove(at))
      }
    }
  }

  reckoning = price(closing_of(taken), priced)
  expect reckoning.cost_taken == hands.map(hand => hand.sum(coin => coin.cost))
  expect (reckoning.cash_missing, reckoning.loss) == (coins.size, coins.sum(coin => coin.cost))
}
