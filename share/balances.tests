import ./amounts
import ./book { Closing }
import ./ledger { Entry, Few, Who, book_of, covered_book_of }
import ./purse { march }
import ./sharing { counting_as }

test "someone is owed for their cash that's been spent, and not for what's still in the purse" {
  receipts = ledger.price(book_of([:exchange(1, 1, 40, 20), :purchase(1, 1, 12)])).receipts
  expect of_travelers(3, receipts, [], Headcounts {}).map(it => it.net()) == [-21, 21, 0]

  repayment = Repayment { payer: 0, payee: 1, date: march(9), amount: 20 }
  expect of_travelers(3, receipts, [repayment], Headcounts {}).map(it => it.net()) == [-1, 1, 0]
}

test "if nothing is entered between three like purchases, their odd cents even out" {
  tea = Entry.purchase(2, 1, 1)
  receipts = ledger.price(book_of([:exchange(0, 1, 3, 3), tea, tea, tea])).receipts
  expect receipts.all(receipt => receipt.cost == 7)
  expect of_travelers(3, receipts, [], Headcounts {}).map(it => it.share) == [7, 7, 7]
}

test "all that someone put in is either credited to them or still theirs" (entries: List<Entry>) {
  made = covered_book_of(entries)
  priced = ledger.price(made)
  for who, balance in of_travelers(4, priced.receipts, [], Headcounts {}) {
    put_in = made.exchanges.values().filter(it => it.contributor == who).sum(it => it.cost)
    left = priced.lots.filter(lot => lot.exchange.contributor == who).sum(lot => lot.cost_left())
    expect put_in == balance.paid + left and priced.holding(who).cost == left
  }
}

fn nets_when_closed(entries: Book, closing: Closing?) -> List<Int> {
  of_book(4, Book { ..entries, closing }, ledger.price(entries)).map(it => it.net())
}

test "a closing credits what was left, and charges the cash, the home money and the loss" {
  made = book_of([:exchange(1, 1, 40, 20), :purchase(1, 1, 12)])
  closing = Closing {
    date: march(9),
    taken: [4],
    changed_back: 20,
    home_money: 61,
    keeper: 2,
    sharers: [0, 3],
  }

  expect of_book(4, Book { ..made, closing }, ledger.price(made)).map(it => it.closing) == [
    ClosingPart { taken: 14, loss: 11 },
    ClosingPart { left: 98 },
    ClosingPart { home_money: 61 },
    ClosingPart { loss: 12 },
  ]
  expect nets_when_closed(made, closing) == [-46, 119, -61, -12]
}

test "if everyone takes back their own cash, no balance changes" (entries: List<Entry>) {
  made = covered_book_of(entries)
  own = List.filled_by(4, who => amounts.Total(ledger.price(made).holding(who).cash))
  expect nets_when_closed(made, Closing { date: march(9), taken: own, sharers: [3] })
    == nets_when_closed(made, none)
}

test "after a loss or a gain, what some owe is what the others are owed" (
  entries: List<Entry>,
  taker: Who,
  home_money: Few,
) {
  made = covered_book_of(
    [Entry.exchange(0, 5, 2, 1)] + entries.filter(it => it is not :purchase(_, 5, _))
  )
  var closing = Closing {
    date: march(9),
    changed_back: 1,
    home_money: home_money * 9,
    sharers: [0, 2, 3],
  }

  closing.taken = List.filled_by(4, who => if who == taker { 1 } else { 0 })
  expect nets_when_closed(made, closing).sum() == 0
}

test "a purchase and a closing's loss are split in proportion to the headcounts" {
  var made = book_of([:exchange(1, 1, 40, 20), :purchase(1, 1, 12)])
  made.headcounts = counting_as([1, 2, 9, 4])
  made.closing = Closing { date: march(9), changed_back: 28, home_money: 48, sharers: [0, 3] }
  all = of_book(4, made, ledger.price(made))
  expect all.map(it => it.share) == [14, 28, 0, 0]
  expect all.map(it => it.closing.loss) == [10, 0, 0, 40]
}
